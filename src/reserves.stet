// What a coverage's reserve should be, defined on its rows alone, for claims to use. Nothing here
// runs, or shares code with coverage.stet. Entries are oldest first.
import ./duplicates { Entry }
import ./transactions { ClaimNumber }

// The reserve is what's left of the latest estimate in force that was made above zero, or if
// there's none, of the latest zero.
pub spec fn cents_after(entries: [Entry]) -> Int {
  above_zero = latest_in_force(entries, end: entries.size, above_zero: true)
  at = (above_zero else latest_in_force(entries, end: entries.size, above_zero: false))
    else return 0
  max(cents_left(entries, at), 0)
}

pub spec fn latest_in_force(entries: [Entry], end: Int, above_zero: Bool) -> Int? {
  claim if result is some(at) {
    0 <= at < end and is_in_force(entries, at) and is_above_zero(entries[at]) == above_zero
  }

  claim every at in (result else -1) + 1..end {
    not (is_in_force(entries, at) and is_above_zero(entries[at]) == above_zero)
  }

  if end <= 0 { return none }
  if is_in_force(entries, end - 1) and is_above_zero(entries[end - 1]) == above_zero {
    return end - 1
  }

  latest_in_force(entries, end - 1, above_zero)
}

pub spec fn is_above_zero(entry: Entry) -> Bool {
  entry.row.action is :estimate(amount) and amount > 0
}

// An estimate is in force if its number had the coverage open, hasn't estimated again, and has
// undone every later closing on the day that it made it.
pub spec fn is_in_force(entries: [Entry], at: Int) -> Bool {
  is_own_latest(entries, at) and every later in at + 1..entries.size {
    if closes(entries[later], entries[at].row.number) { is_undone(entries, later) }
  }
}

pub spec fn is_own_latest(entries: [Entry], at: Int) -> Bool {
  row = entries.get(at)?.row else return false
  row.action is :estimate(_)
    and has_open(entries[..at], row.number)
    and every later in at + 1..entries.size {
      entries[later].row.number != row.number or entries[later].row.action is not :estimate(_)
    }
}

pub spec fn is_undone(entries: [Entry], at: Int) -> Bool {
  closing = entries.get(at)?.row else return false
  any later in at + 1..entries.size {
    opens(entries[later], closing.number) and entries[later].row.stamp.date == closing.stamp.date
  }
}

// Later payments come off an estimate, and later voids go back in.
pub spec fn cents_left(entries: [Entry], at: Int) -> Int {
  estimate = entries.get(at) else return 0
  :estimate(amount) = estimate.row.action else return 0
  amount.units - entries[at + 1..].sum(
    later => later.cents_moved(:payment) + cents_overlooked(later, estimate)
  )
}

// An estimate includes any payment that was missing from its number's books. So that number's copy
// takes the payment off, and a void before the copy comes to nothing.
pub spec fn cents_overlooked(entry: Entry, estimate: Entry) -> Int {
  :transfer(transfer) = entry.row.action else return 0
  since = entry.standing.missing_since(estimate.row.number, booker: entry.row.number) else return 0
  if transfer.direction is :recovery or since >= estimate.row.stamp { return 0 }
  if entry.standing is :voids(_, _) { -transfer.amount.units } else { transfer.amount.units }
}

// A coverage is open while any of its claim numbers has it open.
pub spec fn is_open(entries: [Entry]) -> Bool {
  any number: ClaimNumber { has_open(entries, number) }
}

pub spec fn has_open(entries: [Entry], number: ClaimNumber) -> Bool {
  last = entries.last() else return false
  opens(last, number)
    or (not closes(last, number) and has_open(entries[..entries.size - 1], number))
}

pub spec fn opens(entry: Entry, number: ClaimNumber) -> Bool {
  entry.row.number == number and entry.row.action is :open | :reopen
}

pub spec fn closes(entry: Entry, number: ClaimNumber) -> Bool {
  entry.row.number == number and entry.row.action is :close
}

// A zero estimate leaves the reserve alone if another number has an estimate above zero in force,
// at `at`, and the zero's own number has no later one.
pub proof fn zero_spares_other_numbers(entries: [Entry], at: Size, zero: Entry) {
  require zero.row.action is :estimate(amount) and amount == 0
  require at < entries.size, is_in_force(entries, at), is_above_zero(entries[at])
  require every own in at..entries.size {
    if entries[own].row.number == zero.row.number {
      not (is_in_force(entries, own) and is_above_zero(entries[own]))
    }
  }

  claim cents_after(entries + [zero]) == cents_after(entries)
}
