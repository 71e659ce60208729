// How a coverage's estimates follow its rows, and why that gives the reserve of reserves.stet.
part of coverage

// The position of the estimate that's kept for a number: it's in force, or was released today.
spec fn kept_at(entries: [Entry], number: ClaimNumber) -> Int? {
  claim if result is some(at) {
    0 <= at < entries.size
      and entries[at].row.number == number
      and entries[at].row.action is :estimate(_)
  }

  last = entries.last()?.row else return none
  earlier = entries[..entries.size - 1]
  was_open = reserves.has_open(earlier, number)
  if last.number == number and last.action is :estimate(_) {
    return if was_open { earlier.size } else { none }
  }

  if was_open or earlier.last()?.row.stamp.date == some(last.stamp.date) {
    kept_at(earlier, number)
  } else {
    none
  }
}

spec fn Estimate.follows(self, entries: [Entry], paid: Int) -> Bool {
  at = kept_at(entries, @number) else return false
  @made == entries[at].row.stamp
    and @is_above_zero == reserves.is_above_zero(entries[at])
    and @total.units - paid == reserves.cents_left(entries, at)
    and @released
      == if reserves.has_open(entries, @number) {
        none
      } else {
        some(entries[entries.size - 1].row.stamp.date)
      }
}

spec fn ClaimFiles.follow(self, entries: [Entry], paid: Int) -> Bool {
  (every number: ClaimNumber { @open.has(number) == reserves.has_open(entries, number) })
    and (every estimate in @estimates { estimate.follows(entries, paid) })
    and (every number: ClaimNumber {
      kept_at(entries, number) is none or any estimate in @estimates { estimate.number == number }
    })
    and are_in_order(@estimates, entries)
}

spec fn are_in_order(estimates: [Estimate], entries: [Entry]) -> Bool {
  every later in 0..estimates.size {
    every at in 0..later {
      (kept_at(entries, estimates[at].number) else -1)
        < (kept_at(entries, estimates[later].number) else -1)
    }
  }
}

// Every closing by this number after `at` is undone, or can still be.
spec fn may_be_restored(entries: [Entry], at: Int, number: ClaimNumber) -> Bool {
  at >= 0 and every later in at + 1..entries.size {
    if reserves.closes(entries[later], number) {
      reserves.is_undone(entries, later)
        or (not reserves.has_open(entries, number)
          and entries[later].row.stamp.date == entries[entries.size - 1].row.stamp.date)
    }
  }
}

spec fn is_in_date_order(entries: [Entry]) -> Bool {
  every later in 0..entries.size {
    every at in 0..later { entries[at].row.stamp.date <= entries[later].row.stamp.date }
  }
}

proof fn closed_is_not_undone(entries: [Entry], at: Int) {
  require reserves.is_own_latest(entries, at),
    not reserves.has_open(entries, entries[at].row.number)
  claim any later in at + 1..entries.size {
    reserves.closes(entries[later], entries[at].row.number)
      and not reserves.is_undone(entries, later)
  }

  earlier = entries[..entries.size - 1]
  if at < earlier.size and not reserves.closes(entries[earlier.size], entries[at].row.number) {
    closed_is_not_undone(earlier, at)
  }
}

proof fn open_today_is_undone(entries: [Entry], number: ClaimNumber) {
  require is_in_date_order(entries), reserves.has_open(entries, number)
  claim every at, entry in entries {
    if reserves.closes(entry, number)
        and entry.row.stamp.date == entries[entries.size - 1].row.stamp.date {
      reserves.is_undone(entries, at)
    }
  }

  if not reserves.opens(entries[entries.size - 1], number) {
    open_today_is_undone(entries[..entries.size - 1], number)
  }
}

proof fn kept_is_restorable(entries: [Entry], at: Int) {
  require is_in_date_order(entries), 0 <= at < entries.size
  claim (kept_at(entries, entries[at].row.number) == some(at))
    == (reserves.is_own_latest(entries, at)
      and may_be_restored(entries, at, entries[at].row.number))

  (earlier, number) = (entries[..entries.size - 1], entries[at].row.number)
  if at == earlier.size { return }
  kept_is_restorable(earlier, at)
  if reserves.has_open(earlier, number) { open_today_is_undone(earlier, number) }

  if reserves.is_own_latest(earlier, at) and not reserves.has_open(earlier, number) {
    closed_is_not_undone(earlier, at)
  }
}

proof fn in_force_is_kept_and_open(entries: [Entry], at: Int) {
  require is_in_date_order(entries), 0 <= at < entries.size
  claim reserves.is_in_force(entries, at)
    == (kept_at(entries, entries[at].row.number) == some(at)
      and reserves.has_open(entries, entries[at].row.number))

  kept_is_restorable(entries, at)
}

proof fn latest_gives_reserve(files: ClaimFiles, entries: [Entry], paid: Int) {
  require is_in_date_order(entries), files.follow(entries, paid)
  claim reserves.cents_after(entries)
    == if files.followed() is some(latest) { max(latest.total.units - paid, 0) } else { 0 }

  prove every at in 0..entries.size {
    reserves.is_in_force(entries, at)
      == (kept_at(entries, entries[at].row.number) == some(at)
        and reserves.has_open(entries, entries[at].row.number))
  } by {
    in_force_is_kept_and_open(entries, at)
  }
}

proof fn next_entry_comes_off(earlier: [Entry], entry: Entry) {
  claim every at, estimate in earlier {
    if estimate.row.action is :estimate(_) {
      reserves.cents_left(earlier + [entry], at)
        == reserves.cents_left(earlier, at)
          - entry.cents_moved(:payment)
          - reserves.cents_overlooked(entry, estimate)
    }
  }
}

proof fn up_to_is_prefix(ledger: [Posting], date: Date) {
  require is_in_date_order(entries_of(ledger))
  claim identical(
    entries_of(ledger).filter(entry => entry.row.stamp.date <= date),
    entries_of(ledger)[..(ledger.find_last_where(posting => posting.date() <= date) else -1) + 1],
  )

  (entries, end) =
    (entries_of(ledger), (ledger.find_last_where(posting => posting.date() <= date) else -1) + 1)
  filter_all(entries[..end], entry => entry.row.stamp.date <= date)
  filter_none(entries[end..], entry => entry.row.stamp.date <= date)
}
