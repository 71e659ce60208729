// Rebuilds one coverage of one accident, a transaction at a time.
part proofs/coverage

import time { Date }
import ./duplicates { Entry }
import ./money { Balance, Cents, Money }
import ./reserves
import ./transactions { Action, ClaimNumber, Direction, Stamp, Transaction }

// A row of the log, with what it did to the coverage.
pub data Posting { entry: Entry, change: Balance, after: Balance, leaves_open: Bool }

pub fn Posting.date(self) -> Date { @entry.row.stamp.date }

pub fn Posting.action_by(self, number: Str) -> read Action? {
  if @entry.row.number == number { @entry.row.action } else { none }
}

// `total` is what the coverage will have paid if the estimate comes true. Keeping that, and not
// what's left, lets a reversal restore exactly the reserve that its payment used up.
type Estimate {
  number: ClaimNumber,
  made: Stamp,
  is_above_zero: Bool,  // as it was made, whatever has been paid since
  total: Money,
  released: Date? = none,  // when its claim closed, which can be undone until that day ends
}

// What each of the accident's claim numbers says about the coverage.
type ClaimFiles {
  ever_opened: Set<ClaimNumber> = Set(),
  open: Set<ClaimNumber> = Set(),
  estimates: List<Estimate> = [],  // each number's latest, oldest first
}
  claim every estimate in @estimates { estimate.released is not none or @open.has(estimate.number) }

pub type Coverage {
  pub readonly name: Text,
  pub readonly balance: Balance = Balance {},
  pub readonly ledger: List<Posting> = [],
  files: ClaimFiles = ClaimFiles {},
}
  // The ledger is in date order, so a day's last posting is where the coverage stood that night.
  claim transactions.is_oldest_first(@ledger.map(posting => posting.entry.row))
  // It begins with an opening, so a first report is never taken for a reopening.
  claim if @ledger.first() is some(first) {
    first.entry.row.action is :open
  } else {
    @files.ever_opened.is_empty()
  }
  // Payments and recoveries are those of the rows that count, to the cent.
  claim @balance.paid.units == @ledger.sum(posting => posting.entry.cents_moved(:payment))
  claim @balance.recovered.units == @ledger.sum(posting => posting.entry.cents_moved(:recovery))
  claim every posting in @ledger {
    posting.change.paid.units == posting.entry.cents_moved(:payment)
      and posting.change.recovered.units == posting.entry.cents_moved(:recovery)
  }
  // The ledger has every change of the reserve.
  claim @balance.reserve.units == @ledger.sum(posting => posting.change.reserve.units)
  // Each posting has the balance that the rows so far give, with exactly the reserve that's due.
  claim every at, posting in @ledger { posting.follows(entries_of(@ledger)[..at + 1]) }
  claim @files.follow(entries_of(@ledger), @balance.paid.units)
  // A reserve is never negative, and a closed coverage has none.
  claim @balance.reserve >= 0
  claim if @files.open.is_empty() { @balance.reserve == 0 }
  claim every posting in @ledger {
    if posting.leaves_open { posting.after.reserve >= 0 } else { posting.after.reserve == 0 }
  }

pub spec fn entries_of(ledger: [Posting]) -> [Entry] { ledger.map(posting => posting.entry) }

// `entries` ends with the posting's own.
spec fn Posting.follows(self, entries: [Entry]) -> Bool {
  @after.paid.units == entries.sum(entry => entry.cents_moved(:payment))
    and @after.recovered.units == entries.sum(entry => entry.cents_moved(:recovery))
    and @after.reserve.units == reserves.cents_after(entries)
    and @leaves_open == reserves.is_open(entries)
}

// Takes the coverage's rows, oldest first, and fails at the first that can't follow the others.
pub fn rebuild(name: Str, entries: [Entry]) -> Coverage {
  proved require transactions.is_oldest_first(entries.map(entry => entry.row))
  claim if succeeds {
    result.name == name and result.ledger.map(posting => posting.entry) == entries
  }

  var coverage = Coverage { name }
  for at, entry in entries {
    invariant coverage.name == name
      and coverage.ledger.map(posting => posting.entry) == entries[..at]

    coverage.post(entry)
  }

  coverage
}

// A coverage is open while any of its claim numbers has it open.
pub fn Coverage.is_open(self) -> Bool {
  claim result == reserves.is_open(entries_of(@ledger))

  not @files.open.is_empty()
}

// Where the coverage stood at the end of a day.
pub fn Coverage.balance_at(self, date: Date) -> Balance {
  claim result.paid.units == @cents_moved_by(date, :payment)
  claim result.recovered.units == @cents_moved_by(date, :recovery)
  claim result.reserve.units == @cents_reserved_at(date) and result.reserve >= 0

  proof up_to_is_prefix(@ledger, date)
  latest = @ledger.last_where(posting => posting.date() <= date)
  Balance {
    paid: @ledger.sum(posting => if posting.date() <= date { posting.change.paid } else { 0 }),
    recovered: @ledger.sum(posting => if posting.date() <= date {
      posting.change.recovered
    } else {
      0
    }),
    reserve: latest?.after.reserve else 0,
  }
}

pub spec fn Coverage.cents_moved_by(self, date: Date, direction: Direction) -> Int {
  @ledger.sum(posting => posting.entry.cents_moved_by(date, direction))
}

pub spec fn Coverage.cents_reserved_at(self, date: Date) -> Int {
  reserves.cents_after(entries_of(@ledger).filter(entry => entry.row.stamp.date <= date))
}

pub spec fn Coverage.cents_at(self, date: Date) -> Cents {
  Cents {
    paid: @cents_moved_by(date, :payment),
    recovered: @cents_moved_by(date, :recovery),
    reserve: @cents_reserved_at(date),
  }
}

// Cost, as SPEC.md defines it.
pub spec fn Coverage.cents_of_cost_at(self, date: Date) -> Int {
  @cents_moved_by(date, :payment) - @cents_moved_by(date, :recovery) + @cents_reserved_at(date)
}

fn Coverage.post(edit self, entry: Entry) {
  proved require every posting in @ledger { posting.entry.row.stamp <= entry.row.stamp }
  claim if succeeds {
    @ledger.map(posting => posting.entry) == (old @ledger).map(posting => posting.entry) + [entry]
  }

  if @files.refusal(entry.row) is some(reason) { fail entry.row.remark(reason) }
  spec earlier = entries_of(@ledger)
  @files.apply(entry, @balance.paid, proof_only(earlier))

  paid = @balance.paid + entry.amount_counted(:payment)
  recovered = @balance.recovered + entry.amount_counted(:recovery)
  proof latest_gives_reserve(@files, earlier + [entry], paid.units)
  after = Balance { paid, recovered, reserve: @files.reserve(paid) }
  leaves_open = not @files.open.is_empty()
  @ledger.push(Posting { entry, change: after.minus(@balance), after, leaves_open })
  @balance = after
  prove entries_of(@ledger) == earlier + [entry]
}

// Each of these means that the log has lost a row, or misspells a coverage.
fn ClaimFiles.refusal(self, row: Transaction) -> Text? {
  match row.action {
    :open => none
    :close | :estimate(_) if not @ever_opened.has(row.number) =>
      "{row.number} hasn't opened {row.coverage} yet"
    :estimate(amount) if amount > 0 and not @open.has(row.number) =>
      "{row.number} has to reopen {row.coverage} before this estimate"
    :reopen | :transfer(_) if @ever_opened.is_empty() =>
      "{row.number} hasn't opened {row.coverage} yet"
    else => none
  }
}

// `paid` is what the coverage had paid before this entry.
fn ClaimFiles.apply(edit self, entry: Entry, paid: Money, earlier: ProofOnly<List<Entry>>) {
  proved require @follow(earlier, paid.units)
  claim @follow(earlier + [entry], paid.units + entry.cents_moved(:payment))

  proof next_entry_comes_off(earlier, entry)
  (number, date) = (entry.row.number, entry.row.stamp.date)
  @estimates.retain(estimate => estimate.released is none or estimate.released == some(date))
  prove are_in_order(@estimates, earlier)
  prove every i, a in @estimates {
    every j, b in @estimates { i == j or a.number != b.number }
  }

  match entry.row.action {
    :open | :reopen => {
      @ever_opened.add(number)
      @open.add(number)
      for edit estimate in @estimates {
        if estimate.number == number { estimate.released = none }
      }
    }
    :close => {
      for edit estimate in @estimates {
        if estimate.number == number { estimate.released = date }
      }

      _ = @open.swap_remove(number)
    }
    :estimate(amount) => {
      @estimates.retain(estimate => estimate.number != number)
      if @open.has(number) {
        @estimates.push(Estimate {
          number,
          made: entry.row.stamp,
          is_above_zero: amount > 0,
          total: paid + amount,
        })
      }
    }
    :transfer(_) => for edit estimate in @estimates { estimate.total -= estimate.overlooked(entry) }
  }
}

// A duplicate that estimated while a payment was missing from its books still expected that money
// to be paid. Left alone, it would be in the cost twice: as paid and as reserved after a copy, or
// twice in the reserve after a void.
fn Estimate.overlooked(self, entry: Entry) -> Money {
  :transfer(transfer) = entry.row.action else return 0
  since = entry.standing.missing_since(@number, booker: entry.row.number) else return 0
  if transfer.direction is :recovery or @made <= since { return 0 }
  if entry.standing is :voids(_, _) { -transfer.amount } else { transfer.amount }
}

fn ClaimFiles.reserve(self, paid: Money) -> Money {
  latest = @followed() else return 0
  if latest.total > paid { latest.total - paid } else { 0 }
}

// Linked claims estimate the same loss, so only the latest estimate counts. A zero says nothing of
// another number's. It's followed when there's no other, since a void still goes back into it.
fn ClaimFiles.followed(self) -> read Estimate? {
  @estimates.last_where(estimate => estimate.released is none and estimate.is_above_zero)
    else @estimates.last_where(estimate => estimate.released is none)
}
