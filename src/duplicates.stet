// Decides which of an accident's payments and recoveries count.
//
// A transfer counts once while any claim number has it on its books. So reversing a duplicate's
// copy, or one half of a double entry, leaves it standing, and reversing the last booking voids it.
part proofs/duplicates

import time { Date }
import ./money { Money }
import ./net_transfers { TransferId }
import ./transactions { ClaimNumber, Direction, Remark, Stamp, Transaction, Transfer }

// What has become of one claim number's bookings of a transfer.
pub type Holding =
  | held(times: Times)
  | reversed(Stamp)  // this row of its own took back the last one
  | voided           // another number voided them outright

pub type Times = Int where it >= 1

// `original` is the booking that made the transfer stand.
pub type Standing =
  | counted
  | copy_of(original: Stamp, missing_since: Stamp)  // a booking by a number that lacked it
  | voids(original: Stamp, copies: List<MapEntry<ClaimNumber, Holding>>)
  | repeat     // a booking by a number that still has one, which may be a lost installment
  | redundant  // a reversal that leaves the transfer standing, or finds it void

pub fn Standing.counts(self) -> Bool { self is :counted | :voids(_, _) }

// If this row gives a claim number a transfer that its books lacked, or voids one that they lacked,
// this says since when they had.
pub fn Standing.missing_since(self, number: Str, booker: Str) -> Stamp? {
  match self {
    :copy_of(_, since) if number == booker => since
    :voids(original, copies) =>
      lacked_since(copies.first_where(each => each.key == number)?.value, original)
    else => none
  }
}

fn lacked_since(holding: Holding?, original: Stamp) -> Stamp? {
  match holding {
    none | some(:voided) => original
    some(:reversed(stamp)) => stamp
    some(:held(_)) => none
  }
}

pub data Entry { row: Transaction, standing: Standing }

// What this row adds to the accident's payments, or to its recoveries.
pub fn Entry.amount_counted(self, direction: Direction) -> Money {
  :transfer(transfer) = @row.action else return 0
  if @standing.counts() and transfer.direction == direction { transfer.amount } else { 0 }
}

fn Entry.warning(self) -> Remark? {
  if @standing is not :repeat { return none }
  :transfer(transfer) = @row.action else panic("only a transfer is a repeat")
  @row.remark(
    "{@row.number} has already booked {transfer.direction.name} {transfer.reference}, so it counts once"
  )
}

pub spec fn Entry.cents_moved(self, direction: Direction) -> Int {
  :transfer(transfer) = @row.action else return 0
  if @standing is :counted | :voids(_, _) and transfer.direction == direction {
    transfer.amount.units
  } else {
    0
  }
}

pub spec fn Entry.cents_moved_by(self, date: Date, direction: Direction) -> Int {
  if @row.stamp.date <= date { @cents_moved(direction) } else { 0 }
}

// A repeat is marked as one, and a copy names its original. A row says which numbers lacked its
// transfer until then, since a reserve depends on that. `rows` ends with the entry's own.
pub spec fn Entry.tells_copies(self, rows: [Transaction]) -> Bool {
  :transfer(transfer) = @row.action else return true
  if (@standing is :repeat) != net_transfers.ends_with_repeat(rows, id_of(transfer)) {
    return false
  }

  if @standing is :copy_of(original, _)
      and net_transfers.standing_since(rows, id_of(transfer)) != some(original) {
    return false
  }

  every number: ClaimNumber {
    @standing.missing_since(number, booker: @row.number)
      == net_transfers.was_missing_since(rows, id_of(transfer), number)
  }
}

// What's known of one transfer.
type TransferHistory {
  first_line: Int,
  surplus: Int = 0,   // its positive rows, less its negative ones
  counted_at: Stamp,  // the latest row that counted
  coverage: Text,
  amount: Money,
  // Each number that has booked it is in one of these. A void moves them all to the second, so that
  // the next void needn't visit them again.
  holdings: Map<ClaimNumber, Holding> = Map(),
  past_holdings: Map<ClaimNumber, Holding> = Map(),
}
  claim every number, _ in @holdings { not @past_holdings.has(number) }
  // Unless it stands, every holding is past.
  claim @holdings.is_empty() or any _, holding in @holdings { holding is :held(_) }

// Takes one accident's rows, oldest first. Fails if a reference is used for different things, or is
// reversed before it's booked.
pub fn mark(rows: [Transaction], edit warnings: List<Remark>) -> List<Entry> {
  claim if succeeds { result.map(entry => entry.row) == rows }

  // However often a transfer is booked, at no point does it count for more than its amount.
  claim if succeeds {
    every end in 0..result.size + 1 {
      every row in rows {
        if row.action is :transfer(transfer) {
          cents_counted(result[..end], id_of(transfer)).abs() <= transfer.amount.units.abs()
        }
      }
    }
  }

  // It counts for exactly its amount while it stands, and otherwise for nothing.
  claim if succeeds {
    every id: TransferId {
      cents_counted(result, id) == net_transfers.cents_due(rows, id)
    }
  }

  // Rows that are mostly positive are never taken for a refund, in whatever order they come.
  claim if succeeds {
    every id: TransferId {
      if net_transfers.surplus(rows, id) > 0 {
        net_transfers.first_amount(rows, id) is some(amount) and amount > 0
      }
    }
  }

  claim if succeeds and transactions.is_oldest_first(rows) { is_net_of_duplicates(result, rows) }

  claim if succeeds {
    every at, entry in result { entry.tells_copies(rows[..at + 1]) }
  }

  var histories = Map<TransferId, TransferHistory>(), entries = List<Entry>()
  for at, row in rows {
    invariant entries.map(entry => entry.row) == rows[..at]
    invariant every id: TransferId { cents_counted(entries, id) == cents_standing(histories, id) }
    invariant every end in 0..at + 1 {
      every id: TransferId {
        is_all_or_nothing(cents_counted(entries[..end], id), histories, id)
      }
    }

    invariant every earlier in rows[..at] {
      if earlier.action is :transfer(transfer) { is_booked(histories, transfer) }
    }

    invariant every id: TransferId { agrees(histories, rows[..at], id) }
    invariant every id: TransferId { knows_surplus(histories, rows[..at], id) }

    invariant every id: TransferId {
      cents_standing(histories, id) == net_transfers.cents_due(rows[..at], id)
    }

    invariant every i, entry in entries { moves_what_is_due(entry, rows[..i + 1]) }

    invariant every id: TransferId { knows_copies(histories, rows[..at], id) }
    invariant every i, entry in entries { entry.tells_copies(rows[..i + 1]) }

    standing: Standing = if row.action is :transfer(transfer) {
      add_row(edit histories, row, transfer)
    } else {
      :counted
    }

    prove every id: TransferId { agrees(histories, rows[..at + 1], id) }
    prove every id: TransferId {
      cents_standing(histories, id) == net_transfers.cents_due(rows[..at + 1], id)
    }

    prove every id: TransferId { knows_copies(histories, rows[..at + 1], id) }
    prove (Entry { row, standing }).tells_copies(rows[..at + 1])
    prove moves_what_is_due(Entry { row, standing }, rows[..at + 1])
    entries.push(Entry { row, standing })
  }

  warnings.append(entries.filter_map(entry => entry.warning()))
  warnings.append(reissue_warnings(histories))
  proof adds_up_at_every_date(entries, rows)
  entries
}

// A reversal that leaves a payment standing may have removed a copy, or voided a check that was
// then reissued. The log can't tell which, so the figures stay, and the user is told.
fn reissue_warnings(histories: Map<TransferId, TransferHistory>) -> List<Remark> {
  if histories.all((_, history) => history.own_reversals().is_empty()) { return [] }

  var held = Set<(ClaimNumber, Text, Money)>(), warnings = List<Remark>()
  for (direction, _), history in histories {
    if direction is :recovery { continue }
    for number, holding in history.holdings {
      if holding is :held(_) { held.add((number, history.coverage, history.amount)) }
    }
  }

  for (direction, reference), history in histories {
    if direction is :recovery or history.amount <= 0 or not history.stands() { continue }
    for (number, stamp) in history.own_reversals() {
      if not held.has((number, history.coverage, history.amount)) { continue }
      message = "{number} reversed payment {reference} and may have reissued it, "
        + "but another number's copy still counts"
      warnings.push(Remark { line: stamp.line, message })
    }
  }

  warnings
}

// Each number that has reversed all its own bookings, with the row that took back the last.
fn TransferHistory.own_reversals(self) -> List<(Str, Stamp)> {
  var found = List<(Str, Stamp)>()
  for number, holding in @holdings {
    if holding is :reversed(stamp) { found.push((number, stamp)) }
  }

  for number, holding in @past_holdings {
    if holding is :reversed(stamp) { found.push((number, stamp)) }
  }

  found
}

fn add_row(
  edit histories: Map<TransferId, TransferHistory>,
  row: Transaction,
  transfer: Transfer,
) -> Standing {
  edit history = histories.get_or_insert(id_of(transfer), TransferHistory {
    first_line: row.stamp.line,
    counted_at: row.stamp,
    coverage: row.coverage,
    amount: transfer.amount,
  })

  is_reversal = transfer.amount != history.amount
  if row.coverage != history.coverage or (is_reversal and transfer.amount != -history.amount) {
    fail row.remark(
      "{transfer.direction.name} {transfer.reference} has another amount or coverage on line {history.counted_at.line}"
    )
  }

  // This could be a refund that's reversed too often, or a booking whose reversal was listed first.
  history.surplus += transfer.amount.units.sign()
  if history.amount < 0 and history.surplus > 0 {
    fail row.remark(
      "{transfer.direction.name} {transfer.reference} is reversed on line {history.first_line} before it's booked"
    )
  }

  history.record(row.number, row.stamp, is_reversal)
}

fn TransferHistory.record(edit self, number: Str, stamp: Stamp, is_reversal: Bool) -> Standing {
  claim @amount == old @amount and @surplus == old @surplus
  claim every other: ClaimNumber {
    @missing_since(other)
      == if @stands() and @bookings_left(other) == 0 {
        some((old self).missing_since(other) else stamp)
      } else {
        none
      }
  }

  claim every other: ClaimNumber {
    result.missing_since(other, booker: number)
      == if @missing_since(other) is none { (old self).missing_since(other) } else { none }
  }

  claim every other: ClaimNumber {
    @was_booked_by(other)
      == ((old self).was_booked_by(other) or (other == number and not is_reversal))
  }

  claim every other: ClaimNumber {
    @bookings_left(other)
      == if other == number {
        max((old self).bookings_left(other) + if is_reversal { -1 } else { 1 }, 0)
      } else if is_reversal and not (old self).was_booked_by(number) {
        0
      } else {
        (old self).bookings_left(other)
      }
  }

  claim (result is :repeat) == (not is_reversal and (old self).bookings_left(number) > 0)
  claim result.counts() == (@stands() != (old self).stands())
  claim if is_reversal { (old self).stands() or not @stands() } else { @stands() }

  if not is_reversal { return @book(number, stamp) }

  // A number that never booked the transfer has no copy to take back, so it voids them all.
  if @was_booked_by(number) { @take_back(number, stamp) } else { @void(number, stamp) }
}

fn TransferHistory.book(edit self, number: Str, stamp: Stamp) -> Standing {
  (stood, lacked) = (@stands(), lacked_since(@holdings.get(number), @counted_at))
  @holdings[number] = :held(@bookings_left(number) + 1)
  _ = @past_holdings.swap_remove(number)
  if not stood {
    @counted_at = stamp
    return :counted
  }

  if lacked is some(since) { :copy_of(@counted_at, since) } else { :repeat }
}

// Takes back one of the number's own bookings, if it has any left.
fn TransferHistory.take_back(edit self, number: Str, stamp: Stamp) -> Standing {
  left = @bookings_left(number)
  if left == 0 { return :redundant }
  if left == 1 and not @holdings.any((other, each) => other != number and each is :held(_)) {
    return @void(number, stamp)
  }

  @holdings[number] = if left == 1 { :reversed(stamp) } else { :held(left - 1) }
  :redundant
}

// Takes back every booking that's left.
fn TransferHistory.void(edit self, voider: Str, stamp: Stamp) -> Standing {
  if not @stands() { return :redundant }
  copies = replace(edit @holdings, Map())
  for number, holding in copies {
    @past_holdings[number] = match holding {
      :held(_) if number == voider => :reversed(stamp)
      :held(_) => :voided
      :reversed(_) | :voided => holding
    }
  }

  original = replace(edit @counted_at, stamp)
  :voids(original, copies.entry_list())
}

fn TransferHistory.was_booked_by(self, number: Str) -> Bool {
  @holdings.has(number) or @past_holdings.has(number)
}

fn TransferHistory.bookings_left(self, number: Str) -> Int {
  if @holdings.get(number) is some(:held(times)) { times } else { 0 }
}

fn TransferHistory.stands(self) -> Bool { @holdings.any((_, holding) => holding is :held(_)) }

fn id_of(transfer: Transfer) -> TransferId { (transfer.direction, transfer.reference) }

// The claims on `mark` share `id_of` with its code, so this says what an id means.
pub proof fn same_reference_is_same_transfer(a: Transfer, b: Transfer) {
  claim (id_of(a) == id_of(b)) == (a.direction == b.direction and a.reference == b.reference)
}

// At every date, the rows that count add up to the transfers that stand, each taken once.
pub spec fn is_net_of_duplicates(entries: [Entry], rows: [Transaction]) -> Bool {
  every date: Date {
    every direction: Direction {
      entries.sum(entry => entry.cents_moved_by(date, direction))
        == net_transfers.cents_at(rows, date, direction)
    }
  }
}

spec fn cents_counted(entries: [Entry], id: TransferId) -> Int {
  entries.sum(
    entry => if entry.standing is :counted | :voids(_, _)
        and entry.row.action is :transfer(transfer)
        and id_of(transfer) == id {
      transfer.amount.units
    } else {
      0
    }
  )
}
