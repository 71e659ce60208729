// What an accident has really paid and recovered, defined on its rows alone, for claims to use.
// Nothing here runs, or shares code with duplicates.stet. Rows are oldest first.
part proofs/net_transfers

import time { Date }
import ./money { Money }
import ./transactions { ClaimNumber, Direction, Stamp, Transaction }

// A direction and a reference.
pub type TransferId = (Direction, Text)

// The payments or the recoveries that stand at the end of a day.
pub spec fn cents_at(rows: [Transaction], date: Date, direction: Direction) -> Int {
  cents_in_all(rows.filter(row => row.stamp.date <= date), direction)
}

// Each reference is taken once.
pub spec fn cents_in_all(rows: [Transaction], direction: Direction) -> Int {
  ids(rows, direction).sum(id => cents_due(rows, id))
}

// A transfer counts for its amount while any claim number holds it.
pub spec fn cents_due(rows: [Transaction], id: TransferId) -> Int {
  amount = first_amount(rows, id) else return 0
  if stands(rows, id) { amount.units } else { 0 }
}

pub spec fn stands(rows: [Transaction], id: TransferId) -> Bool {
  any number: ClaimNumber { holds(rows, id, number) }
}

pub spec fn holds(rows: [Transaction], id: TransferId, number: ClaimNumber) -> Bool {
  bookings_left(rows, id, number) > 0
}

// A number's reversal takes back one of its own bookings, if it has any left. A reversal by a
// number that has never booked the transfer takes back everyone's.
pub spec fn bookings_left(rows: [Transaction], id: TransferId, number: ClaimNumber) -> Int {
  claim result >= 0

  last = rows.last() else return 0
  before = bookings_left(rows[..rows.size - 1], id, number)
  if amount_for(last, id) is none { return before }
  if last.number != number {
    return if has_booked(rows, id, last.number) { before } else { 0 }
  }

  if amount_for(last, id) == first_amount(rows, id) { before + 1 } else { max(before - 1, 0) }
}

pub spec fn has_booked(rows: [Transaction], id: TransferId, number: ClaimNumber) -> Bool {
  last = rows.last() else return false
  has_booked(rows[..rows.size - 1], id, number)
    or (last.number == number
      and amount_for(last, id) is some(amount)
      and first_amount(rows, id) == some(amount))
}

// The last row books the transfer under a number that still holds it.
pub spec fn ends_with_repeat(rows: [Transaction], id: TransferId) -> Bool {
  last = rows.last() else return false
  amount_for(last, id) == first_amount(rows, id) and holds(rows[..rows.size - 1], id, last.number)
}

pub spec fn standing_since(rows: [Transaction], id: TransferId) -> Stamp? {
  last = rows.last() else return none
  if stands(rows, id) { standing_since(rows[..rows.size - 1], id) else last.stamp } else { none }
}

// A transfer is missing from a number's books while it stands and that number doesn't hold it. This
// gives the row since which it has been.
pub spec fn missing_since(rows: [Transaction], id: TransferId, number: ClaimNumber) -> Stamp? {
  last = rows.last() else return none
  if not stands(rows, id) or holds(rows, id, number) { return none }
  missing_since(rows[..rows.size - 1], id, number) else last.stamp
}

// The same, for a transfer that was missing until the last row copied or voided it.
pub spec fn was_missing_since(rows: [Transaction], id: TransferId, number: ClaimNumber) -> Stamp? {
  if rows.is_empty() or missing_since(rows, id, number) is not none { return none }
  missing_since(rows[..rows.size - 1], id, number)
}

// The first row with an id gives the transfer's amount. A row with the opposite one reverses it.
pub spec fn first_amount(rows: [Transaction], id: TransferId) -> Money? {
  last = rows.last() else return none
  first_amount(rows[..rows.size - 1], id) else amount_for(last, id)
}

// How many more of a transfer's rows are positive than negative, under any numbers.
pub spec fn surplus(rows: [Transaction], id: TransferId) -> Int {
  rows.sum(row => if amount_for(row, id) is some(amount) { amount.units.sign() } else { 0 })
}

spec fn amount_for(row: Transaction, id: TransferId) -> Money? {
  :transfer(transfer) = row.action else return none
  if (transfer.direction, transfer.reference) == id { transfer.amount } else { none }
}

spec fn ids(rows: [Transaction], direction: Direction) -> [TransferId] {
  claim every id: TransferId {
    result.has(id) == (id.0 == direction and first_amount(rows, id) is not none)
  }

  claim every i in 0..result.size {
    every j in 0..i { result[i] != result[j] }
  }

  last = rows.last() else return []
  earlier = ids(rows[..rows.size - 1], direction)
  :transfer(transfer) = last.action else return earlier
  id = (transfer.direction, transfer.reference)
  if transfer.direction != direction or earlier.has(id) { earlier } else { earlier + [id] }
}

// The last row changes the total by what it does to its own transfer.
pub proof fn changes_one_transfer(rows: [Transaction], direction: Direction) {
  require rows.size > 0
  claim cents_in_all(rows, direction) - cents_in_all(rows[..rows.size - 1], direction)
    == if rows[rows.size - 1].action is :transfer(transfer) and transfer.direction == direction {
      cents_due(rows, (direction, transfer.reference))
        - cents_due(rows[..rows.size - 1], (direction, transfer.reference))
    } else {
      0
    }

  (last, earlier) = (rows[rows.size - 1], rows[..rows.size - 1])
  known = ids(earlier, direction)

  if known.find_where(id => amount_for(last, id) is not none) is some(at) {
    sum_differs_at(known, at, id => cents_due(rows, id), id => cents_due(earlier, id))
  } else {
    sum_same(known, id => cents_due(rows, id), id => cents_due(earlier, id))
  }
}

// No payment or recovery is lost. It counts in full while any number has booked it more often than
// it has reversed it, counting from any row after which no other number voids it outright.
pub proof fn is_never_lost(rows: [Transaction], id: TransferId, amount: Money, start: Size) {
  require first_amount(rows, id) == some(amount), start <= rows.size
  claim every number: ClaimNumber {
    if net_bookings(rows[start..], id, amount, number) > 0
        and not is_voided_by_other(rows, start, id, amount, number) {
      cents_due(rows, id) == amount.units
    }
  }

  prove every number: ClaimNumber {
    is_voided_by_other(rows, start, id, amount, number)
      or bookings_left(rows, id, number) >= net_bookings(rows[start..], id, amount, number)
  } by {
    net_bookings_are_left(rows, start, id, amount, number)
  }
}

spec fn net_bookings(
  rows: [Transaction],
  id: TransferId,
  amount: Money,
  number: ClaimNumber,
) -> Int {
  rows.sum(row => if row.number == number and amount_for(row, id) is some(given) {
    if given == amount { 1 } else { -1 }
  } else {
    0
  })
}

// From `start` on, another number reverses the transfer without ever having booked it.
spec fn is_voided_by_other(
  rows: [Transaction],
  start: Size,
  id: TransferId,
  amount: Money,
  number: ClaimNumber,
) -> Bool {
  any at in start..rows.size {
    rows[at].number != number and amount_for(rows[at], id) is not none and every i in 0..at + 1 {
      rows[i].number != rows[at].number or amount_for(rows[i], id) != some(amount)
    }
  }
}
