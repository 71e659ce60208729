// Decides which of an accident's payments and recoveries count.
//
// A transfer counts once while any claim number has it on its books. So reversing a duplicate's
// copy leaves the original standing, and reversing the last copy voids it.
part proofs/duplicates

import time { Date }
import ./money { Money }
import ./net_transfers { TransferId }
import ./transactions { ClaimNumber, Direction, Remark, Stamp, Transaction, Transfer }

pub type Standing =
  | counted
  | copy_of(Stamp)  // a claim number's first booking since another's made the transfer count
  | redundant       // a repeated row, or a reversal of one copy among several

pub data Entry { row: Transaction, standing: Standing }

// What this row adds to the accident's payments, or to its recoveries.
pub fn Entry.amount_counted(self, direction: Direction) -> Money {
  match (@standing, @row.action) {
    (:counted, :transfer(transfer)) if transfer.direction == direction => transfer.amount
    else => 0
  }
}

pub spec fn Entry.cents_moved(self, direction: Direction) -> Int {
  :transfer(transfer) = @row.action else return 0
  if @standing is :counted and transfer.direction == direction { transfer.amount.units } else { 0 }
}

pub spec fn Entry.cents_moved_by(self, date: Date, direction: Direction) -> Int {
  if @row.stamp.date <= date { @cents_moved(direction) } else { 0 }
}

// A reserve depends on which rows are copies, and of what.
pub spec fn Entry.names_original(self, earlier: [Transaction]) -> Bool {
  net_transfers.original_of(@row, earlier)
    == if @standing is :copy_of(original) { some(original) } else { none }
}

// What has become of one claim number's copy of a transfer.
type Holding =
  | held
  | reversed  // while another copy keeps the transfer standing
  | voided    // along with the transfer itself, which may have been booked again since

// What's known of one transfer.
type Booking {
  counted_at: Stamp,  // the latest row that counted
  coverage: Text,
  amount: Money,
  holdings: Map<ClaimNumber, Holding>,  // for each claim number that has ever booked it
}

// Takes one accident's rows, oldest first. Fails if a reference is used for different things.
pub fn mark(rows: [Transaction]) -> List<Entry> {
  claim if succeeds { result.map(entry => entry.row) == rows }

  // However often a transfer is booked, it never counts for more than its amount.
  claim if succeeds {
    every row in rows {
      if row.action is :transfer(transfer) {
        cents_counted(result, id_of(transfer)).abs() <= transfer.amount.units.abs()
      }
    }
  }

  // Unless a row reverses it, it counts for exactly its amount.
  claim if succeeds {
    every row in rows {
      if row.action is :transfer(transfer) and not is_reversed(rows, transfer) {
        cents_counted(result, id_of(transfer)) == transfer.amount.units
      }
    }
  }

  // Reversed or not, it counts for exactly its amount while it stands, and otherwise for nothing.
  claim if succeeds {
    every id: TransferId {
      cents_counted(result, id) == net_transfers.cents_due(rows, id)
    }
  }

  claim if succeeds and transactions.is_oldest_first(rows) { is_net_of_duplicates(result, rows) }

  claim if succeeds {
    every at, entry in result { entry.names_original(rows[..at]) }
  }

  var bookings = Map<TransferId, Booking>(), entries = List<Entry>()
  for at, row in rows {
    invariant entries.map(entry => entry.row) == rows[..at]
    invariant every id: TransferId { cents_counted(entries, id) == cents_standing(bookings, id) }
    invariant every earlier in rows[..at] {
      if earlier.action is :transfer(transfer) { is_booked(bookings, transfer) }
    }

    invariant every transfer: Transfer {
      if not is_reversed(rows, transfer) { is_intact(bookings, transfer) }
    }

    invariant every id: TransferId { agrees(bookings, rows[..at], id) }

    invariant every id: TransferId {
      cents_standing(bookings, id) == net_transfers.cents_due(rows[..at], id)
    }

    invariant every i, entry in entries { moves_what_is_due(entry, rows[..i + 1]) }

    invariant every id: TransferId { knows_copies(bookings, rows[..at], id) }
    invariant every i, entry in entries { entry.names_original(rows[..i]) }

    standing: Standing = if row.action is :transfer(transfer) {
      book(edit bookings, row, transfer)
    } else {
      :counted
    }

    prove every id: TransferId { agrees(bookings, rows[..at + 1], id) }
    prove every id: TransferId {
      cents_standing(bookings, id) == net_transfers.cents_due(rows[..at + 1], id)
    }

    prove every id: TransferId { knows_copies(bookings, rows[..at + 1], id) }
    prove (Entry { row, standing }).names_original(rows[..at])
    prove moves_what_is_due(Entry { row, standing }, rows[..at + 1])
    entries.push(Entry { row, standing })
  }

  proof adds_up_at_every_date(entries, rows)
  entries
}

fn book(edit bookings: Map<TransferId, Booking>, row: Transaction, transfer: Transfer) -> Standing {
  edit booking = bookings.get_or_insert(id_of(transfer), Booking {
    counted_at: row.stamp,
    coverage: row.coverage,
    amount: transfer.amount,
    holdings: Map(),
  })

  is_reversal = transfer.amount != booking.amount
  if row.coverage != booking.coverage or (is_reversal and transfer.amount != -booking.amount) {
    fail row.remark(
      "{transfer.direction.name} {transfer.reference} has another amount or coverage on line {booking.counted_at.line}"
    )
  }

  standing = booking.record(row.number, is_reversal)
  if standing is :counted { booking.counted_at = row.stamp }
  standing
}

fn Booking.record(edit self, number: Str, is_reversal: Bool) -> Standing {
  claim @amount == old @amount and @counted_at == old @counted_at
  claim (result is :copy_of(_))
    == (not is_reversal and (old self).stands() and not (old self).has_copy(number))
  claim if result is :copy_of(original) { original == @counted_at }
  claim if (old self).stands() or every other: ClaimNumber { not (old self).has_copy(other) } {
    every other: ClaimNumber {
      @has_copy(other)
        == (@stands() and ((old self).has_copy(other) or (other == number and not is_reversal)))
    }
  }

  claim every other: ClaimNumber {
    @holdings.has(other) == ((old @holdings).has(other) or (other == number and not is_reversal))
  }

  claim every other: ClaimNumber {
    (@holdings.get(other) == some(:held))
      == if other == number {
        not is_reversal
      } else {
        (old @holdings).get(other) == some(:held)
          and (not is_reversal or (old @holdings).has(number))
      }
  }

  claim (result is :counted) == (@stands() != (old self).stands())
  claim if is_reversal { (old self).stands() or not @stands() } else { @stands() }

  stood = @stands()
  holding = @holdings.get(number)
  if not is_reversal {
    @holdings[number] = :held
    if not stood { return :counted }
    return if holding is none | some(:voided) { :copy_of(@counted_at) } else { :redundant }
  }

  if holding is some(:held) { @holdings[number] = :reversed }

  // A number that never booked the transfer has no copy to take back, so it voids them all.
  if holding is not none and @stands() { return :redundant }
  for _, edit each in @holdings { each = :voided }
  if stood { :counted } else { :redundant }
}

fn Booking.stands(self) -> Bool { @holdings.any((_, holding) => holding is :held) }

fn id_of(transfer: Transfer) -> TransferId { (transfer.direction, transfer.reference) }

// The claims on `mark` share `id_of` with its code, so this says what an id means.
pub proof fn same_reference_is_same_transfer(a: Transfer, b: Transfer) {
  claim (id_of(a) == id_of(b)) == (a.direction == b.direction and a.reference == b.reference)
}

// At every date, the rows that count add up to the transfers that stand, each taken once.
pub spec fn is_net_of_duplicates(entries: [Entry], rows: [Transaction]) -> Bool {
  every date: Date {
    every direction: Direction {
      entries.sum(entry => entry.cents_moved_by(date, direction))
        == net_transfers.cents_at(rows, date, direction)
    }
  }
}

spec fn cents_counted(entries: [Entry], id: TransferId) -> Int {
  entries.sum(
    entry => if entry.standing is :counted
        and entry.row.action is :transfer(transfer)
        and id_of(transfer) == id {
      transfer.amount.units
    } else {
      0
    }
  )
}

spec fn is_reversed(rows: [Transaction], transfer: Transfer) -> Bool {
  any row in rows {
    row.action is :transfer(other)
      and id_of(other) == id_of(transfer)
      and other.amount != transfer.amount
  }
}
