// The invariants of `mark`, and the lemmas that lead from them to its claims.
part of duplicates

spec fn cents_standing(histories: Map<TransferId, TransferHistory>, id: TransferId) -> Int {
  if histories.get(id) is some(history) and history.stands() { history.amount.units } else { 0 }
}

spec fn is_all_or_nothing(
  cents: Int,
  histories: Map<TransferId, TransferHistory>,
  id: TransferId,
) -> Bool {
  cents == 0 or (histories.get(id) is some(history) and cents == history.amount.units)
}

spec fn is_booked(histories: Map<TransferId, TransferHistory>, transfer: Transfer) -> Bool {
  histories.get(id_of(transfer)) is some(history)
    and history.amount.units.abs() == transfer.amount.units.abs()
}

spec fn agrees(
  histories: Map<TransferId, TransferHistory>,
  rows: [Transaction],
  id: TransferId,
) -> Bool {
  if histories.get(id) is some(history) {
    net_transfers.first_amount(rows, id) == some(history.amount) and every number: ClaimNumber {
      history.was_booked_by(number) == net_transfers.has_booked(rows, id, number)
        and history.bookings_left(number) == net_transfers.bookings_left(rows, id, number)
    }
  } else {
    net_transfers.first_amount(rows, id) is none and every number: ClaimNumber {
      not net_transfers.has_booked(rows, id, number) and not net_transfers.holds(rows, id, number)
    }
  }
}

spec fn knows_surplus(
  histories: Map<TransferId, TransferHistory>,
  rows: [Transaction],
  id: TransferId,
) -> Bool {
  surplus = net_transfers.surplus(rows, id)
  history = histories.get(id) else return surplus == 0
  history.surplus == surplus and (history.amount > 0 or surplus <= 0)
}

spec fn TransferHistory.missing_since(self, number: Str) -> Stamp? {
  if @stands() { lacked_since(@holdings.get(number), @counted_at) } else { none }
}

spec fn knows_copies(
  histories: Map<TransferId, TransferHistory>,
  rows: [Transaction],
  id: TransferId,
) -> Bool {
  history = histories.get(id) else return true
  net_transfers.standing_since(rows, id)
      == (if history.stands() { some(history.counted_at) } else { none })
    and (history.stands() or history.holdings.is_empty())
    and every number: ClaimNumber {
      history.missing_since(number) == net_transfers.missing_since(rows, id, number)
    }
}

// `rows` ends with the entry's own.
spec fn moves_what_is_due(entry: Entry, rows: [Transaction]) -> Bool {
  :transfer(transfer) = entry.row.action else return true
  rows.size > 0
    and entry.cents_moved(transfer.direction)
      == net_transfers.cents_due(rows, id_of(transfer))
        - net_transfers.cents_due(rows[..rows.size - 1], id_of(transfer))
}

proof fn adds_up_at_every_date(entries: [Entry], rows: [Transaction]) {
  require entries.map(entry => entry.row) == rows
  require every i, entry in entries { moves_what_is_due(entry, rows[..i + 1]) }
  claim if transactions.is_oldest_first(rows) { is_net_of_duplicates(entries, rows) }

  if not transactions.is_oldest_first(rows) { return }
  prove every date: Date {
    every direction: Direction {
      entries.sum(entry => entry.cents_moved_by(date, direction))
        == net_transfers.cents_at(rows, date, direction)
    }
  } by {
    adds_up_by_date(entries, rows, date, :payment)
    adds_up_by_date(entries, rows, date, :recovery)
  }
}

proof fn adds_up_by_date(entries: [Entry], rows: [Transaction], date: Date, direction: Direction) {
  require entries.map(entry => entry.row) == rows, transactions.is_oldest_first(rows)
  require every i, entry in entries { moves_what_is_due(entry, rows[..i + 1]) }
  claim entries.sum(entry => entry.cents_moved_by(date, direction))
    == net_transfers.cents_at(rows, date, direction)

  last = rows.last() else return
  earlier = rows[..rows.size - 1]
  adds_up_by_date(entries[..rows.size - 1], earlier, date, direction)
  if last.stamp.date <= date {
    net_transfers.changes_one_transfer(rows, direction)
    filter_all(rows, row => row.stamp.date <= date)
    filter_all(earlier, row => row.stamp.date <= date)
  }
}
