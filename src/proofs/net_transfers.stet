// The inductions behind `is_never_lost`.
part of net_transfers

proof fn net_bookings_are_left(
  rows: [Transaction],
  start: Size,
  id: TransferId,
  amount: Money,
  number: ClaimNumber,
) {
  require (first_amount(rows, id) else amount) == amount, start <= rows.size
  claim is_voided_by_other(rows, start, id, amount, number)
    or bookings_left(rows, id, number) >= net_bookings(rows[start..], id, amount, number)

  if start == rows.size { return }
  net_bookings_are_left(rows[..rows.size - 1], start, id, amount, number)
  booking_is_remembered(rows, id, amount, rows[rows.size - 1].number)
}

proof fn booking_is_remembered(
  rows: [Transaction],
  id: TransferId,
  amount: Money,
  number: ClaimNumber,
) {
  require (first_amount(rows, id) else amount) == amount
  claim has_booked(rows, id, number)
    or every row in rows { row.number != number or amount_for(row, id) != some(amount) }

  if not rows.is_empty() {
    booking_is_remembered(rows[..rows.size - 1], id, amount, number)
  }
}
