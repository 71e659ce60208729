# Notes

## Rules that must always hold
1. At every date, cost is payments minus recoveries plus remaining reserves, to the cent.
2. A payment never counts twice, and merging duplicate claims never loses one. It counts while any
   number has booked it more often than it has reversed it, unless another number voids it outright.
3. A claim reopened only to record a recovery isn't counted as renewed work, however many coverages
   it reopened that day. With no linked number at work, reopening, recording a recovery and closing
   without paying never is, whatever was reserved. The exception is under Limits in README.md: a
   period that a duplicate began doesn't share the recoveries of periods that another number began.
4. A reserve is never negative, and a closed coverage has none. A zero estimate never lowers a
   reserve that follows another number's estimate above zero.
5. Every transaction belongs to exactly one accident, and so to one row of the table.
6. The claims listed behind a movement add up to that movement.
7. On every line of the projection, ultimate is net paid plus reserve plus IBNR, to the cent, and
   Total adds up the years.
8. The projection's net paid, reserve and cost agree with the report's for the same date,
   coverages and cap.
9. Each cell of `table` is the sum of that cell over the coverages, picked one at a time.
10. With `--cap`, an accident's cost counts as the smaller of its own cost and the cap, at every
    date, to the cent. A cap above all of its figures changes none of them.
11. Spaces, control characters and invisible characters around a cell never change an answer. A
    quoted cell's have to be inside its quotes.

## Other rules
### Reading the log
- The case of letters and how an accent is encoded are ignored everywhere in the log. No other
  difference in spelling is: `0012` and `12` are two references.
- A log with a problem gives no figures. Every malformed row is listed, up to any broken quoting,
  or else each accident's first row that can't follow the others.
- These are refused:
  - a row before its accident date, or on a coverage that nobody has opened;
  - a closing or an estimate from a claim number that hasn't opened the coverage;
  - an estimate above zero on a closed claim;
  - a payment or a recovery with no reference, since nothing else tells a copy from an installment;
  - one reference with two amounts or two coverages in an accident, so a check that pays two
    coverages, or a partial refund, needs a reference for each part;
  - a reversal that's listed before its booking, even if a later row evens them up again;
  - amounts that add up to more than 10^15, ignoring signs, so that no total overflows.
- Links and accident dates hold at every date, even those booked after `--as-of`. When an accident's
  rows give different accident dates, the earliest is used, with a warning.
- A link to a number that isn't in the log gets a warning. It's refused if several claims link to
  that number, since it may be a filler such as N/A.
- Without `--as-of`, transactions dated in the future are left out, with a warning. Neither they nor
  `link` rows set the as-of date.

### Payments and reserves
- Opening what's open, or closing what's closed, changes nothing. A payment or a recovery on a
  closed coverage counts, and doesn't reopen it.
- Only the number that closed a coverage gets its reserve back by opening it that day. Another
  number's opening just continues the period.
- The estimates of linked claims on one coverage never add up, so two injured people need two
  coverage names, such as `injury-1` and `injury-2`.
- A payment counts from its first booking, and comes off each estimate once. An estimate made while
  a payment is on a linked number's books, and not on its own, is taken to include that payment. Its
  own number's copy then takes it off, and a void before that copy adds nothing.
- Any other void on an open coverage goes back into each estimate in force, even a zero, and so does
  a refund. If the voided payment came after that estimate, the part that went beyond it is left
  out. If it came before, all of it goes back.
- A reversal from a number that once booked the payment, and has no booking left, changes nothing.
  It isn't set against a later booking.
- The warning of a repeated booking stays even if a later row reverses the repeat.
- The warning of a reissued check doesn't ask when the copy or the other payment was booked. A
  number gets none if its last booking was voided outright by another.

### Reopenings
- A reopening is listed under the number and date that began its period, whichever number did the
  work.
- A reopening that's still open is judged by what has happened so far, so a real one can turn
  clerical at a later as-of date.
- Only a period's own reversals are set against its payments.
- A row between a closing and its undoing on the same day counts toward the verdict, unless it takes
  another number that's a duplicate to keep it in the period.
- Any recovery row that counts toward a verdict, even a copy or a reversal, excuses the reserve of
  its own number and of no other. A shared one may be dated after the period that it excuses has
  closed. The verdict is "recovery only" just if one of them changed the figures.
- A first report shares no recovery rows, and undoing a closing begins no period to share with.

### Options and output
- `--tail` may have an exponent, as in `1e-2`. Zeros at the end don't count toward its decimals, or
  toward those of `--large` or `--cap`.
- In `--coverage`, only a final `*` is special, and a space before it is part of the name. So a
  coverage that's called `glass*` is picked without `glass` by `glass**`. An empty name matches
  nothing.
- Every `--coverage` that matches nothing is named, after the log's warnings. A bad log is refused
  first.
- The table has no row for a year without accidents. If the as-of date isn't December 31, each
  row's last cell is valued early. It has a star in text, and CSV comes with a warning.
- A movement names no event for a clerical reopening. It leaves out an accident whose capped figures
  didn't change, even from its "others", and so shows none of its events.
- In the projection, a year with only one age has no row of factors. A factor is printed in full,
  with no commas. A missing one is warned of even if no year is young enough to need it, and with
  `--csv` too.
- When coverages share a cap, each figure is cut only in those where it has the accident's sign. The
  running total of the cuts is rounded toward zero, in the order that the coverages were opened.
