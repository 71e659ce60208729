# Claims Through the Years

This command is for an auto insurer's analysts. It reads a log of claim transactions, and shows how
the cost of each year's accidents developed as they aged. It names the claims behind each large
movement, tells real reopenings from clerical ones, and projects each year's final cost.

It's proved that cost adds up to the cent, and that a payment that's copied between linked claims
counts once. It's also proved that if one claim alone reopens, records a recovery and closes without
paying, that isn't counted as renewed work. Reading the log and printing the figures are only
tested. The last two sections say how far the proofs go, and Limits says where a log can mislead.

## A first report
The log below is examples/first.csv. It has one accident, which was filed under two claim numbers, A
and B. Both record the same check. The claim closes in 2021, and is reopened in 2022.

    date,claim,coverage,type,amount,reference,accident_date,linked_claim
    2021-03-02,A,injury,open,,,2021-03-01,
    2021-03-02,A,injury,estimate,5000,,,
    2021-04-15,A,injury,payment,4000,CHK-1,,
    2021-04-16,B,injury,payment,4000,CHK-1,,A
    2021-05-20,A,injury,close,,,,
    2022-02-07,A,injury,reopen,,,,
    2022-02-07,A,injury,estimate,3000,,,
    2022-12-31,A,injury,payment,1000,CHK-2,,

From this folder, build the program and run its report:

    stet build
    tmp/main report examples/first.csv

It prints:

    Cost by accident year and age in months, as of 2022-12-31
    Year        12         24
    2021  4,000.00   7,000.00

    Where each year stands
    Year       Paid  Recovered   Reserve      Cost
    2021   5,000.00       0.00  2,000.00  7,000.00
    Total  5,000.00       0.00  2,000.00  7,000.00

    Counts
    Year  Accidents  Claim numbers  Open coverages  Real reopenings  Clerical  Duplicate rows
    2021          1              2               1                1         0               1

    Movements of 10% or more

    2021, age 12 to 24: cost went from 4,000.00 to 7,000.00
    Claim       Paid  Recovered   Reserve      Cost
    A+B     1,000.00       0.00  2,000.00  3,000.00  injury reopened
    Change  1,000.00       0.00  2,000.00  3,000.00

B's row shows under "Duplicate rows", and the check counts once, so the accident had cost 4,000 by
the end of 2021. The reopening added an estimate of 3,000, of which 1,000 has been paid and 2,000 is
still reserved.

## Terms
- An **accident** is all the claim numbers that the log links together. Its **accident year** is the
  year in which it happened. A claim number is often just called a **number**.
- A **coverage** is one part of an accident's claim, such as collision or injury.
- A **recovery** is money that the insurer gets back, as from salvage or another insurer. **Net
  paid** is payments minus recoveries.
- The **reserve** is the money that's still expected to be paid. **Cost** is net paid plus reserve.
- A **booking** is a row that records a payment or a recovery under its **reference**, such as a
  check number. A **copy** is another number's booking of the same reference.
- A **reversal** is a row with a booking's reference and the opposite amount. It's a **void** if the
  money then no longer counts. A **refund** is a negative payment with a reference of its own.
- A **period** is a stretch of time in which a coverage is open. The first is its **first report**,
  and each later one is a **reopening**. A reopening is **real** if it's renewed work, and otherwise
  **clerical**.
- A **duplicate** is an extra claim number for an accident that already has one. When a reopening is
  judged, a number is a duplicate only in the period where it first opens that coverage, and only if
  it does so with an `open` row and not a `reopen`.
- The **as-of date** is the last day whose transactions count. An accident year's **age** is in
  months from its start, so age 12 is the end of that year.
- A **movement** is the change in an accident year's cost from one age to the next.

## The log
The log is a CSV file with these eight columns, in any order. Other columns are ignored. Rows
needn't be sorted by date, but those of one day happen in the order of their lines.

| Column | Holds |
|-|-|
| `date` | when it was booked, as 2021-03-02 |
| `claim` | the claim number |
| `coverage` | any name, such as collision. A link needs none |
| `type` | `open`, `estimate`, `payment`, `recovery`, `close`, `reopen` or `link` |
| `amount` | for an estimate, a payment or a recovery, as 1250.75, with no exponent |
| `reference` | for a payment or a recovery: its own id, such as a check number |
| `accident_date` | on at least one row of each accident: 1950-01-01 or later |
| `linked_claim` | another number for the same accident, on a link or any other row |

**List a booking before its reversal.** A reference whose first row in an accident is negative is a
refund. If its positive rows then outnumber its negative ones, under any numbers and up to the as-of
date, the log is refused. That goes for recoveries as well as payments.

## How claims are rebuilt
- **Reserves.** An estimate sets what's still to be paid. Payments use it up, and closing releases
  it.
- **Linked claims** share their coverages. A coverage is open while any of its claim numbers has it
  open. Its reserve follows the latest estimate among those numbers that was made above zero, even
  if payments have used it up. So a zero withdraws only its own number's estimate. If they're all
  zero, it follows the latest.
- **Copies.** Within an accident, payments with one reference count once, and so do recoveries.
  A reversal takes back one of its own claim number's bookings. A payment or a recovery counts while
  any number has a booking left. A reversal from a number that never booked it voids it outright. A
  number that books a reference while it still has its own booking gets a warning, since the row may
  be an installment.
- **A reopening is real** if it pays out more, after reversals. It's also real if a claim number
  sets a reserve, unless that number closes on the day that it opened, has a recovery row in the
  period and has closed again, or has just turned up as a duplicate. Any other is clerical. So is
  undoing a closing on the same day, which continues the period and restores its reserve.
- **Coverages that are reopened together share their recovery rows.** When one number begins
  reopened periods of several on one day, each is judged as if the others' recovery rows were its
  own too. Nothing else is shared, so one that pays is still real.
- **A payment or a recovery counts toward no verdict** if it's in a period only because other
  numbers, which are duplicates in that period, hold it open. It's still in the period's amounts.

NOTES.md has the finer rules.

## The commands
There are five commands, and `--help` lists each one's options.

    tmp/main report examples/log.csv          # the table, totals, counts and large movements
    tmp/main report examples/log.csv --large 2000 --top 1 --as-of 2022-06-30
    tmp/main table examples/log.csv --measure paid --csv   # just the table, of any one figure
    tmp/main reopenings examples/log.csv      # each reopening, real or clerical
    tmp/main show examples/log.csv A-107      # one accident's periods and running balance
    tmp/main project examples/coverages.csv   # what each year will cost in the end
    tmp/main project examples/coverages.csv --coverage 'injury*' --average 3 --tail 1.05 --csv
    tmp/main project examples/log.csv --cap 20000   # count each accident only up to 20,000

A movement is large if the year's change, or any one accident's, reaches `--large`. That's an
amount, or a share of the cost at the age before, and is 10% by default. The report names the
movement's `--top` largest accidents, and any more that are large by themselves.

The as-of date is the log's last date up to today, unless `--as-of` gives another, which may be up
to 2099-12-31. The log may be `-`, for standard input. The exit code is 1 for a bad log, an unknown
claim or coverage, or a projection that's too large. It's 2 for a wrong option or an unreadable
file, and 3 if output was lost.

## The projection
`project` measures how much the older years grew from each age to the next, as a **factor**. It
supposes that the younger years will grow as much, which gives each year's **ultimate** cost. For
examples/coverages.csv it prints these two tables, or with `--csv` just the second.

    Development of cost, as of 2023-12-31
    Year   12-24   24-36    Tail
    2021  1.3333  1.1000
    2022  1.5000
    Used  1.4286  1.1000  1.0000

    Year   Age   Net paid   Reserve       Cost  Factor   Ultimate      IBNR
    2021    36   4,400.00      0.00   4,400.00  1.0000   4,400.00      0.00
    2022    24   4,200.00  1,800.00   6,000.00  1.1000   6,600.00    600.00
    2023    12   2,000.00  3,000.00   5,000.00  1.5714   7,857.14  2,857.14
    Total       10,600.00  4,800.00  15,400.00          18,857.14  3,457.14

- **A year's value** is its cost, or with `--basis paid` its net paid: payments minus recoveries.
  It's taken on the as-of date's month and day in every year from its own on, so June gives the ages
  6, 18 and 30. February 28 stands in for a missing 29.
- **A year's factor** is its later value over its earlier one, or `-` unless both are above zero.
  Both count only accidents dated on or before the earlier date, however late they were reported. So
  nothing is projected for accidents yet to happen.
- **The factor used** is the sum of the later values over the sum of the earlier ones, among the
  years that have both ages, including those shown as `-`. `--average N` takes only the latest N of
  them. Unless both sums are above zero, 1 is used, with a warning.
- **The tail** is the factor beyond the oldest age. `--tail` is above 0 and at most 10, with up to
  four decimals, and is 1 by default.
- **The ultimate** is the year's value at the as-of date, times every factor used from its age on,
  times the tail. Factors are exact, though they're printed to four decimals. Each ultimate is
  rounded once, to the cent, with halves going away from zero. A projection is too large if its
  rounded ultimates, ignoring signs, add up to more than 10^15.
- **IBNR** (incurred but not reported) is ultimate minus cost, on either basis, and may be negative.

A year with nothing booked projects to nothing. On the paid basis, so does one with only reserves.

A log that begins partway through its claims' lives distorts the factors. Their early values are
missing or too low, and what's booked afterwards passes for growth.

## Picking coverages
`project`, `report`, `table` and `reopenings` take `--coverage NAME`, which may be repeated. Names
compare as they do in the log, against rows of any date except links, and one that matches nothing
is an error. A final `*` matches any ending or none, so `'injury*'` picks `injury` and `injury-2`.
Quote it, or the shell may expand it.

Output, except CSV, then begins with the picked coverages, and every figure, count, event and
reopening comes from them alone, except that they share a `--cap` with their accident's others. An
accident with none of them by the as-of date drops out, as does a year left without accidents. The
others keep all their claim numbers. The whole log is still checked, and still gives the links, the
accident dates, the verdicts, its warnings and the default as-of date.

## Capping large accidents
`table`, `report` and `project` take `--cap AMOUNT`, so that one catastrophe doesn't distort the
factors. The amount is above zero, and is written as for `--large`, such as `50000` or `5e4`.
Output, except CSV, names the cap first, after any picked coverages.

**A capped projection leaves out all cost above the cap, which still has to be provided for.**

- **The cap is per accident,** across all its claim numbers and coverages. It applies afresh at each
  date that's valued, so an accident can fall back under it.
- **Payments, net paid and cost** each count only up to the cap. Recoveries are then capped payments
  minus capped net paid, and the reserve is capped cost minus capped net paid. With a cap of 50,000,
  paying 70,000 and recovering 30,000 shows as 50,000 paid and 10,000 recovered.
- **Cells, totals, movements and factors** come from the capped figures. Ultimates are projected
  from them, and aren't capped again. The counts, and the events beside a named accident, don't
  change.
- **With `--coverage`,** the whole accident is still capped, and the picked coverages get their
  share, so that the coverages' tables add up to the whole. Capped net paid, recoveries and reserve
  are each shared in proportion to the coverages' own. With a cap of 50,000, paying 60,000 for
  injury and 40,000 for collision shows as 30,000 and 20,000. While that injury is only reserved,
  they show as 10,000 and 40,000, since what's paid uses the cap first. So a coverage's figures can
  move because another's did, even after it has closed.

## Limits
The log can't settle these, so each is up to whoever prepares it or reads the figures.

### Exporting the log
- **A stray late row, or an `--as-of` after the log ends, can lower IBNR,** since the empty years
  pass for years without growth. Give the log's true end as `--as-of`.
- **A negative recovery raises the cost.** Write recoveries as positive amounts.
- **Claim numbers or references that a spreadsheet has rounded can merge,** as when two are both
  written `2.02301E+11`. Export them as text.
- **Bare quotes in an ignored column can swallow rows,** since all that's between two ditto marks is
  read as one cell. Drop that column.

### Payments
- **Installments need references of their own.** Equal payments under one reference, such as `EFT`,
  count once, with a warning only if one claim number booked them both. Number them, as `EFT-1` and
  `EFT-2`.
- **A reversal under a reference of its own is a refund.** So one that's meant to remove a copy
  cancels the payment itself. Give it its payment's reference.
- **A row that an export repeats needs its reversal repeated too,** or the payment still counts.
  Repeat the reversal, or delete the repeated row, whose line is in the warning.
- **A check that's voided and reissued counts twice while another number has a copy of it,** even a
  closed one, since the void looks like the removal of a copy. There's a warning if, at the as-of
  date, a number has reversed all its own bookings of a payment above zero that still counts, and
  has another of that amount booked on that coverage. Reverse the copy too, which also ends the
  warning.

### Reserves
- **Moving a claim between numbers can lose its reserve.** A duplicate's token estimate replaces the
  real one, a payment that it copies afterwards comes off its estimate, and closing the only number
  with an estimate leaves no reserve. Estimate last under the surviving number.
- **A duplicate's estimate is reserved in full** until it copies the other number's payments or
  closes. Until then, money that was paid before the estimate may be in the cost twice. Book those
  payments under the duplicate too, with the same references, or close it.
- **A link closes nothing,** so an unclosed duplicate keeps its estimate and hides reopenings. Add
  a `close` row for each of its coverages, dated when it was merged.
- **A void can lift a reserve above its estimate,** since the check may be reissued. A payment of
  900, an estimate of 50 and a void leave 950. If it won't be reissued, estimate again after the
  void.

### Reopenings
- **Reissuing a check that was voided while the coverage was closed counts as renewed work.** Book
  the void after the `reopen` row, or book the new check without reopening.
- **A refund offsets a reopening's payments, and can make it clerical.** Book an old bill's refund
  after the closing.
- **A reopening that recovers money and closes without paying is clerical,** however much that
  number reserved. `show` lists its estimates. If the work was real, book the recovery after the
  closing, where it still counts. That goes for all the coverages that it reopened that day.
- **A period that a duplicate began doesn't share the recoveries of periods that another number
  began.** Say that duplicate B opens injury. A then reopens collision and injury with token
  estimates, recovers on collision, and closes both unpaid. Injury's reopening counts as real. Leave
  off the token estimate.

### A shared cap
- **A closed coverage's share of a `--cap` can shrink,** since the coverages have to add up. Under a
  cap of 50,000, a collision that paid 40,000 falls to 20,000 when the accident's injury pays
  60,000. That lowers collision's factors. Project the coverages together, or without the cap, to
  avoid it.
- **A coverage that recovers more than it paid can show negative payments** under a shared cap, and
  another's payments and cost can then be above the cap. If injury pays 80,000, and collision pays
  9,000 and recovers 10,000, a cap of 50,000 shows them as 51,000 and -1,000 paid. They still add
  up.

## What's proved
The proofs begin with the rows that were read, and end with the figures before they're printed. They
hold for any log that's accepted, and any as-of date. With `--cap`, the first four rules are about
the figures before they're capped.

- **Accidents.** An accident has the rows of just the claim numbers that a chain of links joins,
  oldest first, and the earliest accident date that any of them gives. Each transaction up to the
  as-of date is filed exactly once: under its own coverage, accident and accident year.
- **Payments and recoveries.** In every cell, each one counts once within its accident, for exactly
  its amount, or for nothing if it has been voided. It counts while any number has booked it more
  often than it has reversed it, unless another number has voided it outright. A reference's
  first row is its booking, and that's above zero if more of its rows are positive than negative.
- **Reserves.** After each row and at every date, a reserve is exactly what's left of the estimate
  that it follows, by the rules above. It's never negative, and a closed coverage has none. A zero
  estimate doesn't change a reserve that follows another number's estimate above zero.
- **Cost.** At every date, an accident year's cost is those payments, minus those recoveries, plus
  those reserves, to the cent. Its cells are valued on each December 31 from its own year on, and
  the last on the as-of date.
- **Open periods.** A period begins when a closed coverage is opened, unless it was closed that day.
  Every row that leaves the coverage open is in exactly one period, whose dates and amounts come
  from its own rows.
- **Reopenings.** Each period after the first is judged by the rules above, and the list of
  reopenings has as many real ones as were judged real. The recovery rows that a period shares are
  just those of the reopened periods that its number began that day. Such a period is:
  - always real if it pays out more, after reversals, and either has no duplicate or each number
    that pays or reverses has the coverage open at the time;
  - never real if its rows are all one number's, include or share a recovery of that number's, pay
    out no more and end with a closing, whatever they reserve;
  - never real if no payment counts in it and only new duplicates set a reserve.
- **Movements.** Every large movement is found, and no other. Each accident that changed is in it
  once, with its own change, largest first. The named ones and the others add up to the movement in
  payments, recoveries, reserve and cost. An accident is named if it's large by itself, or if its
  cost moved and it's one of the `--top` largest.
- **Factors.** Each year's earlier and later values, and the factor used, are as "The projection"
  describes them.
- **The projection.** Each year has one line, with the payments, recoveries and reserve of its last
  cell in the table. Given the factors, its ultimate is the exact product, rounded once. Ultimate is
  net paid plus reserve plus IBNR, to the cent, and Total adds up the years. A projection is refused
  if it's too large, and only then.
- **Picked coverages.** Given the picked names, just those coverages are kept, unchanged, and just
  the accidents and years that are left empty drop out. At every date, a year's payments, recoveries
  and reserve are the sums of those over its coverages, picked one at a time, with a cap or
  without.
- **The cap.** At every date, a whole accident's payments, net paid and cost each count as the
  smaller of its own and the cap, to the cent. A cap above all three changes none of its figures,
  whichever coverages are picked. Cells, movements, factors and the projection come from the capped
  figures.
- **A shared cap.** The shares of an accident's coverages add up to its capped figures. A share of
  net paid, recoveries or reserve is between zero and the coverage's own, so a capped reserve is
  never negative, and a closed coverage has none. That doesn't hold for a share of payments, and
  nothing keeps a share under the cap (see Limits).

## What's only tested
These parts have tests, but no proof.

- **Input.** The log and the options are read rightly, a good log is accepted, and a bad one is
  refused. The default as-of date and the warnings are as described.
- **Passing things on.** A `--coverage` matches the right names, and each command passes the right
  names, factors, shared recoveries and options from one proved part to the next.
- **Shares of a cap** are in proportion. They're proved to follow the formula in
  src/capping.stet.
- **Linking** claims never raises their cost, if they have no refunds or recoveries.
- **A duplicate that pays nothing new** doesn't change whether a reopening is real, if it overlaps
  just that one. One that's open across two joins them into a period with one verdict, and one that
  begins a period keeps it from sharing another number's recoveries (see Limits).
- **Printing** is only tested. That includes the choice of a measure, the report's totals, the
  counts, the line of "others", the events beside a named claim, and the dates and numbers in the
  list of reopenings.
- **Lists and names.** Undone closings are listed, an accident's name has its claim numbers and any
  of them finds it, and a movement names no more claims than it has to.
- **Each of the Limits** has an example, and so does any remedy for it.

Examples test these, and so does a log of a million rows. A slow model also works out every cell,
period, verdict, count and movement of generated logs, which have any links and every kind of row.
Another works out the factors and the projection, for simple claims over five accident years. Both
run with a cap and without.

That no total overflows isn't proved. A log with too much money is refused, and arithmetic that
could overflow is checked at run time.
