# Claims Through the Years

Rebuilds auto claims from a transaction log, shows how each accident year's cost developed as it
aged, and names the claims behind each large movement.

    stet build                                # writes the program to tmp/main
    tmp/main report examples/log.csv          # the table, totals, counts and large movements
    tmp/main report examples/log.csv --large 2000 --top 1 --as-of 2022-06-30
    tmp/main table examples/log.csv --measure paid --csv
    tmp/main reopenings examples/log.csv      # each reopening, real or clerical
    tmp/main show examples/log.csv A-107      # one accident's open periods and running balance

The report includes:

    Cost by accident year and age in months, as of 2023-12-31
    Year         12          24          36
    2021  19,450.25   16,770.25   56,770.25
    2022  25,230.50   24,730.50
    2023   6,500.00

    2021, age 24 to 36: cost went from 16,770.25 to 56,770.25
    Claim       Paid  Recovered    Reserve       Cost
    A-131   9,000.00       0.00  31,000.00  40,000.00  injury reopened
    Change  9,000.00       0.00  31,000.00  40,000.00

Age 12 is the end of the accident year. A movement is large if the year's change, or any one
accident's, reaches `--large`: an amount, or a share of the cost at the age before (10% by default).

The log may be `-`, for standard input. The exit code is 1 for a bad log or an unknown claim, 2 for
a wrong option or an unreadable file, and 3 if output was lost.

## The log
A CSV file with these eight columns, in any order. Other columns are ignored. Rows needn't be
sorted by date, but those of one day happen in the order of their lines.

| Column | Holds |
|-|-|
| `date` | when it was booked, as 2021-03-02 |
| `claim` | the claim number |
| `coverage` | any name, such as collision. A link needs none |
| `type` | `open`, `estimate`, `payment`, `recovery`, `close`, `reopen` or `link` |
| `amount` | for an estimate, a payment or a recovery, as 1250.75 |
| `reference` | for a payment or a recovery: its own id, such as a check number |
| `accident_date` | on at least one row of each accident |
| `linked_claim` | another number for the same accident, on a link or any other row |

## How claims are rebuilt
- **Reserves.** An estimate sets what's still to be paid. Payments use it up, and closing releases it.
- **Linked claims** share their coverages. A coverage is open while any of its claim numbers has it
  open, and its reserve follows the latest estimate among those numbers.
- **Duplicates.** Within an accident, payments with one reference count once, and so do recoveries.
  The same reference with the opposite amount is a reversal. A payment counts until every claim
  number that booked it has reversed it.
- **A reopening is real** if it pays out more, after reversals. It's also real if it sets a reserve,
  unless it closes on the day that it opened, or began as a duplicate claim number. Any other is
  clerical, such as one for a recovery. So is undoing a closing on the same day, which continues
  the period and restores its reserve.

NOTES.md has the finer rules, and the guesses behind these.

## What's proved
- At every date, an accident year's cost is the payments that count, minus the recoveries that
  count, plus each coverage's reserve, to the cent.
- Among one accident's rows, a payment or a recovery never counts for more than its amount, however
  often its reference appears. Unless it's reversed, it counts for exactly that amount.
- A reopened period with no payment and no estimate above zero is never judged renewed work, and
  one that pays out more always is. Finding where periods begin and end is only tested.
- A reserve is never negative, and a closed coverage has none. Its exact size is only tested.
- The changes in a year's accidents add up to the change in its cost. Choosing which to name is
  only tested.

Reading the log, joining linked claims, sorting rows by date, coverage and year, and printing are
only tested: by examples, against a slow model on generated logs, and on a million rows.
