# Reviews

## 2027-01-08, after `--cap` (9d516d6)
Two bugs were found. The program wasn't changed.

Tried on the built program, with no other bug seen:
- Odd amounts, dates, names, quoting, encodings and line ends, and the edges of each option.
- A log that's cut short, doubled, piped or reached through a link, the program's own output as a
  log, and a full disk.
- 400 random logs with links, reversals, three coverages and a cap. Whole accidents were capped
  rightly, the coverages added up, and the report agreed with `project` and `reopenings`.
- A million rows over 75 years, with `--cap` and `--coverage`: 8 s. Time grows with the square of
  the claim numbers in one accident, but 10,000 take only 1 s (40,000 take 20 s).

### Bug 1: with `--cap` and `--coverage`, payments go below zero and above the cap
    date,claim,coverage,type,amount,reference,accident_date,linked_claim
    2023-03-02,A,injury,open,,,2023-03-01,
    2023-03-02,A,collision,open,,,,
    2023-04-01,A,injury,payment,80000,P1,,
    2023-04-01,A,collision,payment,9000,P2,,
    2023-12-31,A,collision,recovery,10000,R1,,

Collision recovers more than it paid, as it may when the deductible comes back too. Run
`report LOG --cap 50000 --coverage collision`, and then the same for `injury`.

**Right:** collision paid 9,000 and reversed nothing, so its capped payments are between 0 and 9,000,
however the cap is shared. Injury's are the rest of 50,000. README.md and the ticket say that
payments count only up to the cap.

**Seen,** with no warning, and the same in `table --measure paid`:

    Coverage        Paid  Recovered  Reserve       Cost
    collision  -1,000.00       0.00     0.00  -1,000.00
    injury     51,000.00       0.00     0.00  51,000.00

`project` also starts from a cost of 51,000 for this one accident, under a cap of 50,000. That much
follows from the last rule in NOTES.md, so it belongs with the open question there.

### Bug 2: a payment is lost without a warning if its reversal is listed first
    date,claim,coverage,type,amount,reference,accident_date,linked_claim
    2022-03-02,A,collision,open,,,2022-03-01,
    2022-04-01,A,collision,payment,-900,CHK-1,,
    2022-04-01,A,collision,payment,900,CHK-1,,
    2022-04-01,A,collision,payment,900,CHK-1,,

This is a double entry and its correction, in a log whose payments of one day are sorted by amount,
or newest first. Run `table LOG --measure paid`.

**Right:** 900.00. The rows add up to that, their other two orders give it, and by rule 2 in NOTES.md
a payment counts while a number has booked it more often than it has reversed it. A day's rows do
happen in the order of their lines, but the -900 isn't a refund as NOTES.md defines one, since its
reference isn't its own. If the order makes the log doubtful, it should get a warning or be refused.

**Seen:** 0.00, with no warning. `show` marks the last row "not counted". The payment is also lost
if the first two of those rows are a linked duplicate's, so that A has only booked it.

### For the owner to decide
Each of these was seen, follows a written rule or a named gap, and could hurt a user.

1. **A shared cap can make a closed coverage seem to shrink.** Collision pays 40,000 and closes in
   2022. The same accident's injury is reserved at 60,000, and paid in 2023. With `--cap 50000
   --coverage collision`, the factor is 0.5, so a closed 2023 collision of 10,000 projects to 5,000.
   This bears on the open question in NOTES.md.
2. **One mistyped year can wipe out the IBNR.** Add an `open` row dated 2026-12-31, for a 2023
   accident, to examples/coverages.csv. It isn't in the future, so it becomes the as-of date, and
   IBNR falls from 3,457.14 to 0.00. `project --csv` gives no warning, and doesn't name the date.
3. **A duplicate's token estimate replaces the real reserve.** A reserves 80,000, and then a linked
   B opens with an estimate of 1. The cost is 1.00, with no warning.
4. **An unclosed duplicate doubles the cost.** A pays 8,000 and closes, and then B opens with an
   estimate of 8,000. The cost is 16,000, with no warning. A's real reopening a year later is listed
   under B's number and date.
5. **Installments under linked numbers vanish with no warning.** A pays 900 as `EFT`, and a year
   later B pays 900 as `EFT`. Just 900 counts. The warning is only for one number's repeats.
6. **A claim that's reopened for a recovery can still count as renewed work.** Collision and injury
   are both reopened with a token estimate of 1. Collision recovers 500, and both close unpaid the
   next day. Each coverage is judged alone, so injury's reopening is real. SPEC.md speaks of the
   claim.
7. **Rows that an export repeats can change the cost.** One day's estimate of 1,000 and payment of
   900, listed twice, cost 1,900, though the warning says that the payment counts once. A payment
   that's listed twice and voided once still counts.
8. **A small recovery hides real work.** A reopening that holds 40,000 for 18 months, recovers 10
   and closes is clerical, and the movement of -40,010 has no event beside it.
9. **Voids.** Paying 900, estimating 50 and voiding leave a reserve of 950. Voiding a check on a
   closed coverage, and then reopening, reissuing and closing that day, counts as renewed work.
10. **Rows after the as-of date aren't checked against earlier ones.** A reference that's reused in
    2024 with another amount passes with `--as-of 2023-12-31`.
