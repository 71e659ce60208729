# Reviews

## 2027-01-08, after `--cap` (9d516d6)
Two bugs were found. The program wasn't changed.

Tried on the built program, with no other bug seen:
- Odd amounts, dates, names, quoting, encodings and line ends, and the edges of each option.
- A log that's cut short, doubled, piped or reached through a link, the program's own output as a
  log, and a full disk.
- 400 random logs with links, reversals, three coverages and a cap. Whole accidents were capped
  rightly, the coverages added up, and the report agreed with `project` and `reopenings`.
- A million rows over 75 years, with `--cap` and `--coverage`: 8 s. Time grows with the square of
  the claim numbers in one accident, but 10,000 take only 1 s (40,000 take 20 s).

### Bug 1: with `--cap` and `--coverage`, payments go below zero and above the cap
    date,claim,coverage,type,amount,reference,accident_date,linked_claim
    2023-03-02,A,injury,open,,,2023-03-01,
    2023-03-02,A,collision,open,,,,
    2023-04-01,A,injury,payment,80000,P1,,
    2023-04-01,A,collision,payment,9000,P2,,
    2023-12-31,A,collision,recovery,10000,R1,,

Collision recovers more than it paid, as it may when the deductible comes back too. Run
`report LOG --cap 50000 --coverage collision`, and then the same for `injury`.

**Right:** collision paid 9,000 and reversed nothing, so its capped payments are between 0 and 9,000,
however the cap is shared. Injury's are the rest of 50,000. README.md and the ticket say that
payments count only up to the cap.

**Seen,** with no warning, and the same in `table --measure paid`:

    Coverage        Paid  Recovered  Reserve       Cost
    collision  -1,000.00       0.00     0.00  -1,000.00
    injury     51,000.00       0.00     0.00  51,000.00

`project` also starts from a cost of 51,000 for this one accident, under a cap of 50,000. That much
follows from the last rule in NOTES.md, so it belongs with the open question there.

### Bug 2: a payment is lost without a warning if its reversal is listed first
    date,claim,coverage,type,amount,reference,accident_date,linked_claim
    2022-03-02,A,collision,open,,,2022-03-01,
    2022-04-01,A,collision,payment,-900,CHK-1,,
    2022-04-01,A,collision,payment,900,CHK-1,,
    2022-04-01,A,collision,payment,900,CHK-1,,

This is a double entry and its correction, in a log whose payments of one day are sorted by amount,
or newest first. Run `table LOG --measure paid`.

**Right:** 900.00. The rows add up to that, their other two orders give it, and by rule 2 in NOTES.md
a payment counts while a number has booked it more often than it has reversed it. A day's rows do
happen in the order of their lines, but the -900 isn't a refund as NOTES.md defines one, since its
reference isn't its own. If the order makes the log doubtful, it should get a warning or be refused.

**Seen:** 0.00, with no warning. `show` marks the last row "not counted". The payment is also lost
if the first two of those rows are a linked duplicate's, so that A has only booked it.

### For the owner to decide
Each of these was seen, follows a written rule or a named gap, and could hurt a user.

1. **A shared cap can make a closed coverage seem to shrink.** Collision pays 40,000 and closes in
   2022. The same accident's injury is reserved at 60,000, and paid in 2023. With `--cap 50000
   --coverage collision`, the factor is 0.5, so a closed 2023 collision of 10,000 projects to 5,000.
   This bears on the open question in NOTES.md.
2. **One mistyped year can wipe out the IBNR.** Add an `open` row dated 2026-12-31, for a 2023
   accident, to examples/coverages.csv. It isn't in the future, so it becomes the as-of date, and
   IBNR falls from 3,457.14 to 0.00. `project --csv` gives no warning, and doesn't name the date.
3. **A duplicate's token estimate replaces the real reserve.** A reserves 80,000, and then a linked
   B opens with an estimate of 1. The cost is 1.00, with no warning.
4. **An unclosed duplicate doubles the cost.** A pays 8,000 and closes, and then B opens with an
   estimate of 8,000. The cost is 16,000, with no warning. A's real reopening a year later is listed
   under B's number and date.
5. **Installments under linked numbers vanish with no warning.** A pays 900 as `EFT`, and a year
   later B pays 900 as `EFT`. Just 900 counts. The warning is only for one number's repeats.
6. **A claim that's reopened for a recovery can still count as renewed work.** Collision and injury
   are both reopened with a token estimate of 1. Collision recovers 500, and both close unpaid the
   next day. Each coverage is judged alone, so injury's reopening is real. SPEC.md speaks of the
   claim.
7. **Rows that an export repeats can change the cost.** One day's estimate of 1,000 and payment of
   900, listed twice, cost 1,900, though the warning says that the payment counts once. A payment
   that's listed twice and voided once still counts.
8. **A small recovery hides real work.** A reopening that holds 40,000 for 18 months, recovers 10
   and closes is clerical, and the movement of -40,010 has no event beside it.
9. **Voids.** Paying 900, estimating 50 and voiding leave a reserve of 950. Voiding a check on a
   closed coverage, and then reopening, reissuing and closing that day, counts as renewed work.
10. **Rows after the as-of date aren't checked against earlier ones.** A reference that's reused in
    2024 with another amount passes with `--as-of 2023-12-31`.

## 2027-01-08, a second look at the same program (dff3dea)
Two more bugs were found. The program wasn't changed, so bugs 1 and 2 are still open. The numbers
carry on from the review above.

Tried on the built program, with no other bug seen:
- 2,500 random claims with voids, refunds and reopenings, each copied whole under a linked number.
  Same-day copies, in three orders, changed no cell of payments, recoveries or reserves. Copies up
  to 40 days late changed no final figure. Some changed a verdict, which led to bug 3.
- 150 random books projected on the paid basis, against exact fractions, at February 28 and 29,
  January 1, mid-year and the year's end, with `--average` and `--tail`. All agreed to the cent, and
  each table began with the table of an earlier year's end.
- Repeated and extreme options, and quotes and unseen characters in references.
- A million rows that are shuffled, newest first, all bad, nearly all warned of, or have 200,000
  coverage names. Also 800,000 rows on one coverage, a chain of 200,000 links, and 200 extra
  columns. None took 8 s. Five million rows took 34 s and 3.7 GB.

### Bug 3: a duplicate that only opens and closes can turn a reopening's verdict, either way
    date,claim,coverage,type,amount,reference,accident_date,linked_claim
    2021-03-02,A,injury,open,,,2021-03-01,
    2021-06-01,A,injury,close,,,,
    2022-02-01,A,injury,reopen,,,,
    2022-02-01,A,injury,estimate,40000,,,
    2023-08-01,A,injury,close,,,,
    2023-08-02,A,injury,recovery,500,R1,,
    2023-07-20,B,injury,open,,,,A
    2023-08-10,B,injury,close,,,,

A's recovery is booked after its closing, as Limits advises for real work. Run `reopenings LOG` and
`report LOG`, with B's two rows and without.

**Right:** "real: renewed work" both times. README.md says, under "What's only tested", that "a
duplicate that pays nothing new doesn't change whether the reopening that it overlaps is real".

**Seen:** real without B, but "clerical: recovery only" with it, and no warning. The report counts
no real reopening, and the movements of 40,000 and -40,500 lose "injury reopened" and "injury
closed".

It also goes the other way. After the same first two rows, these give "real: renewed work", but
"clerical: recovery only" without B's. SPEC.md says that a claim reopened only to record a recovery
isn't renewed work, and NOTES.md that a payment on a closed coverage doesn't reopen it.

    2023-07-31,A,injury,reopen,,,,
    2023-07-31,A,injury,recovery,500,R1,,
    2023-08-01,A,injury,close,,,,
    2023-08-02,A,injury,payment,75,P1,,
    2023-07-31,B,injury,open,,,,A
    2023-08-10,B,injury,close,,,,

Both answers do follow README.md's rule for a real reopening, if A's last row is taken to be in the
period that B holds open. So that rule and the sentence quoted above can't both stand as written.

### Bug 4: a copy counts twice if its reference is padded with an unseen control character
    date,claim,coverage,type,amount,reference,accident_date,linked_claim
    2023-03-02,A,collision,open,,,2023-03-01,
    2023-03-03,B,collision,open,,,,A
    2023-04-01,A,collision,payment,900,CHK-1,,
    2023-04-01,B,collision,payment,900,CHK-1\0\0\0,,

Each `\0` stands for a NUL byte, as in a fixed-width field from an older system. A terminal shows
the two references alike. Run `table LOG --measure paid`.

**Right:** 900.00, or a refusal of the row. NOTES.md says that "spaces and invisible characters
around a cell" are ignored everywhere in the log, and SPEC.md that a payment never counts twice.

**Seen:** 1,800.00, with no warning, and the same with a final U+001F or U+007F. Only `show` reveals
the padding. A NUL after B's coverage name likewise makes two estimates of 8,000 cost 16,000. It
takes a log in which one copy is padded and the other isn't.

### For the owner to decide
Each of these was seen, follows a written rule or a named gap, and could hurt a user. None gets a
warning.

11. **A check that's voided and reissued after a merge counts twice.** In examples/log.csv, A-107 is
    closed with its copy of CHK-1 still booked. Add A-100's void of CHK-1 and a new CHK-9 for the
    same 7,450.25, and the accident shows 14,900.50 paid. The dead duplicate's copy keeps the void
    from counting. This follows rule 2 in NOTES.md, but needs no mistake in the log, and Limits
    doesn't mention it.
12. **Moving a claim to a new number can wipe out its reserve.** A estimates 120,000 and pays
    70,000. B opens, estimates the remaining 50,000, and then copies the payment, and A closes. The
    reserve is 0.00, and the cost 70,000.
13. **So can closing the duplicate that held the only estimate.** A reserves 80,000, B opens with no
    estimate, and A closes. The coverage is open with a cost of 0.00.
14. **Recoveries that are exported as negative amounts raise the cost.** Paying 9,000 and a
    `recovery` of -3000 cost 12,000. README.md doesn't say which sign a recovery has.
15. **A reversal with a reference of its own loses a copied payment.** A and B both book P1 for 900,
    and B takes its copy back as REV-1. That's a refund, so 0.00 is paid.
16. **A surviving number can't void a check once it has reversed its own copy.** A and B book P1,
    and B reverses it twice. The rows add up to zero, but 900 counts.
17. **An `--as-of` after the log ends passes for years without growth.** examples/coverages.csv
    ends in 2023, with an IBNR of 3,457.14. `--as-of 2024-12-31` gives 200.00, and 2025 gives 0.00.
18. **A refund hides a new payment.** A reopening that pays 500 and gets back 800 of an old bill is
    "clerical: no new payment or reserve". The rule speaks only of reversals.
19. **Ditto marks in an ignored column swallow rows.** If two rows' notes are each a bare `"`, the
    second row is read as part of the first one's note, and its payment is lost. It's valid CSV.
20. **Claim numbers that a spreadsheet has rounded are merged.** Two accidents of one day, both
    written `2.02301E+11`, with estimates of 8,000 and 3,000, cost 3,000. Only an amount is refused
    for its exponent.
