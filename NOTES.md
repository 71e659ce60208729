# Notes

## Open questions
SPEC.md gives no format for the log and defines few of its terms. These answers are guesses, and
each one changes the figures.

- **Is an estimate the money still to be paid, or the whole cost?** Taken as still to be paid.
- **What makes two rows the same payment?** The same reference within one accident. Dates and
  amounts can't tell a copy from a second installment, so a payment with no reference is refused.
- **Do the reserves of linked claims add up?** Not on one coverage, where they're taken to estimate
  the same loss. Two injured people need two coverage names, such as `injury-1` and `injury-2`.
- **Is a reopening real if it holds a reserve and then pays nothing?** Taken as real, unless it
  closes on the day that it opened, or began as a duplicate claim number.
- **Which accident date is right when rows disagree?** The earliest is used, with a warning.
- **How large is a large movement?** 10% of the year's cost at the age before, unless the user says.

## Rules that must always hold
1. At every date, cost is payments minus recoveries plus remaining reserves, to the cent.
2. Merging duplicate claims never counts a payment twice, and never loses one.
3. A claim reopened only to record a recovery isn't counted as renewed work.
4. A reserve is never negative, and a closed coverage has none.
5. Every transaction belongs to exactly one accident, and so to one row of the table.
6. The claims listed behind a movement add up to that movement.
