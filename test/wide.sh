#!/bin/sh
# Projects the most years that a log can have: 150, with 149 factors. Every year's cost takes the
# same uneven path, so with exact factors they all end where 1950 has. It starts in an empty folder.
set -eu

awk 'BEGIN {
  print "date,claim,coverage,type,amount,reference,accident_date,linked_claim"
  for (year = 1950; year <= 2099; year++) {
    printf "%d-03-01,A%d,injury,open,,,%d-03-01,\n", year, year, year
    for (step = 0; year + step <= 2099; step++) {
      printf "%d-03-01,A%d,injury,estimate,%d7654321.09,,,\n", year + step, year, step * 37 % 997 + 1
    }
  }
}' > log.csv

"$PROGRAM" project log.csv --csv --as-of 2099-12-31 > out
[ "$(cut -d, -f7 out | grep -cxF 5297654321.09)" = 150 ]
