#!/bin/sh
# Shares one accident's cap among 100,000 coverages, which have paid all that a log may hold. It
# starts in an empty folder.
set -eu

awk 'BEGIN {
  print "date,claim,coverage,type,amount,reference,accident_date,linked_claim"
  for (n = 0; n < 100000; n++) {
    name = (n % 4 ? "injury-" : "glass-") n
    printf "2021-03-02,A,%s,open,,,2021-03-01,\n", name
    printf "%d-12-31,A,%s,payment,10000000000,P%d,,\n", n % 4 ? 2022 : 2021, name, n
  }
}' > log.csv

"$PROGRAM" table log.csv --csv --cap 1000 --coverage 'glass*' > out
printf 'Year,12,24\n2021,1000.00,250.00\n' | diff - out

"$PROGRAM" table log.csv --csv --cap 1000 --coverage 'injury*' > out
printf 'Year,12,24\n2021,0.00,750.00\n' | diff - out
