#!/bin/sh
# Runs each command on a log of a million rows: 100,000 accidents in ten years, each with a
# duplicate claim and a reopening. It starts in an empty folder.
set -eu

awk 'BEGIN {
  print "date,claim,coverage,type,amount,reference,accident_date,linked_claim"
  for (n = 0; n < 100000; n++) {
    year = 2010 + n % 10
    printf "%d-03-02,A%d,collision,open,,,%d-03-01,\n", year, n, year
    printf "%d-03-02,A%d,collision,estimate,1000,,,\n", year, n
    printf "%d-04-01,B%d,collision,open,,,,A%d\n", year, n, n
    printf "%d-02-01,A%d,collision,payment,1500.01,P%d,,\n", year + 1, n, n
    printf "%d-02-02,B%d,collision,payment,1500.01,P%d,,\n", year + 1, n, n
    printf "%d-02-03,A%d,collision,close,,,,\n", year + 1, n
    printf "%d-02-03,B%d,collision,close,,,,\n", year + 1, n
    printf "%d-12-29,A%d,collision,reopen,,,,\n", year + 2, n
    printf "%d-12-30,A%d,collision,recovery,200,R%d,,\n", year + 2, n, n
    printf "%d-12-31,A%d,collision,close,,,,\n", year + 2, n
  }
}' > log.csv

"$PROGRAM" report log.csv > out
grep -Eq '^Total +150,001,000.00 +20,000,000.00 +0.00 +130,001,000.00$' out
grep -Eq '^2019 +10000 +20000 +0 +0 +10000 +10000$' out

"$PROGRAM" table - --csv < log.csv > out
grep -q '^2019,10000000.00,15000100.00,13000100.00,,' out

"$PROGRAM" reopenings log.csv > out
[ "$(grep -c 'clerical: recovery only' out)" = 100000 ]

"$PROGRAM" show log.csv B99999 > out
grep -qF 'A99999+B99999: accident on 2019-03-01' out

"$PROGRAM" project log.csv --csv --as-of 2019-06-30 --coverage 'c*' > out
grep -q '^2019,6,0.00,10000000.00,10000000.00,1.3000,13000100.00,3000100.00$' out
grep -q '^Total,,121000900.00,10000000.00,131000900.00,,130001000.00,-999900.00$' out

"$PROGRAM" report log.csv --cap 1400 > out
grep -Eq '^Total +140,000,000.00 +9,999,000.00 +0.00 +130,001,000.00$' out

"$PROGRAM" table log.csv --csv --cap 1400 > out
grep -q '^2019,10000000.00,14000000.00,13000100.00,,' out

"$PROGRAM" project log.csv --csv --as-of 2019-06-30 --cap 1200 > out
grep -q '^2019,6,0.00,10000000.00,10000000.00,1.2000,12000000.00,2000000.00$' out
