#!/bin/sh
# Judges one accident's 100,000 coverages, which are reopened together for one recovery while a
# duplicate holds them open. Each also has a reissued check. It starts in an empty folder.
set -eu

awk 'BEGIN {
  print "date,claim,coverage,type,amount,reference,accident_date,linked_claim"
  print "2022-02-02,A,c0,recovery,500,R1,2021-03-01,B"
  for (n = 0; n < 100000; n++) {
    printf "2021-03-02,A,c%d,open,,,,\n", n
    printf "2021-03-03,A,c%d,payment,900,P%d,,\n", n, n
    printf "2021-03-03,B,c%d,payment,900,P%d,,\n", n, n
    printf "2021-03-04,A,c%d,payment,-900,P%d,,\n", n, n
    printf "2021-03-05,A,c%d,close,,,,\n", n
    printf "2022-02-01,A,c%d,reopen,,,,\n", n
    printf "2022-02-01,A,c%d,estimate,1,,,\n", n
    printf "2022-02-02,B,c%d,open,,,,\n", n
    printf "2022-02-03,A,c%d,close,,,,\n", n
    printf "2022-02-04,A,c%d,payment,900,Q%d,,\n", n, n
  }
}' > log.csv

"$PROGRAM" reopenings log.csv > out 2> err
[ "$(grep -c 'clerical: recovery only' out)" = 100000 ]
[ "$(grep -c 'may have reissued it' err)" = 100000 ]
