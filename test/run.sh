#!/bin/sh
# Runs the built program, $PROGRAM, on a duplicate claim. It starts in an empty folder.
set -eu

cat > log.csv <<END
date,claim,coverage,type,amount,reference,accident_date,linked_claim
2021-03-02,A,glass,open,,,2021-03-01,
2021-03-02,A,glass,estimate,500,,,
2022-01-05,A,glass,payment,620.10,P1,,
2022-12-31,B,glass,payment,620.10,P1,,A
END

"$PROGRAM" table log.csv --csv > out
printf 'Year,12,24\n2021,500.00,620.10\n' | diff - out

code=0
"$PROGRAM" table missing.csv 2> err || code=$?
[ "$code" = 2 ]
grep -q 'no such file or folder' err
