#!/bin/sh
# Runs the built program on an export of a million raw rows, nearly all of them omitted. The report
# has to be that of the few rows that are left.
set -eu

awk 'BEGIN { print "group,answer"
  for (i = 0; i < 1000020; i++) print "g" i % 3 "," (i < 20 ? i % 4 : i % 10 ? "n/a" : "unsure") }' > all.csv
head -n 21 all.csv > deleted.csv

for scale in "" --scale=0,1,2,3; do
  "$PROGRAM" rows all.csv --omit unsure --omit n/a $scale > all.out
  "$PROGRAM" rows deleted.csv $scale > deleted.out
  {
    head -n 5 deleted.out
    echo 'Left out 100,000 answers of "unsure".'
    echo 'Left out 900,000 answers of "n/a".'
    tail -n +6 deleted.out
  } | diff - all.out
done
