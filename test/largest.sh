#!/bin/sh
# Runs the built program on six dozen answers from six groups on a seven-point scale. There are far
# too many tables to list, so the check is that another order, and the transpose, get the same answer.
set -eu

cat > table.csv <<END
group,1,2,3,4,5,6,7
a,5,3,2,1,1,0,0
b,2,4,3,1,1,1,0
c,1,2,4,2,2,0,1
d,1,1,1,4,2,2,1
e,0,1,1,2,3,3,2
f,1,0,0,1,2,3,5
END

{ head -n 1 table.csv; tail -n +2 table.csv | sort -r; } |
  awk -F, -v OFS=, '{ print $1, $5, $8, $2, $4, $7, $3, $6 }' > reordered.csv
awk -F, 'NR == 1 { print "score,group"; next }
  { for (i = 2; i <= NF; i++) for (n = 0; n < $i; n++) print i - 1 "," $1 }' table.csv > rows.csv

"$PROGRAM" counts table.csv > table.out
"$PROGRAM" counts reordered.csv > reordered.out
"$PROGRAM" rows rows.csv > transposed.out

grep -q '^Total .* 72$' table.out
grep -q 'correction for 15 comparisons' table.out
grep exactly table.out > expected
grep exactly reordered.out | diff expected -
grep exactly transposed.out | diff expected -

# Prints a whole report in a form that doesn't follow the order of the groups or the answers.
unordered() {
  awk '/^ .* Total$/ { split($0, answers); next }
    /^([a-f]|Total) +[0-9]/ { for (i = 2; i <= NF; i++) print section, $1, answers[i - 1], $i; next }
    $2 == "vs" { a = $1; b = $3; $1 = a < b ? a : b; $3 = a < b ? b : a }
    NF == 0 { section++ }
    { print }' "$1" | sort
}

unordered table.out > expected
unordered reordered.out | diff expected -
