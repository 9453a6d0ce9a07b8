# Reviews

## 2027-01-07, at cdb0490

One bug, of speed. No wrong p-value or panic was found.

### What was tried
- About 11,000 drawn tables of up to 6 by 6, with and without a scale, against the enumerations in
  test/: p-values, pairs, "At best", examples and `--possible`.
- About 54,000 runs with one huge group or answer, with counts up to 2^61, against a new enumeration.
- About 6,000 drawn files with odd names and every separator: omitting against deleting, counts
  against raw rows, reordering, and reversing the scale or adding to it.
- Odd levels and options, a p-value equal to the level, control characters, a link, a folder, a full
  disk, a file cut short or given twice, and the report piped back in.
- Speed, on about 40 shapes of table.

### Bug: many groups take minutes, even with only two rare answers
The input is 300 shops of 20 answers each, with two "yes" between them:

    awk 'BEGIN { print "shop,no,yes\ns1,18,2"; for (i = 2; i <= 300; i++) print "s" i ",20,0" }' |
      tmp/main counts

It should take seconds. These totals allow just 45,150 tables, and README.md says that large groups
are quick if their totals allow few. With rows and columns swapped, the same p-value took 0.01 s. A
plain Python script worked out all 44,850 pairs, with their corrections and "At best", in 1.3 s.

The program printed the right numbers after **5.5 minutes**. It took 63 s for 200 such groups, 4.7 s
for 100 and 0.4 s for 50, so twice the groups take about 13 times as long. A hundred groups of one
answer each took 6 s, which is what you'd get by taking respondents' ids as the group. SPEC.md's few
dozen answers aren't affected.

### For the owner to decide
The ticket, README.md or NOTES.md allows each of these, but each could hurt a user.

1. **A column called Total is tested with no warning if it includes only some of the omitted
   columns.**

       team,yes,no,dk,Total,pct yes
       A,5,1,1,7,71
       B,2,7,1,10,20

   With `--omit "pct yes"`, it's refused for its Total. Add `--omit dk`, and it gets 0.07379, "not
   significant", with no warning. Omitting Total too gives the true 0.04056, "significant". That
   matches deleting the two columns, and rule 11 doesn't quite cover it. Should it be warned of or
   refused? This goes with the open question in NOTES.md: without the percentages, `--omit dk` gives
   the same wrong verdict, with a warning.
2. **Subtotals are tested with no warning.** `A,4,1`, `B,4,1`, `C,1,4` and `D,1,4` give 0.134. With
   `North,8,2` and `South,2,8` left in, they give 0.01181, "significant".
3. **A title that fills both columns makes the header a respondent, with no warning.** Three `A,yes`
   and three `B,no` under `team,answer` give 0.1. With `Survey,2026` above that, they give 0.01429,
   "significant".
4. **Raw rows with no header can lose their first row with no warning,** and `--omit` makes that
   likelier. `A,yes`, `A,dk` and three `B,no` get the warning, but lose it with `--omit dk`.
5. **A long scale can use all of the machine's memory, on a few dozen answers.** Groups of 15, 16 and
   17 that used 27 points of a scale took 23 GB in 16 s, and were killed with no message. Three groups
   of 8 that used 22 points, as from a slider, were stopped after 25 s. Without the scale, both were
   instant. Should there be a limit, or a warning before the work starts?
6. **Another spelling of an omitted answer is still tested.** If a file has "don't know" with both a
   straight and a curly apostrophe, `--omit` removes one, and its line doesn't say 0. Without a
   scale, the only sign is the extra column.

## 2027-01-07, a second review, at c30d9fd

Two more bugs, one of memory and one of speed. No wrong p-value or panic was found. The code hasn't
changed since the review above, so its bug and its gaps are still open.

### What was tried
- About 3,300 drawn tables of other shapes (7 to 16 groups, 7 to 9 answers, or groups of up to 400),
  with and without a scale, against a new reference: p-values, pairs, `Higher`, "At best", examples
  and `--possible`. A third of them had the level set within a rounding of the p-value.
- About 50 files and command lines as other tools write them: survey exports, R, pandas, Markdown,
  `sep=`, CR endings, UTF-16, stray quotes, negative scales, and a closed input or output.
- Time and memory on about 150 tables: unequal groups, empty groups, unused points of a scale, a
  small group against a huge one, free text as the answer, and large 2 by 2 tables.

### Bug 1: with a scale, each group that has no answers can cost over a gigabyte
The input is 48 ratings from four teams on a seven-point scale, and ten teams that only said "n/a":

    { echo team,a,b,c,d,e,f,g,n/a
      echo A,2,2,2,1,1,1,1,0; echo B,1,1,2,2,2,2,1,0; echo C,1,2,2,2,2,2,2,0; echo D,2,2,2,2,2,2,2,0
      for i in $(seq 10); do echo x$i,0,0,0,0,0,0,0,1; done
    } | tmp/main counts --scale a,b,c,d,e,f,g --omit n/a

It should cost about what it does without those ten lines, which is 10 MB and 16 s. NOTES.md says that
a group with no counts "affects no test", and the ticket promises the report that deleting would give.

The program printed the right p-value, 0.7537, but used **14 GB** and 27 s, so an ordinary laptop
would run out of memory. One such team takes 1.4 GB, and three take 4.2 GB. Rows of zeros do the same
without `--omit`. Four groups with 48 answers on a scale of five, which README.md lists as quick, went
from 2 MB to 1.1 GB with 20 empty groups. **Use `seq 1` to try it safely.**

### Bug 2: a large 2 by 2 table takes minutes
The input is an A/B test with 20,000 people in each group:

    printf 'group,no,yes\nA,10000,10000\nB,10200,9800\n' | tmp/main counts

It should take seconds. README.md says that "large groups are quick, at any size, if their totals
allow few tables". These allow 19,801, which is fewer than its first example does. A plain Python loop
over them gave both of the same exact fractions in 0.25 s.

The program printed the right 0.04658 after **3.4 minutes**, and used 2.6 GB. A second run took 3.8,
and both shared the machine with other runs. Groups of 10,000 took 38 s, 5,000 took 5 s and 2,500 took
0.8 s. With `--scale no,yes`, the same p-value took 13 s and 1.2 GB. SPEC.md's few dozen answers aren't
affected.

### For the owner to decide
README.md or NOTES.md allows each of these, but each could hurt a user.

1. **A second header line is a respondent, with no warning.** Survey tools often put the questions'
   wording there. Three `A,yes` and three `B,no` give 0.1. Under `Q1,Q2` and
   `Which team?,Would you stay?`, they give 0.01429, "significant". So they do with a last line
   `Total,6`, or a Markdown table's line of dashes. This widens gap 3 above: the file starts with its
   real header, and README.md doesn't mention the case.
2. **Two stray quotes in a column that isn't tested can swallow respondents, with no warning.** Four
   `A,yes,ok` and three `B,no,ok` give 0.02857, "significant". If the last two of A's notes are a ditto
   mark, as in `A,yes,"`, one respondent vanishes and they give 0.1. That's valid CSV, with a line
   break in a cell, and only a file typed by hand or exported without quoting would have it.
3. **A column called Total is tested with no warning unless it adds up all the others exactly.**
   `A,5,1` and `B,2,7` give 0.04056, "significant". With totals of 6 and 10, as when one person skipped
   the question, they give 0.08275. With the right totals in both `Total` and `n`, they give 0.1603.
   Should the name alone get a warning? That would close gap 1 above too.
4. **A pair that can never be significant may be shown as if it could.** `A,1,2`, `B,2,2` and `C,1,4`
   show A vs B with an "At best" of 0.03571, and "not significant". In all 14 tables with those totals,
   its corrected p-value is at least 0.05714. README.md says that this can happen, but the report
   doesn't, and SPEC.md promises to show "which results could ever be significant".
