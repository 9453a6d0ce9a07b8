# Reviews

## 2027-01-07, at cdb0490

One bug, of speed. No wrong p-value or panic was found.

### What was tried
- About 11,000 drawn tables of up to 6 by 6, with and without a scale, against the enumerations in
  test/: p-values, pairs, "At best", examples and `--possible`.
- About 54,000 runs with one huge group or answer, with counts up to 2^61, against a new enumeration.
- About 6,000 drawn files with odd names and every separator: omitting against deleting, counts
  against raw rows, reordering, and reversing the scale or adding to it.
- Odd levels and options, a p-value equal to the level, control characters, a link, a folder, a full
  disk, a file cut short or given twice, and the report piped back in.
- Speed, on about 40 shapes of table.

### Bug: many groups take minutes, even with only two rare answers
The input is 300 shops of 20 answers each, with two "yes" between them:

    awk 'BEGIN { print "shop,no,yes\ns1,18,2"; for (i = 2; i <= 300; i++) print "s" i ",20,0" }' |
      tmp/main counts

It should take seconds. These totals allow just 45,150 tables, and README.md says that large groups
are quick if their totals allow few. With rows and columns swapped, the same p-value took 0.01 s. A
plain Python script worked out all 44,850 pairs, with their corrections and "At best", in 1.3 s.

The program printed the right numbers after **5.5 minutes**. It took 63 s for 200 such groups, 4.7 s
for 100 and 0.4 s for 50, so twice the groups take about 13 times as long. A hundred groups of one
answer each took 6 s, which is what you'd get by taking respondents' ids as the group. SPEC.md's few
dozen answers aren't affected.

### For the owner to decide
The ticket, README.md or NOTES.md allows each of these, but each could hurt a user.

1. **A column called Total is tested with no warning if it includes only some of the omitted
   columns.**

       team,yes,no,dk,Total,pct yes
       A,5,1,1,7,71
       B,2,7,1,10,20

   With `--omit "pct yes"`, it's refused for its Total. Add `--omit dk`, and it gets 0.07379, "not
   significant", with no warning. Omitting Total too gives the true 0.04056, "significant". That
   matches deleting the two columns, and rule 11 doesn't quite cover it. Should it be warned of or
   refused? This goes with the open question in NOTES.md: without the percentages, `--omit dk` gives
   the same wrong verdict, with a warning.
2. **Subtotals are tested with no warning.** `A,4,1`, `B,4,1`, `C,1,4` and `D,1,4` give 0.134. With
   `North,8,2` and `South,2,8` left in, they give 0.01181, "significant".
3. **A title that fills both columns makes the header a respondent, with no warning.** Three `A,yes`
   and three `B,no` under `team,answer` give 0.1. With `Survey,2026` above that, they give 0.01429,
   "significant".
4. **Raw rows with no header can lose their first row with no warning,** and `--omit` makes that
   likelier. `A,yes`, `A,dk` and three `B,no` get the warning, but lose it with `--omit dk`.
5. **A long scale can use all of the machine's memory, on a few dozen answers.** Groups of 15, 16 and
   17 that used 27 points of a scale took 23 GB in 16 s, and were killed with no message. Three groups
   of 8 that used 22 points, as from a slider, were stopped after 25 s. Without the scale, both were
   instant. Should there be a limit, or a warning before the work starts?
6. **Another spelling of an omitted answer is still tested.** If a file has "don't know" with both a
   straight and a curly apostrophe, `--omit` removes one, and its line doesn't say 0. Without a
   scale, the only sign is the extra column.
