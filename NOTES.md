# Notes

## Open questions
None.

## Rules that must always hold
Rules 3 to 12, and those from 15 on, hold with or without a scale.

1. Without a scale, my p-value is exactly the probability of the tables with my totals that are no
   more likely than mine.
2. Without a scale, a table that's exactly as likely as mine is always in the tail.
3. Reordering my rows or columns never changes the answer, or a pair's numbers or verdict.
4. My result is called significant exactly when its p-value is at most my level. Rounding never
   decides it.
5. I'm told that no table with my totals could be significant when that's true, and only then.
6. Correcting a pair's p-value never makes it look stronger than it was.
7. Each of my answers below the header is counted once, or I'm told that it was left out.
8. If I'm told that a pair could never be significant, it isn't significant in any table with my row
   and column totals.
9. No table with my totals gives a pair a corrected p-value below its "At best".
10. If my table of counts has no header, I'm warned or it's refused.
11. If I leave in a row or column that adds up all the others, and two or more of those have
    answers, I'm warned or it's refused, whatever it's called and wherever it is. Subtotals aren't
    warned of. This holds of my file as it's written, and also with my omitted answers deleted. A
    column that I omit isn't left in.
12. A warning never changes a number or a verdict.
13. With a scale, my p-value is exactly the probability of the tables with my totals whose spread is
    at least mine, ties included.
14. Reversing my scale, or adding to it an answer that nobody gave, never changes a p-value, an
    "At best" or a verdict.
15. Omitting an answer gives the same p-values, "At best" and verdicts as deleting it from my file.
16. A row or column of counts called Total, Totals, Grand total or Sum is never tested as data.
17. Omitting an answer never hides the warning about my first line. Raw rows get it with `--omit`
    exactly when they get it without.
18. A group with no answers changes no p-value, "At best" or verdict, and costs next to nothing.

## Other rules
- The follow-up comparisons use Holm's correction, over all pairs of groups.
- "Could ever be significant" is read both ways. The report says whether the overall test and each
  pair could be, and `--possible` lists every p-value that the totals allow.
- There's no size limit. A large table takes as much time and memory as it needs.
- A group or an answer with no counts is shown, in every example too, but affects no test. Pairs with
  an empty group aren't compared, and don't count toward the correction.
- Pairs are compared whenever three or more groups have answers, even if the overall test isn't
  significant. Holm's correction holds without it.
- A table with one group or one answer has a p-value of 1. One with no answers at all is refused.
- The example with the smallest p-value is left out when the analyst's own table is one.
- An example may be any one of several tables with its p-value, so long as the order of the
  file's rows and columns doesn't decide which.
- Groups with a few rare answers are about as quick and small at every size as larger groups are.
- A level is a decimal or a percentage, above 0 and below 1.
- A p-value is shown to four significant digits, or more if four would put it across the level.
- Cells may be separated by commas, semicolons, tabs or bars. The separator is the one that splits
  every line into as many cells as the header. If several do, it's the one that leaves whole numbers
  in a table of counts, or the columns that `--group` and `--answer` name. If that doesn't settle it,
  the file is refused, and quotes around a name in the header will. The input has to be UTF-8.
- Names are trimmed and then compared byte for byte. So "Yes" and "yes" differ, as does "café" with
  its accent typed in two ways, and "NA" is an answer.
- A raw row with a blank group or answer is left out, and the report says how many were.
- The first line that isn't empty is always the header, and is refused if all its cells are blank.
  Beyond the checks in README.md, no guess is made about it. For rule 10, a line that starts with a
  blank cell is a header, since a group needs a name.
- Names from raw rows are sorted, with whole numbers first. A table of counts keeps its own order.
  A scale overrides the order of the answers, and not that of the groups.
- A scale is one line, and is always separated by commas, whatever separates the file's cells.
- Warnings and refusals judge the file with its omitted answers deleted, before it's put on the
  scale. Rules 11 and 17 can add a warning. If several answers aren't on the scale, the message
  names the first.
- Omitted lines and columns still have to be readable, since the report says how many answers they
  hold. So they help to choose the separator, and a missing cell or a bad count in one is refused.
  An omitted name may head several columns, which are added up.
- A name after `--omit` isn't CSV, so any quotes in it are part of the name.
- A table of counts is refused if a name is blank or repeated, or a count is blank or not a whole
  number from 0 up. Rule 16 goes by the name alone, before that row's or column's counts are read,
  and doesn't apply to the header's first cell.
- Warnings go directly under the first table's Total line: the header's, then the row's, then the
  column's. The lines about blank rows and omitted answers come before them.
- A name's control characters are shown as U+FFFD, wherever the report names it.
