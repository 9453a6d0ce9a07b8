# Notes

## Open questions
None.

## Rules that must always hold
These hold with or without a scale.

1. My p-value is exactly the probability of the tables with my totals that are no more likely than
   mine, or with a scale, whose spread is at least mine. A table that ties with mine is always included.
2. Reordering my rows or columns never changes the answer, or a pair's numbers or verdict.
3. My result is called significant exactly when its p-value is at most my level. Rounding never
   decides it.
4. I'm told that no table with my totals could be significant when that's true, and only then.
5. Correcting a pair's p-value never makes it look stronger than it was.
6. No table with my row and column totals gives a pair a corrected p-value below its "At best". So if
   I'm told that a pair could never be significant, it isn't significant in any of them.
7. Each of my answers below the header is counted once, or I'm told that it was left out.
8. If my table of counts has no header, I'm warned or it's refused. Omitting an answer never hides the
   warning about my first line, and raw rows get it with `--omit` exactly when they get it without.
9. A row or column of counts called Total, Totals, Grand total or Sum is never tested as data. If I
   leave in any other that adds up all the rest, and two or more of those have answers, I'm warned or
   it's refused, wherever it is. This holds of my file as it's written, and also with my omitted
   answers deleted. A column that I omit isn't left in.
10. A warning never changes a number or a verdict.
11. No p-value, "At best" or verdict changes if I reverse my scale, add to it an answer that nobody
    gave, or add a group with no answers. Such a group costs next to nothing.
12. Omitting an answer gives the same p-values, "At best" and verdicts as deleting it from my file.

## Other rules

### Reading
- The input has to be UTF-8. Cells may be separated by commas, semicolons, tabs or bars. The separator
  is the one that splits every line into as many cells as the header. If several do, it's the one that
  leaves whole numbers in a table of counts, or the columns that `--group` and `--answer` name. If that
  doesn't settle it, the file is refused, and quotes around a name in the header will.
- The header is the first line that isn't empty, and is refused if all its cells are blank. For rule 8,
  a line that starts with a blank cell is a header, since a group needs a name.
- Names are trimmed and then compared byte for byte. So "Yes" and "yes" differ, as does "café" with
  its accent typed in two ways, and "NA" is an answer.
- A raw row with a blank group or answer is left out, and the report says how many were.
- A table of counts is refused if a name is blank or repeated, or a count is blank or not a whole
  number from 0 up. A name such as Total is refused before that row's or column's counts are read,
  but may be the header's first cell.
- A file with no answers at all is refused.
- A scale is one line, and is always separated by commas, whatever separates the file's cells. If
  several answers aren't on it, the message names the first.
- A name after `--omit` isn't CSV, so any quotes in it are part of the name. It may head several
  columns, which are added up. Omitted lines and columns help to choose the separator.
- Warnings and refusals judge the file with its omitted answers deleted, before it's put on the scale.
  Rules 8 and 9 can add a warning.

### Testing
- A table with one group or one answer has a p-value of 1.
- A group or an answer with no counts is shown, in every example too, but affects no test. Pairs with
  an empty group aren't compared, and don't count toward the correction.
- Pairs are compared whenever three or more groups have answers, even if the overall test isn't
  significant. Holm's correction holds without it.
- Groups with a few rare answers are about as quick and small at every size as larger groups are.

### The report
- Names from raw rows are sorted, with whole numbers first. A table of counts keeps its own order.
  A scale overrides the order of the answers, and not that of the groups.
- Warnings go directly under the first table's Total line: the header's, then the row's, then the
  column's. The lines about blank rows and omitted answers come before them.
- A p-value is shown to four significant digits, or more if four would put it across the level.
- The example with the smallest p-value is left out when the analyst's own table is one.
- An example may be any one of several tables with its p-value, so long as the order of the
  file's rows and columns doesn't decide which.
- A name's control characters are shown as U+FFFD, wherever the report names it.
