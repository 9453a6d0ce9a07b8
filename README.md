# exact

`exact` tells you whether groups answered a question differently, when you have too few answers for
the usual approximations. It uses Fisher's exact test, for tables of any shape: it weighs every table
that has your row and column totals, and adds up those no more likely than yours. It also compares
each pair of groups, and says which results could ever be significant. If your answers are ratings, it
can test them in their order instead, by the exact Kruskal-Wallis test.

All of the arithmetic is in whole numbers, so ties are exact and rounding never decides a verdict.

## Testing a table

The file examples/teams.csv has a line for each group, and a column for each answer:

    team,agree,neutral,disagree
    Design,9,2,1
    Sales,2,3,8
    Support,5,4,3
    Legal,1,1,0

Build the program, and test that table:

    stet build -o tmp/exact
    tmp/exact counts examples/teams.csv

It prints this report:

             agree  neutral  disagree  Total
    Design       9        2         1     12
    Sales        2        3         8     13
    Support      5        4         3     12
    Legal        1        1         0      2
    Total       17       10        12     39

    Tables with these totals:   21,725
    p-value:                    0.03077 (exactly 15171514958/492986099865)
    Smallest possible p-value:  4.001e-15 (exactly 1/249943952631555)
    Verdict:                    significant at 0.05

    A table with the smallest possible p-value:
             agree  neutral  disagree  Total
    Design       2       10         0     12
    Sales       13        0         0     13
    Support      0        0        12     12
    Legal        2        0         0      2
    Total       17       10        12     39

    Pairs of groups, with Holm's correction for 6 comparisons:
    Pair               p-value   Corrected  At best   Verdict
    Design vs Sales    0.005558  0.03335    1.154e-6  significant
    Design vs Support  0.3178    1          2.958e-6  not significant
    Design vs Legal    0.5055    1          0.02857   not significant
    Sales vs Support   0.2003    1          1.154e-6  not significant
    Sales vs Legal     0.2       1          0.02857   not significant
    Support vs Legal   1         1          0.02857   not significant

Here the difference among the teams is significant, and of the pairs, only that between Design and
Sales is. If even the smallest possible p-value were above your level, the report would say that no
table with these totals could be significant.

A pair's floor is the smallest uncorrected p-value that it has in any table with your row and column
totals. "At best" is Holm's correction of all the pairs' floors, so it depends on your totals alone,
and no table with them gives the pair a lower corrected p-value. A pair "could never be significant"
exactly when its "At best" is above your level. One that's "not significant" may still be out of
reach, since the pairs can't always be at their floors together.

## Options

Both commands read CSV with a header, from a file or from standard input.

- `counts` reads a line for each group, with its name and then a count for each answer.
- `rows` reads a line for each respondent. With just two columns, the first is the group and the
  second is the answer. Otherwise name them with `--group` and `--answer`. Those two columns need
  names in the header, and the others don't.
- `--level` sets the significance level, which is 0.05 unless you give one. It's a decimal or a
  percentage, above 0 and below 1.
- `--possible` also lists every p-value that your totals allow, with its verdict and an example.
- `--scale` lists your answers from lowest to highest, and tests them by rank. See [Ratings](#ratings).
- `--omit` leaves out an answer, such as "don't know". See [Omitting answers](#omitting-answers).

For example, this tests raw rows at the 1% level, and lists every result that they could have had:

    tmp/exact rows examples/answers.csv --group shift --answer "would stay" --level 1% --possible

The exit code is 0 for a report, whatever its verdict, 1 for bad data, 2 for a bad command line or a
file that can't be read, and 3 if the report couldn't be written.

### Ratings

Fisher's test ignores the order of your answers. To test by that order, give `counts` or `rows` your
scale:

    tmp/exact counts examples/shifts.csv --scale "awful,poor,fair,good,great"

That prints this report:

           awful  poor  fair  good  great  Total
    Day        1     2     4     6      4     17
    Night      4     5     3     2      1     15
    Total      5     7     7     8      5     32

    Test:                       exact Kruskal-Wallis
    Tables with these totals:   1,633
    p-value:                    0.01137 (exactly 1607579/141430680)
    Smallest possible p-value:  3.712e-8 (exactly 7/188574240)
    Verdict:                    significant at 0.05

    Mean ranks:
    Day    20.35
    Night  12.13

    A table with the smallest possible p-value:
           awful  poor  fair  good  great  Total
    Day        5     7     5     0      0     17
    Night      0     0     2     8      5     15
    Total      5     7     7     8      5     32

Without the scale, the same table gives 0.1766. **Choose your test before you see either result.**
Running both and reporting the smaller p-value finds more false differences than your level allows.
Use a scale if you're asking whether some groups rate higher than others. Leave it out if any
difference matters, such as one group being split between the two ends.

A scale has two or more names with commas between them, which are quoted, trimmed and compared as in
your file. A blank or repeated name or a broken quote gives exit code 2. An answer that isn't on the
scale gives exit code 1, even if its column is empty, unless you omit it. One that your file lacks is
shown with zeros.

Your answers are ranked from 1 upward, and equal ones share the mean of their ranks. A table's
*spread* is the sum, over groups with answers, of the group's rank sum squared, divided by its size.
Your p-value is the probability of the tables with your totals whose spread is at least yours, and
the rest of the report uses it too. Each pair is ranked afresh between its two groups, and a column
`Higher` names the one with the higher mean rank there, or says `neither`. So it can disagree with
`Mean ranks`, which ranks all the groups together.

### Omitting answers

To leave an answer out of the test, name it with `--omit`, with or without a scale. Each `--omit`
names one answer, commas and all, which is trimmed and compared as in your file:

    tmp/exact counts examples/export.csv --scale "awful,poor,fair,good,great" --omit "don't know" --omit n/a

That prints the same report as the example above, with a line for each name under the first table:

           awful  poor  fair  good  great  Total
    Day        1     2     4     6      4     17
    Night      4     5     3     2      1     15
    Total      5     7     7     8      5     32
    Left out 4 answers of "don't know".
    Left out 1 answer of "n/a".

You get the report that you'd get by deleting those columns, or those raw rows, from your file, apart
from these differences:

- A group whose answers were all omitted is still shown, with zeros.
- A name that your file lacks gets its line too, with 0 answers, so check those for typos. A raw row
  with a blank group counts only in the line about blank rows.
- Omitting an answer doesn't hide the warnings about [the first line](#the-first-line) or about
  [totals](#totals-in-your-file).
- The omitted columns and lines have to be well formed, since they're counted.

A name that's blank, omitted twice or also on the scale gives exit code 2. If no answers remain, the
exit code is 1. Write a name that looks like an option as `--omit=-x`.

## Limits

The program can't notice every mistake in a file. When it suspects one, it prints a warning under your
table. A warning changes nothing else in the report, and the exit code is still 0.

### The first line

The first line is always the header. If it looks like data, you get this warning:

    The first line looks like data, but was taken as the header and isn't counted.

`counts` prints that when the first cell isn't blank and all the others are in digits alone, so if
your answers are called 1, 2 and 3, leave the first cell blank. `rows` prints it when the name of
the group's or the answer's column also occurs in that column, whatever you omit. So raw rows without
a header can go unnoticed, and so can a title that fills both columns, which makes your header a
respondent.

Every line of raw rows below the header is a respondent, even a second header or a footer. Two stray
quotes, in any column, join the lines between them. Neither of those mistakes gets a warning.

### Totals in your file

Leave your spreadsheet's totals out of a table of counts. A row or column called Total, Totals, Grand
total or Sum, in any mix of capitals, is refused whatever its counts, unless it's a column that you
omit. If it's real data, rename it. One called All is refused only if it adds up all the others.
Under any other name, one that adds them up is tested, since real data can add up, and you're warned
if at least two of the others have answers:

    The row "Overall" adds up the others, but was tested as data.
    The column "n" adds up the others, but was tested as data.

Subtotals aren't noticed.

You're also warned of totals that only add up in your file as it's written, before `--omit`. So a
column such as "n" that includes all the omitted columns is tested with a warning, and you should omit
it too. One that includes only some of them, as when you also omit percentages, is tested with no
warning, unless its name is refused.

### Time and memory

There's no limit on a table's size, so a large one takes as much time and memory as it needs.

**Without a scale,** time grows steeply with the table's size, and with the strength of the
association. With a strong one, 48 answers in a 6 by 7 table took 0.3 s, 60 took 2 s, and 72 took 10 s
and 1 GB. A hundred answers in a 5 by 5 table had passed 20 s and 3 GB when the run was stopped.

**With a scale,** time grows steeply with the number of answers, of groups and of points on the scale
that were used. It doesn't depend on the strength of the association. These times are for groups of
about the same size:

| Groups | Scale   | About a second, or less | Slow                          |
|--------|---------|-------------------------|-------------------------------|
| 2      | 1 to 5  | 200 answers             | 400 took 14 s and 0.6 GB      |
| 3      | 1 to 5  | 60                      | 90 took 13 s                  |
| 4      | 1 to 5  | 48                      | 60 took 2 s, and 80 took 12 s |
| 5      | 1 to 5  |                         | 40 took 2 s, and 50 took 6 s  |
| 2      | 0 to 10 | 60                      |                               |
| 3      | 0 to 10 |                         | 30 took 7 s, and 36 took 29 s |

Unequal groups and many points cost far more. On five points, groups of 5, 6, 7, 9, 10 and 11 took
27 s. On 31 points, groups of 15, 16 and 17 passed 6 GB in 4 s. `--possible` costs much more too:
sixty answers in three groups took 11 s and 1.3 GB.

**Large groups** are quick if their totals allow few tables. A 2 by 2 table with 10,000 in each group
takes a second or less, with any option. With two or three rare answers between them, three groups of
any size are instant and forty take 0.13 s, in a few megabytes, with or without a scale. More rare
answers cost more if the groups all differ in size: five, of two kinds, in forty such groups took 3 s.

**Many groups** are quick too, if they have only a few rare answers. Three hundred groups of twenty
with two take under a second, with all of their 44,850 pairs. Three hundred groups of one answer each
are about as quick, whatever those answers are.

**A group with no answers** only costs the time and memory to print its zeros, which `--possible` does
in every example.

## What's proved, and what's tested

The proofs judge the program against a definition of the p-value that lists every table with your
totals. They hold with or without a scale, and follow the exact numbers and verdicts to their lines in
the report.

### What's proved

- **Your p-value** is exactly the probability of the tables with your totals that are no more likely
  than yours, or with a scale, whose spread is at least yours. Ties are included. The smallest
  possible p-value is one that a table with your totals has, and none has a smaller one.
- **The verdict** is "significant" exactly when your p-value is at most the level. The report says
  that no table with your totals could be significant exactly when that's true. Rounding never takes
  a p-value across the level.
- **Order.** Reordering your rows or columns doesn't change your p-value, and without a scale, nor
  does swapping rows for columns. That reordering leaves the rest of the report the same, with its
  pairs and examples, is only tested.
- **The scale.** The table that's tested has each count under its own group and answer, in the
  scale's order, and no count or warning is lost. An answer that's neither on the scale nor omitted is
  refused. Reversing the scale, or adding an answer that nobody gave, doesn't change a p-value. That
  it doesn't change "At best" or the pairs' verdicts is only tested.
- **Pairs.** Each pair of groups that have answers is compared once, by the exact p-value of its two
  rows. The corrected p-values follow Holm's rule, and are never below the uncorrected ones. A pair
  is called significant exactly when its corrected p-value is at most the level. With a scale, the
  pair's row with the higher mean rank is found correctly. That `Higher` gives that row's name, and
  not the other's, is only tested.
- **"At best."** No table with your totals gives a pair a corrected p-value below its "At best". So a
  pair that "could never be significant" isn't significant in any of them. That "At best" isn't
  lower than it should be is only tested.
- **Counting.** Each raw row after the header is counted once: under its own group and answer, as
  having a blank in one of those, or as an omitted answer. A table of counts is read with the names
  and numbers in its cells.
- **Omitting.** The table that's tested is yours without the omitted answers, with every other count
  under its own group and answer. Each omitted answer is counted under its own name. The names are
  refused exactly when one is blank, repeated or on the scale. That the whole report matches the one
  for a file with those answers deleted is only tested, and so is that raw rows still show an emptied
  group.
- **Groups with no answers** are left out before any table is weighed, and that changes neither your
  p-value, the smallest one nor the number of tables. That it doesn't change "At best" or the pairs'
  verdicts is only tested.
- **Totals.** In a table of counts, no row or column called Total, Totals, Grand total or Sum is
  tested. Recognizing those names, in any capitals, is only tested.
- **Warnings,** for a table of counts. You're warned if its first line is a name followed only by
  digits or omitted names. You're warned if you leave in a row or column that adds up all the others,
  and two or more of those have answers. It has to add up either in your file as it's written, or
  with all of your omitted answers deleted. The rules above hold with or without a warning. That the
  warnings come in order, never without cause, and change nothing else is only tested.
- **The warning about raw rows' first line** is given whenever the name of the group's or the
  answer's column also occurs in that column, whatever you omit. That it's never printed without
  cause is only tested.

### What's checked on every run

Whenever tables are weighed, the program checks that the probabilities of all tables add up to 1, and
that the number of tables that were weighed is the number that exist. If every group has one answer,
all the tables tie, and none has to be weighed.

### What's only tested

Besides the exceptions above, these parts are only tested:

- **Reading** splits your file into trimmed cells, chooses its separator and columns, and reads the
  level and the scale from what you typed.
- **Printing** writes your table with its totals, the words and numbers in the lines under it, and the
  report's layout and labels. It also writes each p-value and the level in digits or as a fraction.
- **Finishing** means that good input gets a report, and isn't refused or stopped by a panic.
- **The rest** is the example tables, the mean ranks, the list that `--possible` prints, the other
  refusals, the exit codes and speed.

The tests compare the numbers and examples with plain versions that list every table, and Fisher's
p-value with published results.

## Where things are

src/main.stet reads the command line, and src/report.stet writes the report. These folders do the rest:

| Folder          | What it has                                                                        |
|-----------------|------------------------------------------------------------------------------------|
| src/input/      | It reads the file, and applies `--omit`, `--scale` and the rules about totals.     |
| src/analysis/   | It chooses the test. The top of analysis.stet lists the shortcuts for speed.       |
| src/fisher/     | This is Fisher's test, with its floors for pairs.                                  |
| src/ranks/      | This is the test of ranks, with its floors for pairs.                              |
| src/network/    | It lays out all the tables with some totals, to be counted or weighed.             |
| src/pairs/      | It compares the pairs of groups, and makes Holm's correction.                      |
| src/common/     | These are the types that the others share, such as a table of counts.              |
| src/proofs/     | tables.stet and scoring.stet define the p-value, and the rest are shared lemmas.   |
| src/testing/    | These are the tests' helpers, and their plain models of both tests.                |
| src/end_to_end/ | These tests run the whole command, with a file for each subject.                   |
| test/           | These scripts run the built program against larger plain versions, and time it.    |

Nothing in a folder of src/ called proofs is ever built. A module's own tests are beside it, in a
.tests file. To check a change, run `stet prove --thorough` and `stet test --thorough --scripts`.
