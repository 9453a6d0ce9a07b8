# exact

Tests a small table of counts for association, by Fisher's exact test for tables of any shape. It
weighs every table that has your row and column totals, and adds up those no more likely than yours.
All of the arithmetic is in whole numbers, so ties are exact and rounding never decides a verdict.

## Running it

    stet build -o tmp/exact
    tmp/exact counts examples/teams.csv
    tmp/exact rows examples/answers.csv --group shift --answer "would stay" --level 5% --possible

Input is CSV with a header, from a file or standard input.

- `counts` reads a line for each group, with its name and then a count for each answer.
- `rows` reads a line for each respondent. With just two columns, the first is the group and the
  second is the answer. Otherwise name them with `--group` and `--answer`.
- `--level` sets the significance level, which is 0.05 unless you give one.
- `--possible` also lists every p-value that your totals allow, with its verdict and an example.

The first example prints:

             agree  neutral  disagree  Total
    Design       9        2         1     12
    Sales        2        3         8     13
    Support      5        4         3     12
    Legal        1        1         0      2
    Total       17       10        12     39

    Tables with these totals:   21,725
    p-value:                    0.03077 (exactly 15171514958/492986099865)
    Smallest possible p-value:  4.001e-15 (exactly 1/249943952631555)
    Verdict:                    significant at 0.05

    A table with the smallest possible p-value:
             agree  neutral  disagree  Total
    Design       2       10         0     12
    Sales       13        0         0     13
    Support      0        0        12     12
    Legal        2        0         0      2
    Total       17       10        12     39

    Pairs of groups, with Holm's correction for 6 comparisons:
    Pair               p-value   Corrected  At best   Verdict
    Design vs Sales    0.005558  0.03335    1.154e-6  significant
    Design vs Support  0.3178    1          2.958e-6  not significant
    Design vs Legal    0.5055    1          0.02857   not significant
    Sales vs Support   0.2003    1          1.154e-6  not significant
    Sales vs Legal     0.2       1          0.02857   not significant
    Support vs Legal   1         1          0.02857   not significant

If even the smallest possible p-value is above your level, the report says that no table with these
totals could be significant.

A pair's floor is the smallest uncorrected p-value that it has in any table with your row and column
totals. "At best" is Holm's correction of all the pairs' floors, so it depends on your totals alone,
and no table with them gives the pair a lower corrected p-value. A pair "could never be significant"
exactly when its "At best" is above your level. One that's "not significant" may still be out of
reach, since the pairs can't always be at their floors together.

The exit code is 0 for a report, whatever its verdict, 1 for bad data, 2 for a bad command line or a
file that can't be read, and 3 if the report couldn't be written.

Time grows steeply with the table's size, and with the strength of the association. With a strong
one, 48 answers in a 6 by 7 table took 0.3 s, 60 took 2 s, and 72 took 10 s and 1 GB. A hundred
answers in a 5 by 5 table had passed 20 s and 3 GB when the run was stopped.

Huge totals are quick if they allow few tables, except that some in the tens of thousands aren't.
Three groups with two rare answers between them take 1.4 s at 20,000 a group, and more time and
memory up to 100,000, from where they're instant.

## What's proved, and what's tested

Proved:

- A p-value counts as significant exactly when it's at most the level.
- A result is judged out of reach exactly when both its p-value and the smallest one that was found
  (for a pair, its "At best") are above the level. Finding the smallest is only tested.
- The shortcut that settles a partial table early puts it on the right side and never takes a tie,
  provided that the bounds and the scale that it's given are right. Those are only tested.
- Of the tables that are followed to the end, the tail has all that are no more likely than yours,
  ties included, and no others. Counting and weighing them is only tested.
- Corrected p-values follow Holm's rule at every level, and are never below the uncorrected ones.
- A pair that fails Holm's rule when all the pairs are at their floors fails it for any larger
  p-values. Finding the floors is only tested.

Checked on every run: the probabilities of all tables add up to 1, and the number of tables that were
weighed is the number that exist.

Only tested: that the p-values, counts and examples are right, against two plain versions that list
every table, and against published results; that no table with your totals beats a pair's "At best",
by trying all of them for small totals; that the order of rows and columns doesn't matter; and all
reading, rounding and printing.
