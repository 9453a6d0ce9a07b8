// Groups with no answers are shown with zeros, and affect no test.
import server/scenarios { CommandResult, run_command }
import /src/main { with_tool }

test "a group whose answers were all omitted is shown with zeros" with scenarios {
  csv = "team,trust\nSales,low\nSales,mid\nSupport,mid\nLegal,n/a\nSales,n/a\nDesign,high\n"
    + "Sales,low\nDesign,high\nSupport,mid\nDesign,mid\nSupport,low\nLegal,n/a\nSales,low\n"
    + "Support,high\nSales,low\nDesign,high\nDesign,high\nSales,low\n"
  command = `rows --omit n/a --scale low,mid,high`
  expected = """
             low  mid  high  Total
    Design     0    1     4      5
    Legal      0    0     0      0
    Sales      5    1     0      6
    Support    1    2     1      4
    Total      6    4     5     15
    Left out 3 answers of "n/a".

    Test:                       exact Kruskal-Wallis
    Tables with these totals:   195
    p-value:                    0.00329 (exactly 415/126126)
    Smallest possible p-value:  1.586e-6 (exactly 1/630630)
    Verdict:                    significant at 0.05

    Mean ranks:
    Design   12.10
    Sales     4.33
    Support   8.38

    A table with the smallest possible p-value:
             low  mid  high  Total
    Design     0    0     5      5
    Legal      0    0     0      0
    Sales      6    0     0      6
    Support    0    4     0      4
    Total      6    4     5     15

    Pairs of groups, with Holm's correction for 3 comparisons:
    Pair               Higher   p-value   Corrected  At best   Verdict
    Design vs Sales    Design   0.006494  0.01948    0.006494  significant
    Design vs Support  Design   0.1667    0.3238     0.009524  not significant
    Sales vs Support   Support  0.1619    0.3238     0.009524  not significant

    """
  with_tool(() => {
    expect run_command(command, input: csv) == CommandResult { stdout: expected }
  })
}

test "emptied groups are shown with zeros wherever they stand" with scenarios {
  csv = "team,poor,fair,good,great,n/a\nAudit,0,0,0,0,1\nDesign,0,1,2,4,0\nLegal,0,0,0,0,2\n"
    + "Press,0,0,0,0,1\nSales,3,2,1,0,1\nSupport,1,2,1,0,0\nTravel,0,0,0,0,1\n"
  expected = """
             poor  fair  good  great  Total
    Audit       0     0     0      0      0
    Design      0     1     2      4      7
    Legal       0     0     0      0      0
    Press       0     0     0      0      0
    Sales       3     2     1      0      6
    Support     1     2     1      0      4
    Travel      0     0     0      0      0
    Total       4     5     4      4     17
    Left out 6 answers of "n/a".

    Test:                       exact Kruskal-Wallis
    Tables with these totals:   1,422
    p-value:                    0.00483 (exactly 411/85085)
    Smallest possible p-value:  9.794e-7 (exactly 1/1021020)
    Verdict:                    significant at 0.05

    Mean ranks:
    Design   13.14
    Sales     5.50
    Support   7.00

    A table with the smallest possible p-value:
             poor  fair  good  great  Total
    Audit       0     0     0      0      0
    Design      0     0     3      4      7
    Legal       0     0     0      0      0
    Press       0     0     0      0      0
    Sales       0     5     1      0      6
    Support     4     0     0      0      4
    Travel      0     0     0      0      0
    Total       4     5     4      4     17

    Pairs of groups, with Holm's correction for 3 comparisons:
    Pair               Higher   p-value   Corrected  At best   Verdict
    Design vs Sales    Design   0.007576  0.02273    0.001748  significant
    Design vs Support  Design   0.03333   0.06667    0.006061  not significant
    Sales vs Support   Support  0.6667    0.6667     0.006061  not significant

    """
  with_tool(() => {
    expect run_command("counts --scale poor,fair,good,great --omit n/a", input: csv)
      == CommandResult { stdout: expected }
  })
}

test "empty groups have their zeros in every example that --possible lists" with scenarios {
  csv = "site,yes,no\nClosed,0,0\nNorth,4,1\nMoved,0,0\nSouth,2,6\n"
  expected = """
            yes  no  Total
    Closed    0   0      0
    North     4   1      5
    Moved     0   0      0
    South     2   6      8
    Total     6   7     13

    Tables with these totals:   6
    p-value:                    0.1026 (exactly 4/39)
    Smallest possible p-value:  0.004662 (exactly 2/429)
    Verdict:                    not significant at 0.05

    A table with the smallest possible p-value:
            yes  no  Total
    Closed    0   0      0
    North     5   0      5
    Moved     0   0      0
    South     1   7      8
    Total     6   7     13

    Every possible p-value, with a slash between the groups of each example:
    p-value   Tables  Verdict          Example
    0.004662       1  significant      0 0 / 5 0 / 0 0 / 1 7
    0.02098        1  significant      0 0 / 0 5 / 0 0 / 6 2
    0.1026         1  not significant  0 0 / 4 1 / 0 0 / 2 6  <- your p-value
    0.2657         1  not significant  0 0 / 1 4 / 0 0 / 5 3
    0.5921         1  not significant  0 0 / 3 2 / 0 0 / 3 5
    1              1  not significant  0 0 / 2 3 / 0 0 / 4 4
    Tables that would be significant at 0.05: 2

    """
  with_tool(() => {
    expect run_command("counts --possible", input: csv) == CommandResult { stdout: expected }
  })
}
