// The test of ranks, which `--scale` asks for.
import server/scenarios { CommandResult, run_command }
import /src/main { with_tool }

test "ratings are tested in the order of their scale" with scenarios {
  csv = "shift,awful,fair,good,great,poor\nDay,1,4,6,4,2\nNight,4,3,2,1,5\n"
  command = "counts --scale awful,poor,fair,good,great"
  expected = """
           awful  poor  fair  good  great  Total
    Day        1     2     4     6      4     17
    Night      4     5     3     2      1     15
    Total      5     7     7     8      5     32

    Test:                       exact Kruskal-Wallis
    Tables with these totals:   1,633
    p-value:                    0.01137 (exactly 1607579/141430680)
    Smallest possible p-value:  3.712e-8 (exactly 7/188574240)
    Verdict:                    significant at 0.05

    Mean ranks:
    Day    20.35
    Night  12.13

    A table with the smallest possible p-value:
           awful  poor  fair  good  great  Total
    Day        5     7     5     0      0     17
    Night      0     0     2     8      5     15
    Total      5     7     7     8      5     32

    """
  with_tool(() => {
    expect run_command(command, input: csv) == CommandResult { stdout: expected }
  })
}

test "raw ratings show the whole scale, and a row with a blank is just left out" with scenarios {
  csv = "id,team,heard\n1,Design,always\n2,Support,sometimes\n3,Sales,rarely\n4,Sales,rarely\n"
    + "5,Support,often\n6,Design,sometimes\n7,Design,always\n8,Design,often\n9,Support,rarely\n"
    + "10,Support,rarely\n11,Sales,rarely\n12,Sales,rarely\n13,Support,sometimes\n"
    + "14,Sales,sometimes\n15,Support,often\n16,Design,always\n17,Design,always\n"
    + "18,Support,always\n19,Design,always\n20,Support,sometimes\n21,Design,sometimes\n"
    + "22,Support,sometimes\n23,Design,often\n24,Sales,\n25,Sales,often\n26,,no idea\n"
    + "27,Sales,often\n28,Sales,rarely\n29,Design,often\n30,Sales,sometimes\n"
    + "31,Sales,sometimes\n32,Sales,rarely\n"
  command = "rows --group team --answer heard --scale 'never, rarely, sometimes, often, always'"
  expected = """
             never  rarely  sometimes  often  always  Total
    Design       0       0          2      3       5     10
    Sales        0       6          3      2       0     11
    Support      0       2          4      2       1      9
    Total        0       8          9      7       6     30
    Left out 2 rows with a blank group or answer.

    Test:                       exact Kruskal-Wallis
    Tables with these totals:   22,832
    p-value:                    0.001154 (exactly 529182529/458760065400)
    Smallest possible p-value:  3.745e-11 (exactly 3/80100963800)
    Verdict:                    significant at 0.05

    Mean ranks:
    Design   22.65
    Sales     9.82
    Support  14.50

    A table with the smallest possible p-value:
             never  rarely  sometimes  often  always  Total
    Design       0       0          8      2       0     10
    Sales        0       0          0      5       6     11
    Support      0       8          1      0       0      9
    Total        0       8          9      7       6     30

    Pairs of groups, with Holm's correction for 3 comparisons:
    Pair               Higher   p-value    Corrected  At best   Verdict
    Design vs Sales    Design   0.0006011  0.001803   8.505e-6  significant
    Design vs Support  Design   0.02642    0.05285    1.191e-5  not significant
    Sales vs Support   Support  0.1892     0.1892     1.191e-5  not significant

    """
  with_tool(() => {
    expect run_command(command, input: csv) == CommandResult { stdout: expected }
  })
}

test "pairs of ratings name the higher group, and an empty group has no mean rank" with scenarios {
  csv = "site,high,mid,low\nNorth,0,1,6\nClosed,0,0,0\nSouth,1,3,1\nEast,0,1,0\nWest,3,0,0\n"
  command = "counts --scale low,mid,high"
  expected = """
            low  mid  high  Total
    North     6    1     0      7
    Closed    0    0     0      0
    South     1    3     1      5
    East      0    1     0      1
    West      0    0     3      3
    Total     7    5     4     16

    Test:                       exact Kruskal-Wallis
    Tables with these totals:   423
    p-value:                    0.002074 (exactly 427/205920)
    Smallest possible p-value:  6.938e-7 (exactly 1/1441440)
    Verdict:                    significant at 0.05

    Mean ranks:
    North   4.86
    South   9.70
    East   10.00
    West   14.50

    A table with the smallest possible p-value:
            low  mid  high  Total
    North     7    0     0      7
    Closed    0    0     0      0
    South     0    5     0      5
    East      0    0     1      1
    West      0    0     3      3
    Total     7    5     4     16

    Pairs of groups, with Holm's correction for 6 comparisons:
    Pair            Higher   p-value   Corrected  At best   Verdict
    North vs South  South    0.06313   0.3157     0.007576  not significant
    North vs East   East     0.25      0.75       0.375     could never be significant
    North vs West   West     0.008333  0.05       0.04167   significant
    South vs East   neither  1         1          0.375     could never be significant
    South vs West   West     0.125     0.5        0.07143   could never be significant
    East vs West    West     0.25      0.75       0.375     could never be significant

    """
  with_tool(() => {
    expect run_command(command, input: csv) == CommandResult { stdout: expected }
  })
}

test "the report says when no table of ratings could be significant" with scenarios {
  csv = "group,no,\"yes, a little\",\"yes, a lot\"\nA,2,1,0\nB,0,0,3\n"
  command = "counts --scale 'no,\"yes, a little\",\"yes, a lot\"'"
  expected = """
           no  yes, a little  yes, a lot  Total
    A       2              1           0      3
    B       0              0           3      3
    Total   2              1           3      6

    Test:                       exact Kruskal-Wallis
    Tables with these totals:   6
    p-value:                    0.1 (exactly 1/10)
    Smallest possible p-value:  0.1 (exactly 1/10)
    Verdict:                    not significant at 0.05
    No table with these totals could be significant at 0.05.

    Mean ranks:
    A  2.00
    B  5.00

    """
  with_tool(() => {
    expect run_command(command, input: csv) == CommandResult { stdout: expected }
  })
}

test "--possible lists the p-values of the test of ranks" with scenarios {
  csv = "group,low,mid,high\nA,1,1,0\nB,0,1,5\n"
  command = "counts --scale low,mid,high --level 10% --possible"
  expected = """
           low  mid  high  Total
    A        1    1     0      2
    B        0    1     5      6
    Total    1    2     5      8

    Test:                       exact Kruskal-Wallis
    Tables with these totals:   5
    p-value:                    0.07143 (exactly 1/14)
    Smallest possible p-value:  0.07143 (exactly 1/14)
    Verdict:                    significant at 0.1

    Mean ranks:
    A  1.75
    B  5.42

    Every possible p-value, with a slash between the groups of each example:
    p-value  Tables  Verdict          Example
    0.07143       1  significant      1 1 0 / 0 1 5  <- your p-value
    0.1071        1  not significant  0 2 0 / 1 0 5
    0.4643        1  not significant  0 0 2 / 1 2 3
    0.6429        1  not significant  1 0 1 / 0 2 4
    1             1  not significant  0 1 1 / 1 1 4
    Tables that would be significant at 0.1: 1

    """
  with_tool(() => {
    expect run_command(command, input: csv) == CommandResult { stdout: expected }
  })
}

test "a bad scale, and an answer that isn't on it, have their exit codes" with scenarios {
  rows = "group,answer\nA,low\nA,mid\nB,high\nB,High\n"
  with_tool(() => {
    expect run_command("rows --scale low,mid,high", input: rows)
      == CommandResult { exit_code: 1, stderr: "exact: the answer \"High\" isn't on the scale\n" }
    expect run_command("counts --scale a,b,All", input: ",a,b,All\nx,1,2,3\n") == CommandResult {
      exit_code: 1,
      stderr: "exact: the column \"All\" adds up the others, so remove or rename it\n",
    }

    for scale in ["low,high,low", "low", "low,,high", `'low,"high'`] {
      run = run_command("counts --scale {scale}", input: "group,low,high\nA,3,1\nB,1,3\n")
      expect run.exit_code == 2 and run.stdout == "" and run.stderr.contains("--scale")
    }
  })
}
