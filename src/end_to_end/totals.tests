// A spreadsheet's totals that were left in a table are refused or warned of.
import server/scenarios { CommandResult, run_command }
import /src/common/level { Level }
import /src/input/survey { Survey }
import /src/main { with_tool }
import /src/report
import /src/testing/helpers { counts_of, scale_of }
import /src/testing/model { Sample }
import ./files { csv_of, header_warning, totals_warnings, with_totals_row }

const with_total = "team,yes,no,dk,Total,pct yes\nA,5,1,1,7,71\nB,2,7,1,10,20\n"

test "a row or column called Total is refused, even if it doesn't add up" with scenarios {
  (command, csv, name) = each(
    (`counts --omit "pct yes" --omit dk`, with_total, `column "Total"`),
    ("counts --omit dk", "g,yes,no,dk,Total\nA,10,4,1,15\nB,4,11,2,17\n", `column "Total"`),
    ("counts", "team,yes,no\nA,5,1\nGrand TOTAL,7,9\nB,2,7\n", `row "Grand TOTAL"`),
  )
  with_tool(() => {
    run = run_command(command, input: csv)
    expect run.exit_code == 1 and run.stdout == ""
    expect run.stderr.contains(name) and run.stderr.contains("rename it")
  })
}

test "a column called Total can be omitted" with scenarios {
  expected = """
           yes  no  Total
    A        5   1      6
    B        2   7      9
    Total    7   8     15
    Left out 91 answers of "pct yes".
    Left out 2 answers of "dk".
    Left out 17 answers of "Total".

    Tables with these totals:   7
    p-value:                    0.04056 (exactly 29/715)
    Smallest possible p-value:  0.001399 (exactly 1/715)
    Verdict:                    significant at 0.05

    A table with the smallest possible p-value:
           yes  no  Total
    A        6   0      6
    B        1   8      9
    Total    7   8     15

    """
  with_tool(() => {
    expect run_command(`counts --omit "pct yes" --omit dk --omit Total`, input: with_total)
      == CommandResult { stdout: expected }
  })
}

test "a row called All is refused if it adds up" with scenarios {
  with_tool(() => {
    expect run_command("counts", input: "team,yes,no\nA,5,1\nB,2,7\nAll,7,8\n") == CommandResult {
      exit_code: 1,
      stderr: "exact: the row \"All\" adds up the others, so remove or rename it\n",
    }
  })
}

test "an answer called All is tested if it doesn't add up" with scenarios {
  expected = """
           None  Some  All  Total
    A         5     1    1      7
    B         1     3    9     13
    Total     6     4   10     20

    Tables with these totals:   29
    p-value:                    0.009804 (exactly 1/102)
    Smallest possible p-value:  5.16e-5 (exactly 1/19380)
    Verdict:                    significant at 0.05

    A table with the smallest possible p-value:
           None  Some  All  Total
    A         6     1    0      7
    B         0     3   10     13
    Total     6     4   10     20

    """
  with_tool(() => {
    expect run_command("counts", input: "team,None,Some,All\nA,5,1,1\nB,1,3,9\n")
      == CommandResult { stdout: expected }
  })
}

test "a row of totals under another name isn't tested silently" with scenarios {
  csv = "group,yes,no\nA,7,1\nB,3,7\nOverall,10,8\n"
  expected = """
             yes  no  Total
    A          7   1      8
    B          3   7     10
    Overall   10   8     18
    Total     20  16     36
    The row "Overall" adds up the others, but was tested as data.

    Tables with these totals:   96
    p-value:                    0.05056 (exactly 3569/70587)
    Smallest possible p-value:  3.831e-9 (exactly 2/521990865)
    Verdict:                    not significant at 0.05

    A table with the smallest possible p-value:
             yes  no  Total
    A          2   6      8
    B          0  10     10
    Overall   18   0     18
    Total     20  16     36

    Pairs of groups, with Holm's correction for 3 comparisons:
    Pair          p-value  Corrected  At best   Verdict
    A vs B        0.02482  0.07445    2.285e-5  not significant
    A vs Overall  0.1902   0.3803     1.28e-6   not significant
    B vs Overall  0.2543   0.3803     2.286e-7  not significant

    """
  with_tool(() => {
    expect run_command("counts", input: csv) == CommandResult { stdout: expected }
  })
}

test "totals are warned of anywhere in the table, the row's before the column's" with scenarios {
  csv = "group,n,yes,no\nA,8,7,1\nEveryone,18,10,8\nB,10,3,7\n"
  expected = """
               n  yes  no  Total
    A          8    7   1     16
    Everyone  18   10   8     36
    B         10    3   7     20
    Total     36   20  16     72
    The row "Everyone" adds up the others, but was tested as data.
    The column "n" adds up the others, but was tested as data.

    Tables with these totals:   22,797
    p-value:                    0.2095 (exactly 21674886678827900197/103461940084968923073)
    Smallest possible p-value:  3.092e-31 (exactly 1/3233825051414347177767139600440)
    Verdict:                    not significant at 0.05

    A table with the smallest possible p-value:
               n  yes  no  Total
    A          0    0  16     16
    Everyone  36    0   0     36
    B          0   20   0     20
    Total     36   20  16     72

    Pairs of groups, with Holm's correction for 3 comparisons:
    Pair           p-value  Corrected  At best    Verdict
    A vs Everyone  0.3156   0.6313     1.93e-13   not significant
    A vs B         0.05056  0.1517     1.368e-10  not significant
    Everyone vs B  0.4105   0.6313     3.819e-15  not significant

    """
  with_tool(() => {
    expect run_command("counts", input: csv) == CommandResult { stdout: expected }
  })
}

test "the header's warning comes before one about totals" with scenarios {
  csv = "A,7,1,8\nB,3,7,10\nC,2,1,3\n"
  expected = """
           7  1   8  Total
    B      3  7  10     20
    C      2  1   3      6
    Total  5  8  13     26
    The first line looks like data, but was taken as the header and isn't counted.
    The column "8" adds up the others, but was tested as data.

    Tables with these totals:   27
    p-value:                    0.7019 (exactly 113/161)
    Smallest possible p-value:  3.475e-5 (exactly 4/115115)
    Verdict:                    not significant at 0.05

    A table with the smallest possible p-value:
           7  1   8  Total
    B      0  7  13     20
    C      5  1   0      6
    Total  5  8  13     26

    """
  with_tool(() => {
    expect run_command("counts", input: csv) == CommandResult { stdout: expected }
  })
}

test "a table of ratings gets the same warnings" with scenarios {
  csv = "group,1,2,3\nA,3,1,0\nB,0,1,4\nOverall,3,2,4\n"
  command = "counts --scale 3,2,1"
  expected = """
             3  2  1  Total
    A        0  1  3      4
    B        4  1  0      5
    Overall  4  2  3      9
    Total    8  4  6     18
    The first line looks like data, but was taken as the header and isn't counted.
    The row "Overall" adds up the others, but was tested as data.

    Test:                       exact Kruskal-Wallis
    Tables with these totals:   229
    p-value:                    0.03589 (exactly 1832/51051)
    Smallest possible p-value:  3.918e-6 (exactly 1/255255)
    Verdict:                    significant at 0.05

    Mean ranks:
    A        14.25
    B         5.70
    Overall   9.50

    A table with the smallest possible p-value:
             3  2  1  Total
    A        0  3  1      4
    B        0  0  5      5
    Overall  8  1  0      9
    Total    8  4  6     18

    Pairs of groups, with Holm's correction for 3 comparisons:
    Pair          Higher   p-value  Corrected  At best   Verdict
    A vs B        A        0.02381  0.07143    0.007937  not significant
    A vs Overall  A        0.1818   0.3636     0.002797  not significant
    B vs Overall  Overall  0.2098   0.3636     0.001499  not significant

    """
  with_tool(() => {
    expect run_command(command, input: csv) == CommandResult { stdout: expected }
  })
}

test "a column that only adds up with the omitted answers is warned of" with scenarios {
  csv = "team,yes,no,dk,n\nA,5,1,1,7\nB,2,7,1,10\n"
  expected = """
           yes  no   n  Total
    A        5   1   7     13
    B        2   7  10     19
    Total    7   8  17     32
    Left out 2 answers of "dk".
    The column "n" adds up the others, but was tested as data.

    Tables with these totals:   69
    p-value:                    0.07379 (exactly 36619/496248)
    Smallest possible p-value:  6.045e-8 (exactly 1/16541600)
    Verdict:                    not significant at 0.05

    A table with the smallest possible p-value:
           yes  no   n  Total
    A        5   8   0     13
    B        2   0  17     19
    Total    7   8  17     32

    """
  with_tool(() => {
    expect run_command("counts --omit dk", input: csv) == CommandResult { stdout: expected }
  })
}

test "totals are warned of wherever they are, and a warning changes nothing else" (
  sample: Sample,
  row_at: u8?,
  column_at: u8?,
  has_numbered_answers: Bool,
  has_scale: Bool,
) with scenarios {
  columns = with_totals_row(
    model.transposed(with_totals_row(sample.grid(most_answers: 6), row_at)),
    column_at,
  )
  var counts = counts_of(model.transposed(columns))
  if has_numbered_answers { counts.answers = List.filled_by(columns.size, at => "{at}") }
  warnings = (if has_numbered_answers { header_warning } else { "" })
    + totals_warnings(counts.cells, counts.groups, "row")
    + totals_warnings(columns, counts.answers, "column")
  scale = "{counts.answers.reversed().join(",")},unused"
  survey = if has_scale { scale_of(scale).arrange(Survey { counts }) } else { Survey { counts } }
  command = if has_scale { "counts --scale {scale}" } else { "counts" }
  unwarned = report.write(survey, Level.usual(), lists_outcomes: false)
  (table, some(rest)) = unwarned.cut_text("\n\n") else panic("the report has several sections")
  with_tool(() => {
    expect run_command(command, input: csv_of(counts))
      == CommandResult { stdout: "{table}\n{warnings}\n{rest}" }
  })
}

test "raw rows are never warned of as totals" with scenarios {
  rows = "group,answer\nA,x\nB,y\nC,x\nC,y\n"
  with_tool(() => {
    run = run_command(each("rows", "rows --group answer"), input: rows)
    expect run.exit_code == 0 and not run.stdout.contains("adds up")
  })
}
