// These tests run the real main on a simulated machine.
import server/scenarios { CommandResult, run_command, write_file }
import ./counts { Counts }
import ./helpers { counts_of }
import ./model { Grid, Sample }

const tea = "poured,said milk,said tea\nmilk first,4,0\ntea first,0,4\n"

const header_warning =
  "The first line looks like data, but was taken as the header and isn't counted.\n"

fn with_tool(scene: fn()) {
  scenarios.run(main, autostart: false, files: [("tea.csv", tea)], scene)
}

test "a table of counts is reported, from a file or from standard input" with scenarios {
  expected = """
                said milk  said tea  Total
    milk first          4         0      4
    tea first           0         4      4
    Total               4         4      8

    Tables with these totals:   5
    p-value:                    0.02857 (exactly 1/35)
    Smallest possible p-value:  0.02857 (exactly 1/35)
    Verdict:                    significant at 0.05

    """
  with_tool(() => {
    expect run_command("counts tea.csv") == CommandResult { stdout: expected }
    expect run_command("counts", input: tea) == CommandResult { stdout: expected }
    expect run_command("counts -", input: tea) == CommandResult { stdout: expected }
  })
}

test "raw rows get the same report as their counts" with scenarios {
  rows = "id,said,poured\n" + "1,said tea,tea first\n2,said milk,milk first\n".repeat(4)
  command = "rows --group poured --answer said"
  with_tool(() => {
    expect run_command(command, input: rows) == run_command("counts tea.csv")
    expect run_command(command, input: rows + "9,,tea first\n").stdout
      .contains("8\nLeft out 1 row with a blank group or answer.\n")
  })
}

test "raw rows without a header don't lose their first answer silently" with scenarios {
  with_tool(() => {
    expect run_command("rows", input: "x,yes\nx,no\ny,no\n").stdout.contains(header_warning)
    expect run_command("rows", input: "z,no\nx,yes\ny,no\n").stdout.contains(header_warning)
    expect not run_command("rows", input: "arm,said\nx,yes\ny,no\n").stdout.contains(header_warning)
  })
}

test "the level decides the verdict" with scenarios {
  with_tool(() => {
    table = ",a,b\nx,5,1\ny,0,5\n"  // Its p-value is 1/66.
    expect run_command("counts --level 2%", input: table).stdout.contains("  significant at 0.02")
    expect run_command("-l 0.01 counts", input: table).stdout.contains("not significant at 0.01")
  })
}

test "the report says when no table could be significant" with scenarios {
  with_tool(() => {
    expect run_command("counts tea.csv -l 0.028").stdout.ends_with(
      "not significant at 0.028\nNo table with these totals could be significant at 0.028.\n"
    )
    expect run_command("counts", input: ",a,b\nx,3,1\n").stdout.contains("No table with these")
  })
}

test "a result that could have been significant comes with a table that shows how" with scenarios {
  expected = """
           a  b  Total
    x      3  1      4
    y      1  3      4
    Total  4  4      8

    Tables with these totals:   5
    p-value:                    0.4857 (exactly 17/35)
    Smallest possible p-value:  0.02857 (exactly 1/35)
    Verdict:                    not significant at 0.05

    A table with the smallest possible p-value:
           a  b  Total
    x      0  4      4
    y      4  0      4
    Total  4  4      8

    """
  with_tool(() => {
    expect run_command("counts", input: ",a,b\nx,3,1\ny,1,3\n")
      == CommandResult { stdout: expected }
  })
}

test "three groups are followed up in pairs" with scenarios {
  expected = """
    Pairs of groups, with Holm's correction for 3 comparisons:
    Pair    p-value   Corrected  At best   Verdict
    x vs y  0.002165  0.006494   0.006494  significant
    x vs z  0.25      0.5        0.07143   could never be significant
    y vs z  0.25      0.5        0.07143   could never be significant

    """
  with_tool(() => {
    expect run_command("counts", input: ",a,b\nx,6,0\ny,0,6\nz,1,1\n").stdout.ends_with(expected)
    expect run_command("counts", input: ",a,b\nx,3,3\ny,3,3\nz,3,3\n").stdout
      .ends_with("y vs z  1        1          0.006494  not significant\n")
  })
}

test "a pair isn't called hopeless when the report's own example makes it significant"
    with scenarios {
  observed = """
           yes  no  Total
    A        3   1      4
    B        2   3      5
    C        2   1      3
    Total    7   5     12

    Tables with these totals:   17
    p-value:                    0.7727 (exactly 17/22)
    Smallest possible p-value:  0.001263 (exactly 1/792)
    Verdict:                    not significant at 0.05

    A table with the smallest possible p-value:
           yes  no  Total
    A        4   0      4
    B        0   5      5
    C        3   0      3
    Total    7   5     12

    Pairs of groups, with Holm's correction for 3 comparisons:
    Pair    p-value  Corrected  At best  Verdict
    A vs B  0.5238   1          0.02381  not significant
    A vs C  1        1          0.03571  not significant
    B vs C  1        1          0.03571  not significant

    """
  example = """
           yes  no  Total
    A        4   0      4
    B        0   5      5
    C        3   0      3
    Total    7   5     12

    Tables with these totals:   17
    p-value:                    0.001263 (exactly 1/792)
    Smallest possible p-value:  0.001263 (exactly 1/792)
    Verdict:                    significant at 0.05

    Pairs of groups, with Holm's correction for 3 comparisons:
    Pair    p-value   Corrected  At best  Verdict
    A vs B  0.007937  0.02381    0.02381  significant
    A vs C  1         1          0.03571  not significant
    B vs C  0.01786   0.03571    0.03571  significant

    """
  with_tool(() => {
    expect run_command("counts", input: "group,yes,no\nA,3,1\nB,2,3\nC,2,1\n")
      == CommandResult { stdout: observed }
    expect run_command("counts", input: "group,yes,no\nA,4,0\nB,0,5\nC,3,0\n")
      == CommandResult { stdout: example }
  })
}

// Runs the command, and returns the table of pairs that ends its report.
fn pairs_reported(command: Str, input: Str) -> Text {
  report = run_command(command, input: input).stdout
  report.cut_text(" comparisons:\n").1 else panic("the report has pairs")
}

test "a small group can be within reach through answers that it didn't give" with scenarios {
  csv = "group,agree,neutral,disagree\n" + "Design,9,2,1\nSales,2,3,8\nSupport,5,4,3\nLegal,1,1,0\n"
  expected = """
    Pair               p-value   Corrected  At best   Verdict
    Design vs Sales    0.005558  0.03335    1.154e-6  significant
    Design vs Support  0.3178    1          2.958e-6  not significant
    Design vs Legal    0.5055    1          0.02857   not significant
    Sales vs Support   0.2003    1          1.154e-6  not significant
    Sales vs Legal     0.2       1          0.02857   not significant
    Support vs Legal   1         1          0.02857   not significant

    """
  with_tool(() => { expect pairs_reported("counts", csv) == expected })
}

test "a group of one is out of reach, and an empty one isn't compared" with scenarios {
  csv = "group,yes,no\nday,6,2\nnight,2,6\nclosed,0,0\nrelief,1,0\n"
  expected = """
    Pair             p-value  Corrected  At best    Verdict
    day vs night     0.1319   0.3958     0.0004662  not significant
    day vs relief    1        1          0.2222     could never be significant
    night vs relief  0.3333   0.6667     0.2222     could never be significant

    """
  with_tool(() => { expect pairs_reported("counts", csv) == expected })
}

test "a rare answer puts every pair out of reach" with scenarios {
  csv = "group,yes,no\neast,9,1\nnorth,10,0\nwest,9,1\n"
  expected = """
    Pair           p-value  Corrected  At best  Verdict
    east vs north  1        1          1        could never be significant
    east vs west   1        1          1        could never be significant
    north vs west  1        1          1        could never be significant

    """
  with_tool(() => { expect pairs_reported("counts", csv) == expected })
}

test "a pair whose best is exactly the level is within reach" with scenarios {
  csv = "group,x,y,z\nA,1,1,1\nB,1,1,1\nC,1,1,1\n"
  expected = """
    Pair    p-value  Corrected  At best  Verdict
    A vs B  1        1          0.3      not significant
    A vs C  1        1          0.3      not significant
    B vs C  1        1          0.3      not significant

    """
  with_tool(() => { expect pairs_reported("counts --level 0.3", csv) == expected })
}

test "the level decides which pairs of raw rows are out of reach" with scenarios {
  csv = "group,answer\n"
    + "C,no\nB,no\nA,yes\nB,yes\nC,yes\nA,no\nB,no\nA,yes\nC,yes\nB,yes\nA,yes\nB,no\n"
  expected = """
    Pair    p-value  Corrected  At best  Verdict
    A vs B  0.5238   1          0.02381  not significant
    A vs C  1        1          0.03571  could never be significant
    B vs C  1        1          0.03571  could never be significant

    """
  with_tool(() => { expect pairs_reported("rows --level 0.03", csv) == expected })
}

test "--possible lists every result that the totals allow" with scenarios {
  expected = """
    Every possible p-value, with a slash between the groups of each example:
    p-value  Tables  Verdict          Example
    0.02857       2  significant      0 4 / 4 0  <- your p-value
    0.4857        2  not significant  1 3 / 3 1
    1             1  not significant  2 2 / 2 2
    Tables that would be significant at 0.05: 2

    """
  with_tool(() => {
    expect run_command("counts tea.csv --possible").stdout
      == run_command("counts tea.csv").stdout + "\n" + expected
  })
}

test "each kind of mistake has its message and exit code" with scenarios {
  with_tool(() => {
    expect run_command("counts", input: ",a\nx,1,2") == CommandResult {
      exit_code: 1,
      stderr: "exact: line 2: found 3 cells, but the header has 2\n",
    }

    write_file("latin1.csv", [0x2c, 0xe9])
    expect run_command("counts latin1.csv")
      == CommandResult { exit_code: 1, stderr: "exact: the input isn't UTF-8 text\n" }
    expect run_command("counts x")
      == CommandResult { exit_code: 2, stderr: "exact: \"x\": no such file or folder\n" }
    bad_level = run_command("counts tea.csv --level 5")
    expect bad_level.exit_code == 2
    expect bad_level.stderr.contains("must be above 0 and below 1, such as 0.05 or 5%")
  })
}

test "a name can't send control characters to the terminal" with scenarios {
  with_tool(() => {
    expect not run_command("counts", input: ",a,b\nx\u{1b}[2J,1,2\n").stdout.contains("\u{1b}")
    expect not run_command("counts", input: ",a,b\nx,\u{1b}[2J,2\n").stderr.contains("\u{1b}")
    expect run_command("counts", input: ",a,b,\"n\u{1b}[2J\nx\"\ny,1,2,3\n").stdout
      .contains("The column \"n\u{fffd}[2J\u{fffd}x\" adds up")
  })
}

test "a count that's accepted gets a report, however large it is" with scenarios {
  with_tool(() => {
    run = run_command("counts", input: ",a,b\nx,100000000000000000,100000000000000000\ny,1,0\n")
    expect run.exit_code == 0
    expect run.stdout.contains("(exactly 100000000000000000/200000000000000001)")
  })
}

test "a table without a header doesn't lose its first group silently" with scenarios {
  csv = "Design,9,2,1\nSales,2,3,8\nSupport,4,4,3\n"
  expected = """
             9  2   1  Total
    Sales    2  3   8     13
    Support  4  4   3     11
    Total    6  7  11     24
    The first line looks like data, but was taken as the header and isn't counted.

    Tables with these totals:   53
    p-value:                    0.256 (exactly 3803/14858)
    Smallest possible p-value:  4.006e-7 (exactly 1/2496144)
    Verdict:                    not significant at 0.05

    A table with the smallest possible p-value:
             9  2   1  Total
    Sales    6  7   0     13
    Support  0  0  11     11
    Total    6  7  11     24

    """
  with_tool(() => {
    expect run_command("counts", input: csv) == CommandResult { stdout: expected }
  })
}

test "answers called 1 and 2 get no warning if the first cell is blank" with scenarios {
  csv = ",1,2\nA,4,0\nB,4,0\nC,0,0\n"
  expected = """
           1  2  Total
    A      4  0      4
    B      4  0      4
    C      0  0      0
    Total  8  0      8

    Tables with these totals:   1
    p-value:                    1 (exactly 1)
    Smallest possible p-value:  1 (exactly 1)
    Verdict:                    not significant at 0.05
    No table with these totals could be significant at 0.05.

    """
  with_tool(() => {
    expect run_command("counts", input: csv) == CommandResult { stdout: expected }
  })
}

type Count = Int where 0 <= it <= 12
type Side = Int where 1 <= it <= 3

test "a table is warned of or refused without its header, and isn't warned of with it" (
  cells: [[Count; 3]; 3],
  height: Side,
  width: Side,
  style: u8,
) with scenarios {
  separator = [",", ";", "\t", "|", " , "][style % 5]
  rows = cells[..height].map(row => row[..width].map(count => "{count}").join(separator))
  body = List.filled_by(height, at => "{at}{separator}{rows[at]}\n").join("")
  header = ["group", "yes", "2", "3"][..1 + width].join(separator) + "\n"
  with_tool(() => {
    run = run_command("counts", input: body)
    expect run.exit_code == 1 or (run.exit_code == 0 and run.stdout.contains(header_warning))
    expect not run_command("counts", input: header + body).stdout.contains(header_warning)
  })
}

test "a row of totals under another name isn't tested silently" with scenarios {
  csv = "group,yes,no\nA,7,1\nB,3,7\nOverall,10,8\n"
  expected = """
             yes  no  Total
    A          7   1      8
    B          3   7     10
    Overall   10   8     18
    Total     20  16     36
    The row "Overall" adds up the others, but was tested as data.

    Tables with these totals:   96
    p-value:                    0.05056 (exactly 3569/70587)
    Smallest possible p-value:  3.831e-9 (exactly 2/521990865)
    Verdict:                    not significant at 0.05

    A table with the smallest possible p-value:
             yes  no  Total
    A          2   6      8
    B          0  10     10
    Overall   18   0     18
    Total     20  16     36

    Pairs of groups, with Holm's correction for 3 comparisons:
    Pair          p-value  Corrected  At best   Verdict
    A vs B        0.02482  0.07445    2.285e-5  not significant
    A vs Overall  0.1902   0.3803     1.28e-6   not significant
    B vs Overall  0.2543   0.3803     2.286e-7  not significant

    """
  with_tool(() => {
    expect run_command("counts", input: csv) == CommandResult { stdout: expected }
  })
}

test "totals are warned of anywhere in the table, the row's before the column's" with scenarios {
  csv = "group,n,yes,no\nA,8,7,1\nEveryone,18,10,8\nB,10,3,7\n"
  expected = """
               n  yes  no  Total
    A          8    7   1     16
    Everyone  18   10   8     36
    B         10    3   7     20
    Total     36   20  16     72
    The row "Everyone" adds up the others, but was tested as data.
    The column "n" adds up the others, but was tested as data.

    Tables with these totals:   22,797
    p-value:                    0.2095 (exactly 21674886678827900197/103461940084968923073)
    Smallest possible p-value:  3.092e-31 (exactly 1/3233825051414347177767139600440)
    Verdict:                    not significant at 0.05

    A table with the smallest possible p-value:
               n  yes  no  Total
    A          0    0  16     16
    Everyone  36    0   0     36
    B          0   20   0     20
    Total     36   20  16     72

    Pairs of groups, with Holm's correction for 3 comparisons:
    Pair           p-value  Corrected  At best    Verdict
    A vs Everyone  0.3156   0.6313     1.93e-13   not significant
    A vs B         0.05056  0.1517     1.368e-10  not significant
    Everyone vs B  0.4105   0.6313     3.819e-15  not significant

    """
  with_tool(() => {
    expect run_command("counts", input: csv) == CommandResult { stdout: expected }
  })
}

test "the header's warning comes before one about totals" with scenarios {
  csv = "A,7,1,8\nB,3,7,10\nC,2,1,3\n"
  expected = """
           7  1   8  Total
    B      3  7  10     20
    C      2  1   3      6
    Total  5  8  13     26
    The first line looks like data, but was taken as the header and isn't counted.
    The column "8" adds up the others, but was tested as data.

    Tables with these totals:   27
    p-value:                    0.7019 (exactly 113/161)
    Smallest possible p-value:  3.475e-5 (exactly 4/115115)
    Verdict:                    not significant at 0.05

    A table with the smallest possible p-value:
           7  1   8  Total
    B      0  7  13     20
    C      5  1   0      6
    Total  5  8  13     26

    """
  with_tool(() => {
    expect run_command("counts", input: csv) == CommandResult { stdout: expected }
  })
}

fn csv_of(counts: Counts) -> Text {
  var csv = "group,{counts.answers.join(",")}\n"
  for at, row in counts.cells {
    csv += "{counts.groups[at]},{row.map(count => "{count}").join(",")}\n"
  }

  csv
}

fn with_totals_row(take grid: Grid, place: u8?) -> Grid {
  if place is some(at) {
    grid.insert(Int(at) % (grid.size + 1), model.column_totals(grid))
  }

  grid
}

// The warning for each row that equals the sum of the others, if three or more rows have answers.
fn totals_warnings(grid: Grid, names: [Text], kind: Str) -> Text {
  if model.row_totals(grid).count(total => total > 0) < 3 { return "" }
  var warnings = ""
  for at, row in grid {
    if row == model.column_totals(grid[..at] + grid[at + 1..]) {
      warnings += "The {kind} \"{names[at]}\" adds up the others, but was tested as data.\n"
    }
  }

  warnings
}

test "totals are warned of wherever they are, and a warning changes nothing else" (
  sample: Sample,
  row_at: u8?,
  column_at: u8?,
  has_numbered_answers: Bool,
) with scenarios {
  columns = with_totals_row(
    model.transposed(with_totals_row(sample.grid(most_answers: 6), row_at)),
    column_at,
  )
  var counts = counts_of(model.transposed(columns))
  if has_numbered_answers { counts.answers = List.filled_by(columns.size, at => "{at}") }
  warnings = (if has_numbered_answers { header_warning } else { "" })
    + totals_warnings(counts.cells, counts.groups, "row")
    + totals_warnings(columns, counts.answers, "column")
  unwarned = report.write(Survey { counts }, Level.usual(), lists_outcomes: false)
  (table, some(rest)) = unwarned.cut_text("\n\n") else panic("the report has several sections")
  with_tool(() => {
    expect run_command("counts", input: csv_of(counts))
      == CommandResult { stdout: "{table}\n{warnings}\n{rest}" }
  })
}

test "raw rows are never warned of as totals" with scenarios {
  rows = "group,answer\nA,x\nB,y\nC,x\nC,y\n"
  with_tool(() => {
    run = run_command(each("rows", "rows --group answer"), input: rows)
    expect run.exit_code == 0 and not run.stdout.contains("adds up")
  })
}

test "a title doesn't make the header a respondent" with scenarios {
  csv = "Staff survey,\ngroup,answer\nA,yes\nA,yes\nA,yes\nB,no\nB,no\nB,no\n"
  with_tool(() => {
    expect run_command("rows", input: csv) == CommandResult {
      exit_code: 1,
      stderr: "exact: line 1: the group and answer columns need names\n",
    }
  })
}

test "a column that isn't the group's or the answer's needs no name" with scenarios {
  csv = ",group,answer\n1,A,yes\n2,A,yes\n3,B,no\n4,C,yes\n5,C,yes\n6,C,no\n"
  expected = """
           no  yes  Total
    A       0    2      2
    B       1    0      1
    C       1    2      3
    Total   2    4      6

    Tables with these totals:   5
    p-value:                    0.6 (exactly 3/5)
    Smallest possible p-value:  0.06667 (exactly 1/15)
    Verdict:                    not significant at 0.05
    No table with these totals could be significant at 0.05.

    A table with the smallest possible p-value:
           no  yes  Total
    A       2    0      2
    B       0    1      1
    C       0    3      3
    Total   2    4      6

    Pairs of groups, with Holm's correction for 3 comparisons:
    Pair    p-value  Corrected  At best  Verdict
    A vs B  0.3333   1          0.5      could never be significant
    A vs C  1        1          0.3      could never be significant
    B vs C  1        1          0.5      could never be significant

    """
  with_tool(() => {
    expect run_command("rows --group group --answer answer", input: csv)
      == CommandResult { stdout: expected }
  })
}

test "three groups of 24,900 with two rare answers get their report" with scenarios {
  csv = "group,no,yes\nA,24898,2\nB,24900,0\nC,24900,0\n"
  expected = """
              no  yes  Total
    A      24898    2  24900
    B      24900    0  24900
    C      24900    0  24900
    Total  74698    2  74700

    Tables with these totals:   6
    p-value:                    0.3333 (exactly 24899/74699)
    Smallest possible p-value:  0.3333 (exactly 24899/74699)
    Verdict:                    not significant at 0.05
    No table with these totals could be significant at 0.05.

    Pairs of groups, with Holm's correction for 3 comparisons:
    Pair    p-value  Corrected  At best  Verdict
    A vs B  0.5      1          1        could never be significant
    A vs C  0.5      1          1        could never be significant
    B vs C  1        1          1        could never be significant

    """
  with_tool(() => {
    expect run_command("counts", input: csv) == CommandResult { stdout: expected }
  })
}
