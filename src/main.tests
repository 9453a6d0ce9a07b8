// These tests run the real main on a simulated machine.
import server/scenarios { CommandResult, run_command, write_file }
import ./counts { Counts }
import ./helpers { counts_of, scale_of }
import ./model { Grid, Sample }

const tea = "poured,said milk,said tea\nmilk first,4,0\ntea first,0,4\n"

const header_warning =
  "The first line looks like data, but was taken as the header and isn't counted.\n"

fn with_tool(scene: fn()) {
  scenarios.run(main, autostart: false, files: [("tea.csv", tea)], scene)
}

test "a table of counts is reported, from a file or from standard input" with scenarios {
  expected = """
                said milk  said tea  Total
    milk first          4         0      4
    tea first           0         4      4
    Total               4         4      8

    Tables with these totals:   5
    p-value:                    0.02857 (exactly 1/35)
    Smallest possible p-value:  0.02857 (exactly 1/35)
    Verdict:                    significant at 0.05

    """
  with_tool(() => {
    expect run_command("counts tea.csv") == CommandResult { stdout: expected }
    expect run_command("counts", input: tea) == CommandResult { stdout: expected }
    expect run_command("counts -", input: tea) == CommandResult { stdout: expected }
  })
}

test "raw rows get the same report as their counts" with scenarios {
  rows = "id,said,poured\n" + "1,said tea,tea first\n2,said milk,milk first\n".repeat(4)
  command = "rows --group poured --answer said"
  with_tool(() => {
    expect run_command(command, input: rows) == run_command("counts tea.csv")
    expect run_command(command, input: rows + "9,,tea first\n").stdout
      .contains("8\nLeft out 1 row with a blank group or answer.\n")
  })
}

test "raw rows without a header don't lose their first answer silently" with scenarios {
  with_tool(() => {
    expect run_command("rows", input: "x,yes\nx,no\ny,no\n").stdout.contains(header_warning)
    expect run_command("rows", input: "z,no\nx,yes\ny,no\n").stdout.contains(header_warning)
    expect not run_command("rows", input: "arm,said\nx,yes\ny,no\n").stdout.contains(header_warning)
    expect run_command("rows --scale no,yes", input: "x,yes\nx,no\ny,no\n").stdout
      .contains(header_warning)
  })
}

test "the level decides the verdict" with scenarios {
  with_tool(() => {
    table = ",a,b\nx,5,1\ny,0,5\n"  // Its p-value is 1/66.
    expect run_command("counts --level 2%", input: table).stdout.contains("  significant at 0.02")
    expect run_command("-l 0.01 counts", input: table).stdout.contains("not significant at 0.01")
  })
}

test "the report says when no table could be significant" with scenarios {
  with_tool(() => {
    expect run_command("counts tea.csv -l 0.028").stdout.ends_with(
      "not significant at 0.028\nNo table with these totals could be significant at 0.028.\n"
    )
    expect run_command("counts", input: ",a,b\nx,3,1\n").stdout.contains("No table with these")
  })
}

test "a result that could have been significant comes with a table that shows how" with scenarios {
  expected = """
           a  b  Total
    x      3  1      4
    y      1  3      4
    Total  4  4      8

    Tables with these totals:   5
    p-value:                    0.4857 (exactly 17/35)
    Smallest possible p-value:  0.02857 (exactly 1/35)
    Verdict:                    not significant at 0.05

    A table with the smallest possible p-value:
           a  b  Total
    x      0  4      4
    y      4  0      4
    Total  4  4      8

    """
  with_tool(() => {
    expect run_command("counts", input: ",a,b\nx,3,1\ny,1,3\n")
      == CommandResult { stdout: expected }
  })
}

test "three groups are followed up in pairs" with scenarios {
  expected = """
    Pairs of groups, with Holm's correction for 3 comparisons:
    Pair    p-value   Corrected  At best   Verdict
    x vs y  0.002165  0.006494   0.006494  significant
    x vs z  0.25      0.5        0.07143   could never be significant
    y vs z  0.25      0.5        0.07143   could never be significant

    """
  with_tool(() => {
    expect run_command("counts", input: ",a,b\nx,6,0\ny,0,6\nz,1,1\n").stdout.ends_with(expected)
    expect run_command("counts", input: ",a,b\nx,3,3\ny,3,3\nz,3,3\n").stdout
      .ends_with("y vs z  1        1          0.006494  not significant\n")
  })
}

test "a pair isn't called hopeless when the report's own example makes it significant"
    with scenarios {
  observed = """
           yes  no  Total
    A        3   1      4
    B        2   3      5
    C        2   1      3
    Total    7   5     12

    Tables with these totals:   17
    p-value:                    0.7727 (exactly 17/22)
    Smallest possible p-value:  0.001263 (exactly 1/792)
    Verdict:                    not significant at 0.05

    A table with the smallest possible p-value:
           yes  no  Total
    A        4   0      4
    B        0   5      5
    C        3   0      3
    Total    7   5     12

    Pairs of groups, with Holm's correction for 3 comparisons:
    Pair    p-value  Corrected  At best  Verdict
    A vs B  0.5238   1          0.02381  not significant
    A vs C  1        1          0.03571  not significant
    B vs C  1        1          0.03571  not significant

    """
  example = """
           yes  no  Total
    A        4   0      4
    B        0   5      5
    C        3   0      3
    Total    7   5     12

    Tables with these totals:   17
    p-value:                    0.001263 (exactly 1/792)
    Smallest possible p-value:  0.001263 (exactly 1/792)
    Verdict:                    significant at 0.05

    Pairs of groups, with Holm's correction for 3 comparisons:
    Pair    p-value   Corrected  At best  Verdict
    A vs B  0.007937  0.02381    0.02381  significant
    A vs C  1         1          0.03571  not significant
    B vs C  0.01786   0.03571    0.03571  significant

    """
  with_tool(() => {
    expect run_command("counts", input: "group,yes,no\nA,3,1\nB,2,3\nC,2,1\n")
      == CommandResult { stdout: observed }
    expect run_command("counts", input: "group,yes,no\nA,4,0\nB,0,5\nC,3,0\n")
      == CommandResult { stdout: example }
  })
}

// Runs the command, and returns the table of pairs that ends its report.
fn pairs_reported(command: Str, input: Str) -> Text {
  report = run_command(command, input: input).stdout
  report.cut_text(" comparisons:\n").1 else panic("the report has pairs")
}

test "a small group can be within reach through answers that it didn't give" with scenarios {
  csv = "group,agree,neutral,disagree\n" + "Design,9,2,1\nSales,2,3,8\nSupport,5,4,3\nLegal,1,1,0\n"
  expected = """
    Pair               p-value   Corrected  At best   Verdict
    Design vs Sales    0.005558  0.03335    1.154e-6  significant
    Design vs Support  0.3178    1          2.958e-6  not significant
    Design vs Legal    0.5055    1          0.02857   not significant
    Sales vs Support   0.2003    1          1.154e-6  not significant
    Sales vs Legal     0.2       1          0.02857   not significant
    Support vs Legal   1         1          0.02857   not significant

    """
  with_tool(() => { expect pairs_reported("counts", csv) == expected })
}

test "a group of one is out of reach, and an empty one isn't compared" with scenarios {
  csv = "group,yes,no\nday,6,2\nnight,2,6\nclosed,0,0\nrelief,1,0\n"
  expected = """
    Pair             p-value  Corrected  At best    Verdict
    day vs night     0.1319   0.3958     0.0004662  not significant
    day vs relief    1        1          0.2222     could never be significant
    night vs relief  0.3333   0.6667     0.2222     could never be significant

    """
  with_tool(() => { expect pairs_reported("counts", csv) == expected })
}

test "a rare answer puts every pair out of reach" with scenarios {
  csv = "group,yes,no\neast,9,1\nnorth,10,0\nwest,9,1\n"
  expected = """
    Pair           p-value  Corrected  At best  Verdict
    east vs north  1        1          1        could never be significant
    east vs west   1        1          1        could never be significant
    north vs west  1        1          1        could never be significant

    """
  with_tool(() => { expect pairs_reported("counts", csv) == expected })
}

test "a pair whose best is exactly the level is within reach" with scenarios {
  csv = "group,x,y,z\nA,1,1,1\nB,1,1,1\nC,1,1,1\n"
  expected = """
    Pair    p-value  Corrected  At best  Verdict
    A vs B  1        1          0.3      not significant
    A vs C  1        1          0.3      not significant
    B vs C  1        1          0.3      not significant

    """
  with_tool(() => { expect pairs_reported("counts --level 0.3", csv) == expected })
}

test "the level decides which pairs of raw rows are out of reach" with scenarios {
  csv = "group,answer\n"
    + "C,no\nB,no\nA,yes\nB,yes\nC,yes\nA,no\nB,no\nA,yes\nC,yes\nB,yes\nA,yes\nB,no\n"
  expected = """
    Pair    p-value  Corrected  At best  Verdict
    A vs B  0.5238   1          0.02381  not significant
    A vs C  1        1          0.03571  could never be significant
    B vs C  1        1          0.03571  could never be significant

    """
  with_tool(() => { expect pairs_reported("rows --level 0.03", csv) == expected })
}

test "--possible lists every result that the totals allow" with scenarios {
  expected = """
    Every possible p-value, with a slash between the groups of each example:
    p-value  Tables  Verdict          Example
    0.02857       2  significant      0 4 / 4 0  <- your p-value
    0.4857        2  not significant  1 3 / 3 1
    1             1  not significant  2 2 / 2 2
    Tables that would be significant at 0.05: 2

    """
  with_tool(() => {
    expect run_command("counts tea.csv --possible").stdout
      == run_command("counts tea.csv").stdout + "\n" + expected
  })
}

test "each kind of mistake has its message and exit code" with scenarios {
  with_tool(() => {
    expect run_command("counts", input: ",a\nx,1,2") == CommandResult {
      exit_code: 1,
      stderr: "exact: line 2: found 3 cells, but the header has 2\n",
    }

    write_file("latin1.csv", [0x2c, 0xe9])
    expect run_command("counts latin1.csv")
      == CommandResult { exit_code: 1, stderr: "exact: the input isn't UTF-8 text\n" }
    expect run_command("counts x")
      == CommandResult { exit_code: 2, stderr: "exact: \"x\": no such file or folder\n" }
    bad_level = run_command("counts tea.csv --level 5")
    expect bad_level.exit_code == 2
    expect bad_level.stderr.contains("must be above 0 and below 1, such as 0.05 or 5%")
  })
}

test "a name can't send control characters to the terminal" with scenarios {
  with_tool(() => {
    expect not run_command("counts", input: ",a,b\nx\u{1b}[2J,1,2\n").stdout.contains("\u{1b}")
    expect not run_command("counts", input: ",a,b\nx,\u{1b}[2J,2\n").stderr.contains("\u{1b}")
    expect run_command("counts", input: ",a,b,\"n\u{1b}[2J\nx\"\ny,1,2,3\n").stdout
      .contains("The column \"n\u{fffd}[2J\u{fffd}x\" adds up")
  })
}

test "a count that's accepted gets a report, however large it is" with scenarios {
  with_tool(() => {
    run = run_command("counts", input: ",a,b\nx,100000000000000000,100000000000000000\ny,1,0\n")
    expect run.exit_code == 0
    expect run.stdout.contains("(exactly 100000000000000000/200000000000000001)")
  })
}

test "a table without a header doesn't lose its first group silently" with scenarios {
  csv = "Design,9,2,1\nSales,2,3,8\nSupport,4,4,3\n"
  expected = """
             9  2   1  Total
    Sales    2  3   8     13
    Support  4  4   3     11
    Total    6  7  11     24
    The first line looks like data, but was taken as the header and isn't counted.

    Tables with these totals:   53
    p-value:                    0.256 (exactly 3803/14858)
    Smallest possible p-value:  4.006e-7 (exactly 1/2496144)
    Verdict:                    not significant at 0.05

    A table with the smallest possible p-value:
             9  2   1  Total
    Sales    6  7   0     13
    Support  0  0  11     11
    Total    6  7  11     24

    """
  with_tool(() => {
    expect run_command("counts", input: csv) == CommandResult { stdout: expected }
  })
}

test "answers called 1 and 2 get no warning if the first cell is blank" with scenarios {
  csv = ",1,2\nA,4,0\nB,4,0\nC,0,0\n"
  expected = """
           1  2  Total
    A      4  0      4
    B      4  0      4
    C      0  0      0
    Total  8  0      8

    Tables with these totals:   1
    p-value:                    1 (exactly 1)
    Smallest possible p-value:  1 (exactly 1)
    Verdict:                    not significant at 0.05
    No table with these totals could be significant at 0.05.

    """
  with_tool(() => {
    expect run_command("counts", input: csv) == CommandResult { stdout: expected }
  })
}

type Count = Int where 0 <= it <= 12
type Side = Int where 1 <= it <= 3

test "a table is warned of or refused without its header, and isn't warned of with it" (
  cells: [[Count; 3]; 3],
  height: Side,
  width: Side,
  style: u8,
) with scenarios {
  separator = [",", ";", "\t", "|", " , "][style % 5]
  rows = cells[..height].map(row => row[..width].map(count => "{count}").join(separator))
  body = List.filled_by(height, at => "{at}{separator}{rows[at]}\n").join("")
  header = ["group", "yes", "2", "3"][..1 + width].join(separator) + "\n"
  with_tool(() => {
    run = run_command("counts", input: body)
    expect run.exit_code == 1 or (run.exit_code == 0 and run.stdout.contains(header_warning))
    expect not run_command("counts", input: header + body).stdout.contains(header_warning)
  })
}

test "a row of totals under another name isn't tested silently" with scenarios {
  csv = "group,yes,no\nA,7,1\nB,3,7\nOverall,10,8\n"
  expected = """
             yes  no  Total
    A          7   1      8
    B          3   7     10
    Overall   10   8     18
    Total     20  16     36
    The row "Overall" adds up the others, but was tested as data.

    Tables with these totals:   96
    p-value:                    0.05056 (exactly 3569/70587)
    Smallest possible p-value:  3.831e-9 (exactly 2/521990865)
    Verdict:                    not significant at 0.05

    A table with the smallest possible p-value:
             yes  no  Total
    A          2   6      8
    B          0  10     10
    Overall   18   0     18
    Total     20  16     36

    Pairs of groups, with Holm's correction for 3 comparisons:
    Pair          p-value  Corrected  At best   Verdict
    A vs B        0.02482  0.07445    2.285e-5  not significant
    A vs Overall  0.1902   0.3803     1.28e-6   not significant
    B vs Overall  0.2543   0.3803     2.286e-7  not significant

    """
  with_tool(() => {
    expect run_command("counts", input: csv) == CommandResult { stdout: expected }
  })
}

test "totals are warned of anywhere in the table, the row's before the column's" with scenarios {
  csv = "group,n,yes,no\nA,8,7,1\nEveryone,18,10,8\nB,10,3,7\n"
  expected = """
               n  yes  no  Total
    A          8    7   1     16
    Everyone  18   10   8     36
    B         10    3   7     20
    Total     36   20  16     72
    The row "Everyone" adds up the others, but was tested as data.
    The column "n" adds up the others, but was tested as data.

    Tables with these totals:   22,797
    p-value:                    0.2095 (exactly 21674886678827900197/103461940084968923073)
    Smallest possible p-value:  3.092e-31 (exactly 1/3233825051414347177767139600440)
    Verdict:                    not significant at 0.05

    A table with the smallest possible p-value:
               n  yes  no  Total
    A          0    0  16     16
    Everyone  36    0   0     36
    B          0   20   0     20
    Total     36   20  16     72

    Pairs of groups, with Holm's correction for 3 comparisons:
    Pair           p-value  Corrected  At best    Verdict
    A vs Everyone  0.3156   0.6313     1.93e-13   not significant
    A vs B         0.05056  0.1517     1.368e-10  not significant
    Everyone vs B  0.4105   0.6313     3.819e-15  not significant

    """
  with_tool(() => {
    expect run_command("counts", input: csv) == CommandResult { stdout: expected }
  })
}

test "the header's warning comes before one about totals" with scenarios {
  csv = "A,7,1,8\nB,3,7,10\nC,2,1,3\n"
  expected = """
           7  1   8  Total
    B      3  7  10     20
    C      2  1   3      6
    Total  5  8  13     26
    The first line looks like data, but was taken as the header and isn't counted.
    The column "8" adds up the others, but was tested as data.

    Tables with these totals:   27
    p-value:                    0.7019 (exactly 113/161)
    Smallest possible p-value:  3.475e-5 (exactly 4/115115)
    Verdict:                    not significant at 0.05

    A table with the smallest possible p-value:
           7  1   8  Total
    B      0  7  13     20
    C      5  1   0      6
    Total  5  8  13     26

    """
  with_tool(() => {
    expect run_command("counts", input: csv) == CommandResult { stdout: expected }
  })
}

fn csv_of(counts: Counts) -> Text {
  var csv = "group,{counts.answers.join(",")}\n"
  for at, row in counts.cells {
    csv += "{counts.groups[at]},{row.map(count => "{count}").join(",")}\n"
  }

  csv
}

fn with_totals_row(take grid: Grid, place: u8?) -> Grid {
  if place is some(at) {
    grid.insert(Int(at) % (grid.size + 1), model.column_totals(grid))
  }

  grid
}

// The warning for each row that equals the sum of the others, if three or more rows have answers.
fn totals_warnings(grid: Grid, names: [Text], kind: Str) -> Text {
  if model.row_totals(grid).count(total => total > 0) < 3 { return "" }
  var warnings = ""
  for at, row in grid {
    if row == model.column_totals(grid[..at] + grid[at + 1..]) {
      warnings += "The {kind} \"{names[at]}\" adds up the others, but was tested as data.\n"
    }
  }

  warnings
}

test "totals are warned of wherever they are, and a warning changes nothing else" (
  sample: Sample,
  row_at: u8?,
  column_at: u8?,
  has_numbered_answers: Bool,
  has_scale: Bool,
) with scenarios {
  columns = with_totals_row(
    model.transposed(with_totals_row(sample.grid(most_answers: 6), row_at)),
    column_at,
  )
  var counts = counts_of(model.transposed(columns))
  if has_numbered_answers { counts.answers = List.filled_by(columns.size, at => "{at}") }
  warnings = (if has_numbered_answers { header_warning } else { "" })
    + totals_warnings(counts.cells, counts.groups, "row")
    + totals_warnings(columns, counts.answers, "column")
  scale = "{counts.answers.reversed().join(",")},unused"
  survey = if has_scale { scale_of(scale).arrange(Survey { counts }) } else { Survey { counts } }
  command = if has_scale { "counts --scale {scale}" } else { "counts" }
  unwarned = report.write(survey, Level.usual(), lists_outcomes: false)
  (table, some(rest)) = unwarned.cut_text("\n\n") else panic("the report has several sections")
  with_tool(() => {
    expect run_command(command, input: csv_of(counts))
      == CommandResult { stdout: "{table}\n{warnings}\n{rest}" }
  })
}

test "raw rows are never warned of as totals" with scenarios {
  rows = "group,answer\nA,x\nB,y\nC,x\nC,y\n"
  with_tool(() => {
    run = run_command(each("rows", "rows --group answer"), input: rows)
    expect run.exit_code == 0 and not run.stdout.contains("adds up")
  })
}

test "a title doesn't make the header a respondent" with scenarios {
  csv = "Staff survey,\ngroup,answer\nA,yes\nA,yes\nA,yes\nB,no\nB,no\nB,no\n"
  with_tool(() => {
    expect run_command("rows", input: csv) == CommandResult {
      exit_code: 1,
      stderr: "exact: line 1: the group and answer columns need names\n",
    }
  })
}

test "a column that isn't the group's or the answer's needs no name" with scenarios {
  csv = ",group,answer\n1,A,yes\n2,A,yes\n3,B,no\n4,C,yes\n5,C,yes\n6,C,no\n"
  expected = """
           no  yes  Total
    A       0    2      2
    B       1    0      1
    C       1    2      3
    Total   2    4      6

    Tables with these totals:   5
    p-value:                    0.6 (exactly 3/5)
    Smallest possible p-value:  0.06667 (exactly 1/15)
    Verdict:                    not significant at 0.05
    No table with these totals could be significant at 0.05.

    A table with the smallest possible p-value:
           no  yes  Total
    A       2    0      2
    B       0    1      1
    C       0    3      3
    Total   2    4      6

    Pairs of groups, with Holm's correction for 3 comparisons:
    Pair    p-value  Corrected  At best  Verdict
    A vs B  0.3333   1          0.5      could never be significant
    A vs C  1        1          0.3      could never be significant
    B vs C  1        1          0.5      could never be significant

    """
  with_tool(() => {
    expect run_command("rows --group group --answer answer", input: csv)
      == CommandResult { stdout: expected }
  })
}

test "three groups of 24,900 with two rare answers get their report" with scenarios {
  csv = "group,no,yes\nA,24898,2\nB,24900,0\nC,24900,0\n"
  expected = """
              no  yes  Total
    A      24898    2  24900
    B      24900    0  24900
    C      24900    0  24900
    Total  74698    2  74700

    Tables with these totals:   6
    p-value:                    0.3333 (exactly 24899/74699)
    Smallest possible p-value:  0.3333 (exactly 24899/74699)
    Verdict:                    not significant at 0.05
    No table with these totals could be significant at 0.05.

    Pairs of groups, with Holm's correction for 3 comparisons:
    Pair    p-value  Corrected  At best  Verdict
    A vs B  0.5      1          1        could never be significant
    A vs C  0.5      1          1        could never be significant
    B vs C  1        1          1        could never be significant

    """
  with_tool(() => {
    expect run_command("counts", input: csv) == CommandResult { stdout: expected }
  })
}

test "ratings are tested in the order of their scale" with scenarios {
  csv = "shift,awful,fair,good,great,poor\nDay,1,4,6,4,2\nNight,4,3,2,1,5\n"
  command = "counts --scale awful,poor,fair,good,great"
  expected = """
           awful  poor  fair  good  great  Total
    Day        1     2     4     6      4     17
    Night      4     5     3     2      1     15
    Total      5     7     7     8      5     32

    Test:                       exact Kruskal-Wallis
    Tables with these totals:   1,633
    p-value:                    0.01137 (exactly 1607579/141430680)
    Smallest possible p-value:  3.712e-8 (exactly 7/188574240)
    Verdict:                    significant at 0.05

    Mean ranks:
    Day    20.35
    Night  12.13

    A table with the smallest possible p-value:
           awful  poor  fair  good  great  Total
    Day        5     7     5     0      0     17
    Night      0     0     2     8      5     15
    Total      5     7     7     8      5     32

    """
  with_tool(() => {
    expect run_command(command, input: csv) == CommandResult { stdout: expected }
  })
}

test "raw ratings show the whole scale, and a row with a blank is just left out" with scenarios {
  csv = "id,team,heard\n1,Design,always\n2,Support,sometimes\n3,Sales,rarely\n4,Sales,rarely\n"
    + "5,Support,often\n6,Design,sometimes\n7,Design,always\n8,Design,often\n9,Support,rarely\n"
    + "10,Support,rarely\n11,Sales,rarely\n12,Sales,rarely\n13,Support,sometimes\n"
    + "14,Sales,sometimes\n15,Support,often\n16,Design,always\n17,Design,always\n"
    + "18,Support,always\n19,Design,always\n20,Support,sometimes\n21,Design,sometimes\n"
    + "22,Support,sometimes\n23,Design,often\n24,Sales,\n25,Sales,often\n26,,no idea\n"
    + "27,Sales,often\n28,Sales,rarely\n29,Design,often\n30,Sales,sometimes\n"
    + "31,Sales,sometimes\n32,Sales,rarely\n"
  command = "rows --group team --answer heard --scale 'never, rarely, sometimes, often, always'"
  expected = """
             never  rarely  sometimes  often  always  Total
    Design       0       0          2      3       5     10
    Sales        0       6          3      2       0     11
    Support      0       2          4      2       1      9
    Total        0       8          9      7       6     30
    Left out 2 rows with a blank group or answer.

    Test:                       exact Kruskal-Wallis
    Tables with these totals:   22,832
    p-value:                    0.001154 (exactly 529182529/458760065400)
    Smallest possible p-value:  3.745e-11 (exactly 3/80100963800)
    Verdict:                    significant at 0.05

    Mean ranks:
    Design   22.65
    Sales     9.82
    Support  14.50

    A table with the smallest possible p-value:
             never  rarely  sometimes  often  always  Total
    Design       0       0          8      2       0     10
    Sales        0       0          0      5       6     11
    Support      0       8          1      0       0      9
    Total        0       8          9      7       6     30

    Pairs of groups, with Holm's correction for 3 comparisons:
    Pair               Higher   p-value    Corrected  At best   Verdict
    Design vs Sales    Design   0.0006011  0.001803   8.505e-6  significant
    Design vs Support  Design   0.02642    0.05285    1.191e-5  not significant
    Sales vs Support   Support  0.1892     0.1892     1.191e-5  not significant

    """
  with_tool(() => {
    expect run_command(command, input: csv) == CommandResult { stdout: expected }
  })
}

test "pairs of ratings name the higher group, and an empty group has no mean rank" with scenarios {
  csv = "site,high,mid,low\nNorth,0,1,6\nClosed,0,0,0\nSouth,1,3,1\nEast,0,1,0\nWest,3,0,0\n"
  command = "counts --scale low,mid,high"
  expected = """
            low  mid  high  Total
    North     6    1     0      7
    Closed    0    0     0      0
    South     1    3     1      5
    East      0    1     0      1
    West      0    0     3      3
    Total     7    5     4     16

    Test:                       exact Kruskal-Wallis
    Tables with these totals:   423
    p-value:                    0.002074 (exactly 427/205920)
    Smallest possible p-value:  6.938e-7 (exactly 1/1441440)
    Verdict:                    significant at 0.05

    Mean ranks:
    North   4.86
    South   9.70
    East   10.00
    West   14.50

    A table with the smallest possible p-value:
            low  mid  high  Total
    North     7    0     0      7
    Closed    0    0     0      0
    South     0    5     0      5
    East      0    0     1      1
    West      0    0     3      3
    Total     7    5     4     16

    Pairs of groups, with Holm's correction for 6 comparisons:
    Pair            Higher   p-value   Corrected  At best   Verdict
    North vs South  South    0.06313   0.3157     0.007576  not significant
    North vs East   East     0.25      0.75       0.375     could never be significant
    North vs West   West     0.008333  0.05       0.04167   significant
    South vs East   neither  1         1          0.375     could never be significant
    South vs West   West     0.125     0.5        0.07143   could never be significant
    East vs West    West     0.25      0.75       0.375     could never be significant

    """
  with_tool(() => {
    expect run_command(command, input: csv) == CommandResult { stdout: expected }
  })
}

test "the report says when no table of ratings could be significant" with scenarios {
  csv = "group,no,\"yes, a little\",\"yes, a lot\"\nA,2,1,0\nB,0,0,3\n"
  command = "counts --scale 'no,\"yes, a little\",\"yes, a lot\"'"
  expected = """
           no  yes, a little  yes, a lot  Total
    A       2              1           0      3
    B       0              0           3      3
    Total   2              1           3      6

    Test:                       exact Kruskal-Wallis
    Tables with these totals:   6
    p-value:                    0.1 (exactly 1/10)
    Smallest possible p-value:  0.1 (exactly 1/10)
    Verdict:                    not significant at 0.05
    No table with these totals could be significant at 0.05.

    Mean ranks:
    A  2.00
    B  5.00

    """
  with_tool(() => {
    expect run_command(command, input: csv) == CommandResult { stdout: expected }
  })
}

test "--possible lists the p-values of the test of ranks" with scenarios {
  csv = "group,low,mid,high\nA,1,1,0\nB,0,1,5\n"
  command = "counts --scale low,mid,high --level 10% --possible"
  expected = """
           low  mid  high  Total
    A        1    1     0      2
    B        0    1     5      6
    Total    1    2     5      8

    Test:                       exact Kruskal-Wallis
    Tables with these totals:   5
    p-value:                    0.07143 (exactly 1/14)
    Smallest possible p-value:  0.07143 (exactly 1/14)
    Verdict:                    significant at 0.1

    Mean ranks:
    A  1.75
    B  5.42

    Every possible p-value, with a slash between the groups of each example:
    p-value  Tables  Verdict          Example
    0.07143       1  significant      1 1 0 / 0 1 5  <- your p-value
    0.1071        1  not significant  0 2 0 / 1 0 5
    0.4643        1  not significant  0 0 2 / 1 2 3
    0.6429        1  not significant  1 0 1 / 0 2 4
    1             1  not significant  0 1 1 / 1 1 4
    Tables that would be significant at 0.1: 1

    """
  with_tool(() => {
    expect run_command(command, input: csv) == CommandResult { stdout: expected }
  })
}

test "a table of ratings gets the same warnings" with scenarios {
  csv = "group,1,2,3\nA,3,1,0\nB,0,1,4\nOverall,3,2,4\n"
  command = "counts --scale 3,2,1"
  expected = """
             3  2  1  Total
    A        0  1  3      4
    B        4  1  0      5
    Overall  4  2  3      9
    Total    8  4  6     18
    The first line looks like data, but was taken as the header and isn't counted.
    The row "Overall" adds up the others, but was tested as data.

    Test:                       exact Kruskal-Wallis
    Tables with these totals:   229
    p-value:                    0.03589 (exactly 1832/51051)
    Smallest possible p-value:  3.918e-6 (exactly 1/255255)
    Verdict:                    significant at 0.05

    Mean ranks:
    A        14.25
    B         5.70
    Overall   9.50

    A table with the smallest possible p-value:
             3  2  1  Total
    A        0  3  1      4
    B        0  0  5      5
    Overall  8  1  0      9
    Total    8  4  6     18

    Pairs of groups, with Holm's correction for 3 comparisons:
    Pair          Higher   p-value  Corrected  At best   Verdict
    A vs B        A        0.02381  0.07143    0.007937  not significant
    A vs Overall  A        0.1818   0.3636     0.002797  not significant
    B vs Overall  Overall  0.2098   0.3636     0.001499  not significant

    """
  with_tool(() => {
    expect run_command(command, input: csv) == CommandResult { stdout: expected }
  })
}

test "a bad scale, and an answer that isn't on it, have their exit codes" with scenarios {
  rows = "group,answer\nA,low\nA,mid\nB,high\nB,High\n"
  with_tool(() => {
    expect run_command("rows --scale low,mid,high", input: rows)
      == CommandResult { exit_code: 1, stderr: "exact: the answer \"High\" isn't on the scale\n" }
    expect run_command("counts --scale a,b,All", input: ",a,b,All\nx,1,2,3\n") == CommandResult {
      exit_code: 1,
      stderr: "exact: the column \"All\" adds up the others, so remove or rename it\n",
    }

    for scale in ["low,high,low", "low", "low,,high", `'low,"high'`] {
      run = run_command("counts --scale {scale}", input: "group,low,high\nA,3,1\nB,1,3\n")
      expect run.exit_code == 2 and run.stdout == "" and run.stderr.contains("--scale")
    }
  })
}

test "an omitted answer needs no place on the scale" with scenarios {
  csv = "shift,awful,poor,don't know,fair,good,great\nDay,1,2,1,4,6,4\nNight,4,5,3,3,2,1\n"
  command = `counts --scale awful,poor,fair,good,great --omit "don't know"`
  expected = """
           awful  poor  fair  good  great  Total
    Day        1     2     4     6      4     17
    Night      4     5     3     2      1     15
    Total      5     7     7     8      5     32
    Left out 4 answers of "don't know".

    Test:                       exact Kruskal-Wallis
    Tables with these totals:   1,633
    p-value:                    0.01137 (exactly 1607579/141430680)
    Smallest possible p-value:  3.712e-8 (exactly 7/188574240)
    Verdict:                    significant at 0.05

    Mean ranks:
    Day    20.35
    Night  12.13

    A table with the smallest possible p-value:
           awful  poor  fair  good  great  Total
    Day        5     7     5     0      0     17
    Night      0     0     2     8      5     15
    Total      5     7     7     8      5     32

    """
  with_tool(() => {
    expect run_command(command, input: csv) == CommandResult { stdout: expected }
  })
}

test "omitted raw rows are listed in the order given, under the blank ones" with scenarios {
  csv = "id,site,would stay\n1,East,no\n2,West,\"unsure, ask later\"\n3,North,yes\n4,East,no\n"
    + "5,North,yes\n6,North,yes\n7,East,\n8,West,\"unsure, ask later\"\n9,North,yes\n"
    + "10,West,no\n11,,n/a\n12,East,no\n13,North,yes\n14,West,no\n15,West,yes\n16,East,no\n"
    + "17,East,no\n18,East,no\n19,East,yes\n20,North,yes\n21,East,no\n22,North,yes\n"
    + "23,West,yes\n24,North,n/a\n25,West,yes\n26,North,yes\n27,East,\"unsure, ask later\"\n"
    + "28,North,no\n29,West,no\n"
  command = `rows --group site --answer "would stay" --omit "unsure, ask later" --omit " n/a "`
  expected = """
           no  yes  Total
    East    7    1      8
    North   1    8      9
    West    3    3      6
    Total  11   12     23
    Left out 2 rows with a blank group or answer.
    Left out 3 answers of "unsure, ask later".
    Left out 1 answer of "n/a".

    Tables with these totals:   54
    p-value:                    0.00585 (exactly 565/96577)
    Smallest possible p-value:  1.109e-5 (exactly 15/1352078)
    Verdict:                    significant at 0.05

    A table with the smallest possible p-value:
           no  yes  Total
    East    0    8      8
    North   9    0      9
    West    2    4      6
    Total  11   12     23

    Pairs of groups, with Holm's correction for 3 comparisons:
    Pair           p-value   Corrected  At best    Verdict
    East vs North  0.003373  0.01012    0.0001234  significant
    East vs West   0.2448    0.4703     0.0003996  not significant
    North vs West  0.2352    0.4703     0.0003996  not significant

    """
  with_tool(() => {
    expect run_command(command, input: csv) == CommandResult { stdout: expected }
  })
}

test "a group whose answers were all omitted is shown with zeros" with scenarios {
  csv = "team,trust\nSales,low\nSales,mid\nSupport,mid\nLegal,n/a\nSales,n/a\nDesign,high\n"
    + "Sales,low\nDesign,high\nSupport,mid\nDesign,mid\nSupport,low\nLegal,n/a\nSales,low\n"
    + "Support,high\nSales,low\nDesign,high\nDesign,high\nSales,low\n"
  command = `rows --omit n/a --scale low,mid,high`
  expected = """
             low  mid  high  Total
    Design     0    1     4      5
    Legal      0    0     0      0
    Sales      5    1     0      6
    Support    1    2     1      4
    Total      6    4     5     15
    Left out 3 answers of "n/a".

    Test:                       exact Kruskal-Wallis
    Tables with these totals:   195
    p-value:                    0.00329 (exactly 415/126126)
    Smallest possible p-value:  1.586e-6 (exactly 1/630630)
    Verdict:                    significant at 0.05

    Mean ranks:
    Design   12.10
    Sales     4.33
    Support   8.38

    A table with the smallest possible p-value:
             low  mid  high  Total
    Design     0    0     5      5
    Legal      0    0     0      0
    Sales      6    0     0      6
    Support    0    4     0      4
    Total      6    4     5     15

    Pairs of groups, with Holm's correction for 3 comparisons:
    Pair               Higher   p-value   Corrected  At best   Verdict
    Design vs Sales    Design   0.006494  0.01948    0.006494  significant
    Design vs Support  Design   0.1667    0.3238     0.009524  not significant
    Sales vs Support   Support  0.1619    0.3238     0.009524  not significant

    """
  with_tool(() => {
    expect run_command(command, input: csv) == CommandResult { stdout: expected }
  })
}

test "an omitted name that the file lacks gets its line too" with scenarios {
  csv = "group,yes,no,unsure,refused\nA,3,0,0,5\nB,0,1,1,2\n"
  command = `counts --omit Unsure --omit refused`
  expected = """
           yes  no  unsure  Total
    A        3   0       0      3
    B        0   1       1      2
    Total    3   1       1      5
    Left out 0 answers of "Unsure".
    Left out 7 answers of "refused".

    Tables with these totals:   4
    p-value:                    0.1 (exactly 1/10)
    Smallest possible p-value:  0.1 (exactly 1/10)
    Verdict:                    not significant at 0.05
    No table with these totals could be significant at 0.05.

    """
  with_tool(() => {
    expect run_command(command, input: csv) == CommandResult { stdout: expected }
  })
}

test "omitted answers come before the warnings, and can't send control characters" with scenarios {
  with_tool(() => {
    expect run_command(
      "counts --omit 'n\u{1b}[2J\na'",
      input: "x,1,\"n\u{1b}[2J\na\"\ny,1,1200\n",
    ).stdout.contains("1\nLeft out 1,200 answers of \"n\u{fffd}[2J\u{fffd}a\".\n{header_warning}\n")
    expect not run_command("counts --omit \u{1b}[2J --omit \u{1b}[2J").stderr.contains("\u{1b}")
  })
}

test "what's left after omitting is refused as any file is" with scenarios {
  rows = "group,answer\nA,low\nA,n/a\nB,high\nB,skipped\n"
  with_tool(() => {
    expect run_command("counts --omit n/a", input: "group,yes,no,n/a\nA,0,0,2\nB,0,0,3\n")
      == CommandResult { exit_code: 1, stderr: "exact: there are no answers to test\n" }
    expect run_command("rows --scale low,high --omit n/a", input: rows) == CommandResult {
      exit_code: 1,
      stderr: "exact: the answer \"skipped\" isn't on the scale\n",
    }
  })
}

test "a bad --omit is a bad command line, whatever the file holds" with scenarios {
  options =
    each("--scale low,mid,high --omit mid", "--omit n/a --omit n/a", "--omit ''", "--omit ' '")
  csv = each("group,low,mid,high\nA,3,1,0\nB,0,1,4\n", "group,yes,no,n/a\nA,3,1,1\nB,1,3,2\n", "")
  with_tool(() => {
    run = run_command("{each("counts", "rows")} {options}", input: csv)
    expect run.exit_code == 2 and run.stdout == "" and run.stderr.contains("--omit")
  })
}

fn left_out_answers(times: Int, name: Str) -> Text {
  "Left out {times} {if times == 1 { "answer" } else { "answers" }} of \"{name}\".\n"
}

// Puts these lines under the first table, in place of any about totals.
fn with_lines(run: CommandResult, lines: Str) -> CommandResult {
  (table, some(rest)) = run.stdout.cut_text("\n\n") else return run
  kept = table.lines().filter(line => not line.contains("adds up the others"))
  CommandResult { ..run, stdout: "{kept.join("\n")}\n{lines}\n{rest}" }
}

test "omitting columns is like deleting them, but never hides totals that were left in" (
  sample: Sample,
  row_at: u8?,
  column_at: u8?,
  omits: [Bool; 5],
  has_scale: Bool,
) with scenarios {
  columns = with_totals_row(
    model.transposed(with_totals_row(sample.grid(most_answers: 4), row_at)),
    column_at,
  )
  written = counts_of(model.transposed(columns))
  var names = List<Text>(), kept = List<List<Int>>(), options = "", lines = ""
  for at, name in reverse written.answers {
    if omits[at] {
      options += " --omit {name}"
      lines += left_out_answers(columns[at].sum(), name)
    } else {
      names.insert(0, name)
      kept.insert(0, columns[at])
    }
  }

  command = "counts --possible"
    + if has_scale { " --scale {(names + ["y", "z"]).join(",")}" } else { "" }
  with_tool(() => {
    run = run_command(command + options, input: csv_of(written))
    if kept.is_empty() {
      expect run == CommandResult { exit_code: 1, stderr: "exact: there are no answers to test\n" }
      return
    }

    deleted = Counts { groups: written.groups, answers: names, cells: model.transposed(kept) }
    row = totals_warnings(deleted.cells, deleted.groups, "row")
    column = totals_warnings(kept, names, "column")
    hidden = totals_warnings(columns, written.answers, "column")
    warnings = (if row == "" { totals_warnings(written.cells, written.groups, "row") } else { row })
      + if column == "" and names.any(name => hidden.contains(name)) { hidden } else { column }
    expect run == with_lines(run_command(command, input: csv_of(deleted)), lines + warnings)
  })
}

fn csv_of_rows(rows: [(Text, Text)]) -> Text {
  "group,answer\n" + rows.map(((group, answer)) => "{group},{answer}\n").join("")
}

test "omitting raw rows is like deleting them, apart from groups with nothing left" (
  picks: [(u8, u8); 14],
  has_scale: Bool,
) with scenarios {
  groups: List<Text> = ["g0", "g1", "g2", "g3", "g4", ""]
  answers: List<Text> = ["low", "mid", "high", "n/a", "dk", ""]
  rows = picks[..].map(pick => (groups[pick.0 % 6], answers[pick.1 % 6]))
  omitted = rows.filter(row => row.0 != "" and row.1 is "n/a" | "dk")
  deleted = rows.filter(row => not omitted.has(row))
  emptied =
    omitted.map(row => row.0).filter(group => deleted.all(row => row.0 != group or row.1 == ""))
  lines = answers[3..5].map(name => left_out_answers(omitted.count(row => row.1 == name), name))
  command = "rows --level 30%" + if has_scale { " --scale low,mid,high" } else { "" }
  with_tool(() => {
    run = run_command("{command} --omit n/a --omit dk", input: csv_of_rows(rows))
    var others = ""
    for line in run.stdout.lines() {
      if emptied.any(group => line.starts_with(group)) {
        expect line[2..].words().all(count => count == "0")
      } else {
        others += "{line}\n"
      }
    }

    expect run.exit_code != 0 or emptied.all(group => run.stdout.contains("\n{group} "))
    expect CommandResult { ..run, stdout: others }
      == with_lines(run_command(command, input: csv_of_rows(deleted)), lines.join(""))
  })
}

const with_total = "team,yes,no,dk,Total,pct yes\nA,5,1,1,7,71\nB,2,7,1,10,20\n"

test "a row or column called Total is refused, even if it doesn't add up" with scenarios {
  (command, csv, name) = each(
    (`counts --omit "pct yes" --omit dk`, with_total, `column "Total"`),
    ("counts --omit dk", "g,yes,no,dk,Total\nA,10,4,1,15\nB,4,11,2,17\n", `column "Total"`),
    ("counts", "team,yes,no\nA,5,1\nGrand TOTAL,7,9\nB,2,7\n", `row "Grand TOTAL"`),
  )
  with_tool(() => {
    run = run_command(command, input: csv)
    expect run.exit_code == 1 and run.stdout == ""
    expect run.stderr.contains(name) and run.stderr.contains("rename it")
  })
}

test "a column called Total can be omitted" with scenarios {
  expected = """
           yes  no  Total
    A        5   1      6
    B        2   7      9
    Total    7   8     15
    Left out 91 answers of "pct yes".
    Left out 2 answers of "dk".
    Left out 17 answers of "Total".

    Tables with these totals:   7
    p-value:                    0.04056 (exactly 29/715)
    Smallest possible p-value:  0.001399 (exactly 1/715)
    Verdict:                    significant at 0.05

    A table with the smallest possible p-value:
           yes  no  Total
    A        6   0      6
    B        1   8      9
    Total    7   8     15

    """
  with_tool(() => {
    expect run_command(`counts --omit "pct yes" --omit dk --omit Total`, input: with_total)
      == CommandResult { stdout: expected }
  })
}

test "an answer called All is tested if it doesn't add up" with scenarios {
  expected = """
           None  Some  All  Total
    A         5     1    1      7
    B         1     3    9     13
    Total     6     4   10     20

    Tables with these totals:   29
    p-value:                    0.009804 (exactly 1/102)
    Smallest possible p-value:  5.16e-5 (exactly 1/19380)
    Verdict:                    significant at 0.05

    A table with the smallest possible p-value:
           None  Some  All  Total
    A         6     1    0      7
    B         0     3   10     13
    Total     6     4   10     20

    """
  with_tool(() => {
    expect run_command("counts", input: "team,None,Some,All\nA,5,1,1\nB,1,3,9\n")
      == CommandResult { stdout: expected }
  })
}

test "--omit doesn't hide the warning that the first raw row was lost" with scenarios {
  expected = """
           no  yes  Total
    A       0    2      2
    B       3    0      3
    Total   3    2      5
    Left out 1 answer of "dk".
    The first line looks like data, but was taken as the header and isn't counted.

    Tables with these totals:   3
    p-value:                    0.1 (exactly 1/10)
    Smallest possible p-value:  0.1 (exactly 1/10)
    Verdict:                    not significant at 0.05
    No table with these totals could be significant at 0.05.

    """
  with_tool(() => {
    expect run_command("rows --omit dk", input: "X,dk\nA,yes\nB,no\nB,dk\nA,yes\nB,no\nB,no\n")
      == CommandResult { stdout: expected }
    expect run_command("rows --omit dk", input: "A,yes\nA,dk\nB,no\nB,no\nB,no\n").stdout
      .contains(header_warning)
  })
}

test "emptied groups are shown with zeros wherever they stand" with scenarios {
  csv = "team,poor,fair,good,great,n/a\nAudit,0,0,0,0,1\nDesign,0,1,2,4,0\nLegal,0,0,0,0,2\n"
    + "Press,0,0,0,0,1\nSales,3,2,1,0,1\nSupport,1,2,1,0,0\nTravel,0,0,0,0,1\n"
  expected = """
             poor  fair  good  great  Total
    Audit       0     0     0      0      0
    Design      0     1     2      4      7
    Legal       0     0     0      0      0
    Press       0     0     0      0      0
    Sales       3     2     1      0      6
    Support     1     2     1      0      4
    Travel      0     0     0      0      0
    Total       4     5     4      4     17
    Left out 6 answers of "n/a".

    Test:                       exact Kruskal-Wallis
    Tables with these totals:   1,422
    p-value:                    0.00483 (exactly 411/85085)
    Smallest possible p-value:  9.794e-7 (exactly 1/1021020)
    Verdict:                    significant at 0.05

    Mean ranks:
    Design   13.14
    Sales     5.50
    Support   7.00

    A table with the smallest possible p-value:
             poor  fair  good  great  Total
    Audit       0     0     0      0      0
    Design      0     0     3      4      7
    Legal       0     0     0      0      0
    Press       0     0     0      0      0
    Sales       0     5     1      0      6
    Support     4     0     0      0      4
    Travel      0     0     0      0      0
    Total       4     5     4      4     17

    Pairs of groups, with Holm's correction for 3 comparisons:
    Pair               Higher   p-value   Corrected  At best   Verdict
    Design vs Sales    Design   0.007576  0.02273    0.001748  significant
    Design vs Support  Design   0.03333   0.06667    0.006061  not significant
    Sales vs Support   Support  0.6667    0.6667     0.006061  not significant

    """
  with_tool(() => {
    expect run_command("counts --scale poor,fair,good,great --omit n/a", input: csv)
      == CommandResult { stdout: expected }
  })
}
