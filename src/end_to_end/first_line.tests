// The first line is always the header, and is warned of or refused if it doesn't look like one.
import server/scenarios { CommandResult, run_command }
import /src/main { with_tool }
import ./files { header_warning }

type Count = Int where 0 <= it <= 12
type Side = Int where 1 <= it <= 3

test "a table without a header doesn't lose its first group silently" with scenarios {
  csv = "Design,9,2,1\nSales,2,3,8\nSupport,4,4,3\n"
  expected = """
             9  2   1  Total
    Sales    2  3   8     13
    Support  4  4   3     11
    Total    6  7  11     24
    The first line looks like data, but was taken as the header and isn't counted.

    Tables with these totals:   53
    p-value:                    0.256 (exactly 3803/14858)
    Smallest possible p-value:  4.006e-7 (exactly 1/2496144)
    Verdict:                    not significant at 0.05

    A table with the smallest possible p-value:
             9  2   1  Total
    Sales    6  7   0     13
    Support  0  0  11     11
    Total    6  7  11     24

    """
  with_tool(() => {
    expect run_command("counts", input: csv) == CommandResult { stdout: expected }
  })
}

test "answers called 1 and 2 get no warning if the first cell is blank" with scenarios {
  csv = ",1,2\nA,4,0\nB,4,0\nC,0,0\n"
  expected = """
           1  2  Total
    A      4  0      4
    B      4  0      4
    C      0  0      0
    Total  8  0      8

    Tables with these totals:   1
    p-value:                    1 (exactly 1)
    Smallest possible p-value:  1 (exactly 1)
    Verdict:                    not significant at 0.05
    No table with these totals could be significant at 0.05.

    """
  with_tool(() => {
    expect run_command("counts", input: csv) == CommandResult { stdout: expected }
  })
}

test "a table is warned of or refused without its header, and isn't warned of with it" (
  cells: [[Count; 3]; 3],
  height: Side,
  width: Side,
  style: u8,
) with scenarios {
  separator = [",", ";", "\t", "|", " , "][style % 5]
  rows = cells[..height].map(row => row[..width].map(count => "{count}").join(separator))
  body = List.filled_by(height, at => "{at}{separator}{rows[at]}\n").join("")
  header = ["group", "yes", "2", "3"][..1 + width].join(separator) + "\n"
  with_tool(() => {
    run = run_command("counts", input: body)
    expect run.exit_code == 1 or (run.exit_code == 0 and run.stdout.contains(header_warning))
    expect not run_command("counts", input: header + body).stdout.contains(header_warning)
  })
}

test "raw rows without a header don't lose their first answer silently" with scenarios {
  with_tool(() => {
    expect run_command("rows", input: "x,yes\nx,no\ny,no\n").stdout.contains(header_warning)
    expect run_command("rows", input: "z,no\nx,yes\ny,no\n").stdout.contains(header_warning)
    expect not run_command("rows", input: "arm,said\nx,yes\ny,no\n").stdout.contains(header_warning)
    expect run_command("rows --scale no,yes", input: "x,yes\nx,no\ny,no\n").stdout
      .contains(header_warning)
  })
}

test "--omit doesn't hide the warning that the first raw row was lost" with scenarios {
  expected = """
           no  yes  Total
    A       0    2      2
    B       3    0      3
    Total   3    2      5
    Left out 1 answer of "dk".
    The first line looks like data, but was taken as the header and isn't counted.

    Tables with these totals:   3
    p-value:                    0.1 (exactly 1/10)
    Smallest possible p-value:  0.1 (exactly 1/10)
    Verdict:                    not significant at 0.05
    No table with these totals could be significant at 0.05.

    """
  with_tool(() => {
    expect run_command("rows --omit dk", input: "X,dk\nA,yes\nB,no\nB,dk\nA,yes\nB,no\nB,no\n")
      == CommandResult { stdout: expected }
    expect run_command("rows --omit dk", input: "A,yes\nA,dk\nB,no\nB,no\nB,no\n").stdout
      .contains(header_warning)
  })
}

test "a title doesn't make the header a respondent" with scenarios {
  csv = "Staff survey,\ngroup,answer\nA,yes\nA,yes\nA,yes\nB,no\nB,no\nB,no\n"
  with_tool(() => {
    expect run_command("rows", input: csv) == CommandResult {
      exit_code: 1,
      stderr: "exact: line 1: the group and answer columns need names\n",
    }
  })
}

test "a column that isn't the group's or the answer's needs no name" with scenarios {
  csv = ",group,answer\n1,A,yes\n2,A,yes\n3,B,no\n4,C,yes\n5,C,yes\n6,C,no\n"
  expected = """
           no  yes  Total
    A       0    2      2
    B       1    0      1
    C       1    2      3
    Total   2    4      6

    Tables with these totals:   5
    p-value:                    0.6 (exactly 3/5)
    Smallest possible p-value:  0.06667 (exactly 1/15)
    Verdict:                    not significant at 0.05
    No table with these totals could be significant at 0.05.

    A table with the smallest possible p-value:
           no  yes  Total
    A       2    0      2
    B       0    1      1
    C       0    3      3
    Total   2    4      6

    Pairs of groups, with Holm's correction for 3 comparisons:
    Pair    p-value  Corrected  At best  Verdict
    A vs B  0.3333   1          0.5      could never be significant
    A vs C  1        1          0.3      could never be significant
    B vs C  1        1          0.5      could never be significant

    """
  with_tool(() => {
    expect run_command("rows --group group --answer answer", input: csv)
      == CommandResult { stdout: expected }
  })
}
