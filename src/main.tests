// These tests run the real main on a simulated machine, and are about its input, output and exit
// codes. end_to_end/ has a file of such tests for each of the other subjects.
import server/scenarios { CommandResult, run_command, write_file }

const tea = "poured,said milk,said tea\nmilk first,4,0\ntea first,0,4\n"

pub fn with_tool(scene: fn()) {
  scenarios.run(main, autostart: false, files: [("tea.csv", tea)], scene)
}

test "a table of counts is reported, from a file or from standard input" with scenarios {
  expected = """
                said milk  said tea  Total
    milk first          4         0      4
    tea first           0         4      4
    Total               4         4      8

    Tables with these totals:   5
    p-value:                    0.02857 (exactly 1/35)
    Smallest possible p-value:  0.02857 (exactly 1/35)
    Verdict:                    significant at 0.05

    """
  with_tool(() => {
    expect run_command("counts tea.csv") == CommandResult { stdout: expected }
    expect run_command("counts", input: tea) == CommandResult { stdout: expected }
    expect run_command("counts -", input: tea) == CommandResult { stdout: expected }
  })
}

test "raw rows get the same report as their counts" with scenarios {
  rows = "id,said,poured\n" + "1,said tea,tea first\n2,said milk,milk first\n".repeat(4)
  command = "rows --group poured --answer said"
  with_tool(() => {
    expect run_command(command, input: rows) == run_command("counts tea.csv")
    expect run_command(command, input: rows + "9,,tea first\n").stdout
      .contains("8\nLeft out 1 row with a blank group or answer.\n")
  })
}

test "the groups of raw rows are sorted, with whole numbers first" with scenarios {
  csv = "id,said\n10,yes\n9,no\n2,yes\nguest,unsure\n"
  expected = """
           no  unsure  yes  Total
    2       0       0    1      1
    9       1       0    0      1
    10      0       0    1      1
    guest   0       1    0      1
    Total   1       1    2      4

    Tables with these totals:   12
    p-value:                    1 (exactly 1)
    Smallest possible p-value:  1 (exactly 1)
    Verdict:                    not significant at 0.05
    No table with these totals could be significant at 0.05.

    Pairs of groups, with Holm's correction for 6 comparisons:
    Pair         p-value  Corrected  At best  Verdict
    2 vs 9       1        1          1        could never be significant
    2 vs 10      1        1          1        could never be significant
    2 vs guest   1        1          1        could never be significant
    9 vs 10      1        1          1        could never be significant
    9 vs guest   1        1          1        could never be significant
    10 vs guest  1        1          1        could never be significant

    """
  with_tool(() => {
    expect run_command("rows", input: csv) == CommandResult { stdout: expected }
  })
}

test "a spreadsheet's export is read, with its byte order mark, quotes and blank line"
    with scenarios {
  csv = "\u{feff}coach;\"yes, often\";no\r\nZoë; 6 ;1\r\n;;\r\nMax;2;4\r\n"
  expected = """
           yes, often  no  Total
    Zoë             6   1      7
    Max             2   4      6
    Total           8   5     13

    Tables with these totals:   6
    p-value:                    0.1026 (exactly 4/39)
    Smallest possible p-value:  0.004662 (exactly 2/429)
    Verdict:                    not significant at 0.05

    A table with the smallest possible p-value:
           yes, often  no  Total
    Zoë             7   0      7
    Max             1   5      6
    Total           8   5     13

    """
  with_tool(() => {
    write_file("export.csv", csv)
    expect run_command("counts export.csv") == CommandResult { stdout: expected }
  })
}

test "each kind of mistake has its message and exit code" with scenarios {
  with_tool(() => {
    expect run_command("counts", input: ",a\nx,1,2") == CommandResult {
      exit_code: 1,
      stderr: "exact: line 2: found 3 cells, but the header has 2\n",
    }

    write_file("latin1.csv", [0x2c, 0xe9])
    expect run_command("counts latin1.csv")
      == CommandResult { exit_code: 1, stderr: "exact: the input isn't UTF-8 text\n" }
    expect run_command("counts x")
      == CommandResult { exit_code: 2, stderr: "exact: \"x\": no such file or folder\n" }
    bad_level = run_command("counts tea.csv --level 5")
    expect bad_level.exit_code == 2
    expect bad_level.stderr.contains("must be above 0 and below 1, such as 0.05 or 5%")
  })
}

test "a file that two separators would split is refused" with scenarios {
  with_tool(() => {
    run = run_command("rows", input: "region;site,said\nnorth;a,yes\nsouth;b,no\n")
    expect run.exit_code == 1 and run.stdout == "" and run.stderr.contains("separated")
  })
}

test "a file that's missing is named" with scenarios {
  with_tool(() => {
    expect run_command("counts missing.csv")
      == CommandResult { exit_code: 2, stderr: "exact: \"missing.csv\": no such file or folder\n" }
  })
}

test "a name can't send control characters to the terminal" with scenarios {
  with_tool(() => {
    expect not run_command("counts", input: ",a,b\nx\u{1b}[2J,1,2\n").stdout.contains("\u{1b}")
    expect not run_command("counts", input: ",a,b\nx,\u{1b}[2J,2\n").stderr.contains("\u{1b}")
    expect run_command("counts", input: ",a,b,\"n\u{1b}[2J\nx\"\ny,1,2,3\n").stdout
      .contains("The column \"n\u{fffd}[2J\u{fffd}x\" adds up")
  })
}
