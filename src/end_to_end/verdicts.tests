// The overall test: its verdict, its example and the list of possible p-values.
import server/scenarios { CommandResult, run_command }
import /src/main { with_tool }

test "the level decides the verdict" with scenarios {
  with_tool(() => {
    table = ",a,b\nx,5,1\ny,0,5\n"  // Its p-value is 1/66.
    expect run_command("counts --level 2%", input: table).stdout.contains("  significant at 0.02")
    expect run_command("-l 0.01 counts", input: table).stdout.contains("not significant at 0.01")
  })
}

test "a p-value just above the level gets the digits that show it" with scenarios {
  csv = "poured,milk,tea\nmilk first,4,0\ntea first,0,4\n"
  expected = """
                milk  tea  Total
    milk first     4    0      4
    tea first      0    4      4
    Total          4    4      8

    Tables with these totals:   5
    p-value:                    0.028571 (exactly 1/35)
    Smallest possible p-value:  0.028571 (exactly 1/35)
    Verdict:                    not significant at 0.02857
    No table with these totals could be significant at 0.02857.

    """
  with_tool(() => {
    expect run_command("counts --level 0.02857", input: csv) == CommandResult { stdout: expected }
  })
}

test "the report says when no table could be significant" with scenarios {
  with_tool(() => {
    expect run_command("counts tea.csv -l 0.028").stdout.ends_with(
      "not significant at 0.028\nNo table with these totals could be significant at 0.028.\n"
    )
    expect run_command("counts", input: ",a,b\nx,3,1\n").stdout.contains("No table with these")
  })
}

test "a result that could have been significant comes with a table that shows how" with scenarios {
  expected = """
           a  b  Total
    x      3  1      4
    y      1  3      4
    Total  4  4      8

    Tables with these totals:   5
    p-value:                    0.4857 (exactly 17/35)
    Smallest possible p-value:  0.02857 (exactly 1/35)
    Verdict:                    not significant at 0.05

    A table with the smallest possible p-value:
           a  b  Total
    x      0  4      4
    y      4  0      4
    Total  4  4      8

    """
  with_tool(() => {
    expect run_command("counts", input: ",a,b\nx,3,1\ny,1,3\n")
      == CommandResult { stdout: expected }
  })
}

test "--possible lists every result that the totals allow" with scenarios {
  expected = """
    Every possible p-value, with a slash between the groups of each example:
    p-value  Tables  Verdict          Example
    0.02857       2  significant      0 4 / 4 0  <- your p-value
    0.4857        2  not significant  1 3 / 3 1
    1             1  not significant  2 2 / 2 2
    Tables that would be significant at 0.05: 2

    """
  with_tool(() => {
    expect run_command("counts tea.csv --possible").stdout
      == run_command("counts tea.csv").stdout + "\n" + expected
  })
}
