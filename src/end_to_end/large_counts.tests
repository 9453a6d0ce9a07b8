// Large groups get their report if their totals allow few tables.
import server/scenarios { CommandResult, run_command }
import /src/main { with_tool }

test "a count that's accepted gets a report, however large it is" with scenarios {
  with_tool(() => {
    run = run_command("counts", input: ",a,b\nx,100000000000000000,100000000000000000\ny,1,0\n")
    expect run.exit_code == 0
    expect run.stdout.contains("(exactly 100000000000000000/200000000000000001)")
  })
}

test "three groups of 24,900 with two rare answers get their report" with scenarios {
  csv = "group,no,yes\nA,24898,2\nB,24900,0\nC,24900,0\n"
  expected = """
              no  yes  Total
    A      24898    2  24900
    B      24900    0  24900
    C      24900    0  24900
    Total  74698    2  74700

    Tables with these totals:   6
    p-value:                    0.3333 (exactly 24899/74699)
    Smallest possible p-value:  0.3333 (exactly 24899/74699)
    Verdict:                    not significant at 0.05
    No table with these totals could be significant at 0.05.

    Pairs of groups, with Holm's correction for 3 comparisons:
    Pair    p-value  Corrected  At best  Verdict
    A vs B  0.5      1          1        could never be significant
    A vs C  0.5      1          1        could never be significant
    B vs C  1        1          1        could never be significant

    """
  with_tool(() => {
    expect run_command("counts", input: csv) == CommandResult { stdout: expected }
  })
}
