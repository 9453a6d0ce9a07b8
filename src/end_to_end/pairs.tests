// The comparisons of pairs of groups, and which of them could ever be significant.
import server/scenarios { CommandResult, run_command }
import /src/main { with_tool }

// Runs the command, and returns the table of pairs that ends its report.
fn pairs_reported(command: Str, input: Str) -> Text {
  report = run_command(command, input: input).stdout
  report.cut_text(" comparisons:\n").1 else panic("the report has pairs")
}

test "three groups are followed up in pairs" with scenarios {
  expected = """
    Pairs of groups, with Holm's correction for 3 comparisons:
    Pair    p-value   Corrected  At best   Verdict
    x vs y  0.002165  0.006494   0.006494  significant
    x vs z  0.25      0.5        0.07143   could never be significant
    y vs z  0.25      0.5        0.07143   could never be significant

    """
  with_tool(() => {
    expect run_command("counts", input: ",a,b\nx,6,0\ny,0,6\nz,1,1\n").stdout.ends_with(expected)
    expect run_command("counts", input: ",a,b\nx,3,3\ny,3,3\nz,3,3\n").stdout
      .ends_with("y vs z  1        1          0.006494  not significant\n")
  })
}

test "a pair isn't called hopeless when the report's own example makes it significant"
    with scenarios {
  observed = """
           yes  no  Total
    A        3   1      4
    B        2   3      5
    C        2   1      3
    Total    7   5     12

    Tables with these totals:   17
    p-value:                    0.7727 (exactly 17/22)
    Smallest possible p-value:  0.001263 (exactly 1/792)
    Verdict:                    not significant at 0.05

    A table with the smallest possible p-value:
           yes  no  Total
    A        4   0      4
    B        0   5      5
    C        3   0      3
    Total    7   5     12

    Pairs of groups, with Holm's correction for 3 comparisons:
    Pair    p-value  Corrected  At best  Verdict
    A vs B  0.5238   1          0.02381  not significant
    A vs C  1        1          0.03571  not significant
    B vs C  1        1          0.03571  not significant

    """
  example = """
           yes  no  Total
    A        4   0      4
    B        0   5      5
    C        3   0      3
    Total    7   5     12

    Tables with these totals:   17
    p-value:                    0.001263 (exactly 1/792)
    Smallest possible p-value:  0.001263 (exactly 1/792)
    Verdict:                    significant at 0.05

    Pairs of groups, with Holm's correction for 3 comparisons:
    Pair    p-value   Corrected  At best  Verdict
    A vs B  0.007937  0.02381    0.02381  significant
    A vs C  1         1          0.03571  not significant
    B vs C  0.01786   0.03571    0.03571  significant

    """
  with_tool(() => {
    expect run_command("counts", input: "group,yes,no\nA,3,1\nB,2,3\nC,2,1\n")
      == CommandResult { stdout: observed }
    expect run_command("counts", input: "group,yes,no\nA,4,0\nB,0,5\nC,3,0\n")
      == CommandResult { stdout: example }
  })
}

test "a small group can be within reach through answers that it didn't give" with scenarios {
  csv = "group,agree,neutral,disagree\n" + "Design,9,2,1\nSales,2,3,8\nSupport,5,4,3\nLegal,1,1,0\n"
  expected = """
    Pair               p-value   Corrected  At best   Verdict
    Design vs Sales    0.005558  0.03335    1.154e-6  significant
    Design vs Support  0.3178    1          2.958e-6  not significant
    Design vs Legal    0.5055    1          0.02857   not significant
    Sales vs Support   0.2003    1          1.154e-6  not significant
    Sales vs Legal     0.2       1          0.02857   not significant
    Support vs Legal   1         1          0.02857   not significant

    """
  with_tool(() => { expect pairs_reported("counts", csv) == expected })
}

test "a group of one is out of reach, and an empty one isn't compared" with scenarios {
  csv = "group,yes,no\nday,6,2\nnight,2,6\nclosed,0,0\nrelief,1,0\n"
  expected = """
    Pair             p-value  Corrected  At best    Verdict
    day vs night     0.1319   0.3958     0.0004662  not significant
    day vs relief    1        1          0.2222     could never be significant
    night vs relief  0.3333   0.6667     0.2222     could never be significant

    """
  with_tool(() => { expect pairs_reported("counts", csv) == expected })
}

test "a rare answer puts every pair out of reach" with scenarios {
  csv = "group,yes,no\neast,9,1\nnorth,10,0\nwest,9,1\n"
  expected = """
    Pair           p-value  Corrected  At best  Verdict
    east vs north  1        1          1        could never be significant
    east vs west   1        1          1        could never be significant
    north vs west  1        1          1        could never be significant

    """
  with_tool(() => { expect pairs_reported("counts", csv) == expected })
}

test "a pair whose best is exactly the level is within reach" with scenarios {
  csv = "group,x,y,z\nA,1,1,1\nB,1,1,1\nC,1,1,1\n"
  expected = """
    Pair    p-value  Corrected  At best  Verdict
    A vs B  1        1          0.3      not significant
    A vs C  1        1          0.3      not significant
    B vs C  1        1          0.3      not significant

    """
  with_tool(() => { expect pairs_reported("counts --level 0.3", csv) == expected })
}

test "the level decides which pairs of raw rows are out of reach" with scenarios {
  csv = "group,answer\n"
    + "C,no\nB,no\nA,yes\nB,yes\nC,yes\nA,no\nB,no\nA,yes\nC,yes\nB,yes\nA,yes\nB,no\n"
  expected = """
    Pair    p-value  Corrected  At best  Verdict
    A vs B  0.5238   1          0.02381  not significant
    A vs C  1        1          0.03571  could never be significant
    B vs C  1        1          0.03571  could never be significant

    """
  with_tool(() => { expect pairs_reported("rows --level 0.03", csv) == expected })
}
