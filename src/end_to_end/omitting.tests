// Leaving answers out with `--omit`.
import server/scenarios { CommandResult, run_command }
import /src/common/counts { Counts }
import /src/main { with_tool }
import /src/testing/helpers { counts_of }
import /src/testing/model { Sample }
import ./files { csv_of, header_warning, totals_warnings, with_totals_row }

fn left_out_answers(times: Int, name: Str) -> Text {
  "Left out {times} {if times == 1 { "answer" } else { "answers" }} of \"{name}\".\n"
}

// Puts these lines under the first table, in place of any about totals.
fn with_lines(run: CommandResult, lines: Str) -> CommandResult {
  (table, some(rest)) = run.stdout.cut_text("\n\n") else return run
  kept = table.lines().filter(line => not line.contains("adds up the others"))
  CommandResult { ..run, stdout: "{kept.join("\n")}\n{lines}\n{rest}" }
}

fn csv_of_rows(rows: [(Text, Text)]) -> Text {
  "group,answer\n" + rows.map(((group, answer)) => "{group},{answer}\n").join("")
}

test "an omitted answer needs no place on the scale" with scenarios {
  csv = "shift,awful,poor,don't know,fair,good,great\nDay,1,2,1,4,6,4\nNight,4,5,3,3,2,1\n"
  command = `counts --scale awful,poor,fair,good,great --omit "don't know"`
  expected = """
           awful  poor  fair  good  great  Total
    Day        1     2     4     6      4     17
    Night      4     5     3     2      1     15
    Total      5     7     7     8      5     32
    Left out 4 answers of "don't know".

    Test:                       exact Kruskal-Wallis
    Tables with these totals:   1,633
    p-value:                    0.01137 (exactly 1607579/141430680)
    Smallest possible p-value:  3.712e-8 (exactly 7/188574240)
    Verdict:                    significant at 0.05

    Mean ranks:
    Day    20.35
    Night  12.13

    A table with the smallest possible p-value:
           awful  poor  fair  good  great  Total
    Day        5     7     5     0      0     17
    Night      0     0     2     8      5     15
    Total      5     7     7     8      5     32

    """
  with_tool(() => {
    expect run_command(command, input: csv) == CommandResult { stdout: expected }
  })
}

test "omitted raw rows are listed in the order given, under the blank ones" with scenarios {
  csv = "id,site,would stay\n1,East,no\n2,West,\"unsure, ask later\"\n3,North,yes\n4,East,no\n"
    + "5,North,yes\n6,North,yes\n7,East,\n8,West,\"unsure, ask later\"\n9,North,yes\n"
    + "10,West,no\n11,,n/a\n12,East,no\n13,North,yes\n14,West,no\n15,West,yes\n16,East,no\n"
    + "17,East,no\n18,East,no\n19,East,yes\n20,North,yes\n21,East,no\n22,North,yes\n"
    + "23,West,yes\n24,North,n/a\n25,West,yes\n26,North,yes\n27,East,\"unsure, ask later\"\n"
    + "28,North,no\n29,West,no\n"
  command = `rows --group site --answer "would stay" --omit "unsure, ask later" --omit " n/a "`
  expected = """
           no  yes  Total
    East    7    1      8
    North   1    8      9
    West    3    3      6
    Total  11   12     23
    Left out 2 rows with a blank group or answer.
    Left out 3 answers of "unsure, ask later".
    Left out 1 answer of "n/a".

    Tables with these totals:   54
    p-value:                    0.00585 (exactly 565/96577)
    Smallest possible p-value:  1.109e-5 (exactly 15/1352078)
    Verdict:                    significant at 0.05

    A table with the smallest possible p-value:
           no  yes  Total
    East    0    8      8
    North   9    0      9
    West    2    4      6
    Total  11   12     23

    Pairs of groups, with Holm's correction for 3 comparisons:
    Pair           p-value   Corrected  At best    Verdict
    East vs North  0.003373  0.01012    0.0001234  significant
    East vs West   0.2448    0.4703     0.0003996  not significant
    North vs West  0.2352    0.4703     0.0003996  not significant

    """
  with_tool(() => {
    expect run_command(command, input: csv) == CommandResult { stdout: expected }
  })
}

test "an omitted name that the file lacks gets its line too" with scenarios {
  csv = "group,yes,no,unsure,refused\nA,3,0,0,5\nB,0,1,1,2\n"
  command = `counts --omit Unsure --omit refused`
  expected = """
           yes  no  unsure  Total
    A        3   0       0      3
    B        0   1       1      2
    Total    3   1       1      5
    Left out 0 answers of "Unsure".
    Left out 7 answers of "refused".

    Tables with these totals:   4
    p-value:                    0.1 (exactly 1/10)
    Smallest possible p-value:  0.1 (exactly 1/10)
    Verdict:                    not significant at 0.05
    No table with these totals could be significant at 0.05.

    """
  with_tool(() => {
    expect run_command(command, input: csv) == CommandResult { stdout: expected }
  })
}

test "omitted answers come before the warnings, and can't send control characters" with scenarios {
  with_tool(() => {
    expect run_command(
      "counts --omit 'n\u{1b}[2J\na'",
      input: "x,1,\"n\u{1b}[2J\na\"\ny,1,1200\n",
    ).stdout.contains("1\nLeft out 1,200 answers of \"n\u{fffd}[2J\u{fffd}a\".\n{header_warning}\n")
    expect not run_command("counts --omit \u{1b}[2J --omit \u{1b}[2J").stderr.contains("\u{1b}")
  })
}

test "what's left after omitting is refused as any file is" with scenarios {
  rows = "group,answer\nA,low\nA,n/a\nB,high\nB,skipped\n"
  with_tool(() => {
    expect run_command("counts --omit n/a", input: "group,yes,no,n/a\nA,0,0,2\nB,0,0,3\n")
      == CommandResult { exit_code: 1, stderr: "exact: there are no answers to test\n" }
    expect run_command("rows --scale low,high --omit n/a", input: rows) == CommandResult {
      exit_code: 1,
      stderr: "exact: the answer \"skipped\" isn't on the scale\n",
    }
  })
}

test "a bad --omit is a bad command line, whatever the file holds" with scenarios {
  options =
    each("--scale low,mid,high --omit mid", "--omit n/a --omit n/a", "--omit ''", "--omit ' '")
  csv = each("group,low,mid,high\nA,3,1,0\nB,0,1,4\n", "group,yes,no,n/a\nA,3,1,1\nB,1,3,2\n", "")
  with_tool(() => {
    run = run_command("{each("counts", "rows")} {options}", input: csv)
    expect run.exit_code == 2 and run.stdout == "" and run.stderr.contains("--omit")
  })
}

test "omitting columns is like deleting them, but never hides totals that were left in" (
  sample: Sample,
  row_at: u8?,
  column_at: u8?,
  omits: [Bool; 5],
  has_scale: Bool,
) with scenarios {
  columns = with_totals_row(
    model.transposed(with_totals_row(sample.grid(most_answers: 4), row_at)),
    column_at,
  )
  written = counts_of(model.transposed(columns))
  var names = List<Text>(), kept = List<List<Int>>(), options = "", lines = ""
  for at, name in reverse written.answers {
    if omits[at] {
      options += " --omit {name}"
      lines += left_out_answers(columns[at].sum(), name)
    } else {
      names.insert(0, name)
      kept.insert(0, columns[at])
    }
  }

  command = "counts --possible"
    + if has_scale { " --scale {(names + ["y", "z"]).join(",")}" } else { "" }
  with_tool(() => {
    run = run_command(command + options, input: csv_of(written))
    if kept.is_empty() {
      expect run == CommandResult { exit_code: 1, stderr: "exact: there are no answers to test\n" }
      return
    }

    deleted = Counts { groups: written.groups, answers: names, cells: model.transposed(kept) }
    row = totals_warnings(deleted.cells, deleted.groups, "row")
    column = totals_warnings(kept, names, "column")
    hidden = totals_warnings(columns, written.answers, "column")
    warnings = (if row == "" { totals_warnings(written.cells, written.groups, "row") } else { row })
      + if column == "" and names.any(name => hidden.contains(name)) { hidden } else { column }
    expect run == with_lines(run_command(command, input: csv_of(deleted)), lines + warnings)
  })
}

test "omitting raw rows is like deleting them, apart from groups with nothing left" (
  picks: [(u8, u8); 14],
  has_scale: Bool,
) with scenarios {
  groups: List<Text> = ["g0", "g1", "g2", "g3", "g4", ""]
  answers: List<Text> = ["low", "mid", "high", "n/a", "dk", ""]
  rows = picks[..].map(pick => (groups[pick.0 % 6], answers[pick.1 % 6]))
  omitted = rows.filter(row => row.0 != "" and row.1 is "n/a" | "dk")
  deleted = rows.filter(row => not omitted.has(row))
  emptied =
    omitted.map(row => row.0).filter(group => deleted.all(row => row.0 != group or row.1 == ""))
  lines = answers[3..5].map(name => left_out_answers(omitted.count(row => row.1 == name), name))
  command = "rows --level 30%" + if has_scale { " --scale low,mid,high" } else { "" }
  with_tool(() => {
    run = run_command("{command} --omit n/a --omit dk", input: csv_of_rows(rows))
    var others = ""
    for line in run.stdout.lines() {
      if emptied.any(group => line.starts_with(group)) {
        expect line[2..].words().all(count => count == "0")
      } else {
        others += "{line}\n"
      }
    }

    expect run.exit_code != 0 or emptied.all(group => run.stdout.contains("\n{group} "))
    expect CommandResult { ..run, stdout: others }
      == with_lines(run_command(command, input: csv_of_rows(deleted)), lines.join(""))
  })
}
