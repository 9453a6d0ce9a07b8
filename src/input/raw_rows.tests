import unicode
import /src/common/counts { Counts }
import /src/testing/helpers { omitting }
import ./omission { Omission }
import ./table_of_counts { read_table }

pub fn rows_problem(text: Str, columns: Columns = Columns {}) -> Text {
  _ = read_rows(text, columns) catch e { return e.message }
  "none"
}

table Name | cell: Str {
  a        | "a"
  spaced_a | " a "
  b        | "b"
  blank    | ""
}

test "each raw row is counted once, or reported as left out" (rows: List<(Name, Name)>) {
  text =
    "group,answer\na,b\n" + rows.map(((group, answer)) => "{group.cell},{answer.cell}\n").join("")
  all_rows = rows + [(Name.a, Name.b)]
  survey = read_rows(text, Columns {})
  expect survey.left_out == rows.count(row => row.0 == :blank or row.1 == :blank)
  expect survey.counts.total() + survey.left_out == all_rows.size
  for g, group in survey.counts.groups {
    for a, answer in survey.counts.answers {
      expect survey.counts.cells[g][a]
        == all_rows.count(row => row.0.cell.trim() == group and row.1.cell.trim() == answer)
    }
  }
}

fn quoted(cell: Str) -> Text { `"` + cell.replace(`"`, `""`) + `"` }

test "raw rows are counted right whatever their names hold" (
  names: [Text; 3],
  picks: List<(u8, u8)>,
  has_crlf: Bool,
) {
  rows = picks.map(pick => (names[pick.0 % 3], names[pick.1 % 3])) + [("a", "b")]
  lines = rows.map(row => "{quoted(row.1)},\"a note,\nof two lines\",{quoted(row.0)}")
  text = (["said,note,team"] + lines).join(if has_crlf { "\r\n" } else { "\n" })
  read = read_rows(text, Columns { group: "team", answer: "said" })
  trimmed = rows.map(row => (copy unicode.trim(row.0), copy unicode.trim(row.1)))
  expect read.left_out == trimmed.count(row => row.0 == "" or row.1 == "")
  expect read.counts.total() + read.left_out == rows.size
  for g, group in read.counts.groups {
    for a, answer in read.counts.answers {
      expect read.counts.cells[g][a] == trimmed.count(row => row.0 == group and row.1 == answer)
    }
  }
}

test "names from raw rows are sorted, with numbers by size" {
  counts = read_rows("g,score\nb,10\na,unsure\nb,9\nb,-1", Columns {}).counts
  expect counts.groups == ["a", "b"]
  expect counts.answers == ["-1", "9", "10", "unsure"]
}

test "columns are chosen by name" {
  expected = Counts { groups: ["x"], answers: ["yes"], cells: [[1]] }
  expect read_rows("id,vote,team\n1,yes,x", Columns { group: "team", answer: "vote" }).counts
    == expected
  expect read_rows("vote,team\nyes,x", Columns { group: "team" }).counts == expected
  expect read_rows("vote,team\nyes,x", Columns { answer: "vote" }).counts == expected
}

test "omitted raw rows keep their group, and one with no group only counts as blank" {
  text = "team,said\nx,yes\ny, n/a \n,n/a\nx,n/a\nz,\nn/a,yes"
  expect read_rows(text, Columns {}, omitting(["n/a"])) == Survey {
    counts: Counts { groups: ["n/a", "x", "y"], answers: ["yes"], cells: [[1], [1], [0]] },
    left_out: 2,
    omissions: [Omission { answer: "n/a", times: 2 }],
  }
}

test "raw rows that can't be tested are refused with the reason" {
  expect rows_problem("a,b\nx,") == "there are no answers to test"
  expect rows_problem("team,\nx,\ny,no") == "line 1: the group and answer columns need names"
  expect rows_problem("a\nx") == "line 1: expected a group column and an answer column"
  expect rows_problem("a,b,c\n1,2,3", Columns { group: "a" })
    == `choose two columns with --group and --answer, from "a", "b", "c"`
  expect rows_problem("a,b\n1,2", Columns { group: "c" })
    == `line 1: there's no column "c" among "a", "b"`
  expect rows_problem("a,a\n1,2", Columns { group: "a" }) == `line 1: the column "a" appears twice`
  expect rows_problem("a,b\n1,2", Columns { group: "a", answer: "a" })
    == "--group and --answer are one column"
}

test "raw rows are refused exactly when a column that's counted has no name" {
  width = each(2, 3)
  (blank_at, group_at, answer_at) = (each(0..width), each(0..width), each(0..width))
  if group_at == answer_at { return }
  names: List<Text> = List.filled_by(width, at => if at == blank_at { "" } else { "c{at}" })
  var columns = Columns { group: names[group_at], answer: names[answer_at] }
  if width == 2 {
    columns = Columns { group: each(columns.group, none), answer: each(columns.answer, none) }
  }

  line = each(1, 3)
  text =
    "\n".repeat(line - 1) + names.join(each(",", " , ")) + "\n" + ["x", "y", "z"][..width].join(",")
  expect rows_problem(text, columns)
    == if blank_at == group_at or blank_at == answer_at {
      "line {line}: the group and answer columns need names"
    } else {
      "none"
    }
}

test "a header under a spreadsheet's blank line isn't counted as a respondent" {
  expect rows_problem(",\ngroup,answer\nx,yes\ny,no") == "line 1: the header is blank"
}

test "a first line looks like data even if it only recurs in a row that's left out" {
  text = each("x,maybe\nx,\ny,no", "x,maybe\n,maybe\ny,no")
  expect read_rows(text, Columns {}).header_looks_like_data
  expect not read_rows("team,said\nx,\ny,no", Columns {}).header_looks_like_data
}

test "omitted raw rows can show that the header is missing, but aren't answers to test" {
  omitted = omitting(["n/a"])
  expect read_rows("x,n/a\nx,n/a\ny,no", Columns {}, omitted).header_looks_like_data
  expect read_rows("x,n/a\nx,no\ny,n/a", Columns {}, omitted).header_looks_like_data
  expect read_rows("team,said\nx,n/a", Columns {}, omitted) fails BadInput {
    message: "there are no answers to test",
  }
}

test "omitting never hides the warning about the first line, and never adds it to raw rows" (
  first: (u8, u8),
  later: [(u8, u8); 3],
  omits: [Bool; 3],
) {
  names: List<Text> = ["1", "2", "dk", ""]
  lines = later[..].map(pick => "{names[pick.0 % 3]},{names[pick.1 % 4]}\n")
  omitted = omitting([0, 1, 2].filter(at => omits[at]).map(at => names[at]))
  rows = "{names[first.0 % 3]},{names[first.1 % 3]}\n{lines.join("")}z,kept\n"
  expect read_rows(rows, Columns {}, omitted).header_looks_like_data
    == read_rows(rows, Columns {}).header_looks_like_data

  table = "x,{names[first.1 % 3]},7\ny,1,1\n"
  if read_table(table).header_looks_like_data {
    expect read_table(table, omitted).header_looks_like_data
  }
}
