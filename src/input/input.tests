import /src/testing/helpers { omitting }
import ./omission { Omission }

fn table_problem(text: Str, omitted: Omitted = Omitted.nothing()) -> Text {
  _ = read_table(text, omitted) catch e { return e.message }
  "none"
}

test "a table is read with any usual separator" {
  text = "arm,yes,no\ndrug, 3 ,1\n,,\n\nplacebo,0,4".replace(",", each(",", ";", "\t"))
  expect read_table(text).counts
    == Counts { groups: ["drug", "placebo"], answers: ["yes", "no"], cells: [[3, 1], [0, 4]] }
}

test "a spreadsheet's export is read" {
  expect read_table("\u{feff},\"yes, often\",no\r\nZoë,1,2\r\n").counts
    == Counts { groups: ["Zoë"], answers: ["yes, often", "no"], cells: [[1, 2]] }
}

test "a table that can't be tested is refused with the reason" {
  expect table_problem("") == "the input is empty"
  expect table_problem(",a,b") == "there are no answers to test"
  expect table_problem(",a,b\nx,0,0") == "there are no answers to test"
  expect table_problem("x\n1")
    == "line 1: expected a column of groups, and then a column for each answer"
  expect table_problem(",a,b\nx,1,2\n\ny,1") == "line 4: found 2 cells, but the header has 3"
  expect table_problem(",a,a\nx,1,2") == `line 1: the answer "a" appears twice`
  expect table_problem(",a,b\nx,1,2\nx,1,2") == `line 3: the group "x" appears twice`
  expect table_problem(",a,b\n,1,2") == "line 2: every group needs a name"
  expect table_problem(",a,b\nx,1,") == "line 2: a count is blank (write 0 for none)"
  expect table_problem(",a,b\nx,\"1,2").starts_with("line 2: ")
}

test "a count is a whole number that fits" {
  cell = each("-1", "1.5", "1e3", "40%", "two")
  expect table_problem(",a,b\nx,1,{cell}")
    == "line 2: \"{cell}\" isn't a count, which is a whole number from 0 up"
  expect table_problem(",a\nx,9223372036854775808")
    == "line 2: the count 9223372036854775808 is too large"
  expect table_problem(",a,b\nx,9223372036854775807,1")
    == "line 2: the counts are too large to add up"
}

test "a table's header looks like data only if all its answers are in digits alone" {
  expect read_table(
    "x,1,{each("2", "007", " 2 ", `"2"`, "9".repeat(30))}\ny,1,1"
  ).header_looks_like_data
  expect not read_table("x,1,{each("no", "+2", "-2", "2.0", "2e1")}\ny,1,1").header_looks_like_data
  expect not read_table("{each("", " ", `""`, "\u{feff}")},1,2\ny,1,1").header_looks_like_data
}

test "totals that were left in the table are refused" {
  counts = each("4,6", "4,7", ",", "40%,60%")
  expect table_problem(",a,b\nx,1,2\ny,3,4\nTotal,{counts}")
    == `line 4: the row "Total" looks like totals, so remove it, or rename it if it's real data`
  expect table_problem(",a,b,Sum\nx,1,2,3")
    == `line 1: the column "Sum" looks like totals, so remove it or name it with --omit, `
      + "or rename it if it's real data"
  expect table_problem(",a,b\nx,1,2\ny,3,4\nALL,4,6")
    == `the row "ALL" adds up the others, so remove or rename it`
  expect table_problem(",a,b,All\nx,1,2,3\ny,3,4,7")
    == `the column "All" adds up the others, so remove or rename it`
  expect table_problem(",None,Some,All\nx,1,2,3\ny,3,4,1") == "none"
  expect table_problem(",None,Some,All\nx,1,2,4\ny,3,4,6") == "none"
}

test "Total is an ordinary name in raw rows, and above a table's groups" {
  expect read_rows("team,said\nTotal,Sum", Columns {}).counts
    == Counts { groups: ["Total"], answers: ["Sum"], cells: [[1]] }
  expect table_problem("Total,a,b\nx,1,2") == "none"
}

table Heading | text: Str     | is_total: Bool {
  total       | "total"       | true
  totals      | "totals"      | true
  grand_total | "grand total" | true
  sum         | "sum"         | true
  subtotal    | "subtotal"    | false
  total_score | "total score" | false
  summer      | "summer"      | false
}

// Makes a capital of each letter whose bit is set.
fn with_capitals(name: Str, bits: u16) -> Text {
  letters = List.filled_by(name.size, at => copy name[at..at + 1])
  List
    .filled_by(name.size, at => {
      if (bits >> at) % 2 == 1 { letters[at].upper_ascii() } else { letters[at] }
    })
    .join("")
}

test "a total's name is refused wherever it stands and whatever it counts, unless it's omitted" (
  heading: Heading,
  capitals: u16,
  cells: [[u8; 3]; 3],
  place: u8,
  is_row: Bool,
  omits: [Bool; 2],
) {
  name = with_capitals(heading.text, capitals)
  var groups: List<Text> = ["x", "y", "z"], answers: List<Text> = ["a", "b", "c"]
  at = Int(place) % 3
  if is_row { groups[at] = name } else { answers[at] = name }
  var text = "team,{answers.join(",")}\n", names = List<Text>()
  for row, group in groups {
    text += "{group},{cells[row][..].map(count => "{count}").join(",")}\n"
  }

  if omits[0] { names.push(name) }
  if omits[1] { names.push(answers[(at + 1) % 3]) }
  problem = table_problem(text, omitting(names))
  if heading.is_total and (is_row or not omits[0]) {
    expect problem.contains("the {if is_row { "row" } else { "column" }} \"{name}\"")
  } else {
    expect problem is "none" | "there are no answers to test"
  }
}

test "a row is taken for totals only if it adds up two others with answers, in every column" {
  expect read_table(",a,b\nx,1,2\ny,1,2\nz,0,0").totals_row is none
  expect read_table(",a,b\nx,1,2\ny,3,4\nz,6,4").totals_row is none
  expect read_table(",a,b\nw,0,0\nx,1,2\ny,3,4\nz,4,6").totals_row == "z"
  expect read_table(",a\nx,9223372036854775805\ny,1\nz,1").totals_row is none
}

test "damaged input is read or refused, and never crashes" (position: u8, byte: u8?) {
  var bytes = copy "arm,\"yes\",no\r\ndrug,3,1\nplacebo,0,4\n".bytes
  at = Int(position) % bytes.size
  if byte is some(new) { bytes[at] = new } else { bytes.truncate(at) }
  _ = table_problem(bytes.utf8_lossy())
}

fn rows_problem(text: Str, columns: Columns = Columns {}) -> Text {
  _ = read_rows(text, columns) catch e { return e.message }
  "none"
}

table Name | cell: Str {
  a        | "a"
  spaced_a | " a "
  b        | "b"
  blank    | ""
}

test "each raw row is counted once, or reported as left out" (rows: List<(Name, Name)>) {
  text =
    "group,answer\na,b\n" + rows.map(((group, answer)) => "{group.cell},{answer.cell}\n").join("")
  all_rows = rows + [(Name.a, Name.b)]
  survey = read_rows(text, Columns {})
  expect survey.left_out == rows.count(row => row.0 == :blank or row.1 == :blank)
  expect survey.counts.total() + survey.left_out == all_rows.size
  for g, group in survey.counts.groups {
    for a, answer in survey.counts.answers {
      expect survey.counts.cells[g][a]
        == all_rows.count(row => row.0.cell.trim() == group and row.1.cell.trim() == answer)
    }
  }
}

fn quoted(cell: Str) -> Text { `"` + cell.replace(`"`, `""`) + `"` }

test "raw rows are counted right whatever their names hold" (
  names: [Text; 3],
  picks: List<(u8, u8)>,
  has_crlf: Bool,
) {
  rows = picks.map(pick => (names[pick.0 % 3], names[pick.1 % 3])) + [("a", "b")]
  lines = rows.map(row => "{quoted(row.1)},\"a note,\nof two lines\",{quoted(row.0)}")
  text = (["said,note,team"] + lines).join(if has_crlf { "\r\n" } else { "\n" })
  read = read_rows(text, Columns { group: "team", answer: "said" })
  trimmed = rows.map(row => (copy unicode.trim(row.0), copy unicode.trim(row.1)))
  expect read.left_out == trimmed.count(row => row.0 == "" or row.1 == "")
  expect read.counts.total() + read.left_out == rows.size
  for g, group in read.counts.groups {
    for a, answer in read.counts.answers {
      expect read.counts.cells[g][a] == trimmed.count(row => row.0 == group and row.1 == answer)
    }
  }
}

test "the order of the lines doesn't decide which separator is used" {
  separator = each(",", ";", "\t", "|")
  other = each(",", ";", "\t", "|")
  if other == separator { return }
  header = "team{separator}likes (tea{other}coffee)\n"
  both = "x{separator}tea{other}coffee\n".repeat(20)
  tea = "y{separator}tea\n"
  expect read_rows(header + each(both + tea, tea + both), Columns {}).counts
    == Counts { groups: ["x", "y"], answers: ["tea", "tea{other}coffee"], cells: [[0, 20], [1, 0]] }
}

test "a first line looks like data even if it only recurs in a row that's left out" {
  text = each("x,maybe\nx,\ny,no", "x,maybe\n,maybe\ny,no")
  expect read_rows(text, Columns {}).header_looks_like_data
  expect not read_rows("team,said\nx,\ny,no", Columns {}).header_looks_like_data
}

test "names from raw rows are sorted, with numbers by size" {
  counts = read_rows("g,score\nb,10\na,unsure\nb,9\nb,-1", Columns {}).counts
  expect counts.groups == ["a", "b"]
  expect counts.answers == ["-1", "9", "10", "unsure"]
}

test "columns are chosen by name" {
  expected = Counts { groups: ["x"], answers: ["yes"], cells: [[1]] }
  expect read_rows("id,vote,team\n1,yes,x", Columns { group: "team", answer: "vote" }).counts
    == expected
  expect read_rows("vote,team\nyes,x", Columns { group: "team" }).counts == expected
  expect read_rows("vote,team\nyes,x", Columns { answer: "vote" }).counts == expected
}

test "raw rows that can't be tested are refused with the reason" {
  expect rows_problem("a,b\nx,") == "there are no answers to test"
  expect rows_problem("team,\nx,\ny,no") == "line 1: the group and answer columns need names"
  expect rows_problem("a\nx") == "line 1: expected a group column and an answer column"
  expect rows_problem("a,b,c\n1,2,3", Columns { group: "a" })
    == `choose two columns with --group and --answer, from "a", "b", "c"`
  expect rows_problem("a,b\n1,2", Columns { group: "c" })
    == `line 1: there's no column "c" among "a", "b"`
  expect rows_problem("a,a\n1,2", Columns { group: "a" }) == `line 1: the column "a" appears twice`
  expect rows_problem("a,b\n1,2", Columns { group: "a", answer: "a" })
    == "--group and --answer are one column"
}

test "a file that two separators would split isn't read by a guess" {
  text =
    each("region;site,said\nnorth;a,yes\nsouth;b,no", "said,region;site\nyes,north;a\nno,south;b")
  expect read_rows(text, Columns { group: "region;site" }).counts
    == Counts { groups: ["north;a", "south;b"], answers: ["no", "yes"], cells: [[0, 1], [1, 0]] }
  expect rows_problem(text).starts_with(`the cells could be separated by "," or by ";"`)
  expect rows_problem(text.replace("said", `"said"`)) == "none"
}

test "the order of a table's answers doesn't decide which separator is used" {
  answers = each("1,2", "2,1", "1,no", "no,1")
  expect read_table("wave;1,{answers}\nnorth;1,3,3").counts.groups == ["north;1"]
}

type Mark = Int where 0 <= it < 4
type Pieces = Int where 1 <= it <= 3

// A name with `pieces - 1` of the mark in it.
fn marked(word: Str, mark: Str, pieces: Pieces) -> Text { List.filled(pieces, "{word}").join(mark) }

test "a file is read as it was written, or is refused because nothing tells how" (
  marks: (Mark, Mark),
  pieces: [Pieces; 3],
  is_swapped: Bool,
) {
  all = [",", ";", "\t", "|"]
  (separator, other) = (all[marks.0], all[marks.1])
  if other == separator { return }
  title = marked("1", other, pieces[0])
  groups: List<Text> = [marked("a", other, pieces[1]), marked("b", other, pieces[2])]
  expected = Counts { groups, answers: ["2"], cells: [[1], [1]] }
  table = "{title}{separator}2\n" + groups.map(group => "{group}{separator}1\n").join("")
  expect read_table(table).counts == expected

  lines = [(title, "said"), (groups[0], "2"), (groups[1], "2")]
  rows = lines[..]
    .map(((group, answer)) => {
      if is_swapped { "{answer}{separator}{group}\n" } else { "{group}{separator}{answer}\n" }
    })
    .join("")
  expect read_rows(rows, Columns { group: title, answer: "said" }).counts == expected
  if pieces[0] > 1 and pieces.all(each => each == pieces[0]) {
    expect rows_problem(rows).starts_with("the cells could be separated by")
  } else {
    expect read_rows(rows, Columns {}).counts.cells
      == if is_swapped { [[1, 1]] } else { [[1], [1]] }
  }
}

test "a header under a spreadsheet's blank line isn't counted as a respondent" {
  expect rows_problem(",\ngroup,answer\nx,yes\ny,no") == "line 1: the header is blank"
}

table BlankLine | text: Str {
  empty         | ""
  commas        | ","
  spaced        | " , "
  quoted        | `"",""`
}

test "blank lines never change the counts, wherever they are" (blanks: List<(u8, BlankLine)>) {
  var lines: List<Text> = ["group,answer", "x,1", "y,2"]
  plain = lines.join("\n")
  for (at, blank) in blanks { lines.insert(Int(at) % (lines.size + 1), blank.text) }
  text = lines.join("\n")
  if lines.first_where(line => line != "") == "group,answer" {
    expect read_rows(text, Columns {}).counts == read_rows(plain, Columns {}).counts
    expect read_table(text) == read_table(plain)
  } else {
    expect rows_problem(text).ends_with(": the header is blank")
    expect table_problem(text).ends_with(": every answer needs a name")
  }
}

test "raw rows are refused exactly when a column that's counted has no name" {
  width = each(2, 3)
  (blank_at, group_at, answer_at) = (each(0..width), each(0..width), each(0..width))
  if group_at == answer_at { return }
  names: List<Text> = List.filled_by(width, at => if at == blank_at { "" } else { "c{at}" })
  var columns = Columns { group: names[group_at], answer: names[answer_at] }
  if width == 2 {
    columns = Columns { group: each(columns.group, none), answer: each(columns.answer, none) }
  }

  line = each(1, 3)
  text =
    "\n".repeat(line - 1) + names.join(each(",", " , ")) + "\n" + ["x", "y", "z"][..width].join(",")
  expect rows_problem(text, columns)
    == if blank_at == group_at or blank_at == answer_at {
      "line {line}: the group and answer columns need names"
    } else {
      "none"
    }
}

test "a table's omitted columns are added up, even if they share a name" {
  expect read_table("arm,n/a,yes,n/a,no\nx,1,2,3,4\ny,5,0,0,0", omitting(["n/a"])) == Survey {
    counts: Counts { groups: ["x", "y"], answers: ["yes", "no"], cells: [[2, 4], [0, 0]] },
    omissions: [Omission { answer: "n/a", times: 9 }],
  }
}

test "a table is judged without its omitted columns" {
  omitted = omitting(["n/a"])
  expect read_table("wave,1,2,n/a\nx,1,2,4", omitted).header_looks_like_data
  expect read_table(",a,b,n,n/a\nx,1,2,3,4", omitted).totals_column == "n"
  expect read_table(",a,n/a\nx,1,1\ny,2,1\nz,3,1", omitted).totals_row == "z"
  expect table_problem(",a,b,All,n/a\nx,1,2,3,4", omitted)
    == `the column "All" adds up the others, so remove or rename it`
  expect read_table(",a,b,Total\nx,1,2,3", omitting(["Total"])).totals_column is none
  expect table_problem(each(",n/a\nx,1", ",a,n/a\nx,0,1"), omitted)
    == "there are no answers to test"
}

test "totals are warned of even if they only add up with the omitted answers" {
  omitted = omitting(["n/a"])
  name = each("n", "All")
  expect read_table(",a,b,n/a,{name}\nx,1,2,4,7\ny,3,1,0,4", omitted).totals_column == name
  expect read_table(",a,n/a\nx,1,0\ny,0,2\nn/a,1,2", omitted).totals_row == "n/a"
  expect read_table(",a,b,n/a,{name}\nx,1,2,4,7", omitting(["n/a", name])).totals_column is none
}

test "an omitted column still needs its counts" {
  omitted = omitting(["n/a"])
  expect table_problem(",a,n/a\nx,1,", omitted) == "line 2: a count is blank (write 0 for none)"
  expect table_problem(",a,n/a\nx,1,few", omitted)
    == `line 2: "few" isn't a count, which is a whole number from 0 up`
}

test "omitted raw rows keep their group, and one with no group only counts as blank" {
  text = "team,said\nx,yes\ny, n/a \n,n/a\nx,n/a\nz,\nn/a,yes"
  expect read_rows(text, Columns {}, omitting(["n/a"])) == Survey {
    counts: Counts { groups: ["n/a", "x", "y"], answers: ["yes"], cells: [[1], [1], [0]] },
    left_out: 2,
    omissions: [Omission { answer: "n/a", times: 2 }],
  }
}

test "omitted raw rows can show that the header is missing, but aren't answers to test" {
  omitted = omitting(["n/a"])
  expect read_rows("x,n/a\nx,n/a\ny,no", Columns {}, omitted).header_looks_like_data
  expect read_rows("x,n/a\nx,no\ny,n/a", Columns {}, omitted).header_looks_like_data
  expect read_rows("team,said\nx,n/a", Columns {}, omitted) fails BadInput {
    message: "there are no answers to test",
  }
}

test "omitting never hides the warning about the first line, and never adds it to raw rows" (
  first: (u8, u8),
  later: [(u8, u8); 3],
  omits: [Bool; 3],
) {
  names: List<Text> = ["1", "2", "dk", ""]
  lines = later[..].map(pick => "{names[pick.0 % 3]},{names[pick.1 % 4]}\n")
  omitted = omitting([0, 1, 2].filter(at => omits[at]).map(at => names[at]))
  rows = "{names[first.0 % 3]},{names[first.1 % 3]}\n{lines.join("")}z,kept\n"
  expect read_rows(rows, Columns {}, omitted).header_looks_like_data
    == read_rows(rows, Columns {}).header_looks_like_data

  table = "x,{names[first.1 % 3]},7\ny,1,1\n"
  if read_table(table).header_looks_like_data {
    expect read_table(table, omitted).header_looks_like_data
  }
}
