import /src/common/counts { Counts }
import ./raw_rows { read_rows, rows_problem }
import ./table_of_counts { read_table, table_problem }

test "a table is read with any usual separator" {
  text = "arm,yes,no\ndrug, 3 ,1\n,,\n\nplacebo,0,4".replace(",", each(",", ";", "\t"))
  expect read_table(text).counts
    == Counts { groups: ["drug", "placebo"], answers: ["yes", "no"], cells: [[3, 1], [0, 4]] }
}

test "a spreadsheet's export is read" {
  expect read_table("\u{feff},\"yes, often\",no\r\nZoë,1,2\r\n").counts
    == Counts { groups: ["Zoë"], answers: ["yes, often", "no"], cells: [[1, 2]] }
}

test "the order of the lines doesn't decide which separator is used" {
  separator = each(",", ";", "\t", "|")
  other = each(",", ";", "\t", "|")
  if other == separator { return }
  header = "team{separator}likes (tea{other}coffee)\n"
  both = "x{separator}tea{other}coffee\n".repeat(20)
  tea = "y{separator}tea\n"
  expect read_rows(header + each(both + tea, tea + both), Columns {}).counts
    == Counts { groups: ["x", "y"], answers: ["tea", "tea{other}coffee"], cells: [[0, 20], [1, 0]] }
}

test "a file that two separators would split isn't read by a guess" {
  text =
    each("region;site,said\nnorth;a,yes\nsouth;b,no", "said,region;site\nyes,north;a\nno,south;b")
  expect read_rows(text, Columns { group: "region;site" }).counts
    == Counts { groups: ["north;a", "south;b"], answers: ["no", "yes"], cells: [[0, 1], [1, 0]] }
  expect rows_problem(text).starts_with(`the cells could be separated by "," or by ";"`)
  expect rows_problem(text.replace("said", `"said"`)) == "none"
}

test "the order of a table's answers doesn't decide which separator is used" {
  answers = each("1,2", "2,1", "1,no", "no,1")
  expect read_table("wave;1,{answers}\nnorth;1,3,3").counts.groups == ["north;1"]
}

type Mark = Int where 0 <= it < 4
type Pieces = Int where 1 <= it <= 3

// A name with `pieces - 1` of the mark in it.
fn marked(word: Str, mark: Str, pieces: Pieces) -> Text { List.filled(pieces, "{word}").join(mark) }

test "a file is read as it was written, or is refused because nothing tells how" (
  marks: (Mark, Mark),
  pieces: [Pieces; 3],
  is_swapped: Bool,
) {
  all = [",", ";", "\t", "|"]
  (separator, other) = (all[marks.0], all[marks.1])
  if other == separator { return }
  title = marked("1", other, pieces[0])
  groups: List<Text> = [marked("a", other, pieces[1]), marked("b", other, pieces[2])]
  expected = Counts { groups, answers: ["2"], cells: [[1], [1]] }
  table = "{title}{separator}2\n" + groups.map(group => "{group}{separator}1\n").join("")
  expect read_table(table).counts == expected

  lines = [(title, "said"), (groups[0], "2"), (groups[1], "2")]
  rows = lines[..]
    .map(((group, answer)) => {
      if is_swapped { "{answer}{separator}{group}\n" } else { "{group}{separator}{answer}\n" }
    })
    .join("")
  expect read_rows(rows, Columns { group: title, answer: "said" }).counts == expected
  if pieces[0] > 1 and pieces.all(each => each == pieces[0]) {
    expect rows_problem(rows).starts_with("the cells could be separated by")
  } else {
    expect read_rows(rows, Columns {}).counts.cells
      == if is_swapped { [[1, 1]] } else { [[1], [1]] }
  }
}

table BlankLine | text: Str {
  empty         | ""
  commas        | ","
  spaced        | " , "
  quoted        | `"",""`
}

test "blank lines never change the counts, wherever they are" (blanks: List<(u8, BlankLine)>) {
  var lines: List<Text> = ["group,answer", "x,1", "y,2"]
  plain = lines.join("\n")
  for (at, blank) in blanks { lines.insert(Int(at) % (lines.size + 1), blank.text) }
  text = lines.join("\n")
  if lines.first_where(line => line != "") == "group,answer" {
    expect read_rows(text, Columns {}).counts == read_rows(plain, Columns {}).counts
    expect read_table(text) == read_table(plain)
  } else {
    expect rows_problem(text).ends_with(": the header is blank")
    expect table_problem(text).ends_with(": every answer needs a name")
  }
}
