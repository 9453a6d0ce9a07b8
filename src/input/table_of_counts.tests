import /src/testing/helpers { omitting }
import ./omission { Omission }
import ./raw_rows { read_rows }
import ./sheet { Columns }

pub fn table_problem(text: Str, omitted: Omitted = Omitted.nothing()) -> Text {
  _ = read_table(text, omitted) catch e { return e.message }
  "none"
}

test "a table that can't be tested is refused with the reason" {
  expect table_problem("") == "the input is empty"
  expect table_problem(",a,b") == "there are no answers to test"
  expect table_problem(",a,b\nx,0,0") == "there are no answers to test"
  expect table_problem("x\n1")
    == "line 1: expected a column of groups, and then a column for each answer"
  expect table_problem(",a,b\nx,1,2\n\ny,1") == "line 4: found 2 cells, but the header has 3"
  expect table_problem(",a,a\nx,1,2") == `line 1: the answer "a" appears twice`
  expect table_problem(",a,b\nx,1,2\nx,1,2") == `line 3: the group "x" appears twice`
  expect table_problem(",a,b\n,1,2") == "line 2: every group needs a name"
  expect table_problem(",a,b\nx,1,") == "line 2: a count is blank (write 0 for none)"
  expect table_problem(",a,b\nx,\"1,2").starts_with("line 2: ")
}

test "a count is a whole number that fits" {
  cell = each("-1", "1.5", "1e3", "40%", "two")
  expect table_problem(",a,b\nx,1,{cell}")
    == "line 2: \"{cell}\" isn't a count, which is a whole number from 0 up"
  expect table_problem(",a\nx,9223372036854775808")
    == "line 2: the count 9223372036854775808 is too large"
  expect table_problem(",a,b\nx,9223372036854775807,1")
    == "line 2: the counts are too large to add up"
}

test "damaged input is read or refused, and never crashes" (position: u8, byte: u8?) {
  var bytes = copy "arm,\"yes\",no\r\ndrug,3,1\nplacebo,0,4\n".bytes
  at = Int(position) % bytes.size
  if byte is some(new) { bytes[at] = new } else { bytes.truncate(at) }
  _ = table_problem(bytes.utf8_lossy())
}

test "a table's header looks like data only if all its answers are in digits alone" {
  expect read_table(
    "x,1,{each("2", "007", " 2 ", `"2"`, "9".repeat(30))}\ny,1,1"
  ).header_looks_like_data
  expect not read_table("x,1,{each("no", "+2", "-2", "2.0", "2e1")}\ny,1,1").header_looks_like_data
  expect not read_table("{each("", " ", `""`, "\u{feff}")},1,2\ny,1,1").header_looks_like_data
}

test "a table's omitted columns are added up, even if they share a name" {
  expect read_table("arm,n/a,yes,n/a,no\nx,1,2,3,4\ny,5,0,0,0", omitting(["n/a"])) == Survey {
    counts: Counts { groups: ["x", "y"], answers: ["yes", "no"], cells: [[2, 4], [0, 0]] },
    omissions: [Omission { answer: "n/a", times: 9 }],
  }
}

test "an omitted column still needs its counts" {
  omitted = omitting(["n/a"])
  expect table_problem(",a,n/a\nx,1,", omitted) == "line 2: a count is blank (write 0 for none)"
  expect table_problem(",a,n/a\nx,1,few", omitted)
    == `line 2: "few" isn't a count, which is a whole number from 0 up`
}

test "a table is judged without its omitted columns" {
  omitted = omitting(["n/a"])
  expect read_table("wave,1,2,n/a\nx,1,2,4", omitted).header_looks_like_data
  expect read_table(",a,b,n,n/a\nx,1,2,3,4", omitted).totals_column == "n"
  expect read_table(",a,n/a\nx,1,1\ny,2,1\nz,3,1", omitted).totals_row == "z"
  expect table_problem(",a,b,All,n/a\nx,1,2,3,4", omitted)
    == `the column "All" adds up the others, so remove or rename it`
  expect read_table(",a,b,Total\nx,1,2,3", omitting(["Total"])).totals_column is none
  expect table_problem(each(",n/a\nx,1", ",a,n/a\nx,0,1"), omitted)
    == "there are no answers to test"
}

test "totals that were left in the table are refused" {
  counts = each("4,6", "4,7", ",", "40%,60%")
  expect table_problem(",a,b\nx,1,2\ny,3,4\nTotal,{counts}")
    == `line 4: the row "Total" looks like totals, so remove it, or rename it if it's real data`
  expect table_problem(",a,b,Sum\nx,1,2,3")
    == `line 1: the column "Sum" looks like totals, so remove it or name it with --omit, `
      + "or rename it if it's real data"
  expect table_problem(",a,b\nx,1,2\ny,3,4\nALL,4,6")
    == `the row "ALL" adds up the others, so remove or rename it`
  expect table_problem(",a,b,All\nx,1,2,3\ny,3,4,7")
    == `the column "All" adds up the others, so remove or rename it`
  expect table_problem(",None,Some,All\nx,1,2,3\ny,3,4,1") == "none"
  expect table_problem(",None,Some,All\nx,1,2,4\ny,3,4,6") == "none"
}

test "Total is an ordinary name in raw rows, and above a table's groups" {
  expect read_rows("team,said\nTotal,Sum", Columns {}).counts
    == Counts { groups: ["Total"], answers: ["Sum"], cells: [[1]] }
  expect table_problem("Total,a,b\nx,1,2") == "none"
}

table Heading | text: Str     | is_total: Bool {
  total       | "total"       | true
  totals      | "totals"      | true
  grand_total | "grand total" | true
  sum         | "sum"         | true
  subtotal    | "subtotal"    | false
  total_score | "total score" | false
  summer      | "summer"      | false
}

// Makes a capital of each letter whose bit is set.
fn with_capitals(name: Str, bits: u16) -> Text {
  letters = List.filled_by(name.size, at => copy name[at..at + 1])
  List
    .filled_by(name.size, at => {
      if (bits >> at) % 2 == 1 { letters[at].upper_ascii() } else { letters[at] }
    })
    .join("")
}

test "a total's name is refused wherever it stands and whatever it counts, unless it's omitted" (
  heading: Heading,
  capitals: u16,
  cells: [[u8; 3]; 3],
  place: u8,
  is_row: Bool,
  omits: [Bool; 2],
) {
  name = with_capitals(heading.text, capitals)
  var groups: List<Text> = ["x", "y", "z"], answers: List<Text> = ["a", "b", "c"]
  at = Int(place) % 3
  if is_row { groups[at] = name } else { answers[at] = name }
  var text = "team,{answers.join(",")}\n", names = List<Text>()
  for row, group in groups {
    text += "{group},{cells[row][..].map(count => "{count}").join(",")}\n"
  }

  if omits[0] { names.push(name) }
  if omits[1] { names.push(answers[(at + 1) % 3]) }
  problem = table_problem(text, omitting(names))
  if heading.is_total and (is_row or not omits[0]) {
    expect problem.contains("the {if is_row { "row" } else { "column" }} \"{name}\"")
  } else {
    expect problem is "none" | "there are no answers to test"
  }
}

test "a row is taken for totals only if it adds up two others with answers, in every column" {
  expect read_table(",a,b\nx,1,2\ny,1,2\nz,0,0").totals_row is none
  expect read_table(",a,b\nx,1,2\ny,3,4\nz,6,4").totals_row is none
  expect read_table(",a,b\nw,0,0\nx,1,2\ny,3,4\nz,4,6").totals_row == "z"
  expect read_table(",a\nx,9223372036854775805\ny,1\nz,1").totals_row is none
}

test "totals are warned of even if they only add up with the omitted answers" {
  omitted = omitting(["n/a"])
  name = each("n", "All")
  expect read_table(",a,b,n/a,{name}\nx,1,2,4,7\ny,3,1,0,4", omitted).totals_column == name
  expect read_table(",a,n/a\nx,1,0\ny,0,2\nn/a,1,2", omitted).totals_row == "n/a"
  expect read_table(",a,b,n/a,{name}\nx,1,2,4,7", omitting(["n/a", name])).totals_column is none
}
