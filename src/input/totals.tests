import /src/testing/helpers { omitting }
import ./raw_rows { read_rows }
import ./sheet { Columns }
import ./table_of_counts { read_table, table_problem }

test "totals that were left in the table are refused" {
  counts = each("4,6", "4,7", ",", "40%,60%")
  expect table_problem(",a,b\nx,1,2\ny,3,4\nTotal,{counts}")
    == `line 4: the row "Total" looks like totals, so remove it, or rename it if it's real data`
  expect table_problem(",a,b,Sum\nx,1,2,3")
    == `line 1: the column "Sum" looks like totals, so remove it or name it with --omit, `
      + "or rename it if it's real data"
  expect table_problem(",a,b\nx,1,2\ny,3,4\nALL,4,6")
    == `the row "ALL" adds up the others, so remove or rename it`
  expect table_problem(",a,b,All\nx,1,2,3\ny,3,4,7")
    == `the column "All" adds up the others, so remove or rename it`
  expect table_problem(",None,Some,All\nx,1,2,3\ny,3,4,1") == "none"
  expect table_problem(",None,Some,All\nx,1,2,4\ny,3,4,6") == "none"
}

test "Total is an ordinary name in raw rows, and above a table's groups" {
  expect read_rows("team,said\nTotal,Sum", Columns {}).counts
    == Counts { groups: ["Total"], answers: ["Sum"], cells: [[1]] }
  expect table_problem("Total,a,b\nx,1,2") == "none"
}

table Heading | text: Str     | is_total: Bool {
  total       | "total"       | true
  totals      | "totals"      | true
  grand_total | "grand total" | true
  sum         | "sum"         | true
  subtotal    | "subtotal"    | false
  total_score | "total score" | false
  summer      | "summer"      | false
}

// Makes a capital of each letter whose bit is set.
fn with_capitals(name: Str, bits: u16) -> Text {
  letters = List.filled_by(name.size, at => copy name[at..at + 1])
  List
    .filled_by(name.size, at => {
      if (bits >> at) % 2 == 1 { letters[at].upper_ascii() } else { letters[at] }
    })
    .join("")
}

test "a total's name is refused wherever it stands and whatever it counts, unless it's omitted" (
  heading: Heading,
  capitals: u16,
  cells: [[u8; 3]; 3],
  place: u8,
  is_row: Bool,
  omits: [Bool; 2],
) {
  name = with_capitals(heading.text, capitals)
  var groups: List<Text> = ["x", "y", "z"], answers: List<Text> = ["a", "b", "c"]
  at = Int(place) % 3
  if is_row { groups[at] = name } else { answers[at] = name }
  var text = "team,{answers.join(",")}\n", names = List<Text>()
  for row, group in groups {
    text += "{group},{cells[row][..].map(count => "{count}").join(",")}\n"
  }

  if omits[0] { names.push(name) }
  if omits[1] { names.push(answers[(at + 1) % 3]) }
  problem = table_problem(text, omitting(names))
  if heading.is_total and (is_row or not omits[0]) {
    expect problem.contains("the {if is_row { "row" } else { "column" }} \"{name}\"")
  } else {
    expect problem is "none" | "there are no answers to test"
  }
}

test "a row is taken for totals only if it adds up two others with answers, in every column" {
  expect read_table(",a,b\nx,1,2\ny,1,2\nz,0,0").totals_row is none
  expect read_table(",a,b\nx,1,2\ny,3,4\nz,6,4").totals_row is none
  expect read_table(",a,b\nw,0,0\nx,1,2\ny,3,4\nz,4,6").totals_row == "z"
  expect read_table(",a\nx,9223372036854775805\ny,1\nz,1").totals_row is none
}

test "totals are warned of even if they only add up with the omitted answers" {
  omitted = omitting(["n/a"])
  name = each("n", "All")
  expect read_table(",a,b,n/a,{name}\nx,1,2,4,7\ny,3,1,0,4", omitted).totals_column == name
  expect read_table(",a,n/a\nx,1,0\ny,0,2\nn/a,1,2", omitted).totals_row == "n/a"
  expect read_table(",a,b,n/a,{name}\nx,1,2,4,7", omitting(["n/a", name])).totals_column is none
}
