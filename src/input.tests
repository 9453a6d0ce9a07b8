fn table_problem(text: Str) -> Text {
  _ = read_table(text) catch e { return e.message }
  "none"
}

test "a table is read with any usual separator" {
  text = "arm,yes,no\ndrug, 3 ,1\n,,\n\nplacebo,0,4".replace(",", each(",", ";", "\t"))
  expect read_table(text)
    == Counts { groups: ["drug", "placebo"], answers: ["yes", "no"], cells: [[3, 1], [0, 4]] }
}

test "a spreadsheet's export is read" {
  expect read_table("\u{feff},\"yes, often\",no\r\nZoë,1,2\r\n")
    == Counts { groups: ["Zoë"], answers: ["yes, often", "no"], cells: [[1, 2]] }
}

test "a table that can't be tested is refused with the reason" {
  expect table_problem("") == "the input is empty"
  expect table_problem(",a,b") == "there are no answers to test"
  expect table_problem(",a,b\nx,0,0") == "there are no answers to test"
  expect table_problem("x\n1")
    == "line 1: expected a column of groups, and then a column for each answer"
  expect table_problem(",a,b\nx,1,2\n\ny,1") == "line 4: found 2 cells, but the header has 3"
  expect table_problem(",a,a\nx,1,2") == `line 1: the answer "a" appears twice`
  expect table_problem(",a,b\nx,1,2\nx,1,2") == `line 3: the group "x" appears twice`
  expect table_problem(",a,b\n,1,2") == "line 2: every group needs a name"
  expect table_problem(",a,b\nx,1,") == "line 2: a count is blank (write 0 for none)"
  expect table_problem(",a,b\nx,\"1,2").starts_with("line 2: ")
}

test "a count is a whole number that fits" {
  cell = each("-1", "1.5", "1e3", "40%", "two")
  expect table_problem(",a,b\nx,1,{cell}")
    == "line 2: \"{cell}\" isn't a count, which is a whole number from 0 up"
  expect table_problem(",a\nx,9223372036854775808")
    == "line 2: the count 9223372036854775808 is too large"
  expect table_problem(",a,b\nx,9223372036854775807,1")
    == "line 2: the counts are too large to add up"
}

test "totals that were left in the table are refused" {
  expect table_problem(",a,b\nx,1,2\ny,3,4\nTotal,4,6")
    == `the row "Total" adds up the others, so remove or rename it`
  expect table_problem(",a,b,All\nx,1,2,3\ny,3,4,7")
    == `the column "All" adds up the others, so remove or rename it`
  expect table_problem(",None,Some,All\nx,1,2,3\ny,3,4,1") == "none"
  expect table_problem(",None,Some,All\nx,1,2,4\ny,3,4,6") == "none"
}

test "damaged input is read or refused, and never crashes" (position: u8, byte: u8?) {
  var bytes = copy "arm,\"yes\",no\r\ndrug,3,1\nplacebo,0,4\n".bytes
  at = Int(position) % bytes.size
  if byte is some(new) { bytes[at] = new } else { bytes.truncate(at) }
  _ = table_problem(bytes.utf8_lossy())
}
