import /src/testing/helpers { omitting }
import ./omission { Omission }

pub fn table_problem(text: Str, omitted: Omitted = Omitted.nothing()) -> Text {
  _ = read_table(text, omitted) catch e { return e.message }
  "none"
}

test "a table that can't be tested is refused with the reason" {
  expect table_problem("") == "the input is empty"
  expect table_problem(",a,b") == "there are no answers to test"
  expect table_problem(",a,b\nx,0,0") == "there are no answers to test"
  expect table_problem("x\n1")
    == "line 1: expected a column of groups, and then a column for each answer"
  expect table_problem(",a,b\nx,1,2\n\ny,1") == "line 4: found 2 cells, but the header has 3"
  expect table_problem(",a,a\nx,1,2") == `line 1: the answer "a" appears twice`
  expect table_problem(",a,b\nx,1,2\nx,1,2") == `line 3: the group "x" appears twice`
  expect table_problem(",a,b\n,1,2") == "line 2: every group needs a name"
  expect table_problem(",a,b\nx,1,") == "line 2: a count is blank (write 0 for none)"
  expect table_problem(",a,b\nx,\"1,2").starts_with("line 2: ")
}

test "a count is a whole number that fits" {
  cell = each("-1", "1.5", "1e3", "40%", "two")
  expect table_problem(",a,b\nx,1,{cell}")
    == "line 2: \"{cell}\" isn't a count, which is a whole number from 0 up"
  expect table_problem(",a\nx,9223372036854775808")
    == "line 2: the count 9223372036854775808 is too large"
  expect table_problem(",a,b\nx,9223372036854775807,1")
    == "line 2: the counts are too large to add up"
}

test "damaged input is read or refused, and never crashes" (position: u8, byte: u8?) {
  var bytes = copy "arm,\"yes\",no\r\ndrug,3,1\nplacebo,0,4\n".bytes
  at = Int(position) % bytes.size
  if byte is some(new) { bytes[at] = new } else { bytes.truncate(at) }
  _ = table_problem(bytes.utf8_lossy())
}

test "a table's header looks like data only if all its answers are in digits alone" {
  expect read_table(
    "x,1,{each("2", "007", " 2 ", `"2"`, "9".repeat(30))}\ny,1,1"
  ).header_looks_like_data
  expect not read_table("x,1,{each("no", "+2", "-2", "2.0", "2e1")}\ny,1,1").header_looks_like_data
  expect not read_table("{each("", " ", `""`, "\u{feff}")},1,2\ny,1,1").header_looks_like_data
}

test "a table's omitted columns are added up, even if they share a name" {
  expect read_table("arm,n/a,yes,n/a,no\nx,1,2,3,4\ny,5,0,0,0", omitting(["n/a"])) == Survey {
    counts: Counts { groups: ["x", "y"], answers: ["yes", "no"], cells: [[2, 4], [0, 0]] },
    omissions: [Omission { answer: "n/a", times: 9 }],
  }
}

test "an omitted column still needs its counts" {
  omitted = omitting(["n/a"])
  expect table_problem(",a,n/a\nx,1,", omitted) == "line 2: a count is blank (write 0 for none)"
  expect table_problem(",a,n/a\nx,1,few", omitted)
    == `line 2: "few" isn't a count, which is a whole number from 0 up`
}

test "a table is judged without its omitted columns" {
  omitted = omitting(["n/a"])
  expect read_table("wave,1,2,n/a\nx,1,2,4", omitted).header_looks_like_data
  expect read_table(",a,b,n,n/a\nx,1,2,3,4", omitted).totals_column == "n"
  expect read_table(",a,n/a\nx,1,1\ny,2,1\nz,3,1", omitted).totals_row == "z"
  expect table_problem(",a,b,All,n/a\nx,1,2,3,4", omitted)
    == `the column "All" adds up the others, so remove or rename it`
  expect read_table(",a,b,Total\nx,1,2,3", omitting(["Total"])).totals_column is none
  expect table_problem(each(",n/a\nx,1", ",a,n/a\nx,0,1"), omitted)
    == "there are no answers to test"
}
