// Reads the analyst's CSV file into a table of counts.
import csv
import unicode
import ./counts { Counts }

// Why the file can't be tested, in words for the analyst.
pub data BadInput { message: Text }

// A line of the file, with its cells trimmed.
data Record { line: Int, cells: List<Text> }

data Sheet { header: Record, body: List<Record> }

fn Record.problem(self, message: Str) -> BadInput {
  BadInput { message: "line {@line}: {message}" }
}

const separators: List<csv.Separator> = [',', ';', '\t', '|']

// The guess only looks at the first lines, so if it's wrong the others are tried. Otherwise the
// order of the lines could decide whether a file can be read.
fn read_sheet(text: Str) -> Sheet {
  split_sheet(text, csv.guess_separator(text)) catch problem {
    for separator in separators {
      sheet = split_sheet(text, separator) catch _ { continue }
      if sheet.header.cells.size > 1 { return sheet }
    }

    fail problem
  }
}

// Every record of the result has as many cells as its header.
fn split_sheet(text: Str, separator: csv.Separator) -> Sheet {
  var reader = csv.reader(text, separator), records = List<Record>()
  while reader.next() catch e {
    fail BadInput { message: "line {e.line}: {e.kind.message()}" }
  } {
    cells: List<Text> = reader.row.map(cell => copy unicode.trim(cell))
    records.push(Record { line: reader.line, cells })
  }

  if records.is_empty() { fail BadInput { message: "the input is empty" } }
  header = records.remove(0)
  for record in records {
    if record.cells.size != header.cells.size {
      found = record.cells.size.with_noun("cell", "cells")
      fail record.problem("found {found}, but the header has {header.cells.size}")
    }
  }

  Sheet { header, body: records }
}

// Reads a table whose header names the answers, and whose first column names the groups.
pub fn read_table(text: Str) -> Counts {
  claim if succeeds { result.total() > 0 }

  Sheet { header, body } = take read_sheet(text)
  if header.cells.size < 2 {
    fail header.problem("expected a column of groups, and then a column for each answer")
  }

  var answers = List<Text>(), groups = List<Text>(), cells = List<List<Int>>(), total = 0
  for name in header.cells[1..] { add_name(edit answers, name, "answer", header) }

  // A spreadsheet exports its blank lines as lines of empty cells.
  for record in body.filter(record => record.cells.any(cell => not cell.is_empty())) {
    add_name(edit groups, record.cells[0], "group", record)
    var row = List<Int>()
    for cell in record.cells[1..] {
      count = read_count(cell, record)
      total =
        total.checked_add(count) else fail record.problem("the counts are too large to add up")
      row.push(count)
    }

    cells.push(row)
  }

  counts = Counts { groups, answers, cells }
  if counts.total() <= 0 { fail BadInput { message: "there are no answers to test" } }
  refuse_totals(counts.groups, counts.columns(), "row")
  refuse_totals(counts.answers, counts.cells, "column")
  counts
}

fn add_name(edit names: List<Text>, name: Str, kind: Str, record: Record) {
  if name.is_empty() { fail record.problem("every {kind} needs a name") }
  if names.has(name) { fail record.problem("the {kind} \"{name}\" appears twice") }
  names.push(name)
}

fn read_count(cell: Str, record: Record) -> Int {
  if cell.is_empty() { fail record.problem("a count is blank (write 0 for none)") }
  if not cell.bytes.all(byte => byte.is_digit()) {
    fail record.problem("\"{cell}\" isn't a count, which is a whole number from 0 up")
  }

  cell.to_int() else fail record.problem("the count {cell} is too large")
}

// A row or column of totals that was left in the table would count every answer twice. Each of
// the `crossing` lines has a count for each name.
fn refuse_totals(names: [Text], crossing: [List<Int>], kind: Str) {
  for at, name in names {
    is_named_total = name.lower_ascii() is "total" | "totals" | "grand total" | "sum" | "all"
    if is_named_total and crossing.all(line => line[at] == line.sum() - line[at]) {
      fail BadInput { message: "the {kind} \"{name}\" adds up the others, so remove or rename it" }
    }
  }
}

// The names of the columns that hold the group and the answer. Either can be left out if only two
// columns could be meant.
pub data Columns { group: Text? = none, answer: Text? = none }

pub data Survey {
  counts: Counts,
  left_out: Int = 0,  // The number of rows whose group or answer was blank.
  header_looks_like_data: Bool = false,
}

// Counts raw rows, which have a line for each respondent.
pub fn read_rows(text: Str, columns: Columns) -> Survey {
  claim if succeeds { result.counts.total() > 0 }

  Sheet { header, body } = take read_sheet(text)
  (group_at, answer_at) = choose_columns(header, columns)
  var groups = Set<Text>(), answers = Set<Text>(), tally = Map<(Text, Text), Int>(), left_out = 0
  for record in body {
    group = record.cells[group_at]
    answer = record.cells[answer_at]
    if group.is_empty() or answer.is_empty() {
      left_out += 1
    } else {
      groups.add(group)
      answers.add(answer)
      tally.increment((group, answer))
    }
  }

  // The names are sorted so that the order of the rows doesn't show in the report.
  group_names = groups.keys().sorted_by(name => name_order(name))
  answer_names = answers.keys().sorted_by(name => name_order(name))
  cells = group_names.map(group => answer_names.map(answer => tally.get((group, answer)) else 0))
  counts = Counts { groups: group_names, answers: answer_names, cells }
  if counts.total() <= 0 { fail BadInput { message: "there are no answers to test" } }

  // This isn't refused, since a column called "smoker" may well hold "smoker" and "nonsmoker".
  header_looks_like_data = recurs(header, body, group_at) or recurs(header, body, answer_at)
  Survey { counts, left_out, header_looks_like_data }
}

// Returns true if a column's name is also one of its values.
fn recurs(header: Record, body: [Record], column: Size) -> Bool {
  name = header.cells[column]
  not name.is_empty() and body.any(record => record.cells[column] == name)
}

// Puts whole numbers first and in order of size, so that a scale from 1 to 10 ends with 10.
fn name_order(name: Str) -> (Bool, Int, Text) {
  if name.to_int() is some(number) { (false, number, name) } else { (true, 0, name) }
}

fn choose_columns(header: Record, columns: Columns) -> (Size, Size) {
  if header.cells.size < 2 {
    fail header.problem("expected a group column and an answer column")
  }

  group = find_column(header, columns.group)
  answer = find_column(header, columns.answer)
  match (group, answer) {
    (some(a), some(b)) if a == b => fail BadInput { message: "--group and --answer are one column" }
    (some(a), some(b)) => (a, b)
    _ if header.cells.size > 2 => fail BadInput {
      message: "choose two columns with --group and --answer, from {column_list(header)}",
    }
    (some(a), none) => (a, 1 - a)
    (none, some(b)) => (1 - b, b)
    (none, none) => (0, 1)
  }
}

fn find_column(header: Record, wanted: Text?) -> Size? {
  name = try wanted
  at = header.cells.find(name)
    else fail header.problem("there's no column \"{name}\" among {column_list(header)}")
  if header.cells[at + 1..].has(name) { fail header.problem("the column \"{name}\" appears twice") }
  at
}

fn column_list(header: Record) -> Text { header.cells.map(name => "\"{name}\"").join(", ") }
