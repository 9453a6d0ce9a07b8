// Reads the analyst's CSV file into a table of counts.
import csv
import unicode
import /src/common/counts { Counts, are_distinct }
import /src/proofs/tables { transposed }
import ./omission { Omitted }
import ./survey { Response, Survey }

// Why the file can't be tested, in words for the analyst.
pub data BadInput { message: Text }

// A line of the file, with its cells trimmed.
data Record { line: Int, cells: List<Text> }

data Sheet { header: Record, body: List<Record> }

fn Record.problem(self, message: Str) -> BadInput {
  BadInput { message: "line {@line}: {message}" }
}

const separators: List<csv.Separator> = [',', ';', '\t', '|']

// True if the CSV has this many lines that aren't blank, with some separator.
pub spec fn has_lines(text: Str, lines: Int) -> Bool {
  any separator: u8 {
    csv.table_of(csv.without_bom(text, true), separator).size == lines
  }
}

// What the file is meant to hold.
type Content = counts | rows(Columns)

fn read_sheet(text: Str, content: Content) -> Sheet {
  claim if succeeds { has_lines(text, 1 + result.body.size) }

  split_sheet(text, choose_separator(text, content))
}

// Judges each separator by the whole file, so that the order of its lines and columns can't matter.
// If none suits the content, this returns the likeliest, to find the file's problem with.
fn choose_separator(text: Str, content: Content) -> csv.Separator {
  in_header = separators.filter(separator => splits_header(text, separator))
  if in_header is [only] { return only }

  var likeliest = csv.guess_separator(text), suitable = List<csv.Separator>()
  for separator in in_header {
    sheet = split_sheet(text, separator) catch _ { continue }
    likeliest = separator
    if sheet.could_hold(content) { suitable.push(separator) }
  }

  if suitable is [one, other, ..] {
    fail BadInput {
      message: "the cells could be separated by {spelled(one)} or by {spelled(other)}, "
        + "so put quotes around a name in the header",
    }
  }

  suitable.first() else likeliest
}

fn splits_header(text: Str, separator: csv.Separator) -> Bool {
  var reader = csv.reader(text, separator)
  (reader.next() catch _ { false }) and reader.row.size > 1
}

fn Sheet.could_hold(self, content: Content) -> Bool {
  match content {
    :counts => @body.all(record => record.cells[1..].all(cell => is_digits(cell)))
    :rows(Columns { group, answer }) => @header.has_column(group) and @header.has_column(answer)
  }
}

fn Record.has_column(self, wanted: Text?) -> Bool {
  if wanted is some(name) { @cells.has(name) } else { true }
}

fn is_digits(cell: Str) -> Bool { cell.bytes.all(byte => byte.is_digit()) }

fn spelled(separator: csv.Separator) -> Text {
  if separator == '\t' { "tabs" } else { "\"{Char(separator)}\"" }
}

// Every record of the result has as many cells as its header.
fn split_sheet(text: Str, separator: csv.Separator) -> Sheet {
  claim if succeeds {
    1 + result.body.size == csv.table_of(csv.without_bom(text, true), separator).size
  }

  var reader = csv.reader(text, separator), records = List<Record>()
  while reader.next() catch e {
    fail BadInput { message: "line {e.line}: {e.kind.message()}" }
  } {
    cells: List<Text> = reader.row.map(cell => copy unicode.trim(cell))
    records.push(Record { line: reader.line, cells })
  }

  if records.is_empty() { fail BadInput { message: "the input is empty" } }
  header = records.remove(0)
  for record in records {
    if record.cells.size != header.cells.size {
      found = record.cells.size.with_noun("cell", "cells")
      fail record.problem("found {found}, but the header has {header.cells.size}")
    }
  }

  Sheet { header, body: records }
}

// Reads a table whose header names the answers, and whose first column names the groups.
pub fn read_table(text: Str, omitted: Omitted = Omitted.nothing()) -> Survey {
  claim if succeeds { result.counts.total() > 0 and result.left_out == 0 }
  claim if succeeds {
    are_distinct(result.counts.answers) and result.counts.method == :fisher
  }

  // Whatever its counts, no row or column that's called Total is tested.
  claim if succeeds {
    every name in result.counts.groups + result.counts.answers { not is_called_total(name) }
  }

  // It's the table that's written there, less the omitted columns, which are counted instead.
  claim if succeeds {
    sheet = read_sheet(text, :counts)
    written = read_counts(sheet, omitted)
    is_table_in(written, sheet)
      and result.counts == omitted.delete_from(written)
      and result.omissions == omitted.count_in(written)
  }

  // A first line that could be a group, and totals that were left in, are warned of.
  claim if succeeds {
    result.header_looks_like_data == is_group_line(read_sheet(text, :counts).header, omitted)
  }

  claim if succeeds {
    written = read_counts(read_sheet(text, :counts), omitted)
    left_in = totals_columns(written).filter(name => not omitted.has(name))
    names_one_of(result.totals_row, totals_rows(result.counts) + totals_rows(written))
      and names_one_of(result.totals_column, totals_columns(result.counts) + left_in)
  }

  sheet = read_sheet(text, :counts)
  written = read_counts(sheet, omitted)
  counts = omitted.delete_from(written)
  if counts.total() <= 0 { fail BadInput { message: "there are no answers to test" } }
  refuse_all_as_totals(counts.groups, counts.columns(), "row")
  refuse_all_as_totals(counts.answers, counts.cells, "column")

  // A spreadsheet's totals include the omitted answers, so deleting those could hide them.
  rows = find_totals_rows(counts) + find_totals_rows(written)
  columns =
    find_totals_columns(counts) + find_totals_columns(written).filter(name => not omitted.has(name))
  Survey {
    counts,
    omissions: omitted.count_in(written),
    header_looks_like_data: sheet.header.could_be_group(omitted),
    totals_row: rows.first(),
    totals_column: columns.first(),
  }
}

// Reads every column, since the omitted ones have to be counted too. Only they may share a name.
fn read_counts(sheet: Sheet, omitted: Omitted) -> Counts {
  claim if succeeds { is_table_in(result, sheet) and result.method == :fisher }
  claim if succeeds {
    are_distinct(result.answers.filter(name => not omitted.has(name)))
  }

  claim if succeeds {
    result.groups.all(name => not is_called_total(name))
      and result.answers.all(name => omitted.has(name) or not is_called_total(name))
  }

  Sheet { header, body } = sheet
  if header.cells.size < 2 {
    fail header.problem("expected a column of groups, and then a column for each answer")
  }

  var answers = List<Text>(), groups = List<Text>(), cells = List<List<Int>>(), total = 0
  for at, name in header.cells[1..] {
    invariant answers == header.cells[1..1 + at]
    invariant are_distinct(answers.filter(answer => not omitted.has(answer)))

    if not omitted.has(name) {
      refuse_total(name, "column", "remove it or name it with --omit", header)
      check_name(name, "answer", header, is_new: not answers.has(name))
    }

    answers.push(name)
  }

  // A spreadsheet exports its blank lines as lines of empty cells.
  filled = body.filter(record => record.cells.any(cell => not cell.is_empty()))
  var named = Set<Text>()
  for at, record in filled {
    invariant groups.size == at and cells.size == at
    invariant every done in 0..at { is_row_in(groups[done], cells[done], filled[done]) }

    name = record.cells[0]
    refuse_total(name, "row", "remove it", record)
    check_name(name, "group", record, is_new: named.add(name))
    groups.push(name)
    cells.push(read_row(record, edit total))
  }

  Counts { groups, answers, cells }
}

// A header like this isn't refused, since answers may well be called 1, 2 and 3.
fn Record.could_be_group(self, omitted: Omitted) -> Bool {
  not @cells[0].is_empty() and @cells[1..].all(cell => omitted.has(cell) or is_digits(cell))
}

// Every line that isn't blank is a group, with the name and the counts that are written there.
spec fn is_table_in(counts: Counts, sheet: Sheet) -> Bool {
  filled = sheet.body.filter(record => record.cells.any(cell => not cell.is_empty()))
  sheet.header.cells.size > 0
    and counts.answers == sheet.header.cells[1..]
    and counts.groups.size == filled.size
    and every at, record in filled { is_row_in(counts.groups[at], counts.cells[at], record) }
}

spec fn is_row_in(group: Text, row: [Int], record: Record) -> Bool {
  record.cells.size == 1 + row.size
    and record.cells[0] == group
    and every at, count in row { parsed_int(record.cells[1 + at]) == count }
}

spec fn is_group_line(record: Record, omitted: Omitted) -> Bool {
  every at, cell in record.cells {
    if at == 0 {
      cell != ""
    } else {
      omitted.has(cell) or every byte in cell.bytes { '0' <= byte <= '9' }
    }
  }
}

// True if `found` is one of the names, or is none because there aren't any.
spec fn names_one_of(found: Text?, names: [Text]) -> Bool {
  if found is some(name) { names.has(name) } else { names.is_empty() }
}

spec fn totals_rows(counts: Counts) -> [Text] {
  totals_among(counts.groups, counts.row_sums(), transposed(counts.cells, counts.answers.size))
}

spec fn totals_columns(counts: Counts) -> [Text] {
  totals_among(counts.answers, counts.column_sums(), counts.cells)
}

spec fn totals_among(names: [Text], sums: [Int], crossing: [List<Int>]) -> [Text] {
  range_list(0, names.size).filter(at => is_totals(at, sums, crossing)).map(at => names[at])
}

spec fn is_totals(at: Int, sums: [Int], crossing: [List<Int>]) -> Bool {
  sums.count(sum => sum > 0) >= 3 and every line in crossing {
    0 <= at < line.size and line[at] == line[..at].sum() + line[at + 1..].sum()
  }
}

// Reads a group's counts, and adds them to `total` to make sure that every sum of counts fits.
fn read_row(record: Record, edit total: Int) -> List<Int> {
  require record.cells.size > 0
  claim if succeeds { is_row_in(record.cells[0], result, record) }

  var row = List<Int>()
  for cell in record.cells[1..] {
    count = read_count(cell, record)
    total = total.checked_add(count) else fail record.problem("the counts are too large to add up")
    row.push(count)
  }

  row
}

fn check_name(name: Str, kind: Str, record: Record, is_new: Bool) {
  if name.is_empty() { fail record.problem("every {kind} needs a name") }
  if not is_new { fail record.problem("the {kind} \"{name}\" appears twice") }
}

fn read_count(cell: Str, record: Record) -> Int {
  if cell.is_empty() { fail record.problem("a count is blank (write 0 for none)") }
  if not is_digits(cell) {
    fail record.problem("\"{cell}\" isn't a count, which is a whole number from 0 up")
  }

  cell.to_int() else fail record.problem("the count {cell} is too large")
}

fn is_called_total(name: Str) -> Bool {
  name.lower_ascii() is "total" | "totals" | "grand total" | "sum"
}

// Totals that were left in the table would count every answer twice. Their name is enough, since
// they may be out of date, or include some of the omitted answers.
fn refuse_total(name: Str, kind: Str, remedy: Str, record: Record) {
  claim fails == is_called_total(name)

  if is_called_total(name) {
    fail record.problem(
      "the {kind} \"{name}\" looks like totals, so {remedy}, or rename it if it's real data"
    )
  }
}

// "All" is often a real answer, so it's only refused if it adds up. Each of the `crossing` lines
// has a count for each name.
fn refuse_all_as_totals(names: [Text], crossing: [List<Int>], kind: Str) {
  crossing_sums = crossing.map(line => line.sum())
  for at, name in names {
    if name.lower_ascii() == "all" and adds_up_others(at, crossing, crossing_sums) {
      fail BadInput { message: "the {kind} \"{name}\" adds up the others, so remove or rename it" }
    }
  }
}

fn find_totals_rows(counts: Counts) -> List<Text> {
  find_totals(counts.groups, counts.group_totals(), counts.columns())
}

fn find_totals_columns(counts: Counts) -> List<Text> {
  find_totals(counts.answers, counts.answer_totals(), counts.cells)
}

// Lists the row or column that adds up the others, if two or more of those have answers. It has
// half of all the answers, so there can't be another. It isn't refused, since real data can add up.
fn find_totals(names: [Text], sums: [Int], crossing: [List<Int>]) -> List<Text> {
  claim result == totals_among(names, sums, crossing)

  var found = List<Text>()
  if sums.count(sum => sum > 0) < 3 { return found }
  crossing_sums = crossing.map(line => line.sum())
  for at, name in names {
    invariant found == totals_among(names[..at], sums, crossing)

    prove totals_among(names[..at + 1], sums, crossing)
      == totals_among(names[..at], sums, crossing)
        + if is_totals(at, sums, crossing) { [name] } else { [] }
    if adds_up_others(at, crossing, crossing_sums) { found.push(name) }
  }

  found
}

fn adds_up_others(at: Size, crossing: [List<Int>], crossing_sums: [Int]) -> Bool {
  proved require crossing_sums == crossing.map(line => line.sum())
  claim result == every line in crossing {
    at < line.size and line[at] == line[..at].sum() + line[at + 1..].sum()
  }

  for index, line in crossing {
    if line[at] != crossing_sums[index] - line[at] { return false }
  }

  true
}

// The names of the columns that hold the group and the answer. Either can be left out if only two
// columns could be meant.
pub data Columns { group: Text? = none, answer: Text? = none }

// Counts raw rows, which have a line for each respondent.
pub fn read_rows(text: Str, columns: Columns, omitted: Omitted = Omitted.nothing()) -> Survey {
  claim if succeeds { result.counts.total() > 0 }
  claim if succeeds {
    are_distinct(result.counts.answers) and result.counts.method == :fisher
  }

  // The counts are those of the two columns that were chosen.
  claim if succeeds {
    sheet = read_sheet(text, :rows(columns))
    (group_at, answer_at) = choose_columns(sheet.header, columns)
    every g, group in result.counts.groups {
      every a, answer in result.counts.answers {
        result.counts.cells[g][a] == sheet.body.count(
          record => record.cells.get(group_at) == group and record.cells.get(answer_at) == answer
        )
      }
    }
  }

  // No omitted answer is tested. Its rows are counted under its own name instead.
  claim if succeeds {
    sheet = read_sheet(text, :rows(columns))
    (group_at, answer_at) = choose_columns(sheet.header, columns)
    result.omissions.size == omitted.answers.size and every at, answer in omitted.answers {
      not result.counts.answers.has(answer)
        and result.omissions[at].answer == answer
        and result.omissions[at].times == sheet.body.count(
          record => record.cells.get(group_at) != "" and record.cells.get(answer_at) == answer
        )
    }
  }

  // Only a blank in one of those columns gets a row left out.
  claim if succeeds {
    sheet = read_sheet(text, :rows(columns))
    (group_at, answer_at) = choose_columns(sheet.header, columns)
    result.left_out == sheet.body.count(
      record => record.cells.get(group_at) == "" or record.cells.get(answer_at) == ""
    )
  }

  // A first line that could be a respondent is warned of, whatever is omitted.
  claim if succeeds {
    sheet = read_sheet(text, :rows(columns))
    (group_at, answer_at) = choose_columns(sheet.header, columns)
    result.header_looks_like_data == (sheet.repeats_name(group_at) or sheet.repeats_name(answer_at))
  }

  // Every line of the CSV after the header is counted once, or is among those left out or omitted.
  claim if succeeds {
    times_omitted = result.omissions.sum(each => each.times)
    has_lines(text, 1 + result.counts.number_of_answers() + result.left_out + times_omitted)
  }

  Sheet { header, body } = take read_sheet(text, :rows(columns))
  (group_at, answer_at) = choose_columns(header, columns)

  // It's probably a title, and the real header below it would be counted as a respondent.
  if header.cells[group_at].is_empty() or header.cells[answer_at].is_empty() {
    fail header.problem("the group and answer columns need names")
  }

  responses =
    body.map(record => Response { group: record.cells[group_at], answer: record.cells[answer_at] })
  written = survey.count(responses)
  counts = omitted.delete_from(written.counts)
  prove every answer in omitted.answers {
    omission.total_under(answer, written.counts)
      == responses.count(response => response.group != "" and response.answer == answer)
  } by {
    omission.total_of_only_column(answer, written.counts)
  }

  if counts.total() <= 0 { fail BadInput { message: "there are no answers to test" } }

  // This isn't refused, since a column called "smoker" may well hold "smoker" and "nonsmoker".
  header_recurs = responses.any(
    response => response.group == header.cells[group_at]
      or response.answer == header.cells[answer_at]
  )

  Survey {
    counts,
    left_out: written.left_out,
    omissions: omitted.count_in(written.counts),
    header_looks_like_data: header_recurs,
  }
}

spec fn Sheet.repeats_name(self, column: Int) -> Bool {
  any record in @body { record.cells.get(column) == @header.cells.get(column) }
}

fn choose_columns(header: Record, columns: Columns) -> (Size, Size) {
  if header.cells.size < 2 {
    fail header.problem("expected a group column and an answer column")
  }

  // The real header is probably below it, and would be counted as a respondent.
  if header.cells.all(name => name.is_empty()) { fail header.problem("the header is blank") }

  group = find_column(header, columns.group)
  answer = find_column(header, columns.answer)
  match (group, answer) {
    (some(a), some(b)) if a == b => fail BadInput { message: "--group and --answer are one column" }
    (some(a), some(b)) => (a, b)
    _ if header.cells.size > 2 => fail BadInput {
      message: "choose two columns with --group and --answer, from {column_list(header)}",
    }
    (some(a), none) => (a, 1 - a)
    (none, some(b)) => (1 - b, b)
    (none, none) => (0, 1)
  }
}

fn find_column(header: Record, wanted: Text?) -> Size? {
  name = try wanted
  at = header.cells.find(name)
    else fail header.problem("there's no column \"{name}\" among {column_list(header)}")
  if header.cells[at + 1..].has(name) { fail header.problem("the column \"{name}\" appears twice") }
  at
}

fn column_list(header: Record) -> Text { header.cells.map(name => "\"{name}\"").join(", ") }
