// Chooses the separator of the analyst's CSV file, and splits the file into trimmed cells.
import csv
import unicode
import ./bad_input { BadInput }

// A line of the file, with its cells trimmed.
pub data Record { line: Int, cells: List<Text> }

pub data Sheet { header: Record, body: List<Record> }

pub fn Record.problem(self, message: Str) -> BadInput {
  BadInput { message: "line {@line}: {message}" }
}

const separators: List<csv.Separator> = [',', ';', '\t', '|']

// True if the CSV has this many lines that aren't blank, with some separator.
pub spec fn has_lines(text: Str, lines: Int) -> Bool {
  any separator: u8 {
    csv.table_of(csv.without_bom(text, true), separator).size == lines
  }
}

// What the file is meant to hold.
pub type Content = counts | rows(Columns)

// The names of the columns that hold the group and the answer. Either can be left out if only two
// columns could be meant.
pub data Columns { group: Text? = none, answer: Text? = none }

pub fn read_sheet(text: Str, content: Content) -> Sheet {
  claim if succeeds { has_lines(text, 1 + result.body.size) }

  split_sheet(text, choose_separator(text, content))
}

// Judges each separator by the whole file, so that the order of its lines and columns can't matter.
// If none suits the content, this returns the likeliest, to find the file's problem with.
fn choose_separator(text: Str, content: Content) -> csv.Separator {
  in_header = separators.filter(separator => splits_header(text, separator))
  if in_header is [only] { return only }

  var likeliest = csv.guess_separator(text), suitable = List<csv.Separator>()
  for separator in in_header {
    sheet = split_sheet(text, separator) catch _ { continue }
    likeliest = separator
    if sheet.could_hold(content) { suitable.push(separator) }
  }

  if suitable is [one, other, ..] {
    fail BadInput {
      message: "the cells could be separated by {spelled(one)} or by {spelled(other)}, "
        + "so put quotes around a name in the header",
    }
  }

  suitable.first() else likeliest
}

fn splits_header(text: Str, separator: csv.Separator) -> Bool {
  var reader = csv.reader(text, separator)
  (reader.next() catch _ { false }) and reader.row.size > 1
}

fn Sheet.could_hold(self, content: Content) -> Bool {
  match content {
    :counts => @body.all(record => record.cells[1..].all(cell => is_digits(cell)))
    :rows(Columns { group, answer }) => @header.has_column(group) and @header.has_column(answer)
  }
}

fn Record.has_column(self, wanted: Text?) -> Bool {
  if wanted is some(name) { @cells.has(name) } else { true }
}

pub fn is_digits(cell: Str) -> Bool { cell.bytes.all(byte => byte.is_digit()) }

fn spelled(separator: csv.Separator) -> Text {
  if separator == '\t' { "tabs" } else { "\"{Char(separator)}\"" }
}

// Every record of the result has as many cells as its header.
fn split_sheet(text: Str, separator: csv.Separator) -> Sheet {
  claim if succeeds {
    1 + result.body.size == csv.table_of(csv.without_bom(text, true), separator).size
  }

  var reader = csv.reader(text, separator), records = List<Record>()
  while reader.next() catch e {
    fail BadInput { message: "line {e.line}: {e.kind.message()}" }
  } {
    cells: List<Text> = reader.row.map(cell => copy unicode.trim(cell))
    records.push(Record { line: reader.line, cells })
  }

  if records.is_empty() { fail BadInput { message: "the input is empty" } }
  header = records.remove(0)
  for record in records {
    if record.cells.size != header.cells.size {
      found = record.cells.size.with_noun("cell", "cells")
      fail record.problem("found {found}, but the header has {header.cells.size}")
    }
  }

  Sheet { header, body: records }
}
