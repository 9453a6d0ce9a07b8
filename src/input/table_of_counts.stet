// Reads a table of counts, whose header names the answers and whose first column names the groups.
import /src/common/counts { Counts, are_distinct }
import ./bad_input { BadInput }
import ./omission { Omitted }
import ./sheet { Record, Sheet, is_digits, read_sheet }
import ./survey { Survey }
import ./totals {
  is_called_total, name_to_warn_of, names_one_of, refuse_by_name, refuse_if_all_adds_up,
  totals_columns, totals_rows,
}

pub fn read_table(text: Str, omitted: Omitted = Omitted.nothing()) -> Survey {
  claim if succeeds { result.counts.total() > 0 and result.left_out == 0 }
  claim if succeeds {
    are_distinct(result.counts.answers) and result.counts.method == :fisher
  }

  // Whatever its counts, no row or column that's called Total is tested.
  claim if succeeds {
    every name in result.counts.groups + result.counts.answers { not is_called_total(name) }
  }

  // It's the table that's written there, less the omitted columns, which are counted instead.
  claim if succeeds {
    sheet = read_sheet(text, :counts)
    written = read_counts(sheet, omitted)
    is_table_in(written, sheet)
      and result.counts == omitted.delete_from(written)
      and result.omissions == omitted.count_in(written)
  }

  // A first line that could be a group, and totals that were left in, are warned of.
  claim if succeeds {
    result.header_looks_like_data == is_group_line(read_sheet(text, :counts).header, omitted)
  }

  claim if succeeds {
    written = read_counts(read_sheet(text, :counts), omitted)
    left_in = totals_columns(written).filter(name => not omitted.has(name))
    names_one_of(result.totals_row, totals_rows(result.counts) + totals_rows(written))
      and names_one_of(result.totals_column, totals_columns(result.counts) + left_in)
  }

  sheet = read_sheet(text, :counts)
  written = read_counts(sheet, omitted)
  counts = omitted.delete_from(written)
  if counts.total() <= 0 { fail BadInput { message: "there are no answers to test" } }
  refuse_if_all_adds_up(counts)
  Survey {
    counts,
    omissions: omitted.count_in(written),
    header_looks_like_data: could_be_group(sheet.header, omitted),
    totals_row: name_to_warn_of(:row, counts, written, omitted),
    totals_column: name_to_warn_of(:column, counts, written, omitted),
  }
}

// Reads every column, since the omitted ones have to be counted too. Only they may share a name.
fn read_counts(sheet: Sheet, omitted: Omitted) -> Counts {
  claim if succeeds { is_table_in(result, sheet) and result.method == :fisher }
  claim if succeeds {
    are_distinct(result.answers.filter(name => not omitted.has(name)))
  }

  claim if succeeds {
    result.groups.all(name => not is_called_total(name))
      and result.answers.all(name => omitted.has(name) or not is_called_total(name))
  }

  Sheet { header, body } = sheet
  if header.cells.size < 2 {
    fail header.problem("expected a column of groups, and then a column for each answer")
  }

  var answers = List<Text>(), groups = List<Text>(), cells = List<List<Int>>(), total = 0
  for at, name in header.cells[1..] {
    invariant answers == header.cells[1..1 + at]

    refuse_by_name(name, :column, header, omitted)
    if not omitted.has(name) {
      check_name(name, "answer", header, is_new: not answers.has(name))
    }

    answers.push(name)
  }

  // A spreadsheet exports its blank lines as lines of empty cells.
  filled = body.filter(record => record.cells.any(cell => not cell.is_empty()))
  var named = Set<Text>()
  for at, record in filled {
    invariant groups.size == at and cells.size == at
    invariant every done in 0..at { is_row_in(groups[done], cells[done], filled[done]) }

    name = record.cells[0]
    refuse_by_name(name, :row, record, omitted)
    check_name(name, "group", record, is_new: named.add(name))
    groups.push(name)
    cells.push(read_row(record, edit total))
  }

  Counts { groups, answers, cells }
}

// A header like this isn't refused, since answers may well be called 1, 2 and 3.
fn could_be_group(header: Record, omitted: Omitted) -> Bool {
  not header.cells[0].is_empty()
    and header.cells[1..].all(cell => omitted.has(cell) or is_digits(cell))
}

// Every line that isn't blank is a group, with the name and the counts that are written there.
spec fn is_table_in(counts: Counts, sheet: Sheet) -> Bool {
  filled = sheet.body.filter(record => record.cells.any(cell => not cell.is_empty()))
  sheet.header.cells.size > 0
    and counts.answers == sheet.header.cells[1..]
    and counts.groups.size == filled.size
    and every at, record in filled { is_row_in(counts.groups[at], counts.cells[at], record) }
}

spec fn is_row_in(group: Text, row: [Int], record: Record) -> Bool {
  record.cells.size == 1 + row.size
    and record.cells[0] == group
    and every at, count in row { parsed_int(record.cells[1 + at]) == count }
}

spec fn is_group_line(record: Record, omitted: Omitted) -> Bool {
  every at, cell in record.cells {
    if at == 0 {
      cell != ""
    } else {
      omitted.has(cell) or every byte in cell.bytes { '0' <= byte <= '9' }
    }
  }
}

// Reads a group's counts, and adds them to `total` to make sure that every sum of counts fits.
fn read_row(record: Record, edit total: Int) -> List<Int> {
  require record.cells.size > 0
  claim if succeeds { is_row_in(record.cells[0], result, record) }

  var row = List<Int>()
  for cell in record.cells[1..] {
    count = read_count(cell, record)
    total = total.checked_add(count) else fail record.problem("the counts are too large to add up")
    row.push(count)
  }

  row
}

fn check_name(name: Str, kind: Str, record: Record, is_new: Bool) {
  if name.is_empty() { fail record.problem("every {kind} needs a name") }
  if not is_new { fail record.problem("the {kind} \"{name}\" appears twice") }
}

fn read_count(cell: Str, record: Record) -> Int {
  if cell.is_empty() { fail record.problem("a count is blank (write 0 for none)") }
  if not is_digits(cell) {
    fail record.problem("\"{cell}\" isn't a count, which is a whole number from 0 up")
  }

  cell.to_int() else fail record.problem("the count {cell} is too large")
}
