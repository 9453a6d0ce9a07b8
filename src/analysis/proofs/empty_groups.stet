// Why groups with no answers, as when all of theirs were omitted, can be left out of a test.
part of empty_groups

// True if `answered` is this table, less its groups that have no answers.
pub spec fn is_answered_as(counts: Counts, answered: Counts) -> Bool {
  answered.cells == counts.cells.filter(row => row.sum() > 0)
    and answered.answers == counts.answers
    and answered.method == counts.method
}

pub proof fn empty_groups_change_nothing(counts: Counts, answered: Counts) {
  require is_answered_as(counts, answered)
  claim tables_with(counts.row_sums(), counts.column_sums()).size
    == tables_with(answered.row_sums(), answered.column_sums()).size
  claim every p: Probability {
    answered.has_p_value(p) == counts.has_p_value(p)
      and answered.has_smallest_p_value(p) == counts.has_smallest_p_value(p)
  }

  (rows, columns) = (counts.row_sums(), counts.column_sums())
  answered_has_totals(counts.cells, rows, columns)
  prove answered.row_sums() == positive(rows) and answered.column_sums() == columns
  same_tables(rows, columns)
  same_tail(counts.method, counts.cells, rows, columns)
  prove every table in tables_with(rows, columns) {
    tail(counts.method, answered_rows(table), positive(rows), columns)
      == tail(counts.method, table, rows, columns)
  } by {
    same_tail(counts.method, table, rows, columns)
  }
}

spec fn positive(rows: [Int]) -> [Int] { rows.filter(size => size > 0) }
spec fn answered_rows(table: [List<Int>]) -> [List<Int>] { table.filter(row => row.sum() > 0) }

proof fn answered_has_totals(table: [List<Int>], rows: [Int], columns: [Int]) {
  require has_totals(table, rows, columns)
  decreases table.size
  claim has_totals(answered_rows(table), positive(rows), columns)

  if table.size > 0 {
    answered_has_totals(table[1..], rows[1..], minus(columns, table[0]))
    if rows[0] > 0 {
      prove positive(rows) == [rows[0]] + positive(rows[1..])
      totals_without_first_row(answered_rows(table), positive(rows), columns)
    } else {
      empty_line(table[0])  // An empty group takes nothing from the columns.
    }
  }
}

// Without their empty groups, the tables are the same ones in the same order.
proof fn same_tables(rows: [Int], columns: [Int]) {
  require rows.all(size => size >= 0)
  decreases rows.size
  claim tables_with(positive(rows), columns)
    == tables_with(rows, columns).map(table => answered_rows(table))

  if rows.size > 0 {
    later = rows[1..]
    firsts = rows_with(rows[0], columns.size)
    if rows[0] > 0 {
      prove positive(rows) == [rows[0]] + positive(later)
      prove every row in firsts {
        row.sum() > 0
          and tables_with(positive(later), minus(columns, row))
            == tables_with(later, minus(columns, row)).map(table => answered_rows(table))
      } by {
        tables.lists_every_row_once(rows[0], columns.size, row)
        same_tables(later, minus(columns, row))
      }

      same_after_rows(firsts, later, columns)
    } else {
      symmetry.only_empty_row(columns.size)
      empty = firsts[0]
      tables.lists_every_row_once(0, columns.size, empty)
      empty_line(empty)
      prove minus(columns, empty) == columns, positive(rows) == positive(later)
      prove tables_with(rows, columns) == tables_with(later, columns).map(one => [empty] + one)
      prove every one in tables_with(later, columns) {
        answered_rows([empty] + one) == answered_rows(one)
      }

      same_tables(later, columns)
    }
  }
}

proof fn same_after_rows(firsts: [List<Int>], later: [Int], columns: [Int]) {
  require every row in firsts {
    row.sum() > 0
      and tables_with(positive(later), minus(columns, row))
        == tables_with(later, minus(columns, row)).map(table => answered_rows(table))
  }

  decreases firsts.size
  claim firsts.flat_map(
    row => tables_with(positive(later), minus(columns, row)).map(rest => [row] + rest)
  )
    == firsts
      .flat_map(row => tables_with(later, minus(columns, row)).map(rest => [row] + rest))
      .map(table => answered_rows(table))

  if firsts.last() is some(row) {
    same_after_rows(firsts[..firsts.size - 1], later, columns)
    rests = tables_with(later, minus(columns, row))
    prove tables_with(positive(later), minus(columns, row)).map(rest => [row] + rest)
      == rests.map(rest => [row] + rest).map(table => answered_rows(table))
  }
}

proof fn same_tail(method: Method, table: [List<Int>], rows: [Int], columns: [Int]) {
  require has_totals(table, rows, columns)
  claim likelihoods(positive(rows), columns) == likelihoods(rows, columns)
  claim tail(method, answered_rows(table), positive(rows), columns)
    == tail(method, table, rows, columns)

  same_tables(rows, columns)
  same_sizes(rows)
  scoring = Scoring.of_totals(rows, columns)
  prove Scoring.of_totals(positive(rows), columns) == scoring
  summing.listed_tables_have_totals(rows, columns)
  prove every one in tables_with(rows, columns) + [table] {
    likelihood(answered_rows(one), positive(rows), columns) == likelihood(one, rows, columns)
      and scoring.spread(answered_rows(one)) == scoring.spread(one)
  } by {
    same_cells(one, columns.size, scoring)
  }
}

proof fn same_sizes(rows: [Int]) {
  decreases rows.size
  claim factorials(positive(rows)) == factorials(rows)
  claim product(positive(rows).map(size => max(size, 1))) == product(rows.map(size => max(size, 1)))

  if rows.size > 0 {
    same_sizes(rows[1..])
    factorials_by_first(rows)
    prove rows.map(size => max(size, 1))[1..] == rows[1..].map(size => max(size, 1))
    if rows[0] > 0 {
      factorials_by_first(positive(rows))
      prove positive(rows).map(size => max(size, 1))[1..]
        == positive(rows[1..]).map(size => max(size, 1))
    }
  }
}

proof fn same_cells(table: [List<Int>], width: Int, scoring: Scoring) {
  require table.all(row => is_row(row, width))
  decreases table.size
  claim cell_factorials(answered_rows(table)) == cell_factorials(table)
  claim scoring.spread(answered_rows(table)) == scoring.spread(table)

  if table.size > 0 {
    (row, later) = (table[0], table[1..])
    same_cells(later, width, scoring)
    cell_factorials_by_rows(row, later)
    if row.sum() > 0 { cell_factorials_by_rows(row, answered_rows(later)) } else { empty_line(row) }
  }
}
