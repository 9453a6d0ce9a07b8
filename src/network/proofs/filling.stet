// Why filling a cell at a time, as the network does, meets every table once with its right weight.
// `tables_with` lists tables a row at a time, so here their rows are the network's columns.
import /src/proofs/combinatorics {
  cancel, choose, choose_by_factorials, factorial, factorials, factorials_by_first,
  factorials_ignore_order, factorials_of_joined,
}
import /src/proofs/list_sums { sum_of_flat_map, sum_within }
import /src/proofs/symmetry {
  matching, matching_by_first_row, matching_reordered, matching_transposed,
}
import /src/proofs/tables {
  cell_factorials_by_rows, lists_every_row_once, lists_every_table_once, minus, rows_with, sums,
  tables_with, transposed,
}
import ./position { Position }

part filling_lemmas

// The number of ways to finish a partial table of weight `partial` as one of weight `whole`.
pub spec fn endings_from(position: Position, partial: Int, whole: Int) -> Int {
  fillings(position.waiting, position.passed, position.in_column, position.later, partial, whole)
}

pub spec fn fillings(
  waiting: [Int],
  passed: [Int],
  in_column: Int,
  later: [Int],
  partial: Int,
  whole: Int,
) -> Int {
  decreases waiting.size

  if waiting.is_empty() {
    if in_column != 0 { return 0 }
    if later.size <= 1 { return Int(partial == whole) }
    return matching(later, passed, partial * factorials(passed), whole)
  }

  (in_row, others) = (waiting[0], waiting[1..])
  range_list(0, in_row + 1).sum(
    count => fillings(
      others,
      passed + [in_row - count],
      in_column - count,
      later,
      partial * choose(in_row, count),
      whole,
    )
  )
}

// From the start of a column, the endings are the tables with the totals that are left.
pub proof fn endings_are_tables(position: Position, rows: [Int], partial: Int, whole: Int) {
  require position.is_sound(), position.passed.is_empty(), is_permutation(position.waiting, rows)
  require rows.sum() == position.in_column + position.later.sum()

  spec columns = [position.in_column] + position.later
  claim endings_from(position, partial, whole)
    == matching(columns, rows, partial * factorials(rows), whole)

  fillings_are_tables(position.waiting, position.in_column, position.later, partial, whole)
  factorials_ignore_order(position.waiting, rows)
  matching_with_columns_reordered(
    columns,
    position.waiting,
    rows,
    partial * factorials(rows),
    whole,
  )
}

pub proof fn fillings_are_tables(
  rows: [Int],
  in_column: Int,
  later: [Int],
  partial: Int,
  whole: Int,
) {
  require rows.all(total => total >= 0), later.size > 0, rows.sum() == in_column + later.sum()

  spec columns = [in_column] + later
  claim fillings(rows, [], in_column, later, partial, whole)
    == matching(columns, rows, partial * factorials(rows), whole)

  fillings_by_column(rows, [], in_column, later, partial, whole)
  matching_by_first_row(columns, rows, partial * factorials(rows), whole)
  prove columns[1..] == later, factorials([]) == 1
  prove every cells in rows_with(in_column, rows.size) {
    [] + minus(rows, cells) == minus(rows, cells)
  }
}

// With one column, there's one table.
pub proof fn one_line_matches(total: Int, cells: [Int], partial: Int, whole: Int) {
  require cells.all(count => count >= 0), cells.sum() == total
  claim matching([total], cells, partial * factorials(cells), whole) == Int(partial == whole)

  all = tables_with([total], cells)
  prove sums(transposed([cells], cells.size)) == cells
  lists_every_table_once([total], cells, [cells])
  prove every table in all { table == [cells] } by {
    lists_every_table_once([total], cells, table)
    prove table.size == 1
    prove every at in 0..cells.size { transposed(table, cells.size)[at] == [table[0][at]] }
    prove table[0] == cells
  }

  prove all == [[cells]]
  cell_factorials_by_rows(cells, [])
  cancel(partial, whole, factorials(cells))
  unfold matching([total], cells, partial * factorials(cells), whole)
}

// The endings from a position are those from the positions that its steps reach.
pub proof fn endings_split(from: Position, reached: [Position], partial: Int, whole: Int) {
  require from.is_sound(), reached.size == max(from.most() + 1 - from.fewest(), 0)
  require every at, next in reached { from.leads_to(from.fewest() + at, next) }
  claim endings_from(from, partial, whole) == range_list(0, reached.size).sum(
    at => endings_from(
      reached.get(at) else Position.finished(),
      partial * choose(from.in_row(), from.fewest() + at),
      whole,
    )
  )

  (in_row, others) = (from.waiting[0], from.waiting[1..])
  prove from.waiting == [in_row] + others
  prove every count in 0..in_row + 1 {
    if count < from.fewest() or count > from.most() {
      after_count(from, count, partial, whole) == 0
    }
  } by {
    no_fillings(
      others,
      from.passed + [in_row - count],
      from.in_column - count,
      from.later,
      partial * choose(in_row, count),
      whole,
    )
  }

  sum_within(
    count => after_count(from, count, partial, whole),
    in_row + 1,
    from.fewest(),
    from.most() + 1,
  )
  prove every at, next in reached {
    endings_from(next, partial * choose(in_row, from.fewest() + at), whole)
      == after_count(from, from.fewest() + at, partial, whole)
  } by {
    merging_loses_nothing(from, from.fewest() + at, next, partial, whole)
  }

  prove range_list(from.fewest(), from.most() + 1)
      .map(count => after_count(from, count, partial, whole))
    == range_list(0, reached.size).map(
      at => endings_from(
        reached.get(at) else Position.finished(),
        partial * choose(from.in_row(), from.fewest() + at),
        whole,
      )
    )
}
