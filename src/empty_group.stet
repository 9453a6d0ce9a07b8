// Why a group with no answers, as when all of them were omitted, doesn't change a p-value.
import ./combinatorics { factorials, factorials_by_first }
import ./method { Method }
import ./probability { Probability }
import ./rank_symmetry
import ./scoring { Scoring }
import ./summing { share_of, shares_add_up }
import ./symmetry
import ./tables {
  cell_factorials, cell_factorials_by_rows, is_p_value, is_row, likelihood, likelihoods, minus,
  rows_with, sums, tables_with, tail, tail_by_spread,
}

spec fn has_p_value(method: Method, p: Probability, table: [List<Int>], width: Int) -> Bool {
  is_p_value(method, p, table, sums(table), share_of(table, width))
}

pub proof fn empty_group_keeps_p_value(
  method: Method,
  p: Probability,
  above: [List<Int>],
  empty: [Int],
  below: [List<Int>],
) {
  spec width = empty.size

  require empty.all(count => count == 0), (above + below).all(row => is_row(row, width))

  claim has_p_value(method, p, above + [empty] + below, width)
    == has_p_value(method, p, above + below, width)

  (with_it, others) = (above + [empty] + below, above + below)
  symmetry.reordering_keeps_p_value(p, with_it, [empty] + others, width)
  rank_symmetry.reordering_keeps_p_value(p, with_it, [empty] + others, width)
  shares_add_up([empty], others, width)
  prove share_of([empty] + others, width) == share_of(others, width)
  prove sums([empty] + others) == [0] + sums(others)
  same_tails(method, empty, others, sums(others), share_of(others, width))
}

// With the empty group first, the tables are the same ones in the same order.
proof fn same_tails(method: Method, empty: [Int], table: [List<Int>], rows: [Int], columns: [Int]) {
  require empty.size == columns.size, empty.all(count => count == 0)
  claim likelihoods([0] + rows, columns) == likelihoods(rows, columns)
  claim tail(method, [empty] + table, [0] + rows, columns) == tail(method, table, rows, columns)

  symmetry.only_empty_row(columns.size)
  tables.lists_every_row_once(0, columns.size, empty)
  prove minus(columns, empty) == columns
  prove tables_with([0] + rows, columns) == tables_with(rows, columns).map(one => [empty] + one)
  factorials_by_first([0] + rows)
  prove ([0] + rows).map(size => max(size, 1)) == [1] + rows.map(size => max(size, 1))
  scoring = Scoring.of_totals(rows, columns)
  prove Scoring.of_totals([0] + rows, columns) == scoring
  prove every one in tables_with(rows, columns) + [table] {
    likelihood([empty] + one, [0] + rows, columns) == likelihood(one, rows, columns)
      and scoring.spread([empty] + one) == scoring.spread(one)
  } by {
    cell_factorials_by_rows(empty, one)
  }
}
