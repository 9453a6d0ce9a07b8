// Why the likelihoods that some totals allow don't depend on how the table is laid out.
import /src/common/probability { Probability }
import ./combinatorics {
  factorials, factorials_by_first, factorials_ignore_order, product_ignores_order,
}
import ./tables {
  cell_factorials, cell_factorials_by_rows, has_totals, is_own_p_value, is_p_value, is_row,
  likelihood, likelihood_is_exact, likelihoods, lists_every_table_once, minus, rows_with, sums,
  tables_with, tail_of, transposed,
}

part symmetry_lemmas

pub proof fn transposing_changes_nothing(rows: [Int], columns: [Int]) {
  claim is_permutation(likelihoods(rows, columns), likelihoods(columns, rows))

  prove every x in likelihoods(rows, columns) + likelihoods(columns, rows) {
    likelihoods(rows, columns).count_of(x) == likelihoods(columns, rows).count_of(x)
  } by {
    count_of_likelihood(rows, columns, x)
    count_of_likelihood(columns, rows, x)
    matching_transposed(rows, columns, factorials(rows) * factorials(columns), x)
  }
}

// True if `kept` has the totals that aren't 0, in any order.
pub spec fn is_rearranged(kept: [Int], totals: [Int]) -> Bool {
  totals.all(total => total >= 0) and is_permutation(kept, totals.filter(total => total > 0))
}

pub proof fn rearranging_changes_nothing(
  rows: [Int],
  columns: [Int],
  kept_rows: [Int],
  kept_columns: [Int],
) {
  require is_rearranged(kept_rows, rows), is_rearranged(kept_columns, columns)
  claim is_permutation(likelihoods(kept_rows, kept_columns), likelihoods(rows, columns))

  factorials_rearranged(kept_rows, rows)
  factorials_rearranged(kept_columns, columns)
  scale = factorials(rows) * factorials(columns)
  prove every x in likelihoods(kept_rows, kept_columns) + likelihoods(rows, columns) {
    likelihoods(kept_rows, kept_columns).count_of(x) == likelihoods(rows, columns).count_of(x)
  } by {
    count_of_likelihood(rows, columns, x)
    count_of_likelihood(kept_rows, kept_columns, x)
    matching_rearranged(kept_rows, rows, columns, scale, x)
    matching_transposed(kept_rows, columns, scale, x)
    matching_rearranged(kept_columns, columns, kept_rows, scale, x)
    matching_transposed(kept_rows, kept_columns, scale, x)
  }
}

// Two tables have the same p-value if one has the other's rows, or its columns, in another order.
// No proof calls this. It stands behind what README.md says of order.
pub proof fn reordering_keeps_p_value(
  p: Probability,
  table: [List<Int>],
  other: [List<Int>],
  width: Int,
) {
  spec (turned, other_turned) = (transposed(table, width), transposed(other, width))

  require width >= 0, table.all(row => is_row(row, width)), other.all(row => is_row(row, width))
  require is_permutation(table, other)
    or (is_permutation(turned, other_turned) and table.size == other.size)

  claim is_own_p_value(:fisher, p, table, width) == is_own_p_value(:fisher, p, other, width)

  if is_permutation(table, other) {
    rows_reordered(p, table, other, width)  // This is the main case.
  } else {
    // Reordered columns are reordered rows, once both tables are turned.
    transposing_keeps_p_value(p, table, sums(table), sums(turned))
    transposed_has_totals(table, sums(table), sums(turned))
    transposed_has_totals(other, sums(other), sums(other_turned))
    rows_reordered(p, turned, other_turned, table.size)
  }
}

pub proof fn transposing_keeps_p_value(
  p: Probability,
  table: [List<Int>],
  rows: [Int],
  columns: [Int],
) {
  require has_totals(table, rows, columns)
  claim is_p_value(:fisher, p, table, rows, columns)
    == is_p_value(:fisher, p, transposed(table, columns.size), columns, rows)

  transposing_changes_nothing(rows, columns)
  transposed_has_same_cells(table, columns.size)
}

// The number of tables for which `scale`, divided by the factorials of their cells, is `value`.
// Lists of likelihoods are compared by these counts, which split into sums as a table is filled.
pub spec fn matching(rows: [Int], columns: [Int], scale: Int, value: Int) -> Int {
  opaque

  tables_with(rows, columns).count(table => scale == value * cell_factorials(table))
}
