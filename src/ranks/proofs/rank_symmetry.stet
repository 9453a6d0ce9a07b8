// Why a p-value in the test of ranks doesn't depend on the order of the groups.
import /src/common/probability { Probability }
import /src/proofs/combinatorics { factorials, factorials_ignore_order, product_ignores_order }
import /src/proofs/list_sums { sum_by_pairing }
import /src/proofs/scoring { Scoring, rank_sum }
import /src/proofs/splits { splits_of }
import /src/proofs/summing { listed_tables_have_totals, share_of }
import /src/proofs/tables {
  cell_factorials, has_totals, is_own_p_value, likelihood, likelihoods, lists_every_table_once,
  minus, sums, tables_with, tail_by_spread,
}
import ./listing { Lister }
import ./scored { Band, weight_in }

part rank_symmetry_lemmas

// No proof calls this. It stands behind what README.md says of order.
pub proof fn reordering_keeps_p_value(
  p: Probability,
  table: [List<Int>],
  other: [List<Int>],
  width: Int,
) {
  require width >= 0, is_permutation(table, other)
  claim is_own_p_value(:kruskal_wallis, p, table, width)
    == is_own_p_value(:kruskal_wallis, p, other, width)

  (rows, reordered, columns) = (sums(table), sums(other), share_of(table, width))
  lister = Lister { scoring: Scoring.of_totals(rows, columns), dealt: :answers }
  same_rows(lister, table, other, width)
  product_ignores_order(rows.map(size => max(size, 1)), reordered.map(size => max(size, 1)))
  factorials_ignore_order(rows, reordered)
  spread = lister.scoring.spread(table)
  weights_give_tail(lister, rows, rows, columns, spread)
  weights_give_tail(lister, rows, reordered, columns, spread)
}

// A dealer's weights for the rows in any order are in proportion to the analyst's likelihoods.
pub proof fn weights_give_tail(
  lister: Lister,
  reordered: [Int],
  rows: [Int],
  columns: [Int],
  limit: Int,
) {
  require is_permutation(reordered, rows), lister.scoring == Scoring.of_totals(rows, columns)

  spec unit = lister.dealt.unit(rows, columns)
  spec listed = lister.tables(reordered, columns)
  claim tail_by_spread(rows, columns, limit) == unit * weight_in(listed, Band.from(limit))
  claim likelihoods(rows, columns).sum() == unit * weight_in(listed, Band.from(0))

  tail_is_scaled(lister, rows, columns, limit)
  tail_is_scaled(lister, rows, columns, 0)
  rows_reordered(lister, reordered, rows, columns, Band.from(limit))
  every_spread_reaches_zero(rows, columns)
}
