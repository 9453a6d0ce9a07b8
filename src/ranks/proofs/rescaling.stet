// Why a p-value in the test of ranks doesn't depend on which way the scale runs, or on answers that
// nobody gave. No other proof calls these lemmas. They stand behind what README.md says of scales.
import /src/common/probability { Probability }
import /src/proofs/combinatorics { factorials, factorials_ignore_order, factorials_of_joined }
import /src/proofs/list_sums { sum_by_pairing }
import /src/proofs/scoring { Scoring, rank_sum, ranks_after, unit_is_exact }
import /src/proofs/summing { listed_tables_have_totals, rank_sum_of_rest }
import /src/proofs/tables {
  cell_factorials, has_totals, is_p_value, likelihood, lists_every_table_once, minus, sums,
  tables_with, totals_without_first_row, transposed,
}

part rescaling_lemmas

pub spec fn mirrored(table: [List<Int>]) -> [List<Int>] { table.map(row => row.reversed()) }

pub proof fn reversing_keeps_p_value(
  p: Probability,
  table: [List<Int>],
  rows: [Int],
  columns: [Int],
) {
  require has_totals(table, rows, columns)
  claim has_totals(mirrored(table), rows, columns.reversed())
  claim is_p_value(:kruskal_wallis, p, table, rows, columns)
    == is_p_value(:kruskal_wallis, p, mirrored(table), rows, columns.reversed())

  change = Change { rows, columns, others: columns.reversed(), gain: gain_by_mirror(rows, columns) }
  listed_tables_have_totals(rows, columns)
  prove every one in tables_with(rows, columns) + [table] {
    change.takes(one, mirrored(one)) and mirrored(mirrored(one)) == one
  } by {
    mirror_has_totals(one, rows, columns)
    mirror_gains(one, rows, columns)
  }

  prove every other in tables_with(rows, change.others) {
    has_totals(mirrored(other), rows, columns) and mirrored(mirrored(other)) == other
  } by {
    mirror_has_totals(other, rows, change.others)
  }

  change.keeps_p_value(p, table, one => mirrored(one), other => mirrored(other))
}

pub spec fn with_zero(row: [Int], at: Int) -> [Int] {
  if 0 <= at <= row.size { row[..at] + [0] + row[at..] } else { row }
}

pub spec fn widened(table: [List<Int>], at: Int) -> [List<Int>] {
  table.map(row => with_zero(row, at))
}

pub proof fn unused_answer_keeps_p_value(
  p: Probability,
  table: [List<Int>],
  rows: [Int],
  columns: [Int],
  at: Int,
) {
  require has_totals(table, rows, columns), 0 <= at <= columns.size
  claim has_totals(widened(table, at), rows, with_zero(columns, at))
  claim is_p_value(:kruskal_wallis, p, table, rows, columns)
    == is_p_value(:kruskal_wallis, p, widened(table, at), rows, with_zero(columns, at))

  change = Change { rows, columns, others: with_zero(columns, at), gain: 0 }
  listed_tables_have_totals(rows, columns)
  prove every one in tables_with(rows, columns) + [table] {
    change.takes(one, widened(one, at)) and narrowed(widened(one, at), at) == one
  } by {
    widened_has_totals(one, rows, columns, at)
    widened_scores_alike(one, rows, columns, at)
  }

  prove every other in tables_with(rows, change.others) {
    has_totals(narrowed(other, at), rows, columns) and widened(narrowed(other, at), at) == other
  } by {
    narrowed_has_totals(other, rows, columns, at)
  }

  change.keeps_p_value(p, table, one => widened(one, at), other => narrowed(other, at))
}
