// The lemmas about the order of the groups.
part of rank_symmetry

proof fn tail_is_scaled(lister: Lister, rows: [Int], columns: [Int], limit: Int) {
  require lister.scoring == Scoring.of_totals(rows, columns)

  spec unit = lister.dealt.unit(rows, columns)
  spec band = Band.from(limit)
  claim tail_by_spread(rows, columns, limit) == unit * weight_in(lister.tables(rows, columns), band)

  scoring = Scoring.of_totals(rows, columns)
  listed_tables_have_totals(rows, columns)
  prove every table in tables_with(rows, columns) {
    likelihood(table, rows, columns) == unit * lister.dealt.weight(table, rows, columns)
  } by {
    lister.dealt.weight_is_exact(table, rows, columns)
  }

  lister.by_tables(rows, columns, band)
  sum_scaled(
    tables_with(rows, columns),
    unit,
    table => lister.table_in(table, rows, columns, band),
    table => if scoring.spread(table) >= limit { likelihood(table, rows, columns) } else { 0 },
  )
}

proof fn every_spread_reaches_zero(rows: [Int], columns: [Int]) {
  claim tail_by_spread(rows, columns, 0) == likelihoods(rows, columns).sum()

  scoring = Scoring.of_totals(rows, columns)
  prove every table in tables_with(rows, columns) { scoring.spread(table) >= 0 }
}

proof fn same_rows(lister: Lister, table: [List<Int>], other: [List<Int>], width: Int) {
  require is_permutation(table, other), width >= 0
  claim share_of(table, width) == share_of(other, width)
  claim lister.scoring.spread(table) == lister.scoring.spread(other)
  claim cell_factorials(table) == cell_factorials(other)

  prove every at in 0..width { share_of(table, width)[at] == share_of(other, width)[at] }

  product_ignores_order(table.map(row => factorials(row)), other.map(row => factorials(row)))
}

// Moves the first `height` rows to the bottom.
spec fn rotated(table: [List<Int>], height: Int) -> [List<Int>] {
  if 0 <= height <= table.size { table[height..] + table[..height] } else { table }
}

proof fn one_rotated(
  lister: Lister,
  table: [List<Int>],
  upper: [Int],
  lower: [Int],
  columns: [Int],
  band: Band,
) {
  require has_totals(table, upper + lower, columns)

  spec other = rotated(table, upper.size)
  claim tables_with(lower + upper, columns).count_of(other) == 1
    and rotated(other, lower.size) == table
  claim lister.table_in(table, upper + lower, columns, band)
    == lister.table_in(other, lower + upper, columns, band)

  same_rows(lister, table, other, columns.size)
  lists_every_table_once(lower + upper, columns, other)
  factorials_ignore_order(upper + lower, lower + upper)
}

proof fn halves_swapped(lister: Lister, upper: [Int], lower: [Int], columns: [Int], band: Band) {
  claim weight_in(lister.tables(upper + lower, columns), band)
    == weight_in(lister.tables(lower + upper, columns), band)

  (rows, swapped) = (upper + lower, lower + upper)
  (all, others) = (tables_with(rows, columns), tables_with(swapped, columns))
  prove every table in all {
    other = rotated(table, upper.size)
    others.count_of(other) == 1
      and rotated(other, lower.size) == table
      and lister.table_in(table, rows, columns, band)
        == lister.table_in(other, swapped, columns, band)
  } by {
    one_rotated(lister, table, upper, lower, columns, band)
  }

  prove every other in others {
    table = rotated(other, lower.size)
    all.count_of(table) == 1 and rotated(table, upper.size) == other
  } by {
    one_rotated(lister, other, lower, upper, columns, band)
  }

  sum_by_pairing(
    all,
    others,
    table => rotated(table, upper.size),
    table => rotated(table, lower.size),
    table => lister.table_in(table, rows, columns, band),
    table => lister.table_in(table, swapped, columns, band),
  )
  lister.by_tables(rows, columns, band)
}

proof fn rows_reordered(lister: Lister, rows: [Int], reordered: [Int], columns: [Int], band: Band) {
  require is_permutation(rows, reordered)
  decreases rows.size
  claim weight_in(lister.tables(rows, columns), band)
    == weight_in(lister.tables(reordered, columns), band)

  if rows.size > 0 {
    if reordered.find(rows[0]) is some(at) {
      (later, others) = (rows[1..], reordered[at + 1..] + reordered[..at])
      lifted = reordered[at..] + reordered[..at]
      prove reordered[..at] + reordered[at..] == reordered,
        lifted[1..] == others,
        is_permutation(later, others)
      halves_swapped(lister, reordered[..at], reordered[at..], columns, band)
      prove every row in splits_of(columns, rows[0]) {
        lister.with_row(row, later, columns, band) == lister.with_row(row, others, columns, band)
      } by {
        own = lister.scoring.of_group(rank_sum(row, lister.scoring.ranks), row.sum())
        rows_reordered(lister, later, others, minus(columns, row), band.less(own))
      }

      lister.by_first_row(rows, columns, band)
      lister.by_first_row(lifted, columns, band)
    }
  }
}
