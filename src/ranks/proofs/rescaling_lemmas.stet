// The lemmas that pair off the tables on one scale with those on another.
part of rescaling

// A change from one list of column totals to another, which adds `gain` to every spread.
spec data Change { rows: List<Int>, columns: List<Int>, others: List<Int>, gain: Int }

spec fn Change.takes(self, table: [List<Int>], other: [List<Int>]) -> Bool {
  has_totals(other, @rows, @others)
    and likelihood(other, @rows, @others) == likelihood(table, @rows, @columns)
    and Scoring.of_totals(@rows, @others).spread(other)
      == Scoring.of_totals(@rows, @columns).spread(table) + @gain
}

proof fn Change.keeps_p_value(
  self,
  p: Probability,
  table: [List<Int>],
  forth: fn([List<Int>]) -> [List<Int>],
  back: fn([List<Int>]) -> [List<Int>],
) {
  require @takes(table, forth(table))
  require every one in tables_with(@rows, @columns) {
    @takes(one, forth(one)) and back(forth(one)) == one
  }

  require every other in tables_with(@rows, @others) {
    has_totals(back(other), @rows, @columns) and forth(back(other)) == other
  }

  claim is_p_value(:kruskal_wallis, p, table, @rows, @columns)
    == is_p_value(:kruskal_wallis, p, forth(table), @rows, @others)

  (all, others) = (tables_with(@rows, @columns), tables_with(@rows, @others))
  (before, after) = (Scoring.of_totals(@rows, @columns), Scoring.of_totals(@rows, @others))
  (limit, other_limit) = (before.spread(table), after.spread(forth(table)))
  prove every one in all { others.count_of(forth(one)) == 1 } by {
    lists_every_table_once(@rows, @others, forth(one))
  }

  sum_by_pairing(
    all,
    others,
    one => forth(one),
    other => back(other),
    one => likelihood(one, @rows, @columns),
    other => likelihood(other, @rows, @others),
  )
  sum_by_pairing(
    all,
    others,
    one => forth(one),
    other => back(other),
    one => if before.spread(one) >= limit { likelihood(one, @rows, @columns) } else { 0 },
    other => if after.spread(other) >= other_limit { likelihood(other, @rows, @others) } else { 0 },
  )
}

proof fn rank_sum_of_joined(low: [Int], high: [Int], below: [Int], above: [Int], taken: Int) {
  require low.size == below.size
  decreases low.size
  claim rank_sum(low + high, ranks_after(taken, below + above))
    == rank_sum(low, ranks_after(taken, below))
      + rank_sum(high, ranks_after(taken + below.sum(), above))

  if low.size > 0 {
    rank_sum_of_joined(low[1..], high, below[1..], above, taken + below[0])
  }
}

proof fn mirror_has_totals(table: [List<Int>], rows: [Int], columns: [Int]) {
  require has_totals(table, rows, columns)
  claim has_totals(mirrored(table), rows, columns.reversed()) and mirrored(mirrored(table)) == table
  claim likelihood(mirrored(table), rows, columns.reversed()) == likelihood(table, rows, columns)

  width = columns.size
  prove every at in 0..width {
    transposed(mirrored(table), width)[at] == transposed(table, width)[width - 1 - at]
  }

  prove every row in table { factorials(row.reversed()) == factorials(row) } by {
    factorials_ignore_order(row, row.reversed())
  }

  prove mirrored(table).map(row => factorials(row)) == table.map(row => factorials(row))
  factorials_ignore_order(columns, columns.reversed())
}

// An answer's two ranks, from either end, always add up to the same number.
proof fn mirrored_rank_sum(row: [Int], columns: [Int], taken: Int) {
  require row.size == columns.size
  decreases row.size
  claim rank_sum(row.reversed(), ranks_after(0, columns.reversed()))
      + rank_sum(row, ranks_after(taken, columns))
    == 2 * (taken + columns.sum() + 1) * row.sum()

  if row.size > 0 {
    (rest, later) = (row[1..].reversed(), columns[1..].reversed())
    mirrored_rank_sum(row[1..], columns[1..], taken + columns[0])
    prove row.reversed() == rest + [row[0]], columns.reversed() == later + [columns[0]]
    prove row.sum() == row[0] + row[1..].sum(),
      columns.sum() == columns[0] + later.sum(),
      later.sum() == columns[1..].sum()
    rank_sum_of_joined(rest, [row[0]], later, [columns[0]], 0)
    scoring.rank_sum_by_first(row, columns, taken)
    scoring.rank_sum_by_first([row[0]], [columns[0]], later.sum())
  }
}

spec fn gain_by_mirror(rows: [Int], columns: [Int]) -> Int {
  before = Scoring.of_totals(rows, columns)
  gain_of(before.unit, 2 * (columns.sum() + 1), rows.sum(), rank_sum(columns, before.ranks))
}

// What reversing adds to the spread of some answers that have this rank sum, however they're
// grouped.
spec fn gain_of(unit: Int, both_ranks: Int, size: Int, sum: Int) -> Int {
  unit * both_ranks * (both_ranks * size - 2 * sum)
}

proof fn mirror_gains(table: [List<Int>], rows: [Int], columns: [Int]) {
  require has_totals(table, rows, columns)

  spec before = Scoring.of_totals(rows, columns)
  spec after = Scoring.of_totals(rows, columns.reversed())
  claim after.spread(mirrored(table)) == before.spread(table) + gain_by_mirror(rows, columns)

  both = 2 * (columns.sum() + 1)
  prove every at, row in table {
    after.of_group(rank_sum(row.reversed(), after.ranks), row.reversed().sum())
      == before.of_group(rank_sum(row, before.ranks), row.sum())
        + gain_of(before.unit, both, row.sum(), rank_sum(row, before.ranks))
  } by {
    mirrored_rank_sum(row, columns, 0)
    prove row.reversed().sum() == row.sum(), row.sum() == rows[at]
    if row.sum() > 0 { unit_is_exact(rows, columns, at) } else { no_ranks(row, before.ranks) }
    one_group_gains(before, after, both, row.sum(), rank_sum(row, before.ranks))
  }

  gains_add_up(table, rows, columns, before, both)
}

proof fn one_group_gains(before: Scoring, after: Scoring, both: Int, size: Int, sum: Int) {
  require before.unit == after.unit
  require if size > 0 { before.unit / size * size == before.unit } else { size == 0 and sum == 0 }
  claim after.of_group(both * size - sum, size)
    == before.of_group(sum, size) + gain_of(before.unit, both, size, sum)
}

proof fn no_ranks(row: [Int], ranks: [Int]) {
  require row.all(count => count >= 0), row.sum() <= 0
  decreases row.size
  claim rank_sum(row, ranks) == 0

  if row.size > 0 and ranks.size > 0 { no_ranks(row[1..], ranks[1..]) }
}

proof fn gains_add_up(table: [List<Int>], rows: [Int], columns: [Int], before: Scoring, both: Int) {
  require has_totals(table, rows, columns)
  decreases table.size
  claim table.sum(row => gain_of(before.unit, both, row.sum(), rank_sum(row, before.ranks)))
    == gain_of(before.unit, both, rows.sum(), rank_sum(columns, before.ranks))

  if table.size > 0 {
    totals_without_first_row(table, rows, columns)
    gains_add_up(table[1..], rows[1..], minus(columns, table[0]), before, both)
    rank_sum_of_rest(table[0], columns, before.ranks)
  } else {
    no_ranks(columns, before.ranks)
  }
}

spec fn narrowed(table: [List<Int>], at: Int) -> [List<Int>] {
  table.map(row => if 0 <= at < row.size { row.without(at) } else { row })
}

proof fn widened_has_totals(table: [List<Int>], rows: [Int], columns: [Int], at: Int) {
  require table.all(row => row.size == columns.size), 0 <= at <= columns.size

  spec wide = widened(table, at)
  claim has_totals(wide, rows, with_zero(columns, at)) == has_totals(table, rows, columns)
  claim narrowed(wide, at) == table

  width = columns.size

  prove sums(wide) == sums(table)
  prove every column in 0..at {
    transposed(wide, width + 1)[column] == transposed(table, width)[column]
  }

  prove every column in at + 1..width + 1 {
    transposed(wide, width + 1)[column] == transposed(table, width)[column - 1]
  }

  prove transposed(wide, width + 1)[at].all(count => count == 0)
}

proof fn narrowed_has_totals(table: [List<Int>], rows: [Int], columns: [Int], at: Int) {
  require has_totals(table, rows, with_zero(columns, at)), 0 <= at <= columns.size
  claim has_totals(narrowed(table, at), rows, columns) and widened(narrowed(table, at), at) == table

  prove widened(narrowed(table, at), at) == table

  widened_has_totals(narrowed(table, at), rows, columns, at)
}

proof fn widened_scores_alike(table: [List<Int>], rows: [Int], columns: [Int], at: Int) {
  require table.all(row => row.size == columns.size), 0 <= at <= columns.size

  spec others = with_zero(columns, at)
  claim likelihood(widened(table, at), rows, others) == likelihood(table, rows, columns)
  claim Scoring.of_totals(rows, others).spread(widened(table, at))
    == Scoring.of_totals(rows, columns).spread(table)

  prove every row in table {
    factorials(with_zero(row, at)) == factorials(row)
      and with_zero(row, at).sum() == row.sum()
      and rank_sum(with_zero(row, at), ranks_after(0, others))
        == rank_sum(row, ranks_after(0, columns))
  } by {
    zero_changes_nothing(row, columns, at)
  }

  zero_changes_nothing(columns, columns, at)
  prove widened(table, at).map(row => factorials(row)) == table.map(row => factorials(row))
  prove cell_factorials(widened(table, at)) == cell_factorials(table)
}

proof fn zero_changes_nothing(row: [Int], columns: [Int], at: Int) {
  require row.size == columns.size, 0 <= at <= columns.size
  claim factorials(with_zero(row, at)) == factorials(row)
  claim rank_sum(with_zero(row, at), ranks_after(0, with_zero(columns, at)))
    == rank_sum(row, ranks_after(0, columns))

  (low, high, below, above) = (row[..at], row[at..], columns[..at], columns[at..])
  prove low + high == row,
    below + above == columns,
    factorials([0]) == 1,
    (below + [0]).sum() == below.sum()
  factorials_of_joined(low, high)
  factorials_of_joined(low, [0])
  factorials_of_joined(low + [0], high)
  rank_sum_of_joined(low, high, below, above, 0)
  rank_sum_of_joined(low, [0], below, [0], 0)
  rank_sum_of_joined(low + [0], high, below + [0], above, 0)
}
