// Ways to take apart a sum over every table, for the proofs.
import ./list_sums { sum_of_flat_map }
import ./scoring { rank_sum }
import ./splits { is_split, lists_every_split_once, splits_of }
import ./tables { has_totals, lists_every_table_once, minus, sums, tables_with, transposed }

pub proof fn listed_tables_have_totals(rows: [Int], columns: [Int]) {
  claim every table in tables_with(rows, columns) { has_totals(table, rows, columns) }

  prove every table in tables_with(rows, columns) { has_totals(table, rows, columns) } by {
    lists_every_table_once(rows, columns, table)
  }
}

pub proof fn every_table_is_possible(rows: [Int], columns: [Int]) {
  claim every table in tables_with(rows, columns) {
    tables.likelihood(table, rows, columns) > 0
  } by {
    lists_every_table_once(rows, columns, table)
    tables.likelihood_is_exact(table, rows, columns)
  }
}

pub proof fn only_table(row: [Int]) {
  require row.all(count => count >= 0)
  claim has_totals([row], [row.sum()], row) and tables_with([row.sum()], row) == [[row]]

  prove sums(transposed([row], row.size)) == row

  lists_every_table_once([row.sum()], row, [row])
  prove every table in tables_with([row.sum()], row) { table == [row] } by {
    lists_every_table_once([row.sum()], row, table)
    prove table.size == 1
    prove every at in 0..row.size { transposed(table, row.size)[at] == [table[0][at]] }
    prove table[0] == row
  }
}

pub spec fn share_of(table: [List<Int>], width: Int) -> [Int] { sums(transposed(table, width)) }

pub proof fn shares_add_up(top: [List<Int>], bottom: [List<Int>], width: Int) {
  require width >= 0
  claim every at in 0..width {
    share_of(top + bottom, width)[at] == share_of(top, width)[at] + share_of(bottom, width)[at]
  }
}

pub proof fn totals_are_counts(table: [List<Int>], rows: [Int], columns: [Int]) {
  require has_totals(table, rows, columns)
  decreases table.size
  claim columns.all(total => total >= 0) and columns.sum() == rows.sum()

  if table.size > 0 {
    totals_are_counts(table[1..], rows[1..], minus(columns, table[0]))
    sum_of_minus(columns, table[0])
  }
}

pub proof fn sum_of_minus(columns: [Int], row: [Int]) {
  require row.size == columns.size
  decreases row.size
  claim minus(columns, row).sum() == columns.sum() - row.sum()

  if row.size > 0 { sum_of_minus(columns[1..], row[1..]) }
}

pub proof fn split_is_within(split: [Int], columns: [Int], size: Int) {
  decreases split.size
  claim if is_split(split, columns, size) { 0 <= size <= columns.sum() }

  if split.size > 0 and columns.size > 0 {
    split_is_within(split[1..], columns[1..], size - split[0])
  }
}

// A table has its totals exactly when its halves have theirs.
pub proof fn halves_have_totals(
  top: [List<Int>],
  bottom: [List<Int>],
  upper: [Int],
  lower: [Int],
  columns: [Int],
) {
  require top.size == upper.size

  spec share = share_of(top, columns.size)
  claim has_totals(top + bottom, upper + lower, columns)
    == (is_split(share, columns, upper.sum())
      and has_totals(top, upper, share)
      and has_totals(bottom, lower, minus(columns, share)))

  shares_add_up(top, bottom, columns.size)
  prove sums(top + bottom) == sums(top) + sums(bottom)
  if has_totals(top + bottom, upper + lower, columns) {
    totals_are_counts(top, upper, share)
    totals_are_counts(bottom, lower, minus(columns, share))
  } else if has_totals(bottom, lower, minus(columns, share)) {}
}

// The tables whose upper rows have this share of the columns.
pub spec fn tables_sharing(
  share: [Int],
  upper: [Int],
  lower: [Int],
  columns: [Int],
) -> [List<List<Int>>] {
  stacked(tables_with(upper, share), tables_with(lower, minus(columns, share)))
}

pub spec fn stacked(tops: [List<List<Int>>], bottoms: [List<List<Int>>]) -> [List<List<Int>>] {
  tops.flat_map(top => bottoms.map(bottom => top + bottom))
}

// Every table is made once from a share, an upper half that has it, and a lower half with the rest.
pub proof fn sum_by_shares(
  upper: [Int],
  lower: [Int],
  columns: [Int],
  term: fn([List<Int>]) -> Int,
) {
  spec shares = splits_of(columns, upper.sum())
  claim tables_with(upper + lower, columns).sum(table => term(table))
    == shares.sum(share => tables_sharing(share, upper, lower, columns).sum(table => term(table)))

  all = tables_with(upper + lower, columns)
  made = shares.flat_map(share => tables_sharing(share, upper, lower, columns))
  prove every table in all + made { made.count_of(table) == all.count_of(table) } by {
    made_once(table, upper, lower, columns)
    lists_every_table_once(upper + lower, columns, table)
  }

  prove is_permutation(all, made)
  sum_of_flat_map(
    shares,
    share => tables_sharing(share, upper, lower, columns),
    table => term(table),
  )
}

proof fn made_once(table: [List<Int>], upper: [Int], lower: [Int], columns: [Int]) {
  spec shares = splits_of(columns, upper.sum())
  claim shares.flat_map(share => tables_sharing(share, upper, lower, columns)).count_of(table)
    == Int(has_totals(table, upper + lower, columns))

  cut = min(upper.size, table.size)
  (top, bottom) = (table[..cut], table[cut..])
  own = share_of(top, columns.size)
  prove top + bottom == table
  prove every share in shares + [own] {
    tables_sharing(share, upper, lower, columns).count_of(table) == Int(
      share == own
        and has_totals(top, upper, own)
        and has_totals(bottom, lower, minus(columns, own))
    )
  } by {
    lists_every_split_once(share, columns, upper.sum())
    listed_tables_have_totals(upper, share)
    count_of_stacked(
      tables_with(upper, share),
      tables_with(lower, minus(columns, share)),
      upper.size,
      table,
    )
    lists_every_table_once(upper, share, top)
    lists_every_table_once(lower, minus(columns, share), bottom)
  }

  only_one_source(shares, own, share => tables_sharing(share, upper, lower, columns), table)
  if cut == upper.size { halves_have_totals(top, bottom, upper, lower, columns) }
}

proof fn only_one_source<T: Exact, U: Exact>(xs: [T], only: T, f: fn(T) -> [U], wanted: U) {
  require every x in xs { identical(x, only) or f(x).count_of(wanted) == 0 }
  decreases xs.size
  claim xs.flat_map(f).count_of(wanted) == xs.count_of(only) * f(only).count_of(wanted)

  if xs.size > 0 { only_one_source(xs[..xs.size - 1], only, f, wanted) }
}

proof fn count_of_stacked(
  tops: [List<List<Int>>],
  bottoms: [List<List<Int>>],
  height: Int,
  table: [List<Int>],
) {
  require height >= 0, tops.all(top => top.size == height)

  spec cut = min(height, table.size)
  claim stacked(tops, bottoms).count_of(table)
    == tops.count_of(table[..cut]) * bottoms.count_of(table[cut..])

  if tops.last() is some(last) {
    count_of_stacked(tops[..tops.size - 1], bottoms, height, table)
    count_under(last, bottoms, table)
  }
}

proof fn count_under(top: [List<Int>], bottoms: [List<List<Int>>], table: [List<Int>]) {
  decreases bottoms.size

  spec cut = min(top.size, table.size)
  claim bottoms.map(bottom => top + bottom).count_of(table)
    == if table[..cut] == top { bottoms.count_of(table[cut..]) } else { 0 }

  if bottoms.last() is some(last) { count_under(top, bottoms[..bottoms.size - 1], table) }
}

pub proof fn rank_sum_of_rest(row: [Int], columns: [Int], ranks: [Int]) {
  require row.size == columns.size
  decreases row.size
  claim rank_sum(minus(columns, row), ranks) == rank_sum(columns, ranks) - rank_sum(row, ranks)

  if row.size > 0 and ranks.size > 0 { rank_sum_of_rest(row[1..], columns[1..], ranks[1..]) }
}
