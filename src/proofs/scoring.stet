// What a table's spread is, for claims. None of this is built, and it shares nothing with the code
// that it judges.
//
// To keep to whole numbers, ranks are doubled and spreads are multiplied by a `unit`, the product
// of the groups' sizes. All tables with the same totals share it, so it changes no comparison.
import ./combinatorics { product }

pub spec data Scoring { ranks: List<Int>, unit: Int }

pub spec fn Scoring.of_totals(rows: [Int], columns: [Int]) -> Scoring {
  Scoring { ranks: ranks_after(0, columns), unit: product(rows.map(size => max(size, 1))) }
}

// Each column's first rank plus its last, if `taken` ranks have gone to lower answers.
pub spec fn ranks_after(taken: Int, columns: [Int]) -> [Int] {
  decreases columns.size
  claim result.size == columns.size

  if columns.is_empty() { return [] }
  [(taken + 1) + (taken + columns[0])] + ranks_after(taken + columns[0], columns[1..])
}

pub proof fn ranks_by_position(taken: Int, columns: [Int], at: Int) {
  require 0 <= at < columns.size
  decreases at
  claim ranks_after(taken, columns)[at] == 2 * (taken + columns[..at].sum()) + columns[at] + 1

  if at > 0 { ranks_by_position(taken + columns[0], columns[1..], at - 1) }
}

pub spec fn rank_sum(row: [Int], ranks: [Int]) -> Int {
  decreases row.size

  if row.is_empty() or ranks.is_empty() { return 0 }
  row[0] * ranks[0] + rank_sum(row[1..], ranks[1..])
}

pub proof fn rank_sum_by_first(row: [Int], columns: [Int], taken: Int) {
  require row.size > 0, columns.size > 0
  claim rank_sum(row, ranks_after(taken, columns))
    == row[0] * (2 * taken + columns[0] + 1)
      + rank_sum(row[1..], ranks_after(taken + columns[0], columns[1..]))
}

// What a group adds to the spread: its rank sum squared, divided by its size.
pub spec fn Scoring.of_group(self, sum: Int, size: Int) -> Int {
  opaque

  if size > 0 { sum * sum * (@unit / size) } else { 0 }
}

pub spec fn Scoring.spread(self, table: [List<Int>]) -> Int {
  table.sum(row => @of_group(rank_sum(row, @ranks), row.sum()))
}

// That division never rounds.
pub proof fn unit_is_exact(rows: [Int], columns: [Int], at: Int) {
  require 0 <= at < rows.size, rows[at] > 0

  spec unit = Scoring.of_totals(rows, columns).unit
  claim unit / rows[at] * rows[at] == unit

  factors = rows.map(size => max(size, 1))
  combinatorics.product_ignores_order(factors, [rows[at]] + factors.without(at))
}
