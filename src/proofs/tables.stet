// What a p-value is, for claims: list every table with the same totals, and add up those that are
// at least as extreme. None of this is built, and it shares nothing with the code that it judges.
import /src/common/method { Method }
import /src/common/probability { Probability, at_most }
import ./combinatorics {
  factorials, factorials_by_first, multinomial, multinomial_by_factorials, product,
}
import ./scoring { Scoring }

part tables_lemmas

pub spec fn transposed(table: [List<Int>], width: Int) -> [List<Int>] {
  range_list(0, width).map(column => table.map(row => row.get(column) else 0))
}

pub spec fn sums(lines: [List<Int>]) -> [Int] { lines.map(line => line.sum()) }

pub spec fn is_row(row: [Int], width: Int) -> Bool {
  row.size == width and row.all(count => count >= 0)
}

pub spec fn has_totals(table: [List<Int>], rows: [Int], columns: [Int]) -> Bool {
  table.all(row => is_row(row, columns.size))
    and sums(table) == rows
    and sums(transposed(table, columns.size)) == columns
}

// Every row of this width whose counts add up to `total`.
pub spec fn rows_with(total: Int, width: Int) -> [List<Int>] {
  decreases width

  if width <= 0 {
    return if total == 0 { [[]] } else { [] }
  }

  range_list(0, total + 1)
    .flat_map(first => rows_with(total - first, width - 1).map(rest => [first] + rest))
}

pub spec fn minus(totals: [Int], row: [Int]) -> [Int] {
  claim result.size == totals.size
  claim every at in 0..totals.size { result[at] == totals[at] - (row.get(at) else 0) }

  range_list(0, totals.size).map(at => (totals.get(at) else 0) - (row.get(at) else 0))
}

pub spec fn tables_with(rows: [Int], columns: [Int]) -> [List<List<Int>>] {
  decreases rows.size

  if rows.is_empty() {
    return if columns.all(left => left == 0) { [[]] } else { [] }
  }

  rows_with(rows[0], columns.size)
    .flat_map(row => tables_with(rows[1..], minus(columns, row)).map(rest => [row] + rest))
}

// That list has each table with these totals once, and nothing else.
pub proof fn lists_every_table_once(rows: [Int], columns: [Int], table: [List<Int>]) {
  decreases rows.size
  claim tables_with(rows, columns).count_of(table) == Int(has_totals(table, rows, columns))

  if rows.size > 0 {
    later = rows[1..]
    count_of_prefixed(
      rows_with(rows[0], columns.size),
      row => tables_with(later, minus(columns, row)),
      table,
    )
    if table.size > 0 {
      lists_every_row_once(rows[0], columns.size, table[0])
      lists_every_table_once(rows[1..], minus(columns, table[0]), table[1..])
      totals_without_first_row(table, rows, columns)
    }
  }
}

pub spec fn cell_factorials(table: [List<Int>]) -> Int {
  claim result >= 1

  product(table.map(row => factorials(row)))
}

// The hypergeometric probability of a table with these totals, times the factorial of their sum.
pub spec fn likelihood(table: [List<Int>], rows: [Int], columns: [Int]) -> Int {
  factorials(rows) * factorials(columns) / cell_factorials(table)
}

// That division never rounds.
pub proof fn likelihood_is_exact(table: [List<Int>], rows: [Int], columns: [Int]) {
  require has_totals(table, rows, columns)
  claim likelihood(table, rows, columns) * cell_factorials(table)
    == factorials(rows) * factorials(columns)

  rows_are_dealt(table, columns.size)
  ways = product(table.map(row => multinomial(row))) * factorials(columns)
  prove factorials(rows) * factorials(columns) == ways * cell_factorials(table)
}

pub spec fn likelihoods(rows: [Int], columns: [Int]) -> [Int] {
  tables_with(rows, columns).map(table => likelihood(table, rows, columns))
}

pub spec fn scaled(weights: [Int], factor: Int) -> [Int] { weights.map(weight => factor * weight) }

// The total of the weights that are at most `limit`.
pub spec fn tail_of(weights: [Int], limit: Int) -> Int {
  weights.sum(weight => if weight <= limit { weight } else { 0 })
}

// The likelihood of the tables with these totals whose spread is at least `limit`.
pub spec fn tail_by_spread(rows: [Int], columns: [Int], limit: Int) -> Int {
  scoring = Scoring.of_totals(rows, columns)
  tables_with(rows, columns)
    .sum(table => if scoring.spread(table) >= limit { likelihood(table, rows, columns) } else { 0 })
}

// The likelihood of the tables with these totals that are no more likely than `table`, or else of
// those whose spread is at least its own. Either way, those that tie with it are among them.
pub spec fn tail(method: Method, table: [List<Int>], rows: [Int], columns: [Int]) -> Int {
  match method {
    :fisher => tail_of(likelihoods(rows, columns), likelihood(table, rows, columns))
    :kruskal_wallis => tail_by_spread(rows, columns, Scoring.of_totals(rows, columns).spread(table))
  }
}

// True if `p` is the probability of the tail that `table` has.
pub spec fn is_p_value(
  method: Method,
  p: Probability,
  table: [List<Int>],
  rows: [Int],
  columns: [Int],
) -> Bool {
  all = likelihoods(rows, columns)
  all.sum() > 0
    and p.part.value() * all.sum() == p.whole.value() * tail(method, table, rows, columns)
}

// The same for a table of this width under its own totals, which is how the analyst's is tested.
pub spec fn is_own_p_value(method: Method, p: Probability, table: [List<Int>], width: Int) -> Bool {
  is_p_value(method, p, table, sums(table), sums(transposed(table, width)))
}

// True if some table with these totals has the p-value `p`, and none has a smaller one.
pub spec fn is_smallest_p_value(
  method: Method,
  p: Probability,
  rows: [Int],
  columns: [Int],
) -> Bool {
  (any table in tables_with(rows, columns) { is_p_value(method, p, table, rows, columns) })
    and every table in tables_with(rows, columns) {
      is_at_most_p_value(method, p, table, rows, columns)
    }
}

pub spec fn is_at_most_p_value(
  method: Method,
  p: Probability,
  table: [List<Int>],
  rows: [Int],
  columns: [Int],
) -> Bool {
  all = likelihoods(rows, columns)
  p.part.value() * all.sum() <= p.whole.value() * tail(method, table, rows, columns)
}

pub spec fn is_significant(
  method: Method,
  table: [List<Int>],
  rows: [Int],
  columns: [Int],
  level: Probability,
) -> Bool {
  all = likelihoods(rows, columns)
  tail(method, table, rows, columns) * level.whole.value() <= level.part.value() * all.sum()
}

pub proof fn p_value_decides(
  method: Method,
  p: Probability,
  table: [List<Int>],
  rows: [Int],
  columns: [Int],
  level: Probability,
) {
  claim if is_p_value(method, p, table, rows, columns) {
    at_most(p, level) == is_significant(method, table, rows, columns, level)
  }

  claim if is_at_most_p_value(method, p, table, rows, columns)
      and likelihoods(rows, columns).sum() > 0
      and is_significant(method, table, rows, columns, level) {
    at_most(p, level)
  }
}
