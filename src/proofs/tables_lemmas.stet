// The lemmas behind `lists_every_table_once` and `likelihood_is_exact`.
part of tables

pub proof fn lists_every_row_once(total: Int, width: Int, row: [Int]) {
  require width >= 0
  decreases width
  claim rows_with(total, width).count_of(row) == Int(is_row(row, width) and row.sum() == total)

  if width > 0 {
    count_of_prefixed(range_list(0, total + 1), first => rows_with(total - first, width - 1), row)
    if row.size > 0 {
      lists_every_row_once(total - row[0], width - 1, row[1..])
      count_in_range(total + 1, row[0])
    }
  }
}

pub proof fn count_in_range(end: Int, n: Int) {
  decreases end
  claim range_list(0, end).count_of(n) == Int(0 <= n < end)

  if end > 0 { count_in_range(end - 1, n) }
}

// How often a list occurs among those that are made of one of `firsts` and then one of its `rests`.
pub proof fn count_of_prefixed<T: Exact>(firsts: [T], rests: fn(T) -> [List<T>], wanted: [T]) {
  decreases firsts.size
  claim firsts.flat_map(first => rests(first).map(rest => [first] + rest)).count_of(wanted)
    == if wanted.is_empty() {
      0
    } else {
      firsts.count_of(wanted[0]) * rests(wanted[0]).count_of(wanted[1..])
    }

  if firsts.last() is some(last) {
    count_of_prefixed(firsts[..firsts.size - 1], rests, wanted)
    count_after_one(last, rests(last), wanted)
  }
}

proof fn count_after_one<T: Exact>(first: T, rests: [List<T>], wanted: [T]) {
  decreases rests.size
  claim rests.map(rest => [first] + rest).count_of(wanted)
    == if wanted.size > 0 and identical(wanted[0], first) { rests.count_of(wanted[1..]) } else { 0 }

  if rests.last() is some(last) { count_after_one(first, rests[..rests.size - 1], wanted) }
}

pub proof fn columns_without_first_row(table: [List<Int>], width: Int) {
  require table.size > 0
  claim every at in 0..width {
    transposed(table, width)[at] == [table[0].get(at) else 0] + transposed(table[1..], width)[at]
  }
}

pub proof fn totals_without_first_row(table: [List<Int>], rows: [Int], columns: [Int]) {
  require table.size > 0, rows.size > 0
  claim has_totals(table, rows, columns)
    == (is_row(table[0], columns.size)
      and table[0].sum() == rows[0]
      and has_totals(table[1..], rows[1..], minus(columns, table[0])))

  width = columns.size
  columns_without_first_row(table, width)
}

pub proof fn cell_factorials_by_rows(first: [Int], rest: [List<Int>]) {
  claim cell_factorials([first] + rest) == factorials(first) * cell_factorials(rest)

  prove ([first] + rest).map(row => factorials(row))[1..] == rest.map(row => factorials(row))
}

pub proof fn rows_are_dealt(table: [List<Int>], width: Int) {
  require table.all(row => is_row(row, width))
  decreases table.size
  claim product(table.map(row => multinomial(row))) * cell_factorials(table)
    == factorials(sums(table))

  if table.size > 0 {
    rows_are_dealt(table[1..], width)
    prove table == [table[0]] + table[1..]
    cell_factorials_by_rows(table[0], table[1..])
    prove table.map(row => multinomial(row))[1..] == table[1..].map(row => multinomial(row))
    prove sums(table)[1..] == sums(table[1..])
    factorials_by_first(sums(table))
    multinomial_by_factorials(table[0])
  }
}

pub proof fn tail_is_scaled(weights: [Int], unit: Int, limit: Int) {
  require unit > 0
  decreases weights.size
  claim scaled(weights, unit).sum() == unit * weights.sum()
  claim tail_of(scaled(weights, unit), unit * limit) == unit * tail_of(weights, limit)

  if weights.last() is some(last) { tail_is_scaled(weights[..weights.size - 1], unit, limit) }
}
