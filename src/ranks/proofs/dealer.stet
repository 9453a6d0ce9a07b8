// What a dealer's weights are, for the proofs. None of this is built.
part of dealer

pub spec fn Dealt.scale(self, rows: [Int], columns: [Int]) -> Int {
  factorials(if self == :answers { columns } else { rows })
}

// The likelihood of a table that weighs 1.
pub spec fn Dealt.unit(self, rows: [Int], columns: [Int]) -> Int { @scale(columns, rows) }

pub spec fn Dealt.weight(self, table: [List<Int>], rows: [Int], columns: [Int]) -> Int {
  opaque

  @scale(rows, columns) / cell_factorials(table)
}

pub spec fn Dealt.of_share(self, share: [Int], columns: [Int]) -> Int {
  if self == :answers { weight_of(share, columns) } else { 1 }
}

pub spec fn Dealt.of_row(self, row: [Int]) -> Int {
  if self == :answers { 1 } else { multinomial(row) }
}

pub spec fn Dealt.of_column(
  self,
  first: Int,
  second: Int,
  first_size: Int,
  second_size: Int,
) -> Int {
  if self == :answers {
    choose(first + second, first)
  } else {
    choose(first_size, first) * choose(second_size, second)
  }
}

// The weight of the table of two groups that has this first row.
pub spec fn Dealt.of_two(self, row: [Int], columns: [Int]) -> Int {
  opaque

  @of_share(row, columns) * @of_row(row) * @of_row(minus(columns, row))
}

pub proof fn Dealt.weight_is_exact(self, table: [List<Int>], rows: [Int], columns: [Int]) {
  require has_totals(table, rows, columns)

  spec weight = @weight(table, rows, columns)
  claim weight * cell_factorials(table) == @scale(rows, columns) and weight > 0
  claim @unit(rows, columns) * weight == likelihood(table, rows, columns)

  transposed_has_totals(table, rows, columns)
  transposed_has_same_cells(table, columns.size)
  lines = if self == :answers { transposed(table, columns.size) } else { table }
  rows_are_dealt(lines, if self == :answers { rows.size } else { columns.size })
  ways = product(lines.map(line => multinomial(line)))
  prove @scale(rows, columns) == ways * cell_factorials(table)
  prove weight == ways by { unfold @weight(table, rows, columns) }
  likelihood_is_exact(table, rows, columns)
  cancel(@unit(rows, columns) * weight, likelihood(table, rows, columns), cell_factorials(table))
}

pub proof fn Dealt.weight_of_row(self, row: [Int]) {
  require row.all(count => count >= 0)
  claim @weight([row], [row.sum()], row) == @of_row(row)

  only_table(row)
  @weight_is_exact([row], [row.sum()], row)
  cell_factorials_by_rows(row, [])
  multinomial_by_factorials(row)
  cancel(@weight([row], [row.sum()], row), @of_row(row), factorials(row))
}

pub proof fn Dealt.weight_by_halves(
  self,
  top: [List<Int>],
  bottom: [List<Int>],
  upper: [Int],
  lower: [Int],
  share: [Int],
  columns: [Int],
) {
  spec rest = minus(columns, share)

  require is_split(share, columns, upper.sum()),
    has_totals(top, upper, share),
    has_totals(bottom, lower, rest)

  spec halves = @weight(top, upper, share) * @weight(bottom, lower, rest)
  claim @weight(top + bottom, upper + lower, columns) == @of_share(share, columns) * halves

  halves_have_totals(top, bottom, upper, lower, columns)
  @weight_is_exact(top, upper, share)
  @weight_is_exact(bottom, lower, rest)
  @weight_is_exact(top + bottom, upper + lower, columns)
  map_join(top, bottom, row => factorials(row))
  product_of_joined(top.map(row => factorials(row)), bottom.map(row => factorials(row)))
  cells = cell_factorials(top + bottom)
  prove cells == cell_factorials(top) * cell_factorials(bottom)
  share_by_factorials(share, columns)
  factorials_of_joined(upper, lower)
  prove @of_share(share, columns) * @scale(upper, share) * @scale(lower, rest)
    == @scale(upper + lower, columns)
  cancel(@weight(top + bottom, upper + lower, columns), @of_share(share, columns) * halves, cells)
}

pub proof fn Dealt.two_by_first_column(
  self,
  count: Int,
  rest: [Int],
  columns: [Int],
  first: Int,
  second: Int,
) {
  require columns.size == 1 + rest.size,
    count + rest.sum() == first,
    columns.sum() == first + second
  claim @of_two([count] + rest, columns)
    == @of_column(count, columns[0] - count, first, second) * @of_two(rest, columns[1..])

  row = [count] + rest
  other = minus(columns, row)
  summing.sum_of_minus(columns, row)
  prove row[1..] == rest, other[1..] == minus(columns[1..], rest)
  prove multinomial(row) == choose(first, count) * multinomial(rest)
  prove multinomial(other)
    == choose(second, columns[0] - count) * multinomial(minus(columns[1..], rest))
  unfold @of_two(rest, columns[1..])
}
