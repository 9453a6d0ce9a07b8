// A slow, plain model of the exact test, written from SPEC.md. It lists every table, and calls none
// of the program's code.

pub type Grid = List<List<Int>>

type Side = Int where 1 <= it <= 4
type Position = Int where 0 <= it < 12

// A small table for generated tests. It has up to 12 answers, and may have empty rows and columns.
pub data Sample { height: Side, width: Side, answers: [(Position, Position); 12], size: Position }

pub fn Sample.grid(self, most_answers: Size = 12) -> Grid {
  var grid = List.filled(@height, List.filled(@width, 0))
  for (row, column) in @answers[..12 - @size].first_items(most_answers) {
    grid[row % @height][column % @width] += 1
  }

  grid
}

pub fn transposed(grid: Grid) -> Grid {
  List.filled_by(grid[0].size, column => grid.map(row => row[column]))
}

pub fn row_totals(grid: Grid) -> List<Int> { grid.map(row => row.sum()) }
pub fn column_totals(grid: Grid) -> List<Int> { row_totals(transposed(grid)) }

pub fn tables_like(grid: Grid) -> List<Grid> { tables_with(row_totals(grid), column_totals(grid)) }

fn tables_with(rows: [Int], columns: [Int]) -> List<Grid> {
  if rows.is_empty() { return [[]] }
  var tables = List<Grid>()
  for row in rows_with(rows[0], columns) {
    left = List.filled_by(columns.size, at => columns[at] - row[at])
    for rest in tables_with(rows[1..], left) { tables.push([row] + rest) }
  }

  tables
}

pub fn rows_with(total: Int, limits: [Int]) -> List<List<Int>> {
  if limits.is_empty() {
    return if total == 0 { [[]] } else { [] }
  }

  var rows = List<List<Int>>()
  for first in 0..=min(total, limits[0]) {
    for rest in rows_with(total - first, limits[1..]) { rows.push([first] + rest) }
  }

  rows
}

pub fn factorial(n: Int) -> Int {
  if n == 0 { 1 } else { n * factorial(n - 1) }
}

pub fn factorials(counts: [Int]) -> Int {
  var product = 1
  for count in counts { product *= factorial(count) }
  product
}

// Returns the table's hypergeometric probability, times the factorial of its number of answers.
pub fn likelihood(grid: Grid) -> Int {
  factorials(row_totals(grid)) * factorials(column_totals(grid)) / factorials(grid.join([]))
}

// Returns the table's p-value, times the factorial of its number of answers.
pub fn tail(grid: Grid) -> Int {
  tables_like(grid).map(table => likelihood(table)).filter(other => other <= likelihood(grid)).sum()
}

pub fn fraction(part: Int, whole: Int) -> Text {
  common = part.gcd(whole)
  if common == whole { "{part / common}" } else { "{part / common}/{whole / common}" }
}

pub fn p_value(grid: Grid) -> Text { fraction(tail(grid), factorial(row_totals(grid).sum())) }

// Returns the smallest p-value that two rows have in any table with the same totals, times the
// factorial of their number of answers.
pub fn pair_floor(grid: Grid, first: Int, second: Int) -> Int {
  pairs = Set.of(tables_like(grid).map(table => [table[first], table[second]].map(row => row)))
  pairs.keys().map(pair => tail(pair)).sorted()[0]
}
