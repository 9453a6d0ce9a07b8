// A slow, plain model of the test of ranks, written from the definition in README.md. It ranks the
// answers one by one and lists every table, and calls none of the program's code.
import ./model { Grid, factorial, likelihood, row_totals, tables_like }

// Returns twice each group's rank sum.
pub fn rank_sums(grid: Grid) -> List<Int> {
  var answers = List<Int>()  // Lowest first, so that each one's rank is its position from 1.
  for column, total in model.column_totals(grid) { answers.grow_by(total, column) }
  grid.map(row => {
    var sum = 0
    for column, count in row {
      ranks = List.filled_by(answers.size, at => at + 1).filter(rank => answers[rank - 1] == column)
      if count > 0 { sum += count * 2 * ranks.sum() / ranks.size }
    }

    sum
  })
}

// Returns the table's spread, times four times the factorial of its number of answers.
pub fn spread(grid: Grid) -> Int {
  sizes = row_totals(grid)
  var total = 0
  for group, sum in rank_sums(grid) {
    if sizes[group] > 0 { total += sum * sum * factorial(sizes.sum()) / sizes[group] }
  }

  total
}

// Returns the table's p-value, times the factorial of its number of answers.
pub fn tail(grid: Grid) -> Int {
  own = spread(grid)
  tables_like(grid).filter(table => spread(table) >= own).sum(table => likelihood(table))
}

pub fn p_value(grid: Grid) -> Text {
  model.fraction(tail(grid), factorial(row_totals(grid).sum()))
}

// Returns the smallest p-value that two rows have in any table with the same totals, times the
// factorial of their number of answers.
pub fn pair_floor(grid: Grid, first: Int, second: Int) -> Int {
  pairs = Set.of(tables_like(grid).map(table => [table[first], table[second]].map(row => row)))
  pairs.keys().map(pair => tail(pair)).sorted()[0]
}
