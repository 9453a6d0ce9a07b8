import random
import /src/fisher/fisher_test { FisherTest }
import /src/testing/helpers { counts_of, ratings_of }
import /src/testing/model { Grid, Sample }
import /src/testing/rank_model

fn p_of(grid: Grid) -> Text { RankTest(ratings_of(grid)).p_value().fraction() }

fn p_and_smallest(grid: Grid) -> (Text, Text) {
  finding = RankTest(ratings_of(grid)).finding()
  (finding.p.fraction(), finding.smallest.fraction())
}

test "the day shift rates higher than the night shift" {
  expect p_and_smallest([[1, 2, 4, 6, 4], [4, 5, 3, 2, 1]]) == ("1607579/141430680", "7/188574240")
}

test "the p-value, the smallest one and the number of tables are the model's" (sample: Sample) {
  grid = sample.grid()
  tables = model.tables_like(grid)
  widest = tables.max_by(table => rank_model.spread(table)) else panic("the grid is one")
  expect p_and_smallest(grid) == (rank_model.p_value(grid), rank_model.p_value(widest))
  expect "{RankTest(ratings_of(grid)).tables()}" == "{tables.size}"
}

test "the p-value of up to seven groups is the model's" (answers: [(u8, u8); 9]) {
  var grid = List.filled(7, List.filled(3, 0))
  for (group, answer) in answers { grid[group % 7][answer % 3] += 1 }
  expect p_of(grid) == rank_model.p_value(grid)
}

test "tables with exactly the same spread are in the tail" {
  expect p_of([[2, 1, 0], [0, 0, 3]]) == "1/10"             // It ties with its mirror image.
  expect p_of([[1, 1, 0, 0, 0], [0, 0, 1, 1, 1]]) == "1/5"  // It ties with the other extreme.

  // These tie although one is four times as likely as the other.
  expect p_of([[1, 0, 1], [1, 2, 1]]) == "1"
  expect p_of([[0, 2, 0], [2, 0, 2]]) == "1"
}

test "the most extreme table has the same totals and the smallest p-value" (sample: Sample) {
  grid = sample.grid()
  ranks = RankTest(ratings_of(grid))
  extreme = ranks.most_extreme().cells
  expect model.tables_like(grid).has(extreme)
  expect rank_model.p_value(extreme) == ranks.finding().smallest.fraction()
}

test "the outcomes are the model's, and each example has its p-value" (sample: Sample) {
  grid = sample.grid()
  by_spread = model.tables_like(grid).group_by(table => rank_model.spread(table))
  spreads = by_spread.keys().sorted().reversed()
  outcomes = RankTest(ratings_of(grid)).outcomes()
  expect outcomes.size == spreads.size
  var tail = 0
  for at, outcome in outcomes {
    tied = by_spread[spreads[at]]
    tail += tied.sum(table => model.likelihood(table))
    expect tied.has(outcome.example.cells) and "{outcome.tables}" == "{tied.size}"
    expect outcome.p.fraction()
      == model.fraction(tail, model.factorial(model.row_totals(grid).sum()))
    expect outcome.is_observed == tied.has(grid)
  }
}

test "reordering the groups, reversing the scale or adding an unused answer changes nothing" (
  sample: Sample,
  seed: u64,
) {
  var rng = random.new(seed)
  var grid = sample.grid().map(row => row.map(count => 3 * count))  // Too many for the model.
  expected = p_and_smallest(grid)
  rng.shuffle(edit grid)
  expect p_and_smallest(grid) == expected
  expect p_and_smallest(grid.map(row => row.reversed())) == expected

  at = rng.below(grid[0].size + 1)
  expect p_and_smallest(grid.map(row => row[..at] + [0] + row[at..])) == expected
}

test "a table that's the only one with its totals has a p-value of 1" {
  expect p_and_smallest(each([[7, 0]], [[3, 4, 5]], [[3, 0], [0, 0], [4, 0]])) == ("1", "1")
}

test "huge totals are quick if they allow few tables" {
  trillion = 1_000_000_000_000

  // Both of the rare answers fall in one group: 3 * (1e12 choose 2) / (3e12 choose 2).
  expect p_of([[trillion - 2, 2], [trillion, 0], [trillion, 0]]) == "999999999999/2999999999999"

  // The group of one gave the rarer answer.
  expect p_of([[trillion + 1, trillion - 1], [0, 1]]) == "{trillion}/{2 * trillion + 1}"
}

test "sixty groups of a thousand are quick if they allow few tables" {
  grid: Grid = List.filled_by(60, group => if group == 0 { [998, 2] } else { [1_000, 0] })
  expect p_of(grid) == "999/59999"  // This is 60 * (1,000 choose 2) / (60,000 choose 2).
}

test "weights past 64 bits are exact" {
  // This is 2 / (100 choose 50).
  expect p_of([[25, 25, 0, 0], [0, 0, 25, 25]]) == "1/50445672272782096667406248628"

  // With two answers and two groups of one size, Fisher's test has the same tail.
  grid: Grid = [[60, 40], [45, 55]]
  expect p_of(grid) == FisherTest(counts_of(grid)).p_value().fraction()
}
