import /src/testing/helpers { counts_of }
import /src/testing/model { Grid, Sample }
import /src/testing/rank_model

fn mean_ranks(grid: Grid) -> List<Text> {
  ranking = Ranking(counts_of(grid))
  grid.map(row => ranking.mean_rank(row))
}

test "rank sums and spreads are the model's" (sample: Sample) {
  grid = sample.grid()
  ranking = Ranking(counts_of(grid))
  model_unit = Nat.from_u64(u64(model.factorial(model.row_totals(grid).sum())))
  expect grid.map(row => ranking.rank_sum(row))
    == rank_model.rank_sums(grid).map(sum => Tally.small(u64(sum)))
  expect ranking.spread(grid).to_nat().mul(model_unit)
    == Nat.from_u64(u64(rank_model.spread(grid))).mul(ranking.unit)
}

test "mean ranks have two decimal places, with halves rounded up" {
  expect mean_ranks([[1, 2, 4, 6, 4], [4, 5, 3, 2, 1]]) == ["20.35", "12.13"]
  expect mean_ranks([[1, 0], [0, 2]]) == ["1.00", "2.50"]
  expect mean_ranks([[3, 1], [1, 0]]) == ["3.13", "2.50"]  // The first is 3.125.
}

test "the largest total can be ranked" {
  expect mean_ranks([[Int.max_value() - 1, 0, 0], [0, 1, 0]])
    == ["4611686018427387903.50", "9223372036854775807.00"]
}

test "the higher group is decided exactly, and not by rounded means" {
  expect higher_group(counts_of([[0, 1, 1], [1, 4, 0]])) == "g0"
  expect higher_group(counts_of([[1, 3, 1], [0, 1, 0]])) is none

  close: Grid = [[1_000, 999], [1_001, 1_000]]
  expect mean_ranks(close) == ["2000.50", "2000.50"]
  expect higher_group(counts_of(close)) == "g1"
}
