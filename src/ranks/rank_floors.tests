import /src/testing/helpers { ratings_of }
import /src/testing/model { Sample }
import /src/testing/rank_model
import ./rank_test { RankTest }

type Count = Int where 0 <= it <= 5

fn floor_of(first: Int, second: Int, answer_totals: [Int]) -> Text {
  of_pair(first, second, answer_totals).fraction()
}

test "a floor counts both extremes only if they tie" {
  expect floor_of(2, 3, [1, 1, 1, 1, 1]) == "1/5"
  expect floor_of(2, 3, [2, 3]) == "1/10"
  expect floor_of(3, 3, [3, 3, 3]) == "1/10"
  expect floor_of(2, 3, [0, 9]) == "1"
}

test "the floor is the model's" (sample: Sample) {
  grid = sample.grid().filter(row => row.sum() > 0)
  [first, second, ..] = model.row_totals(grid) else return
  expect floor_of(first, second, model.column_totals(grid))
    == model.fraction(rank_model.pair_floor(grid, 0, 1), model.factorial(first + second))
}

test "the floor is the smallest p-value that the test of ranks finds for any share" (
  counts: [Count; 4],
  sizes: (u8, u8),
) {
  totals: List<Int> = [counts[0] + 1, counts[1], counts[2], counts[3] + 1]
  size = 2 + Int(sizes.0) % (totals.sum() - 1)
  first = 1 + Int(sizes.1) % (size - 1)
  var floor = Probability.certain()
  for share in model.rows_with(size, totals) {
    row = model.rows_with(first, share)[0]
    rest = List.filled_by(share.size, at => share[at] - row[at])
    smallest = RankTest(ratings_of([row, rest])).finding().smallest
    if smallest.is_at_most(floor) { floor = smallest }
  }

  expect floor_of(first, size - first, totals) == floor.fraction()
}

test "a floor is quick when a long scale allows a great many shares" {
  expect floor_of(1, 30, List.filled(11, 6)) == "1/31"
  expect floor_of(30, 30, List.filled(11, 9)) == "1/59132290782430712"  // 2 / (60 choose 30).
}

test "a floor is quick for huge totals that allow few tables" {
  trillion = 1_000_000_000_000
  expect floor_of(1, 2 * trillion, [trillion + 1, trillion + 1]) == "{trillion}/{2 * trillion + 1}"

  // Both of the rare answers fall in the smaller group: (1e6 choose 2) / (3e6 choose 2).
  expect floor_of(1_000_000, 2_000_000, [5_000_000, 2]) == "333333/2999999"
}
