import /src/testing/helpers { counts_of }
import /src/testing/model
import ./fisher_test { FisherTest }

type Count = Int where 0 <= it <= 9

fn floor_of(first: Int, second: Int, answer_totals: [Int]) -> Text {
  var floors = FisherFloors(answer_totals)
  floors.of_pair(first, second).fraction()
}

test "a pair can trade answers with the other groups" {
  expect floor_of(5, 3, [7, 5]) == "1/56"
  expect floor_of(5, 3, [4, 4]) == "1/7"  // Here there are no others.
}

test "a floor counts the tables that tie for least likely" {
  expect floor_of(3, 3, [3, 3, 3]) == "1/10"
  expect floor_of(3, 3, [2, 2, 2]) == "3/5"  // Six tables split one answer.
  expect floor_of(2, 3, [1, 1, 1, 1, 1, 1]) == "1"
  expect floor_of(2, 3, [0, 9]) == "1"
}

test "the floor is the model's for all small totals" {
  grid = [
    [each(1..4), 0, each(0..2)],
    [0, each(1..3), each(0..2)],
    [each(0..2), 0, each(0..3)],
  ].map(row => row.map(count => count))
  first = grid[0].sum()
  second = grid[1].sum()
  expect floor_of(first, second, model.column_totals(grid))
    == model.fraction(model.pair_floor(grid, 0, 1), model.factorial(first + second))
}

test "the floor of the only two groups is their test's smallest p-value" (
  columns: [(Count, Count); 5],
) {
  counts = counts_of([columns.map(column => Int(column.0)), columns.map(column => Int(column.1))])
  sizes = counts.group_totals()
  if sizes.has(0) { return }
  expect floor_of(sizes[0], sizes[1], counts.answer_totals())
    == FisherTest(counts).finding().smallest.fraction()
}

// The answers are mostly rarer than the groups are large, so these floors have to be searched for.
test "the floor is the smallest p-value that the network finds for any share" {
  totals: List<Int> = each([2, 2, 2, 2], [3, 3, 3, 1], [4, 4, 4], [5, 3, 3, 2], [4, 2, 1, 1, 1, 1])
  size = each(2..=totals.sum())
  first = each(1..=size / 2)
  var floor = Probability.certain()
  for share in model.rows_with(size, totals).filter(share => share.reversed().is_sorted()) {
    row = model.rows_with(first, share)[0]
    rest = List.filled_by(share.size, at => share[at] - row[at])
    smallest = FisherTest(counts_of([row, rest])).finding().smallest
    if smallest.is_at_most(floor) { floor = smallest }
  }

  expect floor_of(first, size - first, totals) == floor.fraction()
}

test "a floor is quick when a long tail of rare answers allows a great many shares" {
  rare: List<Int> = [8, 6, 6, 5, 4, 4, 4, 3, 3, 3, 3, 2, 2, 2, 2, 1, 1, 1, 1, 1]

  // Each of these is 1 / (67 choose 33), for a table that splits no answer and has no tie.
  expect floor_of(33, 34, rare + [26, 12]) == "1/14226520737620288370"
  expect floor_of(33, 34, rare + [47]) == "1/14226520737620288370"
}

test "a floor is quick for huge totals that allow few tables" {
  trillion = 1_000_000_000_000
  expect floor_of(1, 2 * trillion, [trillion + 1, trillion + 1]) == "{trillion}/{2 * trillion + 1}"

  // Both of the rare answers fall in the smaller group: (1e6 choose 2) / (3e6 choose 2).
  expect floor_of(1_000_000, 2_000_000, [5_000_000, 2]) == "333333/2999999"
}

test "more least likely tables than fit in 64 bits are all in a floor" {
  expect floor_of(35, 35, List.filled(71, 1)) == "1"
}
