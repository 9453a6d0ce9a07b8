import random
import /src/common/level { Level }
import /src/testing/helpers { Percent, counts_of, level_of }
import /src/testing/model { Grid, Sample }

fn p_of(grid: Grid) -> Text { FisherTest(counts_of(grid)).p_value().fraction() }
fn rounded_p_of(grid: Grid) -> Text { Level.usual().show(FisherTest(counts_of(grid)).p_value()) }

test "published results" {
  expect p_of([[3, 1], [1, 3]]) == "17/35"  // Fisher's tea tasting.
  expect rounded_p_of([[1, 9], [11, 3]]) == "0.002759"

  // Agresti's job satisfaction by income.
  expect rounded_p_of([[1, 3, 10, 6], [2, 3, 10, 7], [1, 6, 14, 12], [0, 1, 9, 11]]) == "0.7827"
}

test "the p-value is the model's" (sample: Sample) {
  expect p_of(sample.grid()) == model.p_value(sample.grid())
}

test "the p-value is the model's for every 2 by 3 table of counts below 3" {
  grid: Grid = [[each(1..3), each(0..3), each(0..3)], [each(0..3), each(0..3), each(0..3)]]
  expect p_of(grid) == model.p_value(grid)
}

test "tables that are exactly as likely are in the tail" {
  expect p_of([[4, 0], [0, 4]]) == "1/35"  // It ties with its mirror image.
  expect p_of([[2, 0, 0], [0, 2, 0], [0, 0, 2]]) == "1/15"

  // These totals allow weights of 330, 660, 330, 44 and 1, which tie without any symmetry.
  expect p_of([[0, 4], [4, 7]]) == "47/91"
  expect p_of([[2, 2], [2, 9]]) == "47/91"
}

test "a result is out of reach exactly when none of the model's tables is significant" (
  sample: Sample,
  percent: Percent,
) {
  grid = sample.grid()
  whole = model.factorial(model.row_totals(grid).sum())
  likelihoods = model.tables_like(grid).map(table => model.likelihood(table))
  tails = likelihoods.map(own => likelihoods.filter(other => other <= own).sum())
  finding = FisherTest(counts_of(grid)).finding()
  verdict = finding.verdict(level_of("{percent}%"))
  expect finding.smallest.fraction() == model.fraction(tails.sorted()[0], whole)
  expect (verdict == :out_of_reach) == tails.all(tail => tail * 100 > percent * whole)
  expect (verdict == :significant) == (model.tail(grid) * 100 <= percent * whole)
}

test "the smallest p-value counts every table that ties for least likely" {
  finding = FisherTest(counts_of([[2, 1], [1, 2]])).finding()
  expect finding.smallest.fraction() == "1/10"  // Each of the two extremes has 1/20.
  expect finding.verdict(level_of("0.05")) == :out_of_reach
  expect finding.verdict(level_of("0.1")) == :not_significant
}

test "the most extreme table has the same totals and the smallest p-value" (sample: Sample) {
  grid = sample.grid()
  exact = FisherTest(counts_of(grid))
  extreme = exact.most_extreme().cells
  expect model.tables_like(grid).has(extreme)
  expect model.p_value(extreme) == exact.finding().smallest.fraction()
}

test "the outcomes are the model's, and each example has its p-value" (sample: Sample) {
  grid = sample.grid()
  tables = model.tables_like(grid)
  likelihoods = tables.map(table => model.likelihood(table))
  distinct = Set.of(likelihoods).keys().sorted()
  outcomes = FisherTest(counts_of(grid)).outcomes()
  expect outcomes.size == distinct.size
  for at, outcome in outcomes {
    expect tables.has(outcome.example.cells)
    expect model.likelihood(outcome.example.cells) == distinct[at]
    expect outcome.p.fraction() == model.p_value(outcome.example.cells)
    expect "{outcome.tables}" == "{likelihoods.count(other => other == distinct[at])}"
    expect outcome.is_observed == (distinct[at] == model.likelihood(grid))
  }
}

test "reordering or swapping rows and columns changes nothing" (sample: Sample, seed: u64) {
  var rng = random.new(seed), grid = sample.grid()

  // Too many for the model.
  for edit row in grid {
    for edit count in row { count *= 3 }
  }

  expected = p_of(grid)
  for _ in 0..2 {
    rng.shuffle(edit grid)
    grid = model.transposed(grid)
    expect p_of(grid) == expected
  }
}

test "a table that's the only one with its totals has a p-value of 1" {
  expect p_of([[7]]) == "1"
  expect p_of([[3, 4, 5]]) == "1"
  expect p_of([[3, 0], [4, 0]]) == "1"
}

test "huge totals are quick if they allow few tables" {
  expect p_of([[1_000_000_000_000, 1], [1_000_000_000_000, 0]]) == "1"

  // Both of the rare answers fall in the smaller group: (1e6 choose 2) / (3e6 choose 2).
  expect p_of([[999_998, 2], [2_000_000, 0]]) == "333333/2999999"
}

test "three huge groups are quick if they allow few tables" {
  // Both of the rare answers fall in one group: 3 * (1e12 choose 2) / (3e12 choose 2).
  expect p_of([[999_999_999_998, 2], [1_000_000_000_000, 0], [1_000_000_000_000, 0]])
    == "999999999999/2999999999999"
}

test "any small table is quick beside one huge group or answer" (sample: Sample, is_group: Bool) {
  small = sample.grid(most_answers: 5)
  huge = List.filled(small[0].size, 1_000_000_000_000)
  grid = if is_group { small + [huge] } else { model.transposed(small + [huge]) }
  exact = FisherTest(counts_of(grid))

  // Counts of 5 are as far out of the small table's reach, so they allow as many tables.
  expect "{exact.tables()}" == "{model.tables_like(small + [huge.map(_ => 5)]).size}"
  expect p_of(exact.most_extreme().cells) == exact.finding().smallest.fraction()
}

test "more equally likely tables than fit in 64 bits are all in the tail" {
  grid: Grid = List.filled_by(25, row => List.filled_by(25, column => Int(row == column)))
  exact = FisherTest(counts_of(grid))
  expect "{exact.tables()}" == "15511210043330985984000000"  // This is 25!.
  expect exact.p_value().fraction() == "1"
}

test "sixty groups of a thousand are quick if they allow few tables" {
  grid: Grid = List.filled_by(60, group => if group == 0 { [998, 2] } else { [1_000, 0] })
  expect p_of(grid) == "999/59999"  // This is 60 * (1,000 choose 2) / (60,000 choose 2).
}

type Groups = Int where 3 <= it <= 60
type Crowd = Int where 50_000 <= it <= 80_000
type Rare = Int where 1 <= it <= 3

test "a few rare answers are quick however a crowd is divided" (
  groups: Groups,
  others: Crowd,
  rare: Rare,
  is_transposed: Bool,
) {
  size = others.ceil_div(groups - 1)
  grid: Grid = [[size - rare, rare]] + List.filled(groups - 1, [size, 0])

  // Nothing is less likely than that every rare answer after the first falls in the same group.
  var part = 1, whole = 1
  for placed in 1..rare {
    part *= size - placed
    whole *= groups * size - placed
  }

  expect p_of(if is_transposed { model.transposed(grid) } else { grid })
    == model.fraction(part, whole)
}

type Doublings = Int where 0 <= it <= 12

// Time and memory follow the length of the weights, which unlike them is the same on any machine.
test "a few rare answers need only short numbers, at every size of group" (
  groups: Groups,
  doublings: Doublings,
  rare: (Rare, Rare?),
  are_sizes_equal: Bool,
  is_transposed: Bool,
) {
  rare_counts: List<Int> = if rare.1 is some(second) { [rare.0, second] } else { [rare.0] }
  size = (8 << doublings).ceil_div(groups)
  grid: Grid = List.filled_by(groups, group => {
    common: List<Int> = [if are_sizes_equal { size } else { size + group % 5 }]
    common + rare_counts.map(count => if group == 0 { count } else { 0 })
  })

  exact = FisherTest(counts_of(if is_transposed { model.transposed(grid) } else { grid }))
  expect exact.network.all().weight.bit_length() <= 4_096
}

test "many kinds of rare answer in middling groups of different sizes keep a small network" {
  grid: Grid = List.filled_by(20, group => List.filled_by(9, answer => if answer == 0 {
    45 + group
  } else {
    Int(answer == group)
  }))

  expect FisherTest(counts_of(grid)).network.layers.sum(layer => layer.size) < 10_000
}

test "a table with one group or one answer takes no steps to weigh" (
  counts: [u8; 4],
  is_transposed: Bool,
) {
  grid: Grid = [counts[..].map(count => Int(count) + 1)]
  exact = FisherTest(counts_of(if is_transposed { model.transposed(grid) } else { grid }))
  expect exact.network.layers.size == 1 and exact.p_value().fraction() == "1"
}
