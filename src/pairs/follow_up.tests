import random
import /src/testing/helpers { Percent, counts_of, level_of, ratio }
import /src/testing/model { Grid, Sample }
import /src/testing/rank_model

fn summaries(grid: Grid, method: Method = :fisher) -> List<Text> {
  compare_pairs(counts_of(grid, method)).map(pair => {
    corrected = pair.corrected
    "{pair.first} {pair.second} {pair.p.fraction()} {corrected.p.fraction()} {corrected.smallest.fraction()}"
  })
}

test "pairs are corrected together, and an empty group isn't one of them" {
  expect summaries([[5, 0], [0, 0], [0, 5], [1, 1]])
    == ["g0 g2 1/126 1/42 1/42", "g0 g3 2/7 4/7 2/21", "g2 g3 2/7 4/7 2/21"]
}

test "each pair has the model's p-value for its two rows" (sample: Sample) {
  method = each(Method.all)
  grid = sample.grid()
  counts = counts_of(grid, method)
  pairs = compare_pairs(counts)
  answered = grid.count(row => row.sum() > 0)
  expect pairs.size == answered * (answered - 1) / 2
  for pair in pairs {
    first = counts.groups.find(pair.first) else panic("it's a group")
    second = counts.groups.find(pair.second) else panic("it's a group")
    expect pair.p.fraction() == match method {
      :fisher => model.p_value([grid[first], grid[second]])
      :kruskal_wallis => rank_model.p_value([grid[first], grid[second]])
    }

    expect pair.corrected.smallest.is_at_most(pair.corrected.p)
  }
}

test "reordering the groups changes no pair's result" (sample: Sample) {
  method = each(Method.all)
  counts = counts_of(sample.grid(), method)
  pairs = compare_pairs(counts)
  reversed = Counts { ..counts, groups: counts.groups.reversed(), cells: counts.cells.reversed() }
  for mirror in compare_pairs(reversed) {
    pair = pairs.first_where(other => other.first == mirror.second and other.second == mirror.first)
      else panic("the same pairs are compared")
    expect pair.higher == mirror.higher
    expect pair.corrected.p.fraction() == mirror.corrected.p.fraction()
    expect pair.corrected.smallest.fraction() == mirror.corrected.smallest.fraction()
  }
}

test "reordering the answers changes no pair's result" (sample: Sample, seed: u64) {
  var rng = random.new(seed), columns = model.transposed(sample.grid())
  rng.shuffle(edit columns)
  expect summaries(model.transposed(columns)) == summaries(sample.grid())
}

test "reversing the scale or adding an unused answer changes no pair's result" (
  sample: Sample,
  place: u8,
) {
  grid = sample.grid()
  at = Int(place) % (grid[0].size + 1)
  expected = summaries(grid, :kruskal_wallis)
  expect summaries(grid.map(row => row.reversed()), :kruskal_wallis) == expected
  expect summaries(grid.map(row => row[..at] + [0] + row[at..]), :kruskal_wallis) == expected
}

test "the higher group is the one in the pair's own ranking" {
  // The third group's answers lift the first above the second in the ranking of all three.
  grid: Grid = [[2, 0, 0, 1], [0, 3, 0, 0], [0, 0, 9, 0]]
  expect compare_pairs(counts_of(grid, :kruskal_wallis))[0].higher == "g1"
}

test "no table with the same totals does better than a pair is told that it can" (
  sample: Sample,
  percent: Percent,
) {
  method = each(Method.all)
  grid = sample.grid(most_answers: 8)  // Every table is tested, so there have to be few.
  level = level_of("{percent}%")
  told = compare_pairs(counts_of(grid, method))
  for table in model.tables_like(grid) {
    for at, pair in compare_pairs(counts_of(table, method)) {
      expect told[at].corrected.smallest.is_at_most(pair.corrected.p)
      expect told[at].corrected.smallest.fraction() == pair.corrected.smallest.fraction()
      if pair.corrected.verdict(level) == :significant {
        expect told[at].corrected.verdict(level) != :out_of_reach
      }
    }
  }
}

test "the pairs at their best are the model's floors, corrected together" (sample: Sample) {
  method = each(Method.all)
  grid = sample.grid().filter(row => row.sum() > 0)
  var floors = List<Probability>()
  for first in 0..grid.size {
    for second in first + 1..grid.size {
      whole = model.factorial(grid[first].sum() + grid[second].sum())
      part = match method {
        :fisher => model.pair_floor(grid, first, second)
        :kruskal_wallis => rank_model.pair_floor(grid, first, second)
      }

      floors.push(ratio(part, whole))
    }
  }

  expect compare_pairs(counts_of(sample.grid(), method))
      .map(pair => pair.corrected.smallest.fraction())
    == holm.correct(floors).map(p => p.fraction())
}

test "pairs of large groups that all gave one answer are quick" {
  grid: Grid = [[39_999, 1]] + List.filled(each(2, 20), [40_000, 0])
  expect compare_pairs(counts_of(grid, each(Method.all))).all(pair => pair.p.fraction() == "1")
}
