// The tables of just two groups, for the proofs of their floors. None of this is built.
//
// A pair's *share* is how often its two groups gave each answer between them, and a *split* is the
// part of it that the first group has. A split's weight is the number of ways to deal each answer
// between the groups.
import /src/common/method { Method }
import /src/common/probability { Probability }
import /src/network/proofs/filling { fillings, fillings_are_tables }
import ./combinatorics { choose, choose_by_factorials, factorials, factorials_by_first }
import ./list_sums { sum_of_flat_map }
import ./symmetry {
  count_of_flat_map, count_of_likelihood, is_rearranged, rearranging_changes_nothing,
}
import ./tables {
  count_in_range, count_of_prefixed, is_at_most_p_value, likelihood, likelihoods, minus, scaled,
  tables_with, tail_is_scaled, tail_of,
}

part splits_lemmas

pub spec data Share { counts: List<Int> }

pub spec fn is_split(split: [Int], share: [Int], size: Int) -> Bool {
  split.size == share.size
    and split.sum() == size
    and every at, count in split { 0 <= count <= share[at] }
}

pub spec fn splits_of(share: [Int], size: Int) -> [List<Int>] {
  decreases share.size

  if share.is_empty() {
    return if size == 0 { [[]] } else { [] }
  }

  later = share[1..]
  range_list(0, share[0] + 1)
    .flat_map(count => splits_of(later, size - count).map(rest => [count] + rest))
}

pub proof fn lists_every_split_once(split: [Int], share: [Int], size: Int) {
  decreases share.size
  claim splits_of(share, size).count_of(split) == Int(is_split(split, share, size))

  if share.size > 0 {
    later = share[1..]
    count_of_prefixed(range_list(0, share[0] + 1), count => splits_of(later, size - count), split)
    if split.size > 0 {
      lists_every_split_once(split[1..], later, size - split[0])
      count_in_range(share[0] + 1, split[0])
    }
  }
}

pub spec fn weight_of(split: [Int], share: [Int]) -> Int {
  decreases share.size
  claim result >= 1

  if share.is_empty() or split.is_empty() { return 1 }
  choose(share[0], split[0]) * weight_of(split[1..], share[1..])
}

pub spec fn weights_of(share: [Int], size: Int) -> [Int] {
  splits_of(share, size).map(split => weight_of(split, share))
}

// The number of splits whose weight, times `partial`, is `whole`.
pub spec fn weighing(share: [Int], size: Int, partial: Int, whole: Int) -> Int {
  opaque

  claim result >= 0

  splits_of(share, size).count(split => partial * weight_of(split, share) == whole)
}

// True if no split between groups of these sizes has a p-value below `floor`.
pub spec fn is_below_tails(floor: Probability, share: [Int], size: Int, other: Int) -> Bool {
  every split in splits_of(share, size) {
    floor.part.value() * choose(size + other, size)
      <= floor.whole.value() * tail_of(weights_of(share, size), weight_of(split, share))
  }
}

// True if no table with these totals has a p-value below `floor`.
pub spec fn is_floor(method: Method, floor: Probability, rows: [Int], columns: [Int]) -> Bool {
  every table in tables_with(rows, columns) {
    is_at_most_p_value(method, floor, table, rows, columns)
  }
}

// A floor for a share's splits is one for its tables, in any order and with any empty answers.
pub proof fn splits_give_floor(
  floor: Probability,
  share: [Int],
  smaller: Int,
  larger: Int,
  rows: [Int],
  columns: [Int],
) {
  require is_rearranged([smaller, larger], rows),
    is_rearranged(share, columns),
    share.all(count => count > 0)
  require smaller > 0,
    larger > 0,
    share.sum() == smaller + larger,
    is_below_tails(floor, share, smaller, larger)
  claim is_floor(:fisher, floor, rows, columns)

  (weights, unit) = (weights_of(share, smaller), factorials([smaller, larger]))
  all = likelihoods(rows, columns)
  weights_are_likelihoods(share, smaller, larger)
  rearranging_changes_nothing(rows, columns, [smaller, larger], share)
  permutation_transitive(scaled(weights, unit), likelihoods([smaller, larger], share), all)
  weights_add_up(share, smaller)
  prove every weight in weights {
    floor.part.value() * weights.sum() <= floor.whole.value() * tail_of(weights, weight)
  }

  prove every table in tables_with(rows, columns) {
    is_at_most_p_value(:fisher, floor, table, rows, columns)
  } by {
    floor_is_scaled(floor, weights, unit, all, likelihood(table, rows, columns))
  }
}

// True if two groups with these totals have no p-value below `floor`, whatever share of the
// answers they have between them.
pub spec fn is_pair_floor(
  method: Method,
  floor: Probability,
  first: Int,
  second: Int,
  answer_totals: [Int],
) -> Bool {
  every share: Share {
    if is_split(share.counts, answer_totals, first + second) {
      is_floor(method, floor, [first, second], share.counts)
    }
  }
}

pub proof fn share_by_factorials(share: [Int], columns: [Int]) {
  require is_split(share, columns, share.sum())
  decreases columns.size
  claim weight_of(share, columns) * factorials(share) * factorials(minus(columns, share))
    == factorials(columns)

  if columns.size > 0 {
    share_by_factorials(share[1..], columns[1..])
    prove minus(columns, share)[1..] == minus(columns[1..], share[1..])
    factorials_by_first(share)
    factorials_by_first(columns)
    factorials_by_first(minus(columns, share))
    choose_by_factorials(columns[0], share[0])
  }
}
