// The lemmas about the weights of a share's splits.
part of splits

pub proof fn weighing_by_first(share: [Int], size: Int, partial: Int, whole: Int) {
  require share.size > 0
  claim weighing(share, size, partial, whole) == range_list(0, share[0] + 1)
    .sum(count => weighing(share[1..], size - count, partial * choose(share[0], count), whole))

  later = share[1..]
  count_of_flat_map(
    range_list(0, share[0] + 1),
    count => splits_of(later, size - count).map(rest => [count] + rest),
    split => partial * weight_of(split, share) == whole,
  )
  prove every count in range_list(0, share[0] + 1) {
    splits_of(later, size - count)
        .map(rest => [count] + rest)
        .count(split => partial * weight_of(split, share) == whole)
      == weighing(later, size - count, partial * choose(share[0], count), whole)
  } by {
    prove every rest in splits_of(later, size - count) {
      partial * weight_of([count] + rest, share)
        == partial * choose(share[0], count) * weight_of(rest, later)
    }
  }
}

proof fn weighing_is_filling(
  share: [Int],
  passed: [Int],
  size: Int,
  other: Int,
  partial: Int,
  whole: Int,
) {
  decreases share.size
  claim weighing(share, size, partial, whole)
    == fillings(share, passed, size, [other], partial, whole)

  if share.size > 0 {
    weighing_by_first(share, size, partial, whole)
    prove every count in range_list(0, share[0] + 1) {
      weighing(share[1..], size - count, partial * choose(share[0], count), whole) == fillings(
        share[1..],
        passed + [share[0] - count],
        size - count,
        [other],
        partial * choose(share[0], count),
        whole,
      )
    } by {
      weighing_is_filling(
        share[1..],
        passed + [share[0] - count],
        size - count,
        other,
        partial * choose(share[0], count),
        whole,
      )
    }
  }
}

pub proof fn weights_are_likelihoods(share: [Int], size: Int, other: Int) {
  require share.all(count => count >= 0), share.sum() == size + other

  spec unit = factorials([size, other])
  claim is_permutation(scaled(weights_of(share, size), unit), likelihoods([size, other], share))

  (weights, all) = (scaled(weights_of(share, size), unit), likelihoods([size, other], share))
  prove every x in weights + all { weights.count_of(x) == all.count_of(x) } by {
    unfold weighing(share, size, unit, x)
    weighing_is_filling(share, [], size, other, unit, x)
    fillings_are_tables(share, size, [other], unit, x)
    count_of_likelihood([size, other], share, x)
  }
}

proof fn floor_is_scaled(floor: Probability, weights: [Int], unit: Int, all: [Int], own: Int) {
  require unit > 0, is_permutation(scaled(weights, unit), all), all.has(own)
  require every weight in weights {
    floor.part.value() * weights.sum() <= floor.whole.value() * tail_of(weights, weight)
  }

  claim floor.part.value() * all.sum() <= floor.whole.value() * tail_of(all, own)

  if scaled(weights, unit).find(own) is some(at) { tail_is_scaled(weights, unit, weights[at]) }
}

spec fn choose_or_zero(all: Int, chosen: Int) -> Int {
  if 0 <= chosen <= all { choose(all, chosen) } else { 0 }
}

// All the splits together weigh as much as choosing the first group's members.
pub proof fn weights_add_up(share: [Int], size: Int) {
  require share.all(count => count >= 0)
  decreases share.size
  claim weights_of(share, size).sum() == choose_or_zero(share.sum(), size)

  if share.size > 0 {
    (first, later) = (share[0], share[1..])
    sum_of_flat_map(
      range_list(0, first + 1),
      count => splits_of(later, size - count).map(rest => [count] + rest),
      split => weight_of(split, share),
    )
    prove every count in range_list(0, first + 1) {
      splits_of(later, size - count)
          .map(rest => [count] + rest)
          .sum(split => weight_of(split, share))
        == choose_or_zero(first, count) * choose_or_zero(later.sum(), size - count)
    } by {
      weights_add_up(later, size - count)

      sum_scaled(
        splits_of(later, size - count),
        choose(first, count),
        rest => weight_of(rest, later),
        rest => weight_of([count] + rest, share),
      )
    }

    vandermonde(first, later.sum(), size)
  }
}

spec fn convolution(first: Int, second: Int, size: Int, end: Int) -> Int {
  range_list(0, end)
    .sum(count => choose_or_zero(first, count) * choose_or_zero(second, size - count))
}

proof fn vandermonde(first: Int, second: Int, size: Int) {
  require first >= 0, second >= 0
  decreases first
  claim convolution(first, second, size, first + 1) == choose_or_zero(first + second, size)

  if first > 0 {
    vandermonde(first - 1, second, size)
    vandermonde(first - 1, second, size - 1)
    convolution_by_pascal(first, second, size, first + 1)
  }
}

proof fn convolution_by_pascal(first: Int, second: Int, size: Int, end: Int) {
  require first > 0
  decreases end
  claim convolution(first, second, size, end)
    == convolution(first - 1, second, size, end) + convolution(first - 1, second, size - 1, end - 1)

  if end > 0 {
    convolution_by_pascal(first, second, size, end - 1)
    prove choose_or_zero(first, end - 1)
      == choose_or_zero(first - 1, end - 1) + choose_or_zero(first - 1, end - 2)
  }
}

// A tail has all the splits of any weight that's within it.
pub proof fn tail_has_tier(share: [Int], size: Int, weight: Int, limit: Int) {
  require 0 < weight <= limit
  claim weight * weighing(share, size, 1, weight) <= tail_of(weights_of(share, size), limit)

  tail_has_all(weights_of(share, size), weight, limit)
}

proof fn tail_has_all(weights: [Int], weight: Int, limit: Int) {
  require weight <= limit, weights.all(each => each > 0)
  decreases weights.size
  claim weight * weights.count_of(weight) <= tail_of(weights, limit)

  if weights.size > 0 { tail_has_all(weights[..weights.size - 1], weight, limit) }
}
