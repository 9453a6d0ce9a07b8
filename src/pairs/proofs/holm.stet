// The lemmas behind `correct` and `best_case_passes_too`.
part of holm

proof fn order_is_ignored(raw: [Probability], sorted: [Probability]) {
  require is_permutation(sorted, raw)
  claim every p in raw {
    sorted.has(p) and every level: Probability { passes(sorted, p, level) == passes(raw, p, level) }
  }

  prove every p in raw { number_left(sorted, p) == number_left(raw, p) }
}

// Of p-values that tie, the first has the most left, so the others add nothing to the rule.
proof fn passes_in_order(sorted: [Probability], p: Probability, end: Int, level: Probability) {
  require is_smallest_first(sorted), 0 <= end <= sorted.size
  require every at, other in sorted { at_most(other, p) == (at < end) }
  claim passes(sorted, p, level)
    == every at in 0..end { multiple_at_most(sorted[at], sorted.size - at, level) }

  if passes(sorted, p, level) {
    prove every at in 0..end { multiple_at_most(sorted[at], sorted.size - at, level) } by {
      left_from(sorted, sorted[at], at)
    }
  } else if every at in 0..end { multiple_at_most(sorted[at], sorted.size - at, level) } {
    prove every at in 0..end {
      multiple_at_most(sorted[at], number_left(sorted, sorted[at]), level)
    } by {
      first_tie_passes(sorted, sorted[at], at, level)
    }
  }
}

proof fn left_from(sorted: [Probability], p: Probability, at: Int) {
  require 0 <= at <= sorted.size, every later in at..sorted.size { at_most(p, sorted[later]) }
  claim number_left(sorted, p) >= sorted.size - at
  claim if every earlier in 0..at { not at_most(p, sorted[earlier]) } {
    number_left(sorted, p) == sorted.size - at
  }
}

proof fn first_tie_passes(sorted: [Probability], p: Probability, at: Int, level: Probability) {
  require is_smallest_first(sorted), 0 <= at < sorted.size, at_most(p, sorted[at])
  require every done in 0..at + 1 { multiple_at_most(sorted[done], sorted.size - done, level) }
  decreases at
  claim multiple_at_most(p, number_left(sorted, p), level)

  if at > 0 and at_most(p, sorted[at - 1]) {
    first_tie_passes(sorted, p, at - 1, level)
  } else {
    prove every earlier in 0..at { not at_most(p, sorted[earlier]) }

    left_from(sorted, p, at)
  }
}

proof fn product_is_no_smaller(
  largest: Probability,
  sorted: [Probability],
  end: Int,
  p: Probability,
) {
  require is_smallest_first(sorted), is_largest_product(largest, sorted, end), sorted.has(p)
  require every at, other in sorted { at_most(other, p) == (at < end) }
  claim at_most(p, largest)

  if largest.is_below_one() and sorted.find(p) is some(at) {
    prove multiple_at_most(p, sorted.size - at, largest)
  }
}

// The first real p-value from `floor` up has passed, and has at least as many left as `floor` has.
proof fn one_step_passes(
  raw: [Probability],
  best: [Probability],
  p: Probability,
  floor: Probability,
  level: Probability,
) {
  require best.size == raw.size, every k in 0..raw.size { at_most(best[k], raw[k]) }
  require raw.has(p), passes(raw, p, level), at_most(floor, p)
  claim multiple_at_most(floor, number_left(best, floor), level)

  first = least_from(raw, floor, p)
  more_are_left(raw, best, floor, first)
  smaller_multiple(floor, number_left(best, floor), first, number_left(raw, first), level)
}

spec fn least_from(raw: [Probability], floor: Probability, start: Probability) -> Probability {
  claim result == start or (raw.has(result) and at_most(floor, result))
  claim at_most(result, start)
  claim every other in raw {
    if at_most(floor, other) { at_most(result, other) }
  }

  last = raw.last() else return start
  least = least_from(raw[..raw.size - 1], floor, start)
  if at_most(floor, last) and at_most(last, least) { last } else { least }
}

proof fn more_are_left(
  raw: [Probability],
  best: [Probability],
  floor: Probability,
  first: Probability,
) {
  require best.size == raw.size, every k in 0..raw.size { at_most(best[k], raw[k]) }
  require every other in raw {
    if at_most(floor, other) { at_most(first, other) }
  }

  claim number_left(best, floor) <= number_left(raw, first)

  if raw.size > 0 {
    last = raw.size - 1
    at_most_is_transitive(floor, best[last], raw[last])
    more_are_left(raw[..last], best[..last], floor, first)
  }
}

proof fn smaller_multiple(a: Probability, few: Int, b: Probability, many: Int, level: Probability) {
  require at_most(a, b), 0 <= few <= many, multiple_at_most(b, many, level)
  claim multiple_at_most(a, few, level)
}
