// The lemmas behind `best_case_passes_too`.
part of holm

// The first real p-value from `floor` up has passed, and has at least as many left as `floor` has.
proof fn one_step_passes(
  raw: [Probability],
  best: [Probability],
  p: Probability,
  floor: Probability,
  level: Probability,
) {
  require best.size == raw.size, every k in 0..raw.size { at_most(best[k], raw[k]) }
  require raw.has(p), passes(raw, p, level), at_most(floor, p)
  claim multiple_at_most(floor, number_left(best, floor), level)

  first = least_from(raw, floor, p)
  more_are_left(raw, best, floor, first)
  smaller_multiple(floor, number_left(best, floor), first, number_left(raw, first), level)
}

spec fn least_from(raw: [Probability], floor: Probability, start: Probability) -> Probability {
  claim result == start or (raw.has(result) and at_most(floor, result))
  claim at_most(result, start)
  claim every other in raw {
    if at_most(floor, other) { at_most(result, other) }
  }

  last = raw.last() else return start
  least = least_from(raw[..raw.size - 1], floor, start)
  if at_most(floor, last) and at_most(last, least) { last } else { least }
}

proof fn more_are_left(
  raw: [Probability],
  best: [Probability],
  floor: Probability,
  first: Probability,
) {
  require best.size == raw.size, every k in 0..raw.size { at_most(best[k], raw[k]) }
  require every other in raw {
    if at_most(floor, other) { at_most(first, other) }
  }

  claim number_left(best, floor) <= number_left(raw, first)

  if raw.size > 0 {
    last = raw.size - 1
    at_most_is_transitive(floor, best[last], raw[last])
    more_are_left(raw[..last], best[..last], floor, first)
  }
}

proof fn smaller_multiple(a: Probability, few: Int, b: Probability, many: Int, level: Probability) {
  require at_most(a, b), 0 <= few <= many, multiple_at_most(b, many, level)
  claim multiple_at_most(a, few, level)
}
