// The lemmas behind `of_pair`.
part of rank_floors

spec fn Cut.parts(self) -> Parts { Parts { higher: @higher, lower: @lower } }

spec fn Top.weight(self, first: Int, second: Int) -> Int {
  widest_weight(@by_first.parts(), @by_second.parts(), first, second)
}

spec fn is_ratio(p: Probability, part: Int, whole: Int) -> Bool {
  p.part.value() * whole == p.whole.value() * part
}

spec fn Top.has_floor(self, floor: Probability, first: Int, second: Int) -> Bool {
  opaque

  floor.part.value() * choose(first + second, first) <= floor.whole.value() * @weight(first, second)
}

spec fn Top.is_of(self, counts: [Int], first: Int, second: Int) -> Bool {
  @size == counts.sum()
    and @by_first.parts() == cut_of(counts, first)
    and @by_second.parts() == cut_of(counts, second)
}

// True if every share has its answers from `at` up among the tops.
spec fn has_every_top(tops: [Top], at: Int, first: Int, second: Int, totals: [Int]) -> Bool {
  0 <= at <= totals.size and every share: Share {
    if is_split(share.counts, totals, first + second) {
      any top in tops { top.is_of(share.counts[at..], first, second) }
    }
  }
}

spec fn Cut.after(self, room: Int, count: Int) -> Parts {
  if 0 < room < count { Parts { higher: room, lower: count - room } } else { @parts() }
}

spec fn Top.follows(self, top: Top, count: Int, first: Int, second: Int) -> Bool {
  opaque

  @size == top.size + count
    and @by_first.parts() == top.by_first.after(first - top.size, count)
    and @by_second.parts() == top.by_second.after(second - top.size, count)
}

// True if `longer` has what follows from each count below `end` that the lower answers allow.
spec fn Top.goes_on_in(self, longer: [Top], below: Int, end: Int, first: Int, second: Int) -> Bool {
  every count in max(first + second - @size - below, 0)..end {
    any next in longer { next.follows(self, count, first, second) }
  }
}

proof fn tops_grow(tops: [Top], longer: [Top], at: Int, first: Int, second: Int, totals: [Int]) {
  require 0 <= at < totals.size, has_every_top(tops, at + 1, first, second, totals)
  require every top in tops {
    top.goes_on_in(
      longer,
      totals[..at].sum(),
      min(totals[at], first + second - top.size) + 1,
      first,
      second,
    )
  }

  claim has_every_top(longer, at, first, second, totals)

  prove every share: Share {
    if is_split(share.counts, totals, first + second) {
      any next in longer { next.is_of(share.counts[at..], first, second) }
    }
  } by {
    counts = share.counts
    split_is_within(counts[..at], totals[..at], counts[..at].sum())
    if tops.find_where(top => top.is_of(counts[at + 1..], first, second)) is some(found) {
      top = tops[found]
      prove any next in longer { next.follows(top, counts[at], first, second) }
    }
  }
}

proof fn lower_is_floor(
  floor: Probability,
  p: Probability,
  done: [Top],
  top: Top,
  first: Int,
  second: Int,
) {
  require is_ratio(p, top.weight(first, second), choose(first + second, first))
  require every other in done { other.has_floor(floor, first, second) }
  claim if at_most(p, floor) {
    every other in done + [top] { other.has_floor(p, first, second) }
  } else {
    top.has_floor(floor, first, second)
  }
}

proof fn tops_give_floor(floor: Probability, tops: [Top], first: Int, second: Int, totals: [Int]) {
  require first > 0, second > 0, has_every_top(tops, 0, first, second, totals)
  require every top in tops { top.has_floor(floor, first, second) }
  claim is_pair_floor(:kruskal_wallis, floor, first, second, totals)

  prove every share: Share {
    if is_split(share.counts, totals, first + second) {
      is_floor(:kruskal_wallis, floor, [first, second], share.counts)
    }
  } by {
    if tops.find_where(top => top.is_of(share.counts, first, second)) is some(found) {
      extremes_give_floor(floor, share.counts, first, second)
    }
  }
}

proof fn ratios_add_up(
  one: Probability,
  other: Probability,
  part: Int,
  other_part: Int,
  first: Int,
  second: Int,
) {
  spec whole = choose(first + second, first)

  require first > 0,
    second > 0,
    is_ratio(one, part, whole),
    is_ratio(other, other_part, choose(second + first, second))

  claim is_ratio(other, other_part, whole)
  claim if one.plus(other) returns both { is_ratio(both, part + other_part, whole) }

  combinatorics.choose_is_symmetric(first + second, first)
}

spec fn deals(ways: Int, piles: [Int]) -> Bool {
  ways * factorials(piles) == factorial(piles.sum())
}

proof fn fractions_are_equal(part: Int, whole: Int, cut: Parts, higher: Int, lower: Int) {
  require 0 <= cut.higher <= higher, 0 <= cut.lower <= lower

  spec above = higher - cut.higher
  spec below = lower - cut.lower
  spec within = cut.higher + cut.lower

  require (deals(part, [cut.higher, cut.lower]) and deals(whole, [higher, lower]))
    or (deals(whole, [above, within, below])
      and part * factorials([above, cut.higher]) * factorials([cut.lower, below])
        == factorial(higher) * factorial(lower))

  claim part * choose(higher + lower, higher) == whole * cut.weight()

  choose_by_factorials(higher + lower, higher)
  choose_by_factorials(within, cut.higher)
  two_factorials(higher, lower)
  if deals(part, [cut.higher, cut.lower]) and deals(whole, [higher, lower]) {
    cancel(part, cut.weight(), factorials([cut.higher, cut.lower]))
    cancel(whole, choose(higher + lower, higher), factorials([higher, lower]))
  } else {
    two_factorials(above, cut.higher)
    two_factorials(cut.lower, below)
    cells = factorial(above) * factorial(cut.higher) * factorial(cut.lower) * factorial(below)
    prove part * choose(higher + lower, higher) * cells == factorial(higher + lower)
    cancel(part * choose(higher + lower, higher), whole * cut.weight(), cells)
  }
}

proof fn two_factorials(one: Int, other: Int) {
  claim factorials([one, other]) == factorial(one) * factorial(other)
}
