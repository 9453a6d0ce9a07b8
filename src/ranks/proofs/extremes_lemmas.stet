// The lemmas behind `extremes_give_floor`.
//
// A split's *lead* is how far its rank sum is above the mean. The spread grows with the square of
// the lead, and a group has its largest lead when it has the highest answers.
part of extremes

spec fn highest(share: [Int], size: Int) -> [Int] {
  decreases share.size
  claim result.size == share.size

  if share.is_empty() { return [] }
  [max(min(size - share[1..].sum(), share[0]), 0)] + highest(share[1..], size)
}

// How far a split's rank sum falls short of the sum of as many top ranks.
spec fn shortfall(split: [Int], share: [Int], taken: Int) -> Int {
  opaque

  split.sum() * (2 * (taken + share.sum()) - split.sum() + 1)
    - rank_sum(split, ranks_after(taken, share))
}

spec fn lead(split: [Int], share: [Int]) -> Int {
  opaque

  rank_sum(split, ranks_after(0, share)) - split.sum() * (share.sum() + 1)
}

proof fn shortfall_by_first(split: [Int], share: [Int], taken: Int) {
  require split.size > 0, share.size > 0

  spec passed = share[1..].sum() - split[1..].sum()
  claim shortfall(split, share, taken)
    == split[0] * (share[0] - split[0] + 2 * passed)
      + shortfall(split[1..], share[1..], taken + share[0])

  rank_sum_by_first(split, share, taken)
}

proof fn cut_is_within(share: [Int], size: Int) {
  require share.all(count => count >= 0), size >= 0
  decreases share.size

  spec cut = cut_of(share, size)
  claim 0 <= cut.higher <= size and 0 <= cut.lower <= max(share.sum() - size, 0)
  claim (cut.higher == 0) == (cut.lower == 0)

  if share.size > 0 { cut_is_within(share[1..], size) }
}

proof fn one_answer_has_one_extreme(share: [Int], first: Int, second: Int) {
  require is_shared(share, first, second)
  decreases share.size
  claim if cut_of(share, first) == (Parts { higher: first, lower: second }) {
    cut_of(share, second) == Parts { higher: second, lower: first }
  }

  cut_is_within(share[1..], first)
  if share[0] == 0 { one_answer_has_one_extreme(share[1..], first, second) }
}

proof fn highest_has_cut(share: [Int], size: Int, taken: Int) {
  require share.all(count => count >= 0), size >= 0
  decreases share.size

  spec split = highest(share, size)
  claim is_split(split, share, min(size, share.sum()))
  claim weight_of(split, share) == cut_of(share, size).weight()
  claim shortfall(split, share, taken) == cut_of(share, size).ties()

  if share.size > 0 {
    highest_has_cut(share[1..], size, taken + share[0])
    cut_is_within(share[1..], size)
    prove split[1..] == highest(share[1..], size)
    shortfall_by_first(split, share, taken)
  } else {
    unfold shortfall(split, share, taken)
  }
}

// For a split of the full size, this says that none has a smaller shortfall than the highest.
proof fn shortfall_is_at_least(split: [Int], share: [Int], size: Int, taken: Int) {
  require is_split(split, share, split.sum()), split.sum() <= size
  decreases share.size

  spec cut = cut_of(share, size)
  claim shortfall(split, share, taken) >= 0
  claim shortfall(split, share, taken) >= cut.lower * (cut.higher - (size - split.sum()))

  if share.size > 0 {
    (count, rest, later) = (split[0], split[1..], share[1..])
    shortfall_is_at_least(rest, later, size, taken + share[0])
    split_is_within(rest, later, rest.sum())
    cut_is_within(later, size)
    shortfall_by_first(split, share, taken)
    each = share[0] - count + 2 * (later.sum() - rest.sum())
    prove split.sum() == count + rest.sum(),
      each >= cut.lower >= 0,
      count * each >= count * cut.lower
  }
}

proof fn all_ranks(share: [Int], taken: Int) {
  decreases share.size
  claim rank_sum(share, ranks_after(taken, share)) == share.sum() * (2 * taken + share.sum() + 1)

  if share.size > 0 { all_ranks(share[1..], taken + share[0]) }
}

proof fn rest_weighs_the_same(split: [Int], share: [Int]) {
  require is_split(split, share, split.sum())
  decreases share.size
  claim weight_of(minus(share, split), share) == weight_of(split, share)

  if share.size > 0 {
    rest_weighs_the_same(split[1..], share[1..])
    prove minus(share, split)[1..] == minus(share[1..], split[1..])
    combinatorics.choose_is_symmetric(share[0], split[0])
  }
}

proof fn rest_has_opposite_lead(split: [Int], share: [Int], size: Int, other: Int) {
  require is_split(split, share, size), share.sum() == size + other

  spec rest = minus(share, split)
  claim is_split(rest, share, other) and lead(rest, share) == -lead(split, share)

  rank_sum_of_rest(split, share, ranks_after(0, share))
  all_ranks(share, 0)
}

proof fn highest_leads(split: [Int], share: [Int], size: Int, other: Int) {
  require is_split(split, share, size), is_shared(share, size, other)

  spec most = size * other - cut_of(share, size).ties()
  claim lead(split, share) <= most and lead(highest(share, size), share) == most
  claim most >= 0 and (most > 0 or cut_of(share, size) == Parts { higher: size, lower: other })

  highest_has_cut(share, size, 0)
  shortfall_is_at_least(split, share, size, 0)
  cut_is_within(share, size)
}

// The weight of the splits whose lead is at least this far from 0.
spec fn weight_beyond(distance: Int, share: [Int], size: Int) -> Int {
  splits_of(share, size).sum(split => weight_if_beyond(distance, split, share))
}

spec fn weight_if_beyond(distance: Int, split: [Int], share: [Int]) -> Int {
  if distance_of(split, share) >= distance { weight_of(split, share) } else { 0 }
}

spec fn distance_of(split: [Int], share: [Int]) -> Int {
  max(lead(split, share), -lead(split, share))
}

proof fn widest_are_in_tail(split: [Int], share: [Int], first: Int, second: Int) {
  require is_split(split, share, first), is_shared(share, first, second)
  claim widest_weight(cut_of(share, first), cut_of(share, second), first, second)
    <= weight_beyond(distance_of(split, share), share, first)

  (high, low) = (highest(share, first), minus(share, highest(share, second)))
  highest_has_cut(share, first, 0)
  highest_has_cut(share, second, 0)
  rest_has_opposite_lead(highest(share, second), share, second, first)
  rest_weighs_the_same(highest(share, second), share)
  highest_leads(split, share, first, second)
  highest_leads(minus(share, split), share, second, first)
  one_answer_has_one_extreme(share, first, second)
  lists_every_split_once(high, share, first)
  two_are_within(splits_of(share, first), high, low, distance_of(split, share), share)
}

proof fn two_are_within(all: [List<Int>], one: [Int], other: [Int], distance: Int, share: [Int]) {
  decreases all.size

  spec of_one = if all.has(one) { weight_if_beyond(distance, one, share) } else { 0 }
  spec of_other = if all.has(other) and other != one {
    weight_if_beyond(distance, other, share)
  } else {
    0
  }

  claim of_one + of_other <= all.sum(split => weight_if_beyond(distance, split, share))

  if all.size > 0 { two_are_within(all[1..], one, other, distance, share) }
}

proof fn spread_by_lead(lister: Lister, split: [Int], share: [Int], first: Int, second: Int) {
  require lister.scoring == Scoring.of_totals([first, second], share)
  require split.sum() == first, is_shared(share, first, second)

  spec all = first + second
  spec distance = distance_of(split, share)
  claim lister.spread_of_two(rank_sum(split, lister.scoring.ranks), first, second, share)
    == all * (first * second * (all + 1) * (all + 1) + distance * distance)

  all_ranks(share, 0)
  (scoring, ahead) = (lister.scoring, lead(split, share))
  other = second * (all + 1) - ahead
  prove scoring.unit == first * second
  prove scoring.unit / first == second, scoring.unit / second == first

  prove scoring.of_group(other, second) == other * other * first
}

proof fn wider_is_further(
  lister: Lister,
  split: [Int],
  own: [Int],
  share: [Int],
  first: Int,
  second: Int,
) {
  require lister.scoring == Scoring.of_totals([first, second], share)
  require split.sum() == first, own.sum() == first, is_shared(share, first, second)

  spec band =
    Band.from(lister.spread_of_two(rank_sum(own, lister.scoring.ranks), first, second, share))
  claim band.has(lister.spread_of_two(rank_sum(split, lister.scoring.ranks), first, second, share))
    == (distance_of(split, share) >= distance_of(own, share))

  spread_by_lead(lister, split, share, first, second)
  all = first + second
  squares_keep_order(
    distance_of(split, share),
    distance_of(own, share),
    all,
    first * second * (all + 1) * (all + 1),
  )
}

proof fn squares_keep_order(a: Int, b: Int, factor: Int, base: Int) {
  require a >= 0, b >= 0, factor > 0
  claim (factor * (base + a * a) >= factor * (base + b * b)) == (a >= b)
}

proof fn first_row_decides(
  lister: Lister,
  table: [List<Int>],
  share: [Int],
  first: Int,
  second: Int,
) {
  require has_totals(table, [first, second], share)
  claim table.size == 2 and is_split(table[0], share, first)
  claim lister.scoring.spread(table)
    == lister.spread_of_two(rank_sum(table[0], lister.scoring.ranks), first, second, share)

  prove table[1] == minus(share, table[0]), table == [table[0], table[1]]

  rank_sum_of_rest(table[0], share, lister.scoring.ranks)
}

proof fn tail_by_leads(table: [List<Int>], share: [Int], first: Int, second: Int) {
  require has_totals(table, [first, second], share), is_shared(share, first, second)
  claim table.size == 2 and is_split(table[0], share, first)
  claim tail(:kruskal_wallis, table, [first, second], share)
    == combinatorics.factorials([first, second])
      * weight_beyond(distance_of(table[0], share), share, first)

  lister = Lister { scoring: Scoring.of_totals([first, second], share), dealt: :answers }
  first_row_decides(lister, table, share, first, second)
  (ranks, distance) = (lister.scoring.ranks, distance_of(table[0], share))
  band = Band.from(lister.scoring.spread(table))
  prove every split in splits_of(share, first) {
    weight_if_beyond(distance, split, share)
      == if band.has(lister.spread_of_two(rank_sum(split, ranks), first, second, share)) {
        lister.dealt.of_two(split, share)
      } else {
        0
      }
  } by {
    lists_every_split_once(split, share, first)
    wider_is_further(lister, split, table[0], share, first, second)
    unfold lister.dealt.of_two(split, share)
  }

  prove weight_in(lister.tables([first, second], share), band)
      == weight_beyond(distance, share, first) by {
    lister.by_rank_sums(first, second, share, band)
    unfold first_rows(lister.dealt, first, share, ranks)
  }

  weights_give_tail(lister, [first, second], [first, second], share, band.low)
}
