// The lemmas about splits that cut at most one answer.
part of lightest

proof fn all_or_none(counts: [Int]) {
  decreases counts.size
  claim subsets_making(counts, 0) >= 1 and subsets_making(counts, counts.sum()) >= 1

  if counts.size > 0 { all_or_none(counts[1..]) }
}

// The splits that cut the first answer.
spec fn cutting_first(share: [Int], size: Int, partial: Int, whole: Int) -> Int {
  claim result >= 0

  if share.is_empty() { return 0 }
  (first, later) = (share[0], share[1..])
  range_list(1, first)
    .sum(part => weighing(later, size - part, partial * choose(first, part), whole))
}

proof fn weighing_by_cut(share: [Int], size: Int, partial: Int, whole: Int) {
  require share.size > 0, share[0] > 0
  claim weighing(share, size, partial, whole)
    == weighing(share[1..], size, partial, whole)
      + cutting_first(share, size, partial, whole)
      + weighing(share[1..], size - share[0], partial, whole)

  weighing_by_first(share, size, partial, whole)
  prove range_list(0, share[0] + 1) == [0] + range_list(1, share[0]) + [share[0]]
}

proof fn uncut_are_splits(share: [Int], size: Int, partial: Int) {
  require share.all(count => count > 0)
  decreases share.size
  claim subsets_making(share, size) <= weighing(share, size, partial, partial)

  if share.size > 0 {
    weighing_by_cut(share, size, partial, partial)
    uncut_are_splits(share[1..], size, partial)
    uncut_are_splits(share[1..], size - share[0], partial)
  }
}

proof fn subsets_of_the_others(share: [Int], count: Int, size: Int) {
  require share.size > 0, share[1..].has(count)

  spec others = removed(share[1..], count)
  claim subsets_making(removed(share, count), size)
    == subsets_making(others, size) + subsets_making(others, size - share[0])

  if share[0] == count { subsets_by_answer(share[1..], count, size) }
}

proof fn cutting_one_by_first(share: [Int], size: Int, weight: Int) {
  require share.size > 0
  claim cutting_one(share, size, weight)
    == cutting(share[0], share[1..], size, weight)
      + cutting_one(share[1..], size, weight)
      + cutting_one(share[1..], size - share[0], weight)

  (first, later) = (share[0], share[1..])
  prove every count in later {
    cutting(count, removed(share, count), size, weight)
      == cutting(count, removed(later, count), size, weight)
        + cutting(count, removed(later, count), size - first, weight)
  } by {
    prove every part in range_list(1, count) {
      subsets_making(removed(share, count), size - part)
        == subsets_making(removed(later, count), size - part)
          + subsets_making(removed(later, count), size - first - part)
    } by {
      subsets_of_the_others(share, count, size - part)
    }
  }
}

proof fn cuts_are_splits(share: [Int], size: Int, weight: Int) {
  require share.all(count => count > 0)
  decreases share.size
  claim cutting_one(share, size, weight) <= weighing(share, size, 1, weight)

  if share.size > 0 {
    (first, later) = (share[0], share[1..])
    weighing_by_cut(share, size, 1, weight)
    cutting_one_by_first(share, size, weight)
    cuts_are_splits(later, size, weight)
    cuts_are_splits(later, size - first, weight)
    prove every part in range_list(1, first) {
      (if choose(first, part) == weight { subsets_making(later, size - part) } else { 0 })
        <= weighing(later, size - part, 1 * choose(first, part), weight)
    } by {
      uncut_are_splits(later, size - part, weight)
    }
  }
}

// The first group has `part` of an answer that has this count, and whole answers otherwise.
spec data AnswerCut { count: Int, part: Int }

spec fn AnswerCut.is_in(self, share: [Int], size: Int) -> Bool {
  share.has(@count)
    and 0 <= @part <= @count
    and subsets_making(removed(share, @count), size - @part) > 0
}

proof fn single_cut_is_counted(cut: AnswerCut, share: [Int], size: Int) {
  require cut.is_in(share, size), subsets_making(share, size) == 0

  spec weight = choose(cut.count, cut.part)
  claim cutting_one(share, size, weight) > 0

  subsets_by_answer(share, cut.count, size)
  prove range_list(1, cut.count)[cut.part - 1] == cut.part
}

// Trades between a split's answers until only one is cut, which never makes it heavier.
spec fn single_cut(split: [Int], share: [Int]) -> AnswerCut {
  require share.size > 0, is_split(split, share, split.sum())
  decreases share.size
  claim result.is_in(share, split.sum())
    and choose(result.count, result.part) <= weight_of(split, share)

  prove split == [split[0]] + split[1..]

  first = AnswerCut { count: share[0], part: split[0] }
  if share.size == 1 { return first }
  other = single_cut(split[1..], share[1..])
  proof trading_keeps_share(first, other, share, split.sum())
  proof trading_is_lighter(first, other)
  prove choose(first.count, first.part) * choose(other.count, other.part) <= weight_of(split, share)
  traded(first, other)
}

// True if giving the first group more of `one`, and less of `other`, doesn't add weight.
spec fn falls_toward(one: AnswerCut, other: AnswerCut) -> Bool {
  (one.count - one.part) * other.part <= (one.part + 1) * (other.count - other.part + 1)
}

// Trades toward `one` until either answer is whole, and returns the cut of the answer that isn't.
spec fn traded_toward(one: AnswerCut, other: AnswerCut) -> AnswerCut {
  both = one.part + other.part
  if both <= one.count {
    AnswerCut { count: one.count, part: both }
  } else {
    AnswerCut { count: other.count, part: both - one.count }
  }
}

spec fn traded(one: AnswerCut, other: AnswerCut) -> AnswerCut {
  if falls_toward(one, other) { traded_toward(one, other) } else { traded_toward(other, one) }
}

proof fn trading_keeps_share(first: AnswerCut, other: AnswerCut, share: [Int], size: Int) {
  require share.size > 0,
    first.count == share[0],
    0 <= first.part <= first.count,
    other.is_in(share[1..], size - first.part)
  claim traded(first, other).is_in(share, size)

  left = size - traded(first, other).part
  subsets_by_answer(share[1..], other.count, left)
}

proof fn trading_is_lighter(one: AnswerCut, other: AnswerCut) {
  require 0 <= one.part <= one.count, 0 <= other.part <= other.count

  spec cut = traded(one, other)
  claim choose(cut.count, cut.part) <= choose(one.count, one.part) * choose(other.count, other.part)

  // If a trade one way doesn't make the split lighter, a trade the other way does.
  if falls_toward(one, other) {
    weight_keeps_falling(one, other)
  } else {
    weight_keeps_falling(other, one)
  }
}

proof fn weight_keeps_falling(one: AnswerCut, other: AnswerCut) {
  require 0 <= one.part <= one.count, 0 <= other.part <= other.count, falls_toward(one, other)
  decreases other.part

  spec cut = traded_toward(one, other)
  claim choose(cut.count, cut.part) <= choose(one.count, one.part) * choose(other.count, other.part)

  if other.part > 0 and one.part < one.count {
    (more, less) =
      (AnswerCut { ..one, part: one.part + 1 }, AnswerCut { ..other, part: other.part - 1 })
    weight_keeps_falling(more, less)
    choose_one_more(other.count, less.part)
    before = choose(one.count, one.part) * choose(other.count, other.part)
    after = choose(one.count, more.part) * choose(other.count, less.part)
    (up, down) = ((one.count - one.part) * other.part, more.part * (other.count - less.part))
    cancel(after, before, down)
  }
}
