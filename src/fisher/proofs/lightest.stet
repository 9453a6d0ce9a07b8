// Why a share's least likely tables split at most one answer, and how many of them there are.
import /src/fisher/subsets { subsets_making }
import /src/proofs/combinatorics { cancel, choose, choose_one_more }
import /src/proofs/splits {
  is_split, lists_every_split_once, splits_of, tail_has_tier, weighing, weighing_by_first,
  weight_of, weights_of,
}
import /src/proofs/tables { tail_of }

part lightest_lemmas

// True if no split's tail weighs less than `bound`.
pub spec fn bounds_tails(bound: Int, share: [Int], size: Int) -> Bool {
  every split in splits_of(share, size) {
    bound <= tail_of(weights_of(share, size), weight_of(split, share))
  }
}

// The share without one answer that has this count.
pub spec fn removed(share: [Int], count: Int) -> [Int] {
  if share.is_empty() {
    []
  } else if share[0] == count {
    share[1..]
  } else {
    [share[0]] + removed(share[1..], count)
  }
}

// The number of splits that cut an answer with this count, in a way of this weight, and none of
// the `others`.
pub spec fn cutting(count: Int, others: [Int], size: Int, weight: Int) -> Int {
  claim result >= 0

  range_list(1, count).sum(part => if choose(count, part) == weight {
    subsets_making(others, size - part)
  } else {
    0
  })
}

pub spec fn cutting_one(share: [Int], size: Int, weight: Int) -> Int {
  claim result >= 0

  share.sum(count => cutting(count, removed(share, count), size, weight))
}

// The splits that cut no answer weigh 1, so they're in every tail.
pub proof fn uncut_bounds_tails(share: [Int], size: Int) {
  require share.all(count => count > 0)
  claim bounds_tails(subsets_making(share, size), share, size)

  uncut_are_splits(share, size, 1)
}

// If every split cuts an answer, every tail has the lightest of those that cut only one.
pub proof fn lightest_cuts_bound_tails(share: [Int], size: Int, lightest: Int, bound: Int) {
  require share.size > 0, share.all(count => count > 0), subsets_making(share, size) == 0
  require every lighter in 1..lightest { cutting_one(share, size, lighter) == 0 }
  require lightest >= 0, bound <= lightest * cutting_one(share, size, lightest)
  claim bounds_tails(bound, share, size)

  cuts_are_splits(share, size, lightest)
  prove every split in splits_of(share, size) {
    bound <= tail_of(weights_of(share, size), weight_of(split, share))
  } by {
    lists_every_split_once(split, share, size)
    cut = single_cut(split, share)
    single_cut_is_counted(cut, share, size)
    tail_has_tier(share, size, max(lightest, 1), weight_of(split, share))
    prove lightest * cutting_one(share, size, lightest)
      <= lightest * weighing(share, size, 1, lightest)
  }
}

// A subset either has an answer with this count or hasn't.
pub proof fn subsets_by_answer(share: [Int], count: Int, size: Int) {
  require share.has(count)
  decreases share.size

  spec others = removed(share, count)
  claim subsets_making(share, size)
    == subsets_making(others, size) + subsets_making(others, size - count)

  if share[0] != count {
    subsets_by_answer(share[1..], count, size)
    subsets_by_answer(share[1..], count, size - share[0])
  }
}

// Whatever answers are still to come, either group can take all of them and cut none.
pub proof fn rest_can_stay_whole(share: [Int], rest: [Int], size: Int) {
  require rest.all(count => count > 0), rest.sum() > 0
  decreases share.size
  claim subsets_making(share + rest, size)
    >= subsets_making(share, size) + subsets_making(share, size - rest.sum())

  if share.size > 0 {
    rest_can_stay_whole(share[1..], rest, size)
    rest_can_stay_whole(share[1..], rest, size - share[0])
  } else {
    all_or_none(rest)
  }
}
