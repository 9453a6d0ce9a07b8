// Sorts and searches probabilities.
//
// The library's sort and search promise nothing for a comparison that isn't known to return, and
// one that multiplies long numbers isn't.
import /src/common/probability { Probability, at_most, at_most_is_transitive }

pub spec fn is_smallest_first(ps: [Probability]) -> Bool {
  every later in 0..ps.size {
    every earlier in 0..later { at_most(ps[earlier], ps[later]) }
  }
}

pub fn smallest_first(ps: [Probability]) -> List<Probability> {
  claim is_permutation(result, ps) and is_smallest_first(result)

  if ps.size <= 1 { return ps }
  middle = ps.size / 2
  merged(smallest_first(ps[..middle]), smallest_first(ps[middle..]))
}

fn merged(one: [Probability], other: [Probability]) -> List<Probability> {
  proved require is_smallest_first(one), is_smallest_first(other)
  claim is_permutation(result, one + other) and is_smallest_first(result)

  var all = List<Probability>(), i = 0, j = 0
  while i < one.size or j < other.size {
    invariant is_permutation(all, one[..i] + other[..j]) and is_smallest_first(all)
    invariant every done in all {
      (every at in i..one.size { at_most(done, one[at]) })
        and every at in j..other.size { at_most(done, other[at]) }
    }

    if j == other.size or (i < one.size and one[i].is_at_most(other[j])) {
      prove every at in j..other.size { at_most(one[i], other[at]) } by {
        at_most_is_transitive(one[i], other[j], other[at])
      }

      all.push(one[i])
      i += 1
    } else {
      all.push(other[j])
      j += 1
    }
  }

  all
}

// Returns how many of the p-values are at most `p`.
pub fn number_up_to(sorted: [Probability], p: Probability) -> Size {
  proved require is_smallest_first(sorted)
  claim result <= sorted.size and every at, other in sorted { at_most(other, p) == (at < result) }

  proof splits_at(sorted, p)
  var low = 0, high = sorted.size
  while low < high {
    invariant every at in 0..low { at_most(sorted[at], p) }
    invariant every at in high..sorted.size { not at_most(sorted[at], p) }

    middle = (low + high) / 2
    if sorted[middle].is_at_most(p) { low = middle + 1 } else { high = middle }
  }

  low
}

// The p-values that are at most `p` come first.
proof fn splits_at(sorted: [Probability], p: Probability) {
  require is_smallest_first(sorted)
  claim every later in 0..sorted.size {
    every earlier in 0..later {
      if at_most(sorted[later], p) { at_most(sorted[earlier], p) }
    }
  }
}
