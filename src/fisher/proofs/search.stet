// Why the search for a floor misses no share, though it tries them in one order and stops early.
part of fisher_floors

// The shares that start with `share`, and go on with `left` more answers within `limits`.
spec data Branch { sizes: Sizes, share: List<Int>, left: Int, limits: List<Int> }

spec fn Branch.is_sound(self) -> Bool {
  is_largest_first(@share)
    and @left >= 0
    and @share.sum() + @left == @sizes.smaller + @sizes.larger
    and @limits.all(limit => limit >= 0)
}

spec fn Branch.can_end_with(self, rest: [Int]) -> Bool {
  is_share(rest, @limits, @left) and (rest.first() else 0) <= (@share.last() else @left)
}

// True if no share whose next count is at least `from` has a tail that's lighter than `bound`.
spec fn Branch.is_done(self, bound: Int, from: Int) -> Bool {
  every rest: Share {
    if @can_end_with(rest.counts) and (rest.counts.first() else 0) >= from {
      bounds_tails(bound, @share + rest.counts, @sizes.smaller)
    }
  }
}

spec fn Branch.after(self, count: Int) -> Branch {
  Branch {
    sizes: @sizes,
    share: @share + [count],
    left: @left - count,
    limits: @limits[min(1, @limits.size)..],
  }
}

// True if no `left` more answers give the share a tail that's lighter than `bound`.
spec fn is_unbeatable(bound: Int, sizes: Sizes, share: [Int], left: Int) -> Bool {
  every rest: Share {
    if rest.counts.all(count => count > 0) and rest.counts.sum() == left {
      bounds_tails(bound, share + rest.counts, sizes.smaller)
    }
  }
}

proof fn Branch.can_stop(self, bound: Int, count: Int) {
  require @is_sound(), count > 0, @is_done(bound, count + 1)
  require @limits.sum(limit => min(limit, count)) < @left
    or is_unbeatable(bound, @sizes, @share, @left)
  claim @is_done(bound, 1)

  prove every rest: Share {
    if @can_end_with(rest.counts) and (rest.counts.first() else 0) <= count {
      bounds_tails(bound, @share + rest.counts, @sizes.smaller)
    }
  } by {
    fits_within_limits(rest.counts, @limits, count)
  }
}

proof fn fits_within_limits(counts: [Int], limits: [Int], most: Int) {
  require counts.size <= limits.size, limits.all(limit => limit >= 0), most >= 0
  require every at, count in counts { count <= limits[at] and count <= most }
  decreases counts.size
  claim counts.sum() <= limits.sum(limit => min(limit, most))

  if counts.size > 0 { fits_within_limits(counts[1..], limits[1..], most) }
}

proof fn Branch.done_with(self, count: Int, before: Int, bound: Int) {
  require count > 0, bound <= before, @is_done(before, count + 1), @after(count).is_done(bound, 0)
  claim @is_done(bound, count)

  prove every rest: Share {
    if @can_end_with(rest.counts) and (rest.counts.first() else 0) >= count {
      bounds_tails(bound, @share + rest.counts, @sizes.smaller)
    }
  } by {
    if rest.counts[0] == count {
      later = Share { counts: rest.counts[1..] }
      prove @after(count).can_end_with(later.counts)
    }
  }
}

// Every tail has a table and its mirror image, and no table weighs less than 1.
proof fn mirrors_are_unbeatable(sizes: Sizes, share: [Int], left: Int) {
  require share.all(count => count > 0), share.sum() + left == sizes.smaller + sizes.larger
  claim is_unbeatable(sizes.mirror_images(), sizes, share, left)

  prove every rest: Share {
    if rest.counts.all(count => count > 0) and rest.counts.sum() == left {
      bounds_tails(sizes.mirror_images(), share + rest.counts, sizes.smaller)
    }
  } by {
    mirrors_bound_tails(sizes, share + rest.counts)
  }
}

proof fn mirrors_bound_tails(sizes: Sizes, share: [Int]) {
  require share.all(count => count > 0), share.sum() == sizes.smaller + sizes.larger
  claim bounds_tails(sizes.mirror_images(), share, sizes.smaller)

  size = sizes.smaller
  prove every split in splits_of(share, size) {
    sizes.mirror_images() <= tail_of(weights_of(share, size), weight_of(split, share))
  } by {
    lists_every_split_once(split, share, size)
    if share.size == 1 {
      only_split(split, share, size)  // It has no other mirror image, but has all of the weight.
    } else {
      tail_has_mirror(split, share, sizes)
    }
  }
}

proof fn unsplit_are_unbeatable(bound: Int, sizes: Sizes, share: [Int], left: Int) {
  require share.all(count => count > 0), left > 0
  claim if bound
      <= subsets_making(share, sizes.smaller) + subsets_making(share, sizes.smaller - left) {
    is_unbeatable(bound, sizes, share, left)
  }

  size = sizes.smaller
  if bound <= subsets_making(share, size) + subsets_making(share, size - left) {
    prove every rest: Share {
      if rest.counts.all(count => count > 0) and rest.counts.sum() == left {
        bounds_tails(bound, share + rest.counts, size)
      }
    } by {
      rest_can_stay_whole(share, rest.counts, size)
      uncut_bounds_tails(share + rest.counts, size)
    }
  }
}

proof fn searched_is_floor(floor: Probability, sizes: Sizes, totals: [Int]) {
  spec (m, n) = (sizes.smaller, sizes.larger)
  spec all = Branch { sizes, share: [], left: m + n, limits: totals }

  require floor.whole.value() * factorials([m, n]) == factorial([m, n].sum())
  require all.is_done(floor.part.value(), 0)

  claim sizes.has_floor(floor, totals)

  // Dealing the two groups is choosing the smaller one.
  prove floor.whole.value() == choose(m + n, m) by {
    prove factorials([m, n]) == factorial(m) * factorial(n)
    choose_by_factorials(m + n, m)
  }
}

// Any share that fits the answers' totals still does when both are put largest first.
proof fn sorted_shares_suffice(
  floor: Probability,
  sizes: Sizes,
  first: Int,
  second: Int,
  sorted_totals: [Int],
  totals: [Int],
) {
  require sizes.smaller == min(first, second), sizes.larger == max(first, second)
  require is_permutation(sorted_totals, totals), is_descending(sorted_totals)
  require sizes.has_floor(floor, sorted_totals)
  claim is_pair_floor(:fisher, floor, first, second, totals)

  prove [first, second].filter(total => total > 0) == [first, second]
  prove every share: Share {
    if is_split(share.counts, totals, first + second) {
      is_floor(:fisher, floor, [first, second], share.counts)
    }
  } by {
    sorted = Share { counts: descending(share.counts.filter(count => count > 0)) }
    sorted_share_fits(share.counts, totals, sorted.counts, sorted_totals)
    splits_give_floor(
      floor,
      sorted.counts,
      sizes.smaller,
      sizes.larger,
      [first, second],
      share.counts,
    )
  }
}

spec fn descending(counts: [Int]) -> [Int] {
  opaque

  claim is_permutation(result, counts) and is_descending(result)

  if counts.is_empty() { [] } else { inserted(counts[0], descending(counts[1..])) }
}

spec fn inserted(count: Int, counts: [Int]) -> [Int] {
  claim is_permutation(result, [count] + counts)
  claim result.size == counts.size + 1 and result[0] == max(count, counts.first() else count)
  claim if is_descending(counts) { is_descending(result) }

  if counts.is_empty() or counts[0] <= count { return [count] + counts }
  [counts[0]] + inserted(count, counts[1..])
}

proof fn sorted_share_fits(share: [Int], totals: [Int], sorted: [Int], sorted_totals: [Int]) {
  require is_split(share, totals, share.sum())
  require is_rearranged(sorted, share), is_descending(sorted)
  require is_permutation(sorted_totals, totals), is_descending(sorted_totals)
  claim is_share(sorted, sorted_totals, share.sum())

  prove every at, count in sorted { at < sorted_totals.size and count <= sorted_totals[at] } by {
    reached_by_position(sorted, count, at)
    more_totals_reach(share, totals, count)
    reached_by_position(sorted_totals, count, at)
  }
}

spec fn reaching(counts: [Int], least: Int) -> Int { counts.count(count => count >= least) }

proof fn reached_by_position(counts: [Int], least: Int, at: Int) {
  require is_descending(counts), at >= 0
  claim (reaching(counts, least) > at) == (at < counts.size and counts[at] >= least)
}

proof fn more_totals_reach(share: [Int], totals: [Int], least: Int) {
  require share.size == totals.size, every at, count in share { count <= totals[at] }
  decreases share.size
  claim reaching(share, least) <= reaching(totals, least)

  if share.size > 0 { more_totals_reach(share[1..], totals[1..], least) }
}
