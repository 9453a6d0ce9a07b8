// Finds a pair's *floor*: the smallest p-value that two groups have in any table with the same
// totals as the analyst's.
//
// A pair's *share* is how often its two groups gave each answer between them. It can be anything
// within the answers' totals, since the other groups take what's left. There can be thousands of
// shares, which is too many to give each a network, but only their least likely tables matter.
//
// Here a table's *weight* is the number of ways to deal each answer between the two groups, so one
// that splits no answer weighs 1. Every share's tables have the same total weight, so the lightest
// tail has the smallest p-value.
import big { Nat }
import /src/common/binomials { Binomials }
import /src/common/probability { Probability }
import /src/proofs/combinatorics {
  choose, choose_by_factorials, choose_grows_diagonally, choose_grows_to_middle,
  choose_is_symmetric, choose_twice, factorial, factorials,
}
import /src/proofs/splits {
  Share, is_below_tails, is_floor, is_pair_floor, is_split, lists_every_split_once,
  splits_give_floor, splits_of, tail_has_tier, weighing, weight_of, weights_add_up, weights_of,
}
import /src/proofs/symmetry { is_rearranged }
import /src/proofs/tables { minus, tail_of }
import ./proofs/lightest {
  bounds_tails, cutting, cutting_one, lightest_cuts_bound_tails, removed, rest_can_stay_whole,
  subsets_by_answer, uncut_bounds_tails,
}
import ./subsets { Subsets, subsets_making }

part proofs/fisher_floors, proofs/search, proofs/unanimous

pub type FisherFloors {
  answer_totals: List<Int>,  // Largest first.
  known: Map<Sizes, Probability> = Map(),
  pub readonly given: ProofOnly<List<Int>>,  // The same totals, in the analyst's order.
}
  claim is_permutation(@answer_totals, @given) and is_descending(@answer_totals)
  claim every sizes, floor in @known { sizes.has_floor(floor, @answer_totals) }

// The totals of a pair's groups.
data Sizes { smaller: Int, larger: Int } where 0 < smaller <= larger

// True if these are `total` answers within the limits, largest first and without the zeros.
spec fn is_share(counts: [Int], limits: [Int], total: Int) -> Bool {
  counts.sum() == total
    and counts.size <= limits.size
    and is_largest_first(counts)
    and every at, count in counts { count <= limits[at] }
}

spec fn is_largest_first(counts: [Int]) -> Bool {
  counts.all(count => count > 0) and is_descending(counts)
}

spec fn is_descending(counts: [Int]) -> Bool {
  every later in 0..counts.size {
    every earlier in 0..later { counts[later] <= counts[earlier] }
  }
}

spec fn Sizes.has_floor(self, floor: Probability, answer_totals: [Int]) -> Bool {
  every share: Share {
    if is_share(share.counts, answer_totals, @smaller + @larger) {
      is_below_tails(floor, share.counts, @smaller, @larger)
    }
  }
}

pub fn FisherFloors.new(answer_totals: [Int]) -> FisherFloors {
  claim result.given == answer_totals

  FisherFloors {
    answer_totals: answer_totals.sorted().reversed(),
    given: proof_only(answer_totals),
  }
}

// Returns the floor of two groups that have these totals.
pub fn FisherFloors.of_pair(edit self, first: Int, second: Int) -> Probability {
  require first > 0, second > 0
  claim is_pair_floor(:fisher, result, first, second, @given) and @given == old @given

  sizes = Sizes { smaller: min(first, second), larger: max(first, second) }
  floor = @of_sizes(sizes)
  proof sorted_shares_suffice(floor, sizes, first, second, @answer_totals, @given)
  floor
}

fn FisherFloors.of_sizes(edit self, sizes: Sizes) -> Probability {
  claim sizes.has_floor(result, @answer_totals) and @given == old @given

  if @known.get(sizes) is some(floor) { return floor }
  floor = if @answer_totals[0] >= sizes.larger {
    unanimous_floor(sizes, @answer_totals)
  } else {
    searched_floor(sizes, @answer_totals)
  }

  @known[sizes] = floor
  floor
}

// Groups of one size can swap rows, so each table ties with its mirror image.
fn Sizes.mirror_images(self) -> Size {
  if @smaller == @larger { 2 } else { 1 }
}

// If the whole of the larger group can give one answer, nothing is more extreme than that it does,
// and that as many as possible of the smaller group give others. This needs no huge numbers when
// huge totals allow few tables. proofs/unanimous.stet has the argument.
fn unanimous_floor(sizes: Sizes, answer_totals: [Int]) -> Probability {
  require answer_totals.size > 0, answer_totals.all(total => total >= 0)
  claim sizes.has_floor(result, answer_totals)

  var binomials = Binomials.new()
  dissenters = min(sizes.smaller, answer_totals[1..].sum())
  all_in_smaller = Probability {
    part: binomials.choose(sizes.smaller, dissenters).value,
    whole: binomials.choose(sizes.smaller + sizes.larger, dissenters).value,
  }

  floor = all_in_smaller.times(sizes.mirror_images())
  prove floor.part.value() * all_in_smaller.whole.value()
    <= floor.whole.value() * sizes.mirror_images() * all_in_smaller.part.value()
  prove every share: Share {
    if is_share(share.counts, answer_totals, sizes.smaller + sizes.larger) {
      is_below_tails(floor, share.counts, sizes.smaller, sizes.larger)
    }
  } by {
    unanimous_is_floor(floor, sizes, answer_totals, dissenters, share.counts)
  }

  floor
}

fn searched_floor(sizes: Sizes, answer_totals: [Int]) -> Probability {
  require answer_totals.all(total => total >= 0)
  claim sizes.has_floor(result, answer_totals)

  var binomials = Binomials.new()
  whole = binomials.deal([sizes.smaller, sizes.larger])
  var search = Search { sizes, binomials, lightest_tail: whole }
  search.finish_share(sizes.smaller + sizes.larger, answer_totals, Subsets.of([], sizes.smaller))
  floor = Probability { part: search.lightest_tail, whole }
  proof searched_is_floor(floor, sizes, answer_totals)
  floor
}

// The order of a share's counts changes no p-value, so the search only tries them largest first,
// and without the zeros.
type Search { sizes: Sizes, binomials: Binomials, lightest_tail: Nat, share: List<Int> = [] }

// Tries the ways to finish the share with `left` more answers, within `limits`.
fn Search.finish_share(edit self, left: Int, limits: [Int], subsets: Subsets) {
  spec branch = Branch { sizes: old @sizes, share: old @share, left, limits }
  proved require branch.is_sound(), subsets.counts == @share, subsets.most == @sizes.smaller
  claim @share == old @share and @sizes == old @sizes
  claim @lightest_tail.value() <= old @lightest_tail.value()
  claim branch.is_done(@lightest_tail.value(), 0)

  if left == 0 {
    tail = @smallest_tail(subsets)
    if tail.compare(@lightest_tail) < 0 { @lightest_tail = tail }
    return
  }

  most = min(min(left, limits[0]), @share.last() else left)
  for count in reverse 1..most + 1 {
    invariant @share == old @share and @sizes == old @sizes

    // No share that goes on with a count that's been tried beats the lightest tail so far.
    invariant branch.is_done(@lightest_tail.value(), count)

    spec lightest = @lightest_tail.value()
    if limits.sum(limit => min(limit, count)) < left or @is_futile(left, subsets) {
      proof branch.can_stop(lightest, count)
      break
    }

    @share.push(count)
    @finish_share(left - count, limits[1..], subsets.and_also(count))
    _ = @share.pop()
    proof branch.done_with(count, lightest, @lightest_tail.value())
  }
}

// Returns true if no way to finish the share can have a lighter tail than one that's been found.
fn Search.is_futile(self, left: Int, subsets: Subsets) -> Bool {
  proved require subsets.counts == @share, subsets.most == @sizes.smaller, left > 0
  proved require is_largest_first(@share), @share.sum() + left == @sizes.smaller + @sizes.larger
  claim if result { is_unbeatable(@lightest_tail.value(), @sizes, @share, left) }

  proof mirrors_are_unbeatable(@sizes, @share, left)
  if @lightest_tail == Nat.from_u64(u64(@sizes.mirror_images())) { return true }

  // Whatever answers are still to come, either group can take all of them and split none.
  unsplit = subsets.making(@sizes.smaller).add(subsets.making(@sizes.smaller - left))
  proof unsplit_are_unbeatable(@lightest_tail.value(), @sizes, @share, left)
  unsplit.compare(@lightest_tail) >= 0
}

// Adds up the weights of the finished share's least likely tables.
//
// Such a table splits at most one answer. If it split two, the groups could trade one for the other
// in either direction, and one of those trades would make it less likely.
fn Search.smallest_tail(edit self, subsets: Subsets) -> Nat {
  spec size = old @sizes.smaller
  proved require subsets.counts == @share,
    subsets.most == size,
    is_largest_first(@share),
    @share.size > 0
  claim bounds_tails(result.value(), @share, size)
  claim @share == old @share and @sizes == old @sizes and @lightest_tail == old @lightest_tail

  unsplit = subsets.making(@sizes.smaller)
  proof uncut_bounds_tails(@share, size)
  if not unsplit.is_zero() { return unsplit }

  var tails = Map<Nat, Nat>()  // What the tables of each weight add up to.
  runs = @share.chunks_by(count => count)
  for done, equal in runs {
    invariant every x: Weight {
      tail_at(tails, x.value) == x.value * cutting_runs(runs[..done], @share, size, x.value)
    }

    count = equal[0]
    at = @share.partition_point(other => other > count)
    proof removed_at(@share, count, at)
    proof subsets_by_answer(@share, count, size)
    others = Subsets.of(@share[..at] + @share[at + 1..], @sizes.smaller)
    add_cuts(edit tails, count, equal.size, others, edit @binomials)
  }

  var weights = tails.keys()
  weights.sort_with((a, b) => a.compare(b) < 0)
  lightest = weights[0]
  proof runs_bound_tails(tails, lightest, @share, size)
  tails[lightest]
}

// Adds the tables that split one of the `answers` that have this count, and none of the `others`.
fn add_cuts(
  edit tails: Map<Nat, Nat>,
  count: Int,
  answers: Size,
  others: Subsets,
  edit binomials: Binomials,
) {
  spec size = others.most
  proved require subsets_making(others.counts, size) == 0,
    subsets_making(others.counts, size - count) == 0
  claim every x: Weight {
    tail_at(tails, x.value)
      == tail_at(old tails, x.value)
        + x.value * answers * cutting(count, others.counts, size, x.value)
  }

  spec var done = SpecSet<Int>()
  for taken, tables in others.by_sum {
    invariant every key: Int {
      done.has(key) == (others.by_sum.has(key) and not _rest.has(key))
    }

    invariant every x: Weight {
      tail_at(tails, x.value)
        == tail_at(old tails, x.value)
          + x.value * answers * cutting_so_far(count, others, done, x.value)
    }

    spec (was, earlier) = (tails, done)
    spec done = done.with_key(taken)
    if taken + count >= others.most {
      weight = binomials.choose(count, others.most - taken).value
      edit tail = tails.get_or_insert(weight, Nat.zero())
      tail = tail.add(weight.mul(tables.to_nat()).mul(Nat.from_u64(u64(answers))))
    }

    prove every x: Weight {
      tail_at(tails, x.value)
        == tail_at(was, x.value) + x.value * answers * cutting_by(taken, count, others, x.value)
    }

    prove every x: Weight {
      cutting_so_far(count, others, done, x.value)
        == cutting_so_far(count, others, earlier, x.value)
          + cutting_by(taken, count, others, x.value)
    } by {
      one_more_sum(count, others, earlier, taken, x.value)
    }
  }

  prove every x: Weight {
    cutting_so_far(count, others, done, x.value) == cutting(count, others.counts, size, x.value)
  } by {
    every_sum_is_done(count, others, done, x.value)
  }
}
