// Finds a pair's *floor* in the test of ranks: the smallest p-value that two groups have in any
// table with the same totals as the analyst's.
//
// Whatever share of the answers the two have between them, their widest spread is at one of two
// *extremes*, where one group or the other has all the highest answers. An extreme cuts at most one
// answer between the groups, and that cut decides both its spread and its probability. So shares
// that make the same two cuts are searched as one.
import /src/common/binomials { Binomials }
import /src/common/probability { Probability, at_most }
import /src/proofs/combinatorics { cancel, choose, choose_by_factorials, factorial, factorials }
import /src/proofs/splits { Share, is_floor, is_pair_floor, is_split }
import /src/proofs/summing { split_is_within }
import ./proofs/extremes { Parts, cut_of, extremes_give_floor, widest_weight }
import ./shares { counts_within }

part proofs/rank_floors

// How often the higher group and the lower one gave the answer that's cut, if any is.
data Cut { higher: Int = 0, lower: Int = 0 }

// The top of a share: its number of answers, and the cut if either group is the higher one.
data Top { size: Int = 0, by_first: Cut = Cut {}, by_second: Cut = Cut {} }

// The floors that have been found, since many pairs have groups of the same two sizes.
pub type RankFloors {
  pub readonly answer_totals: List<Int>,
  known: Map<(Int, Int), Probability> = Map(),
}
  claim every sizes, floor in @known {
    is_pair_floor(:kruskal_wallis, floor, sizes.0, sizes.1, @answer_totals)
  }

pub fn RankFloors.new(answer_totals: [Int]) -> RankFloors { RankFloors { answer_totals } }

pub fn RankFloors.of_pair(edit self, first: Int, second: Int) -> Probability {
  claim is_pair_floor(:kruskal_wallis, result, first, second, @answer_totals)
  claim @answer_totals == old @answer_totals

  if @known.get((first, second)) is some(floor) { return floor }
  floor = of_pair(first, second, @answer_totals)
  @known[(first, second)] = floor
  floor
}

// Returns the floor of two groups that have these totals.
fn of_pair(first: Int, second: Int, answer_totals: [Int]) -> Probability {
  require first > 0, second > 0
  claim is_pair_floor(:kruskal_wallis, result, first, second, answer_totals)

  var binomials = Binomials.new(), floor = Probability.certain()
  shares = whole_shares(first, second, answer_totals)
  for at, share in shares {
    // No share that's been tried has a p-value below the floor so far.
    invariant every done in shares[..at] { done.has_floor(floor, first, second) }

    p = share.smallest_p_value(first, second, edit binomials)
    proof lower_is_floor(floor, p, shares[..at], share, first, second)
    if p.is_at_most(floor) { floor = p }
  }

  proof tops_give_floor(floor, shares, first, second, answer_totals)
  floor
}

// Builds every share, from the highest answer down.
fn whole_shares(first: Int, second: Int, answer_totals: [Int]) -> List<Top> {
  claim has_every_top(result, 0, first, second, answer_totals)

  var tops: List<Top> = [Top {}]
  for at, total in reverse answer_totals {
    // Merging equal tops never loses a share.
    invariant has_every_top(tops, at, first, second, answer_totals)

    below = answer_totals[..at].sum()
    longer = with_next_answer(tops, total, below, first, second)
    proof tops_grow(tops, longer, at, first, second, answer_totals)
    tops = longer
  }

  tops
}

// Adds up to `total` of an answer to each top, so long as the answers `below` can then finish it.
fn with_next_answer(tops: [Top], total: Int, below: Int, first: Int, second: Int) -> List<Top> {
  claim every top in tops {
    top.goes_on_in(result, below, min(total, first + second - top.size) + 1, first, second)
  }

  var longer = Set<Top>()
  for at, top in tops {
    wanted = first + second - top.size
    for added, count in counts_within(wanted, total, below) {
      invariant every done in tops[..at] {
        done.goes_on_in(
          longer.keys(),
          below,
          min(total, first + second - done.size) + 1,
          first,
          second,
        )
      }

      invariant top.goes_on_in(longer.keys(), below, max(wanted - below, 0) + added, first, second)

      longer.add(top.and_below(count, first, second))
    }
  }

  longer.keys()
}

fn Top.and_below(self, count: Int, first: Int, second: Int) -> Top {
  claim result.follows(self, count, first, second)

  Top {
    size: @size + count,
    by_first: @by_first.or_within(@size, count, first),
    by_second: @by_second.or_within(@size, count, second),
  }
}

// The higher group cuts an answer if it has room for some of its `count` after those `above` it.
fn Cut.or_within(self, above: Int, count: Int, higher_size: Int) -> Cut {
  room = higher_size - above
  if 0 < room < count { Cut { higher: room, lower: count - room } } else { self }
}

// The fewer ties there are between the groups, the wider the spread.
fn Cut.ties(self) -> i128 { i128(@higher) * @lower }

fn Top.smallest_p_value(self, first: Int, second: Int, edit binomials: Binomials) -> Probability {
  require first > 0, second > 0
  claim is_ratio(result, @weight(first, second), choose(first + second, first))

  // If everyone gave one answer, the two extremes are one table.
  if @by_first == Cut { higher: first, lower: second } { return Probability.certain() }

  one = @by_first.probability(first, second, edit binomials)
  other = @by_second.probability(second, first, edit binomials)
  proof ratios_add_up(
    one,
    other,
    @by_first.parts().weight(),
    @by_second.parts().weight(),
    first,
    second,
  )
  if @by_first.ties() < @by_second.ties() { return one }
  if @by_second.ties() < @by_first.ties() { other } else { one.plus(other) }
}

// Returns the probability of the extreme with this cut, between groups of these sizes. The two
// fractions are equal, but the second is far shorter if nearly everyone gave the answer that's cut.
fn Cut.probability(self, higher: Int, lower: Int, edit binomials: Binomials) -> Probability {
  require 0 <= @higher <= higher, 0 <= @lower <= lower
  claim is_ratio(result, @parts().weight(), choose(higher + lower, higher))

  (above, within, below) = (higher - @higher, @higher + @lower, lower - @lower)
  (part, whole) = if min(higher, lower) <= above + below {
    (binomials.deal([@higher, @lower]), binomials.deal([higher, lower]))
  } else {
    ways = binomials.deal([above, @higher]).mul(binomials.deal([@lower, below]))
    (ways, binomials.deal([above, within, below]))
  }

  proof fractions_are_equal(part.value(), whole.value(), @parts(), higher, lower)

  // allow(slow-guard): comparing the two costs less than working them out did.
  Probability { part, whole }
}
