// Adds up the tail of two halves of a table, without trying every pair of their tiers.
import /src/common/tally { Tally }
import ./proofs/scored { Band, are_alike, joined, weight_in }
import ./tiers { ScoreTier, have_weight, highest_first, is_highest_first, scores_of }

// One half's tiers, highest score first, and the weight of those before each position.
pub type Tails { pub readonly tiers: List<ScoreTier>, before: List<Tally> }
  claim is_highest_first(@tiers) and are_running_totals(@before, @tiers)

spec fn are_running_totals(before: [Tally], tiers: [ScoreTier]) -> Bool {
  before.size == tiers.size + 1 and every at, total in before {
    total.value() == tiers[..at].sum(tier => tier.weight.value())
  }
}

pub fn Tails.new(take unsorted: List<ScoreTier>) -> Tails {
  claim are_alike(scores_of(result.tiers), scores_of(old unsorted))
  claim have_weight(result.tiers) == have_weight(old unsorted)

  tiers = highest_first(unsorted)
  var before: List<Tally> = [:small(0)]
  for at, tier in tiers {
    invariant are_running_totals(before, tiers[..at])

    before.push(before[at].plus(tier.weight))
  }

  Tails { tiers, before }
}

// Returns the weight of the tables that are made of one of these tiers and one of the `others`, and
// whose two scores add up to at least `limit`.
pub fn Tails.joined_with(self, others: [ScoreTier], limit: Tally) -> Tally {
  spec band = Band.from(limit.value())
  claim result.value() == joined(scores_of(others), scores_of(@tiers), band)

  var tail = Tally.small(0)
  for at, other in others {
    invariant tail.value() == joined(scores_of(others[..at]), scores_of(@tiers), band)

    tail.add(other.weight.times(@reaching(limit, other.score)))
  }

  tail
}

fn Tails.reaching(self, limit: Tally, from: Tally) -> Tally {
  spec band = Band.from(limit.value()).less(from.value())
  claim result.value() == weight_in(scores_of(@tiers), band)

  needed = if from.is_below(limit) { limit.minus(from) } else { Tally.small(0) }
  end = @tiers.partition_point(tier => not tier.score.is_below(needed))
  prove every at, tier in @tiers { band.has(tier.score.value()) == (at < end) }
  @before[end]
}
