// Adds up the tail of two halves of a table, without trying every pair of their tiers.
import ./tally { Tally }
import ./tiers { Tier, highest_first }

// One half's tiers, highest score first, and the weight of those before each position.
pub type Tails { pub readonly tiers: List<Tier>, before: List<Tally> }

pub fn Tails.new(take unsorted: List<Tier>) -> Tails {
  tiers = highest_first(unsorted)
  var before: List<Tally> = [:small(0)]
  for at, tier in tiers { before.push(before[at].plus(tier.weight)) }
  Tails { tiers, before }
}

// Returns the weight of the tables that are made of one of these tiers and one of the `others`, and
// whose two scores add up to at least `limit`.
pub fn Tails.joined_with(self, others: [Tier], limit: Tally) -> Tally {
  var tail = Tally.small(0)
  for other in others { tail.add(other.weight.times(@reaching(limit, other.score))) }
  tail
}

fn Tails.reaching(self, limit: Tally, from: Tally) -> Tally {
  @before[@tiers.partition_point(tier => not tier.score.plus(from).is_below(limit))]
}
