// Weighs every table in a network, and adds up tails.
//
// There are two ways to take the partial tables through the network, and this file has what they
// share. bundles.stet merges those of equal weight, which is what makes millions of tables quick.
// singly.stet is a shortcut for large groups whose totals allow few tables. The network chooses,
// by `is_worth_merging`, and both ways give the same tiers and the same examples.
import big { Nat }
import /src/common/probability { Probability, quotient }
import /src/common/tally { Tally }
import /src/network/layout { Step }
import /src/network/network { Endings, Network, Node, leads_to, weights_through }
import /src/proofs/combinatorics { cancel }
import /src/proofs/tables { tail_of }
import ./window { Limits, Window, early_fates_are_right }

part bundles, singly, proofs/bundles, proofs/singly, proofs/weighing

// All the tables that have one weight, and so are exactly as likely as each other.
data WeightTier { weight: Nat, tables: Nat, example: Frozen<StepTrail>? }

// The count that each step put in its cell, for one table or partial table.
type StepTrail = start | step(Frozen<StepTrail>, Int)

// A tier for the caller. `path` has the count for each step to one of its tables.
pub data TierResult { weight: Nat, tables: Nat, p: Probability, path: List<Int> }

data Weighing {
  lighter: Nat,             // The weight of all the tables below the window.
  tiers: List<WeightTier>,  // The tables inside the window, lightest first.
  whole: Nat,               // The weight of all tables.
}

// The tables that are known to be outside the window.
data Settled { lighter_weight: Nat = Nat.zero(), tables: Nat = Nat.zero() }

// Partial tables stop as soon as all their endings are on one side of the window, so a narrow
// window is much quicker than a wide one.
fn weigh(network: Network, window: Window, wants_examples: Bool) -> Weighing {
  spec limit = window.high.value()
  proved require window.low.value() <= limit
  claim result.whole == network.all().weight
  claim result.lighter.value() + result.tiers.sum(tier => share_of_tail(tier, window.high))
    == tail_of(network.all().weights.listed, limit)

  example = if wants_examples { some(Frozen.of(StepTrail.start)) } else { none }
  var settled = Settled {}
  var tiers = if network.merges {
    settled.weigh_bundles(network, window, example)
  } else {
    settled.weigh_singly(network, window, example)
  }

  for tier in tiers { settled.tables = settled.tables.add(tier.tables) }
  if settled.tables != network.all().tables { panic("every table is weighed once") }
  tiers.sort_with((a, b) => a.weight.compare(b.weight) < 0)
  Weighing { lighter: settled.lighter_weight, tiers, whole: network.all().weight }
}

spec fn share_of_tail(tier: WeightTier, observed: Nat) -> Int {
  if tier.weight.value() <= observed.value() {
    tier.weight.value() * tier.tables.value()
  } else {
    0
  }
}

// Returns the weight of all tables that weigh at most `observed`, which is inside the window.
fn Weighing.tail(self, observed: Nat) -> Nat {
  claim result.value() == @lighter.value() + @tiers.sum(tier => share_of_tail(tier, observed))

  var tail = @lighter
  for tier in @tiers {
    if tier.weight.compare(observed) <= 0 { tail = tail.add(tier.weight.mul(tier.tables)) }
  }

  tail
}

// Returns the probability of the tables that are no more likely than one of this weight.
pub fn p_value(network: Network, observed: Nat) -> Probability {
  claim result.part.value() == tail_of(network.all().weights.listed, observed.value())
  claim result.whole.value() == network.all().weights.listed.sum()

  weighing = weigh(network, Window { low: observed, high: observed }, wants_examples: false)
  Probability { part: weighing.tail(observed), whole: weighing.whole }
}

// Returns the tiers from the least likely up to those of weight `heaviest`.
pub fn results_up_to(network: Network, heaviest: Nat) -> List<TierResult> {
  require network.all().lightest.compare(heaviest) <= 0

  window = Window { low: network.all().lightest, high: heaviest }
  weighing = weigh(network, window, wants_examples: true)
  var results = List<TierResult>(), tail = weighing.lighter
  for tier in weighing.tiers {
    tail = tail.add(tier.weight.mul(tier.tables))
    p = Probability { part: tail, whole: weighing.whole }
    path = path_of(tier.example else panic("examples were asked for"))
    results.push(TierResult { weight: tier.weight, tables: tier.tables, p, path })
  }

  results
}

fn path_of(trail: Frozen<StepTrail>) -> List<Int> {
  var path = List<Int>(), rest = trail
  while rest is :step(before, count) {
    path.push(count)
    rest = before
  }

  path.reverse()
  path
}
