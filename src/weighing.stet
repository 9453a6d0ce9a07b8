// Weighs every table in a network, and adds up tails.
import big { Nat }
import ./network { Endings, Network }
import ./probability { Probability }

// The weights that are wanted one by one, including both ends.
pub data Window { low: Nat, high: Nat }

// All the tables that have one weight, and so are exactly as likely as each other.
pub data Tier { weight: Nat, tables: Nat }

pub data Weighing {
  lighter: Nat,       // The weight of all the tables below the window.
  tiers: List<Tier>,  // The tables inside the window, lightest first.
  whole: Nat,         // The weight of all tables.
}

type Fate = all_lighter | all_heavier | undecided

// Says whether every table that a partial one can become is on the same side of the window.
fn fate(so_far: Nat, endings: Endings, window: Window) -> Fate {
  if so_far.mul(endings.lightest).compare(window.high) > 0 { return :all_heavier }
  if so_far.mul(endings.heaviest).compare(window.low) < 0 { return :all_lighter }
  :undecided
}

// Partial tables that reach the same node with the same weight go on as one, with a count. They
// stop as soon as their fate is known, so a narrow window is much quicker than a wide one.
pub fn weigh(network: Network, window: Window) -> Weighing {
  var lighter = Nat.zero(), heavier = Nat.zero(), tiers = List<Tier>()
  var arrivals: List<Map<Nat, Nat>> = [Map.of_pairs([(Nat.from_u64(1), Nat.from_u64(1))])]
  for depth, layer in network.layers {
    is_last = depth == network.layers.size - 1
    next_size = if is_last { 0 } else { network.layers[depth + 1].size }
    var onward = List.filled(next_size, Map<Nat, Nat>())
    for at, node in layer {
      for so_far, tables in arrivals[at] {
        match fate(so_far, node.endings, window) {
          :all_lighter => lighter = lighter.add(tables.mul(so_far).mul(node.endings.weight))
          :all_heavier => heavier = heavier.add(tables.mul(so_far).mul(node.endings.weight))
          :undecided if is_last => tiers.push(Tier { weight: so_far, tables })
          :undecided => for step in node.steps {
            edit merged = onward[step.next].get_or_insert(so_far.mul(step.ways.value), Nat.zero())
            merged = merged.add(tables)
          }
        }
      }
    }

    arrivals = onward
  }

  tiers.sort_with((a, b) => a.weight.compare(b.weight) < 0)
  weighing = Weighing { lighter, tiers, whole: network.all().weight }
  if weighing.tail(window.high).add(heavier) != weighing.whole {
    panic("every table is weighed once")
  }

  weighing
}

// Returns the weight of all tables that weigh at most `observed`, which is inside the window.
fn Weighing.tail(self, observed: Nat) -> Nat {
  var tail = @lighter
  for tier in @tiers {
    if tier.weight.compare(observed) <= 0 { tail = tail.add(tier.weight.mul(tier.tables)) }
  }

  tail
}

// Returns the probability of the tables that are no more likely than one of this weight.
pub fn p_value(network: Network, observed: Nat) -> Probability {
  weighing = weigh(network, Window { low: observed, high: observed })
  Probability { part: weighing.tail(observed), whole: weighing.whole }
}

// Returns every tier of tables with its p-value, least likely first.
pub fn all_tiers(network: Network) -> List<(Tier, Probability)> {
  all = network.all()
  weighing = weigh(network, Window { low: all.lightest, high: all.heaviest })
  var tiers = List<(Tier, Probability)>(), tail = weighing.lighter
  for tier in weighing.tiers {
    tail = tail.add(tier.weight.mul(tier.tables))
    tiers.push((tier, Probability { part: tail, whole: weighing.whole }))
  }

  tiers
}
