// Weighs every table in a network, and adds up tails.
//
// A partial table's weight is its node's *scale*, divided by the product of its cells' factorials.
// A layer can have millions of partial tables but has few such products, so each product gets an
// id, and the inner loop merges partial tables by id without touching a big number.
import big { Nat }
import ./layout { Step }
import ./network { Endings, Network, Node }
import ./probability { Probability, quotient }
import ./tally { Tally }
import ./window { Limits, Window }

// All the tables that have one weight, and so are exactly as likely as each other.
data Tier { weight: Nat, tables: Nat, example: Frozen<Trail>? }

// The count that each step put in its cell, for one table or partial table.
type Trail = start | step(Frozen<Trail>, Int)

// A tier for the caller. `path` has the count for each step to one of its tables.
pub data TierResult { weight: Nat, tables: Nat, p: Probability, path: List<Int> }

data Weighing {
  lighter: Nat,       // The weight of all the tables below the window.
  tiers: List<Tier>,  // The tables inside the window, lightest first.
  whole: Nat,         // The weight of all tables.
}

// The partial tables that have reached one node with one product, and go on as one.
data Bundle { product: Size, tables: Tally, example: Frozen<Trail>? }

data Arrivals { scale: Nat, bundles: List<Bundle> }

// The partial tables in one layer that still have to be followed, for each of its nodes.
data Front { nodes: List<Arrivals>, products: List<Nat> }

// The tables that are known to be outside the window.
data Settled { lighter_weight: Nat = Nat.zero(), tables: Nat = Nat.zero() }

// Partial tables stop as soon as all their endings are on one side of the window, so a narrow
// window is much quicker than a wide one.
fn weigh(network: Network, window: Window, wants_examples: Bool) -> Weighing {
  one = Nat.from_u64(1)
  example = if wants_examples { some(Frozen.of(Trail.start)) } else { none }
  start = Arrivals { scale: one, bundles: [Bundle { product: 0, tables: :small(1), example }] }
  var front = Front { nodes: [start], products: [one] }, settled = Settled {}
  for depth in 1..network.layers.size {
    front = advance(front, network, depth, window, edit settled)
  }

  finished = front.nodes[0]
  var tiers = finished.bundles.map(bundle => Tier {
    weight: quotient(finished.scale, front.products[bundle.product]),
    tables: bundle.tables.to_nat(),
    example: bundle.example,
  })

  for tier in tiers { settled.tables = settled.tables.add(tier.tables) }
  if settled.tables != network.all().tables { panic("every table is weighed once") }
  tiers.sort_with((a, b) => a.weight.compare(b.weight) < 0)
  Weighing { lighter: settled.lighter_weight, tiers, whole: network.all().weight }
}

// Fills one more cell of each partial table, which takes it to the layer at `depth`.
fn advance(
  front: Front,
  network: Network,
  depth: Size,
  window: Window,
  edit settled: Settled,
) -> Front {
  previous = network.layers[depth - 1]
  var ways_in = List.filled(network.layers[depth].size, List<(Size, Size)>())
  for source, node in previous {
    if front.nodes[source].bundles.is_empty() { continue }
    for at, step in node.steps { ways_in[step.next].push((source, at)) }
  }

  var merger = Merger(network.factors.size), nodes = List<Arrivals>()
  for at, node in network.layers[depth] {
    var arrivals = Arrivals { scale: Nat.zero(), bundles: [] }
    for (source, step_at) in ways_in[at] {
      step = previous[source].steps[step_at]
      factor = network.factors[step.factor]
      if arrivals.bundles.is_empty() {  // Every way in gives the same scale.
        arrivals.scale = front.nodes[source].scale.mul(step.ways.value).mul(factor)
      }

      merger.merge(edit arrivals.bundles, front.nodes[source].bundles, front.products, step, factor)
    }

    nodes.push(settled.sift(arrivals, merger.products, node.endings, window))
  }

  Front { nodes, products: take merger.products }
}

// Gives ids to the products in a new layer.
type Merger {
  products: List<Nat> = [],
  ids: Map<Nat, Size> = Map(),
  known: List<List<Size?>>,  // For each factor, the new id of each product in the layer before.
  slots: List<Size> = [],    // Where each product was last put in a list of bundles.
}

fn Merger.new(factors: Size) -> Merger { Merger { known: List.filled(factors, []) } }

fn Merger.merge(
  edit self,
  edit merged: List<Bundle>,
  bundles: [Bundle],
  old_products: [Nat],
  step: Step,
  factor: Nat,
) {
  @known[step.factor].grow_to(old_products.size, none)
  for bundle in bundles {
    product = @known[step.factor][bundle.product] else {
      id = @id_of(old_products[bundle.product].mul(factor))
      @known[step.factor][bundle.product] = id
      id
    }

    slot = @slots[product]
    if slot < merged.size and merged[slot].product == product {
      merged[slot].tables.add(bundle.tables)
    } else {
      @slots[product] = merged.size
      example = bundle.example.map(before => Frozen.of(Trail.step(before, step.count)))
      merged.push(Bundle { product, tables: bundle.tables, example })
    }
  }
}

fn Merger.id_of(edit self, take product: Nat) -> Size {
  if @ids.get(product) is some(id) { return id }
  id = @products.size
  @ids[product] = id
  @products.push(product)
  @slots.push(0)
  id
}

// Settles the bundles whose endings are all on one side of the window, and returns the others.
fn Settled.sift(
  edit self,
  take arrivals: Arrivals,
  products: [Nat],
  endings: Endings,
  window: Window,
) -> Arrivals {
  if arrivals.bundles.is_empty() { return arrivals }
  limits = Limits(arrivals.scale, endings, window)
  var kept = List<Bundle>(), tables = Tally.small(0), lighter = Nat.zero()
  for bundle in take arrivals.bundles {
    product = products[bundle.product]
    match limits.fate(product) {
      :undecided => kept.push(bundle)
      :all_heavier => tables.add(bundle.tables)
      :all_lighter => {
        tables.add(bundle.tables)
        lighter = lighter.add(quotient(arrivals.scale, product).mul(bundle.tables.to_nat()))
      }
    }
  }

  @tables = @tables.add(tables.to_nat().mul(endings.tables))
  @lighter_weight = @lighter_weight.add(lighter.mul(endings.weight))
  Arrivals { scale: take arrivals.scale, bundles: kept }
}

spec fn share_of_tail(tier: Tier, observed: Nat) -> Int {
  if tier.weight.value() <= observed.value() {
    tier.weight.value() * tier.tables.value()
  } else {
    0
  }
}

// Returns the weight of all tables that weigh at most `observed`, which is inside the window.
fn Weighing.tail(self, observed: Nat) -> Nat {
  claim result.value() == @lighter.value() + @tiers.sum(tier => share_of_tail(tier, observed))

  var tail = @lighter
  for tier in @tiers {
    if tier.weight.compare(observed) <= 0 { tail = tail.add(tier.weight.mul(tier.tables)) }
  }

  tail
}

// Returns the probability of the tables that are no more likely than one of this weight.
pub fn p_value(network: Network, observed: Nat) -> Probability {
  weighing = weigh(network, Window { low: observed, high: observed }, wants_examples: false)
  Probability { part: weighing.tail(observed), whole: weighing.whole }
}

// Returns the tiers from the least likely up to those of weight `heaviest`.
pub fn results_up_to(network: Network, heaviest: Nat) -> List<TierResult> {
  window = Window { low: network.all().lightest, high: heaviest }
  weighing = weigh(network, window, wants_examples: true)
  var results = List<TierResult>(), tail = weighing.lighter
  for tier in weighing.tiers {
    tail = tail.add(tier.weight.mul(tier.tables))
    p = Probability { part: tail, whole: weighing.whole }
    path = path_of(tier.example else panic("examples were asked for"))
    results.push(TierResult { weight: tier.weight, tables: tier.tables, p, path })
  }

  results
}

fn path_of(trail: Frozen<Trail>) -> List<Int> {
  var path = List<Int>(), rest = trail
  while rest is :step(before, count) {
    path.push(count)
    rest = before
  }

  path.reverse()
  path
}
