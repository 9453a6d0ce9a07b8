// Weighs a network's partial tables in bundles, each of which has all those of one weight at a
// node.
//
// A partial table's weight is its node's *scale*, divided by the product of its cells' factorials.
// A layer can have millions of partial tables but has few such products, so each product gets an
// id, and the inner loop merges partial tables by id without touching a big number.
part of weighing

// The partial tables that have reached one node with one product, and go on as one.
data Bundle {
  product: Size,
  tables: Tally,
  example: Frozen<StepTrail>?,
  partial: ProofOnly<Partial>,
}

data Arrivals { scale: Nat, bundles: List<Bundle>, tail: ProofOnly<Tail> }

// The partial tables in one layer that still have to be followed, for each of its nodes.
data Front { nodes: List<Arrivals>, products: List<Nat> }

// Settles the tables outside the window, and returns the others.
fn Settled.weigh_bundles(
  edit self,
  network: Network,
  window: Window,
  example: Frozen<StepTrail>?,
) -> List<WeightTier> {
  spec limit = window.high.value()
  proved require window.low.value() <= limit, network.merges
  claim @lighter_weight.value() + result.sum(tier => share_of_tail(tier, window.high))
    == old @lighter_weight.value() + tail_of(network.all().weights.listed, limit)

  one = Nat.from_u64(1)
  empty = Bundle {
    product: 0,
    tables: :small(1),
    example,
    partial: proof_only(Partial { weight: 1 }),
  }

  spec root = network.layers[0][0]
  start = Arrivals { scale: one, bundles: [empty], tail: proof_only(Tail.at(root, limit)) }
  prove start.tail.of(1) == tail_of(root.endings.weights.listed, limit)

  var front = Front { nodes: [start], products: [one] }
  spec goal = Goal { limit, scale: root.position.scale_to_come() }
  for depth in 1..network.layers.size {
    invariant front.is_at(network.layers[depth - 1], goal)

    // What's settled, and what the bundles will still add, is the whole tail.
    invariant @lighter_weight.value() + front.in_tail()
      == old @lighter_weight.value() + tail_of(root.endings.weights.listed, limit)

    front = advance(front, network, depth, window, edit self, proof_only(goal))
  }

  tiers_of(front.nodes[0], front.products, proof_only(window.high))
}

fn tiers_of(finished: Arrivals, products: [Nat], limit: ProofOnly<Nat>) -> List<WeightTier> {
  proved require finished.has_weights(products),
    finished.tail == Tail { endings: [1], limit: limit.value() }
  claim result.sum(tier => share_of_tail(tier, limit)) == finished.in_tail()

  var tiers = List<WeightTier>()
  for at, bundle in finished.bundles {
    invariant tiers.sum(tier => share_of_tail(tier, limit))
      == finished.tail.of_bundles(finished.bundles[..at], 1)

    weight = quotient(finished.scale, products[bundle.product])
    prove weight.value() == bundle.partial.weight
    proof unfold finished.tail.of(bundle.partial.weight * 1)
    tiers.push(WeightTier { weight, tables: bundle.tables.to_nat(), example: bundle.example })
  }

  tiers
}

// Fills one more cell of each partial table, which takes it to the layer at `depth`.
fn advance(
  front: Front,
  network: Network,
  depth: Size,
  window: Window,
  edit settled: Settled,
  goal: ProofOnly<Goal>,
) -> Front {
  proved require network.merges,
    0 < depth < network.layers.size,
    front.is_at(network.layers[depth - 1], goal)
  proved require window.low.value() <= window.high.value(), goal.limit == window.high.value()
  claim result.is_at(network.layers[depth], goal)
  claim settled.lighter_weight.value() + result.in_tail()
    == old settled.lighter_weight.value() + front.in_tail()

  previous = network.layers[depth - 1]
  layer = network.layers[depth]
  ways_in = find_ways_in(front, previous, layer, goal)
  var merger = BundleMerger(network.factors.size), nodes = List<Arrivals>()
  for at, node in layer {
    invariant merger.is_for(front.products, network.factors)
    invariant are_at(nodes, merger.products, layer[..at], goal)
    invariant settled.lighter_weight.value() + nodes.sum(arrivals => arrivals.in_tail())
      == old settled.lighter_weight.value()
        + front.through_all(ways_in[..at], previous, layer, goal)

    spec products = merger.products
    arrivals = merger.gather(front, ways_in[at], network, depth, proof_only(at), goal)
    kept = settled.sift(arrivals, merger.products, node.endings, window)
    proof front_grows(nodes, products, layer[..at], kept, merger.products, node, goal)
    prove layer[..at + 1] == layer[..at] + [node]
    nodes.push(kept)
  }

  Front { nodes, products: take merger.products }
}

// A step from a node of the layer before.
data Way { source: Size, step: Size }

// Lists the ways into each node of `layer` that some partial table takes.
fn find_ways_in(
  front: Front,
  previous: [Node],
  layer: [Node],
  goal: ProofOnly<Goal>,
) -> List<List<Way>> {
  proved require front.is_at(previous, goal), leads_to(previous, layer)
  claim result.size == layer.size, front.are_ways_in(result, previous)
  claim front.through_all(result, previous, layer, goal) == front.in_tail()

  var ways_in = List.filled(layer.size, List<Way>())
  for source, node in previous {
    spec earlier = front.nodes[..source].sum(arrivals => arrivals.in_tail())

    invariant ways_in.size == layer.size and front.are_ways_in(ways_in, previous)
    invariant front.through_all(ways_in, previous, layer, goal) == earlier

    bundles = front.nodes[source].bundles
    if bundles.is_empty() { continue }
    for at, step in node.steps {
      invariant ways_in.size == layer.size and front.are_ways_in(ways_in, previous)
      invariant front.through_all(ways_in, previous, layer, goal)
        == earlier + node.steps[..at].sum(done => through_step(bundles, done, layer, goal.limit))

      prove front.through(Way { source, step: at }, previous, layer, goal)
        == through_step(bundles, step, layer, goal.limit)
      ways_in[step.next].push(Way { source, step: at })
    }

    proof bundles_split(bundles, node, layer, goal.limit)
  }

  ways_in
}

// Gives ids to the products in a new layer.
type BundleMerger {
  products: List<Nat> = [],
  ids: Map<Nat, Size> = Map(),
  known: List<List<Size?>>,  // For each factor, the new id of each product in the layer before.
  slots: List<Size> = [],    // Where each product was last put in a list of bundles.
}

fn BundleMerger.new(factors: Size) -> BundleMerger {
  BundleMerger { known: List.filled(factors, []) }
}

// Takes the partial tables along each way into one node of the layer at `depth`.
fn BundleMerger.gather(
  edit self,
  front: Front,
  ways: [Way],
  network: Network,
  depth: Size,
  target: ProofOnly<Size>,
  goal: ProofOnly<Goal>,
) -> Arrivals {
  proved require network.merges,
    0 < depth < network.layers.size,
    target < network.layers[depth].size
  spec layer = network.layers[depth]
  proved require front.is_at(network.layers[depth - 1], goal),
    @is_for(front.products, network.factors)
  proved require every way in ways { front.is_way_in(way, network.layers[depth - 1], target) }
  claim @is_for(front.products, network.factors) and (old @products).is_prefix_of(@products)
  claim result.is_at(layer[target], @products, goal)
  claim result.in_tail()
    == ways.sum(way => front.through(way, network.layers[depth - 1], layer, goal))

  previous = network.layers[depth - 1]
  var arrivals = Arrivals {
    scale: Nat.zero(),
    bundles: [],
    tail: proof_only(Tail.at(layer[target], goal.limit)),
  }

  for at, way in ways {
    invariant arrivals.is_at(layer[target], @products, goal)
    invariant arrivals.in_tail()
      == ways[..at].sum(done => front.through(done, previous, layer, goal))

    source = front.nodes[way.source]
    step = previous[way.source].steps[way.step]
    spec scale =
      source.scale.value() * step.ways.value.value() * network.factors[step.factor].value()
    prove previous[way.source].position.scale_to_come()
      == step.ways.value.value() * network.factors[step.factor].value()
        * layer[target].position.scale_to_come()
    prove scale * layer[target].position.scale_to_come() == goal.scale
    proof cancel(scale, arrivals.scale.value(), layer[target].position.scale_to_come())
    if arrivals.bundles.is_empty() {  // Every way in gives the same scale.
      arrivals.scale = source.scale.mul(step.ways.value).mul(network.factors[step.factor])
    }

    @merge(edit arrivals, source, front.products, step, network.factors)
  }

  arrivals
}

fn BundleMerger.merge(
  edit self,
  edit merged: Arrivals,
  source: Arrivals,
  old_products: [Nat],
  step: Step,
  factors: [Nat],
) {
  spec ways = step.ways.value.value()
  proved require @is_for(old_products, factors),
    step.factor < factors.size,
    factors[step.factor].value() > 0
  proved require source.has_weights(old_products), merged.has_weights(@products)
  proved require merged.scale.value() == source.scale.value() * ways * factors[step.factor].value()
  claim @is_for(old_products, factors) and (old @products).is_prefix_of(@products)
  claim merged.has_weights(@products)
    and merged.scale == old merged.scale
    and merged.tail == old merged.tail
  claim merged.in_tail() == (old merged).in_tail() + merged.tail.of_bundles(source.bundles, ways)

  @known[step.factor].grow_to(old_products.size, none)
  for at, bundle in source.bundles {
    invariant merged.has_weights(@products)
      and merged.scale == old merged.scale
      and merged.tail == old merged.tail
    invariant merged.in_tail()
      == (old merged).in_tail() + merged.tail.of_bundles(source.bundles[..at], ways)

    product = @id_after(bundle.product, step.factor, old_products, factors)
    spec partial = Partial { weight: bundle.partial.weight * ways }
    prove partial.weight * @products[product].value() == merged.scale.value()
    slot = @slots[product]
    if slot < merged.bundles.size and merged.bundles[slot].product == product {
      spec before = merged.bundles
      merged.bundles[slot].tables.add(bundle.tables)
      proof merged.tail.bundle_grows(before, merged.bundles, slot, bundle, ways)
    } else {
      @slots[product] = merged.bundles.size
      example = bundle.example.map(before => Frozen.of(StepTrail.step(before, step.count)))
      merged.bundles.push(Bundle {
        product,
        tables: bundle.tables,
        example,
        partial: proof_only(partial),
      })
    }
  }
}

// Returns the new id of an old product times a factor.
inline fn BundleMerger.id_after(
  edit self,
  product: Size,
  factor: Size,
  old_products: [Nat],
  factors: [Nat],
) -> Size {
  proved require @is_for(old_products, factors), product < old_products.size, factor < factors.size
  claim @is_for(old_products, factors) and (old @products).is_prefix_of(@products)
  claim result < @products.size
    and @products[result].value() == old_products[product].value() * factors[factor].value()

  @known[factor][product] else {
    id = @id_of(old_products[product].mul(factors[factor]))
    @known[factor][product] = id
    id
  }
}

fn BundleMerger.id_of(edit self, take product: Nat) -> Size {
  proved require @has_ids()
  claim @has_ids() and (old @products).is_prefix_of(@products) and @known == old @known
  claim @products.get(result) == some(product)

  if @ids.get(product) is some(id) { return id }
  id = @products.size
  @ids[product] = id
  @products.push(product)
  @slots.push(0)
  id
}

// Settles the bundles whose endings are all on one side of the window, and returns the others.
fn Settled.sift(
  edit self,
  take arrivals: Arrivals,
  products: [Nat],
  endings: Endings,
  window: Window,
) -> Arrivals {
  spec tail = Tail { endings: endings.weights.listed, limit: window.high.value() }
  proved require arrivals.has_weights(products),
    arrivals.tail == tail,
    window.low.value() <= tail.limit
  claim result.has_weights(products) and result.scale == old arrivals.scale and result.tail == tail
  claim result.bundles.size <= old arrivals.bundles.size
  claim @lighter_weight.value() + result.in_tail()
    == old @lighter_weight.value() + (old arrivals).in_tail()

  if arrivals.bundles.is_empty() { return arrivals }
  spec scale = arrivals.scale
  limits = Limits(arrivals.scale, endings, window)
  var kept = List<Bundle>(), tables = Tally.small(0), lighter = Nat.zero()
  for at, bundle in take arrivals.bundles {
    invariant lighter.value() * endings.weight.value() + tail.of_bundles(kept, 1)
      == tail.of_bundles((old arrivals).bundles[..at], 1)

    product = products[bundle.product]
    spec partial = bundle.partial.weight
    proof early_fates_are_right(scale, product, partial, endings, window)
    proof tail.all_or_none(partial)
    match limits.fate(product) {
      :undecided => kept.push(bundle)
      :all_heavier => tables.add(bundle.tables)
      :all_lighter => {
        prove scale.value() / product.value() == partial
        tables.add(bundle.tables)
        lighter = lighter.add(quotient(arrivals.scale, product).mul(bundle.tables.to_nat()))
      }
    }
  }

  @tables = @tables.add(tables.to_nat().mul(endings.tables))
  @lighter_weight = @lighter_weight.add(lighter.mul(endings.weight))
  Arrivals { scale: take arrivals.scale, bundles: kept, tail: proof_only(tail) }
}
