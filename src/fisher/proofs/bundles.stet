// What the proof of `weigh_bundles` keeps track of, and its lemmas.
//
// At each layer, the settled weight plus what the bundles will still add is the whole tail.
part of weighing

// The heaviest weight that's in the tail, and the scale that whole tables have.
spec data Goal { limit: Int, scale: Int }

spec data Partial { weight: Int }

// What the bundles add, once their weights are multiplied by `ways`.
spec fn Tail.of_bundles(self, bundles: [Bundle], ways: Int) -> Int {
  bundles.sum(bundle => bundle.tables.value() * @of(bundle.partial.weight * ways))
}

spec fn Arrivals.in_tail(self) -> Int { @tail.of_bundles(@bundles, 1) }
spec fn Front.in_tail(self) -> Int { @nodes.sum(arrivals => arrivals.in_tail()) }

spec fn Bundle.has_weight(self, scale: Nat, products: [Nat]) -> Bool {
  products.get(@product) is some(product)
    and product.value() > 0
    and @partial.weight * product.value() == scale.value()
}

spec fn Arrivals.has_weights(self, products: [Nat]) -> Bool {
  every bundle in @bundles { bundle.has_weight(@scale, products) }
}

spec fn Arrivals.is_at(self, node: Node, products: [Nat], goal: Goal) -> Bool {
  @tail == Tail.at(node, goal.limit)
    and @has_weights(products)
    and (@bundles.is_empty() or @scale.value() * node.position.scale_to_come() == goal.scale)
}

spec fn are_at(nodes: [Arrivals], products: [Nat], layer: [Node], goal: Goal) -> Bool {
  nodes.size == layer.size
    and every at, arrivals in nodes { arrivals.is_at(layer[at], products, goal) }
}

spec fn Front.is_at(self, layer: [Node], goal: Goal) -> Bool {
  are_at(@nodes, @products, layer, goal)
}

spec fn Front.is_way_in(self, way: Way, previous: [Node], target: Int) -> Bool {
  @nodes.get(way.source) is some(arrivals)
    and not arrivals.bundles.is_empty()
    and previous.get(way.source) is some(node)
    and node.steps.get(way.step) is some(step)
    and step.next == target
}

spec fn Front.are_ways_in(self, ways_in: [List<Way>], previous: [Node]) -> Bool {
  every target, ways in ways_in {
    every way in ways { @is_way_in(way, previous, target) }
  }
}

// What the bundles add to the tail by way of one step.
spec fn through_step(bundles: [Bundle], step: Step, layer: [Node], limit: Int) -> Int {
  next = layer.get(step.next) else return 0
  Tail.at(next, limit).of_bundles(bundles, step.ways.value.value())
}

spec fn Front.through(self, way: Way, previous: [Node], layer: [Node], goal: Goal) -> Int {
  arrivals = @nodes.get(way.source) else return 0
  node = previous.get(way.source) else return 0
  step = node.steps.get(way.step) else return 0
  through_step(arrivals.bundles, step, layer, goal.limit)
}

spec fn Front.through_all(
  self,
  ways_in: [List<Way>],
  previous: [Node],
  layer: [Node],
  goal: Goal,
) -> Int {
  ways_in.sum(ways => ways.sum(way => @through(way, previous, layer, goal)))
}

spec fn BundleMerger.has_ids(self) -> Bool {
  every product, id in @ids { @products.get(id) == some(product) }
}

// True if each id that it remembers is that of the right old product times the right factor.
spec fn BundleMerger.is_for(self, old_products: [Nat], factors: [Nat]) -> Bool {
  @has_ids() and every factor, ids in @known {
    every product, known in ids {
      if known is some(id) {
        id < @products.size
          and product < old_products.size
          and factor < factors.size
          and @products[id].value() == old_products[product].value() * factors[factor].value()
      }
    }
  }
}

proof fn front_grows(
  nodes: [Arrivals],
  products: [Nat],
  layer: [Node],
  arrivals: Arrivals,
  more: [Nat],
  node: Node,
  goal: Goal,
) {
  require are_at(nodes, products, layer, goal),
    products.is_prefix_of(more),
    arrivals.is_at(node, more, goal)
  claim are_at(nodes + [arrivals], more, layer + [node], goal)
}

proof fn Tail.bundle_grows(
  self,
  before: [Bundle],
  after: [Bundle],
  slot: Int,
  added: Bundle,
  ways: Int,
) {
  require 0 <= slot < before.size,
    after.size == before.size,
    after == before.with_item_at(slot, after[slot])
  require after[slot].partial == before[slot].partial,
    after[slot].partial.weight == added.partial.weight * ways
  require after[slot].tables.value() == before[slot].tables.value() + added.tables.value()
  claim @of_bundles(after, 1)
    == @of_bundles(before, 1) + added.tables.value() * @of(added.partial.weight * ways)
}

// What a node's bundles add to the tail is what they add by way of each of its steps.
proof fn bundles_split(bundles: [Bundle], node: Node, layer: [Node], limit: Int) {
  require node.endings.weights.listed == node.steps.flat_map(step => weights_through(step, layer))
  claim node.steps.sum(step => through_step(bundles, step, layer, limit))
    == Tail.at(node, limit).of_bundles(bundles, 1)

  steps_split(bundles, node.steps, layer, limit)
}

proof fn steps_split(bundles: [Bundle], steps: [Step], layer: [Node], limit: Int) {
  decreases steps.size

  spec all = Tail { endings: steps.flat_map(step => weights_through(step, layer)), limit }
  claim steps.sum(step => through_step(bundles, step, layer, limit)) == all.of_bundles(bundles, 1)

  if steps.last() is some(last) {
    earlier = steps[..steps.size - 1]
    steps_split(bundles, earlier, layer, limit)
    first = Tail { endings: earlier.flat_map(step => weights_through(step, layer)), limit }
    if layer.get(last.next) is some(next) {
      all.splits_for_bundles(first, Tail.at(next, limit), last.ways.value.value(), bundles)
    }
  }
}

proof fn Tail.splits_for_bundles(self, first: Tail, second: Tail, ways: Int, bundles: [Bundle]) {
  require @is_joined(first, second, ways)
  decreases bundles.size
  claim @of_bundles(bundles, 1) == first.of_bundles(bundles, 1) + second.of_bundles(bundles, ways)

  if bundles.last() is some(last) {
    @splits_for_bundles(first, second, ways, bundles[..bundles.size - 1])
    @splits(first, second, ways, last.partial.weight)
  }
}
