// Weighs a network's partial tables one at a time, by their own weights.
//
// This is the shortcut for large groups whose totals allow few tables, as a 2 by 2 table's do.
// Bundles need products of factorials, which are over ten times as long as such groups' weights,
// and there would be too little merging to pay for those.
part of weighing

data Unfinished { weight: Nat, example: Frozen<StepTrail>? }

// The partial tables that have reached one node, and still have to be followed.
data Queue { partials: List<Unfinished>, tail: ProofOnly<Tail> }

fn Queue.at(node: Node, window: Window) -> Queue {
  Queue { partials: [], tail: proof_only(Tail.at(node, window.high.value())) }
}

// Partial tables reach each node in the same order as bundles do, so both give the same examples.
fn Settled.weigh_singly(
  edit self,
  network: Network,
  window: Window,
  example: Frozen<StepTrail>?,
) -> List<WeightTier> {
  spec limit = window.high.value()
  proved require window.low.value() <= limit
  claim @lighter_weight.value() + result.sum(tier => share_of_tail(tier, window.high))
    == old @lighter_weight.value() + tail_of(network.all().weights.listed, limit)

  spec root = network.layers[0][0]
  empty = Unfinished { weight: Nat.from_u64(1), example }
  var queues: List<Queue> = [Queue { partials: [empty], tail: proof_only(Tail.at(root, limit)) }]
  prove Tail.at(root, limit).of(1) == tail_of(root.endings.weights.listed, limit)
  for depth in 1..network.layers.size {
    // What's settled, and what the queues will still add, is the whole tail.
    invariant @lighter_weight.value() + queues.sum(queue => queue.in_tail())
      == old @lighter_weight.value() + tail_of(root.endings.weights.listed, limit)

    queues = @advance_singly(queues, network.layers[depth - 1], network.layers[depth], window)
  }

  tiers_among(queues[0], proof_only(window.high))
}

// Fills one more cell of each partial table, which takes it from `previous` to `layer`.
fn Settled.advance_singly(
  edit self,
  queues: [Queue],
  previous: [Node],
  layer: [Node],
  window: Window,
) -> List<Queue> {
  spec limit = window.high.value()
  proved require window.low.value() <= limit
  proved require are_queues_at(queues, previous, limit), leads_to(previous, layer)
  claim are_queues_at(result, layer, limit)
  claim @lighter_weight.value() + result.sum(queue => queue.in_tail())
    == old @lighter_weight.value() + queues.sum(queue => queue.in_tail())

  var next = layer.map(node => Queue.at(node, window))
  for source, node in previous {
    spec earlier = old @lighter_weight.value() + queues[..source].sum(queue => queue.in_tail())

    invariant @lighter_weight.value() + next.sum(queue => queue.in_tail()) == earlier

    partials = queues[source].partials
    for at, step in node.steps {
      invariant are_queues_at(next, layer, limit)
      invariant @lighter_weight.value() + next.sum(queue => queue.in_tail())
        == earlier + node.steps[..at].sum(done => singly_through(partials, done, layer, limit))

      @follow(partials, step, layer[step.next].endings, window, edit next[step.next])
    }

    proof partials_split(partials, node.steps, layer, limit)
  }

  next
}

// Takes the partial tables along a step, and either settles each one or adds it to the queue there.
fn Settled.follow(
  edit self,
  partials: [Unfinished],
  step: Step,
  endings: Endings,
  window: Window,
  edit queue: Queue,
) {
  spec tail = Tail { endings: endings.weights.listed, limit: window.high.value() }
  spec ways = step.ways.value.value()
  proved require queue.tail == tail, window.low.value() <= tail.limit
  claim queue.tail == tail
  claim @lighter_weight.value() + queue.in_tail()
    == old @lighter_weight.value() + (old queue).in_tail() + tail.of_partials(partials, ways)

  for at, partial in partials {
    invariant @lighter_weight.value() + queue.in_tail()
      == old @lighter_weight.value()
        + (old queue).in_tail()
        + tail.of_partials(partials[..at], ways)

    weight = partial.weight.mul(step.ways.value)
    proof tail.all_or_none(weight.value())
    match window.fate(weight, endings) {
      :undecided => {
        example = partial.example.map(before => Frozen.of(StepTrail.step(before, step.count)))
        queue.partials.push(Unfinished { weight, example })
      }
      :all_heavier => @tables = @tables.add(endings.tables)
      :all_lighter => {
        @tables = @tables.add(endings.tables)
        @lighter_weight = @lighter_weight.add(weight.mul(endings.weight))
      }
    }
  }
}

// Gathers the whole tables of each weight. The first of them is its example.
fn tiers_among(finished: Queue, limit: ProofOnly<Nat>) -> List<WeightTier> {
  proved require finished.tail == Tail { endings: [1], limit: limit.value() }
  claim result.sum(tier => share_of_tail(tier, limit)) == finished.in_tail()

  one = Nat.from_u64(1)
  var tiers = List<WeightTier>(), slots = Map<Nat, Size>()
  for at, table in finished.partials {
    invariant every weight, slot in slots { slot < tiers.size and tiers[slot].weight == weight }
    invariant tiers.sum(tier => share_of_tail(tier, limit))
      == finished.tail.of_partials(finished.partials[..at], 1)

    proof unfold finished.tail.of(table.weight.value() * 1)
    if slots.get(table.weight) is some(slot) {
      tiers[slot].tables = tiers[slot].tables.add(one)
    } else {
      slots[table.weight] = tiers.size
      tiers.push(WeightTier { weight: table.weight, tables: one, example: table.example })
    }
  }

  tiers
}
