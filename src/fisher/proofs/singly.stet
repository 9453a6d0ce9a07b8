// What the proof of `weigh_singly` keeps track of, and its lemmas.
part of weighing

// What the partial tables add to the tail, once their weights are multiplied by `ways`.
spec fn Tail.of_partials(self, partials: [Unfinished], ways: Int) -> Int {
  partials.sum(partial => @of(partial.weight.value() * ways))
}

spec fn Queue.in_tail(self) -> Int { @tail.of_partials(@partials, 1) }

spec fn are_queues_at(queues: [Queue], layer: [Node], limit: Int) -> Bool {
  queues.size == layer.size
    and every at, queue in queues { queue.tail == Tail.at(layer[at], limit) }
}

spec fn singly_through(partials: [Unfinished], step: Step, layer: [Node], limit: Int) -> Int {
  next = layer.get(step.next) else return 0
  Tail.at(next, limit).of_partials(partials, step.ways.value.value())
}

// What a node's partial tables add to the tail is what they add by way of each of its steps.
proof fn partials_split(partials: [Unfinished], steps: [Step], layer: [Node], limit: Int) {
  decreases steps.size

  spec all = Tail { endings: steps.flat_map(step => weights_through(step, layer)), limit }
  claim steps.sum(step => singly_through(partials, step, layer, limit))
    == all.of_partials(partials, 1)

  if steps.last() is some(last) {
    earlier = steps[..steps.size - 1]
    partials_split(partials, earlier, layer, limit)
    first = Tail { endings: earlier.flat_map(step => weights_through(step, layer)), limit }
    if layer.get(last.next) is some(next) {
      all.splits_for_partials(first, Tail.at(next, limit), last.ways.value.value(), partials)
    }
  }
}

proof fn Tail.splits_for_partials(
  self,
  first: Tail,
  second: Tail,
  ways: Int,
  partials: [Unfinished],
) {
  require @is_joined(first, second, ways)
  decreases partials.size
  claim @of_partials(partials, 1)
    == first.of_partials(partials, 1) + second.of_partials(partials, ways)

  if partials.last() is some(last) {
    @splits_for_partials(first, second, ways, partials[..partials.size - 1])
  }
}
