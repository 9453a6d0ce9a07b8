// The lemmas behind `Network.new`.
part of network

spec fn has_forks(nodes: [Node], forks: [Fork]) -> Bool {
  nodes.size == forks.size and every at, node in nodes {
    node.steps == forks[at].steps and node.position == forks[at].position
  }
}

spec fn are_nodes_of(layers: [List<Node>], forks: [List<Fork>]) -> Bool {
  layers.size == forks.size + 1
    and (every depth in 0..forks.size { has_forks(layers[depth], forks[depth]) })
    and positions_in(layers[forks.size]) == [Position.finished()]
}

spec fn positions_in(nodes: [Node]) -> [Position] { nodes.map(node => node.position) }

// Each layer of nodes has the forks' steps, which lead to the positions of the next.
proof fn nodes_are_chained(
  forks: [List<Fork>],
  layers: [List<Node>],
  start: Position,
  kinds: [StepKind],
  trim: Trim,
) {
  require are_nodes_of(layers, forks), is_chain(forks, [start], [Position.finished()], kinds, trim)
  claim positions_in(layers[0]) == [start]
  claim every depth, layer in forks {
    is_layer(layer, positions_in(layers[depth + 1]), kinds, trim)
  }

  prove every depth, layer in forks { positions_in(layers[depth]) == positions_of(layer) }
}

proof fn scales_agree(
  forks: [List<Fork>],
  layers: [List<Node>],
  start: Position,
  kinds: [StepKind],
  factors: [Nat],
  trim: Trim,
) {
  require are_nodes_of(layers, forks), is_chain(forks, [start], [Position.finished()], kinds, trim)
  require are_factors_of(factors, kinds, trim)
  claim layers[0].size == 1
  claim every depth in 1..layers.size { has_one_scale(layers[depth - 1], layers[depth], factors) }

  nodes_are_chained(forks, layers, start, kinds, trim)
  prove every depth in 1..layers.size {
    has_one_scale(layers[depth - 1], layers[depth], factors)
  } by {
    layer_has_one_scale(forks[depth - 1], layers[depth - 1], layers[depth], kinds, factors, trim)
  }
}

spec fn are_factors_of(factors: [Nat], kinds: [StepKind], trim: Trim) -> Bool {
  factors.size == kinds.size and every at, kind in kinds {
    factors[at].value() == trim.of_step(kind.count, kind.last_cell)
  }
}

proof fn layer_has_one_scale(
  forks: [Fork],
  layer: [Node],
  next_layer: [Node],
  kinds: [StepKind],
  factors: [Nat],
  trim: Trim,
) {
  require has_forks(layer, forks), is_layer(forks, positions_in(next_layer), kinds, trim)
  require are_factors_of(factors, kinds, trim)
  claim has_one_scale(layer, next_layer, factors)

  prove every fork in forks {
    every step in fork.steps {
      fork.position.scale_to_come()
        == step.ways.value.value() * fork.position.factor(step.count) * step.reaches.scale_to_come()
    }
  } by {
    fork.position.step_uses_scale(step.count, step.reaches)
  }
}
