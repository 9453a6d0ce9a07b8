// The lemmas behind `Network.new`.
part of network

spec fn has_forks(nodes: [Node], forks: [Fork]) -> Bool {
  nodes.size == forks.size and every at, node in nodes {
    node.steps == forks[at].steps and node.position == forks[at].position
  }
}

spec fn are_nodes_of(layers: [List<Node>], forks: [List<Fork>]) -> Bool {
  layers.size == forks.size + 1
    and (every depth in 0..forks.size { has_forks(layers[depth], forks[depth]) })
    and positions_in(layers[forks.size]) == [Position.finished()]
}

spec fn positions_in(nodes: [Node]) -> [Position] { nodes.map(node => node.position) }

// Each layer of nodes has the forks' steps, which lead to the positions of the next.
proof fn nodes_are_chained(
  forks: [List<Fork>],
  layers: [List<Node>],
  start: Position,
  kinds: [StepKind],
  trim: Trim,
) {
  require are_nodes_of(layers, forks), is_chain(forks, [start], [Position.finished()], kinds, trim)
  claim positions_in(layers[0]) == [start]
  claim every depth, layer in forks {
    is_layer(layer, positions_in(layers[depth + 1]), kinds, trim)
  }

  prove every depth, layer in forks { positions_in(layers[depth]) == positions_of(layer) }
}

proof fn scales_agree(
  forks: [List<Fork>],
  layers: [List<Node>],
  start: Position,
  kinds: [StepKind],
  factors: [Nat],
  trim: Trim,
) {
  require are_nodes_of(layers, forks), is_chain(forks, [start], [Position.finished()], kinds, trim)
  require are_factors_of(factors, kinds, trim)
  claim layers[0].size == 1
  claim every depth in 1..layers.size { has_one_scale(layers[depth - 1], layers[depth], factors) }

  nodes_are_chained(forks, layers, start, kinds, trim)
  prove every depth in 1..layers.size {
    has_one_scale(layers[depth - 1], layers[depth], factors)
  } by {
    layer_has_one_scale(forks[depth - 1], layers[depth - 1], layers[depth], kinds, factors, trim)
  }
}

spec fn are_factors_of(factors: [Nat], kinds: [StepKind], trim: Trim) -> Bool {
  factors.size == kinds.size and every at, kind in kinds {
    factors[at].value() == trim.of_step(kind.count, kind.last_cell)
  }
}

proof fn layer_has_one_scale(
  forks: [Fork],
  layer: [Node],
  next_layer: [Node],
  kinds: [StepKind],
  factors: [Nat],
  trim: Trim,
) {
  require has_forks(layer, forks), is_layer(forks, positions_in(next_layer), kinds, trim)
  require are_factors_of(factors, kinds, trim)
  claim has_one_scale(layer, next_layer, factors)

  prove every fork in forks {
    every step in fork.steps {
      fork.position.scale_to_come()
        == step.ways.value.value() * fork.position.factor(step.count) * step.reaches.scale_to_come()
    }
  } by {
    fork.position.step_uses_scale(step.count, step.reaches)
  }
}

spec fn are_summed_up(layers: [List<Node>]) -> Bool {
  layers.size > 0
    and is_last_layer(layers[layers.size - 1])
    and every depth in 1..layers.size { leads_to(layers[depth - 1], layers[depth]) }
}

proof fn paths_are_tables(
  forks: [List<Fork>],
  layers: [List<Node>],
  start: Position,
  kinds: [StepKind],
  totals: Totals,
) {
  require are_nodes_of(layers, forks),
    is_chain(forks, [start], [Position.finished()], kinds, totals.trim())
  require are_summed_up(layers),
    layers[0].size == 1,
    totals.start_at(start),
    totals.rows.sum() == totals.columns.sum()

  spec paths = scaled(layers[0][0].endings.weights.listed, totals.unit())
  claim is_permutation(paths, likelihoods(totals.rows, totals.columns))

  nodes_are_chained(forks, layers, start, kinds, totals.trim())
  (rows, columns) = (totals.rows, totals.columns)
  prove every x in paths + likelihoods(rows, columns) {
    paths.count_of(x) == likelihoods(rows, columns).count_of(x)
  } by {
    paths_are_endings(forks, layers, kinds, totals.trim(), 0, 0, totals.unit(), x)
    if columns.size == 1 {
      one_line_matches(columns[0], rows, totals.unit(), x)
    } else {
      endings_are_tables(start, rows, totals.unit(), x)
    }

    matching_transposed(rows, columns, combinatorics.factorials(rows) * totals.unit(), x)
    count_of_likelihood(rows, columns, x)
  }
}

// A node has as many endings of each weight as its position has.
proof fn paths_are_endings(
  forks: [List<Fork>],
  layers: [List<Node>],
  kinds: [StepKind],
  trim: Trim,
  depth: Int,
  at: Int,
  partial: Int,
  whole: Int,
) {
  require are_nodes_of(layers, forks), are_summed_up(layers)
  require every above, layer in forks {
    is_layer(layer, positions_in(layers[above + 1]), kinds, trim)
  }

  require 0 <= depth < layers.size, 0 <= at < layers[depth].size
  decreases layers.size - depth

  spec node = layers[depth][at]
  claim scaled(node.endings.weights.listed, partial).count_of(whole)
    == endings_from(node.position, partial, whole)

  if depth < forks.size {
    next_layer = layers[depth + 1]
    prove node.steps == forks[depth][at].steps, node.position == forks[depth][at].position
    prove every step in node.steps {
      scaled(weights_through(step, next_layer), partial).count_of(whole)
        == endings_from(step.reaches, partial * step.ways.value.value(), whole)
    } by {
      prove step.next < next_layer.size and next_layer[step.next].position == step.reaches
      paths_are_endings(
        forks,
        layers,
        kinds,
        trim,
        depth + 1,
        step.next,
        partial * step.ways.value.value(),
        whole,
      )
      prove scaled(weights_through(step, next_layer), partial)
        == scaled(next_layer[step.next].endings.weights.listed, partial * step.ways.value.value())
    }

    count_by_steps(node.steps, next_layer, partial, whole)
    endings_by_steps(node.steps, node.position, partial, whole)
  }
}

proof fn count_by_steps(steps: [Step], next_layer: [Node], partial: Int, whole: Int) {
  decreases steps.size
  claim scaled(steps.flat_map(step => weights_through(step, next_layer)), partial).count_of(whole)
    == steps.sum(step => scaled(weights_through(step, next_layer), partial).count_of(whole))

  if steps.size > 0 {
    count_by_steps(steps[..steps.size - 1], next_layer, partial, whole)
  }
}

proof fn endings_by_steps(steps: [Step], from: Position, partial: Int, whole: Int) {
  require are_all_steps(steps, from)
  claim endings_from(from, partial, whole)
    == steps.sum(step => endings_from(step.reaches, partial * step.ways.value.value(), whole))

  reached: [Position] = steps.map(step => step.reaches)
  endings_split(from, reached, partial, whole)
  prove steps.map(step => endings_from(step.reaches, partial * step.ways.value.value(), whole))
    == range_list(0, reached.size).map(
      at => endings_from(
        reached.get(at) else Position.finished(),
        partial * choose(from.in_row(), from.fewest() + at),
        whole,
      )
    )
}
