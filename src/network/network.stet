// All the tables that have some row and column totals, as the paths through a network.
//
// A path fills one cell at each step, a column at a time. The last column has no steps, since the
// totals decide it. Partial tables that can be finished in the same ways meet in one node.
//
// A table's *weight* is the number of ways to deal each row's members into that row's cells. Its
// probability is its share of the weight of all tables, so tables are equally likely exactly when
// these whole numbers are equal.
import big { Nat }
import /src/common/binomials { Binomials }
import /src/proofs/combinatorics { choose }
import /src/proofs/symmetry { count_of_likelihood, matching_transposed }
import /src/proofs/tables { likelihoods, scaled }
import ./factorials { Factorials, Trim }
import ./layout {
  Fork, Layout, Step, StepKind, Totals, are_all_steps, is_chain, is_layer, positions_of,
}
import ./proofs/filling { endings_are_tables, endings_from, endings_split, one_line_matches }
import ./proofs/position { Position }

part proofs/network

// The weight of each way to finish a partial table. There are far too many for code to list.
pub spec data Weights { listed: List<Int> }

// A summary of all the ways to finish a partial table.
pub type Endings {
  pub readonly tables: Nat,
  pub readonly weight: Nat,
  pub readonly lightest: Nat,
  pub readonly heaviest: Nat,
  pub readonly weights: ProofOnly<Weights>,
}
  claim @tables.value() == @weights.listed.size and @weight.value() == @weights.listed.sum()
  claim @weights.listed.has(@lightest.value()) and @weights.listed.has(@heaviest.value())
  claim every weight in @weights.listed { 0 < @lightest.value() <= weight <= @heaviest.value() }

pub data Node { steps: List<Step>, endings: Endings, position: ProofOnly<Position> }

pub type Network {
  // There's a layer for each cell that's filled, and then one with a single node, for whole tables.
  pub readonly layers: List<List<Node>>,
  // Whether partial tables are weighed in bundles, or one at a time.
  pub readonly merges: Bool,
  // The product of the factorials of the cells that a step decides. Only bundles need these.
  pub readonly factors: List<Nat>,
}
  claim @layers.size > 0 and is_last_layer(@layers[@layers.size - 1])
  claim every depth in 1..@layers.size { leads_to(@layers[depth - 1], @layers[depth]) }
  claim every depth in 1..@layers.size {
    if @merges { has_one_scale(@layers[depth - 1], @layers[depth], @factors) }
  }
  claim @layers[0].size == 1

pub spec fn is_last_layer(layer: [Node]) -> Bool {
  layer.size == 1 and layer[0].endings.weights.listed == [1]
}

// Each node's endings are those that its steps lead to.
pub spec fn leads_to(layer: [Node], next_layer: [Node]) -> Bool {
  every node in layer {
    node.endings.weights.listed == node.steps.flat_map(step => weights_through(step, next_layer))
  }
}

// All the paths between two nodes multiply the scale by the same amount.
pub spec fn has_one_scale(layer: [Node], next_layer: [Node], factors: [Nat]) -> Bool {
  every node in layer {
    every step in node.steps {
      next_layer.get(step.next) is some(next)
        and factors.get(step.factor) is some(factor)
        and node.position.scale_to_come()
          == step.ways.value.value() * factor.value() * next.position.scale_to_come()
    }
  }
}

pub spec fn weights_through(step: Step, next_layer: [Node]) -> [Int] {
  next = next_layer.get(step.next) else return []
  scaled(next.endings.weights.listed, step.ways.value.value())
}

pub fn Network.new(totals: Totals) -> Network {
  require totals.rows.sum() == totals.columns.sum()

  // There's one path for each table, and its weight is in proportion to the table's likelihood.
  claim is_permutation(
    scaled(result.all().weights.listed, totals.unit()),
    likelihoods(totals.rows, totals.columns),
  )

  Layout { layers: forks, kinds, start } = take Layout(totals)
  spec laid_out = forks
  layers = sum_up(forks)
  merges = is_worth_merging(layers)
  var factors = List<Nat>()
  if merges {
    factorials = Factorials(totals.rows, totals.columns[..totals.columns.size - 1])
    factors = kinds.map(kind => factorials.of_step(kind.count, kind.last_cell))
    proof scales_agree(laid_out, layers, start, kinds, factors, totals.trim())
  }

  proof paths_are_tables(laid_out, layers, start, kinds, totals)
  network = Network { layers, merges, factors }
  var binomials = Binomials.new()
  if network.all().weight != binomials.deal(totals.columns) {
    panic("the tables' probabilities add up to 1")
  }

  network
}

// The next two limits only decide speed. They're round numbers on the safe side, and not the points
// where the two ways break even. Merging too readily costs time, but not merging can mean following
// billions of tables.

// Up to this length, which is about 500 answers in a 2 by 2 table, merging takes only a millisecond
// or so longer. At 4,000 bits, it took forty times as long.
const short_weight_bits = 512

// No layer has more partial tables than there are tables. So with at most this many tables for each
// step of an average layer, following each one takes at most this many times the steps that built
// the network. Two groups with two answers have about 1.5, and with three answers up to about 5.
const few_tables_per_step = 16

// Partial tables are merged unless their weights are long and the tables are few.
fn is_worth_merging(layers: [List<Node>]) -> Bool {
  all = layers[0][0].endings
  steps = layers.sum(layer => layer.sum(node => node.steps.size))
  all.weight.bit_length() <= short_weight_bits
    or all.tables.compare(Nat.from_u64(u64(few_tables_per_step * steps / layers.size))) > 0
}

// Summarizes all the tables.
pub fn Network.all(self) -> read Endings { @layers[0][0].endings }

// Works out each node's endings, from the last layer back to the first.
fn sum_up(take forks: List<List<Fork>>) -> List<List<Node>> {
  claim are_nodes_of(result, old forks) and is_last_layer(result[result.size - 1])
  claim every depth in 1..result.size { leads_to(result[depth - 1], result[depth]) }

  var layers = List<List<Node>>()
  layers.push([
    Node { steps: [], endings: Endings.finished(), position: proof_only(Position.finished()) },
  ])
  while forks.pop() is some(layer) {
    // Until they're reversed, each layer leads to the one before it.
    invariant every at in 1..layers.size { leads_to(layers[at], layers[at - 1]) }

    layers.push(nodes_of(layer, layers[layers.size - 1]))
  }

  layers.reverse()
  layers
}

fn nodes_of(take layer: List<Fork>, next_layer: [Node]) -> List<Node> {
  claim leads_to(result, next_layer) and has_forks(result, old layer)

  var nodes = List<Node>()
  for fork in take layer {
    Fork { steps, position } = take fork
    endings = Endings.after(steps, next_layer)
    nodes.push(Node { steps, endings, position })
  }

  nodes
}

fn Endings.finished() -> Endings {
  claim result.weights.listed == [1]

  one = Nat.from_u64(1)
  spec listed = [1]
  Endings {
    tables: one,
    weight: one,
    lightest: one,
    heaviest: one,
    weights: proof_only(Weights { listed }),
  }
}

fn Endings.after(steps: [Step], next_layer: [Node]) -> Endings {
  require steps.size > 0
  claim result.weights.listed == steps.flat_map(step => weights_through(step, next_layer))

  var all = Endings.through(steps[0], next_layer)
  for at in 1..steps.size { all.include(Endings.through(steps[at], next_layer)) }

  all
}

fn Endings.include(edit self, take other: Endings) {
  claim @weights.listed == old @weights.listed + other.weights.listed

  Endings { tables, weight, lightest, heaviest, weights } = take other
  @tables = @tables.add(tables)
  @weight = @weight.add(weight)
  if lightest.compare(@lightest) < 0 { @lightest = lightest }
  if heaviest.compare(@heaviest) > 0 { @heaviest = heaviest }
  @weights = proof_only(Weights { listed: @weights.listed + weights.listed })
}

fn Endings.through(step: Step, next_layer: [Node]) -> Endings {
  claim result.weights.listed == weights_through(step, next_layer)

  rest = next_layer[step.next].endings
  spec ways = step.ways.value.value()
  proof sum_scaled(rest.weights.listed, ways, weight => weight, weight => ways * weight)
  Endings {
    tables: rest.tables,
    weight: step.ways.mul(rest.weight),
    lightest: step.ways.mul(rest.lightest),
    heaviest: step.ways.mul(rest.heaviest),
    weights: proof_only(Weights { listed: weights_through(step, next_layer) }),
  }
}
