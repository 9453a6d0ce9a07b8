// All the tables that have some row and column totals, as the paths through a network.
//
// A path fills one cell at each step, a column at a time. The last column has no steps, since the
// totals decide it. Partial tables that can be finished in the same ways meet in one node.
//
// A table's *weight* is the number of ways to deal each row's members into that row's cells. Its
// probability is its share of the weight of all tables, so tables are equally likely exactly when
// these whole numbers are equal.
import big { Nat }
import ./binomials { Binomials }
import ./factorials { Factorials }

pub data Totals { rows: List<Int>, columns: List<Int> }

// Puts `count` in the next cell, which multiplies the weight by `ways`. `factor` is an index in
// the network's factors, and `next` is one in the following layer.
pub data Step { count: Int, ways: Frozen<Nat>, factor: Size, next: Size } where not ways.is_zero()

// The weight of each way to finish a partial table. There are far too many for code to list.
pub spec data Weights { listed: List<Int> }

// A summary of all the ways to finish a partial table.
pub type Endings {
  pub readonly tables: Nat,
  pub readonly weight: Nat,
  pub readonly lightest: Nat,
  pub readonly heaviest: Nat,
  pub readonly weights: ProofOnly<Weights>,
}
  claim @tables.value() == @weights.listed.size and @weight.value() == @weights.listed.sum()
  claim @weights.listed.has(@lightest.value()) and @weights.listed.has(@heaviest.value())
  claim every weight in @weights.listed { 0 < @lightest.value() <= weight <= @heaviest.value() }

pub data Node { steps: List<Step>, endings: Endings }

pub type Network {
  // There's a layer for each cell that's filled, and then one with a single node, for whole tables.
  pub readonly layers: List<List<Node>>,
  // The product of the factorials of the cells that a step decides.
  pub readonly factors: List<Nat>,
}
  claim @layers.size > 0 and is_last_layer(@layers[@layers.size - 1])
  claim every depth in 1..@layers.size { leads_to(@layers[depth - 1], @layers[depth]) }

pub spec fn is_last_layer(layer: [Node]) -> Bool {
  layer.size == 1 and layer[0].endings.weights.listed == [1]
}

// Each node's endings are those that its steps lead to.
pub spec fn leads_to(layer: [Node], next_layer: [Node]) -> Bool {
  every node in layer {
    node.endings.weights.listed == node.steps.flat_map(step => weights_through(step, next_layer))
  }
}

pub spec fn weights_through(step: Step, next_layer: [Node]) -> [Int] {
  next = next_layer.get(step.next) else return []
  next.endings.weights.listed.map(weight => step.ways.value.value() * weight)
}

// What a partial table still has to place. Rows that have the same amount left are interchangeable,
// so both lists are sorted, and that's what merges equivalent partial tables.
data Remainder {
  waiting: List<Int>,  // What's left in each row that has yet to get its cell in this column.
  passed: List<Int>,   // The same for the other rows, unless only the last column follows.
  in_column: Int,
}

// A step in the last column but one also decides its row's last cell.
data StepKind { count: Int, last_cell: Int? }

pub fn Network.new(totals: Totals) -> Network {
  require totals.rows.sum() == totals.columns.sum(), totals.columns.size > 0

  var kinds = Map<StepKind, Size>()
  layers = sum_up(find_steps(totals, edit kinds))
  factorials = Factorials(totals.rows, totals.columns[..totals.columns.size - 1])
  factors = kinds.map((kind, _) => factorials.of_step(kind.count, kind.last_cell))
  network = Network { layers, factors }
  var binomials = Binomials.new()
  if network.all().weight != binomials.deal(totals.columns) {
    panic("the tables' probabilities add up to 1")
  }

  network
}

// Summarizes all the tables.
pub fn Network.all(self) -> read Endings { @layers[0][0].endings }

// Works out each node's endings, from the last layer back to the first.
fn sum_up(take steps: List<List<List<Step>>>) -> List<List<Node>> {
  claim result.size > 0 and is_last_layer(result[result.size - 1])
  claim every depth in 1..result.size { leads_to(result[depth - 1], result[depth]) }

  var layers = List<List<Node>>()
  layers.push([Node { steps: [], endings: Endings.finished() }])
  while steps.pop() is some(layer) {
    invariant layers.size > 0 and is_last_layer(layers[0])
    invariant every at in 1..layers.size { leads_to(layers[at], layers[at - 1]) }

    layers.push(nodes_of(layer, layers[layers.size - 1]))
  }

  layers.reverse()
  layers
}

fn nodes_of(take layer: List<List<Step>>, next_layer: [Node]) -> List<Node> {
  claim leads_to(result, next_layer)

  var nodes = List<Node>()
  for steps in take layer {
    invariant leads_to(nodes, next_layer)

    endings = Endings.after(steps, next_layer)
    nodes.push(Node { steps, endings })
  }

  nodes
}

// Returns the steps from each node of each layer but the last, and numbers their kinds.
fn find_steps(totals: Totals, edit kinds: Map<StepKind, Size>) -> List<List<List<Step>>> {
  var layers = List<List<List<Step>>>(), binomials = Binomials.new()
  var remainders: List<Remainder> = [
    Remainder { waiting: totals.rows.sorted(), passed: [], in_column: totals.columns[0] },
  ]

  for column in 0..totals.columns.size - 1 {
    later_columns = totals.columns[column + 1..]
    for _ in totals.rows {
      var layer = List<List<Step>>(), indexes = Map<Remainder, Size>()
      for remainder in remainders {
        var steps = List<Step>()
        in_row = remainder.waiting[0]
        fewest = max(remainder.in_column - remainder.waiting[1..].sum(), 0)
        for count in fewest..=min(in_row, remainder.in_column) {
          last_cell = if later_columns.size == 1 { some(in_row - count) } else { none }
          factor = index_of(edit kinds, StepKind { count, last_cell })
          next = index_of(edit indexes, remainder.after(count, later_columns))
          steps.push(Step { count, ways: binomials.choose(in_row, count), factor, next })
        }

        layer.push(steps)
      }

      layers.push(layer)
      remainders = indexes.keys()
    }
  }

  layers
}

// Numbers keys in the order in which they're first seen.
fn index_of<K: Key + Copy>(edit indexes: Map<K, Size>, take key: K) -> Size {
  unused = indexes.size
  indexes.get_or_insert(key, unused)
}

// Gives the first waiting row its cell in this column.
fn Remainder.after(self, count: Int, later_columns: [Int]) -> Remainder {
  var passed = @passed
  if later_columns.size > 1 {
    left = @waiting[0] - count
    passed.insert(passed.partition_point(other => other < left), left)
  }

  if @waiting.size == 1 {
    Remainder { waiting: passed, passed: [], in_column: later_columns[0] }
  } else {
    Remainder { waiting: @waiting[1..], passed, in_column: @in_column - count }
  }
}

fn Endings.finished() -> Endings {
  claim result.weights.listed == [1]

  one = Nat.from_u64(1)
  spec listed = [1]
  Endings {
    tables: one,
    weight: one,
    lightest: one,
    heaviest: one,
    weights: proof_only(Weights { listed }),
  }
}

fn Endings.after(steps: [Step], next_layer: [Node]) -> Endings {
  require steps.size > 0
  claim result.weights.listed == steps.flat_map(step => weights_through(step, next_layer))

  var all = Endings.through(steps[0], next_layer)
  for at in 1..steps.size {
    invariant all.weights.listed == steps[..at].flat_map(step => weights_through(step, next_layer))

    all.include(Endings.through(steps[at], next_layer))
  }

  all
}

fn Endings.include(edit self, take other: Endings) {
  claim @weights.listed == old @weights.listed + other.weights.listed

  Endings { tables, weight, lightest, heaviest, weights } = take other
  @tables = @tables.add(tables)
  @weight = @weight.add(weight)
  if lightest.compare(@lightest) < 0 { @lightest = lightest }
  if heaviest.compare(@heaviest) > 0 { @heaviest = heaviest }
  @weights = proof_only(Weights { listed: @weights.listed + weights.listed })
}

fn Endings.through(step: Step, next_layer: [Node]) -> Endings {
  claim result.weights.listed == weights_through(step, next_layer)

  rest = next_layer[step.next].endings
  spec ways = step.ways.value.value()
  proof sum_scaled(rest.weights.listed, ways, weight => weight, weight => ways * weight)
  Endings {
    tables: rest.tables,
    weight: step.ways.mul(rest.weight),
    lightest: step.ways.mul(rest.lightest),
    heaviest: step.ways.mul(rest.heaviest),
    weights: proof_only(Weights { listed: weights_through(step, next_layer) }),
  }
}
