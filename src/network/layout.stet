// Finds the steps of a network: which counts each cell can hold, and which partial tables merge.
import big { Nat }
import /src/common/binomials { Binomials }
import /src/proofs/combinatorics { choose }
import ./factorials { Trim }
import ./proofs/position { Position }

part proofs/layout

pub data Totals { rows: List<Int>, columns: List<Int> }
  where rows.size > 0
    and columns.size > 0
    and rows.all(total => total >= 0)
    and columns.all(total => total >= 0)

// Puts `count` in the next cell, which multiplies the weight by `ways`. `factor` is an index in
// the network's factors, and `next` is one in the following layer.
pub data Step {
  count: Int,
  ways: Frozen<Nat>,
  factor: Size,
  next: Size,
  reaches: ProofOnly<Position>,
} where not ways.is_zero()

// A step in the last column but one also decides its row's last cell.
pub data StepKind { count: Int, last_cell: Int? }

// The steps from one node.
pub data Fork { steps: List<Step>, position: ProofOnly<Position> }

// The forks of each layer but the last, and the kind of step that each `factor` stands for.
pub data Layout { layers: List<List<Fork>>, kinds: List<StepKind>, start: ProofOnly<Position> }

// What a partial table still has to place. Rows that have the same amount left are interchangeable,
// so both lists are sorted, and that's what merges equivalent partial tables.
data Remainder {
  waiting: List<Int>,  // What's left in each row that has yet to get its cell in this column.
  passed: List<Int>,   // The same for the other rows, unless only the last column follows.
  in_column: Int,
}

// The likelihood of a table that weighs 1.
pub spec fn Totals.unit(self) -> Int { combinatorics.factorials(@columns) }

pub spec fn Totals.trim(self) -> Trim {
  Trim { rows: @rows, reach: @columns[..@columns.size - 1].sum() }
}

// True if this is the position of an empty table, with its rows in any order.
pub spec fn Totals.start_at(self, start: Position) -> Bool {
  if @columns.size == 1 { return start == Position.finished() }
  start.is_sound()
    and is_permutation(start.waiting, @rows)
    and start == Position {
      waiting: start.waiting,
      passed: [],
      in_column: @columns[0],
      later: @columns[1..],
      trim: @trim(),
    }
}

// True if there's one step for each count that the next cell can hold.
pub spec fn are_all_steps(steps: [Step], from: Position) -> Bool {
  from.is_sound()
    and steps.size == max(from.most() + 1 - from.fewest(), 0)
    and every at, step in steps { is_step(step, from, from.fewest() + at) }
}

pub spec fn is_step(step: Step, from: Position, count: Int) -> Bool {
  step.count == count
    and step.ways.value.value() == choose(from.in_row(), count)
    and from.leads_to(count, step.reaches)
}

pub spec fn has_kind(step: Step, from: Position, kinds: [StepKind], trim: Trim) -> Bool {
  kinds.get(step.factor) is some(kind)
    and trim.of_step(kind.count, kind.last_cell) == from.factor(step.count)
}

// True if the forks have the right steps, and each step names the position that it reaches.
pub spec fn is_layer(forks: [Fork], next: [Position], kinds: [StepKind], trim: Trim) -> Bool {
  every fork in forks {
    are_all_steps(fork.steps, fork.position) and every step in fork.steps {
      has_kind(step, fork.position, kinds, trim) and next.get(step.next) == some(step.reaches)
    }
  }
}

pub spec fn positions_of(forks: [Fork]) -> [Position] { forks.map(fork => fork.position) }

// True if the layers go from `first` to `last`, each leading to the positions of the next.
pub spec fn is_chain(
  layers: [List<Fork>],
  first: [Position],
  last: [Position],
  kinds: [StepKind],
  trim: Trim,
) -> Bool {
  (if layers.is_empty() { last } else { positions_of(layers[0]) }) == first
    and every depth, layer in layers {
      is_layer(
        layer,
        if depth + 1 < layers.size { positions_of(layers[depth + 1]) } else { last },
        kinds,
        trim,
      )
    }
}

pub fn Layout.new(totals: Totals) -> Layout {
  require totals.rows.sum() == totals.columns.sum()
  claim totals.start_at(result.start)
  claim is_chain(result.layers, [result.start], [Position.finished()], result.kinds, totals.trim())

  var layers = List<List<Fork>>(), builder = Builder { binomials: Binomials.new() }
  var remainders: List<Remainder> = [
    Remainder { waiting: totals.rows.sorted(), passed: [], in_column: totals.columns[0] },
  ]

  spec start = Stage.at(totals, 0, 0).position(remainders[0])
  proof starts_sound(totals, remainders[0])
  for column in 0..totals.columns.size - 1 {
    invariant Stage.at(totals, column, 0).is_reached(start, layers, remainders, builder)

    for turn in 0..totals.rows.size {
      invariant Stage.at(totals, column, turn).is_reached(start, layers, remainders, builder)

      spec stage = Stage.at(totals, column, turn)
      spec (front, kinds) = (stage.positions(remainders), keys_of(builder.kinds))
      layer = builder.layer(edit remainders, totals.columns[column + 1..], proof_only(stage))
      proof chain_grows(
        layers,
        [start],
        front,
        kinds,
        layer,
        stage.next().positions(remainders),
        keys_of(builder.kinds),
        stage.trim,
      )
      layers.push(layer)
    }
  }

  if remainders.size != 1 { panic("all the whole tables meet in one node") }
  prove Stage.at(totals, totals.columns.size - 1, 0).positions(remainders) == [Position.finished()]
  Layout { layers, kinds: builder.kinds.keys(), start: proof_only(start) }
}

type Builder { binomials: Binomials, kinds: Map<StepKind, Size> = Map() }
  claim is_numbered(@kinds)

// Returns the forks of these remainders, and replaces them with those of the next layer.
fn Builder.layer(
  edit self,
  edit remainders: List<Remainder>,
  later_columns: [Int],
  stage: ProofOnly<Stage>,
) -> List<Fork> {
  proved require stage.later == later_columns, later_columns.size > 0, stage.admits_all(remainders)
  claim keys_of(old @kinds).is_prefix_of(keys_of(@kinds))
  claim positions_of(result) == stage.positions(old remainders)
  claim stage.has_layer(result, remainders, keys_of(@kinds))

  var forks = List<Fork>(), indexes = Map<Remainder, Size>()
  for remainder in remainders {
    spec (reached, kinds) = (keys_of(indexes), keys_of(@kinds))
    fork = @fork(remainder, later_columns, edit indexes, stage)
    proof stage.layer_grows(forks, reached, kinds, fork, keys_of(indexes), keys_of(@kinds))
    forks.push(fork)
  }

  remainders = indexes.keys()
  forks
}

// Returns the steps from one remainder, and numbers the remainders that they lead to.
fn Builder.fork(
  edit self,
  remainder: Remainder,
  later_columns: [Int],
  edit indexes: Map<Remainder, Size>,
  stage: ProofOnly<Stage>,
) -> Fork {
  spec from = stage.position(remainder)
  proved require stage.later == later_columns, later_columns.size > 0, stage.admits(from)
  proved require is_numbered(indexes), stage.next().admits_all(keys_of(indexes))
  claim is_numbered(indexes) and keys_of(old indexes).is_prefix_of(keys_of(indexes))
  claim keys_of(old @kinds).is_prefix_of(keys_of(@kinds))
  claim result.position == from and stage.has_layer([result], keys_of(indexes), keys_of(@kinds))

  var steps = List<Step>()
  in_row = remainder.waiting[0]
  fewest = max(remainder.in_column - remainder.waiting[1..].sum(), 0)
  for count in fewest..min(in_row, remainder.in_column) + 1 {
    invariant stage.next().admits_all(keys_of(indexes))
    invariant steps.size == count - fewest
    invariant every at, step in steps { is_step(step, from, fewest + at) }
    invariant every step in steps { has_kind(step, from, keys_of(@kinds), stage.trim) }
    invariant every step in steps {
      stage.next().positions(keys_of(indexes)).get(step.next) == some(step.reaches)
    }

    last_cell = if later_columns.size == 1 { some(in_row - count) } else { none }
    factor = index_of(edit @kinds, StepKind { count, last_cell })
    rest = remainder.after(count, later_columns, stage)
    spec reaches = stage.next().position(rest)
    proof stage.admits_next(from, count, reaches)
    next = index_of(edit indexes, rest)
    ways = @binomials.choose(in_row, count)
    steps.push(Step { count, ways, factor, next, reaches: proof_only(reaches) })
  }

  Fork { steps, position: proof_only(from) }
}

// Numbers keys in the order in which they're first seen.
fn index_of<K: Key + Copy>(edit indexes: Map<K, Size>, take key: K) -> Size {
  proved require is_numbered(indexes)
  claim is_numbered(indexes) and keys_of(indexes).get(result) == some(key)
  claim identical(keys_of(indexes), keys_of(old indexes))
    or identical(keys_of(indexes), keys_of(old indexes) + [key])

  unused = indexes.size
  indexes.get_or_insert(key, unused)
}

// Gives the first waiting row its cell in this column.
fn Remainder.after(self, count: Int, later_columns: [Int], stage: ProofOnly<Stage>) -> Remainder {
  proved require stage.later == later_columns,
    later_columns.size > 0,
    stage.admits(stage.position(self))
  claim stage.position(self).leads_to(count, stage.next().position(result))

  var passed = @passed
  if later_columns.size > 1 {
    left = @waiting[0] - count
    passed.insert(passed.partition_point(other => other < left), left)
  }

  if @waiting.size == 1 {
    Remainder { waiting: passed, passed: [], in_column: later_columns[0] }
  } else {
    Remainder { waiting: @waiting[1..], passed, in_column: @in_column - count }
  }
}
