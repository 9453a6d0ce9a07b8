// What the proof of `Layout.new` keeps track of, and its lemmas.
part of layout

// Which cell a layer fills: each column's are filled in `rows` turns.
spec data Stage { turn: Int, rows: Int, later: List<Int>, trim: Trim }

spec fn Stage.at(totals: Totals, column: Int, turn: Int) -> Stage {
  require 0 <= column < totals.columns.size

  stage = Stage {
    turn,
    rows: totals.rows.size,
    later: totals.columns[column + 1..],
    trim: totals.trim(),
  }

  if turn < stage.rows { stage } else { stage.next_column() }
}

spec fn Stage.next_column(self) -> Stage {
  Stage { ..self, turn: 0, later: @later[min(1, @later.size)..] }
}

spec fn Stage.next(self) -> Stage {
  if @turn + 1 < @rows { Stage { ..self, turn: @turn + 1 } } else { @next_column() }
}

spec fn Stage.position(self, remainder: Remainder) -> Position {
  if @later.is_empty() { return Position.finished() }
  Position {
    waiting: remainder.waiting,
    passed: remainder.passed,
    in_column: remainder.in_column,
    later: @later,
    trim: @trim,
  }
}

spec fn Stage.positions(self, remainders: [Remainder]) -> [Position] {
  remainders.map(remainder => @position(remainder))
}

spec fn Stage.admits(self, position: Position) -> Bool {
  if @later.is_empty() { return position == Position.finished() }
  position.is_sound()
    and position.later == @later
    and position.waiting.size == @rows - @turn
    and (@later.size == 1 or position.passed.size == @turn)
}

spec fn Stage.admits_all(self, remainders: [Remainder]) -> Bool {
  every remainder in remainders { @admits(@position(remainder)) }
}

spec fn Stage.has_layer(self, forks: [Fork], reached: [Remainder], kinds: [StepKind]) -> Bool {
  @next().admits_all(reached) and is_layer(forks, @next().positions(reached), kinds, @trim)
}

spec fn Stage.is_reached(
  self,
  start: Position,
  layers: [List<Fork>],
  remainders: [Remainder],
  builder: Builder,
) -> Bool {
  @admits_all(remainders)
    and is_chain(layers, [start], @positions(remainders), keys_of(builder.kinds), @trim)
}

spec fn keys_of<K: Key>(indexes: Map<K, Size>) -> [K] {
  indexes.entry_list().map(entry => entry.key)
}

spec fn is_numbered<K: Key>(indexes: Map<K, Size>) -> Bool {
  every at, entry in indexes.entry_list() { entry.value == at }
}

proof fn starts_sound(totals: Totals, first: Remainder) {
  require totals.rows.sum() == totals.columns.sum(), is_permutation(first.waiting, totals.rows)
  require first.passed.is_empty(), first.in_column == totals.columns[0]

  spec start = Stage.at(totals, 0, 0).position(first)
  claim totals.start_at(start) and Stage.at(totals, 0, 0).admits(start)
}

proof fn Stage.admits_next(self, from: Position, count: Int, next: Position) {
  require @later.size > 0, @admits(from)
  require from.fewest() <= count <= from.most(), from.leads_to(count, next)
  claim @next().admits(next)
}

proof fn Stage.layer_grows(
  self,
  forks: [Fork],
  reached: [Remainder],
  kinds: [StepKind],
  fork: Fork,
  more_reached: [Remainder],
  more_kinds: [StepKind],
) {
  require @has_layer(forks, reached, kinds), @has_layer([fork], more_reached, more_kinds)
  require reached.is_prefix_of(more_reached), kinds.is_prefix_of(more_kinds)
  claim @has_layer(forks + [fork], more_reached, more_kinds)
}

// More positions and kinds can be numbered without disturbing a layer.
proof fn layer_stays(
  forks: [Fork],
  next: [Position],
  kinds: [StepKind],
  more_next: [Position],
  more_kinds: [StepKind],
  trim: Trim,
) {
  require is_layer(forks, next, kinds, trim),
    next.is_prefix_of(more_next),
    kinds.is_prefix_of(more_kinds)
  claim is_layer(forks, more_next, more_kinds, trim)
}

proof fn chain_grows(
  layers: [List<Fork>],
  first: [Position],
  last: [Position],
  kinds: [StepKind],
  layer: [Fork],
  reached: [Position],
  more_kinds: [StepKind],
  trim: Trim,
) {
  require is_chain(layers, first, last, kinds, trim), kinds.is_prefix_of(more_kinds)
  require positions_of(layer) == last, is_layer(layer, reached, more_kinds, trim)
  claim is_chain(layers + [layer], first, reached, more_kinds, trim)

  prove every depth, earlier in layers {
    is_layer(earlier, positions_of((layers + [layer])[depth + 1]), more_kinds, trim)
  } by {
    next = positions_of((layers + [layer])[depth + 1])
    layer_stays(earlier, next, kinds, next, more_kinds, trim)
  }
}
