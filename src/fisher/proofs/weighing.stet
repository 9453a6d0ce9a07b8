// What the proofs of both ways of weighing share.
part of weighing

// The tail as it's seen from a node whose endings have these weights.
spec data Tail { endings: List<Int>, limit: Int }

spec fn Tail.at(node: Node, limit: Int) -> Tail {
  Tail { endings: node.endings.weights.listed, limit }
}

// What one partial table of this weight adds to the tail.
spec fn Tail.of(self, partial: Int) -> Int {
  opaque

  @endings.sum(ending => if partial * ending <= @limit { partial * ending } else { 0 })
}

proof fn Tail.all_or_none(self, partial: Int) {
  claim if every ending in @endings { partial * ending > @limit } { @of(partial) == 0 }
  claim if every ending in @endings { partial * ending <= @limit } {
    @of(partial) == partial * @endings.sum()
  }

  if every ending in @endings { partial * ending <= @limit } {
    sum_scaled(
      @endings,
      partial,
      ending => ending,
      ending => if partial * ending <= @limit { partial * ending } else { 0 },
    )
  }
}

spec fn Tail.is_joined(self, first: Tail, second: Tail, ways: Int) -> Bool {
  @limit == first.limit
    and @limit == second.limit
    and @endings == first.endings + second.endings.map(ending => ways * ending)
}

proof fn Tail.splits(self, first: Tail, second: Tail, ways: Int, partial: Int) {
  require @is_joined(first, second, ways)
  claim @of(partial) == first.of(partial) + second.of(partial * ways)
}
