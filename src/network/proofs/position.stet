// What a node of the network stands for, in the proofs. None of this is built.
import /src/network/factorials { Trim }
import /src/proofs/combinatorics { choose, product, product_ignores_order, product_of_joined }

// What a partial table still has to place, and the totals of the columns after the one that it's
// filling. Once only the last column is left, nothing is `later` and the table is finished.
pub spec data Position {
  waiting: List<Int>,
  passed: List<Int>,
  in_column: Int,
  later: List<Int>,
  trim: Trim,
}

pub spec fn Position.finished() -> Position {
  Position { waiting: [], passed: [], in_column: 0, later: [], trim: Trim { rows: [], reach: 0 } }
}

// How much the later columns hold, apart from the last.
pub spec fn Position.later_reach(self) -> Int { @later[..max(@later.size - 1, 0)].sum() }

// True of every unfinished position that a table can reach.
pub spec fn Position.is_sound(self) -> Bool {
  @waiting.size > 0
    and @later.size > 0
    and @in_column >= 0
    and @later.all(total => total >= 0)
    and @waiting.all(left => left >= 0 and @trim.keeps_from(left, @in_column + @later_reach()))
    and @passed.all(left => left >= 0 and @trim.keeps_from(left, @later_reach()))
    and if @later.size == 1 {
      @passed.is_empty()
    } else {
      @waiting.sum() + @passed.sum() == @in_column + @later.sum()
    }
}

// True if `next` follows from putting `count` in the next cell, with its rows in any order.
pub spec fn Position.leads_to(self, count: Int, next: Position) -> Bool {
  if @waiting.is_empty() or @later.is_empty() { return false }
  passed = @passed + [@waiting[0] - count]
  same_column = Position { ..self, waiting: @waiting[1..], in_column: @in_column - count }
  if @later.size == 1 {
    next == if @waiting.size == 1 { Position.finished() } else { same_column }
  } else if @waiting.size == 1 {
    is_permutation(next.waiting, passed)
      and next == Position {
        ..self,
        waiting: next.waiting,
        passed: [],
        in_column: @later[0],
        later: @later[1..],
      }
  } else {
    is_permutation(next.passed, passed) and next == Position { ..same_column, passed: next.passed }
  }
}

// The counts that the next cell can hold are those from `fewest` to `most`.
pub spec fn Position.fewest(self) -> Int { max(@in_column - @waiting.sum() + @in_row(), 0) }
pub spec fn Position.most(self) -> Int { min(@in_row(), @in_column) }
pub spec fn Position.in_row(self) -> Int { @waiting.first() else 0 }

// The product of the factorials of the cells that this count decides.
pub spec fn Position.factor(self, count: Int) -> Int {
  if @later.size == 1 {
    @trim.of_step(count, @in_row() - count)
  } else {
    @trim.of_step(count, none)
  }
}

// What the ways and the factors of the steps from here multiply to, whichever steps they are.
pub spec fn Position.scale_to_come(self) -> Int {
  opaque

  claim result >= 1

  trimmed_factorials(@waiting, @trim) * trimmed_factorials(@passed, @trim)
}

spec fn trimmed_factorials(rows: [Int], trim: Trim) -> Int {
  claim result >= 1

  product(rows.map(left => trim.factorial(left)))
}

pub proof fn Position.step_uses_scale(self, count: Int, next: Position) {
  require @is_sound(), @fewest() <= count <= @most(), @leads_to(count, next)
  claim @scale_to_come() == choose(@in_row(), count) * @factor(count) * next.scale_to_come()

  left = @in_row() - count
  @trim.gives_binomial(@in_row(), count)
  others = trimmed_factorials(@waiting[1..], @trim)
  prove @waiting.map(row => @trim.factorial(row))[1..]
    == @waiting[1..].map(row => @trim.factorial(row))
  prove trimmed_factorials(@waiting, @trim) == @trim.factorial(@in_row()) * others
  if @later.size != 1 {
    one_more_row(@passed, left, if @waiting.size == 1 { next.waiting } else { next.passed }, @trim)
    prove next.scale_to_come()
      == others * trimmed_factorials(@passed, @trim) * @trim.factorial(left)
  }
}

proof fn one_more_row(rows: [Int], left: Int, all: [Int], trim: Trim) {
  require is_permutation(all, rows + [left])
  claim trimmed_factorials(all, trim) == trimmed_factorials(rows, trim) * trim.factorial(left)

  prove (rows + [left]).map(row => trim.factorial(row))
    == rows.map(row => trim.factorial(row)) + [trim.factorial(left)]

  product_ignores_order(
    all.map(row => trim.factorial(row)),
    (rows + [left]).map(row => trim.factorial(row)),
  )
  product_of_joined(rows.map(row => trim.factorial(row)), [trim.factorial(left)])
}
