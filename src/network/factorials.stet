import big { Nat }
import /src/proofs/combinatorics { choose, choose_by_factorials, factorial }

// The factorials that a table's cells can have.
pub type Factorials { plain: List<Nat>, of_last: Map<Int, Nat>, pub readonly trim: ProofOnly<Trim> }
  claim every n, value in @plain { value.value() == factorial(n) }
  claim every n, value in @of_last { value.value() == @trim.factorial(n) }

// A row's last cell is its total, less at most the `reach` of the other columns. The factors below
// that range are the same in every table, and are left out so that a huge last column is cheap.
pub spec data Trim { rows: List<Int>, reach: Int }

pub spec fn Trim.keeps(self, factor: Int) -> Bool {
  any total in @rows { total - @reach < factor <= total }
}

// True if it keeps this many factors, from `top` down.
pub spec fn Trim.keeps_from(self, top: Int, factors: Int) -> Bool {
  every factor in top - factors + 1..top + 1 { @keeps(factor) }
}

pub spec fn Trim.factorial(self, n: Int) -> Int {
  claim result >= 1

  if n <= 0 { 1 } else if @keeps(n) { n * @factorial(n - 1) } else { @factorial(n - 1) }
}

// `columns` are the totals of every column but the last.
pub fn Factorials.new(rows: [Int], columns: [Int]) -> Factorials {
  claim result.trim == Trim { rows, reach: columns.sum() }

  var plain: List<Nat> = [Nat.from_u64(1)]
  largest_cell = min(rows.max() else 0, columns.max() else 0)
  for n in 1..largest_cell + 1 {
    invariant plain.size == n and every k, value in plain { value.value() == factorial(k) }

    plain.push(plain[n - 1].mul(Nat.from_u64(u64(n))))
  }

  spec trim = Trim { rows, reach: columns.sum() }
  var of_last = Map<Int, Nat>(), product = Nat.from_u64(1), reached = 0
  totals = rows.sorted()
  for at, total in totals {
    invariant reached >= 0 and product.value() == trim.factorial(reached)
    invariant every earlier in totals[..at] { earlier <= reached }
    invariant every n, value in of_last { value.value() == trim.factorial(n) }

    proof trim.skips(reached, max(reached, total - trim.reach))
    reached = max(reached, total - columns.sum())
    of_last[reached] = product
    while reached < total {
      invariant reached >= 0
        and reached >= total - trim.reach
        and product.value() == trim.factorial(reached)
      invariant every n, value in of_last { value.value() == trim.factorial(n) }

      reached += 1
      prove trim.keeps(reached)
      product = product.mul(Nat.from_u64(u64(reached)))
      of_last[reached] = product
    }
  }

  Factorials { plain, of_last, trim: proof_only(trim) }
}

// Returns the factorial of `count`, times that of the row's last cell if `count` decides it.
pub fn Factorials.of_step(self, count: Int, last_cell: Int?) -> Nat {
  claim result.value() == @trim.of_step(count, last_cell)

  if last_cell is some(last) { @plain[count].mul(@of_last[last]) } else { @plain[count] }
}

pub spec fn Trim.of_step(self, count: Int, last_cell: Int?) -> Int {
  factorial(count) * if last_cell is some(last) { @factorial(last) } else { 1 }
}

proof fn Trim.skips(self, from: Int, to: Int) {
  require 0 <= from <= to, every factor in from + 1..to + 1 { not @keeps(factor) }
  decreases to
  claim @factorial(to) == @factorial(from)

  if to > from { @skips(from, to - 1) }
}

// Within the factors that are kept, trimmed factorials give the same binomials as whole ones.
pub proof fn Trim.gives_binomial(self, all: Int, chosen: Int) {
  require 0 <= chosen <= all, @keeps_from(all, chosen)
  claim choose(all, chosen) * factorial(chosen) * @factorial(all - chosen) == @factorial(all)

  @gives_ratio(all - chosen, all)
  choose_by_factorials(all, chosen)
}

proof fn Trim.gives_ratio(self, low: Int, high: Int) {
  require 0 <= low <= high, @keeps_from(high, high - low)
  decreases high
  claim @factorial(high) * factorial(low) == @factorial(low) * factorial(high)

  if high > low { @gives_ratio(low, high - 1) }
}
