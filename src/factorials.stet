import big { Nat }

// The factorials that a table's cells can have.
pub type Factorials { plain: List<Nat>, of_last: Map<Int, Nat> }

// `columns` are the totals of every column but the last.
pub fn Factorials.new(rows: [Int], columns: [Int]) -> Factorials {
  var plain: List<Nat> = [Nat.from_u64(1)]
  largest_cell = min(rows.max() else 0, columns.max() else 0)
  for n in 1..=largest_cell { plain.push(plain[n - 1].mul(Nat.from_u64(u64(n)))) }

  // A row's last cell is its total, less at most what the other columns hold. The factors below
  // that range are the same in every table, and are left out so that a huge last column is cheap.
  var of_last = Map<Int, Nat>(), product = Nat.from_u64(1), reached = 0
  for total in rows.sorted() {
    reached = max(reached, total - columns.sum())
    of_last[reached] = product
    while reached < total {
      reached += 1
      product = product.mul(Nat.from_u64(u64(reached)))
      of_last[reached] = product
    }
  }

  Factorials { plain, of_last }
}

// Returns the factorial of `count`, times that of the row's last cell if `count` decides it.
pub fn Factorials.of_step(self, count: Int, last_cell: Int?) -> Nat {
  if last_cell is some(last) { @plain[count].mul(@of_last[last]) } else { @plain[count] }
}
