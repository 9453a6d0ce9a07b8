// Ranks a table's answers from 1 upward, in the order of its columns. Equal answers share the mean
// of their ranks, which can end in a half, so every rank here is doubled.
import big { Nat }
import ./counts { Counts }
import ./probability { quotient }
import ./tally { Tally }

pub data Ranking {
  ranks: List<Tally>,  // One for each column.
  unit: Nat,           // The product of the groups' sizes, which makes every spread whole.
}

pub fn Ranking.new(counts: Counts) -> Ranking {
  var ranks = List<Tally>(), below: u64 = 0
  for total in counts.answer_totals() {
    ranks.push(:small(2 * below + u64(total) + 1))
    below += u64(total)
  }

  var unit = Nat.from_u64(1)
  for size in counts.group_totals() { unit = unit.mul(Nat.from_u64(u64(max(size, 1)))) }
  Ranking { ranks, unit }
}

pub fn Ranking.rank_sum(self, row: [Int]) -> Tally {
  var sum = Tally.small(0)
  for at, count in row { sum.add(@ranks[at].times(:small(u64(count)))) }
  sum
}

// Returns what the square of a group's rank sum is multiplied by, in place of dividing by its size.
pub fn Ranking.multiplier(self, size: Int) -> Tally {
  if size > 0 { Tally.from_nat(quotient(@unit, Nat.from_u64(u64(size)))) } else { :small(0) }
}

pub fn Ranking.spread(self, table: [List<Int>]) -> Tally {
  var spread = Tally.small(0)
  for row in table {
    sum = @rank_sum(row)
    spread.add(sum.times(sum).times(@multiplier(row.sum())))
  }

  spread
}

// Writes a group's mean rank to two decimal places, with a half going up.
pub fn Ranking.mean_rank(self, row: [Int]) -> Text {
  require row.sum() > 0

  size = Nat.from_u64(u64(row.sum()))
  digits = quotient(@rank_sum(row).times(:small(100)).to_nat().add(size), size.shl(1)).decimal()
  "{digits[..digits.size - 2]}.{digits[digits.size - 2..]}"
}

// Returns whichever of a table's two groups has the higher mean rank, or none if they're equal.
pub fn higher_group(counts: Counts) -> Text? {
  require counts.cells.size == 2

  ranking = Ranking(counts)
  sizes = counts.group_totals()
  first = ranking.rank_sum(counts.cells[0]).times(:small(u64(sizes[1])))
  second = ranking.rank_sum(counts.cells[1]).times(:small(u64(sizes[0])))
  if second.is_below(first) { return counts.groups[0] }
  if first.is_below(second) { counts.groups[1] } else { none }
}
