// Ranks a table's answers from 1 upward, in the order of its columns. Equal answers share the mean
// of their ranks, which can end in a half, so every rank here is doubled.
import big { Nat }
import /src/common/counts { Counts }
import /src/common/probability { quotient }
import /src/common/tally { Tally }
import /src/proofs/combinatorics { product }
import /src/proofs/scoring { Scoring, rank_sum, ranks_after, ranks_by_position }

pub data Ranking {
  ranks: List<Tally>,  // One for each column.
  unit: Nat,           // The product of the groups' sizes, which makes every spread whole.
}

pub spec fn Ranking.scoring(self) -> Scoring {
  Scoring { ranks: @ranks.map(rank => rank.value()), unit: @unit.value() }
}

pub fn Ranking.new(counts: Counts) -> Ranking {
  claim result.scoring() == counts.scoring()

  Ranking { ranks: ranks_of(counts.answer_totals()), unit: unit_of(counts.group_totals()) }
}

fn ranks_of(columns: [Int]) -> List<Tally> {
  claim result.map(rank => rank.value()) == ranks_after(0, columns)

  var ranks = List<Tally>(), below: u64 = 0
  for at, total in columns {
    proof ranks_by_position(0, columns, at)
    ranks.push(:small(2 * below + u64(total) + 1))
    below += u64(total)
  }

  ranks
}

fn unit_of(rows: [Int]) -> Nat {
  spec factors = rows.map(size => max(size, 1))
  claim result.value() == product(factors)

  var unit = Nat.from_u64(1)
  for size in reverse rows { unit = Nat.from_u64(u64(max(size, 1))).mul(unit) }

  unit
}

pub fn Ranking.rank_sum(self, row: [Int]) -> Tally {
  require row.size == @ranks.size
  claim result.value() == rank_sum(row, @scoring().ranks)

  var sum = Tally.small(0)
  for at, count in reverse row {
    invariant sum.value() == rank_sum(row[at..], @scoring().ranks[at..])

    sum.add(@ranks[at].times(:small(u64(count))))
  }

  sum
}

// Returns what the square of a group's rank sum is multiplied by, in place of dividing by its size.
pub fn Ranking.multiplier(self, size: Int) -> Tally {
  claim result.value() == if size > 0 { @unit.value() / size } else { 0 }

  if size > 0 { Tally.from_nat(quotient(@unit, Nat.from_u64(u64(size)))) } else { :small(0) }
}

// Returns what one group adds to the spread.
pub fn Ranking.of_group(self, row: [Int]) -> Tally {
  claim result.value() == @scoring().of_group(rank_sum(row, @scoring().ranks), row.sum())

  sum = @rank_sum(row)
  sum.times(sum).times(@multiplier(row.sum()))
}

pub fn Ranking.spread(self, table: [List<Int>]) -> Tally {
  claim result.value() == @scoring().spread(table)

  var spread = Tally.small(0)
  for row in table { spread.add(@of_group(row)) }

  spread
}

// Writes a group's mean rank to two decimal places, with a half going up.
pub fn Ranking.mean_rank(self, row: [Int]) -> Text {
  require row.sum() > 0

  size = Nat.from_u64(u64(row.sum()))
  digits = quotient(@rank_sum(row).times(:small(100)).to_nat().add(size), size.shl(1)).decimal()
  "{digits[..digits.size - 2]}.{digits[digits.size - 2..]}"
}

// Returns whichever of a table's two groups has the higher mean rank, or none if they're equal.
pub fn higher_group(counts: Counts) -> Text? {
  require counts.cells.size == 2

  spec ranks = counts.scoring().ranks
  spec lead = rank_sum(counts.cells[0], ranks) * counts.cells[1].sum()
    - rank_sum(counts.cells[1], ranks) * counts.cells[0].sum()
  claim if lead == 0 {
    result is none
  } else {
    result == counts.groups[if lead > 0 { 0 } else { 1 }]
  }

  ranking = Ranking(counts)
  sizes = counts.group_totals()
  first = ranking.rank_sum(counts.cells[0]).times(:small(u64(sizes[1])))
  second = ranking.rank_sum(counts.cells[1]).times(:small(u64(sizes[0])))
  if second.is_below(first) { return counts.groups[0] }
  if first.is_below(second) { counts.groups[1] } else { none }
}
