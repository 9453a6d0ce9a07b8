// Weighs tables for the test of ranks.
//
// A table's *weight* is the number of ways to deal each answer among the groups, or else each group
// among the answers. Both are in proportion to its probability, but one can be far shorter: the
// first beside one huge group, and the second if nearly everyone gave the same answer.
import /src/common/binomials { Binomials }
import /src/common/tally { Tally }
import /src/proofs/combinatorics {
  cancel, choose, factorials, factorials_of_joined, multinomial, multinomial_by_factorials, product,
  product_of_joined,
}
import /src/proofs/splits { is_split, share_by_factorials, weight_of }
import /src/proofs/summing { halves_have_totals, only_table }
import /src/proofs/symmetry { transposed_has_same_cells, transposed_has_totals }
import /src/proofs/tables {
  cell_factorials, cell_factorials_by_rows, has_totals, likelihood, likelihood_is_exact, minus,
  rows_are_dealt, transposed,
}

part proofs/dealer

pub type Dealt = answers | groups

// A weight's length goes with the number of answers outside the largest group, or the commonest
// answer. Where it's close, dealing the answers keeps the weights of partial tables shorter.
pub fn Dealt.for_totals(rows: [Int], columns: [Int]) -> Dealt {
  if beside_largest(columns) < beside_largest(rows) / 4 { :groups } else { :answers }
}

fn beside_largest(totals: [Int]) -> Int { totals.sum() - (totals.max() else 0) }

pub type Dealer { pub readonly dealt: Dealt, binomials: Binomials }

pub fn Dealer.new(dealt: Dealt) -> Dealer { Dealer { dealt, binomials: Binomials.new() } }

fn Dealer.choose(edit self, all: Int, chosen: Int) -> Tally {
  claim result.value() == choose(all, chosen)

  if chosen == 0 or chosen == all { return :small(1) }
  Tally.from_nat(@binomials.choose(all, chosen).value)
}

// A table whose first groups have this `share` of its columns weighs as much as its two parts do
// by themselves, times this.
pub fn Dealer.of_share(edit self, share: [Int], columns: [Int]) -> Tally {
  require share.size == columns.size
  claim result.value() == @dealt.of_share(share, columns)

  var ways = Tally.small(1)
  if @dealt == :groups { return ways }
  for at, total in reverse columns {
    invariant ways.value() == weight_of(share[at..], columns[at..])

    ways = @choose(total, share[at]).times(ways)
  }

  ways
}

// Returns the weight of a table with just this row.
pub fn Dealer.of_row(edit self, row: [Int]) -> Tally {
  proved require row.all(count => count >= 0)
  claim result.value() == @dealt.of_row(row)

  proof multinomial_by_factorials(row)
  match @dealt {
    :answers => :small(1)
    :groups => Tally.from_nat(@binomials.deal(row))
  }
}

// Returns how much heavier one more column makes a table of two groups. They have `first` and
// `second` answers in it, which brings their totals to the two sizes.
pub fn Dealer.of_column(
  edit self,
  first: Int,
  second: Int,
  first_size: Int,
  second_size: Int,
) -> Tally {
  claim result.value() == @dealt.of_column(first, second, first_size, second_size)

  match @dealt {
    :answers => @choose(first + second, first)
    :groups => @choose(first_size, first).times(@choose(second_size, second))
  }
}

// Returns the weight of all the tables with these totals.
pub fn Dealer.of_all(edit self, rows: [Int], columns: [Int]) -> Tally {
  Tally.from_nat(@binomials.deal(if @dealt == :answers { rows } else { columns }))
}
