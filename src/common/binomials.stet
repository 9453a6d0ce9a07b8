import big { Nat }
import /src/proofs/combinatorics {
  choose, choose_by_factorials, choose_is_symmetric, choose_one_more, factorial, factorials,
  factorials_of_joined,
}
import ./probability { quotient }

// The rows of Pascal's triangle that have been asked for, each only as far as it was needed.
pub type Binomials { rows: Map<Int, List<Frozen<Nat>>> = Map() }
  claim every all, row in @rows { is_start_of_row(row, all) }

spec fn is_start_of_row(row: [Frozen<Nat>], all: Int) -> Bool {
  row.size > 0 and every chosen, ways in row { ways.value.value() == choose(all, chosen) }
}

pub fn Binomials.new() -> Binomials { Binomials {} }

// Returns the number of ways to choose `chosen` things out of `all`.
pub fn Binomials.choose(edit self, all: Int, chosen: Int) -> Frozen<Nat> {
  require 0 <= chosen <= all
  claim result.value.value() == choose(all, chosen)

  proof choose_is_symmetric(all, chosen)
  fewer = min(chosen, all - chosen)
  edit row = @rows.get_or_insert_by(all, () => [Frozen.of(Nat.from_u64(1))])
  for next in row.size..fewer + 1 {
    invariant row.size == next and is_start_of_row(row, all)

    product = row[next - 1].mul(Nat.from_u64(u64(all - next + 1)))
    proof choose_one_more(all, next - 1)
    prove product.value() == choose(all, next) * next
    prove product.value() / next == choose(all, next)
    row.push(Frozen.of(quotient(product, Nat.from_u64(u64(next)))))
  }

  row[fewer]
}

// Returns the number of ways to deal things into piles of these sizes.
pub fn Binomials.deal(edit self, piles: [Int]) -> Nat {
  claim result.value() * factorials(piles) == factorial(piles.sum())

  var ways = Nat.from_u64(1), left = piles.sum()
  for at, pile in piles {
    invariant left == piles[at..].sum()
    invariant ways.value() * factorials(piles[..at]) * factorial(left) == factorial(piles.sum())

    ways = ways.mul(@choose(left, pile).value)
    proof choose_by_factorials(left, pile)
    proof factorials_of_joined(piles[..at], [pile])
    prove piles[..at + 1] == piles[..at] + [pile]
    prove factorials([pile]) == factorial(pile)
    left -= pile
  }

  ways
}

test "binomials and multinomials" {
  var binomials = Binomials.new()
  expect "{binomials.choose(100, 50).value}" == "100891344545564193334812497256"
  expect "{binomials.choose(100, 98).value}" == "4950"
  expect "{binomials.choose(0, 0).value}" == "1"
  expect "{binomials.deal([1, 4, 0, 4, 2])}" == "34650"
}
