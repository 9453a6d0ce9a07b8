import big { Nat }
import ./probability { quotient }

// The rows of Pascal's triangle that have been asked for, each only as far as it was needed.
pub type Binomials { rows: Map<Int, List<Frozen<Nat>>> = Map() }

pub fn Binomials.new() -> Binomials { Binomials {} }

// Returns the number of ways to choose `chosen` things out of `all`.
pub fn Binomials.choose(edit self, all: Int, chosen: Int) -> Frozen<Nat> {
  require 0 <= chosen <= all

  fewer = min(chosen, all - chosen)
  edit row = @rows.get_or_insert_by(all, () => [Frozen.of(Nat.from_u64(1))])
  for next in row.size..=fewer {
    product = row[next - 1].mul(Nat.from_u64(u64(all - next + 1)))
    row.push(Frozen.of(quotient(product, Nat.from_u64(u64(next)))))
  }

  row[fewer]
}

// Returns the number of ways to deal things into piles of these sizes.
pub fn Binomials.deal(edit self, piles: [Int]) -> Nat {
  var ways = Nat.from_u64(1), left = piles.sum()
  for pile in piles {
    ways = ways.mul(@choose(left, pile).value)
    left -= pile
  }

  ways
}

test "binomials and multinomials" {
  var binomials = Binomials.new()
  expect "{binomials.choose(100, 50).value}" == "100891344545564193334812497256"
  expect "{binomials.choose(100, 98).value}" == "4950"
  expect "{binomials.choose(0, 0).value}" == "1"
  expect "{binomials.deal([1, 4, 0, 4, 2])}" == "34650"
}
