// Counts the ways to give a group whole answers, with none of them split.
import big { Nat }
import /src/common/tally { Tally }

// A number of answers, which can be larger than any Size.
pub type Count = Int where it >= 0

// How many subsets of some counts have each sum, up to `most`.
pub type Subsets {
  pub readonly by_sum: Map<Int, Tally>,
  pub readonly most: Count,
  pub readonly counts: ProofOnly<List<Int>>,
}
  claim every sum, _ in @by_sum { 0 <= sum <= @most }
  claim @counts.all(count => count >= 0)
  claim every sum: Int {
    if sum <= @most { number_at(@by_sum, sum) == subsets_making(@counts, sum) }
  }

pub spec fn subsets_making(counts: [Int], sum: Int) -> Int {
  claim result >= 0
  claim if sum < 0 and counts.all(count => count >= 0) { result == 0 }

  if counts.is_empty() { return Int(sum == 0) }
  subsets_making(counts[1..], sum) + subsets_making(counts[1..], sum - counts[0])
}

pub spec fn number_at(by_sum: Map<Int, Tally>, sum: Int) -> Int {
  if by_sum.get(sum) is some(subsets) { subsets.value() } else { 0 }
}

pub fn Subsets.of(counts: [Int], most: Count) -> Subsets {
  claim result.counts == counts and result.most == most

  var subsets = Subsets {
    by_sum: Map.of_pairs([(0, Tally.small(1))]),
    most,
    counts: proof_only([]),
  }

  for count in counts { subsets = subsets.and_also(count) }

  subsets
}

pub fn Subsets.and_also(self, count: Count) -> Subsets {
  claim result.counts == @counts + [count] and result.most == @most

  var by_sum = copy @by_sum
  for sum, subsets in @by_sum {
    invariant every key, _ in by_sum { 0 <= key <= @most }
    invariant every key: Int {
      if key <= @most {
        number_at(by_sum, key)
          == number_at(@by_sum, key)
            + if _rest.has(key - count) { 0 } else { number_at(@by_sum, key - count) }
      }
    }

    if sum + count <= @most { by_sum.get_or_insert(sum + count, :small(0)).add(subsets) }
  }

  prove every key: Int {
    if key <= @most {
      number_at(by_sum, key) == subsets_making(@counts + [count], key)
    }
  } by {
    one_more_count(@counts, count, key)
  }

  Subsets { by_sum, most: @most, counts: proof_only(@counts + [count]) }
}

pub fn Subsets.making(self, sum: Int) -> Nat {
  claim if sum <= @most { result.value() == subsets_making(@counts, sum) }

  if @by_sum.get(sum) is some(subsets) { subsets.to_nat() } else { Nat.zero() }
}

proof fn one_more_count(counts: [Int], count: Int, sum: Int) {
  decreases counts.size
  claim subsets_making(counts + [count], sum)
    == subsets_making(counts, sum) + subsets_making(counts, sum - count)

  if counts.size > 0 {
    one_more_count(counts[1..], count, sum)
    one_more_count(counts[1..], count, sum - counts[0])
  }
}
