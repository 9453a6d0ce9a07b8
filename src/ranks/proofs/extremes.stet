// Why no split of a share between two groups has a smaller p-value than its extremes have, in the
// test of ranks. None of this is built.
import /src/common/probability { Probability }
import /src/proofs/combinatorics { choose }
import /src/proofs/scoring { Scoring, rank_sum, rank_sum_by_first, ranks_after }
import /src/proofs/splits {
  is_floor, is_split, lists_every_split_once, splits_of, weight_of, weights_add_up,
  weights_are_likelihoods, weights_of,
}
import /src/proofs/summing { rank_sum_of_rest, split_is_within }
import /src/proofs/tables {
  has_totals, is_at_most_p_value, likelihoods, minus, tables_with, tail, tail_is_scaled,
}
import ./listing { Lister, first_rows }
import ./rank_symmetry { weights_give_tail }
import ./scored { Band, weight_in }

part extremes_lemmas

pub spec data Parts { higher: Int, lower: Int }

pub spec fn Parts.ties(self) -> Int { @higher * @lower }
pub spec fn Parts.weight(self) -> Int { choose(@higher + @lower, @higher) }

// The two parts of the answer that's cut by taking the highest `size` answers of a share.
pub spec fn cut_of(share: [Int], size: Int) -> Parts {
  decreases share.size

  if share.is_empty() { return Parts { higher: 0, lower: 0 } }
  room = size - share[1..].sum()
  if 0 < room < share[0] {
    Parts { higher: room, lower: share[0] - room }
  } else {
    cut_of(share[1..], size)
  }
}

// The weight of the wider extreme, or of both if they tie and aren't the same table.
pub spec fn widest_weight(one: Parts, other: Parts, first: Int, second: Int) -> Int {
  if one == Parts { higher: first, lower: second } or one.ties() < other.ties() {
    return one.weight()
  }

  if other.ties() < one.ties() { other.weight() } else { one.weight() + other.weight() }
}

pub proof fn extremes_give_floor(floor: Probability, share: [Int], first: Int, second: Int) {
  require is_shared(share, first, second)

  spec weight = widest_weight(cut_of(share, first), cut_of(share, second), first, second)

  require floor.part.value() * choose(first + second, first) <= floor.whole.value() * weight

  claim is_floor(:kruskal_wallis, floor, [first, second], share)

  unit = combinatorics.factorials([first, second])
  weights_are_likelihoods(share, first, second)
  weights_add_up(share, first)
  tail_is_scaled(weights_of(share, first), unit, 0)
  whole = likelihoods([first, second], share).sum()
  prove whole == unit * choose(first + second, first)
  prove every table in tables_with([first, second], share) {
    is_at_most_p_value(:kruskal_wallis, floor, table, [first, second], share)
  } by {
    tail_by_leads(table, share, first, second)
    widest_are_in_tail(table[0], share, first, second)
  }
}

pub spec fn is_shared(share: [Int], first: Int, second: Int) -> Bool {
  first > 0 and second > 0 and share.all(count => count >= 0) and share.sum() == first + second
}
