// Lists of scores and weights, which is all that the proofs need to know of tables or of tiers.
// None of this is built.

pub spec data Scored { score: Int, weight: Int }

// One score, and perhaps all those above it too.
pub spec data Band { low: Int, is_tail: Bool }

pub spec fn Band.at(score: Int) -> Band { Band { low: score, is_tail: false } }
pub spec fn Band.from(score: Int) -> Band { Band { low: score, is_tail: true } }
pub spec fn Band.has(self, score: Int) -> Bool { score == @low or (@is_tail and score > @low) }
pub spec fn Band.less(self, score: Int) -> Band { Band { low: @low - score, is_tail: @is_tail } }

pub spec fn weight_in(items: [Scored], band: Band) -> Int {
  items.sum(item => if band.has(item.score) { item.weight } else { 0 })
}

// True if one list could stand in for the other, as it can if it only merges equal scores.
pub spec fn are_alike(items: [Scored], others: [Scored]) -> Bool {
  every band: Band { weight_in(items, band) == weight_in(others, band) }
}

// The weight in the band of every pair of an item and another, whose scores add and whose weights
// multiply.
pub spec fn joined(items: [Scored], others: [Scored], band: Band) -> Int {
  items.sum(item => item.weight * weight_in(others, band.less(item.score)))
}

pub proof fn joined_commutes(items: [Scored], others: [Scored], band: Band) {
  claim joined(items, others, band) == joined(others, items, band)

  prove every item in items {
    item.weight * weight_in(others, band.less(item.score))
      == others.sum(other => pair_in(item, other, band))
  } by {
    joined_to_one(item, others, band)
  }

  prove every other in others {
    other.weight * weight_in(items, band.less(other.score))
      == items.sum(item => pair_in(item, other, band))
  } by {
    joined_to_one(other, items, band)
  }

  sum_by_rows_or_columns(
    items,
    others,
    (item, other) => pair_in(item, other, band),
    item => item.weight * weight_in(others, band.less(item.score)),
    other => other.weight * weight_in(items, band.less(other.score)),
  )
}

spec fn pair_in(item: Scored, other: Scored, band: Band) -> Int {
  if band.has(item.score + other.score) { item.weight * other.weight } else { 0 }
}

proof fn joined_to_one(one: Scored, others: [Scored], band: Band) {
  decreases others.size

  spec weight = one.weight * weight_in(others, band.less(one.score))
  claim weight == others.sum(other => pair_in(one, other, band))
  claim weight == others.sum(other => pair_in(other, one, band))

  if others.size > 0 { joined_to_one(one, others[..others.size - 1], band) }
}

pub proof fn alike_join_alike(items: [Scored], others: [Scored], alike: [Scored], band: Band) {
  require are_alike(others, alike)
  claim joined(items, others, band) == joined(alike, items, band)

  joined_commutes(items, alike, band)
}

// Lists that are alike have the same weight in any set of scores, and not just in a band.
pub proof fn alike_in_any_set(items: [Scored], others: [Scored], is_in: fn(Int) -> Bool) {
  require are_alike(items, others)
  claim items.sum(item => if is_in(item.score) { item.weight } else { 0 })
    == others.sum(item => if is_in(item.score) { item.weight } else { 0 })

  scores = distinct((items + others).map(item => item.score)).filter(score => is_in(score))
  by_scores(items, scores, is_in)
  by_scores(others, scores, is_in)
}

spec fn distinct(scores: [Int]) -> [Int] {
  decreases scores.size
  claim every score in scores + result { result.count_of(score) == 1 }

  if scores.is_empty() { return [] }
  rest = distinct(scores[1..])
  if rest.has(scores[0]) { rest } else { [scores[0]] + rest }
}

proof fn by_scores(items: [Scored], scores: [Int], is_in: fn(Int) -> Bool) {
  require every item in items { scores.count_of(item.score) == Int(is_in(item.score)) }
  claim items.sum(item => if is_in(item.score) { item.weight } else { 0 })
    == scores.sum(score => weight_in(items, Band.at(score)))

  sum_by_rows_or_columns(
    items,
    scores,
    (item, score) => if Band.at(score).has(item.score) { item.weight } else { 0 },
    item => if is_in(item.score) { item.weight } else { 0 },
    score => weight_in(items, Band.at(score)),
  )
}
