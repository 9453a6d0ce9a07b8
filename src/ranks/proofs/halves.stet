// The lemmas behind `Halves.weigh`.
part of halves

// The tables whose upper rows have one of these shares.
spec data Done {
  lister: Lister,
  upper: List<Int>,
  lower: List<Int>,
  columns: List<Int>,
  shares: List<List<Int>>,
}

spec fn Halves.done(self, shares: [List<Int>]) -> Done {
  Done { lister: @lister(), upper: @upper, lower: @lower, columns: @columns, shares }
}

spec fn Done.weight_in(self, band: Band) -> Int {
  opaque

  @shares.sum(share => @lister.with_share(share, @upper, @lower, @columns, band))
}

spec fn Weighed.covers(self, done: Done, observed: Int) -> Bool {
  @tail.value() == done.weight_in(Band.from(observed))
    and @whole.value() == done.weight_in(Band.from(0))
    and @widest.weight.value() == done.weight_in(Band.from(@widest.spread.value()))
    and (@whole.value() == 0 or @widest.weight.value() > 0)
    and (@widest.spread.value() == 0 or @widest.weight.value() > 0)
    and every band: Band {
      band.low <= @widest.spread.value() or done.weight_in(band) == 0
    }
}

spec data Progress { before: Done, after: Done }

spec fn Progress.adds(self, ways: Int, upper: [ScoreTier], lower: [ScoreTier]) -> Bool {
  every band: Band {
    @after.weight_in(band)
      == @before.weight_in(band) + ways * joined(scores_of(lower), scores_of(upper), band)
  }
}

proof fn Halves.one_more_share(
  self,
  shares: [List<Int>],
  at: Int,
  upper: [ScoreTier],
  lower: [ScoreTier],
) {
  require 0 <= at < shares.size

  spec tops = @lister().tables(@upper, shares[at])
  spec bottoms = @lister().tables(@lower, minus(@columns, shares[at]))

  require are_tiers_of(upper, tops), are_tiers_of(lower, bottoms)

  spec step = Progress { before: @done(shares[..at]), after: @done(shares[..at + 1]) }
  spec ways = @dealt.of_share(shares[at], @columns)
  claim step.adds(ways, upper, lower)

  prove every band: Band {
    step.after.weight_in(band)
      == step.before.weight_in(band) + ways * joined(scores_of(lower), scores_of(upper), band)
  } by {
    alike_join_alike(scores_of(lower), scores_of(upper), tops, band)
    alike_join_alike(tops, scores_of(lower), bottoms, band)
    scored.joined_commutes(tops, bottoms, band)
    unfold step.before.weight_in(band)
    unfold step.after.weight_in(band)
  }
}

proof fn Halves.all_shares_are_done(self, shares: [List<Int>]) {
  require is_permutation(shares, splits_of(@columns, @upper.sum()))
  claim every band: Band { @done(shares).weight_in(band) == weight_in(@listed(), band) } by {
    @lister().by_shares(@upper, @lower, @columns, band)
  }
}

proof fn all_are_joined(items: [Scored], others: [Scored]) {
  require items.all(item => item.score >= 0), others.all(other => other.score >= 0)

  spec total = others.sum(other => other.weight)
  claim joined(items, others, Band.from(0)) == total * items.sum(item => item.weight)

  sum_scaled(
    items,
    total,
    item => item.weight,
    item => item.weight * weight_in(others, Band.from(0).less(item.score)),
  )
}

proof fn highest_are_widest(
  items: [Scored],
  summary: Summary,
  others: [Scored],
  other_summary: Summary,
) {
  require summary.is_of(items), other_summary.is_of(others)
  require items.all(item => item.weight > 0), others.all(other => other.weight > 0)

  spec widest = summary.highest.value() + other_summary.highest.value()
  claim joined(items, others, Band.from(widest)) > 0
  claim every band: Band {
    if band.low > widest { joined(items, others, band) == 0 }
  } by {
    prove every item in items { weight_in(others, band.less(item.score)) == 0 }
  }
}
