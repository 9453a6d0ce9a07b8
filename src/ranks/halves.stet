// Weighs every table by its spread, as an upper and a lower half that meet in the middle.
//
// Once it's known how often the upper groups gave each answer, which is their *share*, any upper
// half goes with any lower one. So the halves' tiers are enough, and there are far fewer of those.
import /src/common/probability { Probability }
import /src/common/tally { Tally }
import /src/proofs/splits { splits_of }
import /src/proofs/tables { minus }
import ./dealer { Dealer, Dealt }
import ./proofs/listing { Lister }
import ./proofs/scored { Band, Scored, alike_join_alike, joined, weight_in }
import ./ranking { Ranking }
import ./shares { left_by, shares_of }
import ./spreads { Spreads, are_totals, lister_of }
import ./tails { Tails }
import ./tiers { ScoreTier, Summary, are_tiers_of, have_weight, highest_first, scores_of }

part proofs/halves

// The totals of a table. It's quickest with its smallest rows first.
pub type Halves {
  upper: List<Int>,
  lower: List<Int>,
  pub readonly columns: List<Int>,
  pub readonly ranking: Ranking,
  dealt: Dealt,
}
  claim are_totals(@upper + @lower, @columns)

pub spec fn Halves.lister(self) -> Lister { lister_of(@ranking, @dealt) }
pub spec fn Halves.listed(self) -> [Scored] { @lister().tables(@upper + @lower, @columns) }

pub data Weighed {
  tail: Tally = :small(0),   // The weight of the tables whose spread is at least the observed one.
  whole: Tally = :small(0),  // The weight of all tables.
  tables: Tally = :small(0),
  widest: Widest = Widest {},
}

// The largest spread, the weight of the tables that have it, and the share of one of them.
pub data Widest { spread: Tally = :small(0), weight: Tally = :small(0), share: List<Int> = [] }

pub fn Weighed.probability_of(self, weight: Tally) -> Probability {
  Probability { part: weight.to_nat(), whole: @whole.to_nat() }
}

pub spec fn Weighed.is_of(self, tables: [Scored], observed: Int) -> Bool {
  @tail.value() == weight_in(tables, Band.from(observed))
    and @whole.value() == weight_in(tables, Band.from(0))
    and @widest.weight.value() == weight_in(tables, Band.from(@widest.spread.value()))
    and weight_in(tables, Band.from(@widest.spread.value() + 1)) == 0
    and (@whole.value() == 0 or @widest.weight.value() > 0)
}

// The upper half has at most half of the answers. It leaves at least two rows, which are quicker
// to weigh together than apart.
pub fn Halves.new(rows: [Int], columns: [Int], ranking: Ranking) -> Halves {
  proved require are_totals(rows, columns)
  claim result.listed() == result.lister().tables(rows, columns) and result.ranking == ranking

  var cut: Size = 0
  while cut + 2 < rows.size and rows[..cut + 1].sum() <= rows[cut + 1..].sum() { cut += 1 }
  dealt = Dealt.for_totals(rows, columns)
  Halves { upper: rows[..cut], lower: rows[cut..], columns, ranking, dealt }
}

pub fn Halves.weigh(self, observed: Tally) -> Weighed {
  claim result.is_of(@listed(), observed.value())

  var spreads = Spreads(@ranking, @dealt, wants_examples: false), dealer = Dealer(@dealt)
  var weighed = Weighed {}
  shares = shares_of(@columns, @upper.sum())
  for at, share in shares {
    invariant weighed.covers(@done(shares[..at]), observed.value())

    upper = Tails(spreads.tiers(@upper, share))
    lower = spreads.tiers(@lower, left_by(share, @columns))
    ways = dealer.of_share(share, @columns)
    spec step = Progress { before: @done(shares[..at]), after: @done(shares[..at + 1]) }
    proof @one_more_share(shares, at, upper.tiers, lower)
    weighed.include(share, ways, upper, lower, observed, proof_only(step))
  }

  proof @all_shares_are_done(shares)
  if weighed.whole != dealer.of_all(@upper + @lower, @columns) {
    panic("the tables' probabilities add up to 1")
  }

  weighed
}

// Adds the tables that have one share, each of which weighs `ways` times what its halves do.
fn Weighed.include(
  edit self,
  share: [Int],
  ways: Tally,
  upper: Tails,
  lower: [ScoreTier],
  observed: Tally,
  step: ProofOnly<Progress>,
) {
  proved require have_weight(upper.tiers), have_weight(lower), ways.value() > 0
  proved require @covers(step.before, observed.value()), step.adds(ways.value(), upper.tiers, lower)
  claim @covers(step.after, observed.value())

  (above, below) = (Summary(upper.tiers), Summary(lower))
  proof all_are_joined(scores_of(lower), scores_of(upper.tiers))
  proof highest_are_widest(scores_of(lower), below, scores_of(upper.tiers), above)
  @tail.add(ways.times(upper.joined_with(lower, observed)))
  @whole.add(ways.times(above.weight.times(below.weight)))
  @tables.add(above.tables.times(below.tables))

  spread = above.highest.plus(below.highest)
  if spread.is_below(@widest.spread) { return }
  weight = ways.times(upper.joined_with(lower, spread))
  if @widest.spread.is_below(spread) {
    @widest = Widest { spread, weight, share }
  } else {
    @widest.weight.add(weight)
  }
}

// Returns a table with the largest spread that this share allows.
pub fn Halves.widest_table(self, share: [Int]) -> List<List<Int>> {
  @widest_part(@upper, share) + @widest_part(@lower, left_by(share, @columns))
}

fn Halves.widest_part(self, rows: [Int], columns: [Int]) -> List<List<Int>> {
  @tiers_with_examples(rows, columns)[0].table(rows.size, columns)
}

// Returns a tier for each spread of the whole table, widest first. It's much slower than `weigh`.
pub fn Halves.all_tiers(self) -> List<ScoreTier> { @tiers_with_examples(@upper + @lower, @columns) }

fn Halves.tiers_with_examples(self, rows: [Int], columns: [Int]) -> List<ScoreTier> {
  require (rows + columns).all(total => total >= 0), rows.sum() == columns.sum()

  var spreads = Spreads(@ranking, @dealt, wants_examples: true)
  highest_first(spreads.tiers(rows, columns))
}
