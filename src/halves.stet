// Weighs every table by its spread, as an upper and a lower half that meet in the middle.
//
// Once it's known how often the upper groups gave each answer, which is their *share*, any upper
// half goes with any lower one. So the halves' tiers are enough, and there are far fewer of those.
import ./dealer { Dealer, Dealt }
import ./ranking { Ranking }
import ./shares { left_by, shares_of }
import ./spreads { Spreads }
import ./tails { Tails }
import ./tally { Tally }
import ./tiers { Summary, Tier, highest_first }

// The totals of a table. It's quickest with its smallest rows first.
pub data Halves {
  upper: List<Int>,
  lower: List<Int>,
  columns: List<Int>,
  ranking: Ranking,
  dealt: Dealt,
}

pub data Weighed {
  tail: Tally = :small(0),   // The weight of the tables whose spread is at least the observed one.
  whole: Tally = :small(0),  // The weight of all tables.
  tables: Tally = :small(0),
  widest: Widest = Widest {},
}

// The largest spread, the weight of the tables that have it, and the share of one of them.
pub data Widest { spread: Tally = :small(0), weight: Tally = :small(0), share: List<Int> = [] }

// The upper half has at most half of the answers. It leaves at least two rows, which are quicker
// to weigh together than apart.
pub fn Halves.new(rows: [Int], columns: [Int], ranking: Ranking) -> Halves {
  var cut: Size = 0
  while cut + 2 < rows.size and rows[..cut + 1].sum() <= rows[cut + 1..].sum() { cut += 1 }
  dealt = Dealt.for_totals(rows, columns)
  Halves { upper: rows[..cut], lower: rows[cut..], columns, ranking, dealt }
}

pub fn Halves.weigh(self, observed: Tally) -> Weighed {
  var spreads = Spreads(@ranking, @dealt, wants_examples: false), dealer = Dealer(@dealt)
  var weighed = Weighed {}
  for share in shares_of(@columns, @upper.sum()) {
    upper = Tails(spreads.tiers(@upper, share))
    lower = spreads.tiers(@lower, left_by(share, @columns))
    weighed.include(share, dealer.of_share(share, @columns), upper, lower, observed)
  }

  if weighed.whole != dealer.of_all(@upper + @lower, @columns) {
    panic("the tables' probabilities add up to 1")
  }

  weighed
}

// Adds the tables that have one share, each of which weighs `ways` times what its halves do.
fn Weighed.include(
  edit self,
  share: [Int],
  ways: Tally,
  upper: Tails,
  lower: [Tier],
  observed: Tally,
) {
  (above, below) = (Summary(upper.tiers), Summary(lower))
  @tail.add(ways.times(upper.joined_with(lower, observed)))
  @whole.add(ways.times(above.weight.times(below.weight)))
  @tables.add(above.tables.times(below.tables))

  spread = above.highest.plus(below.highest)
  if spread.is_below(@widest.spread) { return }
  weight = ways.times(upper.joined_with(lower, spread))
  if @widest.spread.is_below(spread) {
    @widest = Widest { spread, weight, share }
  } else {
    @widest.weight.add(weight)
  }
}

// Returns a table with the largest spread that this share allows.
pub fn Halves.widest_table(self, share: [Int]) -> List<List<Int>> {
  @widest_part(@upper, share) + @widest_part(@lower, left_by(share, @columns))
}

fn Halves.widest_part(self, rows: [Int], columns: [Int]) -> List<List<Int>> {
  @tiers_with_examples(rows, columns)[0].table(rows.size, columns)
}

// Returns a tier for each spread of the whole table, widest first. It's much slower than `weigh`.
pub fn Halves.all_tiers(self) -> List<Tier> { @tiers_with_examples(@upper + @lower, @columns) }

fn Halves.tiers_with_examples(self, rows: [Int], columns: [Int]) -> List<Tier> {
  var spreads = Spreads(@ranking, @dealt, wants_examples: true)
  highest_first(spreads.tiers(rows, columns))
}
