// Finds every spread that some groups can have, and the weight of the tables that have each.
//
// The ranks are those of the analyst's whole table, even if these are only some of her groups. So
// the spread of a table is the sum of the spreads of its parts.
import /src/proofs/combinatorics { empty_line }
import ./dealer { Dealer, Dealt }
import ./proofs/listing { Lister, by_first_count, first_rows, with_count }
import ./proofs/scored { Band, Scored, alike_in_any_set, are_alike, weight_in }
import ./ranking { Ranking }
import ./shares { counts_within, left_by, shares_of }
import ./tiers { ScoreTier, TierMerger, are_tiers_of, have_weight, scores_of }

part proofs/spreads

pub type Spreads {
  ranking: Ranking,
  dealer: Dealer,
  wants_examples: Bool,
  known: Map<Part, Frozen<List<ScoreTier>>> = Map(),
}
  claim every part, tiers in @known {
    are_tiers_of(tiers.value, lister_of(@ranking, @dealer.dealt).tables(part.rows, part.columns))
  }

pub spec fn lister_of(ranking: Ranking, dealt: Dealt) -> Lister {
  Lister { scoring: ranking.scoring(), dealt }
}

pub spec fn Spreads.lister(self) -> Lister { lister_of(@ranking, @dealer.dealt) }

pub spec fn are_totals(rows: [Int], columns: [Int]) -> Bool {
  rows.all(total => total >= 0) and columns.all(total => total >= 0) and rows.sum() == columns.sum()
}

// The sizes of some groups, and how often they gave each answer between them.
data Part { rows: List<Int>, columns: List<Int> }

pub fn Spreads.new(ranking: Ranking, dealt: Dealt, wants_examples: Bool) -> Spreads {
  claim result.lister() == lister_of(ranking, dealt)

  Spreads { ranking, dealer: Dealer(dealt), wants_examples }
}

// Returns a tier for each spread of the tables with these totals, in no order.
pub fn Spreads.tiers(edit self, rows: [Int], columns: [Int]) -> List<ScoreTier> {
  spec lister = old @lister()
  proved require are_totals(rows, columns)
  claim are_tiers_of(result, lister.tables(rows, columns)) and @lister() == lister

  proof no_rows(lister, rows, columns)
  if rows.is_empty() { return [ScoreTier.empty(@wants_examples)] }
  if rows is [first, second] { return @of_two(first, second, columns) }

  (firsts, later) = (shares_of(columns, rows[0]), rows[1..])
  var merger = TierMerger()
  for at, row in firsts {
    invariant @lister() == lister and have_weight(merger.tiers)
    invariant every band: Band {
      weight_in(scores_of(merger.tiers), band)
        == firsts[..at].sum(done => lister.with_row(done, later, columns, band))
    }

    ways = @dealer.of_share(row, columns).times(@dealer.of_row(row))
    rest = @remembered(Part { rows: later, columns: left_by(row, columns) })
    merger.add_after(:row(row), @ranking.of_group(row), ways, rest.value)
  }

  prove every band: Band {
    weight_in(lister.tables(rows, columns), band)
      == firsts.sum(row => lister.with_row(row, later, columns, band))
  } by {
    lister.by_first_row(rows, columns, band)
  }

  merger.finish()
}

// Many ways to fill the first rows leave the same part to fill.
fn Spreads.remembered(edit self, take part: Part) -> Frozen<List<ScoreTier>> {
  spec lister = old @lister()
  proved require are_totals(part.rows, part.columns)
  claim are_tiers_of(result.value, lister.tables(old part.rows, old part.columns))
    and @lister() == lister

  if @known.get(part) is some(tiers) { return tiers }
  tiers = Frozen.of(@tiers(part.rows, part.columns))
  @known[part] = tiers
  tiers
}

// The first group's rank sum decides the second's, so their rows needn't be listed.
fn Spreads.of_two(edit self, first: Int, second: Int, columns: [Int]) -> List<ScoreTier> {
  spec lister = old @lister()
  proved require are_totals([first, second], columns)
  claim are_tiers_of(result, lister.tables([first, second], columns)) and @lister() == lister

  both = @ranking.rank_sum(columns)
  (by_first, by_second) = (@ranking.multiplier(first), @ranking.multiplier(second))
  var merger = TierMerger()
  sums = @rank_sums(first, second, columns)
  for at, tier in sums {
    invariant have_weight(merger.tiers)
    invariant every band: Band {
      weight_in(scores_of(merger.tiers), band)
        == spreading_into(band, scores_of(sums[..at]), lister, first, second, columns)
    }

    (own, other) = (tier.score, both.minus(tier.score))
    spread = own.times(own).times(by_first).plus(other.times(other).times(by_second))
    prove spread.value() == lister.spread_of_two(own.value(), first, second, columns) by {
      unfold lister.scoring.of_group(own.value(), first)
      unfold lister.scoring.of_group(other.value(), second)
    }

    merger.add(spread, tier.weight, tier.tables, () => tier.example)
  }

  proof rank_sums_give_spreads(scores_of(sums), lister, first, second, columns)

  merger.finish()
}

// Returns a tier for each rank sum of the first of two groups. It adds a column at a time, from the
// last, and keeps tiers for each number of answers that the first group has so far.
fn Spreads.rank_sums(edit self, first: Int, second: Int, columns: [Int]) -> List<ScoreTier> {
  spec dealt = old @dealer.dealt
  spec ranks = old @lister().scoring.ranks
  proved require are_totals([first, second], columns), ranks.size == columns.size
  claim are_tiers_of(result, first_rows(dealt, first, columns, ranks))
    and @lister() == old @lister()

  proof no_columns(dealt)
  var by_size = Map<Int, List<ScoreTier>>(), placed = 0
  by_size[0] = [ScoreTier.empty(@wants_examples)]
  for answer, total in reverse columns {
    invariant @lister() == old @lister() and placed == columns[answer..].sum()
    invariant are_rank_sums(by_size, dealt, columns[answer..], ranks[answer..])

    spec from = LastColumns { totals: columns[answer..], ranks: ranks[answer..] }
    if total == 0 {
      proof empty_column_changes_nothing(by_size, dealt, from)
      continue
    }

    placed += total
    var wider = Map<Int, List<ScoreTier>>()
    for size in max(placed - second, 0)..=min(first, placed) {
      invariant @lister() == old @lister() and are_rank_sums(wider, dealt, from.totals, from.ranks)

      wider[size] = @with_column(by_size, answer, total, size, placed - size, proof_only(from))
    }

    by_size = wider
  }

  by_size.swap_remove(first) else panic("the first group gets all its answers")
}

// Adds a column with this total to the tables in `by_size`, to bring the groups to these sizes.
fn Spreads.with_column(
  edit self,
  by_size: Map<Int, List<ScoreTier>>,
  answer: Size,
  total: Int,
  first: Int,
  second: Int,
  from: ProofOnly<LastColumns>,
) -> List<ScoreTier> {
  spec dealt = old @dealer.dealt
  proved require from.totals.first() == total, from.totals.sum() == first + second
  proved require from.ranks.size > 0, @lister().scoring.ranks.get(answer) == from.ranks[0]
  proved require are_rank_sums(by_size, dealt, from.totals[1..], from.ranks[1..])
  claim are_tiers_of(result, first_rows(dealt, first, from.totals, from.ranks))
    and @lister() == old @lister()

  var merger = TierMerger()
  counts = counts_within(total, first, second)
  for at, count in counts {
    invariant @lister() == old @lister() and have_weight(merger.tiers)
    invariant every band: Band {
      weight_in(scores_of(merger.tiers), band) == counts[..at].sum(
        done => with_count(dealt, done, first, second, from.totals, from.ranks, band)
      )
    }

    sum = @ranking.ranks[answer].times(:small(u64(count)))
    ways = @dealer.of_column(count, total - count, first, second)
    merger.add_after(:cell(answer, count), sum, ways, by_size[first - count])
  }

  prove every band: Band {
    weight_in(first_rows(dealt, first, from.totals, from.ranks), band)
      == counts.sum(count => with_count(dealt, count, first, second, from.totals, from.ranks, band))
  } by {
    by_first_count(dealt, first, second, from.totals, from.ranks, band)
  }

  merger.finish()
}
