// Finds every spread that some groups can have, and the weight of the tables that have each.
//
// The ranks are those of the analyst's whole table, even if these are only some of her groups. So
// the spread of a table is the sum of the spreads of its parts.
import ./dealer { Dealer, Dealt }
import ./ranking { Ranking }
import ./tiers { Merger, Tier }

pub type Spreads {
  ranking: Ranking,
  dealer: Dealer,
  wants_examples: Bool,
  known: Map<Part, Frozen<List<Tier>>> = Map(),
}

// The sizes of some groups, and how often they gave each answer between them.
data Part { rows: List<Int>, columns: List<Int> }

pub fn Spreads.new(ranking: Ranking, dealt: Dealt, wants_examples: Bool) -> Spreads {
  Spreads { ranking, dealer: Dealer(dealt), wants_examples }
}

// Returns a tier for each spread of the tables with these totals, in no order.
pub fn Spreads.tiers(edit self, rows: [Int], columns: [Int]) -> List<Tier> {
  if rows.is_empty() { return [Tier.empty(@wants_examples)] }
  if rows is [first, second] { return @of_two(first, second, columns) }

  multiplier = @ranking.multiplier(rows[0])
  var merger = Merger()
  for row in shares_of(columns, rows[0]) {
    sum = @ranking.rank_sum(row)
    ways = @dealer.of_share(row, columns).times(@dealer.of_row(row))
    rest = @remembered(Part { rows: rows[1..], columns: left_by(row, columns) })
    merger.add_after(:row(row), sum.times(sum).times(multiplier), ways, rest.value)
  }

  merger.finish()
}

// Many ways to fill the first rows leave the same part to fill.
fn Spreads.remembered(edit self, take part: Part) -> Frozen<List<Tier>> {
  if @known.get(part) is some(tiers) { return tiers }
  tiers = Frozen.of(@tiers(part.rows, part.columns))
  @known[part] = tiers
  tiers
}

// The first group's rank sum decides the second's, so their rows needn't be listed.
fn Spreads.of_two(edit self, first: Int, second: Int, columns: [Int]) -> List<Tier> {
  both = @ranking.rank_sum(columns)
  (by_first, by_second) = (@ranking.multiplier(first), @ranking.multiplier(second))
  var merger = Merger()
  for tier in @rank_sums(first, second, columns) {
    (own, other) = (tier.score, both.minus(tier.score))
    spread = own.times(own).times(by_first).plus(other.times(other).times(by_second))
    merger.add(spread, tier.weight, tier.tables, () => tier.example)
  }

  merger.finish()
}

// Returns a tier for each rank sum of the first of two groups. It adds a column at a time, from the
// last, and keeps tiers for each number of answers that the first group has so far.
fn Spreads.rank_sums(edit self, first: Int, second: Int, columns: [Int]) -> List<Tier> {
  var by_size = Map<Int, List<Tier>>(), placed = 0
  by_size[0] = [Tier.empty(@wants_examples)]
  for answer, total in reverse columns {
    if total == 0 { continue }
    placed += total
    var wider = Map<Int, List<Tier>>()
    for size in max(placed - second, 0)..=min(first, placed) {
      wider[size] = @with_column(by_size, answer, total, size, placed - size)
    }

    by_size = wider
  }

  by_size.swap_remove(first) else panic("the first group gets all its answers")
}

// Adds a column with this total to the tables in `by_size`, to bring the groups to these sizes.
fn Spreads.with_column(
  edit self,
  by_size: Map<Int, List<Tier>>,
  answer: Size,
  total: Int,
  first: Int,
  second: Int,
) -> List<Tier> {
  var merger = Merger()
  for count in max(total - second, 0)..=min(total, first) {
    sum = @ranking.ranks[answer].times(:small(u64(count)))
    ways = @dealer.of_column(count, total - count, first, second)
    merger.add_after(:cell(answer, count), sum, ways, by_size[first - count])
  }

  merger.finish()
}

// Lists the ways to take `size` answers from columns with these totals.
pub fn shares_of(columns: [Int], size: Int) -> List<List<Int>> {
  var shares = List<List<Int>>(), start = List<Int>()
  add_shares(edit shares, edit start, columns, size, columns.sum() - size)
  shares
}

// Adds each way to go on from `start` that takes `size` of these columns' answers and leaves
// `left`.
fn add_shares(
  edit shares: List<List<Int>>,
  edit start: List<Int>,
  columns: [Int],
  size: Int,
  left: Int,
) {
  if columns.is_empty() { return shares.push(start) }
  total = columns[0]
  for count in max(total - left, 0)..=min(total, size) {
    start.push(count)
    add_shares(edit shares, edit start, columns[1..], size - count, left - (total - count))
    _ = start.pop()
  }
}

// Returns what the columns have left once a share is taken.
pub fn left_by(share: [Int], columns: [Int]) -> List<Int> {
  List.filled_by(columns.size, at => columns[at] - share[at])
}
