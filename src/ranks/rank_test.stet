// The exact Kruskal-Wallis test, of a table whose answers go from lowest to highest.
import big { Nat }
import /src/common/counts { Counts }
import /src/common/outcome { Example, Outcome }
import /src/common/probability { Probability }
import /src/common/tally { Tally }
import /src/common/verdict { Finding }
import /src/network/table_count { count_tables }
import /src/proofs/scoring { Scoring }
import /src/proofs/summing { every_table_is_possible, totals_are_counts }
import /src/proofs/tables {
  is_at_most_p_value, is_smallest_p_value, likelihoods, tables_with, tail_by_spread,
}
import ./halves { Halves, Weighed }
import ./proofs/listing { Lister }
import ./proofs/rank_symmetry { weights_give_tail }
import ./ranking { Ranking }

part proofs/rank_test

pub type RankTest {
  pub readonly counts: Counts,
  order: List<Size>,  // The analyst's group for each row of the halves.
  halves: Halves,
  weighed: Weighed,
  found: Finding,
}
  claim @counts.has_p_value(@found.p) and @counts.has_smallest_p_value(@found.smallest)

pub fn RankTest.new(counts: Counts) -> RankTest {
  require counts.total() > 0, counts.method == :kruskal_wallis
  claim result.counts == counts

  // Going by sizes and names means that the order of the file's rows can't decide an example.
  sizes = counts.group_totals()
  given = List.filled_by(sizes.size, at => Size(at))
  order = given.sorted_by(at => (sizes[at], counts.groups[at][..]))
  rows = sizes.sorted()
  ranking = Ranking(counts)
  proof totals_are_counts(counts.cells, counts.row_sums(), counts.column_sums())
  halves = Halves(rows, counts.answer_totals(), ranking)
  weighed = halves.weigh(ranking.spread(counts.cells))
  found = Finding {
    p: weighed.probability_of(weighed.tail),
    smallest: weighed.probability_of(weighed.widest.weight),
  }

  proof weights_give_finding(found, weighed, halves.lister(), rows, counts)
  RankTest { counts, order, halves, weighed, found }
}

// Returns how many tables have the same totals.
pub fn RankTest.tables(self) -> Nat {
  claim result.value() == tables_with(@counts.row_sums(), @counts.column_sums()).size

  tables = count_tables(@counts)
  if tables != @weighed.tables.to_nat() { panic("every table is weighed once") }
  tables
}

pub fn RankTest.p_value(self) -> Probability {
  claim @counts.has_p_value(result)

  @found.p
}

pub fn RankTest.finding(self) -> Finding {
  claim @counts.has_p_value(result.p) and @counts.has_smallest_p_value(result.smallest)

  @found
}

// Returns one of the tables that have the smallest p-value.
pub fn RankTest.most_extreme(self) -> Example {
  @in_given_order(@halves.widest_table(@weighed.widest.share))
}

// Returns every p-value that these totals allow, smallest first.
pub fn RankTest.outcomes(self) -> List<Outcome> {
  observed = @halves.ranking.spread(@counts.cells)
  var outcomes = List<Outcome>(), tail = Tally.small(0)
  for tier in @halves.all_tiers() {
    tail.add(tier.weight)
    outcomes.push(Outcome {
      p: @weighed.probability_of(tail),
      tables: tier.tables.to_nat(),
      example: @in_given_order(tier.table(@order.size, @halves.columns)),
      is_observed: tier.score == observed,
    })
  }

  outcomes
}

fn RankTest.in_given_order(self, table: [List<Int>]) -> Example {
  var cells = @counts.cells
  for at, group in @order { cells[group] = table[at] }
  Example { cells }
}
