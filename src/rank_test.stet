// The exact Kruskal-Wallis test, of a table whose answers go from lowest to highest.
import big { Nat }
import ./counts { Counts }
import ./exact_test { Outcome, count_tables }
import ./halves { Halves, Weighed }
import ./probability { Probability }
import ./ranking { Ranking }
import ./tally { Tally }
import ./verdict { Finding }

pub type RankTest {
  pub readonly counts: Counts,
  order: List<Size>,  // The analyst's group for each row of the halves.
  halves: Halves,
  weighed: Weighed,
}

pub fn RankTest.new(counts: Counts) -> RankTest {
  require counts.total() > 0, counts.method == :kruskal_wallis

  // Going by sizes and names means that the order of the file's rows can't decide an example.
  sizes = counts.group_totals()
  order =
    List.filled_by(sizes.size, at => Size(at)).sorted_by(at => (sizes[at], counts.groups[at][..]))
  ranking = Ranking(counts)
  halves = Halves(order.map(at => sizes[at]), counts.answer_totals(), ranking)
  RankTest { counts, order, halves, weighed: halves.weigh(ranking.spread(counts.cells)) }
}

// Returns how many tables have the same totals.
pub fn RankTest.tables(self) -> Nat {
  tables = count_tables(@counts)
  if tables != @weighed.tables.to_nat() { panic("every table is weighed once") }
  tables
}

pub fn RankTest.p_value(self) -> Probability { @probability_of(@weighed.tail) }

pub fn RankTest.finding(self) -> Finding {
  Finding { p: @p_value(), smallest: @probability_of(@weighed.widest.weight) }
}

// Returns one of the tables that have the smallest p-value.
pub fn RankTest.most_extreme(self) -> Counts {
  @in_given_order(@halves.widest_table(@weighed.widest.share))
}

// Returns every p-value that these totals allow, smallest first.
pub fn RankTest.outcomes(self) -> List<Outcome> {
  observed = @halves.ranking.spread(@counts.cells)
  var outcomes = List<Outcome>(), tail = Tally.small(0)
  for tier in @halves.all_tiers() {
    tail.add(tier.weight)
    outcomes.push(Outcome {
      p: @probability_of(tail),
      tables: tier.tables.to_nat(),
      example: @in_given_order(tier.table(@order.size, @halves.columns)),
      is_observed: tier.score == observed,
    })
  }

  outcomes
}

fn RankTest.in_given_order(self, table: [List<Int>]) -> Counts {
  var cells = @counts.cells
  for at, group in @order { cells[group] = table[at] }
  Counts { ..@counts, cells }
}

fn RankTest.probability_of(self, weight: Tally) -> Probability {
  Probability { part: weight.to_nat(), whole: @weighed.whole.to_nat() }
}
