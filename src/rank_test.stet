// The exact Kruskal-Wallis test, of a table whose answers go from lowest to highest.
import big { Nat }
import ./counts { Counts }
import ./exact_test { ExactTest }
import ./halves { Halves, Weighed }
import ./probability { Probability }
import ./ranking { Ranking }
import ./tally { Tally }
import ./verdict { Finding }

pub type RankTest { pub readonly counts: Counts, weighed: Weighed }

pub fn RankTest.new(counts: Counts) -> RankTest {
  require counts.total() > 0

  sizes = counts.group_totals()
  order =
    List.filled_by(sizes.size, at => Size(at)).sorted_by(at => (sizes[at], counts.groups[at][..]))
  ranking = Ranking(counts)
  halves = Halves(order.map(at => sizes[at]), counts.answer_totals(), ranking)
  RankTest { counts, weighed: halves.weigh(ranking.spread(counts.cells)) }
}

// Returns how many tables have the same totals. Fisher's network counts them without weighing any.
pub fn RankTest.tables(self) -> Nat {
  tables = ExactTest(@counts).tables()
  if tables != @weighed.tables.to_nat() { panic("every table is weighed once") }
  tables
}

pub fn RankTest.p_value(self) -> Probability { @probability_of(@weighed.tail) }

pub fn RankTest.finding(self) -> Finding {
  Finding { p: @p_value(), smallest: @probability_of(@weighed.widest.weight) }
}

fn RankTest.probability_of(self, weight: Tally) -> Probability {
  Probability { part: weight.to_nat(), whole: @weighed.whole.to_nat() }
}
