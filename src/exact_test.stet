// Fisher's exact test, as Freeman and Halton extended it to tables of any shape.
import big { Nat }
import ./arrangement { Arrangement }
import ./counts { Counts }
import ./network { Network }
import ./probability { Probability }
import ./verdict { Finding }
import ./weighing

pub type ExactTest {
  counts: Counts,
  arrangement: Arrangement,
  network: Network,
  observed_weight: Nat,
}

// A possible p-value, the number of tables that have it, and one of them.
pub data Outcome { p: Probability, tables: Nat, example: Counts, is_observed: Bool }

pub fn ExactTest.new(counts: Counts) -> ExactTest {
  require counts.total() > 0

  arrangement = Arrangement(counts)
  network = Network(arrangement.totals())
  observed_weight = arrangement.weight_of(counts)
  ExactTest { counts, arrangement, network, observed_weight }
}

// Returns how many tables have the same totals.
pub fn ExactTest.tables(self) -> Nat { @network.all().tables }

pub fn ExactTest.p_value(self) -> Probability { weighing.p_value(@network, @observed_weight) }

// The least likely table has the smallest p-value, since its tail is part of every other tail.
pub fn ExactTest.finding(self) -> Finding {
  Finding { p: @p_value(), smallest: weighing.p_value(@network, @network.all().lightest) }
}

// Returns one of the tables that have the smallest p-value.
pub fn ExactTest.most_extreme(self) -> Counts {
  @outcomes_up_to(@network.all().lightest)[0].example
}

// Returns every p-value that these totals allow, smallest first.
pub fn ExactTest.outcomes(self) -> List<Outcome> { @outcomes_up_to(@network.all().heaviest) }

fn ExactTest.outcomes_up_to(self, heaviest: Nat) -> List<Outcome> {
  weighing.results_up_to(@network, heaviest).map(tier => Outcome {
    p: tier.p,
    tables: tier.tables,
    example: @arrangement.table_of(tier.path, @counts),
    is_observed: tier.weight == @observed_weight,
  })
}
