// Fisher's exact test, as Freeman and Halton extended it to tables of any shape.
import big { Nat }
import /src/common/counts { Counts }
import /src/common/outcome { Example, Outcome }
import /src/common/probability { Probability }
import /src/common/verdict { Finding }
import /src/network/arrangement { Arrangement }
import /src/network/network { Network }
import /src/proofs/combinatorics { factorials }
import /src/proofs/tables {
  is_at_most_p_value, is_p_value, likelihood, likelihoods, scaled, tables_with, tail_is_scaled,
  tail_of,
}
import ./weighing

part proofs/fisher_test

pub type FisherTest {
  pub readonly counts: Counts,
  arrangement: Arrangement,
  network: Network,
  observed_weight: Nat,
}
  claim @counts.method == :fisher
  claim is_permutation(
    scaled(@network.all().weights.listed, factorials(@arrangement.column_totals())),
    likelihoods(@counts.row_sums(), @counts.column_sums()),
  )
  claim factorials(@arrangement.column_totals()) * @observed_weight.value()
    == likelihood(@counts.cells, @counts.row_sums(), @counts.column_sums())

pub fn FisherTest.new(counts: Counts) -> FisherTest {
  require counts.total() > 0, counts.method == :fisher
  claim result.counts == counts

  arrangement = Arrangement(counts)
  network = Network(arrangement.totals())
  observed_weight = arrangement.weight_of(counts)
  proof arrangement.keeps_likelihoods(counts)
  FisherTest { counts, arrangement, network, observed_weight }
}

// Returns how many tables have the same totals.
pub fn FisherTest.tables(self) -> Nat {
  claim result.value() == tables_with(@counts.row_sums(), @counts.column_sums()).size

  @network.all().tables
}

pub fn FisherTest.p_value(self) -> Probability {
  claim @counts.has_p_value(result)

  p = weighing.p_value(@network, @observed_weight)
  proof @gives_p_value(p, @observed_weight.value(), @counts.cells)
  p
}

// The least likely table has the smallest p-value, since its tail is part of every other tail.
pub fn FisherTest.finding(self) -> Finding {
  claim @counts.has_p_value(result.p) and @counts.has_smallest_p_value(result.smallest)

  smallest = weighing.p_value(@network, @network.all().lightest)
  proof @gives_smallest(smallest)
  Finding { p: @p_value(), smallest }
}

// Returns one of the tables that have the smallest p-value.
pub fn FisherTest.most_extreme(self) -> Example {
  @outcomes_up_to(@network.all().lightest)[0].example
}

// Returns every p-value that these totals allow, smallest first.
pub fn FisherTest.outcomes(self) -> List<Outcome> { @outcomes_up_to(@network.all().heaviest) }

fn FisherTest.outcomes_up_to(self, heaviest: Nat) -> List<Outcome> {
  weighing.results_up_to(@network, heaviest).map(tier => Outcome {
    p: tier.p,
    tables: tier.tables,
    example: @arrangement.table_of(tier.path, @counts),
    is_observed: tier.weight == @observed_weight,
  })
}
