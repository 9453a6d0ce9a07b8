// Runs whichever test a table calls for, on the groups that have answers.
//
// Some shapes of table have a shortcut for speed, which changes no number or verdict. Each one says
// when it applies, and why:
//
// - Groups with no answers are left out first: empty_groups.stet.
// - If every group has one answer, nothing is weighed: one_answer_each.stet.
// - A few rare answers can make it quicker to turn the table: `is_worth_turning`, in network/.
// - Large groups that allow few tables are weighed without merging: fisher/singly.stet.
// - Beside a huge group or answer, the test of ranks keeps weights short: ranks/dealer.stet.
// - A pair whose larger group can be unanimous needs no search: `unanimous_floor`, in fisher/.
import big { Nat }
import /src/common/counts { Counts }
import /src/common/outcome { Example, Outcome }
import /src/common/probability { Probability }
import /src/common/verdict { Finding }
import /src/fisher/fisher_test { FisherTest }
import /src/proofs/tables { tables_with }
import /src/ranks/rank_test { RankTest }
import ./empty_groups { empty_groups_change_nothing, is_answered_as, without_empty_groups }
import ./one_answer_each { OneAnswerEach }

pub type Analysis { given: Counts, test: Test }
  // No test is given a group with no answers, so such a group can't cost it anything.
  claim is_answered_as(@given, @test.counts())

type Test = fisher(FisherTest) | kruskal_wallis(RankTest) | one_answer_each(OneAnswerEach)

fn Test.counts(self) -> read Counts {
  match self {
    :fisher(fisher) => fisher.counts
    :kruskal_wallis(ranks) => ranks.counts
    :one_answer_each(tied) => tied.counts
  }
}

pub fn Analysis.new(counts: Counts) -> Analysis {
  require counts.total() > 0
  claim result.counts() == counts

  answered = without_empty_groups(counts)
  test: Test = match counts.method {
    _ if OneAnswerEach.of(answered) is some(tied) => :one_answer_each(tied)
    :fisher => :fisher(FisherTest(answered))
    :kruskal_wallis => :kruskal_wallis(RankTest(answered))
  }

  Analysis { given: counts, test }
}

pub fn Analysis.counts(self) -> read Counts { @given }

// Returns how many tables have the same totals.
pub fn Analysis.tables(self) -> Nat {
  claim result.value() == tables_with(@counts().row_sums(), @counts().column_sums()).size

  proof empty_groups_change_nothing(@given, @test.counts())
  match @test {
    :fisher(fisher) => fisher.tables()
    :kruskal_wallis(ranks) => ranks.tables()
    :one_answer_each(tied) => tied.tables()
  }
}

pub fn Analysis.p_value(self) -> Probability {
  claim @counts().has_p_value(result)

  proof empty_groups_change_nothing(@given, @test.counts())
  match @test {
    :fisher(fisher) => fisher.p_value()
    :kruskal_wallis(ranks) => ranks.p_value()
    :one_answer_each(tied) => tied.finding().p
  }
}

pub fn Analysis.finding(self) -> Finding {
  claim @counts().has_p_value(result.p) and @counts().has_smallest_p_value(result.smallest)

  proof empty_groups_change_nothing(@given, @test.counts())
  match @test {
    :fisher(fisher) => fisher.finding()
    :kruskal_wallis(ranks) => ranks.finding()
    :one_answer_each(tied) => tied.finding()
  }
}

// Returns one of the tables that have the smallest p-value.
pub fn Analysis.most_extreme(self) -> Example {
  match @test {
    :fisher(fisher) => fisher.most_extreme()
    :kruskal_wallis(ranks) => ranks.most_extreme()
    :one_answer_each(tied) => tied.example()
  }
}

// Returns every p-value that these totals allow, smallest first.
pub fn Analysis.outcomes(self) -> List<Outcome> {
  match @test {
    :fisher(fisher) => fisher.outcomes()
    :kruskal_wallis(ranks) => ranks.outcomes()
    :one_answer_each(tied) => [tied.outcome()]
  }
}
