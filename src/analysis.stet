// Runs whichever test a table calls for.
import big { Nat }
import ./counts { Counts }
import ./exact_test { ExactTest, Outcome }
import ./probability { Probability }
import ./rank_test { RankTest }
import ./tables { tables_with }
import ./verdict { Finding }

pub type Analysis = fisher(ExactTest) | kruskal_wallis(RankTest)

pub fn Analysis.new(counts: Counts) -> Analysis {
  require counts.total() > 0
  claim result.counts() == counts

  match counts.method {
    :fisher => :fisher(ExactTest(counts))
    :kruskal_wallis => :kruskal_wallis(RankTest(counts))
  }
}

pub fn Analysis.counts(self) -> read Counts {
  match self {
    :fisher(exact) => exact.counts
    :kruskal_wallis(ranks) => ranks.counts
  }
}

// Returns how many tables have the same totals.
pub fn Analysis.tables(self) -> Nat {
  claim result.value() == tables_with(@counts().row_sums(), @counts().column_sums()).size

  match self {
    :fisher(exact) => exact.tables()
    :kruskal_wallis(ranks) => ranks.tables()
  }
}

pub fn Analysis.p_value(self) -> Probability {
  claim @counts().has_p_value(result)

  match self {
    :fisher(exact) => exact.p_value()
    :kruskal_wallis(ranks) => ranks.p_value()
  }
}

pub fn Analysis.finding(self) -> Finding {
  claim @counts().has_p_value(result.p) and @counts().has_smallest_p_value(result.smallest)

  match self {
    :fisher(exact) => exact.finding()
    :kruskal_wallis(ranks) => ranks.finding()
  }
}

// Returns one of the tables that have the smallest p-value.
pub fn Analysis.most_extreme(self) -> Counts {
  match self {
    :fisher(exact) => exact.most_extreme()
    :kruskal_wallis(ranks) => ranks.most_extreme()
  }
}

// Returns every p-value that these totals allow, smallest first.
pub fn Analysis.outcomes(self) -> List<Outcome> {
  match self {
    :fisher(exact) => exact.outcomes()
    :kruskal_wallis(ranks) => ranks.outcomes()
  }
}
