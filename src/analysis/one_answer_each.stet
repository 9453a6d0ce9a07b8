// The shortcut for a table whose groups have one answer each, as when the respondents' ids are the
// groups. Both tests are very slow on hundreds of those, if they gave many different answers.
//
// But its tables are all equally likely and have the same spread, so there's no need to weigh any.
import big { Nat }
import /src/common/binomials { Binomials }
import /src/common/counts { Counts }
import /src/common/outcome { Example, Outcome }
import /src/common/probability { Probability }
import /src/common/verdict { Finding }
import /src/network/arrangement { Arrangement }
import /src/proofs/combinatorics {
  cancel, choose, choose_by_factorials, empty_line, factorial, factorials, factorials_by_first,
}
import /src/proofs/scoring { Scoring, rank_sum }
import /src/proofs/splits {
  is_split, lists_every_split_once, share_by_factorials, splits_of, weight_of, weights_add_up,
}
import /src/proofs/summing {
  every_table_is_possible, listed_tables_have_totals, only_table, rank_sum_of_rest, sum_by_shares,
  tables_sharing, totals_are_counts,
}
import /src/proofs/tables {
  cell_factorials, has_totals, likelihood, likelihoods, lists_every_table_once, minus, tables_with,
  tail,
}

part proofs/one_answer_each

pub type OneAnswerEach { pub readonly counts: Counts }
  claim are_ones(@counts.row_sums())

spec fn are_ones(rows: [Int]) -> Bool { rows.all(size => size == 1) }

// Returns none unless every group has exactly one answer.
pub fn OneAnswerEach.of(counts: Counts) -> OneAnswerEach? {
  claim if result is some(tied) { tied.counts == counts }

  if counts.group_totals().all(size => size == 1) { OneAnswerEach { counts } } else { none }
}

// Returns how many tables have the same totals.
pub fn OneAnswerEach.tables(self) -> Nat {
  spec rows = @counts.row_sums()
  spec columns = @counts.column_sums()
  claim result.value() == tables_with(rows, columns).size

  var binomials = Binomials.new()
  ways = binomials.deal(@counts.answer_totals())
  proof totals_are_counts(@counts.cells, rows, columns)
  proof tables_are_deals(rows, columns)
  proof cancel(ways.value(), tables_with(rows, columns).size, factorials(columns))
  ways
}

pub fn OneAnswerEach.finding(self) -> Finding {
  claim @counts.has_p_value(result.p) and @counts.has_smallest_p_value(result.smallest)

  certain = Probability.certain()
  proof every_table_ties(@counts, certain)
  Finding { p: certain, smallest: certain }
}

// Returns the only outcome that these totals allow.
pub fn OneAnswerEach.outcome(self) -> Outcome {
  Outcome { p: Probability.certain(), tables: @tables(), example: @example(), is_observed: true }
}

// Every table ties, but this returns the very one that weighing would. Then the shortcut can't be
// seen in a report, and as with the tests' own examples, the file's order doesn't decide it. If
// either test's order changes, a test in one_answer_each.tests fails until this follows it.
pub fn OneAnswerEach.example(self) -> Example {
  match @counts.method {
    :fisher => first_in_network(@counts)
    :kruskal_wallis => first_by_rank(@counts)
  }
}

// The network tries each cell's smallest count first. So in each column, the answers go to the rows
// that are filled last.
fn first_in_network(counts: Counts) -> Example {
  arrangement = Arrangement(counts)
  totals = arrangement.totals()
  path = totals.columns.flat_map(
    total => List.filled_by(totals.rows.size, turn => Int(turn >= totals.rows.size - total))
  )
  arrangement.table_of(path, counts)
}

// The test of ranks takes groups of one size in the order of their names, and first gives each one
// the highest answer that's left.
fn first_by_rank(counts: Counts) -> Example {
  var left = counts.answer_totals(), cells = counts.cells
  for group in List.filled_by(cells.size, at => at).sorted_by(at => counts.groups[at][..]) {
    highest = left.find_last_where(total => total > 0) else panic("each group has an answer")
    cells[group] = List.filled_by(left.size, answer => Int(answer == highest))
    left[highest] -= 1
  }

  Example { cells }
}
