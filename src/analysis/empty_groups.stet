// Takes the groups with no answers out of a table, and puts them back in its examples.
//
// Such groups change no result, but a test would spend time and memory on each. So no test sees
// them, and an `Example` has no rows for them. `--possible` can list millions of examples, so each
// only gets its zeros as it's written.
import /src/common/counts { Counts }
import /src/common/method { Method }
import /src/common/outcome { Example }
import /src/common/probability { Probability }
import /src/proofs/combinatorics { empty_line, factorials, factorials_by_first, product }
import /src/proofs/scoring { Scoring }
import /src/proofs/summing
import /src/proofs/symmetry
import /src/proofs/tables {
  cell_factorials, cell_factorials_by_rows, has_totals, is_row, likelihood, likelihoods, minus,
  rows_with, tables_with, tail, totals_without_first_row,
}

part proofs/empty_groups

pub fn without_empty_groups(counts: Counts) -> Counts {
  claim is_answered_as(counts, result)

  Counts {
    ..counts,
    groups: answered_groups(counts).map(at => counts.groups[at]),
    cells: counts.cells.filter(row => row.sum() > 0),
  }
}

// Returns the positions of the groups that have answers.
fn answered_groups(counts: Counts) -> List<Size> {
  List.filled_by(counts.cells.size, at => Size(at)).filter(at => counts.cells[at].sum() > 0)
}

// Gives examples a row for each of the analyst's groups, in the form that `convert` makes. The
// zeros are converted once, however many examples and empty groups there are.
pub type FullRows<T: Owned> {
  pub readonly rows: List<T>,
  answered: List<Size>,
  convert: fn([Int]) -> T,
}

pub fn FullRows.new<T: Copy + Owned>(given: Counts, take convert: fn([Int]) -> T) -> FullRows<T> {
  zeros = convert(List.filled(given.answers.size, 0))
  FullRows {
    rows: List.filled(given.groups.size, zeros),
    answered: answered_groups(given),
    convert,
  }
}

pub fn FullRows.set_to(edit self, example: Example) {
  for at, group in @answered { @rows[group] = @convert(example.cells[at]) }
}

// Returns an example as a whole table, with the names and the empty groups of the `given` one.
pub fn full_table(example: Example, given: Counts) -> Counts {
  var full = FullRows(given, copied)
  full.set_to(example)
  Counts { ..given, cells: take full.rows }
}

fn copied(row: [Int]) -> List<Int> { row }
