// Puts a table in the order in which the network fills it. That order depends only on the totals
// and the names, and so not on how the analyst ordered her rows and columns.
import big { Nat }
import /src/common/binomials { Binomials }
import /src/common/counts { Counts }
import /src/common/outcome { Example }
import /src/proofs/combinatorics {
  empty_line, factorial, factorials, factorials_of_joined, product, product_ignores_order,
  product_of_joined,
}
import /src/proofs/symmetry {
  factorials_rearranged, is_rearranged, rearranging_changes_nothing, transposed_has_same_cells,
  transposed_has_totals, transposing_changes_nothing,
}
import /src/proofs/tables {
  cell_factorials, has_totals, likelihood, likelihood_is_exact, likelihoods, transposed,
}
import ./layout { Totals }

part proofs/arrangement

// A group or an answer that isn't empty, and its index in the analyst's table.
data Line { index: Size, total: Int }

pub type Arrangement { rows: List<Line>, columns: List<Line>, rows_are_groups: Bool }

pub fn Arrangement.new(counts: Counts) -> Arrangement {
  claim result.is_of(counts)

  groups = sorted_lines(counts.groups, counts.group_totals())
  answers = sorted_lines(counts.answers, counts.answer_totals())

  // The network is smallest with few rows, and with a large last column, which it gets for free.
  rows_are_groups = if cost_as_rows(groups) <= cost_as_rows(answers) {
    not is_worth_turning(rows: groups, columns: answers)
  } else {
    is_worth_turning(rows: answers, columns: groups)
  }

  if rows_are_groups {
    Arrangement { rows: groups, columns: answers, rows_are_groups }
  } else {
    Arrangement { rows: answers, columns: groups, rows_are_groups }
  }
}

fn sorted_lines(names: [Text], totals: [Int]) -> List<Line> {
  claim are_lines_of(result, totals)

  lines = List.filled_by(totals.size, index => Line { index, total: totals[index] })
  sorted =
    lines.filter(line => line.total > 0).sorted_by(line => (line.total, names[line.index][..]))
  proof filled_lines(lines, totals, totals.size)
  sorted
}

fn cost_as_rows(lines: [Line]) -> (Int, List<Int>) {
  (lines.size, lines.reversed().map(line => line.total))
}

// The network keeps a factorial for each answer that's outside its last column, and the length of
// all its numbers grows with theirs.
fn reach(columns: [Line]) -> Int { columns[..columns.size - 1].sum(line => line.total) }

// Making columns of the rows can shorten the reach, but it adds nodes. They have to tell apart the
// sizes of row that each answer before the last two columns can fall in. The two numbers here come
// from timing both ways, on 3 to 40 groups with 1 to 8 kinds of rare answer.
fn is_worth_turning(rows: [Line], columns: [Line]) -> Bool {
  if rows.size == 1 { return true }  // As the only column, it needs no steps.
  early = rows[..rows.size - 2]
  sizes = columns.chunks_by(line => line.total).size
  branching = i128(sizes) * early.size * early.sum(line => line.total)
  reach(columns) - reach(rows) >= 500 + 10 * branching
}

// True if it has each group and answer of `counts` that isn't empty, once.
pub spec fn Arrangement.is_of(self, counts: Counts) -> Bool {
  (groups, answers) = if @rows_are_groups { (@rows, @columns) } else { (@columns, @rows) }
  are_lines_of(groups, counts.row_sums()) and are_lines_of(answers, counts.column_sums())
}

pub spec fn Arrangement.row_totals(self) -> [Int] { @rows.map(line => line.total) }
pub spec fn Arrangement.column_totals(self) -> [Int] { @columns.map(line => line.total) }

// The arranged totals allow the same likelihoods as the analyst's.
pub proof fn Arrangement.keeps_likelihoods(self, counts: Counts) {
  require @is_of(counts)
  claim is_permutation(
    likelihoods(@row_totals(), @column_totals()),
    likelihoods(counts.row_sums(), counts.column_sums()),
  )

  (rows, columns) = (@rows_of(counts), @columns_of(counts))
  @has_table(counts)
  lines_are_rearranged(@rows, rows)
  rearranging_changes_nothing(rows, columns, @row_totals(), @column_totals())
  transposing_changes_nothing(rows, columns)
}

pub fn Arrangement.totals(self) -> Totals {
  claim result.rows == @row_totals() and result.columns == @column_totals()

  Totals { rows: @rows.map(line => line.total), columns: @columns.map(line => line.total) }
}

// Returns the group and the answer of a cell.
fn Arrangement.locate(self, row: Line, column: Line) -> (Size, Size) {
  if @rows_are_groups { (row.index, column.index) } else { (column.index, row.index) }
}

// Returns the weight that the network gives this table.
pub fn Arrangement.weight_of(self, counts: Counts) -> Nat {
  proved require @is_of(counts)
  claim result.value() * factorials(@column_totals())
    == likelihood(counts.cells, counts.row_sums(), counts.column_sums())

  var binomials = Binomials.new(), weight = Nat.from_u64(1)
  for at, row in @rows {
    invariant @is_weight_of(weight.value(), @rows[..at], counts)

    cells = @columns.map(column => {
      (group, answer) = @locate(row, column)
      counts.cells[group][answer]
    })

    ways = binomials.deal(cells)
    proof @weighs_one_more(weight.value(), at, cells, ways.value(), counts)
    weight = weight.mul(ways)
  }

  proof @weight_is_likelihood(weight.value(), counts)
  weight
}

// Returns the table that a path through the network stands for, in the order of `like`.
pub fn Arrangement.table_of(self, path: [Int], like: Counts) -> Example {
  var cells = List.filled(like.groups.size, List.filled(like.answers.size, 0))
  var rows = @rows  // Here a row's total is what it has left.
  for at, column in @columns {
    rows.sort_by(row => row.total)  // The network fills a column's cells in this order.
    for turn, edit row in rows {
      count = if at == @columns.size - 1 { row.total } else { path[at * @rows.size + turn] }
      (group, answer) = @locate(row, column)
      cells[group][answer] = count
      row.total -= count
    }
  }

  Example { cells }
}
