// Puts a table in the order in which the network fills it. That order depends only on the totals
// and the names, and so not on how the analyst ordered her rows and columns.
import big { Nat }
import ./binomials { Binomials }
import ./counts { Counts }
import ./layout { Totals }

// The network keeps the factorial of every count that a cell before its last column could hold, and
// from about here they don't fit in memory. A lower number would change which of several equally
// likely tables some reports show.
const huge_count = 100_000

// A group or an answer that isn't empty, and its index in the analyst's table.
data Line { index: Size, total: Int }

pub type Arrangement { rows: List<Line>, columns: List<Line>, rows_are_groups: Bool }

pub fn Arrangement.new(counts: Counts) -> Arrangement {
  groups = sorted_lines(counts.groups, counts.group_totals())
  answers = sorted_lines(counts.answers, counts.answer_totals())

  // The network is smallest with few rows, and with a large last column, which it gets for free.
  if cost(rows: groups, columns: answers) <= cost(rows: answers, columns: groups) {
    Arrangement { rows: groups, columns: answers, rows_are_groups: true }
  } else {
    Arrangement { rows: answers, columns: groups, rows_are_groups: false }
  }
}

fn sorted_lines(names: [Text], totals: [Int]) -> List<Line> {
  List
    .filled_by(totals.size, index => Line { index, total: totals[index] })
    .filter(line => line.total > 0)
    .sorted_by(line => (line.total, names[line.index][..]))
}

fn cost(rows: [Line], columns: [Line]) -> (Bool, Int, List<Int>) {
  has_huge_cells = columns.count(line => line.total >= huge_count) > 1
  (has_huge_cells, rows.size, rows.reversed().map(line => line.total))
}

pub fn Arrangement.totals(self) -> Totals {
  Totals { rows: @rows.map(line => line.total), columns: @columns.map(line => line.total) }
}

// Returns the group and the answer of a cell.
fn Arrangement.locate(self, row: Line, column: Line) -> (Size, Size) {
  if @rows_are_groups { (row.index, column.index) } else { (column.index, row.index) }
}

// Returns the weight that the network gives this table.
pub fn Arrangement.weight_of(self, counts: Counts) -> Nat {
  var binomials = Binomials.new(), weight = Nat.from_u64(1)
  for row in @rows {
    cells = @columns.map(column => {
      (group, answer) = @locate(row, column)
      counts.cells[group][answer]
    })

    weight = weight.mul(binomials.deal(cells))
  }

  weight
}

// Returns the table that a path through the network stands for, with the names and order of `like`.
pub fn Arrangement.table_of(self, path: [Int], like: Counts) -> Counts {
  var cells = List.filled(like.groups.size, List.filled(like.answers.size, 0))
  var rows = @rows  // Here a row's total is what it has left.
  for at, column in @columns {
    rows.sort_by(row => row.total)  // The network fills a column's cells in this order.
    for turn, edit row in rows {
      count = if at == @columns.size - 1 { row.total } else { path[at * @rows.size + turn] }
      (group, answer) = @locate(row, column)
      cells[group][answer] = count
      row.total -= count
    }
  }

  Counts { ..like, cells }
}
