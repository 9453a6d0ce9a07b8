import /src/proofs/scoring { Scoring }
import /src/proofs/tables {
  has_totals, is_own_p_value, is_p_value, is_significant, is_smallest_p_value,
  lists_every_table_once, p_value_decides, sums, tables_with, transposed,
}
import ./method { Method }
import ./probability { Probability, at_most }

// A table of counts, with a row for each group and a column for each answer, and how to test it.
pub data Counts {
  groups: List<Text>,
  answers: List<Text>,
  cells: List<List<Int>>,
  method: Method = :fisher,
}
  where cells.size == groups.size
    and cells.all(row => row.size == answers.size and row.all(count => count >= 0))

pub spec fn are_distinct(names: [Text]) -> Bool {
  every name in names { names.count_of(name) == 1 }
}

pub fn Counts.group_totals(self) -> List<Int> {
  claim result == @row_sums()

  @cells.map(row => row.sum())
}

pub fn Counts.answer_totals(self) -> List<Int> {
  claim result == @column_sums()

  @columns().map(column => column.sum())
}

pub fn Counts.columns(self) -> List<List<Int>> {
  claim result == transposed(@cells, @answers.size)

  List.filled_by(@answers.size, answer => @cells.map(row => row[answer]))
}

pub fn Counts.total(self) -> Int { @group_totals().sum() }

// The totals again, for claims, where they can't overflow.
pub spec fn Counts.row_sums(self) -> [Int] { sums(@cells) }
pub spec fn Counts.column_sums(self) -> [Int] { sums(transposed(@cells, @answers.size)) }
pub spec fn Counts.scoring(self) -> Scoring { Scoring.of_totals(@row_sums(), @column_sums()) }
pub spec fn Counts.number_of_answers(self) -> Int { @cells.sum(row => row.sum()) }

pub spec fn Counts.has_p_value(self, p: Probability) -> Bool {
  is_own_p_value(@method, p, @cells, @answers.size)
}

pub spec fn Counts.has_smallest_p_value(self, p: Probability) -> Bool {
  is_smallest_p_value(@method, p, @row_sums(), @column_sums())
}

pub spec fn Counts.is_significant_at(self, level: Probability) -> Bool {
  is_significant(@method, @cells, @row_sums(), @column_sums(), level)
}

// True if some table with the same totals is significant.
pub spec fn Counts.could_be_significant_at(self, level: Probability) -> Bool {
  any table in tables_with(@row_sums(), @column_sums()) {
    is_significant(@method, table, @row_sums(), @column_sums(), level)
  }
}

pub proof fn Counts.p_values_decide(
  self,
  p: Probability,
  smallest: Probability,
  level: Probability,
) {
  require @has_p_value(p), @has_smallest_p_value(smallest)
  claim at_most(p, level) == @is_significant_at(level)
  claim at_most(smallest, level) == @could_be_significant_at(level)
  claim if at_most(p, level) { at_most(smallest, level) }

  (rows, columns) = (@row_sums(), @column_sums())
  p_value_decides(@method, p, @cells, rows, columns, level)
  prove every table in tables_with(rows, columns) {
    (if is_significant(@method, table, rows, columns, level) { at_most(smallest, level) })
      and (if is_p_value(@method, smallest, table, rows, columns) and at_most(smallest, level) {
        is_significant(@method, table, rows, columns, level)
      })
  } by {
    p_value_decides(@method, smallest, table, rows, columns, level)
  }

  @has_its_totals()
  lists_every_table_once(rows, columns, @cells)
}

pub proof fn Counts.has_its_totals(self) { claim has_totals(@cells, @row_sums(), @column_sums()) }
