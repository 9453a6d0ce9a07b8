import ./tables { has_totals, is_p_value, is_smallest_p_value, sums, transposed }
import ./probability { Probability }

// A table of counts, with a row for each group and a column for each answer.
pub data Counts { groups: List<Text>, answers: List<Text>, cells: List<List<Int>> }
  where cells.size == groups.size
    and cells.all(row => row.size == answers.size and row.all(count => count >= 0))

pub fn Counts.group_totals(self) -> List<Int> {
  claim result == @row_sums()

  @cells.map(row => row.sum())
}

pub fn Counts.answer_totals(self) -> List<Int> {
  claim result == @column_sums()

  @columns().map(column => column.sum())
}

pub fn Counts.columns(self) -> List<List<Int>> {
  claim result == transposed(@cells, @answers.size)

  List.filled_by(@answers.size, answer => @cells.map(row => row[answer]))
}

pub fn Counts.total(self) -> Int { @group_totals().sum() }

// The totals again, for claims, where they can't overflow.
pub spec fn Counts.row_sums(self) -> [Int] { sums(@cells) }
pub spec fn Counts.column_sums(self) -> [Int] { sums(transposed(@cells, @answers.size)) }
pub spec fn Counts.number_of_answers(self) -> Int { @cells.sum(row => row.sum()) }

pub spec fn Counts.has_p_value(self, p: Probability) -> Bool {
  is_p_value(p, @cells, @row_sums(), @column_sums())
}

pub spec fn Counts.has_smallest_p_value(self, p: Probability) -> Bool {
  is_smallest_p_value(p, @row_sums(), @column_sums())
}

pub proof fn Counts.has_its_totals(self) { claim has_totals(@cells, @row_sums(), @column_sums()) }
