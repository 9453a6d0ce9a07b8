// A table of counts, with a row for each group and a column for each answer.
pub data Counts { groups: List<Text>, answers: List<Text>, cells: List<List<Int>> }
  where cells.size == groups.size
    and cells.all(row => row.size == answers.size and row.all(count => count >= 0))

pub fn Counts.group_totals(self) -> List<Int> { @cells.map(row => row.sum()) }

pub fn Counts.answer_totals(self) -> List<Int> { @columns().map(column => column.sum()) }

pub fn Counts.columns(self) -> List<List<Int>> {
  List.filled_by(@answers.size, answer => @cells.map(row => row[answer]))
}

pub fn Counts.total(self) -> Int { @group_totals().sum() }

// The same as `total`, for claims, where it can't overflow.
pub spec fn Counts.number_of_answers(self) -> Int { @cells.sum(row => row.sum()) }
