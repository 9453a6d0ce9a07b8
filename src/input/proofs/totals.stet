// Which rows and columns should be warned of, for claims. It shares nothing with the search that it
// judges.
part of totals

// True if `found` is one of the names, or is none because there aren't any.
pub spec fn names_one_of(found: Text?, names: [Text]) -> Bool {
  if found is some(name) { names.has(name) } else { names.is_empty() }
}

pub spec fn totals_rows(counts: Counts) -> [Text] {
  totals_among(counts.groups, counts.row_sums(), transposed(counts.cells, counts.answers.size))
}

pub spec fn totals_columns(counts: Counts) -> [Text] {
  totals_among(counts.answers, counts.column_sums(), counts.cells)
}

spec fn totals_among(names: [Text], sums: [Int], crossing: [List<Int>]) -> [Text] {
  range_list(0, names.size).filter(at => is_totals(at, sums, crossing)).map(at => names[at])
}

spec fn is_totals(at: Int, sums: [Int], crossing: [List<Int>]) -> Bool {
  sums.count(sum => sum > 0) >= 3 and every line in crossing {
    0 <= at < line.size and line[at] == line[..at].sum() + line[at + 1..].sum()
  }
}

spec fn Direction.line_sums(self, counts: Counts) -> [Int] {
  match self {
    :row => counts.row_sums()
    :column => counts.column_sums()
  }
}

// The lines that cross this direction's, each of which has a count for every name.
spec fn Direction.crossing_lines(self, counts: Counts) -> [List<Int>] {
  match self {
    :row => transposed(counts.cells, counts.answers.size)
    :column => counts.cells
  }
}

proof fn is_among_totals(at: Int, names: [Text], sums: [Int], crossing: [List<Int>]) {
  require 0 <= at < names.size, is_totals(at, sums, crossing)
  claim totals_among(names, sums, crossing).has(names[at])
}
