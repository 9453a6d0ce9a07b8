// The rules about a spreadsheet's totals, which would count every answer twice if they were left in
// a table of counts. They apply in this order, and not to raw rows:
//
// 1. `refuse_by_name` refuses a row or column that's called Total, as it's read.
// 2. `refuse_if_all_adds_up` refuses one that's called All, but only if it adds up the others.
// 3. `name_to_warn_of` finds one that adds up under any other name.
import /src/common/counts { Counts }
import /src/proofs/tables { transposed }
import ./bad_input { BadInput }
import ./omission { Omitted }
import ./sheet { Record }

part proofs/totals

// Whether a *line* of the table is a group's row or an answer's column.
pub table Direction | remedy: Str {
  row               | "remove it"
  column            | "remove it or name it with --omit"
}

pub fn is_called_total(name: Str) -> Bool {
  name.lower_ascii() is "total" | "totals" | "grand total" | "sum"
}

// The name is enough, since totals may be out of date, or include some of the omitted answers.
pub fn refuse_by_name(name: Str, direction: Direction, record: Record, omitted: Omitted) {
  claim fails == (is_called_total(name) and not (direction == :column and omitted.has(name)))

  if is_called_total(name) and direction.keeps(name, omitted) {
    fail record.problem(
      "the {direction.name} \"{name}\" looks like totals, so {direction.remedy}, "
        + "or rename it if it's real data"
    )
  }
}

// "All" is often a real answer, so its name isn't enough. `kept` has no omitted answers.
pub fn refuse_if_all_adds_up(kept: Counts) {
  for direction in Direction.all {
    crossing_sums = direction.crossing().sums(kept)
    for at, name in direction.names(kept) {
      if name.lower_ascii() == "all" and direction.adds_up_others(at, kept, crossing_sums) {
        fail BadInput {
          message: "the {direction.name} \"{name}\" adds up the others, so remove or rename it",
        }
      }
    }
  }
}

// Real data can add up too, so this line is still tested. A spreadsheet's totals include the
// omitted answers, and deleting those could hide them, so the table as it's `written` counts too.
pub fn name_to_warn_of(
  direction: Direction,
  kept: Counts,
  written: Counts,
  omitted: Omitted,
) -> Text? {
  proved require kept.answers.all(name => not omitted.has(name))
  claim match direction {
    :row => names_one_of(result, totals_rows(kept) + totals_rows(written))
    :column => names_one_of(
      result,
      totals_columns(kept) + totals_columns(written).filter(name => not omitted.has(name)),
    )
  }

  find_totals(direction, kept, omitted) else find_totals(direction, written, omitted)
}

// Finds a line that adds up the others, if two or more of those have answers and it isn't omitted.
// It has half of all the answers, so there can't be another.
fn find_totals(direction: Direction, counts: Counts, omitted: Omitted) -> Text? {
  spec names = direction.names(counts)
  spec sums = direction.line_sums(counts)
  spec crossing = direction.crossing_lines(counts)
  spec all = totals_among(names, sums, crossing)
  claim if result is some(name) { all.has(name) and direction.keeps(name, omitted) }
  claim if result is none { all.all(name => not direction.keeps(name, omitted)) }

  if direction.sums(counts).count(sum => sum > 0) < 3 { return none }
  crossing_sums = direction.crossing().sums(counts)
  for at, name in direction.names(counts) {
    invariant every done in 0..at {
      not (is_totals(done, sums, crossing) and direction.keeps(names[done], omitted))
    }

    if direction.adds_up_others(at, counts, crossing_sums) and direction.keeps(name, omitted) {
      proof is_among_totals(at, names, sums, crossing)
      return name
    }
  }

  none
}

fn Direction.adds_up_others(self, at: Size, counts: Counts, crossing_sums: [Int]) -> Bool {
  spec lines = @crossing_lines(counts)
  proved require at < @names(counts).size, crossing_sums == lines.map(line => line.sum())
  claim result == every line in lines {
    at < line.size and line[at] == line[..at].sum() + line[at + 1..].sum()
  }

  for across, sum in crossing_sums {
    count = match self {
      :row => counts.cells[at][across]
      :column => counts.cells[across][at]
    }

    if count != sum - count { return false }
  }

  true
}

// Only answers can be omitted, and so a group of the same name stays.
fn Direction.keeps(self, name: Str, omitted: Omitted) -> Bool {
  self == :row or not omitted.has(name)
}

table Direction.crossing(self) -> Direction {
  :row    => :column
  :column => :row
}

fn Direction.names(self, counts: Counts) -> [Text] {
  match self {
    :row => counts.groups
    :column => counts.answers
  }
}

fn Direction.sums(self, counts: Counts) -> List<Int> {
  claim result == @line_sums(counts)

  match self {
    :row => counts.group_totals()
    :column => counts.answer_totals()
  }
}
