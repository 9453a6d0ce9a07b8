// The answers that the analyst leaves out of her test, such as "don't know".
import unicode
import /src/common/counts { Counts, are_distinct }
import /src/proofs/list_sums { one_more }
import /src/proofs/summing { totals_are_counts }
import /src/proofs/tables { transposed }
import ./scale { Scale }

part proofs/omission

// Their names, in the order that she gave them.
pub type Omitted { pub readonly answers: List<Text> }
  claim are_distinct(@answers) and not @answers.has("")

// An omitted answer, and the number of respondents who gave it.
pub data Omission { answer: Text, times: Int }

// Why the names after `--omit` can't be used, in words for the analyst.
pub data BadOmission { message: Text }

pub fn Omitted.nothing() -> Omitted { Omitted { answers: [] } }

pub fn Omitted.read(names: [Text], scale: Scale?) -> Omitted {
  spec trimmed = names.map(name => unicode.trim(name))
  claim if succeeds { result.answers == trimmed }
  claim succeeds == every answer in trimmed {
    answer != ""
      and trimmed.count_of(answer) == 1
      and not (scale is some(given) and given.answers.has(answer))
  }

  var answers = List<Text>()
  for at, name in names {
    invariant answers == trimmed[..at] and are_distinct(answers)

    answer = copy unicode.trim(name)
    if answer.is_empty() {
      fail BadOmission { message: "--omit needs a name that isn't blank" }
    }

    if answers.has(answer) {
      fail BadOmission { message: "--omit names \"{answer}\" twice" }
    }

    if scale is some(given) and given.answers.has(answer) {
      fail BadOmission { message: "--omit names \"{answer}\", which is on the scale" }
    }

    answers.push(answer)
  }

  Omitted { answers }
}

pub fn Omitted.has(self, answer: Str) -> Bool { @answers.has(answer) }

// Deletes the omitted answers' columns. Every group stays, even if it has nothing left.
pub fn Omitted.delete_from(self, counts: Counts) -> Counts {
  spec columns = @kept_columns(counts.answers)
  claim result.groups == counts.groups and result.method == counts.method
  claim result.answers == counts.answers.filter(answer => not @has(answer))
  claim result.answers == columns.map(at => counts.answers[at])
  claim result.cells == counts.cells.map(row => columns.map(at => row[at]))

  // The only answers that are lost are those that the report says were left out.
  claim result.number_of_answers() + @answers.sum(answer => total_under(answer, counts))
    == counts.number_of_answers()

  kept = List.filled_by(counts.answers.size, at => at).filter(at => not @has(counts.answers[at]))
  prove kept == columns
  rest = Counts {
    ..counts,
    answers: kept.map(at => counts.answers[at]),
    cells: counts.cells.map(row => kept.map(at => row[at])),
  }

  proof @kept_names(counts.answers)
  proof @nothing_else_is_lost(counts, rest)
  rest
}

spec fn Omitted.kept_columns(self, names: [Text]) -> [Int] {
  claim every at in result { 0 <= at < names.size }

  range_list(0, names.size).filter(at => not @answers.has(names[at]))
}

pub fn Omitted.count_in(self, counts: Counts) -> List<Omission> {
  claim result.size == @answers.size
  claim every at, answer in @answers {
    result[at].answer == answer and result[at].times == total_under(answer, counts)
  }

  @answers.map(answer => Omission { answer, times: times_given(answer, counts) })
}

// The total of the columns with this name, of which there may be none or several.
pub spec fn total_under(answer: Text, counts: Counts) -> Int {
  sum_named(answer, counts.answers, counts.column_sums())
}

spec fn sum_named(answer: Text, names: [Text], totals: [Int]) -> Int {
  range_list(0, names.size).sum(at => if names[at] == answer { totals.get(at) else 0 } else { 0 })
}

fn times_given(answer: Text, counts: Counts) -> Int {
  claim result == total_under(answer, counts)

  var times = 0
  for at, total in counts.answer_totals() {
    invariant times == sum_named(answer, counts.answers[..at], counts.column_sums())

    if counts.answers[at] == answer { times += total }
  }

  times
}
