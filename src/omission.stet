// The answers that the analyst leaves out of her test, such as "don't know".
import unicode
import ./counts { Counts, are_distinct }
import ./scale { Scale }

// Their names, in the order that she gave them.
pub type Omitted { pub readonly answers: List<Text> }
  claim are_distinct(@answers)

// An omitted answer, and the number of respondents who gave it.
pub data Omission { answer: Text, times: Int }

// Why the names after `--omit` can't be used, in words for the analyst.
pub data BadOmission { message: Text }

pub fn Omitted.nothing() -> Omitted { Omitted { answers: [] } }

pub fn Omitted.read(names: [Text], scale: Scale?) -> Omitted {
  var answers = List<Text>()
  for name in names {
    answer = copy unicode.trim(name)
    if answer.is_empty() {
      fail BadOmission { message: "--omit needs a name that isn't blank" }
    }

    if answers.has(answer) {
      fail BadOmission { message: "--omit names \"{answer}\" twice" }
    }

    if scale is some(given) and given.answers.has(answer) {
      fail BadOmission { message: "--omit names \"{answer}\", which is on the scale" }
    }

    answers.push(answer)
  }

  Omitted { answers }
}

pub fn Omitted.has(self, answer: Str) -> Bool { @answers.has(answer) }

// Deletes the omitted answers' columns. Every group stays, even if it has nothing left.
pub fn Omitted.delete_from(self, counts: Counts) -> Counts {
  kept = List.filled_by(counts.answers.size, at => at).filter(at => not @has(counts.answers[at]))
  Counts {
    ..counts,
    answers: kept.map(at => counts.answers[at]),
    cells: counts.cells.map(row => kept.map(at => row[at])),
  }
}

pub fn Omitted.count_in(self, counts: Counts) -> List<Omission> {
  @answers.map(answer => Omission { answer, times: times_given(answer, counts) })
}

// The total of the columns with this name, of which there may be none or several.
fn times_given(answer: Text, counts: Counts) -> Int {
  var times = 0
  for at, name in counts.answers {
    if name == answer { times += counts.cells.sum(row => row[at]) }
  }

  times
}
