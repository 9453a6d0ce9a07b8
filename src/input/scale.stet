// The order of the answers, for an analyst whose answers are ratings.
import csv
import unicode
import /src/common/counts { Counts, are_distinct }
import /src/proofs/list_sums { one_more }
import ./bad_input { BadInput }
import ./survey { Survey }

// The answers, from lowest to highest.
pub type Scale { pub readonly answers: List<Text> }
  claim are_distinct(@answers)

pub Scale is Shown {
  fn text(self) -> Text {
    @answers.map(name => "\"{name.replace("\"", "\"\"")}\"").join(",")
  }
}

pub Scale is FromText {
  misfit = "must be two or more names with commas between them, "
    + "and no blank or repeated name or broken quote"

  fn read(text: Str) -> Scale? {
    var reader = csv.reader(text, ',')
    [line] = (reader.read_all() catch _ { return none }) else return none
    answers: List<Text> = line.map(name => copy unicode.trim(name))
    if answers.size < 2 or answers.has("") { return none }
    if answers.any(name => answers.count(other => other == name) > 1) { return none }
    Scale { answers }
  }
}

// Gives the survey the scale's answers in the scale's order, with zeros for any that it lacks.
pub fn Scale.arrange(self, survey: Survey) -> Survey {
  spec given = survey.counts
  proved require are_distinct(given.answers)
  claim fails == given.answers.any(answer => not @answers.has(answer))
  claim if succeeds {
    result.counts.groups == given.groups
      and result.counts.answers == @answers
      and result.counts.method == :kruskal_wallis
  }

  // Each count stays under its own group and answer, wherever its column was in the file.
  claim if succeeds {
    every group, row in given.cells {
      is_arranged(result.counts.cells[group], @answers, row, given.answers)
    }
  }

  // No answer is lost or counted twice, and no warning is dropped.
  claim if succeeds {
    result.counts.row_sums() == given.row_sums() and Survey { ..result, counts: given } == survey
  }

  counts = survey.counts
  for answer in counts.answers {
    if not @answers.has(answer) {
      fail BadInput { message: "the answer \"{answer}\" isn't on the scale" }
    }
  }

  cells = counts.cells.map(row => @arrange_row(row, counts.answers))
  Survey {
    ..survey,
    counts: Counts { groups: counts.groups, answers: @answers, cells, method: :kruskal_wallis },
  }
}

fn Scale.arrange_row(self, row: [Int], names: [Text]) -> List<Int> {
  proved require row.size == names.size, are_distinct(names), names.all(name => @answers.has(name))
  claim is_arranged(result, @answers, row, names) and result.sum() == row.sum()

  arranged = @answers.map(answer => if names.find(answer) is some(at) { row[at] } else { 0 })
  prove every place, answer in @answers { arranged[place] == count_under(answer, row, names) } by {
    found_is_only(answer, row, names)
  }

  proof arranging_keeps_sum(arranged, @answers, row, names)
  arranged
}

spec fn is_arranged(arranged: [Int], answers: [Text], row: [Int], names: [Text]) -> Bool {
  arranged == answers.map(answer => count_under(answer, row, names))
}

// The total of the counts whose column has this name.
spec fn count_under(answer: Text, row: [Int], names: [Text]) -> Int {
  decreases row.size

  if row.is_empty() or names.is_empty() { return 0 }
  count_under(answer, row[1..], names[1..]) + if answer == names[0] { row[0] } else { 0 }
}

proof fn found_is_only(answer: Text, row: [Int], names: [Text]) {
  require row.size == names.size, names.count_of(answer) <= 1
  decreases row.size
  claim count_under(answer, row, names) == if names.find(answer) is some(at) { row[at] } else { 0 }

  if row.size > 0 { found_is_only(answer, row[1..], names[1..]) }
}

proof fn arranging_keeps_sum(arranged: [Int], answers: [Text], row: [Int], names: [Text]) {
  require row.size == names.size, names.all(name => answers.count_of(name) == 1)
  require is_arranged(arranged, answers, row, names)
  decreases row.size
  claim arranged.sum() == row.sum()

  if row.size > 0 {
    (rest, later) = (row[1..], names[1..])
    arranging_keeps_sum(
      answers.map(answer => count_under(answer, rest, later)),
      answers,
      rest,
      later,
    )
    one_more(
      answers,
      names[0],
      row[0],
      answer => count_under(answer, rest, later),
      answer => count_under(answer, row, names),
    )
  }
}
