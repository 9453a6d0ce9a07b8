// The order of the answers, for an analyst whose answers are ratings.
import csv
import unicode
import ./counts { Counts }
import ./input { BadInput }
import ./survey { Survey }

// The answers, from lowest to highest.
pub type Scale { pub readonly answers: List<Text> }

pub Scale is Shown {
  fn text(self) -> Text {
    @answers.map(name => "\"{name.replace("\"", "\"\"")}\"").join(",")
  }
}

pub Scale is FromText {
  misfit = "must be two or more names with commas between them, "
    + "and no blank or repeated name or broken quote"

  fn read(text: Str) -> Scale? {
    var reader = csv.reader(text, ',')
    [line] = (reader.read_all() catch _ { return none }) else return none
    answers: List<Text> = line.map(name => copy unicode.trim(name))
    if answers.size < 2 or answers.has("") { return none }
    if answers.any(name => answers.count(other => other == name) > 1) { return none }
    Scale { answers }
  }
}

// Gives the survey the scale's answers in the scale's order, with zeros for any that it lacks.
pub fn Scale.arrange(self, survey: Survey) -> Survey {
  counts = survey.counts
  for answer in counts.answers {
    if not @answers.has(answer) {
      fail BadInput { message: "the answer \"{answer}\" isn't on the scale" }
    }
  }

  cells = counts.cells.map(row => @answers.map(answer => count_under(answer, counts.answers, row)))
  Survey {
    ..survey,
    counts: Counts { groups: counts.groups, answers: @answers, cells, method: :kruskal_wallis },
  }
}

fn count_under(answer: Text, answers: [Text], row: [Int]) -> Int {
  if answers.find(answer) is some(at) { row[at] } else { 0 }
}
