// Counts the respondents who gave each answer in each group.
import ./counts { Counts }

part proofs/survey

pub data Response { group: Text, answer: Text }

pub data Survey {
  counts: Counts,
  left_out: Int = 0,  // The number of rows whose group or answer was blank.
  header_looks_like_data: Bool = false,
}

pub fn count(responses: [Response]) -> Survey {
  claim result.left_out
    == responses.count(response => response.group == "" or response.answer == "")
  claim every g, group in result.counts.groups {
    every a, answer in result.counts.answers {
      result.counts.cells[g][a] == times_given(responses, group, answer)
    }
  }

  // No response is lost or counted twice.
  claim result.counts.number_of_answers() + result.left_out == responses.size

  complete =
    responses.filter(response => not response.group.is_empty() and not response.answer.is_empty())
  groups = sorted_names(complete.map(response => response.group))
  answers = sorted_names(complete.map(response => response.answer))
  cells = tabulate(complete, groups, answers)
  proof cells_add_up(complete, groups, answers, cells)
  Survey { counts: Counts { groups, answers, cells }, left_out: responses.size - complete.size }
}

pub spec fn times_given(responses: [Response], group: [u8], answer: [u8]) -> Int {
  responses.count(response => response.group == group and response.answer == answer)
}

fn tabulate(responses: [Response], groups: [Text], answers: [Text]) -> List<List<Int>> {
  claim result.size == groups.size, every row in result { row.size == answers.size }
  claim every g, group in groups {
    every a, answer in answers { result[g][a] == times_given(responses, group, answer) }
  }

  var times = Map<(Text, Text), Int>()
  for at, response in responses {
    invariant every group: Text {
      every answer: Text {
        (times.get((group, answer)) else 0) == times_given(responses[..at], group, answer)
      }
    }

    times.increment((response.group, response.answer))
  }

  groups.map(group => answers.map(answer => times.get((group, answer)) else 0))
}

// The names are sorted so that the order of the rows doesn't show in the report.
fn sorted_names(names: [Text]) -> List<Text> {
  claim every name in names { result.count_of(name) == 1 }
  claim every name in result { names.has(name) }

  Set.of(names).keys().sorted_by(name => name_order(name))
}

// Puts whole numbers first and in order of size, so that a scale from 1 to 10 ends with 10.
fn name_order(name: Str) -> (Bool, Int, Text) {
  if name.to_int() is some(number) { (false, number, name) } else { (true, 0, name) }
}
