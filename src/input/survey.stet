// Counts the respondents who gave each answer in each group.
import /src/common/counts { Counts, are_distinct }
import /src/proofs/list_sums { one_more }
import /src/proofs/tables
import ./omission { Omission }

part proofs/survey

pub data Response { group: Str, answer: Str }

pub data Survey {
  counts: Counts,
  left_out: Int = 0,  // The number of rows whose group or answer was blank.
  omissions: List<Omission> = [],
  header_looks_like_data: Bool = false,
  totals_row: Text? = none,     // The name of a group that adds up the others.
  totals_column: Text? = none,  // The same for an answer.
}

pub fn count(responses: [Response]) -> Survey {
  claim result.left_out
    == responses.count(response => response.group == "" or response.answer == "")
  claim every g, group in result.counts.groups {
    every a, answer in result.counts.answers {
      result.counts.cells[g][a] == times_given(responses, group, answer)
    }
  }

  claim are_distinct(result.counts.answers) and result.counts.method == :fisher

  // Each group and answer of a complete response is shown, and each answer has the right total.
  claim every response in responses {
    if response.is_complete() {
      result.counts.groups.has(response.group) and result.counts.answers.has(response.answer)
    }
  }

  claim every a, answer in result.counts.answers {
    result.counts.column_sums()[a]
      == responses.count(response => response.group != "" and response.answer == answer)
  }

  // No response is lost or counted twice.
  claim result.counts.number_of_answers() + result.left_out == responses.size

  var group_names = Set<Text>(), answer_names = Set<Text>(), left_out = 0
  for at, response in responses {
    invariant not group_names.has("") and not answer_names.has("")
    invariant every done in responses[..at] {
      if done.is_complete() {
        group_names.has(done.group) and answer_names.has(done.answer)
      }
    }

    if response.group.is_empty() or response.answer.is_empty() {
      left_out += 1
    } else {
      group_names.add(response.group)
      answer_names.add(response.answer)
    }
  }

  groups = sorted_names(group_names)
  answers = sorted_names(answer_names)
  cells = tabulate(responses, groups, answers)
  proof cells_add_up(responses.filter(response => response.is_complete()), groups, answers, cells)
  counts = Counts { groups, answers, cells }
  prove every a, answer in counts.answers {
    counts.column_sums()[a]
      == responses.count(response => response.group != "" and response.answer == answer)
  } by {
    column_adds_up(responses, counts, a)
  }

  Survey { counts, left_out }
}

spec fn Response.is_complete(self) -> Bool { @group != "" and @answer != "" }

pub spec fn times_given(responses: [Response], group: [u8], answer: [u8]) -> Int {
  responses.count(response => response.group == group and response.answer == answer)
}

fn tabulate(responses: [Response], groups: [Text], answers: [Text]) -> List<List<Int>> {
  claim result.size == groups.size, every row in result { row.size == answers.size }
  claim every g, group in groups {
    every a, answer in answers { result[g][a] == times_given(responses, group, answer) }
  }

  var times = Map<(Text, Text), Int>()
  for at, response in responses {
    invariant every group: Text {
      every answer: Text {
        (times.get((group, answer)) else 0) == times_given(responses[..at], group, answer)
      }
    }

    times.increment((response.group, response.answer))
  }

  groups.map(group => answers.map(answer => times.get((group, answer)) else 0))
}

// The names are sorted so that the order of the rows doesn't show in the report.
fn sorted_names(names: Set<Text>) -> List<Text> {
  claim every name in names { result.count_of(name) == 1 }
  claim every name in result { names.has(name) }

  names.keys().sorted_by(name => name_order(name))
}

// Puts whole numbers first and in order of size, so that a scale from 1 to 10 ends with 10.
fn name_order(name: Str) -> (Bool, Int, Text) {
  if name.to_int() is some(number) { (false, number, name) } else { (true, 0, name) }
}
