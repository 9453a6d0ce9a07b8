// The lemmas behind `count`.
part of survey

proof fn cells_add_up(responses: [Response], groups: [Text], answers: [Text], cells: [List<Int>]) {
  require every response in responses {
    groups.count_of(response.group) == 1 and answers.count_of(response.answer) == 1
  }

  require cells.size == groups.size, every row in cells { row.size == answers.size }
  require every g, group in groups {
    every a, answer in answers { cells[g][a] == times_given(responses, group, answer) }
  }

  claim cells.sum(row => row.sum()) == responses.size

  prove every g, group in groups {
    cells[g].sum() == responses.count(response => response.group == group)
  } by {
    answers_add_up(responses, group, answers)
  }

  groups_add_up(responses, groups)
}

proof fn column_adds_up(responses: [Response], counts: Counts, a: Int) {
  require 0 <= a < counts.answers.size

  spec answer = counts.answers[a]

  require not counts.groups.has("")
  require every response in responses {
    if response.group != "" and response.answer == answer {
      counts.groups.count_of(response.group) == 1
    }
  }

  require every g, group in counts.groups {
    counts.cells[g][a] == times_given(responses, group, answer)
  }

  claim counts.column_sums()[a]
    == responses.count(response => response.group != "" and response.answer == answer)

  given = responses.filter(response => response.group != "" and response.answer == answer)
  groups_add_up(given, counts.groups)
  prove every group in counts.groups {
    times_given(responses, group, answer) == given.count(response => response.group == group)
  }

  prove tables.transposed(counts.cells, counts.answers.size)[a]
    == counts.groups.map(group => given.count(response => response.group == group))
}

proof fn answers_add_up(responses: [Response], group: Text, answers: [Text]) {
  require every response in responses { answers.count_of(response.answer) == 1 }
  claim answers.sum(answer => times_given(responses, group, answer))
    == responses.count(response => response.group == group)

  if responses.last() is some(last) {
    earlier = responses[..responses.size - 1]
    answers_add_up(earlier, group, answers)

    // The last response adds to just one answer's count.
    one_more(
      answers,
      last.answer,
      Int(last.group == group),
      answer => times_given(earlier, group, answer),
      answer => times_given(responses, group, answer),
    )
  }
}

proof fn groups_add_up(responses: [Response], groups: [Text]) {
  require every response in responses { groups.count_of(response.group) == 1 }
  claim groups.sum(group => responses.count(response => response.group == group)) == responses.size

  if responses.last() is some(last) {
    earlier = responses[..responses.size - 1]
    groups_add_up(earlier, groups)
    prove responses == earlier + [last]
  }
}
