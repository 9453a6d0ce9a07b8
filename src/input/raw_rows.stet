// Reads raw rows, which have a line for each respondent.
import /src/common/counts { are_distinct }
import ./bad_input { BadInput }
import ./omission { Omitted }
import ./sheet { Columns, Record, Sheet, has_lines, read_sheet }
import ./survey { Response, Survey }

pub fn read_rows(text: Str, columns: Columns, omitted: Omitted = Omitted.nothing()) -> Survey {
  claim if succeeds { result.counts.total() > 0 }
  claim if succeeds {
    are_distinct(result.counts.answers) and result.counts.method == :fisher
  }

  // The counts are those of the two columns that were chosen.
  claim if succeeds {
    sheet = read_sheet(text, :rows(columns))
    (group_at, answer_at) = choose_columns(sheet.header, columns)
    every g, group in result.counts.groups {
      every a, answer in result.counts.answers {
        result.counts.cells[g][a] == sheet.body.count(
          record => record.cells.get(group_at) == group and record.cells.get(answer_at) == answer
        )
      }
    }
  }

  // No omitted answer is tested. Its rows are counted under its own name instead.
  claim if succeeds {
    sheet = read_sheet(text, :rows(columns))
    (group_at, answer_at) = choose_columns(sheet.header, columns)
    result.omissions.size == omitted.answers.size and every at, answer in omitted.answers {
      not result.counts.answers.has(answer)
        and result.omissions[at].answer == answer
        and result.omissions[at].times == sheet.body.count(
          record => record.cells.get(group_at) != "" and record.cells.get(answer_at) == answer
        )
    }
  }

  // Only a blank in one of those columns gets a row left out.
  claim if succeeds {
    sheet = read_sheet(text, :rows(columns))
    (group_at, answer_at) = choose_columns(sheet.header, columns)
    result.left_out == sheet.body.count(
      record => record.cells.get(group_at) == "" or record.cells.get(answer_at) == ""
    )
  }

  // A first line that could be a respondent is warned of, whatever is omitted.
  claim if succeeds {
    sheet = read_sheet(text, :rows(columns))
    (group_at, answer_at) = choose_columns(sheet.header, columns)
    result.header_looks_like_data
      == (repeats_name(sheet, group_at) or repeats_name(sheet, answer_at))
  }

  // Every line of the CSV after the header is counted once, or is among those left out or omitted.
  claim if succeeds {
    times_omitted = result.omissions.sum(each => each.times)
    has_lines(text, 1 + result.counts.number_of_answers() + result.left_out + times_omitted)
  }

  Sheet { header, body } = take read_sheet(text, :rows(columns))
  (group_at, answer_at) = choose_columns(header, columns)

  // It's probably a title, and the real header below it would be counted as a respondent.
  if header.cells[group_at].is_empty() or header.cells[answer_at].is_empty() {
    fail header.problem("the group and answer columns need names")
  }

  responses =
    body.map(record => Response { group: record.cells[group_at], answer: record.cells[answer_at] })
  written = survey.count(responses)
  counts = omitted.delete_from(written.counts)
  prove every answer in omitted.answers {
    omission.total_under(answer, written.counts)
      == responses.count(response => response.group != "" and response.answer == answer)
  } by {
    omission.total_of_only_column(answer, written.counts)
  }

  if counts.total() <= 0 { fail BadInput { message: "there are no answers to test" } }

  // This isn't refused, since a column called "smoker" may well hold "smoker" and "nonsmoker".
  header_recurs = responses.any(
    response => response.group == header.cells[group_at]
      or response.answer == header.cells[answer_at]
  )

  Survey {
    counts,
    left_out: written.left_out,
    omissions: omitted.count_in(written.counts),
    header_looks_like_data: header_recurs,
  }
}

spec fn repeats_name(sheet: Sheet, column: Int) -> Bool {
  any record in sheet.body { record.cells.get(column) == sheet.header.cells.get(column) }
}

fn choose_columns(header: Record, columns: Columns) -> (Size, Size) {
  if header.cells.size < 2 {
    fail header.problem("expected a group column and an answer column")
  }

  // The real header is probably below it, and would be counted as a respondent.
  if header.cells.all(name => name.is_empty()) { fail header.problem("the header is blank") }

  group = find_column(header, columns.group)
  answer = find_column(header, columns.answer)
  match (group, answer) {
    (some(a), some(b)) if a == b => fail BadInput { message: "--group and --answer are one column" }
    (some(a), some(b)) => (a, b)
    _ if header.cells.size > 2 => fail BadInput {
      message: "choose two columns with --group and --answer, from {column_list(header)}",
    }
    (some(a), none) => (a, 1 - a)
    (none, some(b)) => (1 - b, b)
    (none, none) => (0, 1)
  }
}

fn find_column(header: Record, wanted: Text?) -> Size? {
  name = try wanted
  at = header.cells.find(name)
    else fail header.problem("there's no column \"{name}\" among {column_list(header)}")
  if header.cells[at + 1..].has(name) { fail header.problem("the column \"{name}\" appears twice") }
  at
}

fn column_list(header: Record) -> Text { header.cells.map(name => "\"{name}\"").join(", ") }
