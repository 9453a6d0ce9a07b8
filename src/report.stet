// Writes the report that the analyst reads.
import unicode
import ./counts { Counts }
import ./exact_test { ExactTest }
import ./input { Survey }
import ./level { Level }

pub fn write(survey: Survey, level: Level) -> Text {
  require survey.counts.total() > 0

  counts = survey.counts
  exact = ExactTest(counts)
  sections: List<Text> = [survey_section(survey), overall_section(exact, level)]
  sections.join("\n")
}

fn survey_section(survey: Survey) -> Text {
  var text = table_with_totals(survey.counts)
  if survey.left_out > 0 {
    text += "Left out {survey.left_out.with_noun("row", "rows")} with a blank group or answer.\n"
  }

  text
}

fn table_with_totals(counts: Counts) -> Text {
  var lines: List<List<Text>> = [labeled("", counts.answers + ["Total"])]
  for at, row in counts.cells {
    lines.push(labeled(counts.groups[at], numbers(row + [row.sum()])))
  }

  lines.push(labeled("Total", numbers(counts.answer_totals() + [counts.total()])))
  var alignments = List.filled(lines[0].size, unicode.Align.right)
  alignments[0] = :left
  unicode.format_table(lines, alignments)
}

fn labeled(label: Str, take cells: List<Text>) -> List<Text> {
  cells.insert(0, label)
  cells
}

fn numbers(counts: [Int]) -> List<Text> { counts.map(count => "{count}") }

fn overall_section(exact: ExactTest, level: Level) -> Text {
  p = exact.p_value()
  verdict = if level.is_reached_by(p) { "significant" } else { "not significant" }
  lines: List<List<Text>> = [
    ["Tables with these totals:", "{exact.tables()}".with_commas()],
    ["p-value:", "{level.show(p)} (exactly {p.fraction()})"],
    ["Verdict:", "{verdict} at {level}"],
  ]

  unicode.format_table(lines, [])
}
