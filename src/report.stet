// Writes the report that the analyst reads.
import unicode
import ./counts { Counts }
import ./exact_test { ExactTest }
import ./follow_up { Comparison }
import ./input { Survey }
import ./level { Level }
import ./probability { Probability }
import ./verdict { Finding, Verdict }

pub fn write(survey: Survey, level: Level) -> Text {
  require survey.counts.total() > 0

  counts = survey.counts
  exact = ExactTest(counts)
  finding = exact.finding()
  var sections: List<Text> = [survey_section(survey), overall_section(exact, finding, level)]
  if not finding.p.is_at_most(finding.smallest) {
    sections.push(
      "A table with the smallest possible p-value:\n" + table_with_totals(exact.most_extreme())
    )
  }

  // With only two groups, the overall test has already compared them.
  pairs = follow_up.compare_pairs(counts)
  if pairs.size > 1 { sections.push(pairs_section(pairs, level)) }
  sections.join("\n")
}

fn survey_section(survey: Survey) -> Text {
  var text = table_with_totals(survey.counts)
  if survey.left_out > 0 {
    text += "Left out {survey.left_out.with_noun("row", "rows")} with a blank group or answer.\n"
  }

  text
}

fn table_with_totals(counts: Counts) -> Text {
  var lines: List<List<Text>> = [labeled("", counts.answers + ["Total"])]
  for at, row in counts.cells {
    lines.push(labeled(counts.groups[at], numbers(row + [row.sum()])))
  }

  lines.push(labeled("Total", numbers(counts.answer_totals() + [counts.total()])))
  var alignments = List.filled(lines[0].size, unicode.Align.right)
  alignments[0] = :left
  unicode.format_table(lines, alignments)
}

fn labeled(label: Str, take cells: List<Text>) -> List<Text> {
  cells.insert(0, label)
  cells
}

fn numbers(counts: [Int]) -> List<Text> { counts.map(count => "{count}") }

fn overall_section(exact: ExactTest, finding: Finding, level: Level) -> Text {
  verdict = finding.verdict(level)
  words = if verdict == :significant { "significant" } else { "not significant" }
  lines: List<List<Text>> = [
    ["Tables with these totals:", "{exact.tables()}".with_commas()],
    ["p-value:", with_fraction(finding.p, level)],
    ["Smallest possible p-value:", with_fraction(finding.smallest, level)],
    ["Verdict:", "{words} at {level}"],
  ]

  var text = unicode.format_table(lines, [])
  if verdict == :out_of_reach {
    text += "No table with these totals could be significant at {level}.\n"
  }

  text
}

fn with_fraction(p: Probability, level: Level) -> Text {
  "{level.show(p)} (exactly {p.fraction()})"
}

fn pairs_section(pairs: [Comparison], level: Level) -> Text {
  var lines: List<List<Text>> = [["Pair", "p-value", "Corrected", "At best", "Verdict"]]
  for pair in pairs {
    lines.push([
      "{pair.first} vs {pair.second}",
      level.show(pair.p),
      level.show(pair.corrected.p),
      level.show(pair.corrected.smallest),
      verdict_words(pair.corrected.verdict(level)),
    ])
  }

  "Pairs of groups, with Holm's correction for {pairs.size} comparisons:\n"
    + unicode.format_table(lines, [])
}

table verdict_words(verdict: Verdict) -> Str {
  :significant     => "significant"
  :not_significant => "not significant"
  :out_of_reach    => "could never be significant"
}
