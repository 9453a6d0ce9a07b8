// Writes the report that the analyst reads.
import big { Nat }
import unicode
import ./analysis/analysis { Analysis }
import ./analysis/empty_groups { FullRows, full_table }
import ./common/counts { Counts }
import ./common/level { Level }
import ./common/method { Method }
import ./common/outcome { Outcome }
import ./common/probability { Probability, at_most }
import ./common/verdict { Finding, Verdict }
import ./input/omission { Omission }
import ./input/survey { Survey }
import ./input/totals { Direction }
import ./pairs/follow_up { Comparison }
import ./pairs/pair { pairs_among }
import ./ranks/ranking { Ranking }

pub fn write(survey: Survey, level: Level, lists_outcomes: Bool) -> Text {
  require survey.counts.total() > 0

  // The report starts with the analyst's table, and then the test of that table at her level.
  claim any overall_section(tested, _, used_level) returned overall {
    tested.counts() == survey.counts
      and used_level == level
      and result.starts_with(survey_section(survey) + "\n" + overall)
  }

  // It has the comparisons of her pairs, if there are several.
  spec compared = follow_up.compare_pairs(survey.counts)
  claim if compared.size > 1 {
    result.contains(pairs_section(compared, survey.counts.method, level))
  }

  counts = survey.counts
  tested = Analysis(counts)
  finding = tested.finding()
  var sections: List<Text> = [survey_section(survey), overall_section(tested, finding, level)]
  spec opening = sections
  if counts.method == :kruskal_wallis { sections.push(mean_ranks_section(counts)) }
  if not finding.p.is_at_most(finding.smallest) {
    example = full_table(tested.most_extreme(), counts)
    sections.push("A table with the smallest possible p-value:\n" + table_with_totals(example))
  }

  // With only two groups, the overall test has already compared them.
  if pairs_among(counts.group_totals()).size > 1 {
    sections.push(pairs_section(follow_up.compare_pairs(counts), counts.method, level))
  }

  if lists_outcomes {
    sections.push(outcomes_section(tested.outcomes(), counts, level))
  }

  // The later sections leave the first two alone.
  prove sections.size >= 2 and sections[0] == opening[0] and sections[1] == opening[1]
  prove sections.join("\n").starts_with(opening[0] + "\n" + opening[1])
  sections.join("\n")
}

fn survey_section(survey: Survey) -> Text {
  claim result.starts_with(
    table_with_totals(survey.counts)
      + (if survey.left_out > 0 { left_out_line(survey.left_out) } else { "" })
      + omission_lines(survey.omissions)
  )

  claim if survey.header_looks_like_data { result.contains(header_warning) }
  claim if survey.totals_row is some(name) { result.contains(totals_warning(:row, name)) }
  claim if survey.totals_column is some(name) { result.contains(totals_warning(:column, name)) }

  var text = table_with_totals(survey.counts)
  if survey.left_out > 0 { text += left_out_line(survey.left_out) }
  text += omission_lines(survey.omissions)
  if survey.header_looks_like_data { text += header_warning }
  if survey.totals_row is some(name) { text += totals_warning(:row, name) }
  if survey.totals_column is some(name) { text += totals_warning(:column, name) }
  text
}

const header_warning =
  "The first line looks like data, but was taken as the header and isn't counted.\n"

// Formatting this as a table shows the name as the tables do, without its control characters.
fn totals_warning(direction: Direction, name: Str) -> Text {
  warning = "The {direction.name} \"{name}\" adds up the others, but was tested as data."
  unicode.format_table([[warning]], [])
}

fn left_out_line(rows: Int) -> Text {
  "Left out {rows.with_noun("row", "rows")} with a blank group or answer.\n"
}

fn omission_lines(omissions: [Omission]) -> Text {
  unicode.format_table(omissions.map(omission => [omission_line(omission)]), [])
}

fn omission_line(omission: Omission) -> Text {
  "Left out {omission.times.with_noun("answer", "answers")} of \"{omission.answer}\"."
}

fn table_with_totals(counts: Counts) -> Text {
  var lines: List<List<Text>> = [labeled("", counts.answers + ["Total"])]
  for at, row in counts.cells {
    lines.push(labeled(counts.groups[at], numbers(row + [row.sum()])))
  }

  lines.push(labeled("Total", numbers(counts.answer_totals() + [counts.total()])))
  var alignments = List.filled(lines[0].size, unicode.Align.right)
  alignments[0] = :left
  unicode.format_table(lines, alignments)
}

fn labeled(label: Str, take cells: List<Text>) -> List<Text> {
  cells.insert(0, label)
  cells
}

fn numbers(counts: [Int]) -> List<Text> { counts.map(count => "{count}") }

fn overall_section(tested: Analysis, finding: Finding, level: Level) -> Text {
  spec counts = tested.counts()
  proved require counts.has_p_value(finding.p), counts.has_smallest_p_value(finding.smallest)
  claim result
    == unicode.format_table(
      method_lines(tested.counts().method) + overall_lines(tested, finding, level),
      [],
    ) + if counts.could_be_significant_at(level.limit) { "" } else { out_of_reach_line(level) }

  proof counts.p_values_decide(finding.p, finding.smallest, level.limit)
  var text = unicode.format_table(
    method_lines(tested.counts().method) + overall_lines(tested, finding, level),
    [],
  )
  if finding.verdict(level) == :out_of_reach { text += out_of_reach_line(level) }
  text
}

fn method_lines(method: Method) -> List<List<Text>> {
  match method {
    :fisher => []
    :kruskal_wallis => [["Test:", "exact Kruskal-Wallis"]]
  }
}

fn overall_lines(tested: Analysis, finding: Finding, level: Level) -> List<List<Text>> {
  proved require tested.counts().has_p_value(finding.p),
    tested.counts().has_smallest_p_value(finding.smallest)
  claim result.size == 4
  claim result[1] == ["p-value:", with_fraction(finding.p, level)]
  claim result[2] == ["Smallest possible p-value:", with_fraction(finding.smallest, level)]
  claim result[3] == [
    "Verdict:",
    if tested.counts().is_significant_at(level.limit) {
      "significant at {level}"
    } else {
      "not significant at {level}"
    },
  ]

  proof tested.counts().p_values_decide(finding.p, finding.smallest, level.limit)
  [
    ["Tables with these totals:", "{tested.tables()}".with_commas()],
    ["p-value:", with_fraction(finding.p, level)],
    ["Smallest possible p-value:", with_fraction(finding.smallest, level)],
    ["Verdict:", "{significance(finding.p, level)} at {level}"],
  ]
}

fn out_of_reach_line(level: Level) -> Text {
  "No table with these totals could be significant at {level}.\n"
}

fn significance(p: Probability, level: Level) -> Text {
  if level.is_reached_by(p) { "significant" } else { "not significant" }
}

fn with_fraction(p: Probability, level: Level) -> Text {
  claim result.starts_with(level.show(p) + " ")

  "{level.show(p)} (exactly {p.fraction()})"
}

fn mean_ranks_section(counts: Counts) -> Text {
  ranking = Ranking(counts)
  var lines = List<List<Text>>()
  for at, row in counts.cells {
    if row.sum() > 0 { lines.push([counts.groups[at], ranking.mean_rank(row)]) }
  }

  "Mean ranks:\n" + unicode.format_table(lines, [:left, :right])
}

fn pairs_section(pairs: [Comparison], method: Method, level: Level) -> Text {
  claim result.ends_with(unicode.format_table(pair_lines(pairs, method, level), []))

  "Pairs of groups, with Holm's correction for {pairs.size} comparisons:\n"
    + unicode.format_table(pair_lines(pairs, method, level), [])
}

fn pair_lines(pairs: [Comparison], method: Method, level: Level) -> List<List<Text>> {
  claim result.size == 1 + pairs.size
  claim every at, pair in pairs { result[1 + at] == pair_line(pair, method, level) }

  var heading: List<List<Text>> = [["Pair", "p-value", "Corrected", "At best", "Verdict"]]
  if method == :kruskal_wallis { heading[0].insert(1, "Higher") }
  heading + pairs.map(pair => pair_line(pair, method, level))
}

fn pair_line(pair: Comparison, method: Method, level: Level) -> List<Text> {
  spec corrected = pair.corrected.p
  spec best = pair.corrected.smallest
  spec extra = Int(method == :kruskal_wallis)
  claim result.size == 5 + extra and result[0] == "{pair.first} vs {pair.second}"
  claim if method == :kruskal_wallis { result[1] == (pair.higher else "neither") }
  claim result[1 + extra] == level.show(pair.p)
    and result[2 + extra] == level.show(corrected)
    and result[3 + extra] == level.show(best)
  claim (result[4 + extra] == "significant") == at_most(corrected, level.limit)
  claim (result[4 + extra] == "could never be significant")
    == not (at_most(corrected, level.limit) or at_most(best, level.limit))

  var line: List<Text> = [
    "{pair.first} vs {pair.second}",
    level.show(pair.p),
    level.show(pair.corrected.p),
    level.show(pair.corrected.smallest),
    verdict_words(pair.corrected.verdict(level)),
  ]

  if method == :kruskal_wallis { line.insert(1, pair.higher else "neither") }
  line
}

table verdict_words(verdict: Verdict) -> Str {
  :significant     => "significant"
  :not_significant => "not significant"
  :out_of_reach    => "could never be significant"
}

fn outcomes_section(outcomes: [Outcome], counts: Counts, level: Level) -> Text {
  var example = FullRows(counts, spaced)
  var lines: List<List<Text>> = [["p-value", "Tables", "Verdict", "Example"]]
  var significant = Nat.zero()
  for outcome in outcomes {
    if level.is_reached_by(outcome.p) { significant = significant.add(outcome.tables) }
    example.set_to(outcome.example)
    var line: List<Text> = [
      level.show(outcome.p),
      "{outcome.tables}".with_commas(),
      significance(outcome.p, level),
      example.rows.join(" / "),
    ]

    if outcome.is_observed { line.push("<- your p-value") }
    lines.push(line)
  }

  "Every possible p-value, with a slash between the groups of each example:\n"
    + unicode.format_table(lines, [:left, :right])
    + "Tables that would be significant at {level}: {"{significant}".with_commas()}\n"
}

fn spaced(row: [Int]) -> Text { numbers(row).join(" ") }
