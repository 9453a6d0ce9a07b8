// Compares each pair of groups by an exact test of just their two rows.
import ./counts { Counts }
import ./exact_test { ExactTest }
import ./holm
import ./probability { Probability }
import ./verdict { Finding }

// `corrected.smallest` supposes that every pair has its most extreme table at once. No other tables
// can give this pair a smaller corrected p-value.
pub data Comparison { first: Text, second: Text, p: Probability, corrected: Finding }

// A group with no answers isn't compared, and so doesn't make the correction any harsher.
pub fn compare_pairs(counts: Counts) -> List<Comparison> {
  var pairs = List<Counts>()
  for first in 0..counts.groups.size {
    for second in first + 1..counts.groups.size {
      pair = Counts {
        groups: [counts.groups[first], counts.groups[second]],
        answers: counts.answers,
        cells: [counts.cells[first], counts.cells[second]],
      }

      if pair.group_totals().all(total => total > 0) { pairs.push(pair) }
    }
  }

  findings = pairs.map(pair => ExactTest(pair).finding())
  corrected = holm.correct(findings.map(finding => finding.p))
  smallest = holm.correct(findings.map(finding => finding.smallest))
  List.filled_by(pairs.size, at => Comparison {
    first: pairs[at].groups[0],
    second: pairs[at].groups[1],
    p: findings[at].p,
    corrected: Finding { p: corrected[at], smallest: smallest[at] },
  })
}
