// Compares each pair of groups by an exact test of just their two rows.
import ./counts { Counts }
import ./exact_test { ExactTest }
import ./floors { Floors }
import ./holm
import ./probability { Probability }
import ./verdict { Finding }

// `corrected.smallest` supposes that every pair is at its floor at once. No table with the same
// totals gives this pair a smaller corrected p-value, but there may be none that gives it that one.
pub data Comparison { first: Text, second: Text, p: Probability, corrected: Finding }

// A group with no answers isn't compared, and so doesn't make the correction any harsher.
pub fn compare_pairs(counts: Counts) -> List<Comparison> {
  var pairs = List<Counts>()
  for first in 0..counts.groups.size {
    for second in first + 1..counts.groups.size {
      pair = Counts {
        groups: [counts.groups[first], counts.groups[second]],
        answers: counts.answers,
        cells: [counts.cells[first], counts.cells[second]],
      }

      if pair.group_totals().all(total => total > 0) { pairs.push(pair) }
    }
  }

  raw = pairs.map(pair => ExactTest(pair).p_value())
  corrected = holm.correct(raw)
  var floors = Floors(counts.answer_totals())
  smallest =
    holm.correct(pairs.map(pair => floors.of_pair(pair.cells[0].sum(), pair.cells[1].sum())))

  List.filled_by(pairs.size, at => Comparison {
    first: pairs[at].groups[0],
    second: pairs[at].groups[1],
    p: raw[at],
    corrected: Finding { p: corrected[at], smallest: smallest[at] },
  })
}
