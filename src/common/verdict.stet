import ./level { Level }
import ./probability { Probability, at_most }

// A p-value, and one that no table with the same totals goes below.
pub data Finding { p: Probability, smallest: Probability }

// `:out_of_reach` means that no table with the same totals would be significant either.
pub type Verdict = significant | not_significant | out_of_reach

pub fn Finding.verdict(self, level: Level) -> Verdict {
  claim (result == :significant) == at_most(@p, level.limit)
  claim (result == :out_of_reach)
    == (not at_most(@p, level.limit) and not at_most(@smallest, level.limit))

  // The analyst is never told to give up on totals that have a significant table.
  claim every other: Probability {
    if result == :out_of_reach and at_most(@smallest, other) { not at_most(other, level.limit) }
  }

  if level.is_reached_by(@p) { return :significant }
  if level.is_reached_by(@smallest) { :not_significant } else { :out_of_reach }
}
