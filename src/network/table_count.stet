import big { Nat }
import /src/common/counts { Counts }
import /src/proofs/tables { tables_with }
import ./arrangement { Arrangement }
import ./network { Network }

// Returns how many tables have the same totals, whichever test they're for. The network counts them
// without weighing.
pub fn count_tables(counts: Counts) -> Nat {
  require counts.total() > 0
  claim result.value() == tables_with(counts.row_sums(), counts.column_sums()).size

  arrangement = Arrangement(counts)
  proof arrangement.keeps_likelihoods(counts)
  Network(arrangement.totals()).all().tables
}
