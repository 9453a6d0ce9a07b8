import big { Nat }
import ./counts { Counts }
import ./probability { Probability }

// A possible p-value, the number of tables that have it, and one of them.
pub data Outcome { p: Probability, tables: Nat, example: Counts, is_observed: Bool }
