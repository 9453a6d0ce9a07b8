import big { Nat }
import ./probability { Probability }

// A possible p-value, the number of tables that have it, and one of them.
pub data Outcome { p: Probability, tables: Nat, example: Example, is_observed: Bool }

// A table with the same totals as the one that was tested, and its groups and answers in that
// order.
pub data Example { cells: List<List<Int>> } where cells.all(row => row.all(count => count >= 0))
