// Holm's correction for making several comparisons at once.
import ./probability { Probability, at_most }

// Returns the corrected p-values, in the same order.
//
// Holm's method sorts the p-values, multiplies each by the number that are left, and carries the
// largest product forward. This says the same without a sort, so that ties and order can't matter.
pub fn correct(raw: [Probability]) -> List<Probability> {
  products = raw.map(p => p.times(raw.count(other => p.is_at_most(other))))
  raw.map(p => {
    var largest = p
    for at, other in raw {
      if other.is_at_most(p) and largest.is_at_most(products[at]) { largest = products[at] }
    }

    largest
  })
}
