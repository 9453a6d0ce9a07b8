// Holm's correction for making several comparisons at once.
import /src/common/probability { Probability, at_most, at_most_is_transitive, multiple_at_most }
import ./ordering { is_smallest_first, number_up_to, smallest_first }

part proofs/holm

// Holm's rule, for a level below 1. Going up from the smallest p-value as far as `p`, each one has
// to be at most the level divided by the number that are left. Stating it without a sort means that
// ties and order can't matter.
pub spec fn passes(raw: [Probability], p: Probability, level: Probability) -> Bool {
  every other in raw {
    if at_most(other, p) { multiple_at_most(other, number_left(raw, other), level) }
  }
}

pub spec fn number_left(raw: [Probability], p: Probability) -> Int {
  raw.count(other => at_most(p, other))
}

pub spec fn each_at_most(smaller: [Probability], larger: [Probability]) -> Bool {
  smaller.size == larger.size and every at in 0..larger.size { at_most(smaller[at], larger[at]) }
}

// A corrected p-value is within a level exactly when it passes Holm's rule at that level.
pub spec fn is_correction(corrected: [Probability], raw: [Probability]) -> Bool {
  corrected.size == raw.size and every at in 0..raw.size {
    every level: Probability {
      if level.is_below_one() { at_most(corrected[at], level) == passes(raw, raw[at], level) }
    }
  }
}

// Returns the corrected p-values, in the same order.
pub fn correct(raw: [Probability]) -> List<Probability> {
  claim is_correction(result, raw)

  // No comparison ever looks stronger than it did.
  claim each_at_most(raw, result)

  // Hundreds of groups have tens of thousands of pairs, which are too many to compare with each
  // other.
  sorted = smallest_first(raw)
  largest = largest_products(sorted)
  proof order_is_ignored(raw, sorted)
  raw.map(p => corrected_among(sorted, largest, p))
}

// True if this is the largest product among the first p-values, as far as a level below 1 can tell.
spec fn is_largest_product(largest: Probability, sorted: [Probability], end: Int) -> Bool {
  0 <= end <= sorted.size and every level: Probability {
    if level.is_below_one() {
      at_most(largest, level)
        == every at in 0..end { multiple_at_most(sorted[at], sorted.size - at, level) }
    }
  }
}

// Multiplies each p-value by the number from there on, and carries the largest product forward.
fn largest_products(sorted: [Probability]) -> List<Probability> {
  claim result.size == sorted.size
  claim every at, largest in result { is_largest_product(largest, sorted, at + 1) }

  var all = List<Probability>()
  for at, p in sorted {
    invariant all.size == at
    invariant every done, largest in all { is_largest_product(largest, sorted, done + 1) }

    product = p.times(sorted.size - at)
    largest = if at > 0 { all[at - 1].max(product) } else { product }
    all.push(largest)
  }

  all
}

fn corrected_among(sorted: [Probability], largest: [Probability], p: Probability) -> Probability {
  proved require is_smallest_first(sorted), sorted.has(p), largest.size == sorted.size
  proved require every at, product in largest { is_largest_product(product, sorted, at + 1) }
  claim at_most(p, result)
  claim every level: Probability {
    if level.is_below_one() { at_most(result, level) == passes(sorted, p, level) }
  }

  end = number_up_to(sorted, p)
  prove every level: Probability {
    passes(sorted, p, level)
      == every at in 0..end { multiple_at_most(sorted[at], sorted.size - at, level) }
  } by {
    passes_in_order(sorted, p, end, level)
  }

  proof product_is_no_smaller(largest[end - 1], sorted, end, p)
  largest[end - 1]
}

// Making p-values smaller never stops one from passing. So a comparison that fails when they're all
// as small as they can be fails whatever they are.
proof fn best_case_passes_too(
  raw: [Probability],
  best: [Probability],
  at: Int,
  level: Probability,
) {
  require best.size == raw.size, 0 <= at < raw.size
  require every k in 0..raw.size { at_most(best[k], raw[k]) }
  claim if passes(raw, raw[at], level) { passes(best, best[at], level) }

  if passes(raw, raw[at], level) {
    prove every floor in best {
      if at_most(floor, best[at]) { multiple_at_most(floor, number_left(best, floor), level) }
    } by {
      one_step_passes(raw, best, raw[at], floor, level)
    }
  }
}

// So smaller p-values have smaller corrections.
pub proof fn correction_keeps_order(
  floors: [Probability],
  best: [Probability],
  raw: [Probability],
  corrected: [Probability],
) {
  require each_at_most(floors, raw), is_correction(best, floors), is_correction(corrected, raw)
  claim each_at_most(best, corrected)

  prove every at in 0..raw.size { at_most(best[at], corrected[at]) } by {
    best_case_passes_too(raw, floors, at, corrected[at])
  }
}
