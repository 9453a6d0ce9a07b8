// Holm's correction for making several comparisons at once.
import ./probability { Probability, at_most, at_most_is_transitive, multiple_at_most }

part proofs/holm

// Holm's rule, for a level below 1. Going up from the smallest p-value as far as `p`, each one has
// to be at most the level divided by the number that are left. Stating it without a sort means that
// ties and order can't matter.
pub spec fn passes(raw: [Probability], p: Probability, level: Probability) -> Bool {
  every other in raw {
    if at_most(other, p) { multiple_at_most(other, number_left(raw, other), level) }
  }
}

pub spec fn number_left(raw: [Probability], p: Probability) -> Int {
  raw.count(other => at_most(p, other))
}

pub spec fn each_at_most(smaller: [Probability], larger: [Probability]) -> Bool {
  smaller.size == larger.size and every at in 0..larger.size { at_most(smaller[at], larger[at]) }
}

// A corrected p-value is within a level exactly when it passes Holm's rule at that level.
pub spec fn is_correction(corrected: [Probability], raw: [Probability]) -> Bool {
  corrected.size == raw.size and every at in 0..raw.size {
    every level: Probability {
      if level.is_below_one() { at_most(corrected[at], level) == passes(raw, raw[at], level) }
    }
  }
}

// Returns the corrected p-values, in the same order.
pub fn correct(raw: [Probability]) -> List<Probability> {
  claim is_correction(result, raw)

  // No comparison ever looks stronger than it did.
  claim each_at_most(raw, result)

  products = raw.map(p => product(raw, p))
  raw.map(p => largest_product(raw, products, p))
}

spec fn is_product(raw: [Probability], p: Probability, product: Probability) -> Bool {
  every level: Probability {
    if level.is_below_one() {
      at_most(product, level) == multiple_at_most(p, number_left(raw, p), level)
    }
  }
}

fn product(raw: [Probability], p: Probability) -> Probability {
  claim is_product(raw, p, result)

  p.times(raw.count(other => p.is_at_most(other)))
}

fn largest_product(raw: [Probability], products: [Probability], p: Probability) -> Probability {
  proved require products.size == raw.size, raw.has(p)
  proved require every at in 0..raw.size { is_product(raw, raw[at], products[at]) }
  claim at_most(p, result)
  claim every level: Probability {
    if level.is_below_one() { at_most(result, level) == passes(raw, p, level) }
  }

  var largest = p
  for at, other in raw {
    invariant at_most(p, largest)
    invariant every level: Probability {
      at_most(largest, level)
        == (at_most(p, level) and every done in 0..at {
          if at_most(raw[done], p) { at_most(products[done], level) }
        })
    }

    if other.is_at_most(p) { largest = largest.max(products[at]) }
  }

  largest
}

// Making p-values smaller never stops one from passing. So a comparison that fails when they're all
// as small as they can be fails whatever they are.
proof fn best_case_passes_too(
  raw: [Probability],
  best: [Probability],
  at: Int,
  level: Probability,
) {
  require best.size == raw.size, 0 <= at < raw.size
  require every k in 0..raw.size { at_most(best[k], raw[k]) }
  claim if passes(raw, raw[at], level) { passes(best, best[at], level) }

  if passes(raw, raw[at], level) {
    prove every floor in best {
      if at_most(floor, best[at]) { multiple_at_most(floor, number_left(best, floor), level) }
    } by {
      one_step_passes(raw, best, raw[at], floor, level)
    }
  }
}

// So smaller p-values have smaller corrections.
pub proof fn correction_keeps_order(
  floors: [Probability],
  best: [Probability],
  raw: [Probability],
  corrected: [Probability],
) {
  require each_at_most(floors, raw), is_correction(best, floors), is_correction(corrected, raw)
  claim each_at_most(best, corrected)

  prove every at in 0..raw.size { at_most(best[at], corrected[at]) } by {
    best_case_passes_too(raw, floors, at, corrected[at])
  }
}
