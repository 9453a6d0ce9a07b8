// Decides when a partial table needn't be followed any further.
import big { Nat }
import /src/common/probability { quotient }
import /src/network/network { Endings }

// The weights that are wanted one by one, including both ends.
pub data Window { low: Nat, high: Nat }

// Where the tables that a partial one can become are, compared with the window.
pub type Fate = all_lighter | all_heavier | undecided

// Returns the fate of a partial table that has this weight and these endings.
pub fn Window.fate(self, partial: Nat, endings: Endings) -> Fate {
  claim every ending in endings.weights.listed {
    match result {
      :all_lighter => partial.value() * ending < @low.value()
      :all_heavier => partial.value() * ending > @high.value()
      :undecided => true
    }
  }

  if partial.mul(endings.lightest).compare(@high) > 0 { return :all_heavier }
  if partial.mul(endings.heaviest).compare(@low) < 0 { :all_lighter } else { :undecided }
}

// The products of factorials that decide a bundle's fate at one node. Its weight is the node's
// scale divided by its product, so a larger product means a lighter table.
pub type Limits { heavier_up_to: Nat, lighter_above: Nat }

pub fn Limits.new(scale: Nat, endings: Endings, window: Window) -> Limits {
  Limits {
    heavier_up_to: quotient(scale.mul(endings.lightest), window.high.add(Nat.from_u64(1))),
    lighter_above: quotient(scale.mul(endings.heaviest), window.low),
  }
}

pub fn Limits.fate(self, product: Nat) -> Fate {
  if product.compare(@heavier_up_to) <= 0 { return :all_heavier }
  if product.compare(@lighter_above) > 0 { :all_lighter } else { :undecided }
}

// A table that's settled early is on the side that it was given, and so never ties with one in the
// window. Its weight is that of its partial table times that of its ending.
pub proof fn early_fates_are_right(
  scale: Nat,
  product: Nat,
  partial: Int,
  endings: Endings,
  window: Window,
) {
  require product.value() > 0, scale.value() == partial * product.value()

  claim if Limits.new(scale, endings, window) returns limits {
    every ending in endings.weights.listed {
      match limits.fate(product) {
        :all_lighter => partial * ending < window.low.value()
        :all_heavier => partial * ending > window.high.value()
        :undecided => true
      }
    }
  }

  too_heavy = window.high.value() + 1
  low = window.low.value()
  prove every ending in endings.weights.listed {
    (if product.value() <= scale.value() * endings.lightest.value() / too_heavy {
      partial * ending >= too_heavy
    })
      and (if low > 0 and product.value() > scale.value() * endings.heaviest.value() / low {
        partial * ending < low
      })
  } by {
    // If the lightest ending is too heavy, then so is this one.
    limit_is_safe(partial, product.value(), endings.lightest.value(), ending, too_heavy)
    if low > 0 {
      // The same goes if the heaviest is too light.
      limit_is_safe(partial, product.value(), ending, endings.heaviest.value(), low)
    }
  }
}

proof fn limit_is_safe(partial: Int, product: Int, less: Int, more: Int, weight: Int) {
  require partial >= 0, product > 0, 0 <= less <= more, weight > 0
  claim if product <= partial * product * less / weight { partial * more >= weight }
  claim if product > partial * product * more / weight { partial * less < weight }
}
