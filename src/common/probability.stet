// Probabilities as exact fractions. Nothing in this program is decided by a float.
import big { Nat }

// A fraction from 0 to 1. It needn't be in lowest terms, so compare with `is_at_most` and not `==`.
pub data Probability { part: Nat, whole: Nat }
  where not whole.is_zero() and part.compare(whole) <= 0

pub fn Probability.certain() -> Probability {
  Probability { part: Nat.from_u64(1), whole: Nat.from_u64(1) }
}

pub spec fn at_most(a: Probability, b: Probability) -> Bool {
  a.part.value() * b.whole.value() <= b.part.value() * a.whole.value()
}

pub proof fn at_most_is_transitive(a: Probability, b: Probability, c: Probability) {
  claim if at_most(a, b) and at_most(b, c) { at_most(a, c) }
}

pub fn Probability.is_at_most(self, other: Probability) -> Bool {
  claim result == at_most(self, other)

  @part.mul(other.whole).compare(other.part.mul(@whole)) <= 0
}

// Returns the larger of the two.
pub fn Probability.max(self, other: Probability) -> Probability {
  claim at_most(self, result)
  claim every level: Probability {
    at_most(result, level) == (at_most(self, level) and at_most(other, level))
  }

  if @is_at_most(other) { other } else { self }
}

pub spec fn Probability.is_below_one(self) -> Bool { @part.value() < @whole.value() }

pub spec fn multiple_at_most(p: Probability, factor: Int, level: Probability) -> Bool {
  factor * p.part.value() * level.whole.value() <= level.part.value() * p.whole.value()
}

// Multiplies, and stops at 1.
pub fn Probability.times(self, factor: Size) -> Probability {
  claim every level: Probability {
    if level.is_below_one() {
      at_most(result, level) == multiple_at_most(self, factor, level)
    }
  }

  part = @part.mul(Nat.from_u64(u64(factor)))
  if part.compare(@whole) > 0 { Probability.certain() } else { Probability { part, whole: @whole } }
}

// Returns the probability of either of two things that can't both happen.
pub fn Probability.plus(self, other: Probability) -> Probability {
  claim result.whole.value() == @whole.value() * other.whole.value()
  claim result.part.value()
    == @part.value() * other.whole.value() + other.part.value() * @whole.value()

  Probability {
    part: @part.mul(other.whole).add(other.part.mul(@whole)),
    whole: @whole.mul(other.whole),
  }
}

// Writes the fraction in lowest terms, such as "17/35" or "1".
pub fn Probability.fraction(self) -> Text {
  common = @part.gcd(@whole)
  part = quotient(@part, common)
  whole = quotient(@whole, common)
  if whole == Nat.from_u64(1) { "{part}" } else { "{part}/{whole}" }
}

// Divides, and rounds down.
pub fn quotient(dividend: Nat, divisor: Nat) -> Nat {
  require not divisor.is_zero()
  claim result.value() == dividend.value() / divisor.value()

  division = dividend.div_rem(divisor) else panic("the divisor isn't zero")
  take division.quotient
}
