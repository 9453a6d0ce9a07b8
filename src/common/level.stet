// The significance level, and how a p-value is written beside it.
import big { Nat }
import ./probability { Probability, at_most, quotient }

const usual_digits = 4

// A decimal number from 0 to 1, which is `digits` divided by 10 to the power `places`.
type Rounded { digits: Nat, places: Size }

// A significance level, above 0 and below 1.
pub type Level { pub readonly limit: Probability, written: Rounded }
  // The level that's printed is the one that decides.
  claim @limit.part == @written.digits and @limit.whole == power_of_ten(@written.places)

pub Level is Shown {
  fn text(self) -> Text { @written.plain() }
}

pub Level is FromText {
  misfit = "must be above 0 and below 1, such as 0.05 or 5%"

  fn read(text: Str) -> Level? {
    percent = text.strip_suffix("%")
    (before, after) = (percent else text).cut('.')
    decimals = after else ""
    digits = try Nat.parse_decimal(before + decimals)
    written = Rounded { digits, places: decimals.size + if percent is none { 0 } else { 2 } }
    if digits.is_zero() or digits.compare(power_of_ten(written.places)) >= 0 { return none }
    Level { limit: written.probability(), written }
  }
}

pub fn Level.usual() -> Level { Level.read("0.05") else panic("0.05 is a level") }

pub fn Level.is_reached_by(self, p: Probability) -> Bool {
  claim result == at_most(p, @limit)

  p.is_at_most(@limit)
}

pub fn Level.show(self, p: Probability) -> Text {
  // The number that's written is on the same side of the level as `p`.
  claim p.part.is_zero()
    or any Rounded.short(shown) returned text {
      result == text and at_most(shown.probability(), @limit) == at_most(p, @limit)
    }

  if p.part.is_zero() { return "0" }
  @rounded(p).short()
}

// Rounds `p` to four significant digits, or to more if four would put it on the wrong side of the
// level. The loop ends because the level is itself a decimal.
fn Level.rounded(self, p: Probability) -> Rounded {
  claim at_most(result.probability(), @limit) == at_most(p, @limit)

  var places = first_digit_place(p) + usual_digits - 1
  while @is_reached_by(round(p, places).probability()) != @is_reached_by(p) { places += 1 }
  round(p, places)
}

// Returns how many places after the point the first digit other than 0 is.
fn first_digit_place(p: Probability) -> Size {
  require not p.part.is_zero()

  // Each bit that the part is shorter by, after the first, is worth over 0.301 places.
  var place = max(p.whole.bit_length() - p.part.bit_length() - 1, 0) * 301 / 1_000
  var scaled = p.part.mul(power_of_ten(place))
  while scaled.compare(p.whole) < 0 {
    scaled = scaled.mul(Nat.from_u64(10))
    place += 1
  }

  place
}

// Rounds to the nearest, with a half going up.
fn round(p: Probability, places: Size) -> Rounded {
  doubled = p.part.mul(power_of_ten(places)).shl(1)
  Rounded { digits: quotient(doubled.add(p.whole), p.whole.shl(1)), places }
}

fn power_of_ten(exponent: Size) -> Nat { Nat.from_u64(10).pow(exponent) }

fn Rounded.probability(self) -> Probability {
  Probability { part: @digits, whole: power_of_ten(@places) }
}

fn Rounded.plain(self) -> Text {
  padded = @digits.decimal().pad_start(@places + 1, '0')
  point = padded.size - @places
  with_point(padded[..point], padded[point..])
}

// Writes a number below 0.0001 with an exponent, as in "1.5e-7".
fn Rounded.short(self) -> Text {
  digits = @digits.decimal()
  exponent = digits.size - 1 - @places
  if exponent >= -4 { @plain() } else { "{with_point(digits[..1], digits[1..])}e{exponent}" }
}

fn with_point(units: Str, decimals: Str) -> Text {
  var needed = decimals
  while needed.strip_suffix("0") is some(shorter) { needed = shorter }
  if needed.is_empty() { units } else { "{units}.{needed}" }
}
