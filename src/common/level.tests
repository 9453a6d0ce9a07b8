import /src/testing/helpers { level_of, ratio }

test "a level is a decimal or a percentage" {
  expect "{level_of(each("0.05", ".05", "0.0500", "5%", "5.0%"))}" == "0.05"
  expect "{level_of("0.001%")}" == "0.00001"
}

test "a level is above 0 and below 1" {
  text = each("", ".", "%", "0", "0.0", "1", "1.0", "5", "100%", "-0.05", "0,05", "0.0.5", "nan")
  expect Level.read(text) is none
}

test "a p-value equal to the level is significant" {
  expect level_of("0.05").is_reached_by(ratio(1, 20))
  expect level_of("0.3").is_reached_by(ratio(3, 10))
  expect not level_of("0.05").is_reached_by(ratio(10_000_000_000_000_001, 200_000_000_000_000_000))
}

test "a p-value has four significant digits" {
  level = Level.usual()
  expect level.show(ratio(17, 35)) == "0.4857"
  expect level.show(ratio(2, 3)) == "0.6667"
  expect level.show(ratio(1, 20)) == "0.05"
  expect level.show(ratio(1, 1)) == "1"
  expect level.show(ratio(0, 1)) == "0"
  expect level.show(ratio(1, 7_000)) == "0.0001429"
  expect level.show(ratio(1, 70_000)) == "1.429e-5"
  expect level.show(ratio(999_999, 1_000_000_000_000)) == "1e-6"
}

test "a tiny p-value has four significant digits too" (digits: u16, zeros: u16, unit: u32) {
  written = "{1_000 + Int(digits) % 9_000}"
  exponent = 5 + Int(zeros) % 7_000
  common = Nat.from_u64(u64(unit) + 1)
  p = Probability {
    part: Nat.from_u64(1_000 + u64(digits) % 9_000).mul(common),
    whole: Nat.from_u64(10).pow(exponent + 3).mul(common),
  }

  expect Level.usual().show(p) == "{with_point(written[..1], written[1..])}e-{exponent}"
}

test "a p-value near the level gets the digits that show which side it's on" {
  expect Level.usual().show(ratio(5_000_004, 100_000_000)) == "0.05000004"
  expect level_of("0.666667").show(ratio(2, 3)) == "0.666667"
}

test "what's shown agrees with the verdict" (a: u16, b: u16, millionths: u8) {
  p = ratio(min(a, b), Int(max(a, b)) + 1)
  near = Int(min(a, b)) * 1_000_000 / (Int(max(a, b)) + 1) + Int(millionths) % 3
  level = Level.read("0.{near.zero_pad(6)}") else return
  shown = level.show(p).to_float() else panic("it's a number")
  expect (shown <= F64(near) / 1e6) == level.is_reached_by(p)
}
