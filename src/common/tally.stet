import big { Nat }

// A count of any size, which only allocates once it has outgrown a machine word.
pub type Tally = small(u64) | large(Box<Nat>)

pub spec fn Tally.value(self) -> Int {
  match self {
    :small(count) => count
    :large(count) => count.value.value()
  }
}

pub fn Tally.from_nat(count: Nat) -> Tally {
  claim result.value() == count.value()

  if count.to_u64() is some(small) { :small(small) } else { :large(Box.of(count)) }
}

pub fn Tally.add(edit self, other: Tally) {
  claim @value() == old @value() + other.value()

  if self is :small(a) and other is :small(b) and a.checked_add(b) is some(sum) {
    self = :small(sum)
  } else {
    self = :large(Box.of(@to_nat().add(other.to_nat())))
  }
}

pub inline fn Tally.plus(take self, other: Tally) -> Tally {
  claim result.value() == old @value() + other.value()

  @add(other)
  self
}

pub fn Tally.minus(self, other: Tally) -> Tally {
  claim result.value() == @value() - other.value()

  if self is :small(a) and other is :small(b) { return :small(a - b) }
  Tally.from_nat(@to_nat().checked_sub(other.to_nat()) else panic("a tally isn't negative"))
}

pub inline fn Tally.times(self, other: Tally) -> Tally {
  claim result.value() == @value() * other.value()

  if self is :small(a) and other is :small(b) and a.checked_mul(b) is some(product) {
    :small(product)
  } else {
    Tally.from_nat(@to_nat().mul(other.to_nat()))
  }
}

pub fn Tally.is_below(self, other: Tally) -> Bool {
  claim result == (@value() < other.value())

  if self is :small(a) and other is :small(b) { return a < b }
  if self is :large(a) and other is :large(b) { return a.value.compare(b.value) < 0 }
  @to_nat().compare(other.to_nat()) < 0
}

pub fn Tally.to_nat(self) -> Nat {
  claim result.value() == @value()

  match self {
    :small(count) => Nat.from_u64(count)
    :large(count) => count.value
  }
}

test "a tally carries on past 64 bits" {
  var tally = Tally.small(u64.max_value())
  tally.add(:small(1))
  tally.add(:small(2))
  expect "{tally.to_nat()}" == "18446744073709551618"
}

test "products and comparisons carry on past 64 bits, and equal tallies have one form" {
  most = Tally.small(u64.max_value())
  doubled = most.times(:small(2))
  expect doubled == most.plus(most) and "{doubled.to_nat()}" == "36893488147419103230"
  expect most.is_below(doubled) and doubled.is_below(doubled.plus(:small(1)))
  expect not doubled.is_below(doubled) and not doubled.is_below(most)
  expect doubled.times(:small(0)) == :small(0) and doubled.minus(most) == most
}
