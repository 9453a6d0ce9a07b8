import big { Nat }

// A count of any size, which only allocates once it has outgrown a machine word.
pub type Tally = small(u64) | large(Box<Nat>)

pub spec fn Tally.value(self) -> Int {
  match self {
    :small(count) => count
    :large(count) => count.value.value()
  }
}

pub fn Tally.add(edit self, other: Tally) {
  claim @value() == old @value() + other.value()

  if self is :small(a) and other is :small(b) and a.checked_add(b) is some(sum) {
    self = :small(sum)
  } else {
    self = :large(Box.of(@to_nat().add(other.to_nat())))
  }
}

pub fn Tally.to_nat(self) -> Nat {
  claim result.value() == @value()

  match self {
    :small(count) => Nat.from_u64(count)
    :large(count) => count.value
  }
}

test "a tally carries on past 64 bits" {
  var tally = Tally.small(u64.max_value())
  tally.add(:small(1))
  tally.add(:small(2))
  expect "{tally.to_nat()}" == "18446744073709551618"
}
