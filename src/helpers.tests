import big { Nat }
import ./level { Level }
import ./probability { Probability }

pub fn ratio(part: Int, whole: Int) -> Probability {
  Probability { part: Nat.from_u64(u64(part)), whole: Nat.from_u64(u64(whole)) }
}

pub fn level_of(text: Str) -> Level { Level.read(text) else panic("that's a level") }
