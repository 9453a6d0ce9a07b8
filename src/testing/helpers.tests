import big { Nat }
import /src/common/counts { Counts }
import /src/common/level { Level }
import /src/common/method { Method }
import /src/common/probability { Probability }
import /src/input/omission { Omitted }
import /src/input/scale { Scale }

// A significance level for generated tests.
pub type Percent = Int where 1 <= it <= 99

pub fn ratio(part: Int, whole: Int) -> Probability {
  Probability { part: Nat.from_u64(u64(part)), whole: Nat.from_u64(u64(whole)) }
}

pub fn level_of(text: Str) -> Level { Level.read(text) else panic("that's a level") }
pub fn scale_of(text: Str) -> Scale { Scale.read(text) else panic("that's a scale") }
pub fn omitting(names: [Text]) -> Omitted { Omitted.read(names, none) }

// Names the groups g0, g1 and so on, and the answers a0, a1 and so on.
pub fn counts_of(cells: List<List<Int>>, method: Method = :fisher) -> Counts {
  Counts {
    groups: List.filled_by(cells.size, at => "g{at}"),
    answers: List.filled_by(cells[0].size, at => "a{at}"),
    cells,
    method,
  }
}

pub fn ratings_of(cells: List<List<Int>>) -> Counts { counts_of(cells, :kruskal_wallis) }
