import /src/testing/helpers { ratio }
import /src/testing/model

type Hundredths = Int where 0 <= it <= 100

fn corrected(hundredths: [Int]) -> List<Text> {
  correct(hundredths.map(part => ratio(part, 100))).map(p => p.fraction())
}

expect corrected([]) == []
expect corrected([4]) == ["1/25"]
expect corrected([4, 1, 3]) == ["3/50", "3/100", "3/50"]
expect corrected([2, 2, 2]) == ["3/50", "3/50", "3/50"]
expect corrected([60, 70]) == ["1", "1"]

test "the correction is the textbook's, which sorts and steps down" (raw: List<Hundredths>) {
  order = List.filled_by(raw.size, at => at).sorted_by(at => raw[at])
  var expected = List<Text>.filled(raw.size, ""), carried = 0
  for rank, at in order {
    carried = max(carried, min((raw.size - rank) * raw[at], 100))
    expected[at] = model.fraction(carried, 100)
  }

  expect corrected(raw.map(part => Int(part))) == expected
}
