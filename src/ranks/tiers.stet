// Merges the tables, or the parts of tables, that have the same spread or rank sum.
import /src/common/tally { Tally }
import ./proofs/scored { Band, Scored, are_alike, weight_in }

// All the tables that have one score, what they weigh together, and the way to one of them.
pub data ScoreTier { score: Tally, weight: Tally, tables: Tally, example: Frozen<ChoiceTrail>? }

pub spec fn scores_of(tiers: [ScoreTier]) -> [Scored] {
  tiers.map(tier => Scored { score: tier.score.value(), weight: tier.weight.value() })
}

pub spec fn have_weight(tiers: [ScoreTier]) -> Bool { tiers.all(tier => tier.weight.value() > 0) }

pub spec fn are_tiers_of(tiers: [ScoreTier], listed: [Scored]) -> Bool {
  have_weight(tiers) and are_alike(scores_of(tiers), listed)
}

pub type ChoiceTrail = end | step(Choice, Frozen<ChoiceTrail>)

// A group's whole row, or one count in the last row but one.
pub type Choice = row(List<Int>) | cell(answer: Size, count: Int)

// The one table that has no cells. The tiers that are made from it have examples if it does.
pub fn ScoreTier.empty(wants_example: Bool) -> ScoreTier {
  example = if wants_example { some(Frozen.of(ChoiceTrail.end)) } else { none }
  ScoreTier { score: :small(0), weight: :small(1), tables: :small(1), example }
}

// Returns the tier's example, which has this many rows and these column totals.
pub fn ScoreTier.table(self, height: Size, columns: [Int]) -> List<List<Int>> {
  var table = List.filled(height, List.filled(columns.size, 0)), filled = 0
  var trail = @example else panic("examples were asked for")
  while trail is :step(choice, rest) {
    match choice {
      :row(row) => {
        table[filled] = row
        filled += 1
      }
      :cell(answer, count) => table[filled][answer] = count
    }

    trail = rest
  }

  // The totals decide the last row.
  if table.pop() is none { return table }
  last = List.filled_by(columns.size, answer => columns[answer] - table.sum(row => row[answer]))
  table + [last]
}

pub spec fn is_highest_first(tiers: [ScoreTier]) -> Bool {
  every later in 0..tiers.size {
    every earlier in 0..later { tiers[later].score.value() <= tiers[earlier].score.value() }
  }
}

pub fn highest_first(take tiers: List<ScoreTier>) -> List<ScoreTier> {
  claim is_permutation(result, old tiers) and is_highest_first(result)

  tiers.sort_with((a, b) => b.score.is_below(a.score))
  tiers
}

// The highest score among some tiers, and their totals.
pub data Summary { highest: Tally, weight: Tally, tables: Tally }

pub spec fn Summary.is_of(self, items: [Scored]) -> Bool {
  @weight.value() == items.sum(item => item.weight)
    and items.all(item => 0 <= item.score <= @highest.value())
    and items.any(item => item.score == @highest.value())
}

pub fn Summary.new(tiers: [ScoreTier]) -> Summary {
  require tiers.size > 0
  claim result.is_of(scores_of(tiers))

  var all = Summary { highest: tiers[0].score, weight: :small(0), tables: :small(0) }
  for tier in tiers {
    if all.highest.is_below(tier.score) { all.highest = tier.score }
    all.weight.add(tier.weight)
    all.tables.add(tier.tables)
  }

  all
}

// Most scores are small rank sums, which are much quicker to look up in a list than in a map.
const listed_scores: u64 = 1 << 16

// Where the tier with each score is.
type Slots { listed: List<u32?> = [], mapped: Map<Tally, Size> = Map() }

// Returns the score's slot, which is `unused` if it had none.
inline fn Slots.of(edit self, score: Tally, unused: Size) -> Size {
  if score is :small(small) and small < listed_scores and u32.of(unused) is some(next) {
    at = Size(small)
    @listed.grow_to(at + 1, none)
    slot = @listed[at] else next
    @listed[at] = slot
    return Size(slot)
  }

  @mapped.get_or_insert(score, unused)
}

pub type TierMerger { pub readonly tiers: List<ScoreTier> = [], slots: Slots = Slots {} }

pub fn TierMerger.new() -> TierMerger { TierMerger {} }

pub fn TierMerger.finish(take self) -> List<ScoreTier> { take @tiers }

// Adds tables that have a score. The example is only made if they're the first that do.
pub inline fn TierMerger.add(
  edit self,
  take score: Tally,
  take weight: Tally,
  tables: Tally,
  example: fn() -> Frozen<ChoiceTrail>?,
) {
  claim if have_weight(old @tiers) and old weight.value() > 0 { have_weight(@tiers) }
  claim every band: Band {
    weight_in(scores_of(@tiers), band)
      == weight_in(scores_of(old @tiers), band)
        + if band.has(old score.value()) { old weight.value() } else { 0 }
  }

  slot = @slots.of(score, @tiers.size)
  if slot < @tiers.size and @tiers[slot].score == score {
    @tiers[slot].weight.add(weight)
    @tiers[slot].tables.add(tables)
  } else {
    @tiers.push(ScoreTier { score, weight, tables, example: example() })
  }
}

// Adds the tables that start with a choice and go on as one of the `rest`. The choice adds `score`
// to theirs, and multiplies their weight by `ways`.
pub fn TierMerger.add_after(
  edit self,
  choice: Choice,
  score: Tally,
  ways: Tally,
  rest: [ScoreTier],
) {
  proved require have_weight(@tiers), have_weight(rest), ways.value() > 0
  claim have_weight(@tiers)
  claim every band: Band {
    weight_in(scores_of(@tiers), band)
      == weight_in(scores_of(old @tiers), band)
        + ways.value() * weight_in(scores_of(rest), band.less(score.value()))
  }

  for tier in rest {
    invariant have_weight(@tiers)

    @add(
      tier.score.plus(score),
      ways.times(tier.weight),
      tier.tables,
      () => tier.example.map(trail => Frozen.of(ChoiceTrail.step(choice, trail))),
    )
  }
}

test "equal scores merge, on either side of the limit for listing them" {
  score = Tally.small(each(0, listed_scores - 1, listed_scores, u64.max_value()))
  var merger = TierMerger()
  for added in [score, :small(7), score] { merger.add(added, :small(3), :small(1), () => none) }
  expect merger.tiers.map(tier => (tier.score, tier.weight, tier.tables))
    == [(score, :small(6), :small(2)), (:small(7), :small(3), :small(1))]
}
