// Compares each pair of groups by an exact test of just their two rows.
import /src/analysis/analysis { Analysis }
import /src/common/counts { Counts }
import /src/common/level { Level }
import /src/common/method { Method }
import /src/common/probability { Probability, at_most }
import /src/common/verdict { Finding }
import /src/fisher/fisher_floors { FisherFloors }
import /src/proofs/tables { has_totals }
import /src/ranks/rank_floors { RankFloors }
import /src/ranks/ranking { higher_group }
import ./holm { each_at_most, is_correction }
import ./pair { Pair, pairs_among }

// `corrected.smallest` supposes that every pair is at its floor at once. No table with the same
// totals gives this pair a smaller corrected p-value, but there may be none that gives it that one.
pub data Comparison {
  first: Text,
  second: Text,
  higher: Text?,  // In a test of ranks, the group with the higher mean rank, if either has.
  p: Probability,
  corrected: Finding,
}

// Some table, and its pairs' p-values before and after their correction.
spec data Rival { table: List<List<Int>>, raw: List<Probability>, corrected: List<Probability> }

spec fn are_p_values(
  method: Method,
  raw: [Probability],
  pairs: [Pair],
  table: [List<Int>],
  width: Int,
) -> Bool {
  raw.size == pairs.size
    and every at, pair in pairs { pair.has_p_value(method, raw[at], table, width) }
}

spec fn Rival.is_like(self, counts: Counts, pairs: [Pair]) -> Bool {
  has_totals(@table, counts.row_sums(), counts.column_sums())
    and are_p_values(counts.method, @raw, pairs, @table, counts.answers.size)
    and is_correction(@corrected, @raw)
}

// True if no table with the same totals gives a pair a corrected p-value below its `best`.
spec fn are_unbeaten(best: [Probability], pairs: [Pair], counts: Counts) -> Bool {
  every rival: Rival {
    if rival.is_like(counts, pairs) { each_at_most(best, rival.corrected) }
  }
}

// A group with no answers isn't compared, and so doesn't make the correction any harsher.
pub fn compare_pairs(counts: Counts) -> List<Comparison> {
  spec all = pairs_among(counts.group_totals())
  claim result.size == all.size
  claim every at, pair in all {
    result[at].first == counts.groups[pair.first]
      and result[at].second == counts.groups[pair.second]
      and result[at].higher == higher_of(pair, counts)
  }

  claim are_p_values(
    counts.method,
    result.map(each => each.p),
    all,
    counts.cells,
    counts.answers.size,
  )
  claim is_correction(result.map(each => each.corrected.p), result.map(each => each.p))
  claim each_at_most(result.map(each => each.p), result.map(each => each.corrected.p))
  claim are_unbeaten(result.map(each => each.corrected.smallest), all, counts)

  pairs = pairs_among(counts.group_totals())
  raw = pairs.map(pair => p_value_of(pair, counts))
  corrected = holm.correct(raw)
  smallest = at_best(pairs, counts)
  List.filled_by(pairs.size, at => Comparison {
    first: counts.groups[pairs[at].first],
    second: counts.groups[pairs[at].second],
    higher: higher_of(pairs[at], counts),
    p: raw[at],
    corrected: Finding { p: corrected[at], smallest: smallest[at] },
  })
}

fn higher_of(pair: Pair, counts: Counts) -> Text? {
  claim if counts.method == :kruskal_wallis { result == higher_group(pair.counts_in(counts)) }

  match counts.method {
    :fisher => none
    :kruskal_wallis => higher_group(pair.counts_in(counts))
  }
}

fn p_value_of(pair: Pair, counts: Counts) -> Probability {
  claim pair.has_p_value(counts.method, result, counts.cells, counts.answers.size)

  Analysis(pair.counts_in(counts)).p_value()
}

fn at_best(pairs: [Pair], counts: Counts) -> List<Probability> {
  proved require every pair in pairs { pair.is_among(counts.row_sums()) }
  claim result.size == pairs.size and are_unbeaten(result, pairs, counts)

  sizes = counts.group_totals()
  answer_totals = counts.answer_totals()
  var floors = FisherFloors(answer_totals), by_rank = RankFloors(answer_totals)
  var lowest = List<Probability>()
  for pair in pairs {
    (first, second) = (sizes[pair.first], sizes[pair.second])
    lowest.push(match counts.method {
      :fisher => floors.of_pair(first, second)
      :kruskal_wallis => by_rank.of_pair(first, second)
    })
  }

  best = holm.correct(lowest)
  proof corrected_floors_are_unbeaten(best, lowest, pairs, counts)
  best
}

spec fn are_floors(floors: [Probability], pairs: [Pair], counts: Counts) -> Bool {
  floors.size == pairs.size and every at, pair in pairs {
    pair.has_floor(counts.method, floors[at], counts.row_sums(), counts.column_sums())
  }
}

proof fn corrected_floors_are_unbeaten(
  best: [Probability],
  floors: [Probability],
  pairs: [Pair],
  counts: Counts,
) {
  require are_floors(floors, pairs, counts), is_correction(best, floors)
  claim are_unbeaten(best, pairs, counts)

  (rows, columns) = (counts.row_sums(), counts.column_sums())
  prove every rival: Rival {
    if rival.is_like(counts, pairs) { each_at_most(best, rival.corrected) }
  } by {
    prove every at, pair in pairs { at_most(floors[at], rival.raw[at]) } by {
      pair.stays_above_floor(counts.method, floors[at], rival.raw[at], rival.table, rows, columns)
    }

    holm.correction_keeps_order(floors, best, rival.raw, rival.corrected)
  }
}

// What the analyst is told of a pair is never contradicted by the report on another table with her
// totals. No proof calls this. It stands behind what README.md says of "At best".
pub proof fn no_table_does_better(own: Counts, other: Counts, level: Level) {
  require own.row_sums() == other.row_sums(), own.column_sums() == other.column_sums()
  require own.method == other.method
  claim if compare_pairs(own) returns told and compare_pairs(other) returns found {
    told.size == found.size and every at in 0..told.size {
      at_most(told[at].corrected.smallest, found[at].corrected.p)
        and if told[at].corrected.verdict(level) == :out_of_reach {
          found[at].corrected.verdict(level) != :significant
        }
    }
  }

  if compare_pairs(own) returns told and compare_pairs(other) returns found {
    rival = Rival {
      table: other.cells,
      raw: found.map(each => each.p),
      corrected: found.map(each => each.corrected.p),
    }

    prove rival.is_like(own, pairs_among(own.group_totals()))
    prove each_at_most(told.map(each => each.corrected.smallest), rival.corrected)
  }
}
