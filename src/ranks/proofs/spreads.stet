// The lemmas behind `Spreads.tiers`.
part of spreads

// The last few columns of a table.
spec data LastColumns { totals: List<Int>, ranks: List<Int> }

spec fn are_rank_sums(
  by_size: Map<Int, List<ScoreTier>>,
  dealt: Dealt,
  columns: [Int],
  ranks: [Int],
) -> Bool {
  every size, tiers in by_size {
    0 <= size <= columns.sum() and are_tiers_of(tiers, first_rows(dealt, size, columns, ranks))
  }
}

// The weight of the first group's rank sums that put two groups' spread in the band.
spec fn spreading_into(
  band: Band,
  sums: [Scored],
  lister: Lister,
  first: Int,
  second: Int,
  columns: [Int],
) -> Int {
  sums.sum(sum => if band.has(lister.spread_of_two(sum.score, first, second, columns)) {
    sum.weight
  } else {
    0
  })
}

proof fn no_rows(lister: Lister, rows: [Int], columns: [Int]) {
  require are_totals(rows, columns)
  claim if rows.is_empty() {
    lister.tables(rows, columns) == [Scored { score: 0, weight: 1 }]
  }

  if rows.is_empty() { empty_line(columns) }
}

proof fn no_columns(dealt: Dealt) {
  claim first_rows(dealt, 0, [], []) == [Scored { score: 0, weight: 1 }]
}

proof fn empty_column_changes_nothing(
  by_size: Map<Int, List<ScoreTier>>,
  dealt: Dealt,
  from: LastColumns,
) {
  require from.totals.first() == 0, from.ranks.size > 0
  require are_rank_sums(by_size, dealt, from.totals[1..], from.ranks[1..])
  claim are_rank_sums(by_size, dealt, from.totals, from.ranks)

  prove every size, tiers in by_size {
    are_tiers_of(tiers, first_rows(dealt, size, from.totals, from.ranks))
  } by {
    prove every band: Band {
      weight_in(first_rows(dealt, size, from.totals, from.ranks), band)
        == weight_in(first_rows(dealt, size, from.totals[1..], from.ranks[1..]), band)
    } by {
      by_first_count(dealt, size, from.totals.sum() - size, from.totals, from.ranks, band)
      prove range_list(0, 1) == [0], dealt.of_column(0, 0, size, from.totals.sum() - size) == 1
    }
  }
}

proof fn rank_sums_give_spreads(
  sums: [Scored],
  lister: Lister,
  first: Int,
  second: Int,
  columns: [Int],
) {
  spec rows = first_rows(lister.dealt, first, columns, lister.scoring.ranks)

  require are_alike(sums, rows), columns.sum() == first + second

  claim every band: Band {
    weight_in(lister.tables([first, second], columns), band)
      == spreading_into(band, sums, lister, first, second, columns)
  } by {
    lister.by_rank_sums(first, second, columns, band)
    alike_in_any_set(sums, rows, sum => band.has(lister.spread_of_two(sum, first, second, columns)))
  }
}
