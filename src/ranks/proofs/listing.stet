// The spread and the weight of every table with some totals, which is what tiers stand for. None of
// this is built.
import /src/proofs/list_sums { sum_of_flat_map, sum_within }
import /src/proofs/scoring { Scoring, rank_sum }
import /src/proofs/splits { is_split, lists_every_split_once, splits_of }
import /src/proofs/summing {
  listed_tables_have_totals, only_table, rank_sum_of_rest, sum_by_shares, tables_sharing,
}
import /src/proofs/tables { minus, tables_with }
import /src/ranks/dealer { Dealt }
import ./scored { Band, Scored, joined, weight_in }

pub spec data Lister { scoring: Scoring, dealt: Dealt }

pub spec fn Lister.tables(self, rows: [Int], columns: [Int]) -> [Scored] {
  opaque

  tables_with(rows, columns).map(table => Scored {
    score: @scoring.spread(table),
    weight: @dealt.weight(table, rows, columns),
  })
}

pub spec fn Lister.table_in(
  self,
  table: [List<Int>],
  rows: [Int],
  columns: [Int],
  band: Band,
) -> Int {
  if band.has(@scoring.spread(table)) { @dealt.weight(table, rows, columns) } else { 0 }
}

pub proof fn Lister.by_tables(self, rows: [Int], columns: [Int], band: Band) {
  claim weight_in(@tables(rows, columns), band)
    == tables_with(rows, columns).sum(table => @table_in(table, rows, columns, band))
}

// The weight in the band of the tables whose upper rows have this share.
pub spec fn Lister.with_share(
  self,
  share: [Int],
  upper: [Int],
  lower: [Int],
  columns: [Int],
  band: Band,
) -> Int {
  @dealt.of_share(share, columns)
    * joined(@tables(upper, share), @tables(lower, minus(columns, share)), band)
}

pub proof fn Lister.by_shares(self, upper: [Int], lower: [Int], columns: [Int], band: Band) {
  claim weight_in(@tables(upper + lower, columns), band)
    == splits_of(columns, upper.sum()).sum(share => @with_share(share, upper, lower, columns, band))

  @by_tables(upper + lower, columns, band)
  sum_by_shares(upper, lower, columns, table => @table_in(table, upper + lower, columns, band))
  prove every share in splits_of(columns, upper.sum()) {
    tables_sharing(share, upper, lower, columns)
        .sum(table => @table_in(table, upper + lower, columns, band))
      == @with_share(share, upper, lower, columns, band)
  } by {
    lists_every_split_once(share, columns, upper.sum())
    @halves_are_joined(share, upper, lower, columns, band)
  }
}

proof fn Lister.halves_are_joined(
  self,
  share: [Int],
  upper: [Int],
  lower: [Int],
  columns: [Int],
  band: Band,
) {
  require is_split(share, columns, upper.sum())
  claim tables_sharing(share, upper, lower, columns)
      .sum(table => @table_in(table, upper + lower, columns, band))
    == @with_share(share, upper, lower, columns, band)

  (rest, ways) = (minus(columns, share), @dealt.of_share(share, columns))
  (tops, bottoms) = (tables_with(upper, share), tables_with(lower, rest))
  listed_tables_have_totals(upper, share)
  listed_tables_have_totals(lower, rest)
  sum_of_flat_map(
    tops,
    top => bottoms.map(bottom => top + bottom),
    table => @table_in(table, upper + lower, columns, band),
  )
  prove every top in tops {
    bottoms.map(bottom => top + bottom).sum(table => @table_in(table, upper + lower, columns, band))
      == ways * (
        @dealt.weight(top, upper, share)
          * weight_in(@tables(lower, rest), band.less(@scoring.spread(top)))
      )
  } by {
    (factor, left) = (ways * @dealt.weight(top, upper, share), band.less(@scoring.spread(top)))
    prove every bottom in bottoms {
      @table_in(top + bottom, upper + lower, columns, band)
        == factor * @table_in(bottom, lower, rest, left)
    } by {
      @dealt.weight_by_halves(top, bottom, upper, lower, share, columns)
      prove @scoring.spread(top + bottom) == @scoring.spread(top) + @scoring.spread(bottom)
    }

    @by_tables(lower, rest, left)
    sum_scaled(
      bottoms,
      factor,
      bottom => @table_in(bottom, lower, rest, left),
      bottom => @table_in(top + bottom, upper + lower, columns, band),
    )
  }

  sum_scaled(
    tops,
    ways,
    top => @dealt.weight(top, upper, share)
      * weight_in(@tables(lower, rest), band.less(@scoring.spread(top))),
    top => bottoms
      .map(bottom => top + bottom)
      .sum(table => @table_in(table, upper + lower, columns, band)),
  )
  unfold @tables(upper, share)
}

proof fn Lister.one_row(self, row: [Int]) {
  require row.all(count => count >= 0)
  claim @tables([row.sum()], row) == [
    Scored {
      score: @scoring.of_group(rank_sum(row, @scoring.ranks), row.sum()),
      weight: @dealt.of_row(row),
    },
  ]

  only_table(row)
  @dealt.weight_of_row(row)
  unfold @tables([row.sum()], row)
}

// The weight in the band of the tables that have this row, and then rows with the `later` totals.
pub spec fn Lister.with_row(self, row: [Int], later: [Int], columns: [Int], band: Band) -> Int {
  own = @scoring.of_group(rank_sum(row, @scoring.ranks), row.sum())
  @dealt.of_share(row, columns) * @dealt.of_row(row)
    * weight_in(@tables(later, minus(columns, row)), band.less(own))
}

pub proof fn Lister.by_first_row(self, rows: [Int], columns: [Int], band: Band) {
  require rows.size > 0

  spec (size, later) = (rows[0], rows[1..])
  claim weight_in(@tables(rows, columns), band)
    == splits_of(columns, size).sum(row => @with_row(row, later, columns, band))

  @by_shares([size], later, columns, band)
  prove every row in splits_of(columns, size) {
    @with_share(row, [size], later, columns, band) == @with_row(row, later, columns, band)
  } by {
    lists_every_split_once(row, columns, size)
    @share_of_one_row(row, size, later, columns, band)
  }
}

proof fn Lister.share_of_one_row(
  self,
  row: [Int],
  size: Int,
  later: [Int],
  columns: [Int],
  band: Band,
) {
  require row.all(count => count >= 0), row.sum() == size
  claim @with_share(row, [size], later, columns, band) == @with_row(row, later, columns, band)

  @one_row(row)
}

// The rank sum of each row that the first of two groups can have, and the weight of its table.
pub spec fn first_rows(dealt: Dealt, size: Int, columns: [Int], ranks: [Int]) -> [Scored] {
  opaque

  splits_of(columns, size)
    .map(row => Scored { score: rank_sum(row, ranks), weight: dealt.of_two(row, columns) })
}

// The spread of two groups with these totals, if the first has this rank sum.
pub spec fn Lister.spread_of_two(self, sum: Int, first: Int, second: Int, columns: [Int]) -> Int {
  @scoring.of_group(sum, first) + @scoring.of_group(rank_sum(columns, @scoring.ranks) - sum, second)
}

pub proof fn Lister.by_rank_sums(self, first: Int, second: Int, columns: [Int], band: Band) {
  require columns.sum() == first + second
  claim weight_in(@tables([first, second], columns), band)
    == first_rows(@dealt, first, columns, @scoring.ranks)
      .sum(row => if band.has(@spread_of_two(row.score, first, second, columns)) {
        row.weight
      } else {
        0
      })

  rows: List<Int> = [first, second]
  prove rows[1..] == [second]
  @by_first_row(rows, columns, band)
  prove every row in splits_of(columns, first) {
    @with_row(row, [second], columns, band)
      == if band.has(@spread_of_two(rank_sum(row, @scoring.ranks), first, second, columns)) {
        @dealt.of_two(row, columns)
      } else {
        0
      }
  } by {
    lists_every_split_once(row, columns, first)
    @last_row_follows(row, first, second, columns, band)
  }

  unfold first_rows(@dealt, first, columns, @scoring.ranks)
}

proof fn Lister.last_row_follows(
  self,
  row: [Int],
  first: Int,
  second: Int,
  columns: [Int],
  band: Band,
) {
  require is_split(row, columns, first), columns.sum() == first + second

  spec spread = @spread_of_two(rank_sum(row, @scoring.ranks), first, second, columns)
  claim @with_row(row, [second], columns, band)
    == if band.has(spread) { @dealt.of_two(row, columns) } else { 0 }

  last = minus(columns, row)
  @one_row(last)
  rank_sum_of_rest(row, columns, @scoring.ranks)
  own = @scoring.of_group(rank_sum(row, @scoring.ranks), row.sum())
  prove weight_in(@tables([second], last), band.less(own))
    == if band.has(spread) { @dealt.of_row(last) } else { 0 }
}

// The weight in the band of the first rows that start with this count.
pub spec fn with_count(
  dealt: Dealt,
  count: Int,
  first: Int,
  second: Int,
  columns: [Int],
  ranks: [Int],
  band: Band,
) -> Int {
  if columns.is_empty() or ranks.is_empty() { return 0 }
  dealt.of_column(count, columns[0] - count, first, second) * weight_in(
    first_rows(dealt, first - count, columns[1..], ranks[1..]),
    band.less(count * ranks[0]),
  )
}

pub proof fn by_first_count(
  dealt: Dealt,
  first: Int,
  second: Int,
  columns: [Int],
  ranks: [Int],
  band: Band,
) {
  require columns.size > 0, ranks.size > 0, columns.sum() == first + second
  claim weight_in(first_rows(dealt, first, columns, ranks), band)
    == range_list(max(columns[0] - second, 0), min(columns[0], first) + 1)
      .sum(count => with_count(dealt, count, first, second, columns, ranks, band))

  (total, later, higher) = (columns[0], columns[1..], ranks[1..])
  unfold first_rows(dealt, first, columns, ranks)
  sum_of_flat_map(
    range_list(0, total + 1),
    count => splits_of(later, first - count).map(rest => [count] + rest),
    row => row_in(dealt, row, columns, ranks, band),
  )
  prove every count in range_list(0, total + 1) {
    splits_of(later, first - count)
        .map(rest => [count] + rest)
        .sum(row => row_in(dealt, row, columns, ranks, band))
      == with_count(dealt, count, first, second, columns, ranks, band)
  } by {
    (ways, left) =
      (dealt.of_column(count, total - count, first, second), band.less(count * ranks[0]))
    prove every rest in splits_of(later, first - count) {
      row_in(dealt, [count] + rest, columns, ranks, band)
        == ways * row_in(dealt, rest, later, higher, left)
    } by {
      lists_every_split_once(rest, later, first - count)
      dealt.two_by_first_column(count, rest, columns, first, second)
      prove ([count] + rest)[1..] == rest
    }

    sum_scaled(
      splits_of(later, first - count),
      ways,
      rest => row_in(dealt, rest, later, higher, left),
      rest => row_in(dealt, [count] + rest, columns, ranks, band),
    )
    unfold first_rows(dealt, first - count, later, higher)
  }

  prove every count in 0..total + 1 {
    total - second <= count <= first
      or with_count(dealt, count, first, second, columns, ranks, band) == 0
  } by {
    no_splits(later, first - count)
    unfold first_rows(dealt, first - count, later, higher)
  }

  sum_within(
    count => with_count(dealt, count, first, second, columns, ranks, band),
    total + 1,
    max(total - second, 0),
    min(total, first) + 1,
  )
}

spec fn row_in(dealt: Dealt, row: [Int], columns: [Int], ranks: [Int], band: Band) -> Int {
  if band.has(rank_sum(row, ranks)) { dealt.of_two(row, columns) } else { 0 }
}

proof fn no_splits(columns: [Int], size: Int) {
  claim 0 <= size <= columns.sum() or splits_of(columns, size).is_empty()

  if splits_of(columns, size).first() is some(split) {
    lists_every_split_once(split, columns, size)
  }
}
