import /src/common/probability { Probability }
import /src/testing/helpers { counts_of }
import /src/testing/model { Sample }
import /src/testing/rank_model

test "the tiers are the model's, whichever way the tables are weighed" (
  sample: Sample,
  dealt: Dealt,
) {
  grid = sample.grid()
  (rows, columns) = (model.row_totals(grid), model.column_totals(grid))
  by_spread = model.tables_like(grid).group_by(table => rank_model.spread(table))
  ranking = Ranking(counts_of(grid))
  var spreads = Spreads(ranking, dealt, wants_examples: true), dealer = Dealer(dealt)
  whole = dealer.of_all(rows, columns).to_nat()
  tiers = spreads.tiers(rows, columns)
  expect tiers.size == by_spread.size
  for tier in tiers {
    example = tier.table(rows.size, columns)
    tied = by_spread[rank_model.spread(example)]
    expect tied.has(example) and tier.score == ranking.spread(example)
    expect tier.tables == :small(u64(tied.size))
    expect Probability { part: tier.weight.to_nat(), whole }.fraction()
      == model.fraction(tied.sum(table => model.likelihood(table)), model.factorial(rows.sum()))
  }
}

test "the shares are the model's rows" (sample: Sample) {
  columns = model.column_totals(sample.grid())
  for size in 0..=columns.sum() {
    expect shares_of(columns, size) == model.rows_with(size, columns)
  }
}
