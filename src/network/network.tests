import /src/testing/model { Sample }

test "the network sums up the same tables as the model lists" (sample: Sample) {
  grid = sample.grid()
  totals = Totals { rows: model.row_totals(grid), columns: model.column_totals(grid) }
  network = Network(totals)
  weights = model.tables_like(grid)
    .map(table => model.likelihood(table) / model.factorials(totals.columns))
    .sorted()
  expect "{network.all().tables}" == "{weights.size}"
  expect "{network.all().weight}" == "{weights.sum()}"
  expect "{network.all().lightest}" == "{weights[0]}"
  expect "{network.all().heaviest}" == "{weights[weights.size - 1]}"
}

// The count is from OEIS A001496, the 4 by 4 tables whose totals are all n.
test "equivalent partial tables are merged" {
  network = Network(Totals { rows: [8, 8, 8, 8], columns: [8, 8, 8, 8] })
  expect "{network.all().tables}" == "981541"
  expect network.layers.sum(layer => layer.size) < 2_000
}
