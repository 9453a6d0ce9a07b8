import /src/network/layout { Totals }
import /src/testing/model { Sample }

fn summary(settled: Settled, tiers: [WeightTier]) -> (Settled, List<(Nat, Nat, List<Int>?)>) {
  (
    settled,
    tiers.map(tier => (tier.weight, tier.tables, tier.example.map(trail => path_of(trail)))),
  )
}

test "weighing singly finds the same tiers and examples as weighing bundles" (
  sample: Sample,
  ends: (u8, u8),
) {
  grid = sample.grid()
  network = Network(Totals { rows: model.row_totals(grid), columns: model.column_totals(grid) })
  all = results_up_to(network, network.all().heaviest)
  (one, other) = (Int(ends.0) % all.size, Int(ends.1) % all.size)
  window = Window { low: all[min(one, other)].weight, high: all[max(one, other)].weight }
  example = some(Frozen.of(StepTrail.start))
  var singly = Settled {}, bundled = Settled {}
  found = singly.weigh_singly(network, window, example)
  expected = bundled.weigh_bundles(network, window, example)
  expect network.merges and summary(singly, found) == summary(bundled, expected)
}
