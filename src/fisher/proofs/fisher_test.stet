// The lemmas that take the network's weights to the analyst's likelihoods.
part of fisher_test

spec fn FisherTest.unit(self) -> Int { factorials(@arrangement.column_totals()) }
spec fn FisherTest.weights(self) -> [Int] { @network.layers[0][0].endings.weights.listed }

spec fn FisherTest.is_tail(self, p: Probability, weight: Int) -> Bool {
  p.part.value() == tail_of(@weights(), weight) and p.whole.value() == @weights().sum()
}

proof fn FisherTest.gives_p_value(self, p: Probability, weight: Int, table: [List<Int>]) {
  spec rows = @counts.row_sums()
  spec columns = @counts.column_sums()

  require @is_tail(p, weight), @unit() * weight == likelihood(table, rows, columns)

  claim is_p_value(:fisher, p, table, rows, columns)

  all = likelihoods(rows, columns)
  tail_is_scaled(@weights(), @unit(), weight)

  // The likelihoods are the scaled weights in another order, so they have the same sum and tail.
  prove all.sum() == scaled(@weights(), @unit()).sum()
  prove tail_of(all, @unit() * weight) == tail_of(scaled(@weights(), @unit()), @unit() * weight)
}

proof fn FisherTest.gives_smallest(self, p: Probability) {
  spec lightest = @network.layers[0][0].endings.lightest.value()

  require @is_tail(p, lightest)

  claim @counts.has_smallest_p_value(p)

  (rows, columns) = (@counts.row_sums(), @counts.column_sums())
  all = likelihoods(rows, columns)
  least = @unit() * lightest
  prove scaled(@weights(), @unit()).has(least)
  prove every each in scaled(@weights(), @unit()) { each >= least and each > 0 }
  prove all.has(least), every each in all { each >= least and each > 0 }
  if all.find(least) is some(at) {
    @gives_p_value(p, lightest, tables_with(rows, columns)[at])
    prove every table in tables_with(rows, columns) {
      is_at_most_p_value(:fisher, p, table, rows, columns)
    } by {
      prove tail_of(all, least) <= tail_of(all, likelihood(table, rows, columns))
    }
  }
}
