// The lemmas that take the halves' weights to the analyst's likelihoods.
part of rank_test

proof fn weights_give_finding(
  finding: Finding,
  weighed: Weighed,
  lister: Lister,
  sorted: [Int],
  counts: Counts,
) {
  spec rows = counts.row_sums()
  spec columns = counts.column_sums()

  require counts.method == :kruskal_wallis,
    lister.scoring == counts.scoring(),
    is_permutation(sorted, rows)
  require weighed.is_of(lister.tables(sorted, columns), counts.scoring().spread(counts.cells))
  require finding.p.part.value() == weighed.tail.value(),
    finding.p.whole.value() == weighed.whole.value()
  require finding.smallest.part.value() == weighed.widest.weight.value(),
    finding.smallest.whole.value() == weighed.whole.value()

  claim counts.has_p_value(finding.p) and counts.has_smallest_p_value(finding.smallest)

  widest = weighed.widest.spread.value()
  weights_give_tail(lister, sorted, rows, columns, counts.scoring().spread(counts.cells))
  weights_give_tail(lister, sorted, rows, columns, widest)
  weights_give_tail(lister, sorted, rows, columns, widest + 1)
  prove weighed.whole.value() > 0, lister.dealt.unit(rows, columns) > 0
  widest_gives_smallest(finding.smallest, rows, columns, widest)
}

// The widest tables have the smallest p-value, since their tail is part of every other tail.
proof fn widest_gives_smallest(p: Probability, rows: [Int], columns: [Int], widest: Int) {
  spec whole = likelihoods(rows, columns).sum()
  spec least = tail_by_spread(rows, columns, widest)

  require whole > 0, p.part.value() * whole == p.whole.value() * least
  require least > 0, tail_by_spread(rows, columns, widest + 1) == 0

  claim is_smallest_p_value(:kruskal_wallis, p, rows, columns)

  (all, scoring) = (tables_with(rows, columns), Scoring.of_totals(rows, columns))
  every_table_is_possible(rows, columns)
  prove every table in all { scoring.spread(table) <= widest }
  prove any table in all { scoring.spread(table) >= widest }

  prove every table in all { is_at_most_p_value(:kruskal_wallis, p, table, rows, columns) }
}
