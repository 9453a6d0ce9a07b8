// The lemmas about tables whose groups have one answer each.
part of one_answer_each

spec fn squares(ranks: [Int]) -> [Int] { ranks.map(rank => rank * rank) }

proof fn every_table_ties(counts: Counts, certain: Probability) {
  require are_ones(counts.row_sums()), certain.part.value() == certain.whole.value()
  claim counts.has_p_value(certain) and counts.has_smallest_p_value(certain)

  (rows, columns) = (counts.row_sums(), counts.column_sums())
  (all, scoring) = (tables_with(rows, columns), Scoring.of_totals(rows, columns))
  counts.has_its_totals()
  lists_every_table_once(rows, columns, counts.cells)
  listed_tables_have_totals(rows, columns)
  every_table_is_possible(rows, columns)
  prove all.has(counts.cells) and likelihoods(rows, columns).sum() > 0
  prove every table in all {
    likelihood(table, rows, columns) == factorials(rows) * factorials(columns)
      and scoring.spread(table) == scoring.unit * rank_sum(columns, squares(scoring.ranks))
  } by {
    totals_decide(table, rows, columns, scoring)
  }

  prove every table in all {
    tail(counts.method, table, rows, columns) == likelihoods(rows, columns).sum()
  }
}

proof fn totals_decide(table: [List<Int>], rows: [Int], columns: [Int], scoring: Scoring) {
  require has_totals(table, rows, columns), are_ones(rows)
  decreases table.size
  claim cell_factorials(table) == 1
  claim scoring.spread(table) == scoring.unit * rank_sum(columns, squares(scoring.ranks))

  if table.size > 0 {
    (row, later) = (table[0], table[1..])
    totals_decide(later, rows[1..], minus(columns, row), scoring)
    one_answer(row, scoring.ranks)
    rank_sum_of_rest(row, columns, squares(scoring.ranks))
    unfold scoring.of_group(rank_sum(row, scoring.ranks), 1)
  } else {
    prove columns.all(total => total == 0)
    no_answer(columns, squares(scoring.ranks))
  }
}

proof fn no_answer(row: [Int], ranks: [Int]) {
  require row.all(count => count >= 0), row.sum() == 0
  decreases row.size
  claim rank_sum(row, ranks) == 0 and factorials(row) == 1

  if row.size > 0 { no_answer(row[1..], ranks[min(ranks.size, 1)..]) }
}

proof fn one_answer(row: [Int], ranks: [Int]) {
  require row.all(count => count >= 0), row.sum() == 1
  decreases row.size
  claim factorials(row) == 1
  claim rank_sum(row, ranks) * rank_sum(row, ranks) == rank_sum(row, squares(ranks))

  later = ranks[min(ranks.size, 1)..]
  prove squares(ranks)[min(ranks.size, 1)..] == squares(later)
  factorials_by_first(row)
  if row[0] == 0 { one_answer(row[1..], later) } else { no_answer(row[1..], squares(later)) }
}

// There's one table for each way to deal the groups among the answers.
proof fn tables_are_deals(rows: [Int], columns: [Int]) {
  require are_ones(rows), columns.all(total => total >= 0), columns.sum() == rows.sum()
  decreases rows.size
  claim tables_with(rows, columns).size * factorials(columns) == factorial(columns.sum())

  if rows.is_empty() {
    empty_line(columns)
  } else {
    (later, shares) = (rows[1..], splits_of(columns, 1))
    (unit, rest) = (factorials(columns), factorial(columns.sum() - 1))
    prove rows == [1] + later and columns.sum() >= 1
    sum_by_shares([1], later, columns, _ => unit)
    prove every share in shares {
      tables_sharing(share, [1], later, columns).sum(_ => unit) == rest * weight_of(share, columns)
    } by {
      lists_every_split_once(share, columns, 1)
      prove is_split(share, columns, 1)
      tables_are_deals(later, minus(columns, share))
      deals_after(share, later, columns, unit, rest)
    }

    sum_scaled(
      shares,
      rest,
      share => weight_of(share, columns),
      share => tables_sharing(share, [1], later, columns).sum(_ => unit),
    )
    weights_add_up(columns, 1)
    choose_by_factorials(columns.sum(), 1)
    ways = choose(columns.sum(), 1)
    prove shares.sum(share => weight_of(share, columns)) == ways
    prove tables_with(rows, columns).sum(_ => unit) == rest * ways
  }
}

proof fn deals_after(share: [Int], later: [Int], columns: [Int], unit: Int, rest: Int) {
  spec left = minus(columns, share)

  require is_split(share, columns, 1), unit == factorials(columns)
  require tables_with(later, left).size * factorials(left) == rest

  claim tables_sharing(share, [1], later, columns).sum(_ => unit)
    == rest * weight_of(share, columns)

  only_table(share)
  one_answer(share, [])
  share_by_factorials(share, columns)
  prove tables_sharing(share, [1], later, columns).size == tables_with(later, left).size
}
