// The lemmas behind `weight_of` and `keeps_likelihoods`.
part of arrangement

spec fn are_lines_of(lines: [Line], totals: [Int]) -> Bool {
  (every line in lines { totals.get(line.index) == some(line.total) })
    and is_permutation(indexes_of(lines), filled_among(totals, totals.size))
}

spec fn indexes_of(lines: [Line]) -> [Int] { lines.map(line => Int(line.index)) }

// The indexes below `end` whose totals aren't 0.
spec fn filled_among(totals: [Int], end: Int) -> [Int] {
  range_list(0, end).filter(at => (totals.get(at) else 0) > 0)
}

spec fn picked(values: [Int], indexes: [Int]) -> [Int] { indexes.map(at => values.get(at) else 0) }

// The analyst's table and its totals, turned as the arrangement is but still in her order.
spec fn Arrangement.cells_of(self, counts: Counts) -> [List<Int>] {
  if @rows_are_groups { counts.cells } else { transposed(counts.cells, counts.answers.size) }
}

spec fn Arrangement.rows_of(self, counts: Counts) -> [Int] {
  if @rows_are_groups { counts.row_sums() } else { counts.column_sums() }
}

spec fn Arrangement.columns_of(self, counts: Counts) -> [Int] {
  if @rows_are_groups { counts.column_sums() } else { counts.row_sums() }
}

spec fn Arrangement.is_weight_of(self, weight: Int, rows: [Line], counts: Counts) -> Bool {
  weight * product(picked(@cells_of(counts).map(row => factorials(row)), indexes_of(rows)))
    == factorials(rows.map(row => row.total))
}

proof fn Arrangement.has_table(self, counts: Counts) {
  claim has_totals(@cells_of(counts), @rows_of(counts), @columns_of(counts))
  claim @rows_of(counts).all(total => total >= 0) and @columns_of(counts).all(total => total >= 0)

  transposed_has_totals(counts.cells, counts.row_sums(), counts.column_sums())
}

proof fn filled_lines(lines: [Line], totals: [Int], end: Int) {
  require lines.size == totals.size, 0 <= end <= totals.size
  require every at, line in lines { line.index == at and line.total == totals[at] }
  decreases end
  claim indexes_of(lines[..end].filter(line => line.total > 0)) == filled_among(totals, end)

  if end > 0 { filled_lines(lines, totals, end - 1) }
}

proof fn lines_are_rearranged(lines: [Line], totals: [Int]) {
  require are_lines_of(lines, totals), totals.all(total => total >= 0)
  claim is_rearranged(lines.map(line => line.total), totals)

  prove lines.map(line => line.total) == picked(totals, indexes_of(lines))

  permutation_map(indexes_of(lines), filled_among(totals, totals.size), at => totals.get(at) else 0)
  filled_are_kept(totals, totals.size)
}

proof fn filled_are_kept(totals: [Int], end: Int) {
  require 0 <= end <= totals.size
  decreases end
  claim picked(totals, filled_among(totals, end)) == totals[..end].filter(total => total > 0)

  if end > 0 { filled_are_kept(totals, end - 1) }
}

// Leaving out the empty lines changes no sum or product to which they add nothing.
proof fn picking_keeps(values: [Int], lines: [Line], totals: [Int]) {
  require are_lines_of(lines, totals), values.size == totals.size

  spec kept = picked(values, indexes_of(lines))
  claim if every at, total in totals { total > 0 or values[at] == 0 } {
    kept.sum() == values.sum() and factorials(kept) == factorials(values)
  }

  claim if every at, total in totals { total > 0 or values[at] == 1 } {
    product(kept) == product(values)
  }

  in_order = picked(values, filled_among(totals, totals.size))
  product_ignores_order(kept, in_order)
  combinatorics.factorials_ignore_order(kept, in_order)
  skipping_keeps(values, totals, totals.size)
}

proof fn skipping_keeps(values: [Int], totals: [Int], end: Int) {
  require 0 <= end <= totals.size, values.size == totals.size
  decreases end

  spec kept = picked(values, filled_among(totals, end))
  claim if every at, total in totals { total > 0 or values[at] == 0 } {
    kept.sum() == values[..end].sum() and factorials(kept) == factorials(values[..end])
  }

  claim if every at, total in totals { total > 0 or values[at] == 1 } {
    product(kept) == product(values[..end])
  }

  if end > 0 {
    skipping_keeps(values, totals, end - 1)
    (earlier, last) = (picked(values, filled_among(totals, end - 1)), values[end - 1])
    prove kept == if totals[end - 1] > 0 { earlier + [last] } else { earlier }
    prove values[..end] == values[..end - 1] + [last]
    prove product([last]) == last, factorials([last]) == factorial(last)
    product_of_joined(earlier, [last])
    product_of_joined(values[..end - 1], [last])
    factorials_of_joined(earlier, [last])
    factorials_of_joined(values[..end - 1], [last])
  }
}

proof fn Arrangement.weighs_one_more(
  self,
  weight: Int,
  at: Int,
  cells: [Int],
  ways: Int,
  counts: Counts,
) {
  require @is_of(counts), 0 <= at < @rows.size, @is_weight_of(weight, @rows[..at], counts)
  require cells == picked(@cells_of(counts).get(@rows[at].index) else [], indexes_of(@columns))
  require ways * factorials(cells) == factorial(cells.sum())
  claim @is_weight_of(weight * ways, @rows[..at + 1], counts)

  @has_table(counts)
  (table, columns, row) = (@cells_of(counts), @columns_of(counts), @rows[at])
  prove row.index < table.size and table[row.index].sum() == row.total
  whole_row = table[row.index]
  prove every column, total in columns { total > 0 or whole_row[column] == 0 }

  picking_keeps(whole_row, @columns, columns)
  prove ways * factorials(whole_row) == factorial(row.total)
  by_row = table.map(each => factorials(each))
  prove picked(by_row, indexes_of(@rows[..at + 1]))
    == picked(by_row, indexes_of(@rows[..at])) + [factorials(whole_row)]
  prove @rows[..at + 1].map(each => each.total) == @rows[..at].map(each => each.total) + [row.total]
  product_of_joined(picked(by_row, indexes_of(@rows[..at])), [factorials(whole_row)])
  factorials_of_joined(@rows[..at].map(each => each.total), [row.total])
  prove product([factorials(whole_row)]) == factorials(whole_row),
    factorials([row.total]) == factorial(row.total)
}

proof fn Arrangement.weight_is_likelihood(self, weight: Int, counts: Counts) {
  require @is_of(counts), @is_weight_of(weight, @rows, counts)

  spec own = likelihood(counts.cells, counts.row_sums(), counts.column_sums())
  claim weight * factorials(@column_totals()) == own

  @has_table(counts)
  (table, rows, columns) = (@cells_of(counts), @rows_of(counts), @columns_of(counts))
  by_row = table.map(row => factorials(row))
  prove every at, total in rows { total > 0 or by_row[at] == 1 } by { empty_line(table[at]) }

  picking_keeps(by_row, @rows, rows)
  lines_are_rearranged(@rows, rows)
  factorials_rearranged(@row_totals(), rows)
  factorials_rearranged(@column_totals(), columns)
  transposed_has_same_cells(counts.cells, counts.answers.size)
  prove weight * cell_factorials(counts.cells) == factorials(rows)
  likelihood_is_exact(counts.cells, counts.row_sums(), counts.column_sums())
  prove own * cell_factorials(counts.cells) == factorials(rows) * factorials(columns)
}
