// The lemmas about `matching`.
part of symmetry

pub proof fn count_of_likelihood(rows: [Int], columns: [Int], x: Int) {
  spec scale = factorials(rows) * factorials(columns)
  claim likelihoods(rows, columns).count_of(x) == matching(rows, columns, scale, x)

  prove every table in tables_with(rows, columns) {
    (likelihood(table, rows, columns) == x) == (scale == x * cell_factorials(table))
  } by {
    lists_every_table_once(rows, columns, table)
    likelihood_is_exact(table, rows, columns)
  }
}

pub proof fn count_of_flat_map<T: Exact, U: Exact>(xs: [T], f: fn(T) -> [U], test: fn(U) -> Bool) {
  decreases xs.size
  claim xs.flat_map(f).count(test) == xs.sum(x => f(x).count(test))

  if xs.size > 0 { count_of_flat_map(xs[..xs.size - 1], f, test) }
}

pub proof fn matching_by_first_row(rows: [Int], columns: [Int], scale: Int, value: Int) {
  require rows.size > 0

  spec later = rows[1..]
  claim matching(rows, columns, scale, value) == rows_with(rows[0], columns.size)
    .sum(row => matching(later, minus(columns, row), scale, value * factorials(row)))

  unfold matching(rows, columns, scale, value)
  others = rows[1..]
  firsts = rows_with(rows[0], columns.size)
  count_of_flat_map(
    firsts,
    row => tables_with(others, minus(columns, row)).map(rest => [row] + rest),
    table => scale == value * cell_factorials(table),
  )
  prove every row in firsts {
    tables_with(others, minus(columns, row))
        .map(rest => [row] + rest)
        .count(table => scale == value * cell_factorials(table))
      == matching(others, minus(columns, row), scale, value * factorials(row))
  } by {
    prove every rest in tables_with(others, minus(columns, row)) {
      value * cell_factorials([row] + rest) == value * factorials(row) * cell_factorials(rest)
    } by {
      cell_factorials_by_rows(row, rest)
    }
  }
}

// What the later rows match once the first two are `one` and `other`.
spec fn after_two(
  one: [Int],
  other: [Int],
  later: [Int],
  columns: [Int],
  scale: Int,
  value: Int,
) -> Int {
  matching(
    later,
    minus(minus(columns, one), other),
    scale,
    value * factorials(one) * factorials(other),
  )
}

proof fn matching_by_two_rows(
  first: Int,
  second: Int,
  later: [Int],
  columns: [Int],
  scale: Int,
  value: Int,
) {
  claim matching([first, second] + later, columns, scale, value)
    == rows_with(first, columns.size).sum(
      one => rows_with(second, columns.size)
        .sum(other => after_two(one, other, later, columns, scale, value))
    )

  prove ([first, second] + later)[1..] == [second] + later, ([second] + later)[1..] == later
  prove every one in rows_with(first, columns.size) {
    matching([second] + later, minus(columns, one), scale, value * factorials(one))
      == rows_with(second, columns.size)
        .sum(other => after_two(one, other, later, columns, scale, value))
  } by {
    matching_by_first_row([second] + later, minus(columns, one), scale, value * factorials(one))
  }
}

proof fn matching_swapped(
  first: Int,
  second: Int,
  later: [Int],
  columns: [Int],
  scale: Int,
  value: Int,
) {
  claim matching([first, second] + later, columns, scale, value)
    == matching([second, first] + later, columns, scale, value)

  matching_by_two_rows(first, second, later, columns, scale, value)
  matching_by_two_rows(second, first, later, columns, scale, value)
  (ones, others) = (rows_with(first, columns.size), rows_with(second, columns.size))
  prove every other in others {
    ones.sum(one => after_two(other, one, later, columns, scale, value))
      == ones.sum(one => after_two(one, other, later, columns, scale, value))
  } by {
    prove every one in ones {
      after_two(other, one, later, columns, scale, value)
        == after_two(one, other, later, columns, scale, value)
    } by {
      prove minus(minus(columns, one), other) == minus(minus(columns, other), one)
    }
  }

  sum_by_rows_or_columns(
    ones,
    others,
    (one, other) => after_two(one, other, later, columns, scale, value),
    one => others.sum(other => after_two(one, other, later, columns, scale, value)),
    other => ones.sum(one => after_two(other, one, later, columns, scale, value)),
  )
}

// Any row can be brought to the top, by swapping it with each one above it.
proof fn matching_with_row_first(rows: [Int], at: Int, columns: [Int], scale: Int, value: Int) {
  require 0 <= at < rows.size
  decreases at
  claim matching(rows, columns, scale, value)
    == matching([rows[at]] + rows.without(at), columns, scale, value)

  if at > 0 {
    later = rows[1..]
    others = later.without(at - 1)
    lifted = [rows[at]] + others
    prove every row in rows_with(rows[0], columns.size) {
      matching(later, minus(columns, row), scale, value * factorials(row))
        == matching(lifted, minus(columns, row), scale, value * factorials(row))
    } by {
      matching_with_row_first(later, at - 1, minus(columns, row), scale, value * factorials(row))
    }

    same_after_first_row(rows, [rows[0], rows[at]] + others, later, lifted, columns, scale, value)
    matching_swapped(rows[0], rows[at], others, columns, scale, value)
  }
}

proof fn same_after_first_row(
  rows: [Int],
  others: [Int],
  later: [Int],
  later_others: [Int],
  columns: [Int],
  scale: Int,
  value: Int,
) {
  require rows.size > 0,
    others.size > 0,
    rows[0] == others[0],
    rows[1..] == later,
    others[1..] == later_others
  require every row in rows_with(rows[0], columns.size) {
    matching(later, minus(columns, row), scale, value * factorials(row))
      == matching(later_others, minus(columns, row), scale, value * factorials(row))
  }

  claim matching(rows, columns, scale, value) == matching(others, columns, scale, value)

  matching_by_first_row(rows, columns, scale, value)
  matching_by_first_row(others, columns, scale, value)
}

pub proof fn matching_reordered(
  rows: [Int],
  reordered: [Int],
  columns: [Int],
  scale: Int,
  value: Int,
) {
  require is_permutation(rows, reordered)
  decreases rows.size
  claim matching(rows, columns, scale, value) == matching(reordered, columns, scale, value)

  if rows.size > 0 {
    if reordered.find(rows[0]) is some(at) {
      (later, others) = (rows[1..], reordered.without(at))
      prove every row in rows_with(rows[0], columns.size) {
        matching(later, minus(columns, row), scale, value * factorials(row))
          == matching(others, minus(columns, row), scale, value * factorials(row))
      } by {
        matching_reordered(later, others, minus(columns, row), scale, value * factorials(row))
      }

      same_after_first_row(rows, [rows[0]] + others, later, others, columns, scale, value)
      matching_with_row_first(reordered, at, columns, scale, value)
    }
  }
}

pub proof fn only_empty_row(width: Int) {
  require width >= 0
  decreases width
  claim rows_with(0, width).size == 1
  claim rows_with(0, width)[0].all(count => count == 0) and factorials(rows_with(0, width)[0]) == 1

  if width > 0 {
    only_empty_row(width - 1)
    factorials_by_first(rows_with(0, width)[0])
  }
}

proof fn matching_without_zeros(rows: [Int], columns: [Int], scale: Int, value: Int) {
  require rows.all(total => total >= 0)
  decreases rows.size
  claim matching(rows, columns, scale, value)
    == matching(rows.filter(total => total > 0), columns, scale, value)

  if rows.size > 0 {
    later = rows[1..]
    kept = later.filter(total => total > 0)
    if rows[0] == 0 {
      only_empty_row(columns.size)
      matching_by_first_row(rows, columns, scale, value)
      matching_without_zeros(later, columns, scale, value)
    } else {
      prove every row in rows_with(rows[0], columns.size) {
        matching(later, minus(columns, row), scale, value * factorials(row))
          == matching(kept, minus(columns, row), scale, value * factorials(row))
      } by {
        matching_without_zeros(later, minus(columns, row), scale, value * factorials(row))
      }

      same_after_first_row(rows, [rows[0]] + kept, later, kept, columns, scale, value)
    }
  }
}

proof fn matching_rearranged(kept: [Int], rows: [Int], columns: [Int], scale: Int, value: Int) {
  require is_rearranged(kept, rows)
  claim matching(kept, columns, scale, value) == matching(rows, columns, scale, value)

  matching_without_zeros(rows, columns, scale, value)
  matching_reordered(kept, rows.filter(total => total > 0), columns, scale, value)
}

pub proof fn factorials_rearranged(kept: [Int], totals: [Int]) {
  require is_rearranged(kept, totals)
  claim factorials(kept) == factorials(totals)

  factorials_ignore_order(kept, totals.filter(total => total > 0))
  factorials_without_zeros(totals)
}

proof fn factorials_without_zeros(counts: [Int]) {
  decreases counts.size
  claim factorials(counts.filter(count => count > 0)) == factorials(counts)

  if counts.size > 0 {
    factorials_without_zeros(counts[1..])
    kept = counts[1..].filter(count => count > 0)
    if counts[0] > 0 { factorials_by_first([counts[0]] + kept) }
  }
}

pub proof fn transposed_has_totals(table: [List<Int>], rows: [Int], columns: [Int]) {
  require has_totals(table, rows, columns)
  claim has_totals(transposed(table, columns.size), columns, rows)
  claim transposed(transposed(table, columns.size), rows.size) == table
}

pub proof fn transposed_has_same_cells(table: [List<Int>], width: Int) {
  require table.all(row => row.size == width)
  decreases table.size
  claim cell_factorials(transposed(table, width)) == cell_factorials(table)

  if table.size > 0 {
    transposed_has_same_cells(table[1..], width)
    one_more_cell_each(table[0], transposed(table[1..], width), transposed(table, width))
    cell_factorials_by_rows(table[0], table[1..])
  } else {
    no_cells(transposed(table, width))
  }
}

proof fn no_cells(lines: [List<Int>]) {
  require lines.all(line => line.is_empty())
  decreases lines.size
  claim cell_factorials(lines) == 1

  if lines.size > 0 { no_cells(lines[1..]) }
}

proof fn one_more_cell_each(cells: [Int], lines: [List<Int>], longer: [List<Int>]) {
  require lines.size == cells.size, longer.size == cells.size
  require every at, cell in cells { longer[at] == [cell] + lines[at] }
  decreases cells.size
  claim cell_factorials(longer) == factorials(cells) * cell_factorials(lines)

  if cells.size > 0 {
    one_more_cell_each(cells[1..], lines[1..], longer[1..])
    prove lines == [lines[0]] + lines[1..],
      longer == [longer[0]] + longer[1..],
      longer[0][1..] == lines[0]
    cell_factorials_by_rows(lines[0], lines[1..])
    cell_factorials_by_rows(longer[0], longer[1..])
    factorials_by_first(cells)
    factorials_by_first(longer[0])
  }
}

// Transposing pairs off the tables that have some totals with those that have them swapped.
pub proof fn matching_transposed(rows: [Int], columns: [Int], scale: Int, value: Int) {
  claim matching(rows, columns, scale, value) == matching(columns, rows, scale, value)

  all = tables_with(rows, columns)
  turned = all.map(table => transposed(table, columns.size))
  prove every table in all {
    has_totals(table, rows, columns)
      and cell_factorials(transposed(table, columns.size)) == cell_factorials(table)
  } by {
    lists_every_table_once(rows, columns, table)
    transposed_has_same_cells(table, columns.size)
  }

  prove every wanted in turned + tables_with(columns, rows) {
    turned.count_of(wanted) == tables_with(columns, rows).count_of(wanted)
  } by {
    count_of_transposed(all, rows, columns, wanted)
    if has_totals(wanted, columns, rows) { transposed_has_totals(wanted, columns, rows) }
  }

  prove is_permutation(turned, tables_with(columns, rows))
  prove turned.count(table => scale == value * cell_factorials(table))
    == matching(rows, columns, scale, value)
}

proof fn count_of_transposed(
  all: [List<List<Int>>],
  rows: [Int],
  columns: [Int],
  wanted: [List<Int>],
) {
  require every table in all { has_totals(table, rows, columns) }
  decreases all.size
  claim all.map(table => transposed(table, columns.size)).count_of(wanted)
    == if has_totals(wanted, columns, rows) {
      all.count_of(transposed(wanted, rows.size))
    } else {
      0
    }

  if all.last() is some(last) {
    count_of_transposed(all[..all.size - 1], rows, columns, wanted)
    transposed_has_totals(last, rows, columns)
    if has_totals(wanted, columns, rows) { transposed_has_totals(wanted, columns, rows) }
  }
}

pub proof fn same_sums(weights: [Int], reordered: [Int], limit: Int) {
  require is_permutation(weights, reordered)
  claim weights.sum() == reordered.sum() and tail_of(weights, limit) == tail_of(reordered, limit)
}

proof fn rows_reordered(p: Probability, table: [List<Int>], other: [List<Int>], width: Int) {
  require is_permutation(table, other)
  claim is_own_p_value(:fisher, p, table, width) == is_own_p_value(:fisher, p, other, width)

  columns = sums(transposed(table, width))
  prove every at in 0..width { sums(transposed(other, width))[at] == columns[at] }

  product_ignores_order(table.map(row => factorials(row)), other.map(row => factorials(row)))
  (rows, reordered) = (sums(table), sums(other))
  factorials_ignore_order(rows, reordered)
  prove every x in likelihoods(rows, columns) + likelihoods(reordered, columns) {
    likelihoods(rows, columns).count_of(x) == likelihoods(reordered, columns).count_of(x)
  } by {
    count_of_likelihood(rows, columns, x)
    count_of_likelihood(reordered, columns, x)
    matching_reordered(rows, reordered, columns, factorials(rows) * factorials(columns), x)
  }

  same_sums(
    likelihoods(rows, columns),
    likelihoods(reordered, columns),
    likelihood(table, rows, columns),
  )
}
