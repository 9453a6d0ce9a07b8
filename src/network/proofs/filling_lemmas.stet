// The lemmas about `fillings`.
part of filling

// The endings that put `count` in the next cell, with the rows left in their order.
spec fn after_count(from: Position, count: Int, partial: Int, whole: Int) -> Int {
  if from.waiting.is_empty() { return 0 }
  fillings(
    from.waiting[1..],
    from.passed + [from.in_row() - count],
    from.in_column - count,
    from.later,
    partial * choose(from.in_row(), count),
    whole,
  )
}

// Sorting the rows that are passed, or forgetting them before the last column, changes no ending.
proof fn merging_loses_nothing(
  from: Position,
  count: Int,
  next: Position,
  partial: Int,
  whole: Int,
) {
  require from.is_sound(), from.fewest() <= count <= from.most(), from.leads_to(count, next)

  spec weight = partial * choose(from.in_row(), count)
  claim endings_from(next, weight, whole) == after_count(from, count, partial, whole)

  passed = from.passed + [from.in_row() - count]
  if from.waiting.size > 1 {
    passed_rows_can_merge(
      next.waiting, next.passed, passed, next.in_column, next.later, weight, whole,
    )
  } else {
    if from.later.size > 1 { endings_are_tables(next, passed, weight, whole) }
  }
}

proof fn passed_rows_can_merge(
  waiting: [Int],
  passed: [Int],
  other: [Int],
  in_column: Int,
  later: [Int],
  partial: Int,
  whole: Int,
) {
  require later.size <= 1 or is_permutation(passed, other)
  decreases waiting.size
  claim fillings(waiting, passed, in_column, later, partial, whole)
    == fillings(waiting, other, in_column, later, partial, whole)

  if waiting.size > 0 {
    (in_row, others) = (waiting[0], waiting[1..])
    prove every count in range_list(0, in_row + 1) {
      fillings(
        others,
        passed + [in_row - count],
        in_column - count,
        later,
        partial * choose(in_row, count),
        whole,
      )
        == fillings(
          others,
          other + [in_row - count],
          in_column - count,
          later,
          partial * choose(in_row, count),
          whole,
        )
    } by {
      passed_rows_can_merge(
        others,
        passed + [in_row - count],
        other + [in_row - count],
        in_column - count,
        later,
        partial * choose(in_row, count),
        whole,
      )
    }
  } else if later.size > 1 {
    factorials_ignore_order(passed, other)
    matching_with_columns_reordered(later, passed, other, partial * factorials(passed), whole)
  }
}

proof fn matching_with_columns_reordered(
  rows: [Int],
  columns: [Int],
  reordered: [Int],
  scale: Int,
  value: Int,
) {
  require is_permutation(columns, reordered)
  claim matching(rows, columns, scale, value) == matching(rows, reordered, scale, value)

  matching_transposed(rows, columns, scale, value)
  matching_reordered(columns, reordered, rows, scale, value)
}

proof fn no_fillings(
  waiting: [Int],
  passed: [Int],
  in_column: Int,
  later: [Int],
  partial: Int,
  whole: Int,
) {
  require in_column < 0 or in_column > waiting.sum()
  decreases waiting.size
  claim fillings(waiting, passed, in_column, later, partial, whole) == 0

  if waiting.size > 0 {
    (in_row, others) = (waiting[0], waiting[1..])
    prove every count in range_list(0, in_row + 1) {
      fillings(
        others,
        passed + [in_row - count],
        in_column - count,
        later,
        partial * choose(in_row, count),
        whole,
      ) == 0
    } by {
      no_fillings(
        others,
        passed + [in_row - count],
        in_column - count,
        later,
        partial * choose(in_row, count),
        whole,
      )
    }
  }
}

// What the later columns match once the waiting rows have these cells.
spec fn after_cells(
  cells: [Int],
  waiting: [Int],
  passed: [Int],
  later: [Int],
  partial: Int,
  whole: Int,
) -> Int {
  matching(
    later,
    passed + minus(waiting, cells),
    partial * factorials(waiting) * factorials(passed),
    whole * factorials(cells),
  )
}

spec fn after_first_cell(
  count: Int,
  waiting: [Int],
  passed: [Int],
  in_column: Int,
  later: [Int],
  partial: Int,
  whole: Int,
) -> Int {
  rows_with(in_column - count, waiting.size - 1)
    .sum(rest => after_cells([count] + rest, waiting, passed, later, partial, whole))
}

// Filling the rest of a column a cell at a time is the same as choosing its cells all at once.
proof fn fillings_by_column(
  waiting: [Int],
  passed: [Int],
  in_column: Int,
  later: [Int],
  partial: Int,
  whole: Int,
) {
  require waiting.all(left => left >= 0), passed.all(left => left >= 0), later.size > 0
  require waiting.sum() + passed.sum() == in_column + later.sum()
  decreases waiting.size
  claim fillings(waiting, passed, in_column, later, partial, whole)
    == rows_with(in_column, waiting.size)
      .sum(cells => after_cells(cells, waiting, passed, later, partial, whole))

  if waiting.is_empty() {
    prove passed + minus(waiting, []) == passed, factorials([]) == 1, factorials(waiting) == 1
    if in_column == 0 and later.size == 1 {
      prove later == [later[0]]
      one_line_matches(later[0], passed, partial, whole)
    }
  } else {
    (in_row, others) = (waiting[0], waiting[1..])
    prove waiting == [in_row] + others
    prove every count in range_list(0, in_row + 1) {
      fillings(
        others,
        passed + [in_row - count],
        in_column - count,
        later,
        partial * choose(in_row, count),
        whole,
      ) == after_first_cell(count, waiting, passed, in_column, later, partial, whole)
    } by {
      fillings_by_column(
        others,
        passed + [in_row - count],
        in_column - count,
        later,
        partial * choose(in_row, count),
        whole,
      )
      prove every rest in rows_with(in_column - count, others.size) {
        after_cells([count] + rest, waiting, passed, later, partial, whole) == after_cells(
          rest,
          others,
          passed + [in_row - count],
          later,
          partial * choose(in_row, count),
          whole,
        )
      } by {
        first_cell_moves(count, rest, waiting, passed, later, partial, whole)
      }
    }

    cells_by_first(waiting, passed, in_column, later, partial, whole)
  }
}

proof fn cells_by_first(
  waiting: [Int],
  passed: [Int],
  in_column: Int,
  later: [Int],
  partial: Int,
  whole: Int,
) {
  require waiting.size > 0, waiting[0] >= 0
  claim rows_with(in_column, waiting.size)
      .sum(cells => after_cells(cells, waiting, passed, later, partial, whole))
    == range_list(0, waiting[0] + 1)
      .sum(count => after_first_cell(count, waiting, passed, in_column, later, partial, whole))

  width = waiting.size - 1
  sum_of_flat_map(
    range_list(0, in_column + 1),
    first => rows_with(in_column - first, width).map(rest => [first] + rest),
    cells => after_cells(cells, waiting, passed, later, partial, whole),
  )
  prove rows_with(in_column, waiting.size)
      .sum(cells => after_cells(cells, waiting, passed, later, partial, whole))
    == range_list(0, in_column + 1)
      .sum(count => after_first_cell(count, waiting, passed, in_column, later, partial, whole))
  most = min(waiting[0], in_column)
  prove every count in most + 1..max(waiting[0], in_column) + 1 {
    after_first_cell(count, waiting, passed, in_column, later, partial, whole) == 0
  } by {
    prove every rest in rows_with(in_column - count, width) {
      after_cells([count] + rest, waiting, passed, later, partial, whole) == 0
    } by {
      lists_every_row_once(in_column - count, width, rest)
      prove rest.sum() >= 0
      nothing_matches_a_debt(
        later,
        passed + minus(waiting, [count] + rest),
        passed.size,
        partial * factorials(waiting) * factorials(passed),
        whole * factorials([count] + rest),
      )
    }
  }

  sum_within(
    count => after_first_cell(count, waiting, passed, in_column, later, partial, whole),
    in_column + 1,
    0,
    most + 1,
  )
  sum_within(
    count => after_first_cell(count, waiting, passed, in_column, later, partial, whole),
    waiting[0] + 1,
    0,
    most + 1,
  )
}

proof fn nothing_matches_a_debt(rows: [Int], columns: [Int], at: Int, scale: Int, value: Int) {
  require 0 <= at < columns.size, columns[at] < 0
  claim matching(rows, columns, scale, value) == 0

  if tables_with(rows, columns).first() is some(table) {
    lists_every_table_once(rows, columns, table)
    prove transposed(table, columns.size)[at].sum() >= 0
  }
}

proof fn first_cell_moves(
  count: Int,
  rest: [Int],
  waiting: [Int],
  passed: [Int],
  later: [Int],
  partial: Int,
  whole: Int,
) {
  require waiting.size > 0, 0 <= count <= waiting[0]

  spec left = waiting[0] - count
  spec ways = choose(waiting[0], count)
  claim after_cells([count] + rest, waiting, passed, later, partial, whole)
    == after_cells(rest, waiting[1..], passed + [left], later, partial * ways, whole)

  columns = passed + minus(waiting, [count] + rest)
  prove columns == passed + [left] + minus(waiting[1..], rest)
  factorials_by_first([count] + rest)
  factorials_of_joined(passed, [left])
  choose_by_factorials(waiting[0], count)
  prove ([count] + rest)[1..] == rest, factorials([left]) == factorial(left)
  scale = partial * ways * factorials(waiting[1..]) * factorials(passed + [left])
  prove partial * factorials(waiting) * factorials(passed) == scale * factorial(count)
  prove whole * factorials([count] + rest) == whole * factorials(rest) * factorial(count)
  matching_cancels(later, columns, scale, whole * factorials(rest), factorial(count))
}

proof fn matching_cancels(rows: [Int], columns: [Int], scale: Int, value: Int, factor: Int) {
  require factor > 0
  claim matching(rows, columns, scale * factor, value * factor)
    == matching(rows, columns, scale, value)
}
