// The lemmas behind `delete_from`.
part of omission

proof fn Omitted.kept_names(self, names: [Text]) {
  decreases names.size
  claim @kept_columns(names).map(at => names[at]) == names.filter(name => not @answers.has(name))

  if names.last() is some(last) {
    earlier = names[..names.size - 1]
    @kept_names(earlier)
    @one_more_column(names)
  }
}

proof fn Omitted.one_more_column(self, names: [Text]) {
  require names.size > 0

  spec last = names.size - 1
  claim @kept_columns(names)
    == @kept_columns(names[..last]) + if @answers.has(names[last]) { [] } else { [last] }

  earlier = names[..last]
  filter_same(
    range_list(0, last),
    at => not @answers.has(names[at]),
    at => not @answers.has(earlier[at]),
  )
}

proof fn Omitted.nothing_else_is_lost(self, counts: Counts, rest: Counts) {
  spec kept = @kept_columns(counts.answers)

  require rest.answers.size == kept.size,
    rest.cells == counts.cells.map(row => kept.map(at => row[at]))

  claim rest.number_of_answers() + @answers.sum(answer => total_under(answer, counts))
    == counts.number_of_answers()

  totals = counts.column_sums()
  totals_are_counts(counts.cells, counts.row_sums(), totals)
  totals_are_counts(rest.cells, rest.row_sums(), rest.column_sums())
  prove every place, at in kept {
    transposed(rest.cells, kept.size)[place] == transposed(counts.cells, counts.answers.size)[at]
  }

  prove rest.column_sums() == kept.map(at => totals[at])
  @totals_split(counts.answers, totals)
}

proof fn Omitted.totals_split(self, names: [Text], totals: [Int]) {
  require names.size <= totals.size
  decreases names.size
  claim @kept_columns(names).sum(at => totals[at])
      + @answers.sum(answer => sum_named(answer, names, totals))
    == totals[..names.size].sum()

  if names.last() is some(last) {
    earlier = names[..names.size - 1]
    @totals_split(earlier, totals)
    @one_more_column(names)
    one_more(
      @answers,
      last,
      totals[earlier.size],
      answer => sum_named(answer, earlier, totals),
      answer => sum_named(answer, names, totals),
    )
  }
}

pub proof fn total_of_only_column(answer: Text, counts: Counts) {
  require are_distinct(counts.answers)
  claim total_under(answer, counts)
    == if counts.answers.find(answer) is some(at) { counts.column_sums()[at] } else { 0 }

  only_one_named(answer, counts.answers, counts.column_sums())
}

proof fn only_one_named(answer: Text, names: [Text], totals: [Int]) {
  require names.size <= totals.size, names.count_of(answer) <= 1
  decreases names.size
  claim sum_named(answer, names, totals)
    == if names.find(answer) is some(at) { totals[at] } else { 0 }

  if names.size > 0 { only_one_named(answer, names[..names.size - 1], totals) }
}
