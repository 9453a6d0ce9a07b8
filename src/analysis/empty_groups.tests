import /src/testing/helpers { counts_of }
import /src/testing/model { Sample }

test "putting the empty groups back gives the table that they were taken from" (sample: Sample) {
  counts = counts_of(sample.grid())
  expect full_table(Example { cells: without_empty_groups(counts).cells }, counts) == counts
}
