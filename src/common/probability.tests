import /src/testing/helpers { ratio }

expect ratio(34, 70).fraction() == "17/35"
expect ratio(70, 70).fraction() == "1"
expect ratio(0, 70).fraction() == "0"

test "fractions that a float can't tell apart are still ordered" {
  smaller = ratio(999_999_999_999_999_998, 999_999_999_999_999_999)
  expect smaller.is_at_most(Probability.certain())
  expect not Probability.certain().is_at_most(smaller)
}
