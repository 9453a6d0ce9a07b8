// Factorials and binomials as claims speak of them, with no limit on their size.

pub spec fn factorial(n: Int) -> Int {
  claim result >= 1

  if n <= 0 { 1 } else { n * factorial(n - 1) }
}

pub spec fn product(factors: [Int]) -> Int {
  claim if every factor in factors { factor >= 1 } { result >= 1 }

  if factors.is_empty() { 1 } else { factors[0] * product(factors[1..]) }
}

// The product of the counts' factorials.
pub spec fn factorials(counts: [Int]) -> Int {
  claim result >= 1

  product(counts.map(count => factorial(count)))
}

// The number of ways to choose `chosen` things out of `all`, by Pascal's rule.
pub spec fn choose(all: Int, chosen: Int) -> Int {
  decreases all
  claim result >= 1

  if chosen <= 0 or chosen >= all {
    1
  } else {
    choose(all - 1, chosen - 1) + choose(all - 1, chosen)
  }
}

// The number of ways to deal things into piles of these sizes.
pub spec fn multinomial(piles: [Int]) -> Int {
  claim result >= 1

  if piles.is_empty() { 1 } else { choose(piles.sum(), piles[0]) * multinomial(piles[1..]) }
}

pub proof fn multinomial_by_factorials(piles: [Int]) {
  require piles.all(pile => pile >= 0)
  decreases piles.size
  claim multinomial(piles) * factorials(piles) == factorial(piles.sum())

  if piles.size > 0 {
    multinomial_by_factorials(piles[1..])
    factorials_by_first(piles)
    choose_by_factorials(piles.sum(), piles[0])
  }
}

pub proof fn factorials_by_first(counts: [Int]) {
  require counts.size > 0
  claim factorials(counts) == factorial(counts[0]) * factorials(counts[1..])

  prove counts.map(count => factorial(count))[1..] == counts[1..].map(count => factorial(count))
}

pub proof fn choose_by_factorials(all: Int, chosen: Int) {
  require 0 <= chosen <= all
  decreases all
  claim choose(all, chosen) * factorial(chosen) * factorial(all - chosen) == factorial(all)

  if 0 < chosen < all {
    choose_by_factorials(all - 1, chosen - 1)
    choose_by_factorials(all - 1, chosen)
  }
}

pub proof fn choose_is_symmetric(all: Int, chosen: Int) {
  require 0 <= chosen <= all
  decreases all
  claim choose(all, chosen) == choose(all, all - chosen)

  if 0 < chosen < all {
    choose_is_symmetric(all - 1, chosen - 1)
    choose_is_symmetric(all - 1, chosen)
  }
}

pub proof fn choose_one_more(all: Int, chosen: Int) {
  require 0 <= chosen < all
  claim choose(all, chosen + 1) * (chosen + 1) == choose(all, chosen) * (all - chosen)

  // Both sides come to all! / (chosen! (all - chosen - 1)!).
  choose_by_factorials(all, chosen + 1)
  prove factorial(all - chosen) == (all - chosen) * factorial(all - chosen - 1)
}

pub proof fn choose_grows_to_middle(all: Int, outer: Int, inner: Int) {
  require 0 <= outer <= inner <= all - outer
  decreases all
  claim choose(all, outer) <= choose(all, inner)

  if inner == all - outer {
    choose_is_symmetric(all, outer)  // They're equally far from the middle.
  } else if outer > 0 {
    choose_grows_to_middle(all - 1, outer - 1, inner - 1)
    choose_grows_to_middle(all - 1, outer, inner)
  }
}

pub proof fn choose_grows_diagonally(all: Int, chosen: Int, more: Int) {
  require 0 <= chosen <= all, more >= 0
  decreases more
  claim choose(all, chosen) <= choose(all + more, chosen + more)

  if more > 0 { choose_grows_diagonally(all, chosen, more - 1) }
}

// Choosing some and then a few of those is the same as choosing the few first.
pub proof fn choose_twice(all: Int, many: Int, few: Int) {
  require 0 <= few <= many <= all
  claim choose(all, many) * choose(many, few) == choose(all, few) * choose(all - few, many - few)

  // Both sides come to all! / (few! (many - few)! (all - many)!).
  choose_by_factorials(all, many)
  choose_by_factorials(many, few)
  choose_by_factorials(all, few)
  choose_by_factorials(all - few, many - few)
  piles = factorial(few) * factorial(many - few) * factorial(all - many)
  prove choose(all, many) * choose(many, few) * piles == factorial(all)
  prove choose(all, few) * choose(all - few, many - few) * piles == factorial(all)
  cancel(
    choose(all, many) * choose(many, few),
    choose(all, few) * choose(all - few, many - few),
    piles,
  )
}

pub proof fn product_of_joined(first: [Int], second: [Int]) {
  claim product(first + second) == product(first) * product(second)

  if first.size > 0 { product_of_joined(first[1..], second) }
}

pub proof fn product_ignores_order(factors: [Int], reordered: [Int]) {
  require is_permutation(factors, reordered)
  decreases factors.size
  claim product(factors) == product(reordered)

  if factors.size > 0 {
    if reordered.find(factors[0]) is some(at) {
      product_ignores_order(factors[1..], reordered[..at] + reordered[at + 1..])
      product_of_joined(reordered[..at], reordered[at..])
    }
  }
}

pub proof fn factorials_ignore_order(counts: [Int], reordered: [Int]) {
  require is_permutation(counts, reordered)
  claim factorials(counts) == factorials(reordered)

  product_ignores_order(
    counts.map(count => factorial(count)),
    reordered.map(count => factorial(count)),
  )
}

pub proof fn factorials_of_joined(first: [Int], second: [Int]) {
  claim factorials(first + second) == factorials(first) * factorials(second)

  map_join(first, second, count => factorial(count))
  product_of_joined(first.map(count => factorial(count)), second.map(count => factorial(count)))
}

pub proof fn cancel(a: Int, b: Int, factor: Int) {
  require factor > 0
  claim (a * factor == b * factor) == (a == b)
  claim (a * factor <= b * factor) == (a <= b)
}

pub proof fn empty_line(line: [Int]) {
  require line.all(count => count >= 0), line.sum() <= 0
  decreases line.size
  claim line.all(count => count == 0) and factorials(line) == 1

  if line.size > 0 { empty_line(line[1..]) }
}
