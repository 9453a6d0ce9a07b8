// Lemmas about sums over lists, which know nothing of tables.

// Adding `extra` to one name's term adds it to the sum once for each time that the name is listed.
pub proof fn one_more(
  names: [Text],
  grown: Text,
  extra: Int,
  was: fn(Text) -> Int,
  now: fn(Text) -> Int,
) {
  require every name in names {
    now(name) == was(name) + if name == grown { extra } else { 0 }
  }

  claim names.sum(now) == names.sum(was) + extra * names.count_of(grown)
}

// A sum from 0 to `end` can skip the terms outside `low..high` if they're all 0.
pub proof fn sum_within(term: fn(Int) -> Int, end: Int, low: Int, high: Int) {
  require 0 <= low, high <= end or high <= 0
  require every at in 0..end { low <= at < high or term(at) == 0 }
  decreases end
  claim range_list(0, end).sum(term) == range_list(low, high).sum(term)

  if end > 0 { sum_within(term, end - 1, low, min(high, end - 1)) }
}

pub proof fn sum_of_flat_map<T: Exact, U: Exact>(xs: [T], f: fn(T) -> [U], term: fn(U) -> Int) {
  decreases xs.size
  claim xs.flat_map(f).sum(term) == xs.sum(x => f(x).sum(term))

  if xs.size > 0 { sum_of_flat_map(xs[..xs.size - 1], f, term) }
}

pub proof fn only_one_term<T: Exact>(xs: [T], only: T, term: fn(T) -> Int) {
  require every x in xs { identical(x, only) or term(x) == 0 }
  decreases xs.size
  claim xs.sum(term) == xs.count_of(only) * term(only)

  if xs.size > 0 { only_one_term(xs[..xs.size - 1], only, term) }
}

// Two lists without repeats have the same sum if their items pair off with equal terms.
pub proof fn sum_by_pairing<T: Exact>(
  xs: [T],
  ys: [T],
  forth: fn(T) -> T,
  back: fn(T) -> T,
  f: fn(T) -> Int,
  g: fn(T) -> Int,
) {
  require every x in xs {
    ys.count_of(forth(x)) == 1 and identical(back(forth(x)), x) and f(x) == g(forth(x))
  }

  require every y in ys { xs.count_of(back(y)) == 1 and identical(forth(back(y)), y) }
  claim xs.sum(f) == ys.sum(g)

  prove every x in xs {
    f(x) == ys.sum(y => if identical(forth(x), y) { g(y) } else { 0 })
  } by {
    only_one_term(ys, forth(x), y => if identical(forth(x), y) { g(y) } else { 0 })
  }

  prove every y in ys {
    g(y) == xs.sum(x => if identical(forth(x), y) { g(y) } else { 0 })
  } by {
    only_one_term(xs, back(y), x => if identical(forth(x), y) { g(y) } else { 0 })
  }

  sum_by_rows_or_columns(xs, ys, (x, y) => if identical(forth(x), y) { g(y) } else { 0 }, f, g)
}
