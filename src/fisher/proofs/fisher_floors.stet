// The lemmas behind the search for a floor.
part of fisher_floors

spec data Weight { value: Int }

spec fn tail_at(tails: Map<Nat, Nat>, weight: Int) -> Int {
  tails.entry_list().sum(entry => if entry.key.value() == weight { entry.value.value() } else { 0 })
}

// The splits of this weight that cut the answer, once the others have given the group `taken`.
spec fn cutting_by(taken: Int, count: Int, others: Subsets, weight: Int) -> Int {
  part = others.most - taken
  if 0 < part < count and choose(count, part) == weight {
    subsets_making(others.counts, taken)
  } else {
    0
  }
}

spec fn cutting_so_far(count: Int, others: Subsets, done: SpecSet<Int>, weight: Int) -> Int {
  range_list(1, count).sum(part => if done.has(others.most - part) {
    cutting_by(others.most - part, count, others, weight)
  } else {
    0
  })
}

proof fn one_more_sum(count: Int, others: Subsets, done: SpecSet<Int>, taken: Int, weight: Int) {
  require not done.has(taken)
  claim cutting_so_far(count, others, done.with_key(taken), weight)
    == cutting_so_far(count, others, done, weight) + cutting_by(taken, count, others, weight)

  more = done.with_key(taken)
  if 0 < others.most - taken < count {
    sum_differs_at(
      range_list(1, count),
      others.most - taken - 1,
      part => if done.has(others.most - part) {
        cutting_by(others.most - part, count, others, weight)
      } else {
        0
      },
      part => if more.has(others.most - part) {
        cutting_by(others.most - part, count, others, weight)
      } else {
        0
      },
    )
  }
}

proof fn every_sum_is_done(count: Int, others: Subsets, done: SpecSet<Int>, weight: Int) {
  require every key, _ in others.by_sum { done.has(key) }
  claim cutting_so_far(count, others, done, weight)
    == cutting(count, others.counts, others.most, weight)
}

proof fn removed_at(share: [Int], count: Int, at: Int) {
  require is_largest_first(share), share.has(count), 0 <= at <= share.size
  require share[..at].all(other => other > count), share[at..].all(other => other <= count)
  decreases at
  claim at < share.size and removed(share, count) == share[..at] + share[at + 1..]

  if at > 0 { removed_at(share[1..], count, at - 1) }
}

spec fn cutting_runs(runs: [List<Int>], share: [Int], size: Int, weight: Int) -> Int {
  runs.sum(
    run => run.size * cutting(run.first() else 0, removed(share, run.first() else 0), size, weight)
  )
}

proof fn runs_are_equal(counts: [Int]) {
  decreases counts.size

  spec runs = counts.chunks_by(count => count)
  claim every run in runs { run.all(count => count == run[0]) }

  if counts.size > 0 { runs_are_equal(counts[runs[0].size..]) }
}

proof fn runs_add_up(share: [Int], size: Int, weight: Int) {
  spec runs = share.chunks_by(count => count)
  claim cutting_runs(runs, share, size, weight) == cutting_one(share, size, weight)

  runs_are_equal(share)
  sum_by_pieces(share, runs, count => cutting(count, removed(share, count), size, weight))
  prove every run in runs {
    run.sum(count => cutting(count, removed(share, count), size, weight))
      == run.size * cutting(run.first() else 0, removed(share, run.first() else 0), size, weight)
  }
}

proof fn runs_bound_tails(tails: Map<Nat, Nat>, lightest: Nat, share: [Int], size: Int) {
  require share.size > 0, is_largest_first(share), subsets_making(share, size) == 0
  require every x: Weight {
    tail_at(tails, x.value)
      == x.value * cutting_runs(share.chunks_by(count => count), share, size, x.value)
  }

  require every weight, _ in tails { lightest.value() <= weight.value() }
  claim if tails.get(lightest) is some(tail) { bounds_tails(tail.value(), share, size) }

  prove every lighter in 1..lightest.value() { cutting_one(share, size, lighter) == 0 } by {
    prove tail_at(tails, Weight { value: lighter }.value) == 0
  }

  if tails.get(lightest) is some(tail) {
    runs_add_up(share, size, lightest.value())
    lightest_cuts_bound_tails(share, size, lightest.value(), tail.value())
  }
}
