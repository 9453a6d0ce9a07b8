// Finds a pair's *floor*: the smallest p-value that two groups have in any table with the same
// totals as the analyst's.
//
// A pair's *share* is how often its two groups gave each answer between them. It can be anything
// within the answers' totals, since the other groups take what's left. There can be thousands of
// shares, which is too many to give each a network, but only their least likely tables matter.
import ./binomials { Binomials }
import ./probability { Probability }
import ./tally { Tally }

pub type Floors {
  answer_totals: List<Int>,  // Largest first.
  known: Map<Pair, Probability> = Map(),
  binomials: Binomials = Binomials.new(),
}

// A count for each group of a pair.
data Pair { smaller: Int, larger: Int }

pub fn Floors.new(answer_totals: [Int]) -> Floors {
  Floors { answer_totals: answer_totals.sorted().reversed() }
}

// Returns the floor of two groups that have these totals.
// allow(slow-guard): the search goes through the same totals many times.
pub fn Floors.of_pair(edit self, first: Int, second: Int) -> Probability {
  require first > 0, second > 0, first + second <= @answer_totals.sum()

  sizes = Pair { smaller: min(first, second), larger: max(first, second) }
  if @known.get(sizes) is some(floor) { return floor }
  var floor = Probability.certain(), start = List<Int>()
  for_each_share(edit start, first + second, @answer_totals, share => {
    p = smallest_p_value(share, sizes, edit @binomials)
    if p.is_at_most(floor) { floor = p }
  })

  @known[sizes] = floor
  floor
}

// Visits each way to finish `share` with `left` more answers, within `limits`. The order of a
// share's counts changes no p-value, so they only come largest first, and without the zeros.
fn for_each_share(edit share: List<Int>, left: Int, limits: [Int], visit: fn([Int])) {
  if left == 0 { return visit(share) }
  most = min(min(left, limits[0]), share.last() else left)
  for count in reverse 1..most + 1 {
    if limits.sum(limit => min(limit, count)) < left { break }
    share.push(count)
    for_each_share(edit share, left - count, limits[1..], visit)
    _ = share.pop()
  }
}

// Adds up the least likely tables that have this share.
//
// Such a table splits at most one answer between the groups. If it split two, the groups could
// trade one for the other in either direction, and one of those trades would make it less likely.
fn smallest_p_value(share: [Int], sizes: Pair, edit binomials: Binomials) -> Probability {
  // A table that splits none is less likely than any that does.
  if ways_to_take(share, sizes.smaller).get(sizes.smaller) is some(tables) {
    return together(tables, chance(Pair { smaller: 0, larger: 0 }, sizes, edit binomials))
  }

  var least = Probability.certain(), tied = Tally.small(0)
  for at, count in share {
    for taken, tables in ways_to_take(share[..at] + share[at + 1..], sizes.smaller) {
      needed = sizes.smaller - taken
      if needed > count { continue }
      each_table = chance(Pair { smaller: needed, larger: count - needed }, sizes, edit binomials)
      if not each_table.is_at_most(least) { continue }
      if not least.is_at_most(each_table) { tied = :small(0) }
      least = each_table
      tied.add(tables)
    }
  }

  together(tied, least)
}

// For each sum up to `most`, counts the ways to make it by taking some of `counts` whole.
fn ways_to_take(counts: [Int], most: Int) -> Map<Int, Tally> {
  var ways = Map.of_pairs([(0, Tally.small(1))])
  for count in counts {
    for sum, tables in copy ways {
      if sum + count <= most { ways.get_or_insert(sum + count, :small(0)).add(tables) }
    }
  }

  ways
}

// Returns the probability of a table that splits one answer like this, and no other.
fn chance(split: Pair, sizes: Pair, edit binomials: Binomials) -> Probability {
  in_split = split.smaller + split.larger
  rest = Pair { smaller: sizes.smaller - split.smaller, larger: sizes.larger - split.larger }

  // Dealing people into groups or into answers gives the same fraction. With huge totals, only one
  // of the two has small numbers.
  (part, whole) = if sizes.smaller <= rest.smaller + rest.larger {
    (binomials.deal([split.smaller, split.larger]), binomials.deal([sizes.smaller, sizes.larger]))
  } else {
    in_smaller = binomials.deal([split.smaller, rest.smaller])
    in_larger = binomials.deal([split.larger, rest.larger])
    (in_smaller.mul(in_larger), binomials.deal([in_split, rest.smaller, rest.larger]))
  }

  // allow(slow-guard): comparing the two numbers costs less than working them out.
  Probability { part, whole }
}

fn together(tables: Tally, each_table: Probability) -> Probability {
  Probability { part: each_table.part.mul(tables.to_nat()), whole: each_table.whole }
}
