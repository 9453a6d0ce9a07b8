// Finds a pair's *floor* in the test of ranks: the smallest p-value that two groups have in any
// table with the same totals as the analyst's.
//
// Whatever share of the answers the two have between them, their widest spread is at one of two
// *extremes*, where one group or the other has all the highest answers. An extreme cuts at most one
// answer between the groups, and that cut decides both its spread and its probability. So shares
// that make the same two cuts are searched as one.
import ./binomials { Binomials }
import ./probability { Probability }

// How often the higher group and the lower one gave the answer that's cut, if any is.
data Cut { higher: Int = 0, lower: Int = 0 }

// The top of a share: its number of answers, and the cut if either group is the higher one.
data Top { size: Int = 0, by_first: Cut = Cut {}, by_second: Cut = Cut {} }

// Returns the floor of two groups that have these totals.
pub fn of_pair(first: Int, second: Int, answer_totals: [Int]) -> Probability {
  require first > 0, second > 0

  var binomials = Binomials.new(), floor = Probability.certain()
  for share in whole_shares(first, second, answer_totals) {
    p = share.smallest_p_value(first, second, edit binomials)
    if p.is_at_most(floor) { floor = p }
  }

  floor
}

// Builds every share, from the highest answer down.
fn whole_shares(first: Int, second: Int, answer_totals: [Int]) -> Set<Top> {
  var tops = Set.of([Top {}])
  for at, total in reverse answer_totals {
    below = answer_totals[..at].sum()
    var longer = Set<Top>()
    for top in tops {
      wanted = first + second - top.size
      for count in max(wanted - below, 0)..=min(total, wanted) {
        longer.add(top.and_below(count, first, second))
      }
    }

    tops = longer
  }

  tops
}

fn Top.and_below(self, count: Int, first: Int, second: Int) -> Top {
  Top {
    size: @size + count,
    by_first: @by_first.or_within(@size, count, first),
    by_second: @by_second.or_within(@size, count, second),
  }
}

// The higher group cuts an answer if it has room for some of its `count` after those `above` it.
fn Cut.or_within(self, above: Int, count: Int, higher_size: Int) -> Cut {
  room = higher_size - above
  if 0 < room < count { Cut { higher: room, lower: count - room } } else { self }
}

// The fewer ties there are between the groups, the wider the spread.
fn Cut.ties(self) -> i128 { i128(@higher) * @lower }

fn Top.smallest_p_value(self, first: Int, second: Int, edit binomials: Binomials) -> Probability {
  // If everyone gave one answer, the two extremes are one table.
  if @by_first == Cut { higher: first, lower: second } { return Probability.certain() }

  one = @by_first.probability(first, second, edit binomials)
  other = @by_second.probability(second, first, edit binomials)
  if @by_first.ties() < @by_second.ties() { return one }
  if @by_second.ties() < @by_first.ties() { other } else { one.plus(other) }
}

// Returns the probability of the extreme with this cut, between groups of these sizes. The two
// fractions are equal, but the second is far shorter if nearly everyone gave the answer that's cut.
fn Cut.probability(self, higher: Int, lower: Int, edit binomials: Binomials) -> Probability {
  (above, within, below) = (higher - @higher, @higher + @lower, lower - @lower)
  (part, whole) = if min(higher, lower) <= above + below {
    (binomials.deal([@higher, @lower]), binomials.deal([higher, lower]))
  } else {
    ways = binomials.deal([above, @higher]).mul(binomials.deal([@lower, below]))
    (ways, binomials.deal([above, within, below]))
  }

  // allow(slow-guard): comparing the two costs less than working them out did.
  Probability { part, whole }
}
