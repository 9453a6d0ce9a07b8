// The pairs of groups that are compared, and the two rows that each has in a table.
import /src/common/counts { Counts }
import /src/common/method { Method }
import /src/common/probability { Probability, at_most }
import /src/proofs/splits { Share, is_floor, is_pair_floor, is_split }
import /src/proofs/tables {
  has_totals, is_own_p_value, lists_every_table_once, p_value_decides, sums, transposed,
}

// The positions of two groups in a table.
pub data Pair { first: Size, second: Size }

// True if both groups have answers, and the earlier one is named first.
pub spec fn Pair.is_among(self, group_totals: [Int]) -> Bool {
  @first < @second < group_totals.size and group_totals[@first] > 0 and group_totals[@second] > 0
}

pub fn pairs_among(group_totals: [Int]) -> List<Pair> {
  claim every pair in result { pair.is_among(group_totals) }
  claim every pair: Pair { result.count_of(pair) == Int(pair.is_among(group_totals)) }

  var pairs = List<Pair>()
  for first in 0..group_totals.size {
    if group_totals[first] <= 0 { continue }
    for second in first + 1..group_totals.size {
      invariant every pair: Pair {
        pairs.count_of(pair)
          == Int(pair.is_among(group_totals) and (pair.first, pair.second) < (first, second))
      }

      if group_totals[second] > 0 { pairs.push(Pair { first, second }) }
    }
  }

  pairs
}

pub spec fn Pair.rows_in(self, table: [List<Int>]) -> [List<Int>] {
  [table.get(@first) else [], table.get(@second) else []]
}

// Returns a table of just these two groups.
pub fn Pair.counts_in(self, counts: Counts) -> Counts {
  claim result.cells == @rows_in(counts.cells) and result.answers == counts.answers
  claim result.method == counts.method

  Counts {
    groups: [counts.groups[@first], counts.groups[@second]],
    answers: counts.answers,
    cells: [counts.cells[@first], counts.cells[@second]],
    method: counts.method,
  }
}

// True if `p` is the p-value of just this pair's rows, in a table of this width.
pub spec fn Pair.has_p_value(
  self,
  method: Method,
  p: Probability,
  table: [List<Int>],
  width: Int,
) -> Bool {
  is_own_p_value(method, p, @rows_in(table), width)
}

pub spec fn Pair.has_floor(
  self,
  method: Method,
  floor: Probability,
  rows: [Int],
  columns: [Int],
) -> Bool {
  @is_among(rows) and is_pair_floor(method, floor, rows[@first], rows[@second], columns)
}

// In any table with these totals, the pair has one of the shares that its floor allows for.
pub proof fn Pair.stays_above_floor(
  self,
  method: Method,
  floor: Probability,
  p: Probability,
  table: [List<Int>],
  rows: [Int],
  columns: [Int],
) {
  require has_totals(table, rows, columns)
  require @has_floor(method, floor, rows, columns), @has_p_value(method, p, table, columns.size)
  claim at_most(floor, p)

  own = @rows_in(table)
  share = Share { counts: sums(transposed(own, columns.size)) }
  @has_share(table, rows, columns)
  prove is_floor(method, floor, sums(own), share.counts)
  lists_every_table_once(sums(own), share.counts, own)
  p_value_decides(method, floor, own, sums(own), share.counts, p)
}

proof fn Pair.has_share(self, table: [List<Int>], rows: [Int], columns: [Int]) {
  require has_totals(table, rows, columns), @is_among(rows)

  spec own = @rows_in(table)
  spec share = sums(transposed(own, columns.size))
  claim sums(own) == [rows[@first], rows[@second]] and has_totals(own, sums(own), share)
  claim is_split(share, columns, rows[@first] + rows[@second])

  (one, other) = (table[@first], table[@second])
  prove every at, count in share { count == one[at] + other[at] and 0 <= count <= columns[at] } by {
    two_are_within_sum(transposed(table, columns.size)[at], @first, @second)
  }
}

proof fn two_are_within_sum(counts: [Int], first: Int, second: Int) {
  require counts.all(count => count >= 0), 0 <= first < second < counts.size
  claim counts[first] + counts[second] <= counts.sum()
}
