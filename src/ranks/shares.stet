// The ways in which some groups can take their share of each answer.
import /src/proofs/splits { Share, is_split, lists_every_split_once, splits_of }
import /src/proofs/tables { minus }

// Lists how many of a column's `total` can go to one side, if the two sides have this much room.
pub fn counts_within(total: Int, room: Int, other_room: Int) -> List<Int> {
  claim result == range_list(max(total - other_room, 0), min(total, room) + 1)

  fewest = max(total - other_room, 0)
  List.filled_by(min(total, room) - fewest + 1, more => fewest + more)
}

// Lists the ways to take `size` answers from columns with these totals.
pub fn shares_of(columns: [Int], size: Int) -> List<List<Int>> {
  proved require 0 <= size <= columns.sum()
  claim is_permutation(result, splits_of(columns, size))
  claim every share in result { is_split(share, columns, size) }

  var shares = List<List<Int>>(), start = List<Int>()
  add_shares(edit shares, edit start, columns, size, columns.sum() - size)
  proof all_are_listed(shares, columns, size)
  shares
}

spec fn goes_on(share: Share, start: [Int], columns: [Int], size: Int) -> Bool {
  opaque

  start.size <= share.counts.size
    and share.counts[..start.size] == start
    and is_split(share.counts[start.size..], columns, size)
}

// Adds each way to go on from `start` that takes `size` of these answers, and leaves `left`.
fn add_shares(
  edit shares: List<List<Int>>,
  edit start: List<Int>,
  columns: [Int],
  size: Int,
  left: Int,
) {
  proved require size >= 0, left >= 0, columns.sum() == size + left
  claim start == old start
  claim every share: Share {
    shares.count_of(share.counts)
      == (old shares).count_of(share.counts) + Int(goes_on(share, start, columns, size))
  }

  if columns.is_empty() { return shares.push(start) }

  total = columns[0]
  for at, count in counts_within(total, size, left) {
    invariant every share: Share {
      shares.count_of(share.counts)
        == (old shares).count_of(share.counts) + Int(
          goes_on(share, start, columns, size)
            and next_count(share, start) < max(total - left, 0) + at
        )
    }

    start.push(count)
    add_shares(edit shares, edit start, columns[1..], size - count, left - (total - count))
    _ = start.pop()
  }
}

// Returns what the columns have left once a share is taken.
pub fn left_by(share: [Int], columns: [Int]) -> List<Int> {
  require share.size == columns.size
  claim result == minus(columns, share) and result.sum() == columns.sum() - share.sum()

  List.filled_by(columns.size, at => columns[at] - share[at])
}

spec fn next_count(share: Share, start: [Int]) -> Int { share.counts.get(start.size) else 0 }

proof fn all_are_listed(shares: [List<Int>], columns: [Int], size: Int) {
  require every share: Share {
    shares.count_of(share.counts) == Int(goes_on(share, [], columns, size))
  }

  claim is_permutation(shares, splits_of(columns, size))
  claim every counts in shares { is_split(counts, columns, size) }

  prove every counts in shares + splits_of(columns, size) {
    shares.count_of(counts) == splits_of(columns, size).count_of(counts)
  } by {
    lists_every_split_once(counts, columns, size)
  }
}
