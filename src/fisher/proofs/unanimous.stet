// Why no table of a pair is more extreme than the one that `unanimous_floor` describes.
//
// Say that the groups have m <= n members, and that d of them dissent from the commonest answer of
// their share. However that answer is split, each group has at least m - d of it. Binomials grow
// toward the middle of their row, so the split weighs at least (m + n - d choose m - d). That only
// falls as d grows, so it's least with as many dissenters as the totals allow. A table's tail holds
// the table itself, and if m = n then its mirror image too.
part of fisher_floors

proof fn unanimous_is_floor(
  floor: Probability,
  sizes: Sizes,
  totals: [Int],
  dissenters: Int,
  share: [Int],
) {
  spec (m, n) = (sizes.smaller, sizes.larger)

  require is_share(share, totals, m + n), totals.size > 0, totals.all(total => total >= 0)
  require dissenters == min(m, totals[1..].sum())
  require floor.part.value() * choose(m + n, dissenters)
    <= floor.whole.value() * sizes.mirror_images() * choose(m, dissenters)

  claim is_below_tails(floor, share, m, n)

  least = choose(m + n - dissenters, m - dissenters)
  whole = choose(m + n, m)
  floor_by_weight(floor, m, n, dissenters, sizes.mirror_images())
  fewer_dissenters(share[1..], totals[1..])
  prove share == [share[0]] + share[1..]
  prove every split in splits_of(share, m) {
    floor.part.value() * whole
      <= floor.whole.value() * tail_of(weights_of(share, m), weight_of(split, share))
  } by {
    lists_every_split_once(split, share, m)
    tail = tail_of(weights_of(share, m), weight_of(split, share))
    if share.size == 1 {
      only_split(split, share, m)
      prove tail == whole
    } else {
      tail_has_mirror(split, share, sizes)
      first_answer_weighs(split, share, m, n, dissenters)

      // So no tail is lighter than that of the formula's table.
      prove sizes.mirror_images() * least <= tail
      prove floor.whole.value() * (sizes.mirror_images() * least) <= floor.whole.value() * tail
    }
  }
}

// The formula's fraction is the weight of its table, over that of all tables.
proof fn floor_by_weight(floor: Probability, m: Int, n: Int, d: Int, mirrors: Int) {
  require 0 <= d <= m <= n
  require floor.part.value() * choose(m + n, d) <= floor.whole.value() * mirrors * choose(m, d)
  claim floor.part.value() * choose(m + n, m)
    <= floor.whole.value() * (mirrors * choose(m + n - d, m - d))

  choose_twice(m + n, m, d)
}

proof fn fewer_dissenters(counts: [Int], limits: [Int]) {
  require counts.size <= limits.size,
    limits.all(limit => limit >= 0),
    every at, count in counts { count <= limits[at] }
  decreases limits.size
  claim counts.sum() <= limits.sum()

  if counts.size > 0 { fewer_dissenters(counts[1..], limits[1..]) }
}

proof fn first_answer_weighs(split: [Int], share: [Int], m: Int, n: Int, most: Int) {
  require is_split(split, share, m), share.size > 0, share.sum() == m + n, 0 <= most <= m <= n
  require most == m or share[1..].sum() <= most
  claim choose(m + n - most, m - most) <= choose(share[0], split[0])

  if most < m {
    d = share[1..].sum()
    choose_grows_to_middle(m + n - d, m - d, split[0])
    choose_grows_diagonally(m + n - most, m - most, most - d)
  }
}

proof fn only_split(split: [Int], share: [Int], size: Int) {
  require is_split(split, share, size), share.size == 1
  claim tail_of(weights_of(share, size), weight_of(split, share)) >= choose(share[0], size)
  claim tail_of(weights_of(share, size), weight_of(split, share)) <= choose(share[0], size)

  weights_add_up(share, size)
  prove split == [size], share == [share[0]]
}

proof fn tail_has_split(split: [Int], share: [Int], size: Int) {
  require is_split(split, share, size)

  spec weight = weight_of(split, share)
  claim weighing(share, size, 1, weight) >= 1 and weight <= tail_of(weights_of(share, size), weight)

  lists_every_split_once(split, share, size)
}

// A table that's its own mirror image splits a second answer evenly, which doubles its weight.
proof fn tail_has_mirror(split: [Int], share: [Int], sizes: Sizes) {
  require is_split(split, share, sizes.smaller), share.sum() == sizes.smaller + sizes.larger
  require share.size > 1, share[1] > 0

  spec weight = weight_of(split, share)
  claim sizes.mirror_images() * choose(share[0], split[0])
    <= tail_of(weights_of(share, sizes.smaller), weight)

  size = sizes.smaller
  tail_has_split(split, share, size)
  prove weight == choose(share[0], split[0]) * weight_of(split[1..], share[1..])
  prove weight >= choose(share[0], split[0])
  if sizes.smaller == sizes.larger {
    mirror = minus(share, split)
    if mirror == split {
      prove share[1] == 2 * split[1], choose(share[1], split[1]) >= 2
    } else {
      mirror_weighs_the_same(split, share)
      lists_every_split_once(split, share, size)
      lists_every_split_once(mirror, share, size)
      two_splits(splits_of(share, size), split, mirror, share)
      tail_has_tier(share, size, weight, weight)
    }
  }
}

proof fn mirror_weighs_the_same(split: [Int], share: [Int]) {
  require is_split(split, share, split.sum())
  decreases share.size
  claim weight_of(minus(share, split), share) == weight_of(split, share)
  claim minus(share, split).sum() == share.sum() - split.sum()

  if share.size > 0 {
    mirror_weighs_the_same(split[1..], share[1..])
    prove minus(share, split) == [share[0] - split[0]] + minus(share[1..], split[1..])
    choose_is_symmetric(share[0], split[0])
  }
}

proof fn two_splits(all: [List<Int>], one: [Int], other: [Int], share: [Int]) {
  require one != other, weight_of(one, share) == weight_of(other, share)
  decreases all.size
  claim all.count(split => 1 * weight_of(split, share) == weight_of(one, share))
    >= all.count_of(one) + all.count_of(other)

  if all.size > 0 { two_splits(all[..all.size - 1], one, other, share) }
}
