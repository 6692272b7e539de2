// Shows that the sets of one size get the numbers below their count, one each.
part of sets

// What the items from `at` on add to a set's position.
spec fn rank_from(items: [Int], at: Int) -> Int {
  decreases max(items.size - at, 0)

  if at < 0 or at >= items.size { return 0 }
  choose(items[at], at + 1) + rank_from(items, at + 1)
}

proof fn rank_splits(items: [Int], at: Int) {
  require 0 <= at <= items.size

  claim set_rank(items) == set_rank(items[..at]) + rank_from(items, at)
  decreases items.size - at

  if at < items.size { rank_splits(items, at + 1) }
}

proof fn earlier_items_add_nothing(xs: [Int], ys: [Int], at: Int) {
  require xs.size == ys.size, 0 <= at, every i in at..xs.size { xs[i] == ys[i] }

  claim rank_from(xs, at) == rank_from(ys, at)
  decreases max(xs.size - at, 0)

  if at < xs.size { earlier_items_add_nothing(xs, ys, at + 1) }
}

internal proof fn rank_is_in_range(radix: Int, items: [Int]) {
  require is_set(radix, items)

  claim set_rank(items) < choose(radix, items.size)

  if items.last() is some(last) {
    rank_is_in_range(last, items[..items.size - 1])

    // So the set is among those that can be chosen from the numbers up to its last item.
    binomials.choose_grows(last + 1, radix, items.size)
  }
}

internal proof fn rank_is_unique(radix: Int, xs: [Int], ys: [Int]) {
  require is_set(radix, xs), is_set(radix, ys), xs.size == ys.size, set_rank(xs) == set_rank(ys)

  claim xs == ys

  if xs.last() is some(x) and ys.last() is some(y) {
    // The set with the lower last item would come first.
    if x < y { rank_is_in_range(y, xs) }
    if y < x { rank_is_in_range(x, ys) }
    rank_is_unique(radix, xs[..xs.size - 1], ys[..ys.size - 1])
  }
}
