// Shows that the arrangements of one size get the numbers below their count, one each.
part of arrangements

internal proof fn falling_splits(radix: Int, first: Int, second: Int) {
  require first >= 0, second >= 0

  claim falling(radix, first + second) == falling(radix, first) * falling(radix - first, second)

  if second > 0 { falling_splits(radix, first, second - 1) }
}

// What's left of a position once its lowest digits are taken off.
spec fn upper_digits(position: Int, first_radix: Int, taken: Int) -> Int {
  claim position < 0 or result >= 0

  if taken <= 0 or first_radix <= 0 { return position }
  upper_digits(position, first_radix, taken - 1) / (first_radix + taken - 1)
}

// Whether `sorted` has the same items as `items`, lowest first.
spec fn is_sorted_copy(sorted: [Int], items: [Int]) -> Bool {
  is_permutation(sorted, items) and every j in 0..sorted.size {
    every i in 0..j { sorted[i] < sorted[j] }
  }
}

// Where an item goes in the sorted copy says how many items are below it.
proof fn one_more_sorted(sorted: [Int], items: [Int], item: Int, at: Int) {
  require is_sorted_copy(sorted, items), 0 <= at <= sorted.size
  require at == 0 or sorted[at - 1] < item
  require at == sorted.size or item < sorted[at]

  claim count_below(items, item) == at and not items.has(item)
  claim is_sorted_copy(sorted[..at] + [item] + sorted[at..], [item] + items)

  prove count_below(sorted[..at], item) == at
}

// No more different items lie between two limits than there's room for.
proof fn few_between(radix: Int, items: [Int], low: Int, high: Int) {
  require is_arrangement(radix, items), low <= high

  claim count_below(items, high) - count_below(items, low) <= high - low
  decreases high - low

  if low < high { few_between(radix, items, low, high - 1) }
}

proof fn digit_is_in_range(radix: Int, items: [Int]) {
  require is_arrangement(radix, items), items.size > 0

  claim is_arrangement(radix, items[1..]) and not items[1..].has(items[0])
  claim 0 <= items[0] - count_below(items[1..], items[0]) < radix - (items.size - 1)

  later = items[1..]
  few_between(radix, later, 0, items[0])
  few_between(radix, later, items[0] + 1, radix)
}

internal proof fn rank_is_in_range(radix: Int, items: [Int]) {
  require is_arrangement(radix, items)

  claim 0 <= arrangement_rank(radix, items) < falling(radix, items.size)

  if items.size > 0 {
    digit_is_in_range(radix, items)
    rank_is_in_range(radix, items[1..])
  }
}

internal proof fn rank_is_unique(radix: Int, xs: [Int], ys: [Int]) {
  require is_arrangement(radix, xs), is_arrangement(radix, ys), xs.size == ys.size
  require arrangement_rank(radix, xs) == arrangement_rank(radix, ys)

  claim xs == ys

  if xs.size > 0 {
    lowest_digit(radix, xs)
    lowest_digit(radix, ys)
    rank_is_unique(radix, xs[1..], ys[1..])

    // Of two items that aren't among the later ones, the higher has the higher digit.
    (low, high) = (min(xs[0], ys[0]), max(xs[0], ys[0]))
    if low < high { few_between(radix, xs[1..], low + 1, high) }
  }
}

proof fn lowest_digit(radix: Int, items: [Int]) {
  require is_arrangement(radix, items), items.size > 0

  spec later = items[1..]
  spec position = arrangement_rank(radix, items)

  claim is_arrangement(radix, later) and not later.has(items[0]) and radix > later.size
  claim position / (radix - later.size) == arrangement_rank(radix, later)
  claim position % (radix - later.size) == items[0] - count_below(later, items[0])

  digit_is_in_range(radix, items)
  rank_is_in_range(radix, later)
}

// What one pass of `unrank` does. The item is its digit plus the `skipped` items below it.
proof fn one_more_item(radix: Int, sorted: [Int], later: [Int], digit: Int, skipped: Int) {
  require is_arrangement(radix, later), is_sorted_copy(sorted, later)
  require 0 <= digit < radix - later.size, 0 <= skipped <= sorted.size
  require skipped == 0 or sorted[skipped - 1] < digit + skipped
  require skipped == sorted.size or digit + skipped < sorted[skipped]

  spec items = [digit + skipped] + later

  claim is_arrangement(radix, items)
  claim is_sorted_copy(sorted[..skipped] + [digit + skipped] + sorted[skipped..], items)
  claim arrangement_rank(radix, items)
    == digit + (radix - later.size) * arrangement_rank(radix, later)

  one_more_sorted(sorted, later, digit + skipped, skipped)
}
