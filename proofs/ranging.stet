// Lemmas about several ranges.
part of radix

// An integer comes after those of the earlier ranges, and the lower ones of its own.
proof fn number_in_range(bounds: [(Int, Int)], at: Int, n: Int) {
  require are_apart(bounds), 0 <= at < bounds.size

  claim if bounds[at].0 <= n <= bounds[at].1 {
    ranges_number(bounds, n) == ranges_count(bounds[..at]) + n - bounds[at].0
  }

  if at < bounds.size - 1 { number_in_range(bounds[..bounds.size - 1], at, n) }
}

proof fn ranges_number_is_in_range(bounds: [(Int, Int)], n: Int) {
  require none_reversed(bounds)

  claim if in_any_range(bounds, n) { 0 <= ranges_number(bounds, n) < ranges_count(bounds) }

  if bounds.size > 0 { ranges_number_is_in_range(bounds[..bounds.size - 1], n) }
}

proof fn ranges_number_is_unique(bounds: [(Int, Int)], a: Int, b: Int) {
  require none_reversed(bounds)

  claim if in_any_range(bounds, a) and in_any_range(bounds, b) and a != b {
    ranges_number(bounds, a) != ranges_number(bounds, b)
  }

  if bounds.size > 0 {
    earlier = bounds[..bounds.size - 1]
    ranges_number_is_in_range(earlier, a)
    ranges_number_is_in_range(earlier, b)  // The earlier ranges' numbers are below the last's.
    ranges_number_is_unique(earlier, a, b)
  }
}

// Ranges that don't overlap have no more integers than one range around them all.
proof fn ranges_fit_their_span(bounds: [(Int, Int)], low: Int, high: Int) {
  require none_reversed(bounds), are_apart(bounds), low <= high + 1
  require every pair in bounds { low <= pair.0 and pair.1 <= high }

  claim ranges_count(bounds) <= high - low + 1
  decreases bounds.size

  // The last range splits the others into those below it and those above.
  if bounds.last() is some(last) {
    earlier = bounds[..bounds.size - 1]
    ranges_fit_their_span(earlier.filter(pair => pair.1 < last.0), low, last.0 - 1)
    ranges_fit_their_span(earlier.filter(pair => not (pair.1 < last.0)), last.1 + 1, high)
  }
}
