// Integers that lie in any of several ranges.
part of radix

// Each range has a run of numbers, which begins at its entry in `starts`. `lowest_first` lists the
// ranges' positions in the order of their integers, so that packing can search them too.
type Ranges { bounds: List<(Int, Int)>, starts: List<Number>, lowest_first: List<Size> }
  claim @bounds.size > 0 and none_reversed(@bounds) and are_apart(@bounds)
  claim @starts.size == @bounds.size
  claim every at, start in @starts { start.value() == ranges_count(@bounds[..at]) }
  claim is_lowest_first(@bounds, @lowest_first)

// Returns the ranges' positions, lowest first. It fails if any two overlap, since an integer that
// they shared would have two numbers.
fn sort_ranges(bounds: [(Int, Int)]) -> List<Size> fails BadShape {
  proved require none_reversed(bounds)
  claim succeeds == are_apart(bounds)
  claim if succeeds { is_lowest_first(bounds, result) }

  var order = List.filled_by(bounds.size, at => Size(at))
  order.sort_by_int(at => bounds[at].0)
  for rank in 1..order.size {
    invariant every j in 0..min(rank, order.size) {
      every i in 0..j { bounds[order[i]].1 < bounds[order[j]].0 }
    }

    low = bounds[order[rank]].0
    if low <= bounds[order[rank - 1]].1 { fail :overlapping_ranges(low) }
  }

  order
}

// The lowest integer and the highest.
fn Ranges.span(self) -> (Int, Int) {
  claim result == (lowest_of(@bounds), highest_of(@bounds)) and result.0 <= result.1

  (@bounds[@lowest_first[0]].0, @bounds[@lowest_first[@bounds.size - 1]].1)
}

// This is inline, since a call would add a sixth to the time that it takes for a few ranges.
inline fn Ranges.pack(self, n: Int) -> Number fails Mismatch {
  claim succeeds == in_any_range(@bounds, n)
  claim if succeeds { result.value() == ranges_number(@bounds, n) }

  // Only the last range that begins at or below n can hold it.
  begun = @lowest_first.partition_point(at => @bounds[at].0 <= n)
  if begun > 0 {
    at = @lowest_first[begun - 1]
    (low, high) = @bounds[at]
    proof number_in_range(@bounds, at, n)
    if n <= high { return @starts[at].plus(Number(u64(i128(n) - low))) }
  }

  fail Mismatch { problem: :in_no_range(n) }
}

fn Ranges.unpack(self, number: Number) -> Int {
  proved require number.value() < ranges_count(@bounds)
  claim in_any_range(@bounds, result) and ranges_number(@bounds, result) == number.value()

  at = @starts.partition_point(start => not number.is_below(start)) - 1
  prove number.value() < ranges_count(@bounds[..at + 1])
  prove number.value() - @starts[at].value() <= @bounds[at].1 - @bounds[at].0
  offset = number.minus(@starts[at]).to_u64() else panic("a range's numbers fit in a word")
  Int(i128(@bounds[at].0) + offset)
}

// The claims above are written in terms of these definitions.

spec fn none_reversed(bounds: [(Int, Int)]) -> Bool {
  every pair in bounds { pair.0 <= pair.1 }
}

// Whether no two ranges overlap.
spec fn are_apart(bounds: [(Int, Int)]) -> Bool {
  every j in 0..bounds.size {
    every i in 0..j { bounds[i].1 < bounds[j].0 or bounds[j].1 < bounds[i].0 }
  }
}

// Whether `order` has each range's position, and each range ends before the next ones begin.
spec fn is_lowest_first(bounds: [(Int, Int)], order: [Size]) -> Bool {
  order.size == bounds.size
    and every at in order { at < bounds.size }
    and every at in 0..bounds.size { order.has(at) }
    and every j in 0..order.size {
      every i in 0..j { bounds[order[i]].1 < bounds[order[j]].0 }
    }
}

spec fn in_any_range(bounds: [(Int, Int)], n: Int) -> Bool {
  any at in 0..bounds.size { bounds[at].0 <= n <= bounds[at].1 }
}

spec fn ranges_count(bounds: [(Int, Int)]) -> Int { bounds.sum(pair => pair.1 - pair.0 + 1) }

// Users store these numbers, so this order can't change.
spec fn ranges_number(bounds: [(Int, Int)], n: Int) -> Int {
  (low, high) = bounds.last() else return 0
  earlier = bounds[..bounds.size - 1]
  if low <= n <= high { ranges_count(earlier) + n - low } else { ranges_number(earlier, n) }
}

spec fn lowest_of(bounds: [(Int, Int)]) -> Int { bounds.map(pair => pair.0).min() else 0 }

spec fn highest_of(bounds: [(Int, Int)]) -> Int { bounds.map(pair => pair.1).max() else 0 }
