// Integers that lie in any of several ranges.
part of radix

// Each range has a run of numbers, which begins at its entry in `starts`. `lowest_first` lists the
// ranges' positions in the order of their integers, so that packing can search them too.
type Ranges { bounds: List<(Int, Int)>, starts: List<Number>, lowest_first: List<Size> }

// Returns the ranges' positions, lowest first. It fails if any two overlap, since an integer that
// they shared would have two numbers.
fn sort_ranges(bounds: [(Int, Int)]) -> List<Size> fails BadShape {
  var order = List.filled_by(bounds.size, at => Size(at))
  order.sort_by_int(at => bounds[at].0)
  for rank in 1..order.size {
    low = bounds[order[rank]].0
    if low <= bounds[order[rank - 1]].1 { fail :overlapping_ranges(low) }
  }

  order
}

fn Ranges.pack(self, n: Int) -> Number fails Mismatch {
  // Only the last range that begins at or below n can hold it.
  begun = @lowest_first.partition_point(at => @bounds[at].0 <= n)
  if begun > 0 {
    at = @lowest_first[begun - 1]
    (low, high) = @bounds[at]
    if n <= high { return @starts[at].plus(Number(u64(i128(n) - low))) }
  }

  fail Mismatch { problem: :in_no_range(n) }
}

fn Ranges.unpack(self, number: Number) -> Int {
  at = @starts.partition_point(start => not number.is_below(start)) - 1
  offset = number.minus(@starts[at]).to_u64() else panic("a range's numbers fit in a word")
  Int(i128(@bounds[at].0) + offset)
}

// The claims above are written in terms of these definitions.

spec fn in_any_range(bounds: [(Int, Int)], n: Int) -> Bool {
  any at in 0..bounds.size { bounds[at].0 <= n <= bounds[at].1 }
}

spec fn ranges_count(bounds: [(Int, Int)]) -> Int { bounds.sum(pair => pair.1 - pair.0 + 1) }

// Users store these numbers, so this order can't change.
spec fn ranges_number(bounds: [(Int, Int)], n: Int) -> Int {
  (low, high) = bounds.last() else return 0
  earlier = bounds[..bounds.size - 1]
  if low <= n <= high { ranges_count(earlier) + n - low } else { ranges_number(earlier, n) }
}

spec fn lowest_of(bounds: [(Int, Int)]) -> Int { bounds.map(pair => pair.0).min() else 0 }

spec fn highest_of(bounds: [(Int, Int)]) -> Int { bounds.map(pair => pair.1).max() else 0 }
