// Numbers the arrangements of one size, whose items are numbers below `radix`.
//
// As in a list, the first item is the lowest digit. But an item can't be any of those after it, so
// its digit skips them, and its radix is smaller by one for each.
part proofs/arranging

import ./digits { Digits, Radix }
import ./number { Number, values_of }

// Returns the arrangement's position among those of its size.
internal fn rank(radix: Number, items: [Number]) -> Number {
  proved require is_arrangement(radix.value(), values_of(items))
  claim result.value() == arrangement_rank(radix.value(), values_of(items))

  var digits = Digits(Number(0)), later = List<Number>()
  spec all = values_of(items)
  for at, item in reverse items {
    invariant later.size == items.size - at and is_sorted_copy(values_of(later), all[at..])
    invariant digits.value() == arrangement_rank(radix.value(), all[at..])

    skipped = later.partition_point(other => other.is_below(item))
    proof digit_is_in_range(radix.value(), all[at..])
    prove all[at..][1..] == all[at + 1..] and all[at..] == [item.value()] + all[at + 1..]
    prove skipped == later.size or all[at + 1..].has(values_of(later)[skipped])
    proof one_more_sorted(values_of(later), all[at + 1..], item.value(), skipped)
    spec sorted = values_of(later)
    digits.push(radix.minus(Number(u64(later.size))), item.minus(Number(u64(skipped))))
    later.insert(skipped, item)
    prove values_of(later) == sorted[..skipped] + [item.value()] + sorted[skipped..]
  }

  digits.number()
}

// Returns the arrangement that has this position among those of its size.
internal fn unrank(radix: Number, size: Size, position: Number) -> List<Number> {
  proved require size <= radix.value() and position.value() < falling(radix.value(), size)
  claim result.size == size and is_arrangement(radix.value(), values_of(result))
  claim arrangement_rank(radix.value(), values_of(result)) == position.value()

  var items = split_digits(radix, size, position), later = List<Number>()
  spec first_radix = radix.value() - size + 1
  for at in reverse 0..size {
    // The entries before `at` are still digits. The rest are items, which `later` has in order.
    invariant is_sorted_copy(values_of(later), values_of(items)[at..])
    invariant arrangement_rank(radix.value(), values_of(items)[at..])
      == upper_digits(position.value(), first_radix, at)

    skipped = count_skipped(later, items[at])
    spec sorted = values_of(later)
    spec placed = values_of(items)[at + 1..]
    spec digit = items[at].value()
    proof one_more_item(radix.value(), sorted, placed, digit, skipped)
    items[at] = items[at].plus(Number(u64(skipped)))
    later.insert(skipped, items[at])
    prove values_of(items)[at..] == [digit + skipped] + placed
  }

  items
}

fn split_digits(radix: Number, size: Size, position: Number) -> List<Number> {
  proved require size <= radix.value() and position.value() < falling(radix.value(), size)
  spec first_radix = radix.value() - size + 1

  claim result.size == size and upper_digits(position.value(), first_radix, size) == 0
  claim every at in 0..size {
    result[at].value() == upper_digits(position.value(), first_radix, at) % (first_radix + at)
  }

  var digits = Digits(position), found = List<Number>()
  found.reserve(size)
  for at in 0..size {
    invariant digits.value() == upper_digits(position.value(), first_radix, at)
    invariant digits.value() < falling(radix.value(), size - at)
    invariant found.size == at and every i in 0..at {
      found[i].value() == upper_digits(position.value(), first_radix, i) % (first_radix + i)
    }

    found.push(digits.pop(radix.minus(Number(u64(size - 1 - at))), rising_batch))
  }

  found
}

// How many of the `later` items, which are sorted, are below the item that has this digit.
fn count_skipped(later: [Number], digit: Number) -> Size {
  claim result <= later.size
  claim result == 0 or later[result - 1].value() < digit.value() + result
  claim result == later.size or digit.value() + result < later[result].value()

  var low = 0, high = later.size
  while low < high {
    middle = (low + high) / 2
    if digit.plus(Number(u64(middle))).is_below(later[middle]) {
      high = middle
    } else {
      low = middle + 1
    }
  }

  low
}

// No more numbers in a row than this have a product that fits in a word, since 21! is above 2^64.
const max_batch_size = 20

// Multiplies a radix by the ones that follow it, for as long as that fits in a word.
fn rising_batch(radix: Radix) -> Radix {
  var batch = radix
  for step in 1..max_batch_size {
    next = radix.checked_add(u64(step)) else break
    batch = batch.checked_mul(next) else break
  }

  batch
}

// How many arrangements there are of `size` items: radix * (radix - 1) * …, with `size` factors.
internal fn count(radix: Number, size: Size) -> Number {
  proved require size <= radix.value()
  claim terminates
  claim result.value() == falling(radix.value(), size)
  decreases size

  if size == 0 { return Number(1) }
  if size == 1 { return copy radix }

  // Multiplying two halves is much faster than taking the factors one by one.
  half = size / 2
  proof falling_splits(radix.value(), half, size - half)
  count(radix, half).times(count(radix.minus(Number(u64(half))), size - half))
}

internal spec fn falling(radix: Int, size: Int) -> Int {
  claim if radix >= 0 { result >= 0 and (result > 0) == (size <= radix) }

  if size <= 0 { 1 } else { falling(radix, size - 1) * (radix - size + 1) }
}

internal spec fn is_arrangement(radix: Int, items: [Int]) -> Bool {
  every j in 0..items.size {
    0 <= items[j] < radix and every i in 0..j { items[i] != items[j] }
  }
}

internal spec fn arrangement_rank(radix: Int, items: [Int]) -> Int {
  if items.size == 0 { return 0 }
  later = items[1..]
  items[0] - count_below(later, items[0]) + (radix - later.size) * arrangement_rank(radix, later)
}

spec fn count_below(items: [Int], limit: Int) -> Int { items.count(item => item < limit) }
