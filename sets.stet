// Numbers the sets of one size, whose items are rising numbers below `radix`.
//
// As in a list, the last item counts most. The sets whose last item is below n are those that can
// be chosen from n things, so a set's position is a sum of such counts, one for each item.
part proofs/ranking_sets

import ./binomials { Binomial, choose }
import ./number { Number, values_of }

// Returns the set's position among those of its size, which doesn't depend on the radix.
internal fn rank(items: [Number]) -> Number {
  proved require is_rising(values_of(items))
  claim result.value() == set_rank(values_of(items))

  last = items.last() else return Number(0)
  var position = Number(0), earlier = Binomial(last, items.size)
  spec all = values_of(items)
  for at, item in reverse items {
    invariant position.value() == rank_from(all, at)
    invariant at == 0 or (earlier.k == at and all[at - 1] <= earlier.n.value())

    prove at == 0 or all[at - 1] < all[at]
    earlier.lower_to(item)
    position = position.plus(earlier.count)
    if at > 0 { earlier.step_back() }
  }

  proof rank_splits(all, 0)
  position
}

// Returns the set that has this position among those of its size.
internal fn unrank(radix: Number, size: Size, position: Number) -> List<Number> {
  proved require size <= radix.value() and position.value() < choose(radix.value(), size)
  claim result.size == size and is_set(radix.value(), values_of(result))
  claim set_rank(values_of(result)) == position.value()

  if size == 0 { return [] }
  var items = List.filled(size, Number(0)), rest = copy position
  var earlier = Binomial(radix.minus(Number(1)), size)
  for at in reverse 0..size {
    invariant items.size == size
      and position.value() == rest.value() + rank_from(values_of(items), at)

    invariant if at == 0 {
      rest.value() == 0
    } else {
      earlier.k == at
        and rest.value() < choose(earlier.n.value() + 1, at)
        and earlier.n.value() < radix.value()
        and every i in at..size { earlier.n.value() < items[i].value() }
    }

    spec highest = earlier.n.value()
    spec before = values_of(items)
    earlier.lower_to_fit(rest)
    proof if highest < earlier.n.value() {
      binomials.choose_grows(highest + 1, earlier.n.value(), at + 1)
    }

    items[at] = earlier.n
    proof earlier_items_add_nothing(before, values_of(items), at + 1)
    rest = rest.minus(earlier.count)
    if at > 0 { earlier.step_back() }
  }

  proof rank_splits(values_of(items), 0)
  items
}

internal spec fn is_rising(items: [Int]) -> Bool {
  every j in 0..items.size {
    every i in 0..j { items[i] < items[j] }
  }
}

internal spec fn is_set(radix: Int, items: [Int]) -> Bool {
  is_rising(items) and every item in items { 0 <= item < radix }
}

internal spec fn set_rank(items: [Int]) -> Int {
  claim result >= 0

  if items.size == 0 { return 0 }
  set_rank(items[..items.size - 1]) + choose(items[items.size - 1], items.size)
}
