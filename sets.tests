import big { Nat }

type Limbs = List<u64> where it.size <= 3

fn numbers(words: [u64]) -> List<Number> { words.map(word => Number(word)) }

test "the sets of 3 from 20 are in the order of their lists, with no gaps" {
  var position = u64(0)
  for list in 0..8000 {
    (a, b, c) = (u64(list % 20), u64(list / 20 % 20), u64(list / 400))
    if not (a < b < c) { continue }
    expect rank(numbers([a, b, c])) == Number(position)
    expect unrank(Number(20), 3, Number(position)) == numbers([a, b, c])
    position += 1
  }

  expect position == 1140
}

// The gaps are of every size, so that runs of neighbors lie between jumps of several words.
test "unranking undoes ranking, however the items are spaced" (gaps: List<Limbs>, above: Limbs) {
  var items = List<Number>(), next = Number(0)
  for gap in gaps {
    item = next.plus(Number.from_nat(Nat.from_limbs(gap)))
    items.push(item)
    next = item.plus(Number(1))
  }

  radix = next.plus(Number.from_nat(Nat.from_limbs(above)))
  position = rank(items)
  expect position.is_below(Binomial(radix, items.size).count)
  expect unrank(radix, items.size, position) == items
}
