import big { Nat }
import random
import sim
import ./helpers { Limbs, numbers }

test "the sets of 3 from 20 are in the order of their lists, with no gaps" {
  var position = u64(0)
  for list in 0..8000 {
    (a, b, c) = (u64(list % 20), u64(list / 20 % 20), u64(list / 400))
    if not (a < b < c) { continue }
    expect rank(numbers([a, b, c])) == Number(position)
    expect unrank(Number(20), 3, Number(position)) == numbers([a, b, c])
    position += 1
  }

  expect position == 1140
}

// The gaps are of every size, so that runs of neighbors lie between jumps of several words.
test "unranking undoes ranking, however the items are spaced" (gaps: List<Limbs>, above: Limbs) {
  var items = List<Number>(), next = Number(0)
  for gap in gaps {
    item = next.plus(Number.from_nat(Nat.from_limbs(gap)))
    items.push(item)
    next = item.plus(Number(1))
  }

  radix = next.plus(Number.from_nat(Nat.from_limbs(above)))
  position = rank(items)
  expect position.is_below(Binomial(radix, items.size).count)
  expect unrank(radix, items.size, position) == items
}

// A length of any order of magnitude, up to `2^bits`.
fn draw_length(edit rng: random.Rng, bits: Int) -> u64 { u64(rng.below(2 << rng.below(bits))) }

// Each operation on a wide number allocates its result, so bytes measure work, and do so in the
// same way on every machine. The budget is a few operations for each item, and has none for the
// gaps.
test "unranking runs of neighbors costs by the items, however far apart the runs are" (seed: u64) {
  var rng = random.new(seed), items = List<Number>(), next = u64(0)
  for _ in 0..=rng.below(4) {
    next += draw_length(edit rng, 24)
    for _ in 0..100 + rng.below(200) {
      items.push(Number(next))
      next += 1
    }
  }

  (radix, position) = (Number(next + draw_length(edit rng, 24)), rank(items))
  count_bytes = Binomial(radix, items.size).count.bits_to_count() / 8 + 64
  work = sim.bytes_allocated(() => { expect unrank(radix, items.size, position) == items })
  expect work <= 20 * items.size * count_bytes
}
