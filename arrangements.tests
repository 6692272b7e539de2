import big { Nat }
import ./helpers { Limbs, numbers }

test "arrangements are counted" {
  expect count(Number(5), 0) == Number(1)
  expect count(Number(5), 3) == Number(5 * 4 * 3)
  expect "{count(Number(25), 25)}" == "15511210043330985984000000"
}

test "the arrangements of 3 from 5 are in the order of their lists, with no gaps" {
  var position = u64(0)
  for list in 0..125 {
    (a, b, c) = (u64(list % 5), u64(list / 5 % 5), u64(list / 25))
    if a == b or a == c or b == c { continue }
    expect rank(Number(5), numbers([a, b, c])) == Number(position)
    expect unrank(Number(5), 3, Number(position)) == numbers([a, b, c])
    position += 1
  }

  expect position == 60
}

test "ranking undoes unranking, across words" (spare: Limbs, drawn: List<u64>, byte: u8) {
  size = Int(byte) % 40
  radix = Number.from_nat(Nat.from_limbs(spare)).plus(Number(u64(size)))
  (_, position) = Number.from_nat(Nat.from_limbs(drawn)).div_rem(count(radix, size))
  items = unrank(radix, size, position)
  expect items.size == size and rank(radix, items) == position
  for at, item in items { expect item.is_below(radix) and not items[..at].has(item) }
}
