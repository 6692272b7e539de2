import ./helpers { ints, refusal }

fn expect_values(shape: Shape, lists: [List<Int>]) {
  expect shape.count == Number(u64(lists.size))
  for at, items in lists {
    expect shape.pack(ints(items)) == Number(u64(at))
    expect shape.unpack(Number(u64(at))) == ints(items)
  }

  expect shape.unpack(shape.count) fails TooLarge {}
}

test "sets and arrangements are numbered in the order of their lists" {
  expect_values(set(range(1, 4), 0, 2), [
    [],
    [1],
    [2],
    [3],
    [4],
    [1, 2],
    [1, 3],
    [2, 3],
    [1, 4],
    [2, 4],
    [3, 4],
  ])
  expect_values(arrangement(range(1, 3), 1, 2), [
    [1],
    [2],
    [3],
    [2, 1],
    [3, 1],
    [1, 2],
    [3, 2],
    [1, 3],
    [2, 3],
  ])
}

test "reversed sizes, or more items than there are, make a bad shape" {
  expect set(range(1, 4), 0, 5) fails :too_few_items(_, 5)
  expect arrangement(range(1, 4), 5, 5) fails :too_few_items(_, 5)
  expect set(range(1, 4), 3, 2) fails :reversed_bounds(3, 2)
  expect arrangement(range(1, 4), 6, 5) fails :reversed_bounds(6, 5)
  expect "{BadShape.too_few_items(Number(4), 5)}"
    == "the greatest size 5 is above the item's count 4"
}

test "a lottery ticket takes 24 bits" {
  ticket = set(range(1, 49), 6, 6)
  expect ticket.count == Number(13_983_816)
  expect ticket.bits() == 24 and ticket.bit_field_bits() == 36
  expect ticket.pack(ints([3, 11, 19, 27, 38, 49])) == Number(12_723_222)
  expect refusal(ticket, ints([3, 19, 11, 27, 38, 49])) == "[2]: the item is out of order"
  expect refusal(ticket, ints([3, 11, 11, 27, 38, 49])) == "[2]: the item is there already"
}

test "a bridge hand takes 40 bits, and a deck takes 226" {
  (hand, deck) = (set(range(0, 51), 13, 13), arrangement(range(0, 51), 52, 52))
  expect hand.count == Number(635_013_559_600)
  expect hand.bits() == 40 and hand.bit_field_bits() == 52
  expect deck.bits() == 226 and deck.bit_field_bits() == 312

  rising = List.filled_by(52, at => at)
  expect deck.pack(ints(rising.reversed())) == Number(0)
  expect deck.pack(ints(rising)) == deck.count.minus(Number(1))
}

test "an arrangement's mismatch names the last item that repeats an earlier one" {
  shape = arrangement(range(1, 5), 0, 5)
  expect shape.pack(ints([4, 1, 4, 1])) fails Mismatch { path: "[3]", problem: :repeated_item }
  expect shape.pack(ints([1, 4, 4, 1, 2])) fails Mismatch { path: "[3]", problem: :repeated_item }
}

test "a set's mismatch names the last item that isn't above the one before" {
  shape = set(range(1, 9), 0, 5)
  expect shape.pack(ints([2, 2, 5, 3, 9])) fails Mismatch { path: "[3]", problem: :out_of_order }
  expect shape.pack(ints([5, 2, 3, 3, 9])) fails Mismatch { path: "[3]", problem: :repeated_item }
  expect shape.pack(ints([1, 2, 1])) fails Mismatch { path: "[2]", problem: :out_of_order }
}

test "a wrong size or a misfit item is refused as in a list, ahead of a repeat" {
  digit = range(1, 5)
  for value in [ints([1]), ints([0, 1, 1, 1, 1]), ints([0, 6, 1, 1]), :record([])] {
    expected = refusal(list(digit, 2, 4), value) else panic("a list refuses it")
    expect refusal(set(digit, 2, 4), value) == expected
    expect refusal(arrangement(digit, 2, 4), value) == expected
  }
}

test "a set's order is that of its items' numbers" {
  colors = set(labels(["red", "green", "blue"]), 2, 2)
  expect colors.pack(:list([:label("red"), :label("blue")])) == Number(1)
  expect refusal(colors, :list([:label("blue"), :label("red")])) == "[1]: the item is out of order"
}

test "the report names both shapes, and has a row for the item" {
  card = range(0, 51)
  shape = record([
    field("hand", set(card, 13, 13)),
    field("kept", optional(set(card, 0, 5))),
    field("deck", arrangement(card, 52, 52)),
  ])
  expect "{shape.report()}" == """
    part    shape                            values    bits  as bit fields
    hand    set of 13               635,013,559,600   39.21             52
    hand[]  0 to 51                              52    5.70              6
    kept    optional set of 0 to 5        2,893,165   21.46             34
    kept[]  0 to 51                              52    5.70              6
    deck    arrangement of 52               8.06e67  225.58            312
    deck[]  0 to 51                              52    5.70              6
    total   record of 3                     1.48e86  286.25            398

    Packed, it takes 287 bits. As bit fields, it takes 398.
    """
}

test "a full set of any size is quick to describe" {
  size = 1 << 56
  expect set(range(1, size), size - 1, size).count == Number(u64(size + 1))
}

// Each level has just two values, so one that packed or unpacked its item twice would never end.
test "every call works on sets and arrangements that nest 200 deep" {
  var shape = flag(), value = Value.flag(true), item = Value.absent
  for level in 0..200 {
    shape = if level % 2 == 0 { set(shape, 1, 1) } else { arrangement(shape, 1, 1) }
    (value, item) = (:list([value]), value)
  }

  expect shape.pack(value) == Number(1) and shape.unpack(Number(1)) == value
  expect shape.put_in_order(value) == value
  expect shape.place().has(Number(1), item) and not shape.place().has(Number(0), item)
  expect shape.report().levels == 200
}
