import random
import ./drawing
import ./model

test "words and bytes are written lowest first" {
  shape =
    record([field("low", range(Int.min_value(), Int.max_value())), field("high", range(0, 999))])
  number = shape.pack(:record([:int(Int.min_value() + 5), :int(0x0102)]))
  expect shape.bits() == 74
  expect shape.to_words(number) == [5, 0x0102]
  expect shape.to_bytes(number) == [5, 0, 0, 0, 0, 0, 0, 0, 2, 1]
  expect shape.from_words([5, 0x0102]) == number
  expect shape.from_bytes([5, 0, 0, 0, 0, 0, 0, 0, 2, 1]) == number
}

test "a word or a byte is added only when a bit needs it" {
  for (bits, words, bytes) in [(0, 0, 0), (1, 1, 1), (8, 1, 1), (9, 1, 2), (64, 1, 8), (65, 2, 9)] {
    shape = list(flag(), bits, bits)
    expect shape.word_count() == words and shape.to_words(Number(0)).size == words
    expect shape.byte_count() == bytes and shape.to_bytes(Number(0)).size == bytes
  }
}

test "a stored number reads back" (seed: u64) {
  var rng = random.new(seed)
  plan = drawing.large_plan(edit rng)
  shape = model.build(plan)
  number = shape.pack(drawing.draw_value(edit rng, plan))
  expect shape.from_words(shape.to_words(number)) == number
  expect shape.from_bytes(shape.to_bytes(number)) == number
}

test "bytes are padded with zeros, and hold what the words do" (seed: u64) {
  var rng = random.new(seed)
  shape = model.build(drawing.large_plan(edit rng))
  last = shape.count.minus(Number(1))
  for number in [Number(0), Number.from_nat(last.to_nat().shr(rng.below(shape.bits() + 1))), last] {
    (words, bytes) = (shape.to_words(number), shape.to_bytes(number))
    expect bytes == words.flat_map(word => copy word.le_bytes()[..])[..shape.byte_count()]
    expect shape.from_bytes(bytes) == number
  }
}

test "a stored number that no value has, or of the wrong length, is refused" {
  shape = range(1, 125)
  expect shape.from_bytes([124]) == Number(124)
  expect shape.from_bytes([125]) fails TooLarge {}
  expect shape.from_words([125]) fails TooLarge {}
  expect shape.to_bytes(Number(125)) fails TooLarge {}
  expect shape.to_words(Number(125)) fails TooLarge {}
  expect shape.from_bytes([1, 0]) fails WrongLength { found: 2, expected: 1 }
  expect shape.from_bytes([255, 255]) fails WrongLength { found: 2, expected: 1 }
  expect shape.from_words([]) fails WrongLength { found: 0, expected: 1 }
  expect "{WrongLength { found: 2, expected: 1 }}" == "expected a length of 1, but found 2"
}

// README.md promises that a stored number reads as the same value in every later version. If this
// fails, the code has broken users' files, so never change the number, the words or the bytes.
test "a number that was stored with every kind of shape still reads as the same value" {
  shape = record([
    field("range", range(-3, 3)),
    field("flag", flag()),
    field("optional", optional(labels(["red", "green", "blue"]))),
    field("choice", choice([label("key"), case("coins", range(1, 99)), label("rope")])),
    field("list", list(range(0, 9), 1, 3)),
    field("wide", range(Int.min_value(), Int.max_value())),
  ])

  value = Value.record([
    :int(-2),
    :flag(true),
    :present(:label("green")),
    :case("coins", :int(42)),
    :list([:int(1), :int(2), :int(3)]),
    :int(5),
  ])

  words: List<u64> = [33830924, 3139080]
  bytes: List<u8> = [12, 56, 4, 2, 0, 0, 0, 0, 8, 230, 47]
  expect shape.unpack(shape.from_words(words)) == value
  expect shape.unpack(shape.from_bytes(bytes)) == value
  expect "{shape.pack(value)}" == "57905805386900179320584204"
}

test "a number that was stored with sets and arrangements still reads as the same value" {
  card = range(0, 51)
  shape = record([
    field("hand", set(card, 2, 5)),
    field("pile", arrangement(card, 1, 4)),
    field("ids", set(range(Int.min_value(), Int.max_value()), 0, 2)),
  ])

  value = Value.record([
    :list([:int(3), :int(17), :int(40)]),
    :list([:int(51), :int(0), :int(8)]),
    :list([:int(-1), :int(5)]),
  ])

  words: List<u64> = [191958473231768, 71959308383040, 2398643612768]
  expect shape.unpack(shape.from_words(words)) == value
  expect shape.to_words(shape.pack(value)) == words
}

test "a number that was stored with several ranges still reads as the same value" {
  shape = record([
    field("status", ranges([(200, 206), (300, 308), (400, 417), (500, 505)])),
    field("codes", set(ranges([(1, 5), (99, 99), (-3, -1)]), 0, 2)),
    field("wide", ranges([(0, Int.max_value()), (Int.min_value(), -1)])),
  ])

  value = Value.record([:int(404), :list([:int(99), :int(-2)]), :int(-2)])
  words: List<u64> = [18446744073709549396, 1839]
  expect shape.unpack(shape.from_words(words)) == value
  expect shape.to_words(shape.pack(value)) == words
}
