import big { Nat }
import random
import ./drawing
import ./model

test "every number below a small count unpacks, and the count doesn't" (seed: u64) {
  var rng = random.new(seed)
  plan = drawing.small_plan(edit rng)
  shape = model.build(plan)
  for at, value in model.all_values(plan) { expect shape.unpack(Number(u64(at))) == value }
  expect shape.unpack(shape.count) fails TooLarge {}
}

test "unpacking undoes packing, across words" (seed: u64) {
  var rng = random.new(seed)
  plan = drawing.large_plan(edit rng)
  shape = model.build(plan)
  for _ in 0..5 {
    value = drawing.draw_value(edit rng, plan)
    expect shape.unpack(shape.pack(value)) == value
  }
}

test "packing undoes unpacking, across words" (seed: u64, limbs: List<u64>) {
  var rng = random.new(seed)
  shape = model.build(drawing.large_plan(edit rng))
  (_, drawn) = Number.from_nat(Nat.from_limbs(limbs)).div_rem(shape.count)
  last = shape.count.minus(Number(1))
  for number in [drawn, last.minus(drawn), last] {
    expect shape.pack(shape.unpack(number)) == number
  }

  expect shape.unpack(shape.count.plus(drawn)) fails TooLarge {}
}

test "a list's size is right on both sides of every step" {
  digit = range(0, 4)
  shape = list(digit, each(0, 30), 100)
  for size in 30..=100 {
    for n in [0, 4] {
      value = Value.list(List.filled(size, Value.int(n)))
      expect shape.unpack(shape.pack(value)) == value
    }
  }
}

test "the widest range keeps both of its ends" {
  shape = range(Int.min_value(), Int.max_value())
  expect shape.unpack(Number(0)) == :int(Int.min_value())
  expect shape.unpack(Number(u64.max_value())) == :int(Int.max_value())
}

test "a list of items that have one value is just its size" {
  expect list(range(7, 7), 1, 4).unpack(Number(2)) == :list([:int(7), :int(7), :int(7)])
}
