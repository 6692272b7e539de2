import random
import ./drawing
import ./helpers { ints, refusal }
import ./model

fn int_fields(fields: [Int]) -> Value { :record(fields.map(n => Value.int(n))) }

test "the first field is the lowest digit" {
  shape = record([field("a", range(1, 5)), field("b", range(0, 9)), field("c", range(-1, 1))])
  expect shape.pack(int_fields([1, 0, -1])) == Number(0)
  expect shape.pack(int_fields([3, 7, 0])) == Number(2 + 5 * 7 + 50 * 1)
  expect shape.pack(int_fields([5, 9, 1])) == Number(149)
}

test "shorter lists come first" {
  shape = list(range(0, 9), 1, 3)
  expect shape.pack(ints([9])) == Number(9)
  expect shape.pack(ints([0, 0])) == Number(10)
  expect shape.pack(ints([1, 2, 3])) == Number(110 + 321)
}

test "labels and cases are numbered as they're listed, and not by name" {
  names: List<Str> = ["red", "Red", "", " amber", "grün", "a.b[0]"]
  for shape in [labels(names), choice(names.map(name => label(name)))] {
    for at, name in names {
      expect shape.pack(:label(name)) == Number(u64(at))
      expect shape.unpack(Number(u64(at))) == :label(name)
    }

    expect shape.pack(:label("amber")) fails Mismatch { problem: :unknown_case("amber"), .. }
  }
}

test "every value of a small shape is numbered in order, with no gaps" (seed: u64) {
  var rng = random.new(seed)
  plan = drawing.small_plan(edit rng)
  (shape, values) = (model.build(plan), model.all_values(plan))
  expect shape.count == Number(u64(values.size))
  for at, value in values { expect shape.pack(value) == Number(u64(at)) }
}

test "a large shape's numbers agree with the model's" (seed: u64) {
  var rng = random.new(seed)
  plan = drawing.large_plan(edit rng)
  shape = model.build(plan)
  expect shape.count.to_nat() == model.count(plan)
  for _ in 0..5 {
    value = drawing.draw_value(edit rng, plan)
    number = shape.pack(value)
    expect number.to_nat() == model.position(plan, value)
  }
}

test "a value of one shape is packed by another only if that has it too" (seed: u64) {
  var rng = random.new(seed)
  plan = drawing.small_plan(edit rng)
  (shape, values) = (model.build(plan), model.all_values(plan))
  for value in model.all_values(drawing.small_plan(edit rng)) {
    expect (refusal(shape, value) is none) == values.has(value)
  }
}

test "a mismatch says where it is and what's wrong" {
  item = choice([label("key"), case("coins", range(1, 99))])
  shape = record([field("bag", list(optional(item), 1, 2))])
  for (held, message) in [
    (Value.case("coins", :int(100)), "bag[1].coins: expected 1 to 99, but found 100"),
    (:case("coins", :int(0)), "bag[1].coins: expected 1 to 99, but found 0"),
    (:case("coins", :flag(true)), "bag[1].coins: expected an integer"),
    (:label("coins"), "bag[1].coins: expected a case with a value"),
    (:case("key", :int(1)), "bag[1].key: expected a label"),
    (:label("map"), `bag[1]: there's no case named "map"`),
    (:absent, "bag[1]: expected a choice"),
  ] {
    expect refusal(shape, :record([:list([:absent, :present(held)])])) == message
  }

  expect refusal(shape, :record([:list([])])) == "bag: expected a size of 1 to 2, but found 0"
  expect refusal(shape, :record([:list([:absent, :absent, :absent])]))
    == "bag: expected a size of 1 to 2, but found 3"
  expect refusal(shape, :record([])) == "expected a size of 1, but found 0"
  expect refusal(shape, :list([])) == "expected a record"
}

test "if several parts don't fit, a mismatch names the last" {
  digit = range(0, 9)
  shape = record(["a", "b", "c"].map(name => field(name, digit)))
  expect refusal(shape, int_fields([10, 11, 0])) == "b: expected 0 to 9, but found 11"
  expect refusal(list(digit, 0, 3), ints([10, 11, 0])) == "[1]: expected 0 to 9, but found 11"
}

test "a mismatch says which kind of value was expected" {
  expect refusal(flag(), :int(1)) == "expected a flag"
  expect refusal(optional(flag()), :flag(true)) == "expected an optional part"
  expect refusal(list(flag(), 0, 1), :record([])) == "expected a list"
}

test "one bad part, at any depth, is refused with the path to it" (seed: u64) {
  var rng = random.new(seed)
  plan = drawing.large_plan(edit rng)
  (shape, value) = (model.build(plan), drawing.draw_value(edit rng, plan))
  for _ in 0..8 {
    (path, part_plan) = drawing.draw_path(edit rng, plan)
    if model.part_of(value, path) is none { continue }

    // No plan has a case with this name.
    spoiled = model.with_part(value, path, :label("stranger"))
    _ = shape.pack(spoiled) catch e {
      expect e.path == model.path_text(path, shows_indexes: true)
      expect (e.problem is :unknown_case("stranger")) == (part_plan is :choice(_))
      continue
    }

    panic("{spoiled} was packed")
  }
}
