import random
import sim
import ./drawing
import ./model
import ./test/fixtures { fields_of }

fn hero() -> Shape {
  item = choice([label("key"), case("coins", range(1, 99))])
  record([
    field("level", range(1, 5)),
    field("pet", optional(flag())),
    field("bag", list(item, 0, 3)),
  ])
}

fn sample() -> Value {
  :record([:int(4), :absent, :list([:label("key"), :case("coins", :int(12))])])
}

test "a part is read from the number, unless this value lacks it" {
  shape = hero()
  (number, bag) = (shape.pack(sample()), shape.field("bag"))
  expect shape.field("level").get(number) == :int(4)
  expect shape.field("pet").get(number) == :absent
  expect shape.field("pet").inner().get(number) is none
  expect bag.item(0).get(number) == :label("key")
  expect bag.item(0).case("coins").get(number) is none
  expect bag.item(1).case("coins").get(number) == :int(12)
  expect bag.item(2).get(number) is none
  expect shape.place().get(number) == sample()
  expect bag.item(0).get(shape.count) fails TooLarge {}
}

test "a part that the shape doesn't have can't be found" {
  bag = hero().field("bag")
  expect hero().field("name") fails NoSuchPart { wanted: `field named "name"` }
  expect bag.field("level") fails NoSuchPart { .. }
  expect bag.inner() fails NoSuchPart { wanted: "optional part" }
  expect bag.item(3) fails NoSuchPart { wanted: "item 3" }
  expect bag.item(-1) fails NoSuchPart { wanted: "item -1" }
  expect bag.item(0).case("key") fails NoSuchPart { wanted: `case named "key" that holds a value` }
  expect bag.item(0).case("map") fails NoSuchPart { .. }
  expect "{NoSuchPart { wanted: "item 3" }}" == "the shape has no item 3"
}

test "a field is found by its exact name, whatever that is" {
  names: List<Str> = ["b", "B", "", " b", "b.a", "[0]", "größe", "a"]
  shape = record(names.map(name => field(name, range(0, 9))))
  number = shape.pack(:record(List.filled_by(names.size, at => Value.int(at))))
  for at, name in names { expect shape.field(name).get(number) == :int(at) }
  expect shape.field("A") fails NoSuchPart { .. }
  expect optional(shape).field("a") fails NoSuchPart { .. }
}

test "get agrees with the model on every value of a small shape" (seed: u64) {
  var rng = random.new(seed)
  plan = drawing.small_plan(edit rng)
  (path, _) = drawing.draw_path(edit rng, plan)
  place = model.find_place(model.build(plan), path)
  for at, value in model.all_values(plan) {
    expect place.get(Number(u64(at))) == model.part_of(value, path)
  }
}

test "get agrees with the model across words" (seed: u64) {
  var rng = random.new(seed)
  plan = drawing.large_plan(edit rng)
  (shape, value) = (model.build(plan), drawing.draw_value(edit rng, plan))
  number = shape.pack(value)
  for _ in 0..8 {
    (path, _) = drawing.draw_path(edit rng, plan)
    expect model.find_place(shape, path).get(number) == model.part_of(value, path)
  }
}

test "replacing a part leaves the others as they were" {
  shape = hero()
  bag = shape.field("bag")
  var number = shape.pack(sample())
  number = bag.item(1).case("coins").replace(number, :int(99))
  number = shape.field("level").replace(number, :int(1))
  number = shape.field("pet").replace(number, :present(:flag(true)))
  items = Value.list([:label("key"), :case("coins", :int(99))])
  expect shape.unpack(number) == :record([:int(1), :present(:flag(true)), items])
  expect shape.unpack(bag.replace(number, :list([])))
    == :record([:int(1), :present(:flag(true)), :list([])])
}

test "a missing part, a bad part or a bad number isn't replaced" {
  shape = hero()
  (number, level, bag) = (shape.pack(sample()), shape.field("level"), shape.field("bag"))
  expect shape.field("pet").inner().replace(number, :flag(true)) fails Missing {}
  expect bag.item(0).case("coins").replace(number, :int(1)) fails Missing {}
  expect bag.item(2).replace(number, :label("key")) fails Missing {}
  expect level.replace(number, :int(6)) fails Mismatch { problem: :out_of_range(6, 1, 5), .. }
  expect level.replace(shape.count, :int(1)) fails TooLarge {}
  expect "{Missing {}}" == "the packed value doesn't have that part"
  expect "{TooLarge {}}" == "the number is too large for its shape"
}

test "a run of replacements agrees with the model" (seed: u64, is_large: Bool) {
  var rng = random.new(seed)
  plan = drawing.any_plan(edit rng, is_large)
  shape = model.build(plan)
  var value = drawing.draw_value(edit rng, plan), number = shape.pack(value)
  for _ in 0..12 {
    (path, part_plan) = drawing.draw_path(edit rng, plan)
    (place, part) = (model.find_place(shape, path), drawing.draw_value(edit rng, part_plan))
    if model.part_of(value, path) is none {
      expect place.replace(number, part) fails Missing {}
      continue
    }

    number = place.replace(number, part)
    value = model.with_part(value, path, part)
    expect shape.unpack(number) == value
  }
}

test "a mismatch in a new part gives its path from that part" {
  shape = hero()
  items = Value.list([:label("key"), :case("coins", :int(0))])
  expect shape.field("bag").replace(shape.pack(sample()), items) fails Mismatch {
    path: "[1].coins",
    problem: :out_of_range(0, 1, 99),
  }
}

test "a bad number is reported before a missing part, and that before a bad part" {
  shape = hero()
  third = shape.field("bag").item(2)
  expect third.replace(shape.count, :absent) fails TooLarge {}
  expect third.replace(shape.pack(sample()), :absent) fails Missing {}
}

// Each operation on a wide number allocates its result, so bytes measure work. Taking the earlier
// fields one by one would cost about as many counts as there are fields.
test "describing a wide record or finding a field costs a bounded number of counts" (seed: u64) {
  var rng = random.new(seed)
  (size, most_bits) = (1000 + rng.below(2000), 1 + rng.below(62))
  fields = List.filled_by(size, at => field("{at}", range(0, 1 + rng.below(1 << most_bits))))
  var shape = flag()
  to_describe = sim.bytes_allocated(() => { shape = record(fields) })
  budget = 200 * shape.byte_count()
  expect to_describe <= budget + 400 * size

  at = rng.below(size)
  expect sim.bytes_allocated(() => { _ = shape.field("{at}") }) <= budget

  // The last value has the highest integer in every field.
  last = shape.count.minus(Number(1))
  own = fields[at].shape
  expect shape.field("{at}").get(last) == own.unpack(own.count.minus(Number(1)))
}

test "a wide record with runs of alike fields has each at its own place" (seed: u64) {
  var rng = random.new(seed), plans = List<model.Plan>()
  for _ in 0..=rng.below(3) {
    plans += List.filled(1 + rng.below(70), drawing.small_plan(edit rng))
  }

  plan = model.Plan.record(plans)
  (shape, value, at) =
    (model.build(plan), drawing.draw_value(edit rng, plan), rng.below(plans.size))
  expect shape.count.to_nat() == model.count(plan)
  expect shape.field(model.name_of(at)).get(shape.pack(value)) == model.part_of(value, [:field(at)])
}

test "an item that has just one value is read and replaced, if the list is long enough" {
  shape = list(range(7, 7), 1, 4)
  third = shape.place().item(2)
  expect shape.count == Number(4)
  expect third.get(Number(1)) is none
  expect third.get(Number(2)) == :int(7) and third.get(Number(3)) == :int(7)
  expect third.replace(Number(3), :int(7)) == Number(3)
  expect third.replace(Number(1), :int(7)) fails Missing {}
  expect third.replace(Number(3), :int(8)) fails Mismatch { problem: :out_of_range(8, 7, 7), .. }
}

test "the fields at the end of a run of alike ones, and after it, are replaced" {
  shape = record(fields_of(17, range(1, 3)) + [field("f18", range(1, 4)), field("f19", flag())])
  expect shape.count == Number(1_033_121_304)
  expect shape.bits() == 30 and shape.bit_field_bits() == 37
  expect shape.field("f17").replace(Number(0), :int(2)) == Number(43_046_721)
  expect shape.field("f18").replace(Number(0), :int(4)) == Number(387_420_489)
  expect shape.field("f19").replace(Number(0), :flag(true)) == Number(516_560_652)
}
