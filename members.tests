import random
import ./drawing
import ./helpers { ints }
import ./model { Plan }

fn game() -> Shape {
  record([
    field("turn", range(1, 4)),
    field("hand", set(range(1, 10), 1, 3)),
    field("done", flag()),
  ])
}

test "an item of a set is found, added and removed" {
  (shape, hand) = (game(), game().field("hand"))
  expect shape.count == Number(1400)
  expect shape.pack(:record([:int(3), ints([2, 7]), :flag(true)])) == Number(806)
  expect hand.has(Number(806), :int(7)) and not hand.has(Number(806), :int(5))
  expect hand.add(Number(806), :int(5)) == Number(1030)
  expect hand.remove(Number(806), :int(2)) == Number(726)
}

test "a repeat, a missing item, a misfit or a wrong size is a mismatch" {
  hand = game().field("hand")
  expect hand.add(Number(806), :int(7)) fails Mismatch { path: "", problem: :repeated_item }
  expect hand.remove(Number(806), :int(5)) fails Mismatch { path: "", problem: :no_such_item }
  expect hand.has(Number(806), :int(11)) fails Mismatch { problem: :out_of_range(11, 1, 10), .. }
  expect hand.add(Number(1030), :int(9)) fails Mismatch { path: "", problem: :wrong_size(4, 1, 3) }
  expect hand.remove(Number(726), :int(7)) fails Mismatch { problem: :wrong_size(0, 1, 3), .. }
  expect "{Mismatch { problem: :no_such_item }}" == "the item isn't there"
}

test "a fault in the item is reported before a wrong size" {
  (hand, full, least) = (game().field("hand"), Number(1030), Number(726))
  expect hand.add(full, :int(11)) fails Mismatch { problem: :out_of_range(11, 1, 10), .. }
  expect hand.add(full, :int(7)) fails Mismatch { problem: :repeated_item, .. }
  expect hand.remove(least, :int(11)) fails Mismatch { problem: :out_of_range(11, 1, 10), .. }
  expect hand.remove(least, :int(5)) fails Mismatch { problem: :no_such_item, .. }
}

test "an arrangement gains an item at its end, and the others keep their order" {
  shape = arrangement(range(1, 5), 0, 5)
  expect shape.count == Number(326) and shape.pack(ints([4, 1, 3])) == Number(51)
  expect shape.place().add(Number(51), :int(2)) == Number(116)
  expect shape.unpack(Number(116)) == ints([4, 1, 3, 2])
  expect shape.place().remove(Number(51), :int(1)) == Number(16)
  expect shape.unpack(Number(16)) == ints([4, 3])
}

test "an item of a set or an arrangement has no place" {
  expect game().field("hand").item(0) fails NoSuchPart { wanted: "item 0" }
  expect arrangement(range(1, 5), 5, 5).place().item(0) fails NoSuchPart { .. }
}

type Call = has | add | remove

fn Call.make(self, place: Place, whole: Number, item: Value) {
  match self {
    :has => _ = place.has(whole, item)
    :add => _ = place.add(whole, item)
    :remove => _ = place.remove(whole, item)
  }
}

test "the wrong kind of part comes first, then a bad number, a missing part and a bad item" {
  call = each(Call.all)
  expect call.make(game().field("turn"), Number(806), :int(1)) fails NoSuchPart { .. }
  expect call.make(game().field("hand"), Number(1400), :int(5)) fails TooLarge {}

  maybe = optional(arrangement(range(1, 5), 0, 5))
  for other in [maybe, list(range(1, 5), 0, 5), flag(), game(), labels(["a"])] {
    expect call.make(other.place(), other.count, :absent) fails NoSuchPart {
      wanted: "set or arrangement",
    }
  }

  place = maybe.place().inner()
  expect call.make(place, maybe.count, :absent) fails TooLarge {}
  expect call.make(place, Number(0), :absent) fails Missing {}
  expect call.make(place, Number(0), :int(1)) fails Missing {}
  expect call.make(place, Number(1), :absent) fails Mismatch { .. }
}

test "an item that holds an unsorted set is refused, with the path from the item" {
  pairs = set(set(range(1, 4), 2, 2), 0, 2)
  expect each(Call.all).make(pairs.place(), Number(1), ints([2, 1])) fails Mismatch {
    path: "[1]",
    problem: :out_of_order,
  }
}

test "a run of additions and removals agrees with the model" (seed: u64, is_large: Bool) {
  var rng = random.new(seed)
  drawn = List.filled_by(3, _ => drawing.any_plan(edit rng, is_large))
  item_plan = drawn[0]
  selection = drawing.draw_selection(edit rng, item_plan, 6)
  (:set(_, min_size, max_size) | :arrangement(_, min_size, max_size)) =
    selection else panic("it's a selection")
  plan = Plan.record([drawn[1], :list(:optional(selection), 1, 3), drawn[2]])
  path: List<model.Turn> = [:field(1), :item(rng.below(2)), :inner]
  shape = model.build(plan)
  place = model.find_place(shape, path)

  var value = drawing.draw_value(edit rng, plan), number = shape.pack(value)
  for _ in 0..12 {
    stranger = drawing.draw_value(edit rng, item_plan)
    part = model.part_of(value, path) else {
      expect Call.all[rng.below(3)].make(place, number, stranger) fails Missing {}
      return
    }

    items = model.items_of(part)
    item = items.get(rng.below(2 * items.size + 1)) else stranger
    is_there = items.has(item)
    expect place.has(number, item) == is_there

    (call, refused) = if is_there { (Call.remove, Call.add) } else { (Call.add, Call.remove) }
    expect refused.make(place, number, item) fails Mismatch { .. }

    var changed = if is_there { items.filter(other => other != item) } else { items + [item] }
    if selection is :set(_, _, _) { changed = model.lowest_first(item_plan, changed) }
    if not (min_size <= changed.size <= max_size) {
      expect call.make(place, number, item) fails Mismatch { problem: :wrong_size(_, _, _), .. }
      continue
    }

    number = if is_there { place.remove(number, item) } else { place.add(number, item) }
    value = model.with_part(value, path, :list(changed))
    expect shape.unpack(number) == value
  }
}

test "a full set takes no bits, and can't gain or lose an item" {
  shape = set(flag(), 2, 2)
  (place, only) = (shape.place(), Number(0))
  expect shape.count == Number(1) and shape.bits() == 0 and shape.bit_field_bits() == 2
  expect shape.unpack(only) == :list([:flag(false), :flag(true)])
  expect place.has(only, :flag(true))
  expect place.add(only, :flag(true)) fails Mismatch { problem: :repeated_item, .. }
  expect place.remove(only, :flag(true)) fails Mismatch { problem: :wrong_size(1, 2, 2), .. }
  expect shape.to_bytes(only).is_empty() and shape.from_bytes([]) == only
  expect shape.from_bytes([0]) fails WrongLength { found: 1, expected: 0 }
}

test "an item that's wider than a word is added and removed" {
  shape = set(list(range(0, 255), 10, 10), 0, 2)
  (lowest, highest) = (ints(List.filled(10, 0)), ints(List.filled(10, 255)))
  two = Number(2)
  expect shape.count == two.pow(159).plus(two.pow(79)).plus(Number(1)) and shape.bits() == 160
  expect shape.pack(:list([highest])) == two.pow(80)

  both = shape.place().add(two.pow(80), lowest)
  expect both == two.pow(159).minus(two.pow(79)).plus(two)
  expect shape.place().remove(both, highest) == Number(1)
}
