import random
import ./drawing
import ./helpers { ints }
import ./model

test "a ticket is put in order, unless it has a repeat" {
  ticket = set(range(1, 49), 6, 6)
  expect ticket.pack(ticket.put_in_order(ints([3, 19, 11, 27, 38, 49]))) == Number(12_723_222)
  expect ticket.put_in_order(ints([3, 11, 11, 27, 38, 49])) fails Mismatch {
    path: "[2]",
    problem: :repeated_item,
  }
}

test "inner sets are put in order before the set that holds them" {
  pairs = set(set(range(1, 4), 2, 2), 2, 2)
  expect pairs.count == Number(15)
  ordered = pairs.put_in_order(:list([ints([4, 1]), ints([3, 2])]))
  expect ordered == :list([ints([2, 3]), ints([1, 4])])
  expect pairs.pack(ordered) == Number(5)
  expect pairs.put_in_order(:list([ints([1, 2]), ints([2, 1])])) fails Mismatch {
    path: "[1]",
    problem: :repeated_item,
  }
}

test "an arrangement keeps its order, and can't hold one set twice" {
  pairs = arrangement(set(range(1, 4), 2, 2), 2, 2)
  expect pairs.put_in_order(:list([ints([4, 1]), ints([3, 2])]))
    == :list([ints([1, 4]), ints([2, 3])])
  expect pairs.put_in_order(:list([ints([1, 2]), ints([2, 1])])) fails Mismatch {
    path: "[1]",
    problem: :repeated_item,
  }
}

test "a mismatch's path is in the value as it was given" {
  shape = record([field("hand", set(range(1, 9), 1, 4))])
  expect shape.put_in_order(:record([ints([9, 9, 1, 2])])) fails Mismatch {
    path: "hand[1]",
    problem: :repeated_item,
  }

  expect shape.put_in_order(:record([ints([10, 1, 1])])) fails Mismatch {
    path: "hand[0]",
    problem: :out_of_range(10, 1, 9),
  }

  expect shape.put_in_order(:record([ints([1, 1, 1, 1, 1])])) fails Mismatch {
    path: "hand",
    problem: :wrong_size(5, 1, 4),
  }
}

test "a rising set is put in order too, if its item's ranges don't rise" {
  shape = set(ranges([(3, 153), (-3, 2), (252, 252)]), 1, 4)
  expect shape.pack(ints([0, 9])) fails Mismatch { path: "[1]", problem: :out_of_order }
  expect shape.put_in_order(ints([0, 9])) == ints([9, 0])
}

test "putting in order undoes a shuffle of every set" (seed: u64, is_large: Bool) {
  var rng = random.new(seed)
  plan = drawing.any_plan(edit rng, is_large)
  shape = model.build(plan)
  for _ in 0..4 {
    value = drawing.draw_value(edit rng, plan)
    expect shape.put_in_order(value) == value
    expect shape.put_in_order(drawing.shuffle_sets(edit rng, plan, value)) == value
  }
}

// Sorting can't mend any of these strangers.
test "a bad part is refused just as packing refuses it" (seed: u64) {
  var rng = random.new(seed)
  plan = drawing.large_plan(edit rng)
  (shape, value) = (model.build(plan), drawing.draw_value(edit rng, plan))
  strangers: List<Value> = [
    :label("n0"),
    :case("n0", :absent),
    :case("stranger", :absent),
    ints([9, 9]),
    :record([]),
  ]
  for stranger in strangers {
    (path, _) = drawing.draw_path(edit rng, plan)
    if model.part_of(value, path) is none { continue }
    spoiled = model.with_part(value, path, stranger)
    _ = shape.pack(spoiled) catch e {
      expect shape.put_in_order(spoiled) fails Mismatch { path: e.path, problem: e.problem }
    }
  }
}

// A drawn plan hardly ever has a set that numbers 9 before 0, so one is put beside it.
test "a pair that packing refuses is sorted if that's all it needs, or else refused" (seed: u64) {
  var rng = random.new(seed)
  plan = model.Plan.record([drawing.large_plan(edit rng), :set(:ranges([(5, 9), (0, 4)]), 0, 2)])
  (shape, value) = (model.build(plan), drawing.draw_value(edit rng, plan))
  for _ in 0..4 {
    (path, part_plan) = drawing.draw_path(edit rng, plan)
    if model.part_of(value, path) is none { continue }
    given = model.with_part(value, path, ints([0, 9]))
    _ = shape.pack(given) catch e {
      if e.problem == :out_of_order and part_plan is :set(:ranges(_), _, _) {
        expect shape.put_in_order(given) == model.with_part(value, path, ints([9, 0]))
      } else {
        expect shape.put_in_order(given) fails Mismatch { path: e.path, problem: e.problem }
      }
    }
  }
}

fn bag_of(cards: [Int]) -> Value {
  :record([:list([:label("empty"), :case("cards", :present(ints(cards)))])])
}

test "a set is put in order inside a record, a list, a case and an optional part" {
  slot = choice([label("empty"), case("cards", optional(set(range(1, 9), 0, 3)))])
  shape = record([field("bag", list(slot, 0, 2))])
  expect shape.count == Number(17_557)
  expect shape.put_in_order(bag_of([7, 2, 5])) == bag_of([2, 5, 7])
  expect shape.pack(bag_of([2, 5, 7])) == Number(10_033)
  expect shape.put_in_order(bag_of([7, 2, 7])) fails Mismatch {
    path: "bag[1].cards[2]",
    problem: :repeated_item,
  }

  expect shape.pack(bag_of([7, 2, 7])) fails Mismatch {
    path: "bag[1].cards[1]",
    problem: :out_of_order,
  }
}

fn two_records(first: [Int], second: [Int]) -> Value {
  :list([:record([ints(first)]), :record([ints(second)])])
}

test "a set of several ranges is put in order inside a list of records" {
  shape = list(record([field("codes", set(ranges([(5, 9), (0, 4)]), 0, 2))]), 1, 2)
  expect shape.pack(two_records([0, 9], [5])) fails Mismatch {
    path: "[0].codes[1]",
    problem: :out_of_order,
  }

  expect shape.put_in_order(two_records([0, 9], [5])) == two_records([9, 0], [5])
  expect shape.pack(two_records([9, 0], [5])) == Number(137)
  expect shape.put_in_order(two_records([0, 9], [10])) fails Mismatch {
    path: "[1].codes[0]",
    problem: :in_no_range(10),
  }
}
