import random
import ./drawing
import ./model

test "as bit fields, a nested part is rounded up field by field" {
  five = range(1, 5)
  review = record([field("a", five), field("b", five), field("c", five)])
  expect optional(review).bit_field_bits() == 1 + 9
  expect choice([case("rated", review), case("stars", range(0, 255))]).bit_field_bits() == 1 + 9
  expect list(review, 0, 2).bit_field_bits() == 2 + 2 * 9
  expect record([field("x", review), field("y", review)]).bit_field_bits() == 2 * 9
}

test "a tag or a length gains a bit only past a power of two" {
  for (tags, bits) in [(1, 0), (2, 1), (3, 2), (4, 2), (5, 3), (256, 8), (257, 9)] {
    expect choice(List.filled_by(tags, at => label("{at}"))).bit_field_bits() == bits
    expect list(range(7, 7), 3, 2 + tags).bit_field_bits() == bits
  }
}

test "the size as bit fields is the most that any value of a small shape fills" (seed: u64) {
  var rng = random.new(seed)
  plan = drawing.small_plan(edit rng)
  sizes = model.all_values(plan).map(value => model.written_bits(plan, value))
  expect sizes.max() == model.build(plan).bit_field_bits()
}

test "a large shape's size as bit fields is what its longest value fills" (seed: u64) {
  var rng = random.new(seed)
  plan = drawing.large_plan(edit rng)
  expect model.build(plan).bit_field_bits() == model.written_bits(plan, model.longest_value(plan))
}
