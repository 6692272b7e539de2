import random
import ./helpers { ints }
import ./model

fn status() -> Shape { ranges([(200, 206), (300, 308), (400, 417), (500, 505)]) }

fn scattered() -> Shape { ranges([(1, 5), (99, 99), (-3, -1)]) }

fn expect_number(shape: Shape, n: Int, number: u64) {
  expect shape.pack(:int(n)) == Number(number)
  expect shape.unpack(Number(number)) == :int(n)
}

fn expect_in_no_range(shape: Shape, n: Int) {
  expect shape.pack(:int(n)) fails Mismatch { path: "", problem: :in_no_range(n) }
}

test "a web status takes 6 bits, and an integer in a gap is refused" {
  shape = status()
  expect shape.count == Number(40) and shape.bits() == 6 and shape.bit_field_bits() == 9
  for (n, number) in [(200, 0), (206, 6), (300, 7), (404, 20), (505, 39)] {
    expect_number(shape, n, u64(number))
  }

  for n in [199, 207, 299, 506] { expect_in_no_range(shape, n) }
  expect shape.unpack(Number(40)) fails TooLarge {}
}

test "ranges are numbered in the order given, and lowest first within each" {
  shape = scattered()
  expect shape.count == Number(9) and shape.bits() == 4 and shape.bit_field_bits() == 7
  for at, n in [1, 2, 3, 4, 5, 99, -3, -2, -1] { expect_number(shape, n, u64(at)) }
}

test "a field of several ranges is read and replaced whole, and has one row" {
  shape = record([field("cached", flag()), field("status", status()), field("tries", range(1, 3))])
  expect shape.count == Number(240)
  expect shape.pack(:record([:flag(true), :int(404), :int(2)])) == Number(121)

  place = shape.field("status")
  expect place.get(Number(121)) == :int(404)
  expect place.replace(Number(121), :int(200)) == Number(81)
  expect place.replace(Number(121), :int(250)) fails Mismatch { problem: :in_no_range(250), .. }
  expect place.item(0) fails NoSuchPart { .. }
  expect place.has(Number(121), :int(404)) fails NoSuchPart { .. }
  expect "{shape.report()}" == """
    part    shape        values  bits  as bit fields
    cached  flag              2  1.00              1
    status  4 ranges         40  5.32              9
    tries   1 to 3            3  1.58              2
    total   record of 3     240  7.91             12

    Packed, it takes 8 bits. As bit fields, it takes 12.
    """
  expect optional(status()).report().whole.description == "optional 4 ranges"
}

test "a set is in the order of its items' numbers, and not of their integers" {
  shape = set(scattered(), 0, 2)
  expect shape.count == Number(46) and shape.pack(ints([99, -2])) == Number(36)
  expect shape.pack(ints([-2, 99])) fails Mismatch { path: "[1]", problem: :out_of_order }
  expect shape.put_in_order(ints([-2, 99])) == ints([99, -2])
  expect shape.pack(ints([-2])) == Number(8)
  expect shape.place().add(Number(8), :int(4)) == Number(34)
}

test "no ranges, or a reversed one, make a bad shape" {
  expect ranges([]) fails :no_ranges
  expect ranges([(1, 5), (9, 7)]) fails :reversed_bounds(9, 7)
  expect ranges([(9, 7)]) fails :reversed_bounds(9, 7)
  expect ranges([(1, 5), (1, 5), (9, 7), (0, -1)]) fails :reversed_bounds(9, 7)
  expect "{BadShape.no_ranges}" == "a list of ranges needs at least one"
}

test "ranges that overlap make a bad shape, which gives the lowest integer that they share" {
  widest = (Int.min_value(), Int.max_value())
  expect ranges([(1, 5), (5, 9)]) fails :overlapping_ranges(5)
  expect ranges([(7, 7), (7, 7)]) fails :overlapping_ranges(7)
  expect ranges([(40, 50), (200, 300), (20, 30), (0, 99)]) fails :overlapping_ranges(20)
  expect ranges([widest, widest]) fails :overlapping_ranges(Int.min_value())
  expect "{BadShape.overlapping_ranges(5)}" == "5 is in more than one range"
}

test "ranges that only touch are kept apart" {
  shape = ranges([(6, 9), (1, 5)])
  for at, n in [6, 7, 8, 9, 1, 2, 3, 4, 5] { expect_number(shape, n, u64(at)) }
  expect shape.report().whole.description == "2 ranges"
}

test "just one range is the plain range" {
  shape = ranges([(1, 5)])
  expect shape.report() == range(1, 5).report() and shape.report().whole.description == "1 to 5"
  expect shape.pack(:int(6)) fails Mismatch { path: "", problem: :out_of_range(6, 1, 5) }
}

test "a mismatch says what it found" {
  expect list(status(), 0, 2).pack(ints([200, 250])) fails Mismatch {
    path: "[1]",
    problem: :in_no_range(250),
  }

  expect status().pack(:flag(true)) fails Mismatch { path: "", problem: :wrong_kind("an integer") }
  expect "{Mismatch { path: "status", problem: :in_no_range(250) }}"
    == "status: expected an integer in one of the ranges, but found 250"
}

test "ranges can hold every Int, or just the two at its ends" {
  (least, most) = (Int.min_value(), Int.max_value())
  all = ranges([(0, most), (least, -1)])
  expect "{all.count}" == "18446744073709551616" and all.bits() == 64
  expect_number(all, least, u64(1) << 63)
  expect_number(all, -1, u64.max_value())

  ends = ranges([(least, least), (most, most)])
  expect ends.bits() == 1 and ends.bit_field_bits() == 64
  expect_number(ends, most, 1)
  expect_in_no_range(ends, 0)
}

test "a shape can have 10,000 ranges" {
  shape = ranges(List.filled_by(10_000, at => (10 * at, 10 * at + 2)))
  expect shape.count == Number(30_000)
  expect_number(shape, 50_001, 15_001)
  expect_number(shape, 99_992, 29_999)
  expect_in_no_range(shape, 50_003)
  expect shape.report().whole.description == "10000 ranges"
}

// These are drawn with no care for overlaps, and then every integer near them is tried.
test "ranges are refused if an integer repeats, and otherwise pack just their own" (seed: u64) {
  var rng = random.new(seed)
  bounds = List.filled_by(2 + rng.below(5), _ => {
    low = rng.below(40) - 20
    (low, low + rng.below(5))
  })

  values = model.all_values(:ranges(bounds))
  nearby = List.filled_by(50, at => at - 25)
  if nearby.first_where(n => values.count(value => value == :int(n)) > 1) is some(shared) {
    expect ranges(bounds) fails :overlapping_ranges(shared)
    return
  }

  shape = ranges(bounds)
  expect shape.count == Number(u64(values.size))
  for n in nearby {
    if values.find(:int(n)) is some(at) {
      expect_number(shape, n, u64(at))
    } else {
      expect_in_no_range(shape, n)
    }
  }
}
