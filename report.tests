import random
import sim
import ./drawing
import ./model { Plan, Turn }
import ./test/fixtures { choice_of, fields_of, printed_counts, record_of }

test "three fields of five values" {
  five = range(1, 5)
  report = record([field("a", five), field("b", five), field("c", five)]).report()
  expect "{report}" == """
    part   shape        values  bits  as bit fields
    a      1 to 5            5  2.32              3
    b      1 to 5            5  2.32              3
    c      1 to 5            5  2.32              3
    total  record of 3     125  6.97              9

    Packed, it takes 7 bits. As bit fields, it takes 9.
    """
}

test "the parts inside options, choices and lists get rows" {
  item = choice([label("key"), case("coins", range(1, 99)), case("lamp", flag())])
  pet = optional(record([field("age", range(0, 20))]))
  id = range(Int.min_value(), Int.max_value())
  report = record([field("id", id), field("pet", pet), field("bag", list(item, 1, 3))]).report()
  expect "{report}" == """
    part         shape                                           values   bits  as bit fields
    id           -9223372036854775808 to 9223372036854775807    1.84e19  64.00             64
    pet          optional record of 1                                22   4.46              6
    pet.age      0 to 20                                             21   4.39              5
    bag          list of 1 to 3                               1,071,714  20.03             29
    bag[]        choice of 3                                        102   6.67              9
    bag[].coins  1 to 99                                             99   6.63              7
    bag[].lamp   flag                                                 2   1.00              1
    total        record of 3                                    4.34e26  88.49             99

    Packed, it takes 89 bits. As bit fields, it takes 99.
    """
}

test "the parts inside a case's payload get rows, at any depth" {
  point = record([field("x", range(1, 5)), field("y", range(1, 5))])
  pen = choice([label("up"), case("down", optional(point))])
  report = choice([case("dot", point), label("wait"), case("trace", list(pen, 2, 2))]).report()
  expect "{report}" == """
    part            shape                 values  bits  as bit fields
    dot             record of 2               25  4.64              6
    dot.x           1 to 5                     5  2.32              3
    dot.y           1 to 5                     5  2.32              3
    trace           list of 2                729  9.51             16
    trace[]         choice of 2               27  4.75              8
    trace[].down    optional record of 2      26  4.70              7
    trace[].down.x  1 to 5                     5  2.32              3
    trace[].down.y  1 to 5                     5  2.32              3
    total           choice of 3              755  9.56             18

    Packed, it takes 10 bits. As bit fields, it takes 18.
    """
}

fn expect_row(row: ReportRow, path: [Turn], plan: Plan) {
  count = model.count(plan)
  expect row.path == model.path_text(path, shows_indexes: false)
  expect row.count.to_nat() == count
  expect row.bit_field_bits == model.written_bits(plan, model.longest_value(plan))
  expect row.exact_bit_field_bits == Number(u64(row.bit_field_bits))

  // This goes by the decimal digits, where the report goes by the binary ones.
  digits = "{count}"
  fraction = "0.{digits}".to_float() else panic("it's a decimal fraction")
  expect (row.exact_bits - fraction.log2() - F64(digits.size) * 10.0.log2()).abs() < 1e-9
}

test "each field, payload and item has one row, with its own figures" (seed: u64, is_large: Bool) {
  var rng = random.new(seed)
  plan = drawing.any_plan(edit rng, is_large)
  report = model.build(plan).report()
  expect_row(report.whole, [], plan)

  parts = model.parts_with_rows(plan)
  expect report.levels == model.deepest_level(parts) and not report.has_unlisted_parts
  expect report.parts.size == parts.size
  for at, (path, part) in parts { expect_row(report.parts[at], path, part) }
}

// Empty records pad level 1, so that a drawn level ends at the limit, or one row to either side.
test "a report lists as many whole levels as fit in 10,000 rows" (seed: u64) {
  var rng = random.new(seed)
  drawn = List.filled_by(2, _ => drawing.large_plan(edit rng))
  level = 1 + rng.below(4)
  rows = model.parts_with_rows(:record(drawn)).count(((path, _)) => model.level_of(path) <= level)
  plan = Plan.record(drawn + List.filled(10_000 - rows + rng.below(3) - 1, Plan.record([])))

  report = model.build(plan).report()
  expect_row(report.whole, [], plan)
  parts = model.listed_parts(plan)
  expect report.levels == model.deepest_level(parts)
  expect report.has_unlisted_parts == (parts.size < model.parts_with_rows(plan).size)
  expect report.parts.size == parts.size
  for at, (path, part) in parts { expect_row(report.parts[at], path, part) }
}

fn route(max_moves: Int) -> Shape {
  var shape = labels(["stop"])
  for _ in 0..max_moves {
    moves = ["north", "east", "south", "west"].map(name => case(name, shape))
    shape = choice([label("stop")] + moves)
  }

  shape
}

test "a route of up to twenty moves has its size as bit fields" {
  expect route(20).bits() == 41
  expect route(20).bit_field_bits() == 20 * 3
}

// How many rows and levels a report lists, and whether it leaves any part out.
fn extent(report: Report) -> (Int, Int, Bool) {
  (report.parts.size, report.levels, report.has_unlisted_parts)
}

fn last_line(report: Report) -> Text { "{report}".cut_last('\n').1 else panic("it has a table") }

test "a route of up to twelve moves has a report of its outer six levels" {
  report = route(12).report()
  expect extent(report) == (5460, 6, true)
  expect "{report}".lines()[1].words().list()
    == ["north", "choice", "of", "5", "5,592,405", "22.42", "33"]
  expect report.whole.count == Number(22_369_621)
  expect "{report}".lines().last_items(2) == [
    "Packed, it takes 25 bits. As bit fields, it takes 36.",
    "Parts more than 6 levels deep aren't listed.",
  ]
}

test "a route of up to forty moves has as many rows" {
  report = route(40).report()
  expect extent(report) == (5460, 6, true)
  expect report.bits == 81 and report.whole.bit_field_bits == 120
}

// The sixth move's "stop" is a label, which has no row to leave out.
test "a route of up to six moves is listed in full, and one of seven isn't" {
  (six, seven) = (route(6).report(), route(7).report())
  expect extent(six) == (5460, 6, false) and extent(seven) == (5460, 6, true)
  expect six.parts.map(row => row.path) == seven.parts.map(row => row.path)
  expect last_line(six) == "Packed, it takes 13 bits. As bit fields, it takes 18."
  expect last_line(seven) == "Parts more than 6 levels deep aren't listed."
}

test "exactly 10,000 rows are listed, and one more leaves out a whole level" {
  fields = fields_of(100, record_of(99, flag()))
  expect extent(record(fields).report()) == (10_000, 2, false)

  report = record(fields + [field("extra", flag())]).report()
  expect extent(report) == (101, 1, true)
  expect last_line(report) == "Parts more than 1 level deep aren't listed."
  expect report.parts[..100].all(row => row.exact_bits.to_fixed(2) == "99.00")
}

test "level 1 is listed however many rows it has" {
  fields = fields_of(10_001, flag())
  expect extent(record(fields).report()) == (10_001, 1, false)
  expect extent(record(fields + [field("extra", list(flag(), 0, 1))]).report()) == (10_002, 1, true)
}

test "an optional part adds no level, and a list's item adds one" {
  optional_route = optional(route(12)).report()
  expect extent(optional_route) == (5460, 6, true)
  expect optional_route.parts == route(12).report().parts

  pair = list(route(12), 2, 2).report()
  expect extent(pair) == (5461, 7, true) and pair.parts[0].path == "[]"
}

test "a shape with no parts lists no levels, and leaves nothing out" {
  for shape in [flag(), record([]), optional(labels(["a", "b"]))] {
    expect extent(shape.report()) == (0, 0, false)
  }
}

test "a level of 400 million parts is left out without being counted" {
  for wide in [record_of(20_000, record([])), choice_of(20_000, flag())] {
    expect extent(choice_of(20_000, wide).report()) == (20_000, 1, true)
  }
}

// Roughly the memory that a row holds.
fn row_bytes(row: ReportRow) -> Int {
  200 + row.path.size + row.description.size + row.count.bit_length() / 8
}

// Each level has one shape in all its parts, whose names and counts are drawn from small to large.
test "a report allocates by the rows that it lists, whatever it leaves out" (seed: u64) {
  var rng = random.new(seed), shape = list(range(0, 255), 0, rng.below(1 << rng.below(12)))
  for level in 0..4 {
    prefix = "x".repeat(rng.below(1 << rng.below(12)))
    names = List.filled_by(1 + rng.below(150), at => "{prefix}{at}")
    shape = if level == 0 and rng.below(2) == 0 {
      record(names.first_items(10).map(name => field(name, shape)))
    } else {
      choice(names.map(name => case(name, shape)))
    }

    if rng.below(4) == 0 { shape = optional(shape) }
  }

  report = shape.report()
  listed_bytes = row_bytes(report.whole) + report.parts.sum(row => row_bytes(row))
  expect sim.bytes_allocated(() => { _ = shape.report() }) <= 12 * listed_bytes
}

test "a record inside a million optional parts has a report" {
  var shape = record([field("on", flag())])
  for _ in 0..1_000_000 { shape = optional(shape) }
  report = shape.report()
  expect extent(report) == (1, 1, false) and report.parts[0].path == "on"
  expect report.whole.description == "optional ".repeat(1_000_000) + "record of 1"
}

test "each kind of shape is described inside optional parts too" {
  for shape in [range(1, 5), flag(), record([]), labels(["a"]), list(flag(), 1, 2)] {
    expect optional(optional(shape)).description() == "optional optional {shape.description()}"
  }
}

test "lists that nest 100,000 deep have a row at each of 10,000 levels" {
  var shape = flag()
  for _ in 0..100_000 { shape = list(shape, 1, 1) }
  report = shape.report()
  expect extent(report) == (10_000, 10_000, true)
  expect report.parts[9999].path == "[]".repeat(10_000)

  // With its rows, the table would take 200 MB.
  expect last_line(Report { ..report, parts: [] })
    == "Parts more than 10,000 levels deep aren't listed."
}

fn printed_count(count: Number) -> Text { decimals.shorten_all([count])[0] }

test "a count beyond a float's range still has its exact bits" {
  report = list(range(1, 5), 1000, 1000).report()
  expect report.whole.exact_bits.to_fixed(6) == "2321.928095"
  expect report.bits == 2322 and report.whole.bit_field_bits == 3000
  expect printed_count(report.whole.count) == "9.33e698"
}

test "a count is written out until it reaches a trillion" {
  expect printed_count(Number(999_999_999_999)) == "999,999,999,999"
  expect printed_count(Number(1_000_000_000_000)) == "1.00e12"
}

test "a shape with no parts has just its total" {
  expect "{flag().report()}" == """
    part   shape  values  bits  as bit fields
    total  flag        2  1.00              1

    Packed, it takes 1 bit. As bit fields, it takes 1.
    """
}

test "a long count is cut and not rounded, and a large size is printed in full" {
  expect printed_count(Number(9_999_999_999_999)) == "9.99e12"
  expect "{list(range(1, 5), 1000, 1000).report()}" == """
    part   shape           values     bits  as bit fields
    []     1 to 5               5     2.32              3
    total  list of 1000  9.33e698  2321.93           3000

    Packed, it takes 2,322 bits. As bit fields, it takes 3,000.
    """
}

test "a count just below a power of ten isn't rounded up to it" {
  nines = choice_of(9, list(range(0, 9), 0, 999))
  expect nines.count == Number(10).pow(1000).minus(Number(1))
  expect printed_counts(nines.report()).last() == "9.99e999"
  expect printed_counts(optional(nines).report()).last() == "1.00e1000"
}

// Three digits and then zeros, or a number near that, where an estimate would go wrong. It's off by
// 1, or in one of the next 20 digits, which is on both sides of what a float can tell.
fn draw_long_count(edit rng: random.Rng) -> Number {
  digits = [100, 999, 100 + rng.below(900)][rng.below(3)]
  zeros = 11 + rng.below(1 << rng.below(13))
  round = Number(u64(digits)).times(Number(10).pow(zeros))
  nudge = Number(10).pow(if rng.below(2) == 0 { 0 } else { max(zeros - 1 - rng.below(20), 0) })
  [round.minus(nudge), round, round.plus(nudge)][rng.below(3)]
}

test "long counts print their true first digits, in any order of sizes" (seed: u64) {
  var rng = random.new(seed)
  small = flag().report()
  rows = List.filled_by(8, _ => ReportRow { ..small.whole, count: draw_long_count(edit rng) })
  expected = rows.map(row => {
    digits = "{row.count}"
    "{digits[..1]}.{digits[1..3]}e{digits.size - 1}"
  })

  report = Report { ..small, parts: copy rows[..7], whole: rows[7] }
  expect printed_counts(report) == expected
}

test "packing never loses to bit fields, and the fields' bits add up" (seed: u64) {
  var rng = random.new(seed)
  fields = List.filled_by(3, at => field("{at}", model.build(drawing.large_plan(edit rng))))
  report = record(fields).report()
  exact = report.whole.exact_bits
  expect report.bits <= report.whole.bit_field_bits
  expect exact - 1e-9 <= F64(report.bits) <= exact + 1.0

  var sum = 0.0
  for row in report.parts {
    if row.path.size == 1 { sum += row.exact_bits }
  }

  expect (sum - exact).abs() < 1e-9
}

// A full set has one value, but takes bits as bit fields. So it's cheap to describe any number.
test "a shape that takes 2^63 bits or more as bit fields has a report" {
  full = set(flag(), 2, 2)
  report = list(list(full, 1 << 56, 1 << 56), 64, 64).report()
  expect "{report}" == """
    part    shape                      values  bits        as bit fields
    []      list of 72057594037927936       1  0.00   144115188075855872
    [][]    set of 2                        1  0.00                    2
    [][][]  flag                            2  1.00                    1
    total   list of 64                      1  0.00  9223372036854775808

    Packed, it takes 0 bits. As bit fields, it takes 9,223,372,036,854,775,808.
    """
  expect report.parts[0].bit_field_bits == 1 << 57
  expect report.whole.bit_field_bits == Int.max_value()

  var doubled = full
  for _ in 0..100 { doubled = record_of(2, doubled) }
  expect doubled.bit_field_bits() == Int.max_value()
  expect doubled.report().whole.exact_bit_field_bits == Number(2).pow(101)
}
