import random
import ./model { Plan }

fn count_text(shape: Shape) -> Text { "{shape.count}" }

test "three fields of five values take seven bits together, and nine apart" {
  five = range(1, 5)
  together = record([field("a", five), field("b", five), field("c", five)])
  expect count_text(together) == "125" and together.bits() == 7
  expect 3 * five.bits() == 9
}

test "each kind of shape is counted" {
  expect count_text(range(-3, 3)) == "7"
  expect count_text(flag()) == "2"
  expect count_text(optional(optional(flag()))) == "4"
  expect count_text(labels(["red", "green", "blue"])) == "3"
  expect count_text(choice([label("off"), case("dim", range(1, 10)), case("blink", flag())]))
    == "13"
  expect count_text(list(range(0, 9), 0, 3)) == "1111"
  expect count_text(list(range(0, 9), 2, 3)) == "1100"
  expect count_text(list(range(0, 9), 3, 3)) == "1000"
  expect count_text(list(range(7, 7), 2, 5)) == "4"
}

test "a shape with one value takes no bits" {
  for shape in [range(7, 7), record([]), labels(["only"]), list(flag(), 0, 0)] {
    expect count_text(shape) == "1" and shape.bits() == 0
  }
}

test "a count can outgrow a word" {
  any_int = range(Int.min_value(), Int.max_value())
  expect count_text(any_int) == "18446744073709551616" and any_int.bits() == 64
  expect optional(any_int).bits() == 65
  expect count_text(list(range(0, 9), 0, 30)) == "1".repeat(31)
  expect list(range(1, 5), 1000, 1000).bits() == 2322
}

test "a description with no values, or with a repeated name, is refused" {
  expect range(2, 1) fails :reversed_bounds(2, 1)
  expect list(flag(), 3, 2) fails :reversed_bounds(3, 2)
  expect choice([]) fails :no_cases
  expect labels([]) fails :no_cases
  expect labels(["a", "b", "a"]) fails :repeated_name("a")
  expect record([field("a", flag()), field("a", flag())]) fails :repeated_name("a")
}

test "a refusal gives the name that was repeated" {
  names: List<Str> = ["a", "b", "c", "b", "d"]
  expect labels(names) fails :repeated_name("b")
  expect record(names.map(name => field(name, flag()))) fails :repeated_name("b")
}

test "a refused description says why" {
  expect "{BadShape.reversed_bounds(2, 1)}" == "the lower bound 2 is above the upper bound 1"
  expect "{BadShape.no_cases}" == "a choice needs at least one case"
  expect "{BadShape.repeated_name("a")}" == `the name "a" is used twice`
}

// The ways for one shape to hold another.
type Holder = bare | optional | record | list

fn Holder.shape(self, inner: Shape) -> Shape {
  match self {
    :bare => inner
    :optional => optional(inner)
    :record => record([field("before", range(1, 5)), field("held", inner)])
    :list => list(inner, 0, 1)
  }
}

fn Holder.plan(self, inner: Plan) -> Plan {
  match self {
    :bare => inner
    :optional => :optional(inner)
    :record => :record([:range(1, 5), inner])
    :list => :list(inner, 0, 1)
  }
}

fn Holder.value(self, inner: Value) -> Value {
  match self {
    :bare => inner
    :optional => :present(inner)
    :record => :record([:int(3), inner])
    :list => :list([inner])
  }
}

fn Holder.enter(self, outer: Place) -> Place {
  match self {
    :bare => outer
    :optional => outer.inner()
    :record => outer.field("held")
    :list => outer.item(0)
  }
}

// Each level is a choice whose cases all hold the level below, so there are at least 2^64 paths
// through the shape, and a call that follows them all never ends.
test "every call is quick and right when each level reuses the one below" (seed: u64) {
  var rng = random.new(seed), shape = flag(), bit_field_bits = 1, way_out = List<Holder>()
  for _ in 0..64 {
    holders = List.filled_by(2 + rng.below(3), _ => Holder.all[rng.below(Holder.all.size)])
    shape = choice(List.filled_by(holders.size, at => case("{at}", holders[at].shape(shape))))
    way_out.push(holders[0])

    // The model does follow every path, so it gets a row of flags in place of the level below.
    below = Plan.list(:flag, bit_field_bits, bit_field_bits)
    plan = Plan.choice(holders.map(holder => some(holder.plan(below))))
    bit_field_bits = model.written_bits(plan, model.longest_value(plan))
  }

  expect shape.bit_field_bits() == bit_field_bits

  report = shape.report()
  expect report.whole.bit_field_bits == bit_field_bits and report.parts.size <= 10_000

  var unset = Value.flag(false), set = Value.flag(true), place = shape.place()
  for holder in way_out {
    (unset, set) = (:case("0", holder.value(unset)), :case("0", holder.value(set)))
  }

  for holder in reverse way_out { place = holder.enter(place.case("0")) }
  number = shape.pack(unset)
  expect shape.from_words(shape.to_words(number)) == number
  expect shape.from_bytes(shape.to_bytes(number)) == number
  expect place.get(number) == :flag(false)
  expect shape.unpack(place.replace(number, :flag(true))) == set
}
