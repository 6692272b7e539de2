fn count_text(shape: Shape) -> Text { "{shape.count}" }

test "three fields of five values take seven bits together, and nine apart" {
  five = range(1, 5)
  together = record([field("a", five), field("b", five), field("c", five)])
  expect count_text(together) == "125" and together.bits() == 7
  expect 3 * five.bits() == 9
}

test "each kind of shape is counted" {
  expect count_text(range(-3, 3)) == "7"
  expect count_text(flag()) == "2"
  expect count_text(optional(optional(flag()))) == "4"
  expect count_text(labels(["red", "green", "blue"])) == "3"
  expect count_text(choice([label("off"), case("dim", range(1, 10)), case("blink", flag())]))
    == "13"
  expect count_text(list(range(0, 9), 0, 3)) == "1111"
  expect count_text(list(range(0, 9), 2, 3)) == "1100"
  expect count_text(list(range(0, 9), 3, 3)) == "1000"
  expect count_text(list(range(7, 7), 2, 5)) == "4"
}

test "a shape with one value takes no bits" {
  for shape in [range(7, 7), record([]), labels(["only"]), list(flag(), 0, 0)] {
    expect count_text(shape) == "1" and shape.bits() == 0
  }
}

test "a count can outgrow a word" {
  any_int = range(Int.min_value(), Int.max_value())
  expect count_text(any_int) == "18446744073709551616" and any_int.bits() == 64
  expect optional(any_int).bits() == 65
  expect count_text(list(range(0, 9), 0, 30)) == "1".repeat(31)
  expect list(range(1, 5), 1000, 1000).bits() == 2322
}

test "a description with no values, or with a repeated name, is refused" {
  expect range(2, 1) fails :reversed_bounds(2, 1)
  expect list(flag(), 3, 2) fails :reversed_bounds(3, 2)
  expect choice([]) fails :no_cases
  expect labels([]) fails :no_cases
  expect labels(["a", "b", "a"]) fails :repeated_name("a")
  expect record([field("a", flag()), field("a", flag())]) fails :repeated_name("a")
}

test "a refusal gives the name that was repeated" {
  names: List<Str> = ["a", "b", "c", "b", "d"]
  expect labels(names) fails :repeated_name("b")
  expect record(names.map(name => field(name, flag()))) fails :repeated_name("b")
}

test "a refused description says why" {
  expect "{BadShape.reversed_bounds(2, 1)}" == "the lower bound 2 is above the upper bound 1"
  expect "{BadShape.no_cases}" == "a choice needs at least one case"
  expect "{BadShape.repeated_name("a")}" == `the name "a" is used twice`
}
