// Shapes, and the calls that describe them.
part of radix

// Describes a set of values. `count` is how many there are, and they're numbered from 0. A copy
// shares its parts with the original, so one shape can be used in many others.
//
// A small shape can therefore have trillions of paths through it. So it keeps its count and its
// size as bit fields, and each is worked out just once, from those of its parts.
pub type Shape { kind: Frozen<Kind>, pub readonly count: Number, exact_bit_field_bits: Number }
  claim @count.value() == count_of(@kind) and @count.value() > 0
  claim @exact_bit_field_bits.value() == bit_field_bits_of(@kind)

type Kind =
  | range(Int, Int)
  | ranges(Ranges)
  | flag
  | optional(Shape)
  | record(List<Field>)
  | choice(Choice)
  | list(Shape, Size, Size)
  | selection(Selection)

// One part of a record.
pub data Field { name: Text, shape: Shape }

// One alternative of a choice. A case with no payload is a label.
pub data Case { name: Text, payload: Shape? }

// Why a description was refused. A shape needs at least one value, a name has to pick out just one
// field or case, an integer can be in only one range, and a set or an arrangement needs enough
// items to fill it.
pub type BadShape =
  | reversed_bounds(Int, Int)
  | no_cases
  | repeated_name(Text)
  | too_few_items(item_count: Number, max_size: Size)
  | no_ranges
  | overlapping_ranges(shared: Int)

pub BadShape is Shown {
  fn text(self) -> Text {
    match self {
      :reversed_bounds(low, high) => "the lower bound {low} is above the upper bound {high}"
      :no_cases => "a choice needs at least one case"
      :repeated_name(name) => "the name \"{name}\" is used twice"
      :too_few_items(item_count, max_size) =>
        "the greatest size {max_size} is above the item's count {item_count}"
      :no_ranges => "a list of ranges needs at least one"
      :overlapping_ranges(shared) => "{shared} is in more than one range"
    }
  }
}

// The integers from `low` to `high`, including both.
pub fn range(low: Int, high: Int) -> Shape fails BadShape {
  claim terminates
  claim never panics
  claim fails == (low > high)
  claim if succeeds { result.count.value() == high - low + 1 }
  claim if succeeds {
    every value: Value {
      result.fits(value) == (value is :int(n) and low <= n <= high)
    }
  }

  if low > high { fail :reversed_bounds(low, high) }
  last = u64(i128(high) - low)
  count = Number(last).plus(Number(1))
  exact_bit_field_bits = compute_range_bit_field_bits(low, high)
  Shape { kind: Frozen.of(:range(low, high)), count, exact_bit_field_bits }
}

// The integers in any of several ranges, each given as `(low, high)` and including both. They're
// numbered range by range, in the order given, and no two ranges may overlap.
pub fn ranges(bounds: [(Int, Int)]) -> Shape fails BadShape {
  claim terminates
  claim never panics
  claim succeeds == (bounds.size > 0 and none_reversed(bounds) and are_apart(bounds))
  claim if succeeds { result.count.value() == ranges_count(bounds) }
  claim if succeeds {
    every value: Value {
      result.fits(value) == (value is :int(n) and in_any_range(bounds, n))
    }
  }

  claim if succeeds {
    every n: Int {
      if in_any_range(bounds, n) { result.number_of(:int(n)) == ranges_number(bounds, n) }
    }
  }

  claim if succeeds and bounds is [(low, high)] {
    result.kind is :range(a, b) and (a, b) == (low, high)
  }

  if bounds.is_empty() { fail :no_ranges }
  if bounds is [(low, high)] { return range(low, high) }

  var starts = List<Number>(), count = Number(0)
  for (low, high) in bounds {
    starts.push(count)
    count = count.plus(range(low, high).count)
  }

  lowest_first = sort_ranges(bounds)
  several = Ranges { bounds: copy bounds, starts, lowest_first }
  exact_bit_field_bits = compute_ranges_bit_field_bits(several)
  Shape { kind: Frozen.of(:ranges(several)), count, exact_bit_field_bits }
}

// False or true.
pub fn flag() -> Shape {
  claim terminates
  claim never panics
  claim result.count.value() == 2
  claim every value: Value { result.fits(value) == (value is :flag(_)) }

  exact_bit_field_bits = compute_flag_bit_field_bits()
  Shape { kind: Frozen.of(:flag), count: Number(2), exact_bit_field_bits }
}

// Either nothing, or a value of `inner`.
pub fn optional(take inner: Shape) -> Shape {
  claim terminates
  claim never panics
  claim result.count.value() == (old inner).count.value() + 1
  claim every value: Value {
    result.fits(value) == (value is :absent or (value is :present(held) and (old inner).fits(held)))
  }

  count = inner.count.plus(Number(1))
  exact_bit_field_bits = compute_optional_bit_field_bits(inner)
  Shape { kind: Frozen.of(:optional(inner)), count, exact_bit_field_bits }
}

pub fn field(name: Str, take shape: Shape) -> Field {
  claim terminates
  claim never panics
  claim result.name == name and identical(result.shape, old shape)

  Field { name, shape }
}

// A value for each field.
pub fn record(take fields: List<Field>) -> Shape fails BadShape {
  claim terminates
  claim never panics except ["deep recursion"]
  claim succeeds == are_distinct((old fields).map(field => field.name))
  claim if succeeds { result.count.value() == fields_count(old fields) }
  claim if succeeds {
    every value: Value {
      result.fits(value) == (value is :record(values) and fields_fit(old fields, values))
    }
  }

  // The fields keep their names and their order, since places are found by those.
  claim if succeeds { result.kind is :record(own) and identical(own, old fields) }

  var names = Set<Text>()
  for field in fields {
    if not names.add(field.name) { fail :repeated_name(field.name) }
  }

  count = compute_fields_count(fields)
  exact_bit_field_bits = compute_record_bit_field_bits(fields)
  Shape { kind: Frozen.of(:record(fields)), count, exact_bit_field_bits }
}

// A case that carries a value.
pub fn case(name: Str, take payload: Shape) -> Case {
  claim terminates
  claim never panics
  claim result.name == name and identical(result.payload, some(old payload))

  Case { name, payload }
}

// A case that's just a name.
pub fn label(name: Str) -> Case {
  claim result.name == name and result.payload is none

  Case { name, payload: none }
}

// One of several cases.
pub fn choice(take cases: List<Case>) -> Shape fails BadShape {
  claim terminates
  claim never panics
  claim succeeds == ((old cases).size > 0 and are_distinct((old cases).map(case => case.name)))
  claim if succeeds { result.count.value() == cases_count(old cases) }
  claim if succeeds {
    every value: Value {
      result.fits(value) == any case in old cases { case_fits(case, value) }
    }
  }

  // The cases stay in the order given, since their numbers follow it.
  claim if succeeds {
    result.kind is :choice(own) and identical(own.cases, old cases)
  }

  choice_shape(cases)
}

// One of several names.
pub fn labels(names: [Str]) -> Shape fails BadShape {
  claim terminates
  claim never panics
  claim succeeds == (names.size > 0 and are_distinct(names))
  claim if succeeds { result.count.value() == names.size }
  claim if succeeds {
    every value: Value {
      result.fits(value) == (value is :label(name) and names.has(name))
    }
  }

  claim if succeeds {
    every at, name in names { result.number_of(:label(name)) == at }
  }

  choice(names.map(name => label(name)))
}

// From `min_size` to `max_size` values of `item`, including both. The count is worked out here, and
// takes about as much memory as the longest list does when it's packed.
pub fn list(take item: Shape, min_size: Size, max_size: Size) -> Shape fails BadShape {
  claim terminates
  claim never panics except ["deep recursion"]
  claim fails == (min_size > max_size)
  claim if succeeds {
    result.count.value() == lists_count((old item).count.value(), min_size, max_size)
  }

  claim if succeeds {
    every value: Value {
      result.fits(value)
        == (value is :list(values)
          and min_size <= values.size <= max_size
          and items_fit(old item, values))
    }
  }

  if min_size > max_size { fail :reversed_bounds(min_size, max_size) }
  proof geometric_series(item.count.value(), min_size, max_size)
  count = compute_lists_count(item.count, min_size, max_size)
  exact_bit_field_bits = compute_list_bit_field_bits(item, min_size, max_size)
  Shape { kind: Frozen.of(:list(item, min_size, max_size)), count, exact_bit_field_bits }
}

// From `min_size` to `max_size` different values of `item`, listed in the order of their numbers.
pub fn set(take item: Shape, min_size: Size, max_size: Size) -> Shape fails BadShape {
  claim terminates
  claim never panics except ["deep recursion"]
  claim succeeds == (min_size <= max_size <= (old item).count.value())
  claim if succeeds {
    every value: Value {
      result.fits(value)
        == (value is :list(values)
          and min_size <= values.size <= max_size
          and items_fit(old item, values)
          and sets.is_rising(item_numbers(old item, values)))
    }
  }

  selection_shape(:set, item, min_size, max_size)
}

// From `min_size` to `max_size` different values of `item`, in any order.
pub fn arrangement(take item: Shape, min_size: Size, max_size: Size) -> Shape fails BadShape {
  claim terminates
  claim never panics except ["deep recursion"]
  claim succeeds == (min_size <= max_size <= (old item).count.value())
  claim if succeeds {
    every value: Value {
      result.fits(value)
        == (value is :list(values)
          and min_size <= values.size <= max_size
          and items_fit(old item, values)
          and are_distinct(values))
    }
  }

  selection_shape(:arrangement, item, min_size, max_size)
}

// The packed size, which is the fewest bits that can hold every number below the count.
pub fn Shape.bits(self) -> Size {
  claim @count.value() <= big.power(2, result)
  claim result == 0 or big.power(2, result - 1) < @count.value()

  @count.bits_to_count()
}

// The claims above are written in terms of this definition, which is never compiled.

spec fn are_distinct<Name: Exact + Equal>(names: [Name]) -> Bool {
  every j in 0..names.size {
    every i in 0..j { names[i] != names[j] }
  }
}
