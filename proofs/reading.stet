// Shows that a place's arithmetic finds the same part that unpacking would.
part of radix

pub proof fn digit_is_the_part(place: Place, whole: Value) {
  require place.whole_shape().fits(whole)

  spec digit = place.digit_of(place.whole_shape().number_of(whole))

  claim (digit is none) == (place.part_of(whole) is none)
  claim if place.part_of(whole) is some(part) {
    place.shape.fits(part) and digit == place.shape.number_of(part)
  }

  if place.route is :inside(outer, step) {
    digit_is_the_part(outer, whole)
    if outer.part_of(whole) is some(value) {
      step_finds_the_part(outer.shape, step, place.shape, value)
    }
  }
}

proof fn step_finds_the_part(outer: Shape, step: Step, inner: Shape, value: Value) {
  require is_step(outer, step, inner), outer.fits(value)

  spec digit = digit_at(outer.number_of(value), step, inner)

  claim (digit is none) == (part_at(value, step.turn) is none)
  claim if part_at(value, step.turn) is some(part) {
    inner.fits(part) and digit == inner.number_of(part)
  }

  number_is_in_range(outer, value)
  match (outer.kind, step.turn, value) {
    (:record(fields), :field(at), :record(values)) => field_is_a_digit(fields, values, at)
    (:choice(choice), :case(name), _) => if choice.positions.get(name) is some(at) {
      actual = case_position(choice, value)
      number_is_in_its_case(outer, choice, value)
      if at < actual { case_ends_by(choice, at, actual) }
      if actual < at { case_ends_by(choice, actual, at) }
    }
    (:list(_, min_size, _), :item(at), :list(values)) => if at < values.size {
      item_is_a_digit(inner, min_size, values, at)
    } else {
      items_number_is_in_range(inner, min_size, at, values)
    }
    else => {}
  }
}

proof fn field_is_a_digit(fields: [Field], values: [Value], at: Int) {
  require fields_fit(fields, values), 0 <= at < fields.size

  spec shape = fields[at].shape

  claim fields_number(fields, values) / fields_count(fields[..at]) % shape.count.value()
    == shape.number_of(values[at])

  first = fields[0].shape
  rest = fields_number(fields[1..], values[1..])
  number_is_in_range(first, values[0])
  fields_number_is_in_range(fields[1..], values[1..])
  big.division_is_unique(
    fields_number(fields, values),
    first.count.value(),
    rest,
    first.number_of(values[0]),
  )
  if at > 0 {
    field_is_a_digit(fields[1..], values[1..], at - 1)
    big.division_by_product(
      fields_number(fields, values),
      first.count.value(),
      fields_count(fields[1..at]),
    )
  }
}

proof fn item_is_a_digit(item: Shape, min_size: Int, values: [Value], at: Int) {
  require items_fit(item, values), min_size <= values.size, 0 <= at < values.size

  spec radix = item.count.value()
  spec number = items_number(item, min_size, values) - lists_count(radix, min_size, at)

  claim number >= 0 and number / big.power(radix, at) % radix == item.number_of(values[at])

  rest = items_number(item, min_size - 1, values[1..]) - lists_count(radix, min_size - 1, at - 1)
  number_is_in_range(item, values[0])
  items_number_is_in_range(item, min_size - 1, values.size - 1, values[1..])
  if at > 0 { item_is_a_digit(item, min_size - 1, values[1..], at - 1) }
  big.division_is_unique(number, radix, rest, item.number_of(values[0]))
  if at > 0 {
    big.division_by_product(number, radix, big.power(radix, at - 1))
  }
}
