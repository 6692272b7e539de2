// Shows that adding a multiple of a place's weight changes that part, and no other.
//
// Each level has two lemmas. One says that the new number is still below the count, so that some
// value has it. The other says how that value differs from the old one.
part of radix

proof fn digit_is_within_whole(place: Place, whole: Int) {
  require whole >= 0

  claim if place.digit_of(whole) is some(digit) {
    0 <= digit and digit * place.weight.value() <= whole
  }

  if place.route is :inside(outer, step)
      and outer.digit_of(whole) is some(number)
      and place.digit_of(whole) is some(digit) {
    digit_is_within_whole(outer, whole)
    mul_monotonic(digit * step.stride.value(), number, outer.weight.value())
  }
}

// Whether `shape` has a value whose number is this one's plus `change`.
spec fn can_move(shape: Shape, value: Value, change: Int) -> Bool {
  shape.fits(value) and 0 <= shape.number_of(value) + change < shape.count.value()
}

// The new part's number minus the old one's, as `replace` works it out.
pub spec fn Place.change(self, whole: Value, part: Value) -> Int {
  if @part_of(whole) is some(before) {
    @shape.number_of(part) - @shape.number_of(before)
  } else {
    0
  }
}

pub proof fn whole_stays_in_range(place: Place, whole: Value, change: Int) {
  require place.whole_shape().fits(whole)
  require place.part_of(whole) is some(part) and can_move(place.shape, part, change)

  claim can_move(place.whole_shape(), whole, change * place.weight.value())

  if place.route is :inside(outer, step) and outer.part_of(whole) is some(value) {
    digit_is_the_part(outer, whole)
    step_stays_in_range(outer.shape, step, place.shape, value, change)
    whole_stays_in_range(outer, whole, change * step.stride.value())
  }
}

pub proof fn only_the_part_changes(place: Place, a: Value, b: Value, change: Int) {
  require place.whole_shape().fits(a), place.whole_shape().fits(b)
  require place.part_of(a) is some(part) and can_move(place.shape, part, change)
  require place.whole_shape().number_of(b)
    == place.whole_shape().number_of(a) + change * place.weight.value()

  claim place.is_only_difference(a, b)
  claim place.part_of(a) is some(x)
    and place.part_of(b) is some(y)
    and place.shape.number_of(y) == place.shape.number_of(x) + change

  if place.route is :inside(outer, step) and outer.part_of(a) is some(x) {
    digit_is_the_part(outer, a)
    digit_is_the_part(outer, b)
    step_stays_in_range(outer.shape, step, place.shape, x, change)
    only_the_part_changes(outer, a, b, change * step.stride.value())
    if outer.part_of(b) is some(y) {
      step_changes_one_part(outer.shape, step, place.shape, x, y, change)
    }
  }
}

proof fn step_stays_in_range(outer: Shape, step: Step, inner: Shape, value: Value, change: Int) {
  require is_step(outer, step, inner), outer.fits(value)
  require part_at(value, step.turn) is some(part) and can_move(inner, part, change)

  claim can_move(outer, value, change * step.stride.value())

  match (outer.kind, step.turn, value) {
    (:record(fields), :field(at), :record(values)) =>
      field_stays_in_range(fields, values, at, change)
    (:list(_, min_size, max_size), :item(at), :list(values)) =>
      item_stays_in_range(inner, min_size, max_size, values, at, change)
    else => {}
  }
}

proof fn step_changes_one_part(
  outer: Shape,
  step: Step,
  inner: Shape,
  a: Value,
  b: Value,
  change: Int,
) {
  require is_step(outer, step, inner), outer.fits(a), outer.fits(b)
  require part_at(a, step.turn) is some(part) and can_move(inner, part, change)
  require outer.number_of(b) == outer.number_of(a) + change * step.stride.value()

  claim differ_only_at(a, b, step.turn)
  claim part_at(a, step.turn) is some(x)
    and part_at(b, step.turn) is some(y)
    and inner.number_of(y) == inner.number_of(x) + change

  match (outer.kind, step.turn, a, b) {
    (:record(fields), :field(at), :record(xs), :record(ys)) =>
      one_field_changes(fields, xs, ys, at, change)
    (:choice(_), :case(_), _, _) => step_finds_the_part(outer, step, inner, b)
    (:list(_, min_size, _), :item(at), :list(xs), :list(ys)) =>
      one_item_changes(inner, min_size, xs, ys, at, change)
    else => {}
  }
}

proof fn field_stays_in_range(fields: [Field], values: [Value], at: Int, change: Int) {
  require fields_fit(fields, values),
    0 <= at < fields.size,
    can_move(fields[at].shape, values[at], change)

  claim 0
    <= fields_number(fields, values) + change * fields_count(fields[..at])
    < fields_count(fields)

  number_is_in_range(fields[0].shape, values[0])
  fields_number_is_in_range(fields[1..], values[1..])
  if at > 0 {
    field_stays_in_range(fields[1..], values[1..], at - 1, change)
  }
}

proof fn one_field_changes(fields: [Field], xs: [Value], ys: [Value], at: Int, change: Int) {
  require fields_fit(fields, xs), fields_fit(fields, ys), 0 <= at < fields.size
  require can_move(fields[at].shape, xs[at], change)
  require fields_number(fields, ys)
    == fields_number(fields, xs) + change * fields_count(fields[..at])

  claim others_agree(xs, ys, at)
  claim fields[at].shape.number_of(ys[at]) == fields[at].shape.number_of(xs[at]) + change

  first = fields[0].shape
  (x, x_rest) = (first.number_of(xs[0]), fields_number(fields[1..], xs[1..]))
  (y, y_rest) = (first.number_of(ys[0]), fields_number(fields[1..], ys[1..]))
  number_is_in_range(first, xs[0])  // x and y are digits.
  number_is_in_range(first, ys[0])
  if at == 0 {
    // The change is all in the lowest digit, so the rest of the number is the same.
    digits_are_unique(first.count.value(), x + change, x_rest, y, y_rest)
    fields_number_is_unique(fields[1..], xs[1..], ys[1..])
  } else {
    digits_are_unique(
      first.count.value(),
      x,
      x_rest + change * fields_count(fields[1..at]),
      y,
      y_rest,
    )
    number_is_unique(first, xs[0], ys[0])
    one_field_changes(fields[1..], xs[1..], ys[1..], at - 1, change)
  }
}

proof fn item_stays_in_range(
  item: Shape,
  min_size: Int,
  max_size: Int,
  values: [Value],
  at: Int,
  change: Int,
) {
  require items_fit(item, values), min_size <= values.size <= max_size
  require 0 <= at < values.size, can_move(item, values[at], change)

  spec radix = item.count.value()
  spec moved = items_number(item, min_size, values) + change * big.power(radix, at)

  claim empty_lists(min_size) <= moved < lists_count(radix, min_size, max_size)

  number_is_in_range(item, values[0])
  items_number_is_in_range(item, min_size - 1, max_size - 1, values[1..])
  if at > 0 {
    item_stays_in_range(item, min_size - 1, max_size - 1, values[1..], at - 1, change)
  }
}

proof fn one_item_changes(
  item: Shape,
  min_size: Int,
  xs: [Value],
  ys: [Value],
  at: Int,
  change: Int,
) {
  require items_fit(item, xs), items_fit(item, ys), min_size <= xs.size, min_size <= ys.size
  require 0 <= at < xs.size, can_move(item, xs[at], change)
  require items_number(item, min_size, ys)
    == items_number(item, min_size, xs) + change * big.power(item.count.value(), at)

  claim others_agree(xs, ys, at) and item.number_of(ys[at]) == item.number_of(xs[at]) + change

  item_stays_in_range(item, min_size, xs.size, xs, at, change)
  radix = item.count.value()
  (x, x_rest) = (item.number_of(xs[0]), items_number(item, min_size - 1, xs[1..]))
  (y, y_rest) = (item.number_of(ys[0]), items_number(item, min_size - 1, ys[1..]))
  number_is_in_range(item, xs[0])
  number_is_in_range(item, ys[0])  // x and y are digits.
  if at == 0 {
    // The change is all in the lowest digit, so the rest of the number is the same.
    digits_are_unique(radix, x + change, x_rest, y, y_rest)
    items_number_is_unique(item, min_size - 1, xs[1..], ys[1..])
  } else {
    digits_are_unique(radix, x, x_rest + change * big.power(radix, at - 1), y, y_rest)
    number_is_unique(item, xs[0], ys[0])
    one_item_changes(item, min_size - 1, xs[1..], ys[1..], at - 1, change)
  }
}
