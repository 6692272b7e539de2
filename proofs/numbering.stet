// Lemmas about the numbers that values get.
part of radix

// What a record's next field adds to its number.
proof fn one_more_field(fields: [Field], values: [Value], value: Value) {
  require values.size < fields.size

  spec next = fields[values.size].shape
  spec weight = fields_count(fields[..values.size])

  claim fields_number(fields, values + [value])
    == fields_number(fields, values) + weight * next.number_of(value)
  claim fields_count(fields[..values.size + 1]) == weight * next.count.value()

  if values.size > 0 { one_more_field(fields[1..], values[1..], value) }
}

// What a list's next item adds to its number.
proof fn one_more_item(item: Shape, min_size: Int, values: [Value], value: Value) {
  spec digit = empty_lists(min_size - values.size) + item.number_of(value)

  claim items_number(item, min_size, values + [value])
    == items_number(item, min_size, values) + big.power(item.count.value(), values.size) * digit

  if values.size > 0 { one_more_item(item, min_size - 1, values[1..], value) }
}

// A value's number is below the count.
pub proof fn number_is_in_range(shape: Shape, value: Value) {
  require shape.fits(value)

  claim 0 <= shape.number_of(value) < shape.count.value()

  match (shape.kind, value) {
    (:ranges(several), :int(n)) => ranges_number_is_in_range(several.bounds, n)
    (:optional(inner), :present(held)) => number_is_in_range(inner, held)
    (:record(fields), :record(values)) => fields_number_is_in_range(fields, values)
    (:choice(choice), :case(name, held)) => if choice.positions.get(name) is some(at) {
      case_ends_by(choice, at, choice.cases.size)
      if choice.cases[at].payload is some(payload) { number_is_in_range(payload, held) }
    }
    (:list(item, min_size, max_size), :list(values)) =>
      items_number_is_in_range(item, min_size, max_size, values)
    (:selection(selection), :list(values)) => {
      number_is_in_its_run(selection, values)
      run_ends_by(selection, values.size, selection.max_size + 1)  // That's the count.
    }
    else => {}
  }
}

proof fn fields_number_is_in_range(fields: [Field], values: [Value]) {
  require fields_fit(fields, values)

  claim 0 <= fields_number(fields, values) < fields_count(fields)

  if values.size > 0 {
    number_is_in_range(fields[0].shape, values[0])
    fields_number_is_in_range(fields[1..], values[1..])
  }
}

proof fn items_number_is_in_range(item: Shape, min_size: Int, max_size: Int, values: [Value]) {
  require min_size <= values.size <= max_size, items_fit(item, values)

  claim 0
    <= items_number(item, min_size, values)
    < lists_count(item.count.value(), min_size, max_size)

  if values.size > 0 {
    number_is_in_range(item, values[0])
    items_number_is_in_range(item, min_size - 1, max_size - 1, values[1..])
  }
}

// A case's run of numbers ends before a later case's begins.
proof fn case_ends_by(choice: Choice, at: Int, later: Int) {
  require 0 <= at < later <= choice.cases.size

  claim choice.starts[at].value() + case_count(choice.cases[at])
    <= cases_count(choice.cases[..later])
}

// No two values share a number.
pub proof fn number_is_unique(shape: Shape, a: Value, b: Value) {
  require shape.fits(a), shape.fits(b), shape.number_of(a) == shape.number_of(b)

  claim a == b

  match (shape.kind, a, b) {
    (:ranges(several), :int(x), :int(y)) => ranges_number_is_unique(several.bounds, x, y)
    (:optional(inner), :present(x), :present(y)) => number_is_unique(inner, x, y)
    (:optional(inner), :present(x), _) => number_is_in_range(inner, x)
    (:optional(inner), _, :present(y)) => number_is_in_range(inner, y)
    (:record(fields), :record(xs), :record(ys)) => fields_number_is_unique(fields, xs, ys)
    (:choice(choice), _, _) => {
      (i, j) = (case_position(choice, a), case_position(choice, b))
      number_is_in_its_case(shape, choice, a)
      number_is_in_its_case(shape, choice, b)
      if i < j { case_ends_by(choice, i, j) }
      if j < i { case_ends_by(choice, j, i) }
      if a is :case(_, x) and b is :case(_, y) and choice.cases[i].payload is some(payload) {
        number_is_unique(payload, x, y)
      }
    }
    (:list(item, min_size, _), :list(xs), :list(ys)) =>
      items_number_is_unique(item, min_size, xs, ys)
    (:selection(selection), :list(xs), :list(ys)) => selection_number_is_unique(selection, xs, ys)
    else => {}
  }
}

proof fn fields_number_is_unique(fields: [Field], xs: [Value], ys: [Value]) {
  require fields_fit(fields, xs), fields_fit(fields, ys)
  require fields_number(fields, xs) == fields_number(fields, ys)

  claim xs == ys

  if xs.size > 0 {
    first = fields[0].shape
    number_is_in_range(first, xs[0])
    number_is_in_range(first, ys[0])  // Both lowest digits are below the radix, so they're equal.
    number_is_unique(first, xs[0], ys[0])
    fields_number_is_unique(fields[1..], xs[1..], ys[1..])
  }
}

proof fn items_number_is_unique(item: Shape, min_size: Int, xs: [Value], ys: [Value]) {
  require min_size <= xs.size, min_size <= ys.size, items_fit(item, xs), items_fit(item, ys)
  require items_number(item, min_size, xs) == items_number(item, min_size, ys)

  claim xs == ys

  if xs.size > 0 {
    number_is_in_range(item, xs[0])
    items_number_is_in_range(item, min_size - 1, xs.size - 1, xs[1..])
  }

  if ys.size > 0 {
    number_is_in_range(item, ys[0])
    items_number_is_in_range(item, min_size - 1, ys.size - 1, ys[1..])
  }

  if xs.size > 0 and ys.size > 0 {
    number_is_unique(item, xs[0], ys[0])
    items_number_is_unique(item, min_size - 1, xs[1..], ys[1..])
  }
}

proof fn digits_are_unique(radix: Int, a: Int, a_rest: Int, b: Int, b_rest: Int) {
  require 0 <= a < radix, 0 <= b < radix, a + radix * a_rest == b + radix * b_rest

  claim a == b and a_rest == b_rest
}

// Which case a value is, or -1 if it's none of them.
spec fn case_position(choice: Choice, value: Value) -> Int {
  match value {
    :label(name) | :case(name, _) => choice.positions.get(name) else -1
    else => -1
  }
}

proof fn number_is_in_its_case(shape: Shape, choice: Choice, value: Value) {
  require shape.kind is :choice(own) and identical(own, choice), shape.fits(value)

  spec at = case_position(choice, value)

  claim 0 <= at < choice.cases.size
  claim 0 <= shape.number_of(value) - choice.starts[at].value() < case_count(choice.cases[at])

  if value is :case(_, held) and choice.cases[at].payload is some(payload) {
    number_is_in_range(payload, held)
  }
}
