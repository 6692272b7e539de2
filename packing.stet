// Gives each value its number.
part of radix

// Returns the value's number, which is below the count.
pub fn Shape.pack(self, value: Value) -> Number fails Mismatch {
  claim terminates
  claim never panics except ["deep recursion"]
  claim succeeds == @fits(value)
  claim if succeeds { result.value() == @number_of(value) }

  match (@kind, value) {
    (:range(low, high), :int(n)) => {
      if n < low or n > high { fail Mismatch { problem: :out_of_range(n, low, high) } }
      Number(u64(i128(n) - low))
    }
    (:ranges(several), :int(n)) => several.pack(n)
    (:flag, :flag(is_set)) => Number(if is_set { 1 } else { 0 })
    (:optional(_), :absent) => Number(0)
    (:optional(inner), :present(held)) => inner.pack(held).plus(Number(1))
    (:record(fields), :record(values)) => pack_fields(fields, values)
    (:choice(choice), :label(name)) => choice.pack_label(name)
    (:choice(choice), :case(name, held)) => choice.pack_case(name, held)
    (:list(item, min_size, max_size), :list(values)) => {
      check_size(values.size, min_size, max_size)
      pack_items(item, min_size, values)
    }
    (:selection(selection), :list(values)) => selection.pack(values)
    else => fail Mismatch { problem: :wrong_kind(@kind.noun()) }
  }
}

fn pack_fields(fields: [Field], values: [Value]) -> Number fails Mismatch {
  claim succeeds == fields_fit(fields, values)
  claim if succeeds { result.value() == fields_number(fields, values) }

  check_size(values.size, fields.size, fields.size)
  var digits = Digits(Number(0))
  for at, field in reverse fields {
    invariant digits.value() == fields_number(fields[at..], values[at..])

    digits.push(field.shape.count, field.shape.pack(values[at]) catch e {
      fail e.inside(field.name)
    })
  }

  digits.number()
}

fn pack_items(item: Shape, min_size: Size, values: [Value]) -> Number fails Mismatch {
  claim succeeds == items_fit(item, values)
  claim if succeeds { result.value() == items_number(item, min_size, values) }

  var digits = Digits(Number(0))
  for at, value in reverse values {
    invariant digits.value() == items_number(item, min_size - at, values[at..])

    digit = item.pack(value) catch e { fail e.inside("[{at}]") }
    digits.push(item.count, if at < min_size { digit } else { digit.plus(Number(1)) })
  }

  digits.number()
}

fn check_size(size: Size, min_size: Size, max_size: Size) fails Mismatch {
  if size < min_size or size > max_size {
    fail Mismatch { problem: :wrong_size(size, min_size, max_size) }
  }
}

// The number of a value that fits. Users store these numbers, so this order can't change.
pub spec fn Shape.number_of(self, value: Value) -> Int {
  match (@kind, value) {
    (:range(low, _), :int(n)) => n - low
    (:ranges(several), :int(n)) => ranges_number(several.bounds, n)
    (:flag, :flag(true)) => 1
    (:optional(inner), :present(held)) => 1 + inner.number_of(held)
    (:record(fields), :record(values)) => fields_number(fields, values)
    (:choice(choice), _) => choice.number_of(value)
    (:list(item, min_size, _), :list(values)) => items_number(item, min_size, values)
    (:selection(selection), :list(values)) => selection.number_of(values)
    else => 0
  }
}

// The first field is the lowest digit.
spec fn fields_number(fields: [Field], values: [Value]) -> Int {
  if fields.size == 0 or values.size == 0 { return 0 }
  first = fields[0].shape
  first.number_of(values[0]) + first.count.value() * fields_number(fields[1..], values[1..])
}

// The first item is the lowest digit. Wherever the list could have ended, 0 says that it did, so
// the digits there run from 1. That needs no separate length, and puts shorter lists first.
spec fn items_number(item: Shape, min_size: Int, values: [Value]) -> Int {
  if values.size == 0 { return 0 }
  rest = items_number(item, min_size - 1, values[1..])
  empty_lists(min_size) + item.number_of(values[0]) + item.count.value() * rest
}
