// Finds the value that has a given number.
part of radix

// A number isn't below its shape's count, so no value has it.
pub data TooLarge {}

pub TooLarge is Shown {
  fn text(self) -> Text { "the number is too large for its shape" }
}

// Returns the value that has this number. Every number below the count has one.
pub fn Shape.unpack(self, number: Number) -> Value fails TooLarge {
  claim terminates
  claim never panics except ["deep recursion"]
  claim succeeds == (number.value() < @count.value())
  claim if succeeds { @fits(result) and @number_of(result) == number.value() }

  @check_number(number)
  @value_at(number)
}

fn Shape.check_number(self, number: Number) fails TooLarge {
  if not number.is_below(@count) { fail TooLarge {} }
}

fn Shape.value_at(self, number: Number) -> Value {
  proved require number.value() < @count.value()
  claim @fits(result) and @number_of(result) == number.value()

  match @kind {
    :range(low, _) => {
      offset = number.to_u64() else panic("a range's numbers fit in a word")
      :int(Int(i128(low) + offset))
    }
    :ranges(several) => :int(several.unpack(number))
    :flag => :flag(not number.is_zero())
    :optional(inner) => {
      if number.is_zero() { :absent } else { :present(inner.value_at(number.minus(Number(1)))) }
    }
    :record(fields) => :record(unpack_fields(fields, number))
    :choice(choice) => choice.unpack(number)
    :list(item, min_size, max_size) => :list(unpack_items(item, min_size, max_size, number))
    :selection(selection) => :list(selection.unpack(number))
  }
}

fn unpack_fields(fields: [Field], number: Number) -> List<Value> {
  proved require number.value() < fields_count(fields)
  claim fields_fit(fields, result)
  claim fields_number(fields, result) == number.value()

  var values = List<Value>(), digits = Digits(number)
  values.reserve(fields.size)
  for at, field in fields {
    invariant values.size == at and every i in 0..at { fields[i].shape.fits(values[i]) }
    invariant digits.value() < fields_count(fields[at..])
    invariant number.value()
      == fields_number(fields, values) + fields_count(fields[..at]) * digits.value()

    digit = digits.pop(field.shape.count, radix => fields_batch(radix, fields[at + 1..]))
    value = field.shape.value_at(digit)
    proof one_more_field(fields, values, value)
    values.push(value)
  }

  values
}

fn unpack_items(item: Shape, min_size: Size, max_size: Size, number: Number) -> List<Value> {
  proved require number.value() < lists_count(item.count.value(), min_size, max_size)
  claim min_size <= result.size <= max_size and items_fit(item, result)
  claim items_number(item, min_size, result) == number.value()

  var values = List<Value>(), digits = Digits(number)
  values.reserve(min_size)
  while values.size < min_size or not digits.is_zero() {
    // The loop never tests `max_size`, since the digits run out before the list can pass it.
    invariant values.size <= max_size and every i in 0..values.size { item.fits(values[i]) }
    invariant digits.value()
      < lists_count(item.count.value(), min_size - values.size, max_size - values.size)
    invariant number.value()
      == items_number(item, min_size, values)
        + big.power(item.count.value(), values.size) * digits.value()
    decreases max_size - values.size

    if values.size >= min_size { digits.subtract_one() }
    value = item.value_at(digits.pop(item.count, items_batch))
    proof one_more_item(item, min_size, values, value)
    values.push(value)
  }

  values
}

// Multiplies a field's radix by those of the fields after it, for as long as that fits in a word.
fn fields_batch(radix: Radix, later: [Field]) -> Radix {
  var batch = radix
  for field in later {
    next = field.shape.count.to_u64() else break
    batch = batch.checked_mul(next) else break
  }

  batch
}

// The highest power of a list's radix that fits in a word.
fn items_batch(radix: Radix) -> Radix {
  var batch = radix
  for _ in 1..64 { batch = batch.checked_mul(radix) else break }
  batch
}
