// Laws about several calls, each stated as a function that makes them. This file has no
// "pub module" line, so the package's users can't import it.
import ./radix { Field, Number, Place, Shape, Value }

// Every valid value gets a number below the count, and unpacking that gives the value back.
pub fn unpacking_undoes_packing(shape: Shape, value: Value) -> Bool {
  claim if shape.fits(value) { succeeds and result }

  number = shape.pack(value)
  proof radix.number_is_in_range(shape, value)
  unpacked = shape.unpack(number)
  proof radix.number_is_unique(shape, unpacked, value)
  number.is_below(shape.count) and unpacked == value
}

// Every number below the count unpacks to a valid value, and packing that gives the number back.
pub fn packing_undoes_unpacking(shape: Shape, number: Number) -> Bool {
  claim if number.value() < shape.count.value() { succeeds and result }

  packed = shape.pack(shape.unpack(number))
  proof packed.equals_by_value(number)
  packed == number
}

// Every number below the count can be written as words or bytes, and is read back unchanged.
pub fn stored_numbers_read_back(shape: Shape, number: Number) -> Bool {
  claim if number.value() < shape.count.value() { succeeds and result }

  from_words = shape.from_words(shape.to_words(number))
  from_bytes = shape.from_bytes(shape.to_bytes(number))
  proof from_words.equals_by_value(number)
  proof from_bytes.equals_by_value(number)
  from_words == number and from_bytes == number
}

// Reading one part of a packed value gives that part of the value, or none if it lacks the part.
pub fn get_reads_the_part(shape: Shape, place: Place, value: Value) -> ProofOnly<Bool> {
  claim if identical(place.whole_shape(), shape) and shape.fits(value) { succeeds and result }

  found = place.get(shape.pack(value))
  proof if identical(place.whole_shape(), shape) {
    radix.digit_is_the_part(place, value)
    if found is some(a) and place.part_of(value) is some(b) {
      radix.number_is_unique(place.shape, a, b)
    }
  }

  proof_only(found == place.part_of(value))
}

// Any part that a value has can be replaced by any that fits there. The result unpacks to a value
// that has the new part, and is the same as the old one everywhere else.
pub fn replace_changes_only_the_part(
  shape: Shape,
  place: Place,
  value: Value,
  part: Value,
) -> ProofOnly<Bool> {
  spec is_valid = identical(place.whole_shape(), shape)
    and shape.fits(value)
    and place.part_of(value) is not none
    and place.shape.fits(part)

  claim if is_valid { succeeds and result }

  number = shape.pack(value)
  proof if is_valid {
    radix.number_is_in_range(shape, value)
    radix.digit_is_the_part(place, value)
    radix.whole_stays_in_range(place, value, place.change(value, part))
  }

  changed = shape.unpack(place.replace(number, part))
  proof if is_valid {
    radix.only_the_part_changes(place, value, changed, place.change(value, part))
    radix.digit_is_the_part(place, changed)
    if place.part_of(changed) is some(found) { radix.number_is_unique(place.shape, found, part) }
  }

  proof_only(place.part_of(changed) == part and place.is_only_difference(value, changed))
}

// In any record, a field's name finds that field, and never another one.
pub fn a_name_reads_its_field(fields: [Field], values: [Value], at: Size) -> Bool {
  require at < values.size, values.size == fields.size
  claim if is_valid_record(fields, values) { succeeds and result }

  shape = radix.record(copy fields)
  value = Value.record(copy values)
  place = shape.field(fields[at].name)
  found = place.get(shape.pack(value))
  proof radix.digit_is_the_part(place, value)
  proof if found is some(part) { radix.number_is_unique(place.shape, part, values[at]) }
  found == values[at]
}

// Replacing a field by its name changes that field, and no other.
pub fn a_name_replaces_its_field(fields: [Field], values: [Value], at: Size, part: Value) -> Bool {
  require at < values.size, values.size == fields.size
  claim if is_valid_record(fields, values) and fields[at].shape.fits(part) { succeeds and result }

  shape = radix.record(copy fields)
  value = Value.record(copy values)
  place = shape.field(fields[at].name)
  number = shape.pack(value)
  proof radix.number_is_in_range(shape, value)
  proof radix.digit_is_the_part(place, value)
  replaced = place.replace(number, part)
  proof radix.whole_stays_in_range(place, value, place.change(value, part))
  changed = shape.unpack(replaced)
  proof radix.only_the_part_changes(place, value, changed, place.change(value, part))
  proof if place.part_of(changed) is some(found) {
    radix.number_is_unique(place.shape, found, part)
  }

  var expected = copy values
  expected[at] = part
  changed == :record(expected)
}

// An integer that's in none of the given ranges is never packed, and no number unpacks to it.
pub fn gaps_stay_empty(bounds: [(Int, Int)], n: Int, number: Number) -> Bool fails radix.BadShape {
  claim if succeeds and every pair in bounds { n < pair.0 or n > pair.1 } { result }

  shape = radix.ranges(bounds)
  is_unpacked = (shape.unpack(number) == :int(n)) catch _ { false }
  _ = shape.pack(:int(n)) catch _ { return not is_unpacked }
  false
}

spec fn is_valid_record(fields: [Field], values: [Value]) -> Bool {
  values.size == fields.size and every at, field in fields {
    field.shape.fits(values[at]) and every earlier in 0..at { fields[earlier].name != field.name }
  }
}
