// Laws about several calls, each stated as a function that makes them. This file has no
// "pub module" line, so the package's users can't import it.
import ./radix { Number, Place, Shape, Value }

// Every valid value gets a number below the count, and unpacking that gives the value back.
pub fn unpacking_undoes_packing(shape: Shape, value: Value) -> Bool {
  claim if shape.fits(value) { succeeds and result }

  number = shape.pack(value)
  proof radix.number_is_in_range(shape, value)
  unpacked = shape.unpack(number)
  proof radix.number_is_unique(shape, unpacked, value)
  number.is_below(shape.count) and unpacked == value
}

// Every number below the count unpacks to a valid value, and packing that gives the number back.
pub fn packing_undoes_unpacking(shape: Shape, number: Number) -> Bool {
  claim if number.value() < shape.count.value() { succeeds and result }

  packed = shape.pack(shape.unpack(number))
  proof packed.equals_by_value(number)
  packed == number
}

// Every number below the count can be written as words or bytes, and is read back unchanged.
pub fn stored_numbers_read_back(shape: Shape, number: Number) -> Bool {
  claim if number.value() < shape.count.value() { succeeds and result }

  from_words = shape.from_words(shape.to_words(number))
  from_bytes = shape.from_bytes(shape.to_bytes(number))
  proof from_words.equals_by_value(number)
  proof from_bytes.equals_by_value(number)
  from_words == number and from_bytes == number
}

// Reading one part of a packed value gives that part of the value, or none if it lacks the part.
pub fn get_reads_the_part(shape: Shape, place: Place, value: Value) -> ProofOnly<Bool> {
  claim if identical(place.whole_shape(), shape) and shape.fits(value) { succeeds and result }

  found = place.get(shape.pack(value))
  proof if identical(place.whole_shape(), shape) {
    radix.digit_is_the_part(place, value)
    if found is some(a) and place.part_of(value) is some(b) {
      radix.number_is_unique(place.shape, a, b)
    }
  }

  proof_only(found == place.part_of(value))
}
