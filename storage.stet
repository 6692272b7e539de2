// Writes a packed number as words or bytes, lowest first. All of a shape's numbers take the same
// room, so they can be stored side by side.
part of radix

// There were more or fewer words, or bytes, than the shape takes.
pub data WrongLength { found: Size, expected: Size }

pub WrongLength is Shown {
  fn text(self) -> Text { "expected a length of {@expected}, but found {@found}" }
}

// The fewest 64-bit words that hold the packed size.
pub fn Shape.word_count(self) -> Size {
  claim 64 * (result - 1) < @bits() <= 64 * result

  @bits().ceil_div(64)
}

// The fewest bytes that hold the packed size.
pub fn Shape.byte_count(self) -> Size {
  claim 8 * (result - 1) < @bits() <= 8 * result

  @bits().ceil_div(8)
}

pub fn Shape.to_words(self, number: Number) -> List<u64> fails TooLarge {
  claim terminates
  claim never panics
  claim succeeds == (number.value() < @count.value())
  claim if succeeds {
    result.size == @word_count() and big.limbs_value(result) == number.value()
  }

  @check_number(number)
  size = @word_count()
  proof bits_fit_in_bytes(number.value(), @bits(), 8 * size)
  number.to_nat().low_limbs(size)
}

pub fn Shape.from_words(self, words: [u64]) -> Number fails WrongLength | TooLarge {
  claim terminates
  claim never panics
  claim succeeds == (words.size == @word_count() and big.limbs_value(words) < @count.value())
  claim (fails WrongLength) == (words.size != @word_count())
  claim if succeeds { result.value() == big.limbs_value(words) }

  check_length(words.size, @word_count())
  number = Number.from_nat(Nat.from_limbs(words))
  @check_number(number)
  number
}

pub fn Shape.to_bytes(self, number: Number) -> List<u8> fails TooLarge {
  claim terminates
  claim never panics
  claim succeeds == (number.value() < @count.value())
  claim if succeeds {
    result.size == @byte_count() and bytes_value(result) == number.value()
  }

  @check_number(number)
  size = @byte_count()

  // `Nat.padded_bytes` would do the padding, but it panics on a size that no memory could hold.
  var bytes = number.to_nat().bytes()
  spec shortest = bytes
  proof shortest_bytes_fit(shortest, @bits(), size)
  bytes.reverse()
  bytes.grow_to(size, 0)
  proof leading_zeros_add_nothing(bytes.reversed(), size - shortest.size)
  bytes
}

pub fn Shape.from_bytes(self, bytes: [u8]) -> Number fails WrongLength | TooLarge {
  claim terminates
  claim never panics
  claim succeeds == (bytes.size == @byte_count() and bytes_value(bytes) < @count.value())
  claim (fails WrongLength) == (bytes.size != @byte_count())
  claim if succeeds { result.value() == bytes_value(bytes) }

  check_length(bytes.size, @byte_count())
  number = Number.from_nat(Nat.from_bytes(bytes.reversed()))
  @check_number(number)
  number
}

fn check_length(found: Size, expected: Size) fails WrongLength {
  if found != expected { fail WrongLength { found, expected } }
}

// The number that these bytes hold, lowest first.
pub spec fn bytes_value(bytes: [u8]) -> Int { big_endian(bytes.reversed()) }
