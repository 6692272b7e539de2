// A number that's built up or taken apart one digit at a time, where each digit has its own radix.
//
// Multiplying or dividing a wide number is slow, so the lowest digits are kept in a word, and the
// wide part is touched only when that word fills up or runs out.
import ./number { Number }

internal type Radix = u64 where it > 0

internal type Digits { high: Number, scale: Radix, low: u64 }

internal spec fn Digits.value(self) -> Int {
  claim result >= 0

  @high.value() * @scale + @low
}

internal inline fn Digits.new(number: Number) -> Digits {
  claim result.value() == number.value()

  if number.to_u64() is some(low) { return Digits { high: Number(0), scale: 1, low } }
  Digits { high: number, scale: 1, low: 0 }
}

internal inline fn Digits.number(self) -> Number {
  claim result.value() == @value()

  if @high.is_zero() { Number(@low) } else { @high.times(Number(@scale)).plus(Number(@low)) }
}

internal inline fn Digits.is_zero(self) -> Bool {
  claim result == (@value() == 0)

  @low == 0 and @high.is_zero()
}

// Adds a new lowest digit. It needn't be below the radix, since a list's digits run from 1.
internal inline fn Digits.push(edit self, radix: Number, digit: Number) {
  proved require radix.value() > 0
  claim @value() == digit.value() + radix.value() * (old self).value()

  if radix.to_u64() is some(word_radix) and digit.to_u64() is some(word_digit) {
    if @scale.checked_mul(word_radix) is some(scale)
        and @low.checked_mul(word_radix) is some(shifted)
        and shifted.checked_add(word_digit) is some(low) {
      (@scale, @low) = (scale, low)
    } else {
      self = Digits { high: @number(), scale: word_radix, low: word_digit }
    }
  } else {
    self = Digits(@number().times(radix).plus(digit))
  }
}

// Removes the lowest digit and returns it. `batch` gives the product of this radix and as many of
// the next ones as fit in a word. It only affects the speed, and never the answer.
internal inline fn Digits.pop(edit self, radix: Number, batch: fn(Radix) -> Radix) -> Number {
  proved require radix.value() > 0
  claim result.value() == (old self).value() % radix.value()
  claim @value() == (old self).value() / radix.value()

  if radix.to_u64() is some(word_radix) {
    if @high.is_zero() { return @pop_from_word(word_radix) }
    if @scale % word_radix != 0 { @refill(batch(word_radix)) }
    if @scale % word_radix == 0 {
      @scale /= word_radix
      return @pop_from_word(word_radix)
    }
  }

  (quotient, remainder) = @number().div_rem(radix)
  self = Digits(quotient)
  remainder
}

inline fn Digits.pop_from_word(edit self, radix: Radix) -> Number {
  digit = @low % radix
  @low /= radix
  Number(digit)
}

// Moves the lowest digits into the word, as one digit of radix `scale`.
fn Digits.refill(edit self, scale: Radix) {
  claim @value() == (old self).value()

  (high, low) = if @scale == 1 and @low == 0 {
    @high.div_rem(Number(scale))
  } else {
    @number().div_rem(Number(scale))
  }

  self = Digits { high, scale, low: low.to_u64() else panic("a remainder is below its divisor") }
}

internal inline fn Digits.subtract_one(edit self) {
  proved require @value() > 0
  claim @value() == (old self).value() - 1

  if @low > 0 {
    @low -= 1
  } else {
    @high = @high.minus(Number(1))
    @low = @scale - 1
  }
}
