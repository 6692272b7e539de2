// Whole numbers of any size. Most shapes fit in 64 bits, so a number that small is kept in a word,
// and its arithmetic doesn't allocate.
import big { Nat }

type Form = word(u64) | wide(Nat)

// A whole number, 0 or more, of any size.
pub type Number { form: Form }
  // Each number has just one form, which is what lets `==` compare values.
  claim if @form is :wide(wide) { wide.value() > u64.max_value() }

pub Number is Equal

pub Number is Shown {
  fn text(self) -> Text { @to_nat().decimal() }
}

// The number's value, for use in claims.
pub spec fn Number.value(self) -> Int {
  claim result >= 0

  match @form {
    :word(word) => Int(word)
    :wide(wide) => wide.value()
  }
}

internal spec fn values_of(numbers: [Number]) -> [Int] { numbers.map(number => number.value()) }

pub fn Number.new(word: u64) -> Number {
  claim result.value() == word

  Number { form: :word(word) }
}

pub fn Number.from_nat(take nat: Nat) -> Number {
  claim result.value() == (old nat).value()

  if nat.to_u64() is some(word) { Number(word) } else { Number { form: :wide(nat) } }
}

// Returns none if the number needs more than 64 bits.
pub fn Number.to_u64(self) -> u64? {
  claim (result is not none) == (@value() <= u64.max_value())
  claim if result is some(word) { word == @value() }

  if @form is :word(word) { word } else { none }
}

pub fn Number.to_nat(self) -> Nat {
  claim result.value() == @value()

  match @form {
    :word(word) => Nat.from_u64(word)
    :wide(wide) => wide
  }
}

pub fn Number.is_zero(self) -> Bool {
  claim result == (@value() == 0)

  @form is :word(0)
}

pub fn Number.is_below(self, other: Number) -> Bool {
  claim result == (@value() < other.value())

  match (@form, other.form) {
    (:word(a), :word(b)) => a < b
    (:word(_), :wide(_)) => true
    (:wide(_), :word(_)) => false
    (:wide(a), :wide(b)) => a.compare(b) < 0
  }
}

internal inline fn Number.plus(self, other: Number) -> Number {
  claim result.value() == @value() + other.value()

  if @form is :word(a) and other.form is :word(b) and a.checked_add(b) is some(sum) {
    return Number(sum)
  }

  Number.from_nat(@to_nat().add(other.to_nat()))
}

internal inline fn Number.minus(self, other: Number) -> Number {
  proved require other.value() <= @value()
  claim result.value() == @value() - other.value()

  if @form is :word(a) and other.form is :word(b) { return Number(a - b) }
  Number.from_nat(@to_nat().checked_sub(other.to_nat()) else panic("a difference is negative"))
}

internal inline fn Number.times(self, other: Number) -> Number {
  claim result.value() == @value() * other.value()

  if @form is :word(a) and other.form is :word(b) and a.checked_mul(b) is some(product) {
    return Number(product)
  }

  Number.from_nat(@to_nat().mul(other.to_nat()))
}

// Returns the quotient and the remainder.
internal inline fn Number.div_rem(self, divisor: Number) -> (Number, Number) {
  proved require divisor.value() > 0
  claim result.0.value() == @value() / divisor.value()
  claim result.1.value() == @value() % divisor.value()

  if @form is :word(a) and divisor.form is :word(b) { return (Number(a / b), Number(a % b)) }
  division = @to_nat().div_rem(divisor.to_nat()) else panic("a divisor is 0")
  (Number.from_nat(take division.quotient), Number.from_nat(take division.remainder))
}

internal fn Number.pow(self, exponent: Size) -> Number {
  claim result.value() == big.power(@value(), exponent)

  proof powers_agree(@value(), exponent)
  if @form is :word(base) and base.checked_pow(exponent) is some(power) { return Number(power) }
  Number.from_nat(@to_nat().pow(exponent))
}

// How many bits the number takes, which is 0 for zero.
internal fn Number.bit_length(self) -> Size {
  claim @value() < big.power(2, result) and (result == 0 or big.power(2, result - 1) <= @value())

  match @form {
    :word(word) => {
      proof big.power_of_two_is_shift(word.bit_width())
      word.bit_width()
    }
    :wide(wide) => wide.bit_length()
  }
}

// The fewest bits that can tell this many things apart.
internal fn Number.bits_to_count(self) -> Size {
  proved require @value() > 0
  claim @value() <= big.power(2, result)
  claim result == 0 or big.power(2, result - 1) < @value()

  @minus(Number(1)).to_nat().bit_length()
}

// A float can't hold a wide number, so this takes the logarithm of its top 64 bits.
internal fn Number.log2(self) -> F64 {
  nat = @to_nat()
  dropped = max(nat.bit_length() - 64, 0)
  proof big.exponents_add(2, dropped, 64)
  top = nat.shr(dropped).to_u64() else panic("64 bits fit in a word")
  F64(top).log2() + F64(dropped)
}

// Returns the root of this degree, to within 1.
internal fn Number.estimate_root(self, degree: Size) -> Number {
  proved require degree > 0

  if @is_zero() { return Number(0) }

  // A float gives the root's top 40 bits.
  nat = @to_nat()
  dropped = max(nat.bit_length() / degree - 40, 0)
  top = (Number.from_nat(nat.shr(dropped * degree)).log2() / F64(degree)).exp2()
  top_word = u64(top.to_int_clamped(0))
  if dropped == 0 { return Number(top_word) }

  // Newton's method finds the rest. It has to start above the root, and then comes down to it.
  var root = Number.from_nat(Nat.from_u64(top_word + 2).shl(dropped))
  while not root.is_zero() {
    decreases root.value()

    (cofactor, _) = @div_rem(root.pow(degree - 1))
    (next, _) = root.times(Number(u64(degree - 1))).plus(cofactor).div_rem(Number(u64(degree)))
    if not next.is_below(root) { break }
    root = next
  }

  root
}

pub proof fn Number.equals_by_value(self, other: Number) {
  claim (self == other) == (@value() == other.value())

  if @form is :wide(a) and other.form is :wide(b) { a.equals_by_value(b) }
}

proof fn powers_agree(base: Int, exponent: Int) {
  claim big.power(base, exponent) == base.power(exponent)
}
