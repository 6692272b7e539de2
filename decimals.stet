// Finds a long number's first three decimal digits, without working out the rest.
//
// Its logarithm usually settles them. But it can't for a number such as 10^n or 10^n - 1, which is
// very close to where they change, so that's divided by a power of ten.
import big
import ./number { Number }

// Returns the first three digits and how many follow them, or none if a float can't be sure of
// them.
internal fn first_digits_by_logarithm(number: Number) -> (Int, Int)? {
  // The logarithm is within about one part in 10^15, so this leaves ample room for its error.
  log10 = number.log2() / 10.0.log2()
  (low, high) = (digits_at(log10 * (1.0 - 1e-13)), digits_at(log10 * (1.0 + 1e-13)))
  if low == high { low } else { none }
}

fn digits_at(log10: F64) -> (Int, Int)? {
  dropped = log10.floor() - 2.0
  (try 10.0.pow(log10 - dropped).floor().to_int(100, 999), try dropped.to_int(0, Size.max_items()))
}

// A division is quick if its quotient is short, and it's the power that's slow to work out. So one
// is kept, and raised as the numbers get longer.
internal type PowerOfTen { exponent: Size, number: Number }
  claim @number.value() == big.power(10, @exponent)

internal fn PowerOfTen.new() -> PowerOfTen { PowerOfTen { exponent: 0, number: Number(1) } }

// Returns the first three digits, and how many follow them. It's quickest if each call's number is
// at least as long as the last one's, but any order gives the same answers.
internal fn PowerOfTen.first_digits(edit self, number: Number) -> (Int, Int) {
  proved require number.value() >= 256
  claim 100 <= result.0 <= 999 and result.0 == number.value() / big.power(10, result.1)

  if number.bit_length() - @number.bit_length() < 8 { self = PowerOfTen() }

  // A thousand takes just under 10 bits, so the quotient always keeps 8, which make three digits.
  while number.bit_length() - @number.bit_length() >= 18 {
    @raise((number.bit_length() - @number.bit_length() - 8) / 10 * 3)
  }

  var digits = number.div_rem(@number).0.to_u64() else panic("the quotient has at most 18 bits")
  var dropped = @exponent
  while digits > 999 {
    digits /= 10
    dropped += 1
  }

  (Int(digits), dropped)
}

fn PowerOfTen.raise(edit self, zeros: Size) {
  self = PowerOfTen { exponent: @exponent + zeros, number: @number.times(Number(10).pow(zeros)) }
}
