// Writes numbers short enough to read. A long one is cut to its first three decimal digits, which
// are found without working out the rest.
//
// Its logarithm usually settles them. But it can't for a number such as 10^n or 10^n - 1, which is
// very close to where they change, so that's divided by a power of ten.
part proofs/scaling

import big
import ./number { Number }

// Returns a text for each number, in the same order.
internal fn shorten_all(numbers: [read Number]) -> List<Text> {
  claim result.size == numbers.size

  // The shortest are taken first, so that `power` only has to rise.
  var texts = List.filled(numbers.size, Text()), power = PowerOfTen()
  order = List.filled_by(numbers.size, at => at).sorted_by(at => numbers[at].bit_length())
  for at in order { texts[at] = shorten(numbers[at], edit power) }

  texts
}

// Writes a number in full if it's below a trillion, and otherwise as in 1.84e19.
fn shorten(number: Number, edit power: PowerOfTen) -> Text {
  if number.to_u64() is some(n) and n < 1_000_000_000_000 { return Int(n).with_commas() }
  (digits, dropped) = first_digits_by_logarithm(number) else power.first_digits(number)
  "{digits / 100}.{(digits % 100).zero_pad(2)}e{dropped + 2}"
}

// Returns the first three digits and how many follow them, or none if a float can't be sure of
// them.
fn first_digits_by_logarithm(number: Number) -> (Int, Size)? {
  // The logarithm is within about one part in 10^15, so this leaves ample room for its error.
  log10 = number.log2() / 10.0.log2()
  (low, high) = (digits_at(log10 * (1.0 - 1e-13)), digits_at(log10 * (1.0 + 1e-13)))
  if low == high { low } else { none }
}

fn digits_at(log10: F64) -> (Int, Size)? {
  dropped = log10.floor() - 2.0
  (try 10.0.pow(log10 - dropped).floor().to_int(100, 999), try dropped.to_int(0, Size.max_items()))
}

// A division is quick if its quotient is short, and it's the power that's slow to work out. So one
// is kept, and raised as the numbers get longer.
type PowerOfTen { exponent: Size, number: Number }
  claim @number.value() == big.power(10, @exponent)

fn PowerOfTen.new() -> PowerOfTen { PowerOfTen { exponent: 0, number: Number(1) } }

// Returns the first three digits, and how many follow them. It's quickest if each call's number is
// at least as long as the last one's, but any order gives the same answers.
fn PowerOfTen.first_digits(edit self, number: Number) -> (Int, Size) {
  proved require number.value() >= 100
  claim 100 <= result.0 <= 999
  claim result.0 == number.value() / big.power(10, result.1)

  @approach(number)
  var digits = number.div_rem(@number).0.to_u64() else panic("the quotient has at most 18 bits")
  var dropped: Size = @exponent
  while digits > 999 {
    invariant digits >= 100 and digits == number.value() / big.power(10, dropped)
    decreases digits

    proof one_more_zero(number.value(), dropped)
    proof zeros_are_fewer_than_bits(dropped + 1, number.value(), number.bit_length())
    digits /= 10
    dropped += 1
  }

  (Int(digits), dropped)
}

// Moves to a power that leaves a quotient of at least three digits, and at most 18 bits.
fn PowerOfTen.approach(edit self, number: Number) {
  proved require number.value() >= 100
  claim 100 * @number.value() <= number.value() < (1 << 18) * @number.value()

  if number.is_below(@number.times(Number(100))) { self = PowerOfTen() }
  while number.bit_length() - @number.bit_length() >= 18 {
    // The power never overshoots, so it never has to come back down.
    invariant 100 * @number.value() <= number.value()
    decreases number.value() - @number.value()

    // A thousand takes just under 10 bits, so this leaves 8 for the three digits.
    thousands = (number.bit_length() - @number.bit_length() - 8) / 10
    proof thousands_fit(@number.value(), @number.bit_length(), thousands, number.bit_length())
    proof big.exponents_add(10, @exponent, 3 * thousands)
    proof zeros_are_fewer_than_bits(@exponent + 3 * thousands, number.value(), number.bit_length())
    self = PowerOfTen {
      exponent: @exponent + 3 * thousands,
      number: @number.times(Number(10).pow(3 * thousands)),
    }
  }

  proof quotient_is_short(@number.bit_length(), number.bit_length())
}
