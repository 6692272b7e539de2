// Lemmas about powers of ten, and how many bits they take.
part of decimals

proof fn one_more_zero(n: Int, zeros: Int) {
  require n >= 0, zeros >= 0

  claim n / big.power(10, zeros) / 10 == n / big.power(10, zeros + 1)
  claim if n / big.power(10, zeros + 1) > 0 { big.power(10, zeros + 1) <= n }
}

// This is why an exponent fits in a Size.
proof fn zeros_are_fewer_than_bits(zeros: Int, n: Int, bits: Int) {
  require big.power(10, zeros) <= n < big.power(2, bits), bits >= 0

  claim zeros < bits

  tens_outgrow_twos(zeros)
}

proof fn tens_outgrow_twos(n: Int) {
  claim big.power(2, n) <= big.power(10, n)

  if n > 0 { tens_outgrow_twos(n - 1) }
}

proof fn a_thousand_takes_ten_bits(thousands: Int) {
  require thousands >= 0

  claim big.power(10, 3 * thousands) <= big.power(2, 10 * thousands)

  if thousands > 0 { a_thousand_takes_ten_bits(thousands - 1) }
}

// Raising a power of `bits` bits leaves it at most a hundredth of any number of `all_bits`.
proof fn thousands_fit(power: Int, bits: Int, thousands: Int, all_bits: Int) {
  require 0 < power < big.power(2, bits), bits >= 0, thousands > 0
  require bits + 10 * thousands + 8 <= all_bits

  spec raised = power * big.power(10, 3 * thousands)

  claim power < raised and 100 * raised <= big.power(2, all_bits - 1)

  a_thousand_takes_ten_bits(thousands)
  big.exponents_add(2, bits, 10 * thousands)
  prove raised <= big.power(2, bits + 10 * thousands)
}

proof fn quotient_is_short(bits: Int, all_bits: Int) {
  require bits > 0, all_bits < bits + 18

  claim big.power(2, all_bits) <= (1 << 18) * big.power(2, bits - 1)
}
