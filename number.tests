import ./helpers { Limbs }

test "arithmetic agrees with big.Nat's" (x: Limbs, y: Limbs, exponent: u8) {
  (a, b) = (Nat.from_limbs(x), Nat.from_limbs(y))
  (left, right) = (Number.from_nat(a), Number.from_nat(b))
  expect left.to_nat() == a and left.to_u64() == a.to_u64() and "{left}" == "{a}"
  expect left.bit_length() == a.bit_length()
  expect left.is_below(right) == (a.compare(b) < 0)
  expect left.plus(right) == Number.from_nat(a.add(b))
  expect left.plus(right).minus(right) == left
  expect left.times(right) == Number.from_nat(a.mul(b))
  expect left.pow(exponent) == Number.from_nat(a.pow(exponent))
  if a.div_rem(b) is some(division) {
    (quotient, remainder) = left.div_rem(right)
    expect quotient.to_nat() == division.quotient and remainder.to_nat() == division.remainder
  }
}

test "a number that shrinks back into a word equals that word" {
  largest = Number(u64.max_value())
  next = largest.plus(Number(1))
  expect next.to_u64() is none and "{next}" == "18446744073709551616"
  expect next.minus(Number(1)) == largest
}

test "a power of two is the most that its bits can count" {
  for bits in 0..200 {
    count = Number(2).pow(bits)
    expect count.bits_to_count() == bits
    expect count.plus(Number(1)).bits_to_count() == bits + 1
  }
}

test "a root is estimated to within 1" (limbs: Limbs, degree_less_one: u8) {
  (one, degree) = (Number(1), Int(degree_less_one) + 1)
  root = Number.from_nat(Nat.from_limbs(limbs)).plus(one)
  for power in [root.pow(degree), root.plus(one).pow(degree).minus(one)] {
    estimate = power.estimate_root(degree)
    expect not estimate.plus(one).is_below(root) and not root.plus(one).is_below(estimate)
  }
}
