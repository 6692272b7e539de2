import big { Nat }
import ./helpers { Limbs }

type Step =
  | push(Limbs, Limbs)
  | push_small(u8, u8)
  | pop(Limbs, Radix)
  | pop_small(u8, u8)
  | subtract_one

fn nat(word: u8) -> Nat { Nat.from_u64(word) }
fn radix_from(less_one: Nat) -> Number { Number.from_nat(less_one.add(nat(1))) }

fn push_both(edit digits: Digits, edit model: Nat, radix: Number, digit: Nat) {
  digits.push(radix, Number.from_nat(digit))
  model = model.mul(radix.to_nat()).add(digit)
}

fn pop_both(edit digits: Digits, edit model: Nat, radix: Number, batch: Radix) {
  division = model.div_rem(radix.to_nat()) else panic("a radix is positive")
  expect digits.pop(radix, _ => batch).to_nat() == division.remainder
  model = division.quotient
}

test "it agrees with one plain number, whatever the batches are" (start: Limbs, steps: List<Step>) {
  var model = Nat.from_limbs(start), digits = Digits(Number.from_nat(model))
  for step in steps {
    match step {
      :push(radix, digit) => {
        push_both(edit digits, edit model, radix_from(Nat.from_limbs(radix)), Nat.from_limbs(digit))
      }
      :push_small(radix, digit) =>
        push_both(edit digits, edit model, radix_from(nat(radix)), nat(digit))
      :pop(radix, batch) =>
        pop_both(edit digits, edit model, radix_from(Nat.from_limbs(radix)), batch)
      :pop_small(radix, others) => {
        batch = (u64(radix) + 1) * (u64(others) + 1)
        pop_both(edit digits, edit model, radix_from(nat(radix)), batch)
      }
      :subtract_one => if model.checked_sub(nat(1)) is some(less) {
        digits.subtract_one()
        model = less
      }
    }

    expect digits.number().to_nat() == model and digits.is_zero() == model.is_zero()
  }
}

test "the decimal digits of a wide number come back in order" {
  text = "1234567890".repeat(7)
  var digits = Digits(Number(0))
  for byte in text.bytes { digits.push(Number(10), Number(u64(byte - '0'))) }
  expect "{digits.number()}" == text
  for byte in reverse text.bytes {
    expect digits.pop(Number(10), _ => 10_000_000_000_000_000_000) == Number(u64(byte - '0'))
  }

  expect digits.is_zero()
}
