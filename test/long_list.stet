// Runs every call on a list of a million items, which is the largest size that README.md times.
// Each item is a digit in base 5, so `big` can say what the number should be.
import big { Nat }
import radix { Number, Value }
import random
import ./checks { check }

const size = 1_000_000

// The first item is the lowest digit.
fn number_of(digits: [Int]) -> Number {
  var text = ""
  for digit in reverse digits { text.add_int(digit) }
  Number.from_nat(Nat.parse_radix(text, 5, size) else panic("they're digits in base 5"))
}

fn main() {
  var rng = random.new(1), digits = List.filled_by(size, _ => rng.below(5))
  shape = radix.list(radix.range(0, 4), size, size)
  value = Value.list(digits.map(digit => Value.int(digit)))

  number = shape.pack(value)
  check("pack", number == number_of(digits))
  check("unpack", shape.unpack(number) == value)
  check("words", shape.from_words(shape.to_words(number)) == number)
  check("bytes", shape.from_bytes(shape.to_bytes(number)) == number)

  report = shape.report()
  check("report", report.bits == 2_321_929 and report.whole.bit_field_bits == 3_000_000)

  var changed = number
  for at in [0, size / 2, size - 1] {
    place = shape.place().item(at)
    check("get", place.get(changed) == :int(digits[at]))
    digits[at] = (digits[at] + 3) % 5
    changed = place.replace(changed, :int(digits[at]))
  }

  check("replace", changed == number_of(digits))
}
