// Packs and unpacks every value of a million shuffled ranges, which would take hours if a call
// looked at each range. It's a script because a test's clock is simulated.
import radix { Number }
import random

const size = 1_000_000

data WrongAnswer { call: Text }

fn check(call: Str, is_right: Bool) {
  if not is_right { fail WrongAnswer { call } }
}

fn main() {
  var rng = random.new(1), bounds = List.filled_by(size, at => (10 * at, 10 * at + 2))
  rng.shuffle(edit bounds)

  // This takes a few seconds, and its limit leaves room for a slow machine.
  deadline = Clock.monotonic() + 60s
  shape = radix.ranges(bounds)
  report = shape.report()
  check("report", report.bits == 22 and report.whole.bit_field_bits == 24)

  var number = u64(0)
  for (low, high) in bounds {
    for n in low..=high {
      check("pack", shape.pack(:int(n)) == Number(number))
      check("unpack", shape.unpack(Number(number)) == :int(n))
      number += 1
    }

    check("speed", Clock.monotonic() < deadline)
  }

  check("count", shape.count == Number(number))
}
