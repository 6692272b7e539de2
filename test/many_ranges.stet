// Packs and unpacks every value of a million shuffled ranges, which would take hours if a call
// looked at each range. It's a script because a test's clock is simulated.
import radix { Number }
import random
import ./checks { check, check_limit, time_used }

const size = 1_000_000

fn main() {
  var rng = random.new(1), bounds = List.filled_by(size, at => (10 * at, 10 * at + 2))
  rng.shuffle(edit bounds)

  // This takes a few seconds, and its limit leaves room for a slow machine.
  (start, limit) = (time_used(), 60s)
  shape = radix.ranges(bounds)
  report = shape.report()
  check("report", report.bits == 22 and report.whole.bit_field_bits == 24)

  var number = u64(0)
  for batch in bounds.chunks(1000) {
    for (low, high) in batch {
      for n in low..=high {
        check("pack", shape.pack(:int(n)) == Number(number))
        check("unpack", shape.unpack(Number(number)) == :int(n))
        number += 1
      }
    }

    check_limit("a million ranges", time_used() - start, limit)
  }

  check("count", shape.count == Number(number))
}
