// Makes a report whose left-out rows have large counts, and checks the program's peak memory. That
// peak never falls, so this is a script of its own.
import radix { case, choice }
import ./checks { check, check_peak_memory }

fn main() {
  body = radix.list(radix.range(0, 255), 0, 262_144)
  service = choice(List.filled_by(100, at => case("m{at}", body)))
  report = choice(List.filled_by(100, at => case("s{at}", service))).report()

  check("size", report.bits == 2_097_166 and report.whole.bit_field_bits == 2_097_185)
  check("rows", report.parts.size == 100 and report.levels == 1 and report.has_unlisted_parts)
  check_peak_memory(200_000_000)
}
