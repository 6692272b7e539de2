// Times printing reports whose counts have millions of digits.
import radix { Report, Shape, case, choice, field, list, range, record }
import ./checks { check, check_time, time_of }
import ./fixtures { choice_of, printed_counts }

fn check_messages() {
  body = list(range(0, 255), 0, 1_000_000)
  message = record([field("id", range(0, 999)), field("body", body)])
  report = choice(List.filled_by(100, at => case("m{at}", message))).report()
  each_message: List<Text> = ["9.26e2408242", "1,000", "9.26e2408239", "256"]
  counts = List.filled(100, each_message).join([]) + ["9.26e2408244"]
  check_time("100 messages", 3s, () => check("counts", printed_counts(report) == counts))

  sizes = "Packed, it takes 8,000,017 bits. As bit fields, it takes 8,000,037."
  check("size", "{report}".ends_with(sizes))
}

// Each row is a body times a power of ten, so that no two are the same size, and every other one
// has a far shorter body. That leaves no count or size that could just be remembered.
fn report_of_many_sizes(long: Shape, short: Shape) -> Report {
  choice(List.filled_by(200, at => {
    zeros = list(range(0, 9), at * 37 % 200, at * 37 % 200)
    body = if at % 2 == 0 { long } else { short }
    case("m{at}", record([field("zeros", zeros), field("body", body)]))
  })).report()
}

// Whatever its counts are, a report prints in less time than five of them take to write in full.
fn check_any_counts() {
  (byte, digit) = (range(0, 255), range(0, 9))
  for (name, long, short) in [
    ("bytes", list(byte, 0, 400_000), list(byte, 0, 200_000)),
    ("powers of ten", list(digit, 1_000_000, 1_000_000), list(digit, 500_000, 500_000)),
    ("nines", nines(1_000_000), nines(500_000)),
  ] {
    report = report_of_many_sizes(long, short)
    limit = time_of(() => { _ = "{long.count}" }) * 5
    check_time(name, limit, () => { _ = "{report}" })
  }
}

// A shape with 10^size - 1 values.
fn nines(size: Size) -> Shape { choice_of(9, list(range(0, 9), 0, size - 1)) }

fn main() {
  check_any_counts()
  check_messages()
}
