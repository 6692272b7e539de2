// Times printing reports whose counts have millions of digits.
import radix { Report, Shape, case, choice, field, list, range, record }
import ./costs { check, check_time }

// The "values" column, from the first row to the total.
fn printed_counts(text: Str) -> List<Text> {
  rows = text.lines().filter(line => line.contains("  "))
  rows[1..].map(row => {
    cells = row.words().list()
    cells[cells.size - 3]
  })
}

fn check_messages() {
  body = list(range(0, 255), 0, 1_000_000)
  message = record([field("id", range(0, 999)), field("body", body)])
  report = choice(List.filled_by(100, at => case("m{at}", message))).report()
  check_time("100 messages", 3s, () => {
    text = "{report}"
    each_message: List<Text> = ["9.26e2408242", "1,000", "9.26e2408239", "256"]
    check(
      "counts",
      printed_counts(text) == List.filled(100, each_message).join([]) + ["9.26e2408244"],
    )
    check(
      "size",
      text.ends_with("Packed, it takes 8,000,017 bits. As bit fields, it takes 8,000,037."),
    )
  })
}

fn main() { check_messages() }
