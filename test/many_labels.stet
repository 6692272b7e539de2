// Times reports on shapes that have very many labels, none of which has a row.
import radix { Case, Shape, choice, field, label, record }
import ./costs { check, check_time }

fn labels(size: Size) -> List<Case> { List.filled_by(size, at => label("l{at}")) }

fn record_of(size: Size, shape: Shape) -> Shape {
  record(List.filled_by(size, at => field("f{at}", shape)))
}

fn main() {
  shape = record_of(10_000, choice(labels(1_000_000)))
  check_time("a million labels", 2s, () => {
    report = shape.report()
    check("size", report.bits == 199_316 and report.whole.bit_field_bits == 200_000)
    check("rows", report.parts.size == 10_000 and report.levels == 1)
    check("nothing is left out", not report.has_unlisted_parts)
  })
}
