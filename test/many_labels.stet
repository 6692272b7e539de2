// Times reports on shapes that have very many labels, none of which has a row.
import radix { Case, Shape, case, choice, label }
import ./checks { check, check_time, time_of }
import ./fixtures { record_of }

fn labels(size: Size) -> List<Case> { List.filled_by(size, at => label("l{at}")) }

// The labels come before, between or after up to two cases that hold values.
fn choices(label_count: Size) -> List<Shape> {
  (many, a, b) = (labels(label_count), case("a", radix.flag()), case("b", radix.flag()))
  [choice(many), choice(many + [a]), choice([a] + many + [b]), choice([a, b] + many)]
}

// Each way to hold a choice, in records whose deepest level is listed and in ones where it isn't.
fn shapes_around(inner: Shape) -> List<Shape> {
  holders = [inner, radix.optional(inner), radix.list(inner, 0, 1), choice([case("c", inner)])]
  holders.flat_map(holder => [record_of(2000, holder), record_of(4000, holder)])
}

// Wherever the labels are, a report takes about as long as it does with just one in their place.
fn check_against_one_label() {
  few = choices(1).flat_map(inner => shapes_around(inner))
  many = choices(200_000).flat_map(inner => shapes_around(inner))
  for at, shape in many {
    limit = time_of(() => { _ = few[at].report() }) * 5 + 50ms
    check_time("shape {at}", limit, () => { _ = shape.report() })
  }
}

fn main() {
  check_against_one_label()

  shape = record_of(10_000, choice(labels(1_000_000)))
  check_time("a million labels", 2s, () => {
    report = shape.report()
    check("size", report.bits == 199_316 and report.whole.bit_field_bits == 200_000)
    check("rows", report.parts.size == 10_000 and report.levels == 1)
    check("nothing is left out", not report.has_unlisted_parts)
  })
}
