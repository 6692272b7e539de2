// Times finding the place of every field in wide records.
import radix { Shape, Value, field, range, record }
import ./costs { check, check_time }

fn record_of(size: Size, shape: Shape) -> Shape {
  record(List.filled_by(size, at => field("f{at + 1}", shape)))
}

fn find_every_field(shape: Shape, size: Size) {
  for n in 1..=size { _ = shape.field("f{n}") }
}

fn main() {
  shape = record_of(5000, range(1, 4_000_000_000))
  check_time("5,000 fields", 5s, () => find_every_field(shape, 5000))

  number = shape.pack(:record(List.filled_by(5000, at => Value.int(at + 1))))
  for n in [1, 2500, 5000] {
    check("get f{n}", shape.field("f{n}").get(number) == :int(n))
  }
}
