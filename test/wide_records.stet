// Times finding the place of every field in wide records.
import radix { Shape, Value, field, range, record }
import ./checks { check, check_limit, check_time, time_of }
import ./fixtures { record_of }

// The two take turns, so that a busy spell on the machine slows both.
fn check_against_list(name: Str, shape: Shape, size: Size) {
  list = radix.list(range(1, 4_000_000_000), size, size).place()
  var fields_time = 0s, items_time = 0s
  for at in 0..size {
    fields_time += time_of(() => { _ = shape.field("f{at + 1}") })
    items_time += time_of(() => { _ = list.item(at) })
  }

  check_limit(name, fields_time, items_time * 5)
}

fn main() {
  shape = record_of(5000, range(1, 4_000_000_000))
  check_time("5,000 fields", 5s, () => {
    for n in 1..=5000 { _ = shape.field("f{n}") }
  })

  number = shape.pack(:record(List.filled_by(5000, at => Value.int(at + 1))))
  for n in [1, 2500, 5000] {
    check("get f{n}", shape.field("f{n}").get(number) == :int(n))
  }

  check_against_list("alike fields", record_of(6000, range(1, 4_000_000_000)), 6000)
  unlike = List.filled_by(6000, at => field("f{at + 1}", range(1, 4_000_000_000 - at)))
  check_against_list("unlike fields", record(unlike), 6000)
}
