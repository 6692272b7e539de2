// Times sets that leave a long stretch of their range unused, above their items or between them.
import radix { Shape, Value }
import ./checks { check, check_time }

fn ids(first: Int, last: Int) -> List<Value> {
  List.filled_by(last - first + 1, at => Value.int(first + at))
}

fn id_set(highest: Int, max_size: Size) -> Shape { radix.set(radix.range(1, highest), 0, max_size) }

fn check_unpacking(name: Str, shape: Shape, take items: List<Value>, limit: Duration) {
  value = Value.list(items)
  number = shape.pack(value)
  check_time(name, limit, () => check(name, shape.unpack(number) == value))
}

fn main() {
  shape = id_set(10_000_000, 10_000)
  (low, top) = (ids(1, 5000), Value.int(10_000_000))
  check_unpacking("low ids", shape, low, 1s)
  check_unpacking("low ids and the highest", shape, low + [top], 1s)

  (place, without, with_top) =
    (shape.place(), shape.pack(:list(low)), shape.pack(:list(low + [top])))
  check_time("has", 1s, () => check("has", place.has(without, :int(7))))
  check_time("hasn't", 1s, () => check("hasn't", not place.has(without, :int(5001))))
  check_time("add", 1s, () => check("add", place.add(without, top) == with_top))
  check_time("remove", 1s, () => check("remove", place.remove(with_top, top) == without))

  check_unpacking("10,000 low ids", id_set(50_000_000, 10_000), ids(1, 10_000), 2s)
  check_unpacking("ids in the middle", id_set(10_000_000, 5000), ids(5_000_000, 5_004_999), 5s)
}
