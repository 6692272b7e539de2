// Times each operation on shapes of one word, a few words and many words.
import big { Nat }
import radix { Number, Place, Shape, Value }
import extra/timing

data Sample { name: Text, shape: Shape, value: Value, place: Place }

fn dice(size: Size) -> List<Value> { List.filled_by(size, at => Value.int(1 + at * 7 % 5)) }

fn record_sample(size: Size) -> Sample {
  die = radix.range(1, 5)
  shape = radix.record(List.filled_by(size, at => radix.field("{at}", die)))
  Sample {
    name: "{size} fields",
    shape,
    value: :record(dice(size)),
    place: shape.field("{size / 2}"),
  }
}

fn list_sample(size: Size) -> Sample {
  shape = radix.list(radix.range(1, 5), 0, size)
  Sample {
    name: "{size} items",
    shape,
    value: :list(dice(size)),
    place: shape.place().item(size / 2),
  }
}

data Selection { name: Text, shape: Shape }

fn selections() -> List<Selection> {
  (card, thousand) = (radix.range(0, 51), radix.range(1, 1000))
  widest = radix.range(Int.min_value(), Int.max_value())
  [
    Selection { name: "set of 13 cards", shape: radix.set(card, 13, 13) },
    Selection { name: "deck", shape: radix.arrangement(card, 52, 52) },
    Selection { name: "set of 0 to 1000", shape: radix.set(thousand, 0, 1000) },
    Selection { name: "arrangement of 1000", shape: radix.arrangement(thousand, 1000, 1000) },
    Selection { name: "set of 100 words", shape: radix.set(widest, 100, 100) },
  ]
}

// The number that's a third of the way to the count.
fn Selection.number(self) -> Number {
  division = @shape.count.to_nat().div_rem(Nat.from_u64(3)) else panic("3 isn't 0")
  Number.from_nat(division.quotient)
}

fn main() {
  samples = [
    record_sample(3),
    record_sample(25),
    record_sample(100),
    record_sample(1000),
    list_sample(25),
    list_sample(1000),
    list_sample(100_000),
  ]
  report = timing.run(timing.Options { time_per_case: 200ms, rounds: 20 }, (edit bench) => {
    for sample in samples {
      Sample { name, shape, value, place } = sample
      (values, numbers) = (timing.inputs([value]), timing.inputs([shape.pack(value)]))
      bench.time("pack {name}", values, input => shape.pack(input))
      bench.time("unpack {name}", numbers, number => shape.unpack(number))
      bench.time("to_bytes {name}", numbers, number => shape.to_bytes(number))
      bench.time("get 1 of {name}", numbers, number => place.get(number))
      bench.time("replace 1 of {name}", numbers, number => place.replace(number, :int(2)))
    }

    for size in [4, 10_000] {
      shape = radix.ranges(List.filled_by(size, at => (10 * at, 10 * at + 2)))
      numbers = timing.inputs([Number(u64(size))])
      values = timing.inputs([shape.unpack(Number(u64(size)))])
      bench.time("pack {size} ranges", values, input => shape.pack(input))
      bench.time("unpack {size} ranges", numbers, number => shape.unpack(number))
    }

    for selection in selections() {
      Selection { name, shape } = selection
      numbers = timing.inputs([selection.number()])
      values = timing.inputs([shape.unpack(selection.number())])
      bench.time("pack {name}", values, input => shape.pack(input))
      bench.time("unpack {name}", numbers, number => shape.unpack(number))
    }
  })

  Console.print(report.text())
}
