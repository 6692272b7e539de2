// Runs every call on large sets and arrangements, and on items that have very many values. It's a
// script because a test's clock is simulated.
import big { Nat }
import radix { Number, Shape, Value, arrangement, range, set }
import random
import ./checks { check, check_time }

data Sample { name: Text, shape: Shape, bits: Size, time_limit: Duration }

// The first, the last and one in between, and two that are far lower and so have long gaps.
fn Sample.numbers(self) -> List<Nat> {
  var rng = random.new(1)
  last = @shape.count.to_nat().checked_sub(Nat.from_u64(1)) else panic("a shape has a value")
  bytes = List.filled_by(@shape.byte_count() + 1, _ => u8(rng.below(256)))
  drawn = (Nat.from_bytes(bytes).div_rem(last) else panic("it has several")).remainder
  [Nat.zero(), last, drawn, drawn.shr(@bits / 2), drawn.shr(@bits * 9 / 10)]
}

fn Sample.check_round_trip(self, number: Number) -> Value {
  var value = Value.absent
  check_time(@name, @time_limit, () => {
    value = @shape.unpack(number)
    check("{@name}: pack", @shape.pack(value) == number)
  })

  value
}

// The last item is the one that adding puts back where it was, in either kind of shape.
fn Sample.check_last_item(self, number: Number, items: [Value]) {
  last = items.last() else return
  place = @shape.place()
  check("{@name}: has", place.has(number, last))
  shorter = place.remove(number, last) catch radix.Mismatch { problem: :wrong_size(_, _, _), .. } {
    return
  }

  check("{@name}: remove", shorter == @shape.pack(:list(copy items[..items.size - 1])))
  check("{@name}: add", place.add(shorter, last) == number)
}

fn main() {
  widest = range(Int.min_value(), Int.max_value())
  page = radix.list(range(0, 255), 10_000, 10_000)
  samples = [
    // These three have to pack and unpack within two seconds.
    Sample { name: "100 of 2^64", shape: set(widest, 100, 100), bits: 5876, time_limit: 2s },
    Sample {
      name: "any of 1,000",
      shape: set(range(1, 1000), 0, 1000),
      bits: 1000,
      time_limit: 2s,
    },
    Sample {
      name: "1,000 in order",
      shape: arrangement(range(1, 1000), 1000, 1000),
      bits: 8530,
      time_limit: 2s,
    },

    // These take under a second, and their limit leaves room for a slow machine.
    Sample { name: "1,000 of 2^64", shape: set(widest, 0, 1000), bits: 55_471, time_limit: 30s },
    Sample {
      name: "1,000 of 2^64 in order",
      shape: arrangement(widest, 0, 1000),
      bits: 64_000,
      time_limit: 30s,
    },
    Sample { name: "5 of 2^80,000", shape: set(page, 0, 5), bits: 399_994, time_limit: 30s },
    Sample {
      name: "any of 20,000",
      shape: set(range(1, 20_000), 0, 20_000),
      bits: 20_000,
      time_limit: 30s,
    },
  ]

  for sample in samples {
    check("{sample.name}: bits", sample.shape.report().bits == sample.bits)
    for nat in sample.numbers() {
      number = Number.from_nat(nat)
      value = sample.check_round_trip(number)
      check("{sample.name}: put_in_order", sample.shape.put_in_order(value) == value)
      :list(items) = value else panic("a selection's value is a list")
      sample.check_last_item(number, items)
    }
  }
}
