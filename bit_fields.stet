// The size that a shape would take as ordinary bit fields, which a report shows beside its packed
// size.
//
// The spec function `bit_field_bits_of` states the rule. Each kind's constructor works it out with
// a `compute_` function here, from the sizes that its parts keep.
part of radix

// The size with ordinary bit fields, where each range, flag, tag and list length is rounded up to
// whole bits. A choice's cases share their room, and a list has room for its longest size. So do
// an arrangement and a set, but a set takes one bit for each of its item's values if that's fewer.
// Several ranges take what one range from their lowest integer to their highest would.
//
// A size of 2^63 or more is given as the largest Int, and a report has it exactly. Only a shape
// whose longest value no memory could hold is that large, such as a huge list of full sets.
pub fn Shape.bit_field_bits(self) -> Int {
  claim result == min(bit_field_bits_of(@kind), Int.max_value())

  if @exact_bit_field_bits.to_u64() is some(word) and word <= u64(Int.max_value()) {
    Int(word)
  } else {
    Int.max_value()
  }
}

inline fn compute_range_bit_field_bits(low: Int, high: Int) -> Number {
  proved require low <= high
  claim result.value() == bit_field_bits_of(:range(low, high))

  bits_to_hold(u64(i128(high) - low))
}

fn compute_ranges_bit_field_bits(several: Ranges) -> Number {
  claim result.value() == bit_field_bits_of(:ranges(several))

  (low, high) = several.span()
  compute_range_bit_field_bits(low, high)
}

fn compute_flag_bit_field_bits() -> Number { Number(1) }

fn compute_optional_bit_field_bits(inner: Shape) -> Number {
  inner.exact_bit_field_bits.plus(Number(1))
}

fn compute_record_bit_field_bits(fields: [Field]) -> Number {
  claim result.value() == record_bit_field_bits(fields)

  var sum = Number(0)
  for field in fields { sum = sum.plus(field.shape.exact_bit_field_bits) }
  sum
}

inline fn compute_choice_bit_field_bits(choice: Choice) -> Number {
  proved require choice.cases.size > 0
  claim result.value() == bit_field_bits_of(:choice(choice))

  bits_to_hold(u64(choice.cases.size - 1)).plus(compute_payload_bit_field_bits(choice.cases))
}

fn compute_payload_bit_field_bits(cases: [Case]) -> Number {
  claim result.value() == payload_bit_field_bits(cases)

  var widest = Number(0)
  for case in cases {
    if case.payload is some(payload) and widest.is_below(payload.exact_bit_field_bits) {
      widest = payload.exact_bit_field_bits
    }
  }

  widest
}

fn compute_list_bit_field_bits(item: Shape, min_size: Size, max_size: Size) -> Number {
  proved require min_size <= max_size
  claim result.value() == list_bit_field_bits(item, min_size, max_size)

  items = Number(u64(max_size)).times(item.exact_bit_field_bits)
  bits_to_hold(u64(max_size - min_size)).plus(items)
}

fn compute_selection_bit_field_bits(selection: Selection) -> Number {
  claim result.value() == bit_field_bits_of(:selection(selection))

  Selection { style, item, min_size, max_size } = selection
  as_list = compute_list_bit_field_bits(item, min_size, max_size)
  if style == :set and item.count.is_below(as_list) { item.count } else { as_list }
}

fn bits_to_hold(largest: u64) -> Number {
  claim result.value() == big.bit_size(largest)

  bits = largest.bit_width()
  proof big.power_of_two_is_shift(bits)
  proof big.bit_size_from_bounds(largest, bits)
  Number(u64(bits))
}

// The claims above are written in terms of these definitions.

// `big.bit_size(n)` is how many bits hold the numbers 0 to n.
spec fn bit_field_bits_of(kind: Kind) -> Int {
  claim result >= 0

  match kind {
    :range(low, high) => big.bit_size(high - low)
    :ranges(several) => big.bit_size(highest_of(several.bounds) - lowest_of(several.bounds))
    :flag => 1
    :optional(inner) => 1 + bit_field_bits_of(inner.kind)
    :record(fields) => record_bit_field_bits(fields)
    :choice(choice) => big.bit_size(choice.cases.size - 1) + payload_bit_field_bits(choice.cases)
    :list(item, min_size, max_size) => list_bit_field_bits(item, min_size, max_size)
    :selection(Selection { style, item, min_size, max_size }) => {
      as_list = list_bit_field_bits(item, min_size, max_size)
      if style == :set { min(as_list, item.count.value()) } else { as_list }
    }
  }
}

// A record's fields lie side by side.
spec fn record_bit_field_bits(fields: [Field]) -> Int {
  claim result >= 0

  fields.sum(field => bit_field_bits_of(field.shape.kind))
}

// A choice's payloads share their room, so they take what the widest does.
spec fn payload_bit_field_bits(cases: [Case]) -> Int {
  claim result >= 0

  if cases.size == 0 { return 0 }
  others = payload_bit_field_bits(cases[..cases.size - 1])
  payload = cases[cases.size - 1].payload else return others
  max(others, bit_field_bits_of(payload.kind))
}

// A list has a length, and room for its longest size.
spec fn list_bit_field_bits(item: Shape, min_size: Size, max_size: Size) -> Int {
  claim result >= 0

  big.bit_size(max_size - min_size) + max_size * bit_field_bits_of(item.kind)
}
