// Counts the values of records and lists. Each `compute_` function works out the spec function that
// has the rest of its name.
part of radix

// This many counts usually multiply to a few words at most, so splitting them would save little.
// The exact number only affects the speed, and never the answer.
const few_fields = 16

fn compute_fields_count(fields: [Field]) -> Number {
  claim result.value() == fields_count(fields)
  decreases fields.size

  // Multiplying two halves is much faster than taking many factors one by one, and a power is
  // faster still. A wide record's fields are often alike.
  if fields.size > few_fields {
    first = fields[0].shape.count
    if fields.all(field => field.shape.count == first) {
      proof equal_counts_make_a_power(fields, first)
      return first.pow(fields.size)
    }

    half = fields.size / 2
    proof fields_count_splits(fields, half)
    return compute_fields_count(fields[..half]).times(compute_fields_count(fields[half..]))
  }

  var count = Number(1)
  for field in reverse fields { count = field.shape.count.times(count) }
  count
}

// Adds up `radix` to the power of each allowed size, as a geometric series.
fn compute_lists_count(radix: Number, min_size: Size, max_size: Size) -> Number {
  proved require radix.value() > 0
  claim result.value() == lists_count(radix.value(), min_size, max_size)

  proof geometric_series(radix.value(), min_size, max_size)
  if max_size < min_size { return Number(0) }
  if radix.to_u64() == 1 { return Number(u64(max_size - min_size + 1)) }
  span = radix.times(radix.pow(max_size)).minus(radix.pow(min_size))
  span.div_rem(radix.minus(Number(1))).0
}

// The claims above, and those in shapes.stet, are written in terms of these definitions.

spec fn count_of(kind: Kind) -> Int {
  match kind {
    :range(low, high) => high - low + 1
    :ranges(several) => ranges_count(several.bounds)
    :flag => 2
    :optional(inner) => 1 + inner.count.value()
    :record(fields) => fields_count(fields)
    :choice(choice) => cases_count(choice.cases)
    :list(item, min_size, max_size) => lists_count(item.count.value(), min_size, max_size)
    :selection(selection) => selection.count_shorter(selection.max_size + 1)
  }
}

spec fn fields_count(fields: [Field]) -> Int {
  claim result > 0

  if fields.size == 0 { 1 } else { fields[0].shape.count.value() * fields_count(fields[1..]) }
}

// A list is either empty, if that's allowed, or one of `radix` items followed by a shorter list.
spec fn lists_count(radix: Int, min_size: Int, max_size: Int) -> Int {
  claim radix < 0 or result >= 0

  if max_size < 0 { return 0 }
  empty_lists(min_size) + radix * lists_count(radix, min_size - 1, max_size - 1)
}

spec fn empty_lists(min_size: Int) -> Int {
  if min_size <= 0 { 1 } else { 0 }
}
