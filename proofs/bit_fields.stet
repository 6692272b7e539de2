// Shows that bit fields have a pattern for every value, so they're never smaller than the packed
// size.
part of radix

proof fn packing_never_loses(shape: Shape, bits: Int) {
  require bits == 0 or big.power(2, bits - 1) < shape.count.value()

  claim bits <= bit_field_bits_of(shape.kind)

  bit_fields_have_room(shape)
}

proof fn bit_fields_have_room(shape: Shape) {
  claim shape.count.value() <= big.power(2, bit_field_bits_of(shape.kind))

  match shape.kind {
    :range(low, high) => big.bit_size_upper_bound(high - low)
    :ranges(several) => {
      (low, high) = (lowest_of(several.bounds), highest_of(several.bounds))
      ranges_fit_their_span(several.bounds, low, high)
    }
    :flag => {}
    :optional(inner) => bit_fields_have_room(inner)
    :record(fields) => fields_have_room(fields)
    :choice(choice) => {
      cases_have_room(choice.cases)
      tag_has_room(choice.cases.size, payload_bit_field_bits(choice.cases))
    }
    :list(item, min_size, max_size) => {
      bit_fields_have_room(item)
      geometric_series(item.count.value(), min_size, max_size)
      list_fields_have_room(item, min_size, max_size)
    }
    :selection(Selection { style, item, min_size, max_size }) => {
      bit_fields_have_room(item)
      list_fields_have_room(item, min_size, max_size)  // The plain list has room for all of them.
      selections_are_lists(style, item.count.value(), min_size, max_size)
      sets_are_masks(item.count.value(), min_size, max_size)
    }
  }
}

proof fn list_fields_have_room(item: Shape, min_size: Size, max_size: Size) {
  require item.count.value() <= big.power(2, bit_field_bits_of(item.kind)), min_size <= max_size

  claim lists_count(item.count.value(), min_size, max_size)
    <= big.power(2, list_bit_field_bits(item, min_size, max_size))

  lists_have_room(item.count.value(), bit_field_bits_of(item.kind), min_size, max_size)
  tag_has_room(max_size - min_size + 1, max_size * bit_field_bits_of(item.kind))
}

// There are no more sets or arrangements than there are lists.
proof fn selections_are_lists(style: Style, radix: Int, min_size: Int, max_size: Int) {
  require 0 < radix, 0 <= min_size, min_size - 1 <= max_size <= radix

  claim selections_count(style, radix, min_size, max_size) <= lists_count(radix, min_size, max_size)
  decreases max_size + 1

  if min_size <= max_size {
    selections_are_lists(style, radix, min_size, max_size - 1)
    one_size_of_lists(style, radix, max_size)
    one_more_size(radix, min_size, max_size)
  }
}

proof fn one_more_size(radix: Int, min_size: Int, max_size: Int) {
  require min_size <= max_size, 0 <= max_size

  claim lists_count(radix, min_size, max_size)
    == lists_count(radix, min_size, max_size - 1) + big.power(radix, max_size)

  if max_size > 0 { one_more_size(radix, min_size - 1, max_size - 1) }
}

proof fn one_size_of_lists(style: Style, radix: Int, size: Int) {
  require 0 <= size <= radix

  claim style.count(radix, size) <= big.power(radix, size)

  if size > 0 { one_size_of_lists(:arrangement, radix, size - 1) }
  binomials.choices_in_every_order(radix, size)
}

// Each item is either in a set or not.
proof fn sets_are_masks(radix: Int, min_size: Int, max_size: Int) {
  require radix >= 0

  claim selections_count(:set, radix, min_size, max_size) <= big.power(2, radix)
  decreases radix

  sets_split(radix, min_size, max_size)
  if radix > 0 {
    sets_are_masks(radix - 1, min_size, max_size)
    sets_are_masks(radix - 1, min_size - 1, max_size - 1)
  }
}

proof fn sets_split(radix: Int, min_size: Int, max_size: Int) {
  require radix >= 0

  claim selections_count(:set, radix, min_size, max_size)
    == if radix == 0 {
      Int(min_size <= 0 <= max_size)
    } else {
      selections_count(:set, radix - 1, min_size, max_size)
        + selections_count(:set, radix - 1, min_size - 1, max_size - 1)
    }

  decreases max(max_size - min_size + 1, 0)

  if min_size <= max_size { sets_split(radix, min_size, max_size - 1) }
}

proof fn fields_have_room(fields: [Field]) {
  claim fields_count(fields) <= big.power(2, record_bit_field_bits(fields))

  if fields.size > 0 {
    first = fields[0].shape
    bit_fields_have_room(first)
    fields_have_room(fields[1..])
    product_has_room(
      first.count.value(),
      bit_field_bits_of(first.kind),
      fields_count(fields[1..]),
      record_bit_field_bits(fields[1..]),
    )
  }
}

// No case has more values than the widest one has patterns.
proof fn cases_have_room(cases: [Case]) {
  claim cases_count(cases) <= cases.size * big.power(2, payload_bit_field_bits(cases))

  if cases.size > 0 {
    others = cases[..cases.size - 1]
    cases_have_room(others)
    big.power_of_two_is_monotonic(payload_bit_field_bits(others), payload_bit_field_bits(cases))
    if cases[cases.size - 1].payload is some(payload) {
      bit_fields_have_room(payload)
      big.power_of_two_is_monotonic(bit_field_bits_of(payload.kind), payload_bit_field_bits(cases))
    }
  }
}

// No size of list has more values than the longest has patterns.
proof fn lists_have_room(radix: Int, item_bits: Int, min_size: Int, max_size: Int) {
  require 0 < radix <= big.power(2, item_bits), item_bits >= 0, min_size <= max_size, max_size >= 0

  spec sizes = max_size - max(min_size, 0) + 1

  claim lists_count(radix, min_size, max_size) <= sizes * big.power(2, max_size * item_bits)

  if max_size > 0 {
    lists_have_room(radix, item_bits, min_size - 1, max_size - 1)
    big.exponents_add(2, item_bits, (max_size - 1) * item_bits)
  }
}

// A tag or a length, followed by `bits` that its alternatives share.
proof fn tag_has_room(tags: Int, bits: Int) {
  require tags > 0, bits >= 0

  claim tags * big.power(2, bits) <= big.power(2, big.bit_size(tags - 1) + bits)

  big.bit_size_upper_bound(tags - 1)
}

proof fn product_has_room(a: Int, a_bits: Int, b: Int, b_bits: Int) {
  require 0 <= a <= big.power(2, a_bits), 0 <= b <= big.power(2, b_bits), a_bits >= 0, b_bits >= 0

  claim a * b <= big.power(2, a_bits + b_bits)

  big.exponents_add(2, a_bits, b_bits)
}
