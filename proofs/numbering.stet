// Lemmas about the numbers that values get.
part of radix

// What a record's next field adds to its number.
proof fn one_more_field(fields: [Field], values: [Value], value: Value) {
  require values.size < fields.size

  spec next = fields[values.size].shape
  spec weight = fields_count(fields[..values.size])

  claim fields_number(fields, values + [value])
    == fields_number(fields, values) + weight * next.number_of(value)
  claim fields_count(fields[..values.size + 1]) == weight * next.count.value()

  if values.size > 0 { one_more_field(fields[1..], values[1..], value) }
}

// What a list's next item adds to its number.
proof fn one_more_item(item: Shape, min_size: Int, values: [Value], value: Value) {
  spec digit = empty_lists(min_size - values.size) + item.number_of(value)

  claim items_number(item, min_size, values + [value])
    == items_number(item, min_size, values) + big.power(item.count.value(), values.size) * digit

  if values.size > 0 { one_more_item(item, min_size - 1, values[1..], value) }
}
