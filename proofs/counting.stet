// Lemmas about counts.
part of radix

// What `compute_lists_count` relies on, for each of its three paths.
proof fn geometric_series(radix: Int, min_size: Int, max_size: Int) {
  require radix > 0, max_size >= -1

  spec count = lists_count(radix, min_size, max_size)
  spec shortest = max(min_size, 0)

  claim (count == 0) == (max_size < shortest)
  claim if shortest <= max_size + 1 {
    count * (radix - 1) == big.power(radix, max_size + 1) - big.power(radix, shortest)
      and (radix != 1 or count == max_size - shortest + 1)
  }

  if max_size >= 0 { geometric_series(radix, min_size - 1, max_size - 1) }
}

proof fn fields_count_splits(fields: [Field], at: Int) {
  require 0 <= at <= fields.size

  claim fields_count(fields) == fields_count(fields[..at]) * fields_count(fields[at..])

  if at > 0 { fields_count_splits(fields[1..], at - 1) }
}

proof fn equal_counts_make_a_power(fields: [Field], count: Number) {
  require every field in fields { field.shape.count == count }

  claim fields_count(fields) == big.power(count.value(), fields.size)

  if fields.size > 0 { equal_counts_make_a_power(fields[1..], count) }
}
