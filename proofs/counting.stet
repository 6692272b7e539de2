// Lemmas about counts.
part of radix

// What `count_lists` relies on, for each of its three paths.
proof fn geometric_series(radix: Int, min_size: Int, max_size: Int) {
  require radix > 0, max_size >= -1

  spec count = lists_count(radix, min_size, max_size)
  spec shortest = max(min_size, 0)

  claim (count == 0) == (max_size < shortest)
  claim if shortest <= max_size + 1 {
    count * (radix - 1) == big.power(radix, max_size + 1) - big.power(radix, shortest)
      and (radix != 1 or count == max_size - shortest + 1)
  }

  if max_size >= 0 { geometric_series(radix, min_size - 1, max_size - 1) }
}

proof fn bits_fit_in_bytes(n: Int, bits: Int, bytes: Int) {
  require 0 <= n < big.power(2, bits), 0 <= bits <= 8 * bytes

  claim n < pow256(bytes)

  big.bit_size_at_most(n, bits)
  big.fits_in_bytes(n, bytes)
}
