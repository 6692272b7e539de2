// Lemmas about the words and bytes that a number is stored as.
part of radix

proof fn bits_fit_in_bytes(n: Int, bits: Int, bytes: Int) {
  require 0 <= n < big.power(2, bits), 0 <= bits <= 8 * bytes

  claim n < pow256(bytes)

  big.bit_size_at_most(n, bits)
  big.fits_in_bytes(n, bytes)
}

proof fn shortest_bytes_fit(bytes: [u8], bits: Int, size: Int) {
  require bytes.size == 0 or bytes[0] != 0
  require big_endian(bytes) < big.power(2, bits), 0 <= bits <= 8 * size

  claim bytes.size <= size

  big.bit_size_at_most(big_endian(bytes), bits)
  if bytes.size > 0 { big.bit_size_from_first_byte(bytes) }
}

proof fn leading_zeros_add_nothing(bytes: [u8], zeros: Int) {
  require 0 <= zeros <= bytes.size, every at in 0..zeros { bytes[at] == 0 }

  claim big_endian(bytes) == big_endian(bytes[zeros..])

  if zeros > 0 { leading_zeros_add_nothing(bytes[1..], zeros - 1) }
}
