import random

// Takes the exponents of the terms below x^64.
fn polynomial(exponents: [u8]) -> u64 {
  var bits = u64(0)
  for exponent in exponents { bits |= one >> exponent }
  bits
}

test "irreducible polynomials are told from products" {
  // These are the moduli of GF(2^64) in most libraries and of ISO 3309's CRC, and then NVMe's CRC.
  expect is_irreducible(polynomial([4, 3, 1, 0])) and is_irreducible(0x9a6c_9329_ac4b_c9b5)

  // xz's CRC has small factors, and the next is the square of x^32 + x^7 + x^3 + x^2 + 1.
  expect not is_irreducible(0xc96c_5795_d787_0f42) and not is_irreducible(polynomial([14, 6, 4, 0]))

  // That one times x^32 + x^22 + x^2 + x + 1 passes the test of 64 squarings, but also that of 32.
  var product = u64(0)
  for a in [32, 7, 3, 2, 0] {
    for b in [32, 22, 2, 1, 0] {
      if a + b < 64 { product ^= one >> (a + b) }
    }
  }

  expect not is_irreducible(product)
}

test "the library's CRC is the remainder by a random polynomial, at any size" (seed: u32) {
  var rng = random.new(seed)
  modulus = random_irreducible()
  content = rng.bytes(seed % 3000)

  var remainder = u64(0)
  for byte in content { remainder = times(remainder ^ u64(byte), one >> 8, modulus) }
  expect Crc64.of(modulus).update_raw(0, content) == remainder
}

test "a change anywhere in a chunk changes both remainders" {
  var rng = random.new(1)
  prints = Fingerprinter.new()
  chunk = rng.bytes(2000)
  at = each(0, opening_size - 1, opening_size, 1999)

  var changed = copy chunk
  changed[at] ^= 1
  (before, after) = (prints.of(chunk), prints.of(changed))
  expect before.remainders[0] != after.remainders[0] and before.remainders[1] != after.remainders[1]
  expect before.remainders[0] != before.remainders[1]
  expect before.opening == prints.opening(chunk + changed)
  expect (before.opening == after.opening) == (at >= opening_size)
}
