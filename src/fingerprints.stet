// Recognizes a chunk that was seen earlier in this run, over twenty times as fast as SHA-256 could.
//
// This is Rabin's method: a fingerprint is the chunk's remainder by two irreducible polynomials of
// degree 64, which are drawn at random for each run. There are about 2^58 of those, and at most
// 2^13 divide the difference of two chunks. So whatever the releases hold, the chance that two
// different chunks of one size get the same fingerprint is about 2^-90 at most.
//
// Careful: that only holds while the polynomials are unpredictable. Never fix them or save them.
import crc { Crc64 }
import ./chunker

// A chunk's opening is a hash of this many bytes at its start. It suggests which known chunk comes
// next, before that one's end has been found.
const opening_size = 512

pub data Fingerprint { remainders: [u64; 2], size: u32, opening: u32 }

pub type Fingerprinter { first: Crc64, second: Crc64 }

pub fn Fingerprinter.new() -> Fingerprinter {
  Fingerprinter { first: Crc64.of(random_irreducible()), second: Crc64.of(random_irreducible()) }
}

pub fn Fingerprinter.opening(self, content: [u8]) -> u32 {
  u32.wrap(@first.update_raw(0, content.first_items(opening_size)))
}

pub fn Fingerprinter.of(self, chunk: [u8]) -> Fingerprint {
  require 0 < chunk.size <= chunker.max_size

  head = chunk.first_items(opening_size)
  opening = @first.update_raw(0, head)
  Fingerprint {
    remainders: [@first.update_raw(opening, chunk[head.size..]), @second.update_raw(0, chunk)],
    size: u32(chunk.size),
    opening: u32.wrap(opening),
  }
}

// As in a CRC, a polynomial's highest bit is its constant term, and a modulus leaves out its x^64.
const one: u64 = 1 << 63
const x: u64 = 1 << 62

fn random_irreducible() -> u64 {
  loop {
    // This skips the multiples of x, and those of x + 1, which have an even number of terms.
    modulus = Random.bytes(8).load_le64(0) | one
    if modulus.count_ones() % 2 == 0 and is_irreducible(modulus) { return modulus }
  }
}

// Squaring x n times gives x again only if each factor's degree divides n.
fn is_irreducible(modulus: u64) -> Bool {
  var power = x
  for squarings in 1..=64 {
    power = times(power, power, modulus)
    if power == x { return squarings == 64 }
  }

  false
}

fn times(a: u64, b: u64, modulus: u64) -> u64 {
  var product = u64(0)
  for bit in 0..64 {
    product = (product >> 1) ^ (modulus * (product & 1)) ^ (a * ((b >> bit) & 1))
  }

  product
}
