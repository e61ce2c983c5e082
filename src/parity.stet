// Reed-Solomon parity over bytes.
//
// At any one offset in a class, the drives' bytes are the values of one polynomial at the drives'
// numbers. Its degree is less than the number of data drives, so any that many drives determine the
// rest. Making parity and rebuilding a chunk are therefore the same calculation.
//
// Arithmetic is in the field of 256 elements, where adding and subtracting are XOR. Stores depend
// on all of this, so a change to it is a change to their format.

// Every element but 0 is one of this many powers of 2.
const order = 255

const powers: [u8; order] = powers_of_two()
const logarithms: [u8; 256] = logarithms_of(powers)

fn doubled(value: u8) -> u8 {
  (value <<% 1) ^ (if value >= 0x80 { 0x1d } else { 0 })
}

fn powers_of_two() -> [u8; order] {
  var found = [u8(1); order]
  for exponent in 1..order { found[exponent] = doubled(found[exponent - 1]) }
  found
}

fn logarithms_of(values: [u8; order]) -> [u8; 256] {
  var found = [u8(0); 256]
  for exponent, value in values { found[value] = u8(exponent) }
  found
}

// Returns how much of each source drive goes into the wanted one, by Lagrange's formula. There has
// to be a different source for each of the class's data drives.
pub fn factors(sources: [u8], wanted: u8) -> List<u8> {
  require not sources.has(wanted)
  claim result.size == sources.size

  sources.map(source => {
    var exponent = 0
    for other in sources {
      if other == source { continue }
      exponent += Int(logarithms[wanted ^ other]) - Int(logarithms[source ^ other])
    }

    powers[exponent.floor_mod(order)]
  })
}

// Adds `factor` times each byte of `from` to the same byte of `to`.
pub simd fn add_multiple(edit to: [u8], factor: u8, from: [u8]) {
  require to.size == from.size

  // A table for each half of a byte is small enough to look up in a vector.
  var low = [u8(0); 16], high = [u8(0); 16]
  for half in 1..16 {
    odd = if half % 2 == 1 { factor } else { 0 }
    low[half] = doubled(low[half / 2]) ^ odd
    high[half] = doubled(doubled(doubled(doubled(low[half]))))
  }

  for at, byte in from { to[at] ^= low[byte & 15] ^ high[byte >> 4] }
}
