// Real drives for a plan, with Reed-Solomon parity. It's slow and plain, and knows nothing of the
// program's rule for what survives: it just tries to solve for the missing bytes.

// Arithmetic is in the field of 256 elements, where adding is XOR.
pub fn times(a: u8, b: u8) -> u8 {
  var product = u8(0), shifted = a
  for bit in 0..8 {
    if (b >> bit) & 1 == 1 { product ^= shifted }
    shifted = (shifted <<% 1) ^ (if shifted >= 0x80 { 0x1d } else { 0 })
  }

  product
}

pub const inverses: List<u8> = List.filled_by(256, a => inverse_by_search(u8(a)))

fn inverse_by_search(a: u8) -> u8 {
  for b in 1..256 {
    if times(a, u8(b)) == 1 { return u8(b) }
  }

  0
}

fn add_multiple(edit to: [u8], factor: u8, from: [u8]) {
  for at, byte in from { to[at] ^= times(factor, byte) }
}

// How much of each data drive goes into a drive. The parity drives' rows make a Cauchy matrix.
fn recipe(drive: Size, data_drives: Size) -> List<u8> {
  List.filled_by(data_drives, source => {
    if drive >= data_drives { inverses[drive ^ source] } else if drive == source { 1 } else { 0 }
  })
}

// Pads the shares to one size, and returns what each drive holds.
pub fn encode_stripe(shares: [List<u8>], drives: Size) -> List<List<u8>> {
  height = shares.map(share => share.size).max() else 0
  List.filled_by(drives, drive => {
    var held = List.filled(height, u8(0))
    for source, factor in recipe(drive, shares.size) {
      add_multiple(edit held, factor, shares[source])
    }

    held
  })
}

// Returns a data drive's padded share, if the working drives determine it.
pub fn recover(stripe: [List<u8>], data_drives: Size, is_down: [Bool], wanted: Size) -> List<u8>? {
  // Each working drive gives an equation: its recipe, and then its bytes.
  var rows = List<List<u8>>()
  for drive, held in stripe {
    if not is_down[drive] { rows.push(recipe(drive, data_drives) + held) }
  }

  // This is Gauss-Jordan elimination.
  var solved = 0
  for column in 0..data_drives {
    found = rows[solved..].find_where(row => row[column] != 0) else continue
    rows.swap(solved, solved + found)
    scale = inverses[rows[solved][column]]
    pivot = rows[solved].map(byte => times(scale, byte))
    for edit row in rows { add_multiple(edit row, row[column], pivot) }
    rows[solved] = pivot
    solved += 1
  }

  answer = try rows.first_where(row => row[..data_drives] == recipe(wanted, data_drives))
  copy answer[data_drives..]
}
