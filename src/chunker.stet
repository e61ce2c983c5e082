// Divides bytes at content-defined boundaries.
//
// A chunk ends where a rolling hash of the last 64 bytes is small, so an insertion moves only the
// boundaries near it. As in FastCDC, the test is strict until the chunk reaches its normal size and
// lenient afterward, which keeps most chunks close to that size.
import splitmix

const min_size = 2 * 1024
const normal_size = 8 * 1024
pub const max_size = 64 * 1024

// Each step shifts the hash left by one bit, so it forgets a byte after this many steps.
const window = 64

// A hash is below the strict limit once in 2^15 bytes, and below the lenient one once in 2^11.
const strict_limit: u64 = 1 << 49
const lenient_limit: u64 = 1 << 53

// The search is unrolled over this many bytes.
const group_size = 16

const gear: [u64; 256] = gear_table()

pub type ChunkSize = Int where 1 <= it <= max_size

fn gear_table() -> [u64; 256] {
  var entries = [u64(0); 256], state = u64(0)
  for edit entry in entries { entry = splitmix.next(edit state) }
  entries
}

// Returns the size of the chunk at the front of `content`, which has to be either the whole rest of
// a release or at least `max_size` bytes of it.
pub fn first_chunk_size(content: [u8]) -> ChunkSize {
  require content.size > 0
  claim result <= content.size
  claim result >= min_size or result == content.size

  if content.size <= min_size { return content.size }
  normal = min(normal_size, content.size)
  end = min(max_size, content.size)

  // No chunk ends before `min_size`, so hashing starts just one window earlier.
  var hash = u64(0)
  for byte in content[min_size - window..min_size] { hash = roll(hash, byte) }

  if find_boundary(content[min_size..normal], strict_limit, edit hash) is some(at) {
    return min_size + at
  }

  if find_boundary(content[normal..end], lenient_limit, edit hash) is some(at) {
    return normal + at
  }

  end
}

inline fn roll(hash: u64, byte: u8) -> u64 { (hash <<% 1) +% gear[Int(byte)] }

// Rolls bytes into the hash until it's below the limit, and returns how many that took.
inline fn find_boundary(content: [u8], limit: u64, edit hash: u64) -> Size? {
  // Each step has to wait for the one before, so this takes two at once, and works out the hash
  // between them on the side. The plain loop below finds the boundary within the last group.
  var start: Size = 0
  while start + group_size <= content.size {
    var ahead = hash
    if has_boundary(content[start..start + group_size], limit, edit ahead) { break }
    hash = ahead
    start += group_size
  }

  for at, byte in content[start..] {
    if hash < limit { return start + at }
    hash = roll(hash, byte)
  }

  none
}

inline fn has_boundary(group: [u8], limit: u64, edit hash: u64) -> Bool {
  require group.size == group_size

  for pair in 0..group_size / 2 {
    first = gear[Int(group[2 * pair])]
    second = gear[Int(group[2 * pair + 1])]
    if hash < limit or (hash <<% 1) +% first < limit { return true }
    hash = (hash <<% 2) +% ((first <<% 1) +% second)
  }

  false
}
