// Works out the SHA-256 digests of many chunks, sixteen at a time.
//
// With AVX-512, that's over twice as fast as the processor's own instructions for SHA-256. A chunk
// is copied into a free lane, and once all are full they run until the shortest has finished.
import sha256
import cpu/simd512
import ./chunker

pub type Digest = [u8; 32]

// `tag` is whatever number the chunk was added with.
pub data Hashed { tag: u32, digest: Digest }

const lanes = 16
const block_size = 64

// Padding adds one block to the largest chunk.
const lane_size = chunker.max_size + block_size

// A word of each lane.
type Row = [u32; lanes]

// These are from FIPS 180-4.
const initial_state: [u32; 8] = [
  0x6a09e667, 0xbb67ae85, 0x3c6ef372, 0xa54ff53a, 0x510e527f, 0x9b05688c, 0x1f83d9ab, 0x5be0cd19,
]

const round_constants: [u32; 64] = [
  0x428a2f98, 0x71374491, 0xb5c0fbcf, 0xe9b5dba5, 0x3956c25b, 0x59f111f1, 0x923f82a4, 0xab1c5ed5,
  0xd807aa98, 0x12835b01, 0x243185be, 0x550c7dc3, 0x72be5d74, 0x80deb1fe, 0x9bdc06a7, 0xc19bf174,
  0xe49b69c1, 0xefbe4786, 0x0fc19dc6, 0x240ca1cc, 0x2de92c6f, 0x4a7484aa, 0x5cb0a9dc, 0x76f988da,
  0x983e5152, 0xa831c66d, 0xb00327c8, 0xbf597fc7, 0xc6e00bf3, 0xd5a79147, 0x06ca6351, 0x14292967,
  0x27b70a85, 0x2e1b2138, 0x4d2c6dfc, 0x53380d13, 0x650a7354, 0x766a0abb, 0x81c2c92e, 0x92722c85,
  0xa2bfe8a1, 0xa81a664b, 0xc24b8b70, 0xc76c51a3, 0xd192e819, 0xd6990624, 0xf40e3585, 0x106aa070,
  0x19a4c116, 0x1e376c08, 0x2748774c, 0x34b0bcb5, 0x391c0cb3, 0x4ed8aa4a, 0x5b9cca4f, 0x682e6ff3,
  0x748f82ee, 0x78a5636f, 0x84c87814, 0x8cc70208, 0x90befffa, 0xa4506ceb, 0xbef9a3f7, 0xc67178f2,
]

pub type Hasher {
  uses_lanes: Bool,
  bytes: List<u8>,  // It has `lane_size` bytes for each lane.
  state: [Row; 8] = [[0; lanes]; 8],
  tags: [u32; lanes] = [0; lanes],
  blocks_done: [Size; lanes] = [0; lanes],  // It's 0 in a free lane.
  blocks_left: [Size; lanes] = [0; lanes],  // So is this.
  finished: List<Hashed> = [],
}

// That depends on the processor, so this times both ways, for under a millisecond. The digests are
// the same either way. Taking each one's best time allows for interruptions and for warming up.
pub fn lanes_are_faster() -> Bool {
  chunk = [u8(0); 1024]
  var hashers = [Hasher.new(false), Hasher.new(true)], best = [forever; 2]
  for _ in 0..10 {
    for way in 0..2 {
      start = Clock.monotonic()
      for lane in 0..lanes { hashers[way].add(u32(lane), chunk) }
      best[way] = min(best[way], Clock.monotonic() - start)
    }
  }

  best[1] < best[0]
}

pub fn Hasher.new(uses_lanes: Bool) -> Hasher {
  Hasher { uses_lanes, bytes: List.filled(if uses_lanes { lanes * lane_size } else { 0 }, u8(0)) }
}

// The chunk's digest may not be finished until more have been added, or `finish` is called.
pub fn Hasher.add(edit self, tag: u32, chunk: [u8]) {
  require chunk.size <= chunker.max_size

  if not @uses_lanes {
    @finished.push(Hashed { tag, digest: sha256.sha256(chunk) })
    return
  }

  lane = @blocks_left.find(0) else panic("a lane is always left free")
  blocks = (chunk.size + 9).ceil_div(block_size)
  edit padded = @bytes[lane * lane_size..lane * lane_size + blocks * block_size]
  padded[..chunk.size].copy_from(chunk)
  padded[chunk.size..].fill(0)
  padded[chunk.size] = 0x80
  padded.store_be64(padded.size - 8, u64(8 * chunk.size))

  for word in 0..8 { @state[word][lane] = initial_state[word] }
  @tags[lane] = tag
  @blocks_left[lane] = blocks
  if not @blocks_left.has(0) { @run_until_one_ends() }
}

// Finishes every chunk that has been added.
pub fn Hasher.finish(edit self) {
  while @blocks_left.any(left => left > 0) { @run_until_one_ends() }
}

// Returns the digests that were finished since the last call, in no particular order.
pub fn Hasher.take_finished(edit self) -> List<Hashed> { replace(edit @finished, []) }

fn Hasher.run_until_one_ends(edit self) {
  var blocks: Size = lane_size / block_size, starts: [Size; lanes] = [0; lanes]
  for lane, left in @blocks_left {
    if left > 0 { blocks = min(blocks, left) }
    starts[lane] = lane * lane_size + @blocks_done[lane] * block_size
  }

  // A free lane hashes whatever it last held, and the result is ignored.
  compress(edit @state, @bytes, starts, blocks)

  for lane in 0..lanes {
    if @blocks_left[lane] == 0 { continue }
    @blocks_left[lane] -= blocks
    @blocks_done[lane] += blocks
    if @blocks_left[lane] > 0 { continue }

    var digest = [u8(0); 32]
    for word in 0..8 { digest.store_be32(4 * word, @state[word][lane]) }
    @finished.push(Hashed { tag: @tags[lane], digest })
    @blocks_done[lane] = 0
  }
}

// Adds this many blocks of `bytes` to each lane's state, from where that lane starts.
simd fn compress(edit state: [Row; 8], bytes: [u8], starts: [Size; lanes], blocks: Size) {
  simd512.enable()  // Without this, each row would take two vectors.
  for block in 0..blocks {
    var by_lane = [[u32(0); 16]; lanes]
    for lane in 0..lanes {
      start = starts[lane] + block * block_size
      message = bytes[start..start + block_size]
      for word in 0..16 { by_lane[lane][word] = message.load_be32(4 * word) }
    }

    // Four riffles swap a square's rows with its columns.
    var schedule = riffle(riffle(riffle(riffle(by_lane)))), working = copy state
    for round in 0..64 {
      if round >= 16 { extend_schedule(edit schedule, round) }
      mix(edit working, schedule[round % 16], round)
    }

    for word in 0..8 {
      for lane in 0..lanes { state[word][lane] = state[word][lane] +% working[word][lane] }
    }
  }
}

// Interleaves each row of the top half with the same row of the bottom half.
inline fn riffle(rows: [Row; 16]) -> [Row; 16] {
  var riffled = [[u32(0); lanes]; 16]
  for row in 0..16 {
    for lane in 0..lanes {
      from = row % 2 * 8 + lane / 2
      riffled[row][lane] = if lane % 2 == 0 { rows[row / 2][from] } else { rows[8 + row / 2][from] }
    }
  }

  riffled
}

// The schedule is a ring of its last 16 words.
inline fn extend_schedule(edit schedule: [Row; 16], round: Size) {
  for lane in 0..lanes {
    early = schedule[(round + 1) % 16][lane]
    late = schedule[(round + 14) % 16][lane]
    schedule[round % 16][lane] = schedule[round % 16][lane]
      +% (early.rotate_right(7) ^ early.rotate_right(18) ^ (early >> 3))
      +% schedule[(round + 9) % 16][lane]
      +% (late.rotate_right(17) ^ late.rotate_right(19) ^ (late >> 10))
  }
}

// One round. The standard's variables a to h stay where they are, and their names move instead.
inline fn mix(edit working: [Row; 8], words: Row, round: Size) {
  require round < 64

  for lane in 0..lanes {
    a = working[(64 - round) % 8][lane]
    b = working[(65 - round) % 8][lane]
    c = working[(66 - round) % 8][lane]
    d = working[(67 - round) % 8][lane]
    e = working[(68 - round) % 8][lane]
    f = working[(69 - round) % 8][lane]
    g = working[(70 - round) % 8][lane]
    h = working[(71 - round) % 8][lane]

    sum = h
      +% round_constants[round]
      +% words[lane]
      +% (g ^ (e & (f ^ g)))
      +% (e.rotate_right(6) ^ e.rotate_right(11) ^ e.rotate_right(25))
    working[(67 - round) % 8][lane] = d +% sum
    working[(71 - round) % 8][lane] = sum
      +% ((a & b) | (c & (a | b)))
      +% (a.rotate_right(2) ^ a.rotate_right(13) ^ a.rotate_right(22))
  }
}
