import random

fn noise(seed: Int, size: Size) -> List<u8> {
  var rng = random.new(seed)
  rng.bytes(size)
}

fn split(content: [u8]) -> List<List<u8>> {
  var chunks = List<List<u8>>(), at = 0
  while at < content.size {
    size = first_chunk_size(content[at..])
    chunks.push(copy content[at..at + size])
    at += size
  }

  chunks
}

// Hashes each window from scratch.
fn plain_first_chunk_size(content: [u8]) -> Int {
  for size in 2048..min(content.size, 65_536) {
    var hash = u64(0)
    for age in 0..64 { hash = hash +% (gear[Int(content[size - 1 - age])] <<% age) }
    if hash.leading_zeros() >= if size < 8192 { 15 } else { 11 } { return size }
  }

  min(content.size, 65_536)
}

test "the rolling hash finds the plain version's boundaries" {
  content = noise(each(0..16), 20_000)
  expect first_chunk_size(content) == plain_first_chunk_size(content)
}

test "content may end at or beside any of the limits" {
  content = noise(1, each(1, 64, 2047, 2048, 2049, 8191, 8192, 8193))
  expect first_chunk_size(content) == plain_first_chunk_size(content)
}

test "content with no boundary is cut at the largest size" {
  expect split(List.filled(140_000, u8(0))).map(chunk => chunk.size) == [65_536, 65_536, 8928]
}

test "chunks of noise are near the normal size, and add up to the content" {
  content = noise(2, 1_000_000)
  chunks = split(content)
  expect 95 <= chunks.size <= 120
  expect chunks.flat_map(chunk => copy chunk) == content
}

test "an insertion changes only the chunks near it" {
  content = noise(3, 400_000)
  at = each(0, 123_456, 399_999)
  known = Set.of(split(content))
  edited = split(concat([content[..at], "an insertion", content[at..]]))
  expect 1 <= edited.count(chunk => not known.has(chunk)) <= 2
}
