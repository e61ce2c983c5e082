import ./fixtures { noise }

fn split(content: [u8]) -> List<List<u8>> {
  var chunks = List<List<u8>>(), at = 0
  while at < content.size {
    size = first_chunk_size(content[at..])
    chunks.push(copy content[at..at + size])
    at += size
  }

  chunks
}

// Hashes each window from scratch.
fn plain_first_chunk_size(content: [u8]) -> Int {
  for size in 2048..min(content.size, 65_536) {
    var hash = u64(0)
    for age in 0..64 { hash = hash +% (gear[Int(content[size - 1 - age])] <<% age) }
    if hash.leading_zeros() >= if size < 8192 { 15 } else { 11 } { return size }
  }

  min(content.size, 65_536)
}

test "the rolling hash finds the plain version's boundaries" {
  content = noise(each(0..16), 20_000)
  expect first_chunk_size(content) == plain_first_chunk_size(content)
}

// Returns a window of bytes whose hash is below the strict limit.
fn strict_ending() -> List<u8> {
  content = noise(0, 200_000)
  for end in window..content.size {
    if hash_before(content, end) < strict_limit { return copy content[end - window..end] }
  }

  panic("one in 2^15 is")
}

const ending: List<u8> = strict_ending()

// These are at the ends of the stretches and at each step of a stride, in both orders of finding.
const planted = [2047, 2048, 2049, 3002, 3003, 4095, 4096, 4200, 6143, 6144, 6150, 8191, 8192]

test "of two boundaries, the first is found, whichever stretches they're in" {
  var content = List.filled(each(8192, 9000), u8(0))
  (first, second) = (planted[each(0..planted.size)], planted[each(0..planted.size)])
  if second < first + window and second != first { return }
  for end in [first, second] { content[end - window..end].copy_from(ending) }

  expected = if first >= min_size {
    first
  } else if second >= min_size {
    second
  } else {
    content.size
  }

  expect first_chunk_size(content) == expected
}

test "generated content is cut where the plain version cuts it" (seed: u32, size: u16) {
  content = noise(seed, 1 + size % 12_000)
  expect first_chunk_size(content) == plain_first_chunk_size(content)
}

test "content may end at or beside any of the limits" {
  content = noise(1, each(1, 64, 2047, 2048, 2049, 8191, 8192, 8193))
  expect first_chunk_size(content) == plain_first_chunk_size(content)
}

test "content with no boundary is cut at the largest size" {
  expect split(List.filled(140_000, u8(0))).map(chunk => chunk.size) == [65_536, 65_536, 8928]
}

test "chunks of noise are near the normal size, and add up to the content" {
  content = noise(2, 1_000_000)
  chunks = split(content)
  expect 95 <= chunks.size <= 120
  expect chunks.flat_map(chunk => copy chunk) == content
}

test "an insertion changes only the chunks near it" {
  content = noise(3, 400_000)
  at = each(0, 123_456, 399_999)
  known = Set.of(split(content))
  edited = split(concat([content[..at], "an insertion", content[at..]]))
  expect 1 <= edited.count(chunk => not known.has(chunk)) <= 2
}

fn check_edit(original: [u8], content: [u8]) {
  if content.is_empty() { return }
  expect edited_chunk_size(content, original) == first_chunk_size(content)
}

// The original may be a release's last chunk, and the edit may bring a boundary of its own.
test "skipping what an edit left alone finds the same boundary" (
  seed: u8,
  cut: u16,
  at: u16,
  removed: u8,
  added: u8,
  brings_boundary: Bool,
) {
  before = noise(seed, 24_000)
  original = before[..min(first_chunk_size(before), 1 + Int(cut))]
  start = at % original.size
  inserted = noise(added, 9 * Int(added)) + (if brings_boundary { ending[..] } else { [] })
  check_edit(original, concat([before[..start], inserted, before[start + 9 * Int(removed)..]]))
}

// Returns a window whose hash passes the lenient test and not the strict one.
fn weak_ending() -> List<u8> {
  content = noise(0, 20_000)
  for end in window..content.size {
    if strict_limit <= hash_before(content, end) < lenient_limit {
      return copy content[end - window..end]
    }
  }

  panic("one in 2^11 is")
}

const lenient_ending: List<u8> = weak_ending()

test "a move can bring a boundary past the least size or the normal size" {
  (limit, planted_ending) = each((min_size, ending), (normal_size, lenient_ending))
  var before = List.filled(14_000, u8(0))
  before[limit - 10 - window..limit - 10].copy_from(planted_ending)
  before[12_000 - window..12_000].copy_from(ending)
  expect first_chunk_size(before) == 12_000

  moved = each(9, 10, 11, 2000, 2100)
  content = concat([before[..600], List.filled(moved, u8(0)), before[600..]])
  expect edited_chunk_size(content, before[..12_000])
    == if moved < 10 { 12_009 } else { limit - 10 + moved }
}

test "a boundary is found at the very start or end of an edit, and content may be cut off" {
  var before = List.filled(14_000, u8(0))
  before[12_000 - window..12_000].copy_from(ending)

  // The original differs from the content in just one byte of the planted window.
  end = each(2048, 5000, 8192, 11_000)
  var content = copy before
  content[end - window..end].copy_from(ending)
  var original = copy content[..12_000]
  original[end - each(1, 2, 50)] ^= 0x55
  expect first_chunk_size(original) == 12_000
  check_edit(original, content[..each(end, end + 1, 11_999, 12_000, 14_000)])
}
