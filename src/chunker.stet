// Divides bytes at content-defined boundaries.
//
// A chunk ends where a rolling hash of the last 64 bytes is small, so an insertion moves only the
// boundaries near it. As in FastCDC, the test is strict until the chunk reaches its normal size and
// lenient afterward, which keeps most chunks close to that size.
part proofs/chunker

import splitmix

pub const min_size = 2 * 1024
const normal_size = 8 * 1024
pub const max_size = 64 * 1024

// Each step shifts the hash left by one bit, so it forgets a byte after this many steps.
const window = 64

// A hash is below the strict limit once in 2^15 bytes, and below the lenient one once in 2^11.
const strict_limit: u64 = 1 << 49
const lenient_limit: u64 = 1 << 53

// An edited chunk's end is looked for this far from where it was.
const longest_move = 2 * 1024

// The search is unrolled over this many bytes.
const group_size = 16

// The strict test's range is searched as three stretches side by side, four bytes at a time.
const stretch = (normal_size - min_size) / 3
const stride = 4
const strict_group = 2 * stride

const gear: [u64; 256] = gear_table(0)

// What each of a stride's bytes adds to the hash, once the whole stride has been rolled in.
const stride_gear: [[u64; 256]; stride] = [gear_table(3), gear_table(2), gear_table(1), gear]

pub type ChunkSize = Int where 1 <= it <= max_size

fn gear_table(shift: u8) -> [u64; 256] {
  var entries = [u64(0); 256], state = u64(0)
  for edit entry in entries { entry = splitmix.next(edit state) <<% shift }
  entries
}

// A chunk lies within the content, and is only smaller than the least size if it takes all of it.
pub spec fn is_allowed_size(size: Int, content: [u8]) -> Bool {
  size <= min(content.size, max_size) and (size >= min_size or size == content.size)
}

// The hash of the bytes from `start` up to `end`, with no limit on its bits.
spec fn rolled(content: [u8], start: Int, end: Int) -> Int {
  claim result >= 0
  decreases max(end - start, 0)

  if not 0 <= start < end <= content.size { return 0 }
  2 * rolled(content, start, end - 1) + gear[Int(content[end - 1])]
}

spec fn hash_at(content: [u8], end: Int) -> Int {
  opaque

  claim 0 <= result < 1 << 64

  rolled(content, end - window, end) % (1 << 64)
}

// Whether a chunk at the front of `content` would end here, if it hadn't already.
spec fn is_boundary(content: [u8], size: Int) -> Bool {
  size >= min_size
    and hash_at(content, size) < if size < normal_size { strict_limit } else { lenient_limit }
}

pub spec fn has_no_boundary(content: [u8], start: Int, end: Int) -> Bool {
  every size in start..end { not is_boundary(content, size) }
}

// The first chunk ends at the first boundary, or where it has to. Only one size does that.
pub spec fn is_first_chunk(size: Int, content: [u8]) -> Bool {
  is_allowed_size(size, content)
    and has_no_boundary(content, 0, size)
    and (size == min(max_size, content.size) or is_boundary(content, size))
}

// Once two releases have a boundary at the same place in some content that they share, they cut it
// alike. The exception is a chunk that only ended because its release did.
pub proof fn shared_content_is_cut_alike(a: [u8], b: [u8], size: Int, other: Int) {
  require is_first_chunk(size, a), is_first_chunk(other, b)
  require size < a.size, b.starts_with(a[..size])
  claim other == size

  same_bytes_same_hashes(a, 0, b, 0, size)
}

// Returns the size of the chunk at the front of `content`, which has to be either the whole rest of
// a release or at least `max_size` bytes of it.
pub fn first_chunk_size(content: [u8]) -> ChunkSize {
  require content.size > 0
  claim is_first_chunk(result, content)

  if content.size <= min_size { return content.size }
  if content.size <= normal_size {
    return first_boundary(content, min_size, content.size, strict_limit) else content.size
  }

  end = min(max_size, content.size)
  strict_boundary(content) else first_boundary(content, normal_size, end, lenient_limit) else end
}

// Returns what `first_chunk_size` would, for content that's probably an edit of `original`. That
// has to be a chunk, so it has no boundary inside it, and the parts that are unchanged can be
// skipped.
pub fn edited_chunk_size(content: [u8], original: [u8]) -> ChunkSize {
  require content.size > 0
  claim is_allowed_size(result, content)
  claim if has_no_boundary(original, 0, original.size) { is_first_chunk(result, content) }

  usable = content.first_items(max_size)
  start = max(min_size, min(usable.common_prefix(original).size + 1, original.size))

  // The original's end has probably moved a little. Any place will do, as the bytes are compared.
  nearby = max(original.size - longest_move, 0)
  ending = original.last_items(16)
  found = usable.slice(nearby, min(original.size + longest_move, usable.size))?.find_bytes(ending)
    else return first_chunk_size(content)
  end = nearby + found + ending.size
  moved = end - original.size

  // From here to `end`, each hash is one that the original passed.
  unchanged = max(end - usable[..end].common_suffix(original).size + window, min_size + moved)

  proof {
    same_bytes_same_hashes(usable, 0, original, 0, usable.common_prefix(original).size)
    kept = usable[..end].common_suffix(original).size
    same_bytes_same_hashes(usable, end - kept, original, original.size - kept, kept)
    prove every size in 0..usable.size { is_boundary(usable, size) == is_boundary(content, size) }

    // This is why the searches below can skip these two ranges.
    if has_no_boundary(original, 0, original.size) {
      prove has_no_boundary(usable, 0, start)
      prove every size in unchanged..end {
        hash_at(usable, size) == hash_at(original, size - moved)
          and not is_boundary(original, size - moved)
          and (normal_size <= size < normal_size + moved or not is_boundary(usable, size))
      }
    }
  }

  // It passed only the strict test before its normal size, which may not be enough after a move.
  boundary_between(usable, start, min(unchanged, end))
    else boundary_between(usable, max(start, normal_size), min(normal_size + moved, end))
    else boundary_between(usable, max(start, end), usable.size)
    else usable.size
}

// Returns the first boundary from `start` up to `end`, by whichever test applies.
fn boundary_between(content: [u8], start: Int, end: Int) -> Size? {
  require start >= min_size, end <= content.size
  claim has_no_boundary(content, start, result else end)
  claim if result is some(size) { start <= size < end and is_boundary(content, size) }

  middle = max(start, min(normal_size, end))
  if start < middle and first_boundary(content, start, middle, strict_limit) is some(size) {
    return size
  }

  if middle < end { first_boundary(content, middle, end, lenient_limit) } else { none }
}

// Whether the first chunk of `content` has this size, supposing that it isn't shorter.
pub fn can_end_at(content: [u8], size: Size) -> Bool {
  claim if result { is_allowed_size(size, content) }
  claim if has_no_boundary(content, 0, size) { result == is_first_chunk(size, content) }

  if size > min(max_size, content.size) { return false }
  if size == min(max_size, content.size) { return true }

  limit = if size < normal_size { strict_limit } else { lenient_limit }
  size >= min_size and hash_before(content, size) < limit
}

// Each step of a hash has to wait for the one before, so this runs three hashes at once.
fn strict_boundary(content: [u8]) -> Size? {
  require content.size >= normal_size
  claim is_first_below(result, content, min_size, normal_size, strict_limit)

  // The first position that a hash tests is the one after the next byte that it takes. An array of
  // the three wouldn't stay in registers.
  var first = hash_before(content, min_size - 1)
  var second = hash_before(content, min_size + stretch - 1)
  var third = hash_before(content, min_size + 2 * stretch - 1)

  var start: Size = 0
  while start + strict_group <= stretch {
    invariant start % strict_group == 0 and start <= stretch
    invariant are_searched(content, 3, start)

    // Each hash is one byte short of the next position to test in its stretch.
    invariant first == hash_at(content, min_size + start - 1)
      and second == hash_at(content, min_size + stretch + start - 1)
      and third == hash_at(content, min_size + 2 * stretch + start - 1)

    var ahead = [first, second, third]
    if not may_have_boundary(content, start, edit ahead) {
      (first, second, third) = (ahead[0], ahead[1], ahead[2])
    } else if boundary_in_group(content, 0, start, edit first) is some(size) {
      return size
    } else if boundary_in_group(content, 1, start, edit second) is some(size) {
      return in_earlier_stretch(content, 1, start) else size
    } else if boundary_in_group(content, 2, start, edit third) is some(size) {
      return in_earlier_stretch(content, 2, start) else size
    }

    start += strict_group
  }

  none
}

inline fn boundary_in_group(content: [u8], part: Size, start: Size, edit hash: u64) -> Size? {
  spec from = min_size + part * stretch + start
  proved require hash == hash_at(content, from - 1)
  claim is_first_below(result, content, from, from + strict_group, strict_limit)
  claim if result is none { hash == hash_at(content, from + strict_group - 1) }

  position = min_size + part * stretch + start
  for at, byte in content[position - 1..][..strict_group] {
    invariant hash == hash_at(content, position + at - 1)
      and none_below(content, position, position + at, strict_limit)

    proof rolling_moves_window(content, position + at - 1)
    hash = roll(hash, byte)
    if hash < strict_limit { return position + at }
  }

  none
}

// Takes a group of bytes from each stretch, and shifts the hashes only once in a stride. Partway
// through one, a hash is then too far to the left, and has lost its top bits. What's left of it
// still rules out nearly every position.
inline fn may_have_boundary(content: [u8], start: Size, edit hashes: [u64; 3]) -> Bool {
  require start + strict_group <= stretch, content.size >= normal_size
  proved require every part in 0..3 {
    hashes[part] == hash_at(content, min_size + part * stretch + start - 1)
  }

  claim if not result {
    every part in 0..3 {
      from = min_size + part * stretch + start
      none_below(content, from, from + strict_group, strict_limit)
        and hashes[part] == hash_at(content, from + strict_group - 1)
    }
  }

  for step in 0..strict_group {
    for part in 0..3 {
      invariant every each in 0..3 {
        is_partway(
          content,
          min_size + each * stretch + start,
          step + Int(each < part),
          hashes[each],
        )
      }

      proof one_more_step(content, min_size + part * stretch + start, step, hashes[part])
      byte = content[start + (min_size + part * stretch + step - 1)]
      if step % stride == 0 { hashes[part] = hashes[part] <<% stride }
      hashes[part] = hashes[part] +% stride_gear[step % stride][Int(byte)]
      if hashes[part] < strict_limit << (stride - 1) { return true }
    }
  }

  false
}

// Searches what's left of the stretches before this one.
fn in_earlier_stretch(content: [u8], part: Size, searched: Size) -> Size? {
  require part < 3, searched < stretch, content.size >= normal_size
  proved require are_searched(content, part, searched)
  claim is_first_below(result, content, min_size, min_size + part * stretch, strict_limit)

  for start in min_size..min_size + part * stretch by stretch {
    invariant (start - min_size) % stretch == 0
      and none_below(content, min_size, start, strict_limit)

    if first_boundary(content, start + searched, start + stretch, strict_limit) is some(size) {
      return size
    }
  }

  none
}

// Returns the first position from `start` up to `end` where the hash is below the limit.
fn first_boundary(content: [u8], start: Size, end: Size, limit: u64) -> Size? {
  require window <= start <= end <= content.size
  claim is_first_below(result, content, start, end, limit)

  var hash = hash_before(content, start)
  start + try find_boundary(
    content[start..end],
    limit,
    edit hash,
    proof_only(content),
    proof_only(start),
  )
}

inline fn hash_before(content: [u8], end: Size) -> u64 {
  require window <= end <= content.size
  claim result == hash_at(content, end)

  var hash = u64(0)
  spec var done = end - window
  for start in end - window..end by stride {
    invariant start == done
      and (end - done) % stride == 0
      and hash == rolled(content, end - window, done) % (1 << 64)

    var added = u64(0)
    for step in 0..stride {
      added = added +% stride_gear[step][Int(content[start + step])]
    }

    proof one_more_stride(content, end - window, start, hash, added)
    hash = (hash <<% stride) +% added
    spec done += stride
  }

  hash
}

inline fn roll(hash: u64, byte: u8) -> u64 { (hash <<% 1) +% gear[Int(byte)] }

// Rolls bytes into the hash until it's below the limit, and returns how many that took.
// For proofs, `content` is at this offset in `whole`.
inline fn find_boundary(
  content: [u8],
  limit: u64,
  edit hash: u64,
  whole: ProofOnly<List<u8>>,
  offset: ProofOnly<Size>,
) -> Size? {
  proved require is_within(content, whole, offset) and hash == hash_at(whole, offset)
  claim none_below(whole, offset, offset + (result else content.size), limit)
  claim if result is some(size) {
    size < content.size and hash_at(whole, offset + size) < limit
  }

  // Each step has to wait for the one before, so this takes two at once, and works out the hash
  // between them on the side. The plain loop below finds the boundary within the last group.
  var start: Size = 0
  while start + group_size <= content.size {
    var ahead = hash
    if has_boundary(
      content[start..start + group_size],
      limit,
      edit ahead,
      whole,
      proof_only(offset + start),
    ) {
      break
    }

    hash = ahead
    start += group_size
  }

  for at, byte in content[start..] {
    invariant hash == hash_at(whole, offset + start + at)
      and none_below(whole, offset, offset + start + at, limit)

    if hash < limit { return start + at }
    proof rolling_moves_window(whole, offset + start + at)
    hash = roll(hash, byte)
  }

  none
}

inline fn has_boundary(
  group: [u8],
  limit: u64,
  edit hash: u64,
  whole: ProofOnly<List<u8>>,
  offset: ProofOnly<Size>,
) -> Bool {
  require group.size == group_size
  proved require is_within(group, whole, offset) and hash == hash_at(whole, offset)
  claim result
    or (none_below(whole, offset, offset + group_size, limit)
      and hash == hash_at(whole, offset + group_size))

  for pair in 0..group_size / 2 {
    invariant hash == hash_at(whole, offset + 2 * pair)
      and none_below(whole, offset, offset + 2 * pair, limit)

    proof rolling_two_at_once(whole, offset + 2 * pair, hash)
    first = gear[Int(group[2 * pair])]
    second = gear[Int(group[2 * pair + 1])]
    if hash < limit or (hash <<% 1) +% first < limit { return true }
    hash = (hash <<% 2) +% ((first <<% 1) +% second)
  }

  false
}
