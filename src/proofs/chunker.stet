// Lemmas about the rolling hash.
part of chunker

spec fn none_below(content: [u8], start: Int, end: Int, limit: Int) -> Bool {
  every size in start..end { hash_at(content, size) >= limit }
}

spec fn is_first_below(found: Size?, content: [u8], start: Int, end: Int, limit: Int) -> Bool {
  none_below(content, start, found else end, limit)
    and if found is some(size) { start <= size < end and hash_at(content, size) < limit }
}

// Whether the first stretches have no boundary in their first `searched` positions.
spec fn are_searched(content: [u8], parts: Int, searched: Int) -> Bool {
  (parts < 1 or none_below(content, min_size, min_size + searched, strict_limit))
    and (parts < 2
      or none_below(content, min_size + stretch, min_size + stretch + searched, strict_limit))
    and (parts < 3
      or none_below(
        content,
        min_size + 2 * stretch,
        min_size + 2 * stretch + searched,
        strict_limit,
      ))
}

spec fn is_within(part: [u8], whole: [u8], offset: Int) -> Bool {
  window <= offset
    and offset + part.size <= whole.size <= 1 << 56
    and part == whole[offset..offset + part.size]
}

proof fn gears_are_shifted(byte: u8) {
  claim stride_gear[0][Int(byte)] == gear[Int(byte)] <<% 3
  claim stride_gear[1][Int(byte)] == gear[Int(byte)] <<% 2
  claim stride_gear[2][Int(byte)] == gear[Int(byte)] <<% 1
  claim stride_gear[3][Int(byte)] == gear[Int(byte)]
}

proof fn oldest_byte_is_highest(content: [u8], start: Int, end: Int) {
  require 0 <= start < end <= content.size
  claim rolled(content, start, end)
    == gear[Int(content[start])] * (1 << (end - start - 1)) + rolled(content, start + 1, end)
  decreases end - start

  if end > start + 1 { oldest_byte_is_highest(content, start, end - 1) }
}

proof fn rolling_moves_window(content: [u8], end: Int) {
  require window <= end < content.size
  claim hash_at(content, end + 1)
    == (2 * hash_at(content, end) + gear[Int(content[end])]) % (1 << 64)

  oldest_byte_is_highest(content, end - window, end + 1)
}

proof fn rolling_two_at_once(content: [u8], end: Int, hash: u64) {
  require window <= end < content.size - 1, hash == hash_at(content, end)

  spec first = gear[Int(content[end])]
  spec second = gear[Int(content[end + 1])]
  claim hash_at(content, end + 1) == (hash <<% 1) +% first
  claim hash_at(content, end + 2) == (hash <<% 2) +% ((first <<% 1) +% second)

  rolling_moves_window(content, end)
}

proof fn one_more_stride(content: [u8], start: Int, end: Int, hash: u64, added: u64) {
  require 0 <= start <= end <= content.size - stride,
    hash == rolled(content, start, end) % (1 << 64)
  require added
    == stride_gear[0][Int(content[end])]
      +% stride_gear[1][Int(content[end + 1])]
      +% stride_gear[2][Int(content[end + 2])]
      +% stride_gear[3][Int(content[end + 3])]
  claim (hash <<% stride) +% added == rolled(content, start, end + stride) % (1 << 64)

  gears_are_shifted(content[end])
  gears_are_shifted(content[end + 1])
  gears_are_shifted(content[end + 2])
}

// Whether the first `steps` positions from `from` aren't boundaries, and this is the hash after
// them, shifted left by the steps that remain in the stride.
spec fn is_partway(content: [u8], from: Int, steps: Int, hash: u64) -> Bool {
  scale = match steps.floor_mod(stride) {
    0 => 1
    1 => 8
    2 => 4
    else => 2
  }

  none_below(content, from, from + steps, strict_limit)
    and hash == hash_at(content, from + steps - 1) * scale % (1 << 64)
}

proof fn one_more_step(content: [u8], from: Int, step: Int, hash: u64) {
  require window < from,
    0 <= step,
    from + step <= content.size,
    is_partway(content, from, step, hash)

  spec shifted = if step % stride == 0 { hash <<% stride } else { hash }
  spec next = shifted +% stride_gear[step % stride][Int(content[from + step - 1])]
  claim next < strict_limit << (stride - 1) or is_partway(content, from, step + 1, next)

  gears_are_shifted(content[from + step - 1])
  rolling_moves_window(content, from + step - 1)
}

proof fn same_bytes_roll_alike(a: [u8], a_start: Int, b: [u8], b_start: Int, size: Int) {
  require 0 <= a_start, 0 <= b_start, 0 <= size, a_start + size <= a.size, b_start + size <= b.size
  require every at in 0..size { a[a_start + at] == b[b_start + at] }
  claim rolled(a, a_start, a_start + size) == rolled(b, b_start, b_start + size)

  if size > 0 { same_bytes_roll_alike(a, a_start, b, b_start, size - 1) }
}

// A hash depends only on the window of bytes before it, and not on where that is.
proof fn same_bytes_same_hashes(a: [u8], a_start: Int, b: [u8], b_start: Int, size: Int) {
  require 0 <= a_start, 0 <= b_start, 0 <= size, a_start + size <= a.size, b_start + size <= b.size
  require a[a_start..a_start + size] == b[b_start..b_start + size]
  claim every end in a_start + window..a_start + size + 1 {
    hash_at(a, end) == hash_at(b, end - a_start + b_start)
  } by {
    same_bytes_roll_alike(a, end - window, b, end - a_start + b_start - window, window)
  }
}
