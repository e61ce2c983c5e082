// A buffer for reading blocks, in which earlier blocks stay until it comes round to them again.
//
// A position counts all the laps before it, so it's never used for two different bytes.

const cache_line = 64

// The current block is from `start` up to `end`. What follows it is from the last lap.
pub type Ring { bytes: List<u8>, lap_position: Size = 0, start: Size = 0, end: Size = 0 }

pub fn Ring.new(size: Size) -> Ring { Ring { bytes: List.filled(size, u8(0)) } }

pub fn Ring.block(self) -> [u8] { @bytes[@start..@end] }

// The position of the block's first byte.
pub fn Ring.position(self) -> Size { @lap_position + @start }

// Moves on to a block of this size. It begins with the last `held` bytes of the current one, and
// `fill` has to supply the rest.
pub fn Ring.advance<E>(edit self, held: Size, size: Size, fill: fn(edit [u8]) fails E) {
  require held <= size <= @bytes.size - cache_line, held <= @end - @start
  claim if succeeds {
    @block().size == size and @block()[..held] == (old self).block().last_items(held)
  }

  // A read is quickest if it keeps the file's alignment.
  @start = if held == 0 { @end.round_up(cache_line) } else { @end - held }
  if @start + size > @bytes.size {
    @bytes.copy_items(@end - held, @start % cache_line, held)
    @start %= cache_line
    @lap_position += @bytes.size
  }

  @end = @start + size
  fill(edit @bytes[@start + held..@end])
}

// Returns bytes that were in one block, unless any of them may have been overwritten.
pub fn Ring.get(self, position: Size, size: Size) -> [u8]? {
  offset = position - @lap_position
  if offset >= 0 { return @bytes[offset..offset + size] }
  if offset + @bytes.size >= @end { @bytes[offset + @bytes.size..][..size] } else { none }
}
