// Lemmas about dividing a block.
part of scanner

// Whether these cover a block up to `end`, and each starts before `stop`.
spec fn divide(pieces: [Piece], block: [u8], block_start: Int, stop: Int, end: Int) -> Bool {
  cover(pieces, block_start, block_start + end) and every piece in pieces {
    piece.start < block_start + stop
      and is_in(piece, block, block_start)
      and is_large_enough(piece, block_start + block.size)
  }
}
