// Lemmas about dividing a block.
part of scanner

// Whether these cover a block up to `end`, and each starts before `stop`.
spec fn divide(pieces: [Piece], block: [u8], block_start: Int, stop: Int, end: Int) -> Bool {
  cover(pieces, block_start, block_start + end) and every piece in pieces {
    piece.start < block_start + stop
      and is_in(piece, block, block_start)
      and is_large_enough(piece, block_start + block.size)
  }
}

spec fn differ_only_in_ids(a: [Piece], b: [Piece]) -> Bool {
  a.size == b.size and every at, piece in a {
    piece.size == b[at].size and piece.start == b[at].start and piece.bytes == b[at].bytes
  }
}

proof fn ids_make_no_difference(
  a: [Piece],
  b: [Piece],
  block: [u8],
  block_start: Int,
  stop: Int,
  end: Int,
) {
  require differ_only_in_ids(a, b), divide(b, block, block_start, stop, end)
  claim divide(a, block, block_start, stop, end)
}
