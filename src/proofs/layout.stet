// Lemmas about laying chunks out.
part of layout

proof fn stays_in_share(offset: Int, size: Int, end: Int, share: Int, total: Int, shares: Int) {
  require offset >= 0, size >= 0, shares > 0
  claim if is_in_share(offset, end, share, total, shares) and offset + size / 2 < end {
    drive_for(offset, size, total, shares) == share
  }
}

pub proof fn no_parity_takes_no_space(placements: [Placement], drives: Int) {
  require every chunk in placements { chunk.strength == 0 }
  claim extra_space(placements, drives) == 0
}

// Every chunk has some bytes, so a share that has one of them isn't empty.
pub proof fn chunk_is_in_a_share(
  chunks: [Chunk],
  strengths: [u8],
  drives: [Int],
  shares: [Share],
  at: Int,
) {
  require 0 <= at < chunks.size, strengths.size == chunks.size, drives.size == chunks.size
  require share_bytes(shares, strengths[at], drives[at])
    == bytes_on(chunks, strengths, drives, chunks.size, strengths[at], drives[at])
  claim any share in shares {
    share.bytes > 0 and share.strength == strengths[at] and share.drive == drives[at]
  }

  chunk_adds_bytes(chunks, strengths, drives, chunks.size, at)
}

proof fn chunk_adds_bytes(chunks: [Chunk], strengths: [u8], drives: [Int], end: Int, at: Int) {
  require 0 <= at < chunks.size, strengths.size == chunks.size, drives.size == chunks.size
  require 0 <= end <= chunks.size
  claim bytes_on(chunks, strengths, drives, end, strengths[at], drives[at])
    >= if at < end { 1 } else { 0 }

  if end > 0 { chunk_adds_bytes(chunks, strengths, drives, end - 1, at) }
}
