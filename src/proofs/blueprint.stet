// Lemmas that tie a run of chunks, as the code lays it out, to the whole blueprint.
part of blueprint

// Whether these are the sizes and strengths of the blueprint's chunks from `first` on.
pub spec fn Blueprint.has_run(self, first: Int, chunks: [Chunk], strengths: [u8]) -> Bool {
  0 <= first
    and first + chunks.size <= @chunks.size
    and strengths.size == chunks.size
    and every at, chunk in chunks {
      chunk.size == @chunks[first + at].size and strengths[at] == @strength(first + at)
    }
}

// Whether this has, for each class, its bytes among the chunks before `end`.
pub spec fn Blueprint.has_dealt(self, end: Int, dealt: [Size]) -> Bool {
  dealt.size == @floor + @bars.size + 1
    and every strength, bytes in dealt { bytes == @bytes_before(end, strength) }
}

pub proof fn run_has_bytes(
  whole: Blueprint,
  first: Int,
  chunks: [Chunk],
  strengths: [u8],
  end: Int,
  strength: Int,
) {
  require whole.has_run(first, chunks, strengths), 0 <= end <= chunks.size
  claim whole.bytes_before(first + end, strength)
    == whole.bytes_before(first, strength) + layout.bytes_in(chunks, strengths, end, strength)

  if end > 0 {
    run_has_bytes(whole, first, chunks, strengths, end - 1, strength)
  }
}

pub proof fn run_has_drives(
  whole: Blueprint,
  first: Int,
  chunks: [Chunk],
  strengths: [u8],
  before: [Size],
  totals: [Size],
) {
  require whole.has_run(first, chunks, strengths)
  require whole.has_dealt(first, before), whole.has_dealt(whole.chunks.size, totals)

  spec drives = layout.drives_for(chunks, strengths, before, totals, whole.drives)
  claim every at in 0..chunks.size { drives[at] == whole.drive(first + at) } by {
    run_has_bytes(whole, first, chunks, strengths, at, strengths[at])
    unfold whole.drive(first + at)
    unfold whole.strength(first + at)
  }
}
