// Lemmas that tie a run of chunks, as the code lays it out, to the whole blueprint.
part of blueprint

// Whether these are the sizes and strengths of the blueprint's chunks from `first` on.
pub spec fn Blueprint.has_run(self, first: Int, chunks: [Chunk], strengths: [u8]) -> Bool {
  0 <= first
    and first + chunks.size <= @chunks.size
    and strengths.size == chunks.size
    and every at, chunk in chunks {
      chunk.size == @chunks[first + at].size and strengths[at] == @strength(first + at)
    }
}

// Whether this has, for each class, its bytes among the chunks before `end`.
pub spec fn Blueprint.has_dealt(self, end: Int, dealt: [Size]) -> Bool {
  dealt.size == @floor + @bars.size + 1
    and every strength, bytes in dealt { bytes == @bytes_before(end, strength) }
}

pub proof fn run_has_bytes(
  whole: Blueprint,
  first: Int,
  chunks: [Chunk],
  strengths: [u8],
  end: Int,
  strength: Int,
) {
  require whole.has_run(first, chunks, strengths), 0 <= end <= chunks.size
  claim whole.bytes_before(first + end, strength)
    == whole.bytes_before(first, strength) + layout.bytes_in(chunks, strengths, end, strength)

  if end > 0 {
    run_has_bytes(whole, first, chunks, strengths, end - 1, strength)
  }
}

pub proof fn run_has_drives(
  whole: Blueprint,
  first: Int,
  chunks: [Chunk],
  strengths: [u8],
  before: [Size],
  totals: [Size],
) {
  require whole.has_run(first, chunks, strengths)
  require whole.has_dealt(first, before), whole.has_dealt(whole.chunks.size, totals)

  spec drives = layout.drives_for(chunks, strengths, before, totals, whole.drives)
  claim every at in 0..chunks.size { drives[at] == whole.drive(first + at) } by {
    run_has_bytes(whole, first, chunks, strengths, at, strengths[at])
  }
}

// Whether the chunk at this position is one of the release's, and is lost.
pub spec fn Blueprint.breaks(self, at: Int, release: Int, is_down: [Bool]) -> Bool {
  0 <= at < @chunks.size
    and includes(@chunks[at].releases, release)
    and not can_be_read_or_rebuilt(@strength(at), @drive(at), is_down)
}

// The bytes that a class has on a drive, among the chunks before `end`.
pub spec fn Blueprint.load_before(self, end: Int, strength: Int, drive: Int) -> Int {
  if not 0 < end <= @chunks.size { return 0 }
  is_there = @strength(end - 1) == strength and @drive(end - 1) == drive
  @load_before(end - 1, strength, drive) + if is_there { @chunks[end - 1].size } else { 0 }
}

pub proof fn run_has_load(
  whole: Blueprint,
  first: Int,
  chunks: [Chunk],
  strengths: [u8],
  drives: [Int],
  end: Int,
  strength: Int,
  drive: Int,
) {
  require whole.has_run(first, chunks, strengths), 0 <= end <= chunks.size
  require drives.size == chunks.size,
    every at in 0..chunks.size { drives[at] == whole.drive(first + at) }
  claim whole.load_before(first + end, strength, drive)
    == whole.load_before(first, strength, drive)
      + layout.bytes_on(chunks, strengths, drives, end, strength, drive)

  if end > 0 {
    run_has_load(whole, first, chunks, strengths, drives, end - 1, strength, drive)
  }
}

// Whether these add up to what the chunks from `first` up to `end` put on each drive.
pub spec fn Blueprint.has_shares(self, first: Int, end: Int, shares: [layout.Share]) -> Bool {
  every strength in 0..256 {
    every drive in 0..256 {
      layout.share_bytes(shares, strength, drive)
        == @load_before(end, strength, drive) - @load_before(first, strength, drive)
    }
  }
}

// Whether these are just the releases that have a lost chunk from `first` up to `end`.
pub spec fn Blueprint.has_losses(
  self,
  first: Int,
  end: Int,
  lost: [Span],
  is_down: [Bool],
) -> Bool {
  every release in 0..@downloads.size {
    includes(lost, release) == any at in first..end { @breaks(at, release, is_down) }
  }
}

pub proof fn placements_add_up(whole: Blueprint, end: Int, strength: Int, drive: Int) {
  require 0 <= end <= whole.chunks.size
  claim layout.class_bytes(whole.placements()[..end], strength) == whole.bytes_before(end, strength)
  claim layout.load(whole.placements()[..end], strength, drive)
    == whole.load_before(end, strength, drive)

  if end > 0 { placements_add_up(whole, end - 1, strength, drive) }
}
