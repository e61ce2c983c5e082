// Lemmas about laying chunks out.
part of layout

proof fn stays_in_share(offset: Int, size: Int, end: Int, share: Int, total: Int, shares: Int) {
  require offset >= 0, size >= 0, shares > 0
  claim if is_in_share(offset, end, share, total, shares) and offset + size / 2 < end {
    drive_for(offset, size, total, shares) == share
  }
}

pub proof fn no_parity_takes_no_space(placements: [Placement], drives: Int) {
  require every chunk in placements { chunk.strength == 0 }
  claim extra_space(placements, drives) == 0
}
