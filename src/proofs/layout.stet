// Lemmas about laying chunks out.
part of layout

pub proof fn no_parity_takes_no_space(placements: [Placement], drives: Int) {
  require every chunk in placements { chunk.strength == 0 }
  claim extra_space(placements, drives) == 0
}

// Every chunk has some bytes, so a share that has one of them isn't empty.
pub proof fn chunk_is_in_a_share(
  chunks: [Chunk],
  strengths: [u8],
  drives: [Int],
  shares: [Share],
  at: Int,
) {
  require 0 <= at < chunks.size, strengths.size == chunks.size, drives.size == chunks.size
  require share_bytes(shares, strengths[at], drives[at])
    == bytes_on(chunks, strengths, drives, chunks.size, strengths[at], drives[at])
  claim any share in shares {
    share.bytes > 0 and share.strength == strengths[at] and share.drive == drives[at]
  }
}

proof fn empty_class_takes_no_space(placements: [Placement], strength: Int, drives: Int) {
  require every chunk in placements { chunk.strength != strength }
  claim extra_in_class(placements, strength, drives) == 0
}

proof fn first_classes_add_up(classes: [Class], placements: [Placement], drives: Int, end: Int) {
  require are_classes_of(classes, placements, drives), 1 <= end <= drives
  claim classes[..min(end, classes.size)].sum(class => class.extra())
    == range_list(1, end).sum(strength => extra_in_class(placements, strength, drives))

  if end > 1 {
    first_classes_add_up(classes, placements, drives, end - 1)
    if end > classes.size { empty_class_takes_no_space(placements, end - 1, drives) }
  }
}

pub proof fn classes_add_up(classes: [Class], placements: [Placement], drives: Int) {
  require are_classes_of(classes, placements, drives)
  claim classes.sum(class => class.extra()) == extra_space(placements, drives)

  first_classes_add_up(classes, placements, drives, drives)
}
