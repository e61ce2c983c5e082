// The bytes that tests share: files that earlier builds saved, and made-up content for releases.
import random

// It has 5 releases and 8 chunks.
pub const first_format_plan: [u8] = embed "fixtures/first-format.plan"

// The index of that plan's store. It has the digests of the parity, so it also holds later builds
// to the same drives' files.
pub const first_format_index: [u8] = embed "fixtures/first-format.index"

// The proofs only tie the reader and the writer to each other, so both could change together, or
// chunks could be cut or dealt another way. A store that followed a saved plan would be misled.
pub const second_format_plan: [u8] = embed "fixtures/second-format.plan"

// It has the same chunks as that one, in the classes that the planner now chooses.
pub const replanned: [u8] = embed "fixtures/replanned.plan"

pub fn noise(seed: Int, size: Size) -> List<u8> {
  var rng = random.new(seed)
  rng.bytes(size)
}

pub fn numbered_lines(first: Int, last: Int) -> Text {
  var text = ""
  for number in first..=last { text.add("{number}\n") }
  text
}
