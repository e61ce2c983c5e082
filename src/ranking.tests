import ./chunker { ChunkSize }
import ./plain { Demand }
import ./samples { catalog_with }

fn strengths(
  pairs: [(Int, Int)],
  drives: DriveCount,
  allowance: Size,
  top: u8,
  required: Size = 0,
) -> List<u8> {
  catalog = catalog_with(pairs.map(((size, weight)) => Demand { size, weight }))
  policy = Ranking.new(catalog, drives, required).policy_for(allowance, top)
  layout.place(catalog, drives, policy).strengths
}

// On four drives, the three steps for 60 bytes cost 20, 40 and 120 bytes of parity.
test "a much heavier chunk takes two steps before a light one takes any" {
  chunks = [(60, 1), (60, 30)]
  expect strengths(chunks, 4, 19, 3) == [0, 0]
  expect strengths(chunks, 4, 21, 3) == [0, 1]
  expect strengths(chunks, 4, 61, 3) == [0, 2]
  expect strengths(chunks, 4, 81, 3) == [1, 2]
  expect strengths(chunks, 4, 361, 3) == [3, 3]
  expect strengths(chunks, 4, 361, 1) == [1, 1]
}

test "chunks of similar weight all take a step before any takes two" {
  expect strengths([(60, 10), (60, 30), (60, 20)], 4, 61, 3) == [1, 1, 1]
}

test "a tie is split in the catalog's order" {
  expect strengths(List.filled(4, (60, 7)), 4, 50, 3) == [1, 1, 0, 0]
}

test "small chunks make it worth reaching past a large one" {
  small_ones = List.filled(10, (6, 9))
  expect strengths([(60, 500), (60, 10)] + small_ones, 4, 61, 3) == List.filled(12, u8(1))
}

test "a required chunk takes its first step before any other takes a second" {
  chunks = [(60, 1), (60, 30)]
  expect strengths(chunks, 4, 0, 3, required: 2) == [1, 1]
  expect strengths(chunks, 4, 61, 3, required: 2) == [1, 1]
  expect strengths(chunks, 4, 81, 3, required: 2) == [1, 2]
}

// With the large chunk's bytes counted against it, the last would lose to the first's second step.
test "what a required chunk costs isn't held against the lighter ones" {
  chunks = [(6, 20), (600, 10), (12, 9)]
  expect strengths(chunks, 4, 207, 3, required: 2) == [1, 1, 1]
}

test "the parity stays within the allowance" (
  pairs: List<(ChunkSize, u32)>,
  drives: DriveCount,
  allowance: u32,
) {
  chunks = pairs.map(((size, weight)) => (Int(size), Int(weight)))
  var parity = 0.0
  for at, strength in strengths(chunks, drives, allowance, u8(drives - 1)) {
    parity += F64(chunks[at].0 * strength) / F64(drives - strength)
  }

  // The slack is for rounding. The planner's test of the real budget is exact.
  expect parity <= F64(allowance) + 0.001
}
