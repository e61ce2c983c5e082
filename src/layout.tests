import ./chunker { ChunkSize }
import ./plain { Demand }
import ./samples { catalog_with, placements_in }

type Small = Int where 1 <= it <= 6

fn demands_of(pairs: [(ChunkSize, Int)]) -> List<Demand> {
  pairs.map(((size, weight)) => Demand { size, weight })
}

// Checks that the layout is the plain one, class for class.
fn placed(demands: [Demand], drives: DriveCount, policy: Policy) -> List<plain.Placement> {
  catalog = catalog_with(demands)
  found = place(catalog, drives, policy)
  placements = placements_in(catalog, found)
  expect placements == plain.place(demands, drives, policy)
  expect found.classes(catalog, drives) == plain.classes(placements, drives)
  expect found.overhead(catalog, drives) == plain.overhead(placements, drives)
  placements
}

test "generated chunks and bars get the plain layout" (
  pairs: List<(ChunkSize, Small)>,
  bars: [(Small, Small); 3],
  data_drives: Small,
  floor: u8,
) {
  policy = Policy {
    floor: if floor < 128 { 0 } else { 253 - u8(data_drives) },
    bars: bars.map(((weight, position)) => Bar { weight, position }),
  }

  _ = placed(
    pairs.map(((size, weight)) => Demand { size, weight }),
    policy.top() + data_drives,
    policy,
  )
}

test "a layout worked by hand" {
  demands = demands_of([(10, 1), (30, 90), (20, 5), (25, 80), (10, 1), (40, 5), (7, 5)])
  policy = Policy {
    floor: 0,
    bars: [Bar { weight: 5, position: 5 }, Bar { weight: 80, position: 3 }],
  }

  placements = placed(demands, 4, policy)
  expect placements.map(chunk => chunk.strength) == [0, 2, 1, 2, 0, 1, 0]
  expect placements.map(chunk => chunk.drive) == [0, 0, 0, 1, 2, 2, 3]

  found = plain.classes(placements, 4)
  expect found.map(class => class.parity()) == [0, 40, 60, 0]
  expect found.map(class => class.padding()) == [0, 60, 5, 0]
  expect plain.overhead(placements, 4) == 165
}

test "the strongest class is a copy on every drive" {
  placements = placed(demands_of([(10, 1), (5, 1)]), 256, Policy { floor: 255 })
  expect placements.all(chunk => chunk.drive == 0)
  expect plain.overhead(placements, 256) == 255 * 15
}

test "even bars that are out of order never favor a lighter chunk" (
  weights: List<Small>,
  bars: [(Small, Small); 3],
) {
  policy = Policy { floor: 1, bars: bars.map(((weight, position)) => Bar { weight, position }) }
  placements = placed(weights.map(weight => Demand { size: 1, weight }), 5, policy)
  for a in placements {
    for b in placements { expect a.weight <= b.weight or a.strength >= b.strength }
  }
}

test "no drive's share is more than one chunk above the average" (
  sizes: List<ChunkSize>,
  data_drives: Small,
) {
  drives = data_drives + 2
  placements = placed(sizes.map(size => Demand { size, weight: 1 }), drives, Policy { floor: 2 })
  class = plain.classes(placements, drives)[2]
  expect class.height() <= class.bytes.ceil_div(data_drives) + (sizes.max() else 0)
  expect class.loads[data_drives..] == [0, 0] and class.padding() >= 0
  expect placements.map(chunk => chunk.drive).is_sorted()
}

test "dealing in two goes gives the same drives, and shares that add up to the loads" (
  pairs: List<(ChunkSize, Small)>,
  cut: u8,
) {
  policy = Policy { floor: 0, bars: [Bar { weight: 3, position: 2 }] }
  demands = pairs.map(((size, weight)) => Demand { size, weight })
  expected = plain.place(demands, 4, policy)
  chunks = catalog_with(demands).chunks
  strengths = expected.map(chunk => chunk.strength)
  totals = plain.classes(expected, 4).map(class => class.bytes)

  middle = cut % (chunks.size + 1)
  before = plain.classes(expected[..middle], 4).map(class => class.bytes)
  first = deal(chunks[..middle], strengths[..middle], [0; 4], totals, 4)
  second = deal(chunks[middle..], strengths[middle..], before, totals, 4)
  expect first.0 + second.0 == expected.map(chunk => chunk.drive)

  var loads: List<List<Size>> = List.filled(4, [0, 0, 0, 0])
  for share in first.1 + second.1 { loads[share.strength][share.drive] += share.bytes }
  expect loads == plain.classes(expected, 4).map(class => copy class.loads)
}
