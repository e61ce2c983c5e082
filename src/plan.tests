import ./samples { Sample, catalog_of, piece_named }

type SmallBudget = Int where 0 <= it <= 400

test "the shared chunk outlives a drive, and a private one doesn't" {
  // Chunk 0 has one byte, so a budget of one byte copies it and protects nothing else.
  catalog = catalog_of([
    Sample { downloads: 50, chunks: [0] },
    Sample { downloads: 30, chunks: [0, 1] },
    Sample { downloads: 20, chunks: [0, 3] },
    Sample { downloads: 10, chunks: [] },
  ])

  plan = Plan.new(catalog, 2, 1)
  expect plan.placements.map(chunk => (chunk.strength, chunk.drive)) == [(1, 0), (0, 0), (0, 1)]
  expect plan.survivors([false, false]) == [true, true, true, true]
  expect plan.survivors([true, false]) == [true, false, true, true]
  expect plan.survivors([false, true]) == [true, true, false, true]
  expect plan.survivors([true, true]) == [false, false, false, true]
}

test "survivors match a walk over each release's own chunks" (
  samples: List<Sample>,
  budget: SmallBudget,
  is_down: [Bool; 4],
) {
  plan = Plan.new(catalog_of(samples), 4, budget)
  expected = samples.map(sample => sample.chunks.all(name => {
    at = plan.catalog.chunks.find_where(chunk => chunk.digest == piece_named(name).digest)
      else panic("every chunk is in the catalog")
    chunk = plan.placements[at]
    not is_down[chunk.drive] or is_down.count(down => down) <= chunk.strength
  }))

  expect plan.survivors(is_down) == expected
}
