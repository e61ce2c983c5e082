import ./samples { Sample, catalog_of, names_in, piece_named, weights_of }

fn Catalog.dependent_counts(self) -> List<Int> {
  sizes = @list_sizes()
  @chunks.map(chunk => sizes[chunk.dependents])
}

test "a release counts once for a chunk that it repeats" {
  catalog = catalog_of([
    Sample { downloads: 100, chunks: [0, 1, 0] },
    Sample { downloads: 20, chunks: [] },
    Sample { downloads: 3, chunks: [2, 0, 2] },
  ])

  expect weights_of(catalog) == [103, 100, 3]
  expect catalog.dependent_counts() == [2, 1, 1]
  expect catalog.stored_bytes() == 22
}

test "chunks, counts and weights match a plain search of the releases" (samples: List<Sample>) {
  names = names_in(samples)
  catalog = catalog_of(samples)
  expect catalog.chunks.map(chunk => Int(chunk.size)) == names.map(name => piece_named(name).size)
  for at, name in names {
    dependents = samples.filter(sample => sample.chunks.has(name))
    expect catalog.dependent_counts()[at] == dependents.size
    expect weights_of(catalog)[at] == dependents.sum(sample => Int(sample.downloads))
  }
}

test "releases with the same chunks take one span in all" {
  sample = Sample { downloads: 1, chunks: [0, 1, 2, 3, 4, 5, 6, 7, 7] }
  expect catalog_of(List.filled(50, sample)).lists.spans.size == 1
}

test "the heaviest come first, and ties stay in order" (samples: List<Sample>) {
  catalog = catalog_of(samples.map(sample => Sample { ..sample, downloads: sample.downloads % 3 }))
  positions = List.filled_by(catalog.chunks.size, at => u32(at))
  expect catalog.heaviest_first() == positions.sorted_by(at => -catalog.weight_at(at))
}
