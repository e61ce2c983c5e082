// Divides a plan's releases into chunks again, and checks them against the plan.
//
// A plan says which chunks a release has, but not in what order. This finds that out. Unlike the
// scan, it takes the SHA-256 of every chunk each time, so what it passes on is what it checked.
import io
import sha256
import ./chunker
import ./hasher { Digest }
import ./plan_file { Contents }
import ./references { Span }
import ./store_index { Recipe }

// A release is read this much at a time.
const block_size = 512 * 1024

pub type Intake {
  contents: read Contents,
  positions: Map<Digest, u32>,
  chunk_counts: List<Int>,  // How many different chunks each release has.
}

pub fn Intake.new(contents: Contents) -> Intake {
  catalog = contents.plan.catalog
  var positions = Map<Digest, u32>(), uses = List.filled(catalog.lists.count(), 0)
  for position, chunk in catalog.chunks {
    positions[contents.digests.at(position)] = u32(position)
    uses[chunk.dependents] += 1
  }

  // Each count is first the difference from the one before.
  var chunk_counts = List.filled(catalog.downloads.size + 1, 0)
  for list, count in uses {
    for span in catalog.lists.spans_of(list) {
      chunk_counts[span.first] += count
      chunk_counts[Int(span.last) + 1] -= count
    }
  }

  for release in 1..chunk_counts.size { chunk_counts[release] += chunk_counts[release - 1] }

  Intake { contents, positions, chunk_counts }
}

pub data OtherChunks { release: Size }

// Returns the release's recipe, or fails unless the file has just the chunks that the plan gives
// it. `keep` is given the position and the bytes of each chunk that no earlier release has, once.
pub fn Intake.read(
  self,
  release: Size,
  file: io.File,
  keep: fn(u32, [u8]) fails io.Error,
) -> Recipe {
  catalog = @contents.plan.catalog
  var recipe = List<u32>(), seen = Set<u32>()
  each_chunk(file, chunk => {
    position = @positions.get(sha256.sha256(chunk)) else fail OtherChunks { release }
    planned = catalog.chunks[position]
    releases = catalog.lists.spans_of(planned.dependents)
    if chunk.size != planned.size or not has(releases, release) { fail OtherChunks { release } }

    recipe.push(position)
    if seen.add(position) and releases[0].first == release { keep(position, chunk) }
  })

  if seen.size != @chunk_counts[release] { fail OtherChunks { release } }
  recipe
}

fn has(releases: [Span], release: Size) -> Bool {
  next = releases.get(releases.partition_point(span => span.last < release)) else return false
  next.first <= release
}

fn each_chunk<E>(file: io.File, use: fn([u8]) fails E | io.Error) {
  size = file.size()
  var offset = 0
  while offset < size {
    block = file.read_exact(offset, min(block_size, size - offset)) else fail file.error(:changed)

    // A boundary mustn't depend on where a block ends.
    stop = if offset + block.size == size { block.size } else { block.size - chunker.max_size + 1 }
    var used = 0
    while used < stop {
      chunk_size = chunker.first_chunk_size(block[used..])
      use(block[used..used + chunk_size])
      used += chunk_size
    }

    offset += used
  }
}
