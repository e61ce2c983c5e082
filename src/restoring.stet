// Puts a release together from its chunks.
import cores
import io
import ./drives { Reader }
import ./store_index { StoreIndex }

// This many chunks are in memory at once, which is 32 MiB at most.
const batch_size = 512

// Rebuilding a chunk reads most of the drives, so the more there are, the fewer chunks a core
// takes.
const cells_in_job = 256

pub data Broken {}

// Passes the recipe's chunks to `add`. If one is lost it passes none, unless that happens
// meanwhile.
pub fn restore<E>(index: StoreIndex, files: [io.File?], recipe: [u32], add: fn([u8]) fails E) {
  // The first batch is fetched whole before any of it is passed on, so it needs no trial.
  for batch in recipe[min(batch_size, recipe.size)..].chunks(batch_size) {
    _ = fetch_batch(index, files, batch)
  }

  for batch in recipe.chunks(batch_size) {
    for chunk in fetch_batch(index, files, batch) { add(chunk) }
  }
}

fn fetch_batch(index: StoreIndex, files: [io.File?], positions: [u32]) -> List<List<u8>> {
  jobs = positions.chunks(cells_in_job.ceil_div(files.size)).list()
  var chunks = List<List<u8>>()
  for fetched in take cores.map(jobs, job => fetch_each(index, files, job)) {
    chunks.append(fetched)
  }

  chunks
}

fn fetch_each(index: StoreIndex, files: [io.File?], positions: [u32]) -> List<List<u8>> {
  var reader = Reader.new(index, files), chunks = List<List<u8>>()
  for position in positions {
    chunks.push(reader.fetch(index.map.chunk(position)) else fail Broken {})
  }

  chunks
}
