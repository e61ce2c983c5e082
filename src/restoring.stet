// Puts a release together from its chunks.
import cores
import io
import ./drives { Reader }
import ./store_index { StoreIndex }

// This many chunks are in memory at once, which is 32 MiB at most.
const batch_size = 512

// Rebuilding a chunk reads most of the drives, so the more there are, the fewer chunks a core
// takes.
const cells_in_job = 256

pub data Broken {}

// Whether these have the digests of the chunks at these positions, one for one and in order.
spec fn are_chunks(index: StoreIndex, positions: [u32], chunks: [List<u8>]) -> Bool {
  chunks.size == positions.size
    and every at, chunk in chunks { index.is_chunk(positions[at], chunk) }
}

// Passes the recipe's chunks to `add`. If one is lost it passes none, unless that happens
// meanwhile. For proofs, it returns all that it passed.
pub fn restore<E>(
  index: StoreIndex,
  files: [io.File?],
  recipe: [u32],
  add: fn([u8]) fails E,
) -> ProofOnly<List<List<u8>>> {
  claim if succeeds { are_chunks(index, recipe, result) }

  // The first batch is fetched whole before any of it is passed on, so it needs no trial.
  for batch in recipe[min(batch_size, recipe.size)..].chunks(batch_size) {
    _ = fetch_batch(index, files, batch)
  }

  var passed: ProofOnly<List<List<u8>>> = proof_only([]), done = 0
  while done < recipe.size {
    chunks = fetch_batch(index, files, recipe[done..min(done + batch_size, recipe.size)])
    for chunk in chunks { add(chunk) }
    passed = proof_only(passed + chunks)
    done += chunks.size
  }

  passed
}

fn fetch_batch(index: StoreIndex, files: [io.File?], positions: [u32]) -> List<List<u8>> {
  claim if succeeds { are_chunks(index, positions, result) }

  jobs = positions.chunks(cells_in_job.ceil_div(files.size)).list()
  found = run_jobs(index, files, jobs)
  var chunks = List<List<u8>>()
  for at, fetched in take found {
    invariant are_chunks(index, jobs[..at].flat_map(job => job), chunks)

    chunks.append(fetched)
  }

  chunks
}

fn run_jobs(index: StoreIndex, files: [io.File?], jobs: [[u32]]) -> List<List<List<u8>>> {
  claim if succeeds {
    result.size == jobs.size and every at, chunks in result { are_chunks(index, jobs[at], chunks) }
  }

  cores.map(jobs, job => fetch_each(index, files, job))
}

fn fetch_each(index: StoreIndex, files: [io.File?], positions: [u32]) -> List<List<u8>> {
  claim if succeeds { are_chunks(index, positions, result) }

  var reader = Reader.new(index, files), chunks = List<List<u8>>()
  for at, position in positions {
    invariant are_chunks(index, positions[..at], chunks)

    chunks.push(reader.fetch(index.map.chunk(position)) else fail Broken {})
  }

  chunks
}
