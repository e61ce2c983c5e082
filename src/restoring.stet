// Puts a release together from its chunks.
import cores
import io
import ./store_index { StoreIndex }
import ./trial { Broken, Trial }

// This many chunks are in memory at once, which is 32 MiB at most.
const batch_size = 512

const chunks_in_job = 8

// Up to this many bytes of lost chunks are rebuilt only once. Any others are rebuilt again.
const usual_room = 32 * 1024 * 1024

// Whether these have the digests of the chunks at these positions, one for one and in order.
spec fn are_chunks(index: StoreIndex, positions: [u32], chunks: [List<u8>]) -> Bool {
  chunks.size == positions.size
    and every at, chunk in chunks { index.is_chunk(positions[at], chunk) }
}

// Passes the recipe's chunks to `add`. If one is lost it passes none, unless that happens
// meanwhile. For proofs, it returns all that it passed.
pub fn restore<E>(
  index: StoreIndex,
  files: [io.File?],
  recipe: [u32],
  room: Size = usual_room,
  add: fn([u8]) fails E,
) -> ProofOnly<List<List<u8>>> {
  claim if succeeds { are_chunks(index, recipe, result) }

  tried = Trial.run(index, files, recipe, room)
  var passed: ProofOnly<List<List<u8>>> = proof_only([]), done = 0
  while done < recipe.size {
    chunks = fetch_batch(index, files, tried, recipe[done..min(done + batch_size, recipe.size)])
    for chunk in chunks { add(chunk) }
    passed = proof_only(passed + chunks)
    done += chunks.size
  }

  passed
}

fn fetch_batch(
  index: StoreIndex,
  files: [io.File?],
  tried: Trial,
  positions: [u32],
) -> List<List<u8>> {
  claim if succeeds { are_chunks(index, positions, result) }

  jobs = positions.chunks(chunks_in_job).list()
  found = run_jobs(index, files, tried, jobs)
  var chunks = List<List<u8>>()
  for at, fetched in take found {
    invariant are_chunks(index, jobs[..at].flat_map(job => job), chunks)

    chunks.append(fetched)
  }

  chunks
}

fn run_jobs(
  index: StoreIndex,
  files: [io.File?],
  tried: Trial,
  jobs: [[u32]],
) -> List<List<List<u8>>> {
  claim if succeeds {
    result.size == jobs.size and every at, chunks in result { are_chunks(index, jobs[at], chunks) }
  }

  cores.map(jobs, job => fetch_each(index, files, tried, job))
}

fn fetch_each(
  index: StoreIndex,
  files: [io.File?],
  tried: Trial,
  positions: [u32],
) -> List<List<u8>> {
  claim if succeeds { are_chunks(index, positions, result) }

  var chunks = List<List<u8>>()
  for position in positions {
    chunks.push(tried.fetch(index, files, position) else fail Broken {})
  }

  chunks
}
