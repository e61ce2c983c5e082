// Makes sure that each of a release's chunks can be had, before any is given out.
//
// Rebuilding a chunk reads and checks most of the drives. A release's chunks lie along one drive
// after another, so in their own order, each lost drive would take a pass over the whole store. The
// trial goes by offset, which takes one pass, and remembers enough to make fetching them cheap.
import cores
import io
import ./drive_map { Cell, Place }
import ./drives { Reader }
import ./store_index { StoreIndex }

const chunks_in_job = 64

// A core rebuilds from about this many bytes at a time, on all the drives together.
const job_bytes = 8 * 1024 * 1024

pub data Broken {}

pub type Trial {
  rebuilt: Map<Place, List<u8>> = Map(),
  damage: Set<Place> = Set(),  // The cells that couldn't be used to rebuild others.
}

// It keeps up to `room` bytes of the chunks that it rebuilds.
pub fn Trial.run(index: StoreIndex, files: [io.File?], recipe: [u32], room: Size) -> Trial {
  positions = most_repeated_first(recipe, index.contents.plan.catalog.chunks.size)
  lost = cores.map(positions.chunks(chunks_in_job).list(), job => unreadable(index, files, job))

  var by_offset = Map<Int, List<Wanted>>(), total = 0
  for cell in lost.flatten() {
    total += cell.size
    job = cell.offset / (job_bytes / files.size)
    by_offset.get_or_insert(job, []).push(Wanted { cell, is_kept: total <= room })
  }

  jobs = by_offset.values().sorted_by(job => job[0].cell.offset)
  cores.fold(jobs, :any_order, Trial {}, job => rebuild(index, files, job), Trial.absorb)
}

// Returns each of the recipe's chunks once.
fn most_repeated_first(recipe: [u32], chunk_count: Size) -> List<u32> {
  var repeats = List.filled(chunk_count, 0), positions = List<u32>()
  for position in recipe {
    if repeats[position] == 0 { positions.push(position) }
    repeats[position] += 1
  }

  positions.sort_by_int(position => -repeats[position])
  positions
}

fn unreadable(index: StoreIndex, files: [io.File?], positions: [u32]) -> List<Cell> {
  cells = positions.map(position => index.map.chunk(position))
  cells.filter(cell => drives.read_cell(index, files, cell) is none)
}

data Wanted { cell: Cell, is_kept: Bool }

fn rebuild(index: StoreIndex, files: [io.File?], job: [Wanted]) -> Trial {
  var reader = Reader.new(index, files), rebuilt = Map<Place, List<u8>>()
  for Wanted { cell, is_kept } in job {
    content = reader.rebuild(cell) else fail Broken {}
    if is_kept { rebuilt[cell.place()] = content }
  }

  Trial { rebuilt, damage: Set.of(reader.damage_found()) }
}

fn Trial.absorb(edit self, take other: Trial) {
  for place, content in other.rebuilt { @rebuilt[place] = content }
  @damage.add_all(other.damage)
}

// Returns one of the release's chunks, or none if it has been lost since the trial.
pub fn Trial.fetch(self, index: StoreIndex, files: [io.File?], position: u32) -> List<u8>? {
  claim if result is some(content) { index.is_chunk(position, content) }

  cell = index.map.chunk(position)
  if @rebuilt.get(cell.place()) is some(content) and index.is_right(cell, content) {
    return content
  }

  if drives.read_cell(index, files, cell) is some(content) { return content }
  if drives.rebuild_around(index, files, @damage, cell) is some(content) { return content }

  // Another drive has gone bad since the trial, so each has to be checked again.
  var reader = Reader.new(index, files)
  reader.rebuild(cell)
}
