// Writes a new store: the chunks, then their parity, and last the index.
import cores
import io
import sha256
import ./drive_map { Band, DriveMap }
import ./drives { Reader, file_of, folder_of, index_of }
import ./hasher { Digest }
import ./intake { Intake }
import ./plan_file { Contents }
import ./store_index { Recipe, StoreIndex }

pub type Problem = other_chunks(release: Text) | outside_folder(release: Text) | not_read_back

// What a failed run has to remove. The drives are the first ones.
type Written { drives: Size = 0, has_index: Bool = false }

// `announce` is called once the store is complete. If anything fails, even that, it's removed.
pub fn write<E>(
  take contents: Contents,
  releases: Path,
  store: Path,
  announce: fn(StoreIndex) fails E,
) {
  refuse_if_taken(index_of(store))
  for drive in 0..contents.plan.drives { refuse_if_taken(file_of(store, drive)) }

  var written = Written {}
  announce(fill(contents, releases, store, edit written)) catch e {
    written.remove(store)
    fail e
  }
}

// Only the run that made drive 0's file may touch this.
fn draft_of(store: Path) -> Path { "{store}/.index.draft" }

fn refuse_if_taken(path: Path) {
  if io.exists(path) { fail io.error(path, :exists) }
}

fn fill(take contents: Contents, releases: Path, store: Path, edit written: Written) -> StoreIndex {
  map = DriveMap.of(contents.plan)
  var files = List<io.File>()
  for drive, size in map.sizes {
    io.make_folders(folder_of(store, drive))

    // Of two runs at once, only one gets past drive 0.
    files.push(io.create_new(file_of(store, drive), none))
    written.drives += 1
    files[drive].resize(size)  // This supplies the padding.
  }

  recipes = write_chunks(contents, map, releases, files)
  parity = List.filled(map.parity_count, [u8(0); 32])
  var index = StoreIndex { contents, map, recipes, parity }
  for (number, digest) in write_parity(index, store, files) { index.parity[number] = digest }

  for drive, file in files {
    file.sync()
    io.sync_parent(file_of(store, drive))
  }

  // A killed run may have left a draft.
  io.remove(draft_of(store), durable: false)
  io.stage(index_of(store), index.encode(), at: draft_of(store))
  io.rename_new(draft_of(store), index_of(store)) catch e {
    written.has_index = e.reason is not :exists  // A failing disk may have left it there.
    fail e
  }

  written.has_index = true
  index
}

fn write_chunks(
  contents: Contents,
  map: DriveMap,
  releases: Path,
  files: [io.File],
) -> List<Recipe> {
  checker = Intake.new(contents)
  names = contents.roster.names_by_release()
  cores.map(List.filled_by(names.size, release => Size(release)), release => {
    name = names[release]
    file = io.open(releases.inside(name) else fail Problem.outside_folder(name))
    file.fail_if_changed(() => checker.read(release, file, (position, chunk) => {
      cell = map.chunk(position)
      files[cell.drive].write_at(cell.offset, chunk)
    })) catch intake.OtherChunks(_) {
      fail Problem.other_chunks(name)
    }
  })
}

// The chunks are read back from the drives. Returns each block's number and digest.
fn write_parity(index: StoreIndex, store: Path, files: [io.File]) -> List<(u32, Digest)> {
  sources = drives.open(store, files.size)
  cores.map(index.map.bands(), band => write_band(index, sources, files, band)).flatten()
}

fn write_band(
  index: StoreIndex,
  sources: [io.File?],
  files: [io.File],
  band: Band,
) -> List<(u32, Digest)> {
  var reader = Reader.new(index, sources, knows_padding: true), digests = List<(u32, Digest)>()
  for cell in index.map.cells_in(band) {
    :parity(number) = cell.holds else continue
    content = reader.work_out(cell) else fail Problem.not_read_back
    files[cell.drive].write_at(cell.offset, content)
    digests.push((number, sha256.sha256(content)))
  }

  digests
}

// The index goes first, since it says that the drives are complete.
fn Written.remove(self, store: Path) {
  if @has_index and not remove_or_warn(index_of(store)) { return }
  if @drives > 0 { _ = remove_or_warn(draft_of(store)) }
  for drive in 0..@drives { _ = remove_or_warn(file_of(store, drive)) }
}

// Returns whether it's gone.
fn remove_or_warn(path: Path) -> Bool {
  io.remove(path) catch e {
    io.print_error("chunkguard: couldn't remove {e}")
    return false
  }

  true
}
