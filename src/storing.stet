// Writes a new store: the chunks, then their parity, and last the index.
import cores
import io
import sha256
import ./drive_map { Band, DriveMap }
import ./drives { Reader }
import ./hasher { Digest }
import ./intake { Intake }
import ./new_store { NewStore }
import ./plan_file { Contents }
import ./store_index { Recipe, StoreIndex }
import ./store_paths { file_of, index_of }

pub type Problem = other_chunks(release: Text) | outside_folder(release: Text) | not_read_back

// `announce` is called once the store is complete. If anything fails, even that, it's removed.
pub fn write<E>(
  take contents: Contents,
  releases: Path,
  store: Path,
  announce: fn(StoreIndex) fails E,
) {
  refuse_if_taken(index_of(store))
  for drive in 0..contents.plan.drives { refuse_if_taken(file_of(store, drive)) }

  var made = NewStore.new(store)
  announce(fill(contents, releases, edit made)) catch e {
    made.remove()
    fail e
  }
}

fn refuse_if_taken(path: Path) {
  if io.exists(path) { fail io.error(path, :exists) }
}

fn fill(take contents: Contents, releases: Path, edit store: NewStore) -> StoreIndex {
  map = DriveMap.of(contents.plan)
  for size in map.sizes { store.add_drive(size) }

  recipes = write_chunks(contents, map, releases, store.drives)
  parity = List.filled(map.parity_count, [u8(0); 32])
  var index = StoreIndex { contents, map, recipes, parity }
  for (number, digest) in write_parity(index, store) { index.parity[number] = digest }

  store.add_index(index.encode())
  index
}

fn write_chunks(
  contents: Contents,
  map: DriveMap,
  releases: Path,
  files: [io.File],
) -> List<Recipe> {
  checker = Intake.new(contents)
  names = contents.roster.names_by_release()
  cores.map(List.filled_by(names.size, release => Size(release)), release => {
    name = names[release]
    file = io.open(releases.inside(name) else fail Problem.outside_folder(name))
    file.fail_if_changed(() => checker.read(release, file, (position, chunk) => {
      cell = map.chunk(position)
      files[cell.drive].write_at(cell.offset, chunk)
    })) catch intake.OtherChunks(_) {
      fail Problem.other_chunks(name)
    }
  })
}

// The chunks are read back from the drives. Returns each block's number and digest.
fn write_parity(index: StoreIndex, store: NewStore) -> List<(u32, Digest)> {
  sources = drives.open(store.path, store.drives.size)
  store.fail_if_replaced()
  cores.map(index.map.bands(), band => write_band(index, sources, store.drives, band)).flatten()
}

fn write_band(
  index: StoreIndex,
  sources: [io.File?],
  files: [io.File],
  band: Band,
) -> List<(u32, Digest)> {
  var reader = Reader.new(index, sources), digests = List<(u32, Digest)>()
  for cell in index.map.cells_in(band) {
    :parity(number) = cell.holds else continue
    content = reader.work_out(cell) else fail Problem.not_read_back
    files[cell.drive].write_at(cell.offset, content)
    digests.push((number, sha256.sha256(content)))
  }

  digests
}
