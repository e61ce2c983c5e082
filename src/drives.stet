// Reads cells from a store's drives, and rebuilds those that are missing or damaged.
//
// Each public function that returns a cell's bytes claims that they match the index. The one
// exception is `Reader.work_out`, which makes the parity that an index doesn't have yet.
import io
import ./drive_map { Cell, Place }
import ./parity
import ./rebuilding { Term, terms_for }
import ./store_index { StoreIndex }
import ./store_paths { file_of }

// Returns each drive's file for reading, or none if it's missing.
pub fn open(store: Path, count: Size) -> List<io.File?> {
  List.filled_by(count, drive => open_one(file_of(store, drive)) catch e {
    // Running out of handles is no fault of the drive's.
    if e.reason is :too_many { fail e }
    none
  })
}

fn open_one(path: Path) -> io.File? {
  file = io.open(path)
  if file.stat().kind == :file { file } else { none }
}

// Returns the cell's own bytes, if they're intact. Each cell is read by itself, so that a bad
// sector takes no other with it.
pub fn read_cell(index: StoreIndex, files: [io.File?], cell: Cell) -> List<u8>? {
  claim if result is some(content) { index.is_right(cell, content) }

  if_right(index, cell, try read_unchecked(files, cell.drive, cell.offset, cell.size))
}

// Rebuilds the cell from any others that aren't in `damage`. It doesn't check those, and so reads
// only the bytes that it needs, but returns none if one of them has gone bad too.
pub fn rebuild_around(
  index: StoreIndex,
  files: [io.File?],
  damage: Set<Place>,
  cell: Cell,
) -> List<u8>? {
  claim if result is some(content) { index.is_right(cell, content) }

  terms = try terms_for(index.map, cell, other => {
    files[other.drive] is not none and not damage.has(other.place())
  })

  var sum = List.filled(cell.size, u8(0))
  for Term { drive, factor, start, end } in terms {
    unchecked = try read_unchecked(files, drive, start, end - start)
    parity.add_multiple(edit sum[start - cell.offset..end - cell.offset], factor, unchecked)
  }

  if_right(index, cell, sum)
}

fn read_unchecked(files: [io.File?], drive: u8, offset: Size, size: Size) -> List<u8>? {
  file = try files[drive]
  file.read_exact(offset, size) catch _ { none }
}

fn if_right(index: StoreIndex, cell: Cell, take content: List<u8>) -> List<u8>? {
  claim if result is some(right) { index.is_right(cell, right) }

  if index.is_right(cell, content) { content } else { none }
}

// Rebuilds cells from others that it has checked. It keeps each one that it reads, since neighbors
// are rebuilt from the same ones. So make a new one for each few megabytes.
pub type Reader {
  pub readonly index: read StoreIndex,
  files: [io.File?],
  checked: Map<Place, List<u8>?>,  // It has none for a damaged cell.
}

pub fn Reader.new(index: StoreIndex, files: [io.File?]) -> Reader {
  Reader { index, files, checked: Map() }
}

// Whether the cell's own bytes can be read, and are right.
pub fn Reader.is_intact(edit self, cell: Cell) -> Bool { @read_once(cell) is not none }

fn Reader.read_once(edit self, cell: Cell) -> edit List<u8>? {
  @checked.get_or_insert_by(cell.place(), () => read_cell(@index, @files, cell))
}

// Returns the damaged cells that it has come across, apart from those on missing drives.
pub fn Reader.damage_found(self) -> List<Place> {
  @checked.filter_map((place, content) => {
    if content is none and @files[place.0] is not none { place } else { none }
  })
}

// Returns the cell's bytes, from the intact cells of the other drives.
pub fn Reader.rebuild(edit self, cell: Cell) -> List<u8>? {
  claim if result is some(content) { @index.is_right(cell, content) }

  index = @index
  terms = try terms_for(index.map, cell, other => @is_intact(other))
  if_right(index, cell, try @add_up(terms, cell))
}

// The same, but padding helps even if it's missing or damaged, since it's known to be zeros.
pub fn Reader.rebuild_with_padding(edit self, cell: Cell) -> List<u8>? {
  claim if result is some(content) { @index.is_right(cell, content) }

  content = try @work_out(cell)
  if_right(@index, cell, content)
}

// Returns what padding and the intact cells say is in the cell, without checking that answer.
pub fn Reader.work_out(edit self, cell: Cell) -> List<u8>? {
  index = @index
  terms = try terms_for(index.map, cell, other => other.holds is :padding or @is_intact(other))
  @add_up(terms, cell)
}

// Returns none if a term needs a cell that isn't intact. Padding adds nothing, so it isn't needed.
fn Reader.add_up(edit self, terms: [Term], cell: Cell) -> List<u8>? {
  index = @index
  var sum = List.filled(cell.size, u8(0))
  for term in terms {
    for source in index.map.overlapping(term.drive, term.start, term.end) {
      if source.holds is :padding { continue }
      content = try @read_once(source)
      (from, to) = (max(term.start, source.offset), min(term.end, source.end()))
      parity.add_multiple(
        edit sum[from - cell.offset..to - cell.offset],
        term.factor,
        content[from - source.offset..to - source.offset],
      )
    }
  }

  sum
}
