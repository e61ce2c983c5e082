// Reads cells from a store's drives, and rebuilds those that are missing or damaged.
import io
import ./drive_map { Cell, Place }
import ./parity
import ./store_index { StoreIndex }
import ./store_paths { file_of }

// Returns each drive's file for reading, or none if it's missing.
pub fn open(store: Path, count: Size) -> List<io.File?> {
  List.filled_by(count, drive => open_one(file_of(store, drive)) catch e {
    // Running out of handles is no fault of the drive's.
    if e.reason is :too_many { fail e }
    none
  })
}

fn open_one(path: Path) -> io.File? {
  file = io.open(path)
  if file.stat().kind == :file { file } else { none }
}

// It keeps each cell that it checks or rebuilds from, since neighbors are rebuilt from the same
// ones. So make a new one for each few megabytes.
pub type Reader {
  pub readonly index: read StoreIndex,
  files: [io.File?],
  knows_padding: Bool,
  seen: Map<Place, List<u8>?>,  // It has none for a damaged cell.
  known_damage: read Set<Place>? = none,
}

// With `knows_padding`, padding helps to rebuild other cells even if it's missing or damaged.
pub fn Reader.new(index: StoreIndex, files: [io.File?], knows_padding: Bool = false) -> Reader {
  Reader { index, files, knows_padding, seen: Map() }
}

// This one rebuilds from any cell that isn't in `damage`, without checking it, and so reads only
// the bytes that it needs. What it rebuilds is still checked.
pub fn Reader.trusting(index: StoreIndex, files: [io.File?], damage: Set<Place>) -> Reader {
  Reader { index, files, knows_padding: false, seen: Map(), known_damage: damage }
}

// Returns the damaged cells that it has come across, apart from those on missing drives.
pub fn Reader.damage_found(self) -> List<Place> {
  @seen.filter_map((place, content) => {
    if content is none and @files[place.0] is not none { place } else { none }
  })
}

// Returns the cell's bytes, if they're intact or can be rebuilt.
pub fn Reader.fetch(edit self, cell: Cell) -> List<u8>? {
  claim if result is some(content) { @index.is_right(cell, content) }

  @read(cell) else @rebuild(cell)
}

// Whether the cell's own bytes can be read, and are right.
pub fn Reader.is_intact(edit self, cell: Cell) -> Bool {
  key = cell.place()
  if not @seen.has(key) { @seen[key] = @read(cell) }
  @seen.get(key) is some(some(_))
}

// Each cell is read by itself, so that a bad sector takes no other with it.
pub fn Reader.read(self, cell: Cell) -> List<u8>? {
  content = try @read_unchecked(cell.drive, cell.offset, cell.size)
  if @index.is_right(cell, content) { content } else { none }
}

fn Reader.read_unchecked(self, drive: u8, offset: Size, size: Size) -> List<u8>? {
  file = try @files[drive]
  file.read_exact(offset, size) catch _ { none }
}

// Returns the cell's bytes without reading its own drive.
pub fn Reader.rebuild(edit self, cell: Cell) -> List<u8>? {
  claim if result is some(content) { @index.is_right(cell, content) }

  content = if cell.holds is :padding { List.filled(cell.size, u8(0)) } else { try @work_out(cell) }
  if @index.is_right(cell, content) { content } else { none }
}

// Returns what the other drives say is in the cell, or none if too few of them are intact at some
// offset. They needn't be the same ones all the way along.
pub fn Reader.work_out(edit self, cell: Cell) -> List<u8>? {
  if cell.strength == 0 { return none }

  var content = List.filled(cell.size, u8(0)), start = cell.offset
  while start < cell.end() {
    (sources, end) = try @sources_for(cell, start)
    edit stretch = content[start - cell.offset..end - cell.offset]
    for at, factor in parity.factors(sources, cell.drive) {
      if @known_damage is none {
        @add_multiple(edit stretch, factor, sources[at], start)
      } else {
        unchecked = try @read_unchecked(sources[at], start, stretch.size)
        parity.add_multiple(edit stretch, factor, unchecked)
      }
    }

    start = end
  }

  content
}

// Returns just enough other drives that are known at `start`, and where in the cell that stops.
fn Reader.sources_for(edit self, cell: Cell, start: Size) -> (List<u8>, Size)? {
  var sources = List<u8>(), end = cell.end()
  for drive in 0..@files.size {
    if drive == cell.drive { continue }
    known = @known_until(u8(drive), start, end)
    if known <= start { continue }

    sources.push(u8(drive))
    end = known
    if sources.size == @index.map.data_drives(cell.strength) { return (sources, end) }
  }

  none
}

fn Reader.known_until(edit self, drive: u8, start: Size, end: Size) -> Size {
  index = @index
  for cell in index.map.overlapping(drive, start, end) {
    if not @is_known(cell) { return cell.offset }
  }

  end
}

fn Reader.is_known(edit self, cell: Cell) -> Bool {
  if @known_damage is some(damage) {
    return @files[cell.drive] is not none and not damage.has(cell.place())
  }

  (@knows_padding and cell.holds is :padding) or @is_intact(cell)
}

// Adds a multiple of a drive's bytes from `start` on, which have to be known.
fn Reader.add_multiple(self, edit sum: [u8], factor: u8, drive: u8, start: Size) {
  end = start + sum.size
  for cell in @index.map.overlapping(drive, start, end) {
    if cell.holds is :padding { continue }
    some(some(content)) = @seen.get((drive, cell.offset)) else panic("it was found intact")
    (from, to) = (max(start, cell.offset), min(end, cell.end()))
    parity.add_multiple(
      edit sum[from - start..to - start],
      factor,
      content[from - cell.offset..to - cell.offset],
    )
  }
}
