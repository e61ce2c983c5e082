// Says what each byte of each drive's file is for.
//
// A file has its drive's share of each class, strongest first. A protected class is as high on
// every drive, so it starts at the same offset in every file, and parity at any offset guards the
// bytes at that same offset in the other files.
//
// The files are divided into *cells*, each a chunk or a block of parity or padding. Damage is found
// and mended a cell at a time. Stores depend on all of this, so a change to it is a change to their
// format.
part proofs/drive_map

import ./catalog { NarrowSize }
import ./layout { Class, Placement, are_classes_of, class_bytes, extra_space, load }
import ./plan { Plan }

// Rebuilding a cell takes the cells beside it on other drives. Since none is larger than a chunk,
// damage that's 64 KiB away from it doesn't matter.
pub const block_size = 8 * 1024

// A band has about this many bytes on all the drives together, unless that would make it so low
// that many cells reach out of it.
const band_bytes = 4 * 1024 * 1024
const lowest_band = 128 * 1024

// A chunk is known by its position in the catalog. Blocks of parity are numbered from 0.
pub type Holds = chunk(u32) | parity(u32) | padding

pub data Cell { drive: u8, strength: u8, offset: Size, size: NarrowSize, holds: Holds }

pub fn Cell.end(self) -> Size { @offset + @size }

// A cell's drive and offset, which no other cell has.
pub type Place = (u8, Size)

pub fn Cell.place(self) -> Place { (@drive, @offset) }

// Some offsets of all the drives, which is what one core works on at a time.
pub data Band { start: Size, end: Size }

pub type DriveMap {
  pub readonly sizes: List<Size>,  // The length of each drive's file.
  pub readonly parity_count: u32 = 0,
  cells: List<List<Cell>>,    // Each drive's are in order, with no gaps.
  chunk_cells: List<CellId>,  // There's one for each chunk.
}

// Which of a drive's cells is meant, counting from 0.
data CellId { drive: u8, number: Size }

spec fn chunk_bytes(plan: Plan) -> Int { plan.catalog.chunks.sum(chunk => chunk.size) }

// Returns the length of each drive's file.
fn file_sizes(plan: Plan, classes: [Class]) -> List<Size> {
  spec placements = plan.layout.placements(plan.catalog)
  proved require classes.size == plan.drives and are_classes_of(classes, placements, plan.drives)
  claim result.size == plan.drives
  claim result.sum() == chunk_bytes(plan) + extra_space(placements, plan.drives)

  proof files_add_up(classes, placements, plan.drives)
  protected = classes[1..].sum(class => class.height())
  classes[0].loads.map(load => Size(protected + load))
}

pub fn DriveMap.of(plan: Plan) -> DriveMap {
  // The files have the distinct chunks' bytes and the parity and padding, and so keep to the
  // budget.
  claim result.sizes.size == plan.drives
  claim result.sizes.sum()
    == chunk_bytes(plan) + extra_space(plan.layout.placements(plan.catalog), plan.drives)
  claim result.sizes.sum() <= chunk_bytes(plan) + plan.budget

  classes = plan.layout.classes(plan.catalog, plan.drives)
  var members = List.filled(plan.drives, List<u32>())
  for position, strength in plan.layout.strengths { members[strength].push(u32(position)) }

  var map = DriveMap {
    sizes: file_sizes(plan, classes),
    cells: List.filled(plan.drives, List<Cell>()),
    chunk_cells: List.filled(plan.catalog.chunks.size, CellId { drive: 0, number: 0 }),
  }

  for class in reverse classes {
    top = map.end_of(0) + class.height()
    for position in members[class.strength] { map.add_chunk(plan, position) }
    if class.strength == 0 { continue }
    for drive in 0..plan.drives { map.add_blocks(u8(drive), class.strength, top) }
  }

  for drive, size in map.sizes {
    if map.end_of(u8(drive)) != size { panic("a drive's cells fill its file") }
  }

  map
}

fn DriveMap.end_of(self, drive: u8) -> Size { @cells[drive].last()?.end() else 0 }

fn DriveMap.add_chunk(edit self, plan: Plan, position: u32) {
  (drive, strength) = (plan.layout.drives[position], plan.layout.strengths[position])
  size = plan.catalog.chunks[position].size
  @chunk_cells[position] = CellId { drive, number: @cells[drive].size }
  @add(drive, strength, size, :chunk(position))
}

// Fills the rest of a drive's share of a class.
fn DriveMap.add_blocks(edit self, drive: u8, strength: u8, top: Size) {
  for offset in @end_of(drive)..top by block_size {
    size = u32(min(block_size, top - offset))
    if drive < @data_drives(strength) {
      @add(drive, strength, size, :padding)
    } else {
      @add(drive, strength, size, :parity(@parity_count))
      @parity_count += 1
    }
  }
}

fn DriveMap.add(edit self, drive: u8, strength: u8, size: NarrowSize, holds: Holds) {
  cell = Cell { drive, strength, offset: @end_of(drive), size, holds }
  @cells[drive].push(cell)
}

pub fn DriveMap.data_drives(self, strength: u8) -> Size { @sizes.size - strength }

pub fn DriveMap.chunk(self, position: u32) -> Cell {
  // Whichever cell is found, its bytes are then checked against this chunk's digest.
  claim result.holds == :chunk(position)

  id = @chunk_cells[position]
  Cell { ..@cells[id.drive][id.number], holds: :chunk(position) }
}

// Returns the drive's cells that have any byte from `start` up to `end`.
pub fn DriveMap.overlapping(self, drive: u8, start: Size, end: Size) -> [Cell] {
  rest = @cells[drive][@cells[drive].partition_point(cell => cell.end() <= start)..]
  rest[..rest.find_where(cell => cell.offset >= end) else rest.size]
}

pub fn DriveMap.bands(self) -> List<Band> {
  height = max(band_bytes / @sizes.size, lowest_band)
  count = (@sizes.max() else 0).ceil_div(height)
  List.filled_by(count, at => Band { start: at * height, end: (at + 1) * height })
}

// Returns the cells that start in the band, a drive at a time.
pub fn DriveMap.cells_in(self, band: Band) -> List<Cell> {
  var found = List<Cell>()
  for drive in 0..@sizes.size {
    for cell in @overlapping(u8(drive), band.start, band.end) {
      if cell.offset >= band.start { found.push(cell) }
    }
  }

  found
}
