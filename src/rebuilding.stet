// Chooses the bytes on the other drives from which a cell is rebuilt. It reads none of them.
import ./drive_map { Cell, DriveMap }
import ./parity

// A multiple of one drive's bytes from `start` up to `end`.
pub data Term { drive: u8, factor: u8, start: Size, end: Size }

// Returns terms that add up to the cell's bytes, from just the cells that `can_use` accepts.
// Returns none if too few drives can be used at some offset. They needn't be the same ones all the
// way along.
pub fn terms_for(map: DriveMap, cell: Cell, can_use: fn(Cell) -> Bool) -> List<Term>? {
  if cell.holds is :padding { return [] }
  if cell.strength == 0 { return none }

  var terms = List<Term>(), start = cell.offset
  while start < cell.end() {
    (sources, end) = try sources_for(map, cell, start, can_use)
    for at, factor in parity.factors(sources, cell.drive) {
      terms.push(Term { drive: sources[at], factor, start, end })
    }

    start = end
  }

  terms
}

// Returns just enough other drives that can be used at `start`, and where in the cell that stops.
fn sources_for(
  map: DriveMap,
  cell: Cell,
  start: Size,
  can_use: fn(Cell) -> Bool,
) -> (List<u8>, Size)? {
  var sources = List<u8>(), end = cell.end()
  for drive in 0..map.sizes.size {
    if drive == cell.drive { continue }
    beside = map.overlapping(u8(drive), start, end)
    usable_until = beside.first_where(other => not can_use(other))?.offset else end
    if usable_until <= start { continue }

    sources.push(u8(drive))
    end = usable_until
    if sources.size == map.data_drives(cell.strength) { return (sources, end) }
  }

  none
}
