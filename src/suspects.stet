// Finds the drives that may not be the ones that the index describes.
//
// A drive has no label, so one in the wrong place, or under the wrong index, looks damaged. It's
// *suspect* if its file is too long, or if most of its non-zero bytes aren't in intact cells. Zeros
// don't count, since they fill padding and whatever hasn't been rebuilt yet.
import cores
import io
import ./checking { Condition }
import ./drive_map { Cell }
import ./store_index { StoreIndex }
import ./store_paths { file_of }

const cells_in_job = 256

pub fn find(
  index: StoreIndex,
  store: Path,
  files: [io.File?],
  conditions: [Condition],
) -> List<Size> {
  List.filled_by(files.size, drive => Size(drive)).filter(drive => {
    if conditions[drive].is_whole { return false }

    // This is asked by name, since even a file that can't be opened may be too long.
    found = io.stat(file_of(store, drive)) catch _ { none }
    (found is some(stat) and stat.kind == :file and stat.size > index.map.sizes[drive])
      or (files[drive] is some(file) and is_suspect(index, drive, file))
  })
}

pub fn is_suspect(index: StoreIndex, drive: Size, file: io.File) -> Bool {
  size = file.size() catch _ { index.map.sizes[drive] }
  if size > index.map.sizes[drive] { return true }

  jobs = index.map.overlapping(u8(drive), 0, size).chunks(cells_in_job).list()
  counts = cores.map(jobs, cells => count_in(index, file, size, cells))
  counts.sum(count => count.stray) > counts.sum(count => count.intact)
}

// The non-zero bytes that are in intact cells, and in others.
data Count { intact: Size = 0, stray: Size = 0 }

// The file may end inside the last cell.
fn count_in(index: StoreIndex, file: io.File, file_size: Size, cells: [Cell]) -> Count {
  var count = Count {}
  for cell in cells {
    size = min(cell.end(), file_size) - cell.offset
    content = (file.read_exact(cell.offset, size) catch _ { none }) else continue
    non_zero = content.count(byte => byte != 0)
    if index.is_right(cell, content) { count.intact += non_zero } else { count.stray += non_zero }
  }

  count
}
