// Finds the drives that may not be the ones that the index describes.
//
// A drive has no label, so one in the wrong place, or under the wrong index, looks damaged. It's
// *suspect* if its file is too long, or if most of its non-zero bytes aren't in intact cells. Zeros
// don't count, since they fill padding and whatever hasn't been rebuilt yet.
import cores
import io
import ./checking { Condition }
import ./drive_map { Cell }
import ./store_index { StoreIndex }
import ./store_paths { file_of }

const cells_in_job = 256

pub fn find(
  index: StoreIndex,
  store: Path,
  files: [io.File?],
  conditions: [Condition],
) -> List<Size> {
  List.filled_by(files.size, drive => Size(drive)).filter(drive => {
    not conditions[drive].is_whole
      and is_suspect(index, drive, files[drive], size_by_name(file_of(store, drive)))
  })
}

// Even a file that can't be opened has a size. This is 0 if no file can be found.
fn size_by_name(path: Path) -> Int {
  found = io.stat(path) catch _ { none }
  if found is some(stat) and stat.kind == :file { stat.size } else { 0 }
}

// `file` is none if it couldn't be opened, and `named_size` is any size that was found by its name.
pub fn is_suspect(
  index: StoreIndex,
  drive: Size,
  file: read io.File?,
  named_size: Int = 0,
) -> Bool {
  right_size = index.map.sizes[drive]
  size = if file is some(opened) {
    opened.size() catch _ { right_size }
  } else {
    0
  }

  is_too_long = max(size, named_size) > right_size
  is_too_long or (file is some(opened) and is_mostly_stray(index, drive, opened, size))
}

fn is_mostly_stray(index: StoreIndex, drive: Size, file: io.File, size: Size) -> Bool {
  jobs = index.map.overlapping(u8(drive), 0, size).chunks(cells_in_job).list()
  counts = cores.map(jobs, cells => count_in(index, file, size, cells))
  counts.sum(count => count.stray) > counts.sum(count => count.intact)
}

// The non-zero bytes that are in intact cells, and in others.
data Count { intact: Size = 0, stray: Size = 0 }

// The file may end inside the last cell.
fn count_in(index: StoreIndex, file: io.File, file_size: Size, cells: [Cell]) -> Count {
  var count = Count {}
  for cell in cells {
    size = min(cell.end(), file_size) - cell.offset
    content = (file.read_exact(cell.offset, size) catch _ { none }) else continue
    non_zero = content.count(byte => byte != 0)
    if index.is_right(cell, content) { count.intact += non_zero } else { count.stray += non_zero }
  }

  count
}
