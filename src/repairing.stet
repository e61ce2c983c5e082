// Puts back all that can be worked out of a store's drives.
//
// It works in place, and writes only the bytes that belong where it writes them. So it can stop at
// any moment, and every cell that was intact still is.
import cores
import io
import ./checking { Condition, Health }
import ./drive_map { Band, Cell }
import ./drives { Reader }
import ./held_store { HeldStore }
import ./replacement { Replaced }
import ./store_index { StoreIndex }
import ./store_paths { file_of, index_of }
import ./suspects

// `problems` has the first reason why a drive couldn't be written to, if there was one.
pub data Repaired { health: Health, problems: List<Text?> }

pub data Refused { suspects: List<Size> }

pub fn repair(index: StoreIndex, store: HeldStore, is_forced: Bool) -> Repaired {
  // Unless it's forced, it only reads until it has found that no drive is suspect.
  claim never uses files except [files.read, put_back]
  claim before put_back(_, _, _, _) {
    is_forced or any suspects.find(_, _, _, _) returned found { found.is_empty() }
  }

  files = store.open_drives(index.map.sizes.size)
  before = checking.check(index, files)
  if not is_forced {
    found = suspects.find(index, store.path, files, before.drives)
    store.fail_if_replaced()
    if not found.is_empty() { fail Refused { suspects: found } }
  }

  put_back(index, store, files, before)
}

fn put_back(
  index: StoreIndex,
  store: HeldStore,
  take checked: List<io.File?>,
  before: Health,
) -> Repaired {
  var problems: List<Text?> = List.filled(before.drives.size, none)

  // A run that was killed may have made a drive whole, and not synced it.
  for drive, condition in before.drives {
    if not condition.is_whole { continue }
    _ = io.sync(file_of(store.path, drive)) catch e { note(edit problems[drive], "{e}") }
  }

  if before.is_whole() { return Repaired { health: before, problems } }

  var targets = List<io.File?>()
  for drive, file in take checked {
    is_whole = before.drives[drive].is_whole
    targets.push(
      if is_whole { none } else { open(index, store, drive, file, edit problems[drive]) }
    )
  }

  drop_shared(store.path, edit targets, edit problems)
  store.fail_if_replaced()
  for drive, target in targets {
    file = target else continue
    _ = set_size(file, index.map.sizes[drive]) catch e { note(edit problems[drive], "{e}") }
  }

  for (drive, problem) in mend(index, store, targets, before.damaged_bands) {
    note(edit problems[drive], problem)
  }

  for drive, target in targets {
    file = target else continue
    _ = file.sync() catch e { note(edit problems[drive], "{e}") }
  }

  var health = checking.check(index, store.open_drives(targets.size))
  for drive, condition in before.drives {
    // What wasn't synced may read back well, though it never reached the disk.
    if condition.is_whole or not health.drives[drive].is_whole { continue }
    health.drives[drive] = if problems[drive] is none { :repaired } else { :damaged }
  }

  Repaired { health, problems }
}

fn note(edit first: Text?, problem: Str) {
  if first is none { first = problem }
}

// It has to be the file that was checked. If there was none, another repair may have made one
// since, but a suspect one is from elsewhere.
fn open(
  index: StoreIndex,
  store: HeldStore,
  drive: Size,
  checked: read io.File?,
  edit problem: Text?,
) -> io.File? {
  {
    file = store.open_to_write(drive)
    is_own = match checked {
      some(earlier) => file.stat().is_same_file(earlier.stat())
      none => not suspects.is_suspect(index, drive, file)
    }

    if not is_own { fail Replaced {} }
    some(file)
  } catch io.Error(e) {
    note(edit problem, "{e}")
    none
  }
}

// If a link or a second mount makes a drive's file another's too, mending one would ruin the other.
fn drop_shared(store: Path, edit targets: [io.File?], edit problems: [Text?]) {
  found = List.filled_by(targets.size + 1, at => {
    io.stat(if at < targets.size { file_of(store, at) } else { index_of(store) }) catch _ { none }
  })

  for drive in 0..targets.size {
    if targets[drive] is none { continue }
    is_alone = found[drive] is some(own)
      and found.count(other => other is some(file) and file.is_same_file(own)) == 1
    if is_alone { continue }

    targets[drive] = none
    note(edit problems[drive], "its file may also be another drive's, or the index")
  }
}

fn set_size(file: io.File, size: Size) {
  if file.size() != size { file.resize(size) }
}

// Returns the first write that failed on each drive in each band.
fn mend(
  index: StoreIndex,
  store: HeldStore,
  targets: [io.File?],
  bands: [Band],
) -> List<(u8, Text)> {
  sources = store.open_drives(targets.size)
  cores.map(bands, band => mend_band(index, sources, targets, band)).flatten()
}

// One pass is enough. A cell is only rebuilt where enough drives are known already, so it adds
// nothing that could help with another.
fn mend_band(
  index: StoreIndex,
  sources: [io.File?],
  targets: [io.File?],
  band: Band,
) -> List<(u8, Text)> {
  // What's written is a whole cell's own bytes, at its own offset.
  claim before io.File.write_at(_, offset, content) {
    any Reader.rebuild_with_padding(_, cell) returned _ {
      offset == cell.offset and index.is_right(cell, content)
    }
  }

  var reader = Reader.new(index, sources), failures = List<(u8, Text)>()
  for cell in index.map.cells_in(band) {
    file = targets[cell.drive] else continue
    if reader.is_intact(cell) { continue }

    content = reader.rebuild_with_padding(cell) else continue
    _ = file.write_at(cell.offset, content) catch e {
      if failures.last()?.0 != cell.drive { failures.push((cell.drive, "{e}")) }
    }
  }

  failures
}
