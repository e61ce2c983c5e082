// Puts back all that can be worked out of a store's drives.
//
// It works in place, and writes only the bytes that belong where it writes them. So it can stop at
// any moment, and every cell that was intact still is.
import cores
import io
import ./checking { Condition, Health }
import ./drive_map { Band }
import ./drives { Reader }
import ./held_store { HeldStore }
import ./replacement { Replaced }
import ./store_index { StoreIndex }
import ./store_paths { file_of, index_of }
import ./suspects

pub data Repaired { health: Health, problems: Problems }

// Why drives couldn't be written to. Only the first reason is kept for each.
pub data Problems { by_drive: Map<Size, Text> = Map() }

fn Problems.note(edit self, drive: Size, reason: Str) {
  if not @by_drive.has(drive) { @by_drive[drive] = reason }
}

// The file of each drive that's being mended, open for writing.
type Targets = Map<Size, io.File>

pub data Refused { suspects: List<Size> }

pub fn repair(index: StoreIndex, store: HeldStore, is_forced: Bool) -> Repaired {
  // Unless it's forced, it only reads until it has found that no drive is suspect.
  claim never uses files except [files.read, put_back]
  claim before put_back(_, _, _, _) {
    is_forced or any suspects.find(_, _, _, _) returned found { found.is_empty() }
  }

  files = store.open_drives(index.map.sizes.size)
  before = checking.check(index, files)
  if not is_forced {
    found = suspects.find(index, store.path, files, before.drives)
    store.fail_if_replaced()
    if not found.is_empty() { fail Refused { suspects: found } }
  }

  put_back(index, store, files, before)
}

fn put_back(
  index: StoreIndex,
  store: HeldStore,
  take checked: List<io.File?>,
  before: Health,
) -> Repaired {
  var problems = Problems {}
  sync_whole_drives(store.path, before.drives, edit problems)
  if before.is_whole() { return Repaired { health: before, problems } }

  targets = open_targets(index, store, checked, before.drives, edit problems)
  mend(index, store, targets, before.damaged_bands, edit problems)

  var health = checking.check(index, store.open_drives(before.drives.size))
  for drive, earlier in before.drives {
    health.drives[drive] = outcome(earlier, health.drives[drive], problems.by_drive.has(drive))
  }

  Repaired { health, problems }
}

// A run that was killed may have made a drive whole, and not synced it.
fn sync_whole_drives(store: Path, conditions: [Condition], edit problems: Problems) {
  for drive, condition in conditions {
    if not condition.is_whole { continue }
    _ = io.sync(file_of(store, drive)) catch e { problems.note(drive, "{e}") }
  }
}

// What wasn't synced may read back well, though it never reached the disk. So a drive that had a
// problem isn't repaired, even if it now looks whole.
fn outcome(before: Condition, after: Condition, had_problem: Bool) -> Condition {
  if before.is_whole or not after.is_whole { return after }
  if had_problem { :damaged } else { :repaired }
}

// Opens each drive that isn't whole, unless it can't safely be written to. It closes the files that
// were checked as it goes.
fn open_targets(
  index: StoreIndex,
  store: HeldStore,
  take checked: List<io.File?>,
  conditions: [Condition],
  edit problems: Problems,
) -> Targets {
  var targets: Targets = Map()
  for drive, file in take checked {
    if conditions[drive].is_whole { continue }
    targets[drive] = open_target(index, store, drive, file) catch io.Error(e) {
      problems.note(drive, "{e}")
      continue
    }
  }

  for drive in maybe_shared(store.path, conditions.size, targets.keys()) {
    problems.note(drive, "its file may also be another drive's, or the index")
  }

  targets.retain((drive, _) => not problems.by_drive.has(drive))
  store.fail_if_replaced()
  targets
}

// It has to be the file that was checked. If there was none, another repair may have made one
// since, but a suspect one is from elsewhere.
fn open_target(
  index: StoreIndex,
  store: HeldStore,
  drive: Size,
  checked: read io.File?,
) -> io.File {
  file = store.open_to_write(drive)
  is_own = match checked {
    some(earlier) => file.stat().is_same_file(earlier.stat())
    none => not suspects.is_suspect(index, drive, file)
  }

  if not is_own { fail Replaced {} }
  file
}

// If a link or a second mount makes a drive's file another's too, mending one would ruin the other.
// Returns those of these drives whose file isn't known to be theirs alone.
fn maybe_shared(store: Path, drive_count: Size, drives: [Size]) -> List<Size> {
  paths = List.filled_by(drive_count, drive => file_of(store, drive)) + [index_of(store)]
  found = paths.map(path => io.stat(path) catch _ { none })
  drives.filter(drive => {
    own = found[drive] else return true
    found.count(other => other is some(file) and file.is_same_file(own)) > 1
  })
}

// Gives each target its right length and all the cells that can be rebuilt, and syncs it.
fn mend(
  index: StoreIndex,
  store: HeldStore,
  targets: Targets,
  bands: [Band],
  edit problems: Problems,
) {
  for drive, file in targets {
    _ = set_size(file, index.map.sizes[drive]) catch e { problems.note(drive, "{e}") }
  }

  sources = store.open_drives(index.map.sizes.size)
  for in_band in cores.map(bands, band => mend_band(index, sources, targets, band)) {
    for drive, reason in in_band.by_drive { problems.note(drive, reason) }
  }

  for drive, file in targets {
    _ = file.sync() catch e { problems.note(drive, "{e}") }
  }
}

fn set_size(file: io.File, size: Size) {
  if file.size() != size { file.resize(size) }
}

// One pass is enough. A cell is only rebuilt where enough drives are known already, so it adds
// nothing that could help with another.
fn mend_band(index: StoreIndex, sources: [io.File?], targets: Targets, band: Band) -> Problems {
  // What's written is a whole cell's own bytes, at its own offset.
  claim before io.File.write_at(_, offset, content) {
    any Reader.rebuild_with_padding(_, cell) returned _ {
      offset == cell.offset and index.is_right(cell, content)
    }
  }

  var reader = Reader.new(index, sources), problems = Problems {}
  for cell in index.map.cells_in(band) {
    // The reader checks each cell against its own index.
    invariant reader.index == index

    file = targets.get(cell.drive) else continue
    if reader.is_intact(cell) { continue }

    content = reader.rebuild_with_padding(cell) else continue
    _ = file.write_at(cell.offset, content) catch e { problems.note(cell.drive, "{e}") }
  }

  problems
}
