// Ties a run to the store that it began with, though another may take over its name.
//
// A store is known by its index's file. Each drive is opened by name, and is only handed out if
// that index is still in place afterward. An open file stays the same one, whatever is renamed.
//
// An io.Folder wouldn't do, since it follows no link inside the store, and the limits in
// package.stet don't let `repair` open STORE itself to edit.
import io
import ./drives
import ./replacement { Replaced }
import ./store_paths { file_of, folder_of, index_of }

pub type HeldStore {
  pub readonly path: Path,
  index_file: io.File,  // While it's open, no new file can get its identity.
  index_stat: io.Stat,
}

pub fn HeldStore.open(take path: Path) -> HeldStore {
  index_file = io.open(index_of(path))
  index_stat = index_file.stat()
  HeldStore { path, index_file, index_stat }
}

pub fn HeldStore.read_index(self) -> List<u8> { @index_file.read_all() }

pub fn HeldStore.fail_if_replaced(self) {
  if io.stat(index_of(@path)) != @index_stat { fail Replaced {} }
}

// Returns each drive's file for reading, or none if it's missing.
pub fn HeldStore.open_drives(self, count: Size) -> List<io.File?> {
  files = drives.open(@path, count)
  @fail_if_replaced()
  files
}

// Makes the drive's folder and file if they're missing.
pub fn HeldStore.open_to_write(self, drive: Size) -> io.File {
  // Making a folder waits for the disk, so it looks again before it makes the file.
  @fail_if_replaced()
  io.make_folders(folder_of(@path, drive))
  @fail_if_replaced()
  file = io.open_to_write(file_of(@path, drive))
  @fail_if_replaced()
  file
}
