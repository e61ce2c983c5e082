// The files that one run of `store` has made, which are the only ones that it may remove.
// They're kept open, for the reason that replacement.stet gives.
import codec
import io
import ./replacement { Replaced, still_leads_to }
import ./store_paths { file_name, file_of, folder_of, index_name, index_of }

pub type NewStore {
  pub readonly path: Path,
  pub readonly drives: List<io.File> = [],
  index: io.File? = none,
  draft_name: Text,  // The index has this name until it's complete. No other run uses it.
}

pub fn NewStore.new(take path: Path) -> NewStore {
  NewStore { path, draft_name: ".index.draft.{codec.hex(Random.bytes(8))}" }
}

// The file is all zeros, which supplies the padding.
pub fn NewStore.add_drive(edit self, size: Size) {
  // Making a folder waits for the disk, so it looks again before it makes the file.
  drive = @drives.size
  @fail_if_first_replaced()
  io.make_folders(folder_of(@path, drive))
  @fail_if_first_replaced()

  // Of two runs at once, only one gets past drive 0.
  @drives.push(io.create_new(file_of(@path, drive), none))
  @drives[drive].resize(size)
}

// The index says that the drives are complete, so they're made durable first.
pub fn NewStore.add_index(edit self, content: [u8]) {
  for drive, file in @drives {
    file.sync()
    io.sync_parent(file_of(@path, drive))
  }

  folder = io.Folder.open_to_edit(@path)
  @fail_if_replaced()
  @index = folder.create_new(@draft_name, none)
  draft = @index else panic("it was just made")
  draft.add(content)
  draft.sync()

  @fail_if_replaced()
  folder.rename_new(@draft_name, index_name)
  @fail_if_replaced()
  fail_unless_at(index_of(@path), draft)
}

pub fn NewStore.fail_if_replaced(self) {
  for drive, file in @drives { fail_unless_at(file_of(@path, drive), file) }
}

fn NewStore.fail_if_first_replaced(self) {
  if @drives.first() is some(file) { fail_unless_at(file_of(@path, 0), file) }
}

fn fail_unless_at(path: Path, file: io.File) {
  if not still_leads_to(file, () => io.stat(path)) { fail Replaced {} }
}

// Removes those that are still in place. The index goes first.
pub fn NewStore.remove(self) {
  if @index is some(file) {
    if not remove_or_warn(@path, index_name, file) { return }
    _ = remove_or_warn(@path, @draft_name, file)
  }

  for drive, file in @drives { _ = remove_or_warn(folder_of(@path, drive), file_name, file) }
}

// Returns whether the file no longer has that name.
fn remove_or_warn(parent: Path, name: Str, file: io.File) -> Bool {
  {
    // With the folder open, no rename can lead the removal elsewhere after the look.
    folder = io.Folder.open_to_edit(parent)
    if still_leads_to(file, () => folder.stat(name)) { folder.remove(name) }
  } catch e {
    if e.reason is :missing { return true }
    io.print_error("chunkguard: couldn't remove {e}")
    return false
  }

  true
}
