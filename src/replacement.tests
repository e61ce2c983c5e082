// Another store takes the place of the one that a command is working on.
import file_details
import server/scenarios { CommandResult, main_host, read_file_bytes, run_command, write_file }
import ./commands { interrupt, interrupt_each_operation }
import ./example { Harm, drive_lines, harm, store_command, stored_files, with_plan, with_store }

// It has the same releases as the example, in longer files.
fn store_newer(folder: Str) {
  expect run_command("plan in --downloads d.csv --drives 3 --budget 300 -o newer").exit_code == 0
  expect run_command("store newer in -o {folder}").exit_code == 0
}

fn on_disk(change: fn() fails io.Error) {
  main_host().run_function(() => change() catch e { panic("{e}") })
}

fn rename(from: Path, to: Path) { on_disk(() => io.rename(from, to)) }

type Way = renamed | renamed_into_place | link_switched | folder_removed | files_removed

// Puts the newer store at `st`, and returns the folder that it's really in.
fn replace_store(way: Way) -> Str {
  match way {
    :renamed => rename("st", "old")
    :renamed_into_place => {
      store_newer("next")
      rename("st", "old")
      rename("next", "st")
      return "st"
    }
    :link_switched => on_disk(() => {
      io.make_folders("next")
      io.remove("st")
      file_details.make_symlink("next", "st")
    })
    :folder_removed => on_disk(() => io.remove_tree("st"))
    :files_removed => on_disk(() => {
      io.remove("st/index")
      for drive in 0..3 { io.remove("st/{drive}/data") }
    })
  }

  store_newer("st")
  if way is :link_switched { "next" } else { "st" }
}

// Replaces the store before each of the command's file operations in turn, and expects the newer
// one to stay as it is. Without its index, that one is still being stored.
fn run_while_replaced(command: Str, way: Way, has_index: Bool = true) -> List<CommandResult> {
  interrupt_each_operation(
    command,
    prepare: () => start_afresh(way, is_stored: command.starts_with("repair")),
    change: () => {
      folder = replace_store(way)
      if not has_index { on_disk(() => io.remove("st/index")) }
      (copy folder, stored_files(folder))
    },
    check: (_, replaced) => {
      (folder, placed) = replaced else return
      expect placed.size >= 3
      expect stored_files(folder) == placed.filter(file => not is_draft(file.0))
    },
  )
}

// The interrupted run's own draft may still be in the folder.
fn is_draft(path: Str) -> Bool { path.contains("/.index.draft") }

fn start_afresh(way: Way, is_stored: Bool) {
  on_disk(() => {
    for name in ["st", "old", "next"] { io.remove_tree("./{name}") }
    io.make_folders("st")
  })

  if is_stored {
    expect run_command(store_command).exit_code == 0
    harm(0, :flip_protected)
    harm(1, :remove)
  }

  if way is :link_switched {
    rename("st", "old")
    on_disk(() => file_details.make_symlink("old", "st"))
  }
}

test "whenever and however its store is replaced, repair leaves the newer one alone"
    with scenarios {
  set_time_limit(120s)
  with_plan(() => {
    for result in run_while_replaced(each("repair st", "repair st --force"), each(Way.all)) {
      // It may have begun with the newer store, or have finished the older one.
      expect match result.exit_code {
        0 => result.stdout.starts_with(drive_lines(["ok", "ok", "ok"]))
        4 => result.stdout.starts_with(drive_lines(["damaged", "damaged", "ok"]))
        else => result.exit_code == 2 and result.stdout == ""
      }
    }
  })
}

test "nor does it touch a drive that's replaced under the same index" with scenarios {
  set_time_limit(120s)
  with_store(() => {
    harm(0, each(Harm.remove, Harm.flip_protected))
    store_newer("next")
    newer = read_file_bytes("next/0/data")
    operation = each(1..=100)
    (_, replaced) = interrupt("repair st", operation, () => {
      rename("st/0", "old")
      rename("next/0", "st/0")
    })

    if operation == 100 { expect replaced is none }
    if replaced is not none { expect read_file_bytes("st/0/data") == newer }
  })
}

test "whenever and however its store is replaced, store leaves the newer one alone" with scenarios {
  set_time_limit(120s)
  with_plan(() => {
    results = run_while_replaced(store_command, each(Way.all), has_index: each(true, false))
    expect results.all(result => result.exit_code == 2 and result.stdout == "")
  })
}

// No call removes a file only if it's still the same one. So if just the files are exchanged, in
// the instant after it has looked at one, no program could tell. README.md says so.
test "so it does while it's cleaning up after another failure" with scenarios {
  set_time_limit(120s)
  with_plan(() => {
    write_file("other/core-1", "not as planned")
    way = each(Way.renamed, Way.link_switched, Way.folder_removed)
    expect run_while_replaced("store p other -o st", way).last()?.exit_code == 1
  })
}
