// Another store takes the place of the one that a command is working on.
import file_details
import io
import sim
import server/scenarios { CommandResult, main_host, read_file_bytes, run_command }
import ./example { drive_lines, harm, store_command, stored_files, with_plan, with_store }

// It has the same releases as the example, in longer files.
fn store_newer(folder: Str) {
  expect run_command("plan in --downloads d.csv --drives 3 --budget 300 -o newer").exit_code == 0
  expect run_command("store newer in -o {folder}").exit_code == 0
}

fn on_disk(change: fn() fails io.Error) {
  main_host().run_function(() => change() catch e { panic("{e}") })
}

fn rename(from: Path, to: Path) { on_disk(() => io.rename(from, to)) }

test "repair leaves alone a store that's renamed into place" with scenarios {
  with_store(() => {
    harm(0, 1)
    store_newer("next")
    (_, placed) = sim.pause_at_file_operation(
      each(1..=30),
      1m,
      () => run_command("repair st"),
      _ => {
        rename("st", "old")
        rename("next", "st")
        stored_files()
      },
    )

    expect placed == stored_files()
  })
}

type Way = renamed | link_switched | folder_removed | files_removed

// Puts the newer store at `st`, and returns the folder that it's really in.
fn replace_store(way: Way) -> Str {
  match way {
    :renamed => rename("st", "old")
    :link_switched => on_disk(() => {
      io.make_folders("next")
      io.remove("st")
      file_details.make_symlink("next", "st")
    })
    :folder_removed => on_disk(() => io.remove_tree("st"))
    :files_removed => on_disk(() => {
      io.remove("st/index")
      for drive in 0..3 { io.remove("st/{drive}/data") }
    })
  }

  store_newer("st")
  if way is :link_switched { "next" } else { "st" }
}

// Replaces the store before each of the command's file operations in turn, in every way.
fn check_newer_is_untouched(command: Str, prepare: fn(), judge: fn(CommandResult)) {
  way = each(Way.all)
  for operation in 1..300 {
    on_disk(() => {
      for name in ["st", "old", "next"] { io.remove_tree("./{name}") }
      io.make_folders("st")
    })

    prepare()
    if way is :link_switched {
      rename("st", "old")
      on_disk(() => file_details.make_symlink("old", "st"))
    }

    (result, replaced) = sim.pause_at_file_operation(
      operation,
      1m,
      () => run_command(command),
      _ => {
        folder = replace_store(way)
        (copy folder, stored_files(folder))
      },
    )

    (folder, placed) = replaced else return
    expect placed.size >= 4 and stored_files(folder) == placed
    judge(result)
  }

  panic("it has more operations than that")
}

test "whenever and however its store is replaced, repair leaves the newer one alone"
    with scenarios {
  set_time_limit(120s)
  command = each("repair st", "repair st --force")
  with_plan(
    () => check_newer_is_untouched(
      command,
      () => {
        expect run_command(store_command).exit_code == 0
        harm(0, 4)
        harm(1, 1)
      },
      result => {
        // It may have begun with the newer store, or have finished the older one.
        expect (result.exit_code == 2 and result.stdout == "")
          or (result.exit_code == 0 and result.stdout.starts_with(drive_lines(["ok", "ok", "ok"])))
          or (result.exit_code == 4
            and result.stdout.starts_with(drive_lines(["damaged", "damaged", "ok"])))
      },
    )
  )
}

test "nor does it touch a drive that's replaced under the same index" with scenarios {
  set_time_limit(120s)
  with_store(() => {
    harm(0, each(1, 4))
    store_newer("next")
    newer = read_file_bytes("next/0/data")
    operation = each(1..=100)
    (_, replaced) = sim.pause_at_file_operation(
      operation,
      1m,
      () => run_command("repair st"),
      _ => {
        rename("st/0", "old")
        rename("next/0", "st/0")
      },
    )

    if operation == 100 { expect replaced is none }
    if replaced is not none { expect read_file_bytes("st/0/data") == newer }
  })
}

test "a store that fails leaves alone the one that has been made in its folder" with scenarios {
  with_plan(() => {
    (result, placed) = sim.pause_at_file_operation(
      40,
      1m,
      () => run_command(store_command),
      _ => { stored_files(replace_store(:folder_removed)) },
    )

    expect result.exit_code == 2 and placed == stored_files()
  })
}
