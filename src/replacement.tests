// Another store takes the place of the one that a command is working on.
import io
import sim
import server/scenarios { main_host, run_command }
import ./example { harm, stored_files, with_store }

// It has the same releases as the example, in longer files.
fn store_newer(folder: Str) {
  expect run_command("plan in --downloads d.csv --drives 3 --budget 300 -o newer").exit_code == 0
  expect run_command("store newer in -o {folder}").exit_code == 0
}

fn rename(from: Path, to: Path) {
  main_host().run_function(() => io.rename(from, to) catch e { panic("{e}") })
}

test "repair leaves alone a store that's renamed into place" with scenarios {
  with_store(() => {
    harm(0, 1)
    store_newer("next")
    (_, placed) = sim.pause_at_file_operation(
      each(1..=30),
      1m,
      () => run_command("repair st"),
      _ => {
        rename("st", "old")
        rename("next", "st")
        stored_files()
      },
    )

    expect placed == stored_files()
  })
}
