// Helpers for tests that run the real main on a simulated machine.
import sim
import server/scenarios { CommandResult, run_command }
import ./main

pub data Release { name: Text, downloads: Int, content: Text }

// Each of these releases is a single chunk, and the two versions of "app" are the same one.
pub const five_releases: List<Release> = [
  Release { name: "toy", downloads: 3, content: "ABCDEFGHIJ" },
  Release { name: "app-1", downloads: 600, content: "0123456789" },
  Release { name: "app-2", downloads: 500, content: "0123456789" },
  Release { name: "cli", downloads: 700, content: "abcdefghij" },
  Release { name: "old", downloads: 0, content: "klmnopqrst" },
]

// The releases are in the folder `in`, and `d.csv` lists them in this order.
pub fn with_releases(releases: [Release], scene: fn()) {
  listing =
    "release,downloads\n" + releases.map(release => "{release.name},{release.downloads}\n").join("")
  files =
    releases.map(release => ("in/{release.name}", copy release.content)) + [("d.csv", listing)]
  scenarios.run(main.main, autostart: false, files: files.map(x => (x.0[..], x.1.bytes)), scene)
}

// Plans those releases, into the file `p`.
pub fn plan_with(options: Str) -> CommandResult {
  run_command("plan in --downloads d.csv -o p {options}")
}

pub fn refusal(exit_code: u8, message: Str) -> CommandResult {
  CommandResult { exit_code, stderr: "chunkguard: {message}\n" }
}

// Makes the change just before this file operation of the command's, if it has that many.
pub fn interrupt<T>(
  command: Str,
  operation: Int,
  change: concurrent fn() -> T,
) -> (CommandResult, T?) {
  sim.pause_at_file_operation(operation, 1m, () => run_command(command), _ => change())
}

// Runs the command once for each of its file operations, with the change made just before that one,
// and last with no change. `prepare` comes before each run, and `check` is given what `interrupt`
// returned. Returns the results of the runs that were interrupted.
pub fn interrupt_each_operation<T>(
  command: Str,
  prepare: fn(),
  change: concurrent fn() -> T,
  check: fn(CommandResult, read T?),
) -> List<CommandResult> {
  var results = List<CommandResult>()
  for operation in 1..300 {
    prepare()
    (result, changed) = interrupt(command, operation, change)
    check(result, changed)
    if changed is none {
      expect not results.is_empty()
      return results
    }

    results.push(result)
  }

  panic("it has more operations than that")
}
