// The command line, and the files that it names.
import cli
import io
import system
import ./budget { Budget }
import ./checking { Health }
import ./drives
import ./held_store { HeldStore }
import ./layout { DriveCount }
import ./manifest
import ./plan { Plan, Unprotectable }
import ./plan_file { Source }
import ./repairing
import ./replacement { Replaced }
import ./reports
import ./restoring
import ./roster { Roster, name_on }
import ./scanning { Scanned }
import ./store_index { StoreIndex }
import ./store_paths { index_of }
import ./storing
import ./trial

// Spends a parity budget on the chunks whose loss would break the most downloads.
type Command =
  | plan(folder: cli.File, PlanOptions)  // divide the releases in a folder into parity classes
  | survivors(plan: cli.File, drives: List<Int>)  // list what survives when these drives fail
  | chunks(plan: cli.File)  // list each chunk as CSV, heaviest first
  | store(plan: cli.File, folder: cli.File, StoreOptions)  // write the releases and their parity
  | restore(store: cli.File, release: Text)  // write a release to standard output
  | check(store: cli.File)  // list the damaged drives, and the releases that survive
  | repair(store: cli.File, RepairOptions)  // put back all that can be worked out, and then check

data PlanOptions {
  downloads: cli.File,  // a CSV file with the columns release and downloads
  drives: DriveCount,   // how many drives hold the chunks
  budget: Budget,       // space for parity and padding, as a size or a percentage
  protect: List<Text>,  // a release that has to survive the loss of any one drive
  out: cli.File,        // where to save the plan
}

data StoreOptions {
  out: cli.File,  // the folder for the index and the drives' folders
}

data RepairOptions {
  force: Bool,  // go ahead even if a drive doesn't seem to match the index
}

Command is cli.Cli
RepairOptions is cli.Cli
StoreOptions is cli.Cli { out as "-o --out STORE" }

PlanOptions is cli.Cli {
  downloads as "--downloads CSV"
  budget as "--budget SIZE"
  protect as "--protect RELEASE"
  out as "-o --out PLAN"
}

// Each case holds the message for the user.
type Failure = bad_content(Text) | bad_argument(Text) | lost_output(Text) | broken(Text)

fn make_plan(folder: Path, options: PlanOptions) -> Text {
  // What's saved is a plan of the scanned releases, for the drives and the budget that were asked
  // for, with each release's name from the CSV file.
  claim before plan_file.save(_, plan, _, _) {
    plan.drives == options.drives
      and options.budget.comes_to(plan.budget, plan.catalog.stored_bytes())
  }

  claim before plan_file.save(_, plan, roster, _) {
    any scanning.scan(_, entries, _, _) returned scanned {
      plan.catalog == scanned.catalog
        and roster.rows.size == entries.size
        and every at, row in roster.rows {
          name_on(roster.rows, roster.names.bytes, at) == entries[row.release].release.bytes
        }
    }
  }

  // Each name that was given to --protect is that of a release whose chunks all have parity.
  claim before plan_file.save(_, plan, _, _) {
    any scanning.scan(_, entries, _, _) returned _ {
      every name in options.protect {
        any release, entry in entries {
          entry.release == name and plan.blueprint().protects(release)
        }
      }
    }
  }

  entries = manifest.parse(io.read(options.downloads.path())) catch manifest.Problem(problem) {
    fail Failure.bad_content("{options.downloads}: {problem}")
  }

  named = manifest.positions_of(entries, options.protect) catch manifest.NotListed { release } {
    fail Failure.bad_argument("can't protect \"{release}\": {options.downloads} doesn't list it")
  }

  files = scanning.survey(folder, entries)
  if is_input(options.out.path(), options.downloads.path(), files) {
    fail Failure.bad_argument("--out would replace one of the inputs")
  }

  tuning = scanning.Tuning.for_sample(files)
  Scanned { catalog, digests, bytes, .. } = scanning.scan(
    folder, entries, files, tuning,
  ) catch scanning.NameOutsideFolder { release } {
    fail Failure.bad_content("{options.downloads}: \"{release}\" isn't a name inside the folder")
  }

  budget = options.budget.in_bytes(catalog.stored_bytes())
    else fail Failure.bad_argument("--budget is too large")
  roster = Roster.new(entries.map(entry => entry.release[..]), catalog.downloads)
  plan = Plan.new(catalog, options.drives, budget).protecting(named) catch Unprotectable(reason) {
    fail Failure.bad_argument(match reason {
      :one_drive => "a release can't be protected with only one drive"
      :over_budget(enough) =>
        "the budget is too small to protect those releases and all heavier chunks: "
          + "{enough} bytes would do"
    })
  }

  plan_file.save(options.out.path(), plan, roster, digests)
  reports.summary(plan, bytes)
}

// The summary mustn't end up in the plan, so it goes to standard error if they'd share a file.
fn plan_and_summarize(folder: Path, options: PlanOptions) {
  // This has to be asked first, since saving puts a new file in the old one's place.
  is_shared = is_stdout(options.out.path())
  summary = make_plan(folder, options)
  if is_shared { io.print_error(summary.trim_suffix("\n")) } else { print(summary) }
}

// A file that can't be looked at can't be saved to either.
fn is_stdout(out: Path) -> Bool {
  io.is_same_file(out, "/dev/stdout") catch io.Error { reason: :denied, .. } { false }
}

fn is_input(out: Path, downloads: Path, releases: [io.Stat?]) -> Bool {
  existing = io.stat(out) else return false
  io.is_same_file(out, downloads)
    or releases.any(release => release is some(file) and file.is_same_file(existing))
}

fn read_plan<T: Owned>(
  file: cli.File,
  read_with: fn(Source) -> T fails plan_file.Unreadable | io.Error,
) -> T {
  read_with(Source.open(file.path())) catch plan_file.Unreadable(reason) {
    fail Failure.bad_content("{file}: {reason.message}")
  }
}

fn print_survivors(file: cli.File, failed_drives: [Int]) {
  // What's printed is what was found for these drives, and they all exist.
  claim before reports.survival(roster, downloads, survives, _) {
    any plan_file.read_survival(_, failed) returned found {
      failed == failed_drives
        and (every drive in failed { 0 <= drive < found.drives })
        and roster == found.roster
        and downloads == found.downloads
        and survives == found.survives
    }
  }

  found = read_plan(file, source => plan_file.read_survival(source, failed_drives))
  if failed_drives.first_where(drive => not 0 <= drive < found.drives) is some(drive) {
    fail Failure.bad_argument("there's no drive {drive}: the plan has 0 to {found.drives - 1}")
  }

  print_with(add => {
    _ = reports.survival(found.roster, found.downloads, found.survives, add)
  })
}

fn store_releases(plan: cli.File, folder: Path, store: Path) {
  storing.write(read_plan(plan, plan_file.read_contents), folder, store, index => {
    print(reports.stored(index.recipes.size, index.map.sizes.sum()))
  }) catch storing.Problem(problem) {
    fail match problem {
      :other_chunks(release) =>
        Failure.bad_content("\"{release}\" doesn't have the chunks that the plan gives it")
      :outside_folder(release) =>
        Failure.bad_content("{plan}: \"{release}\" isn't a name inside the folder")
      :not_read_back => Failure.bad_argument("the drives didn't give back what was written to them")
    }
  }
}

fn read_index(store: Path) -> StoreIndex { decode_index(store, io.read(index_of(store))) }

fn decode_index(store: Path, take content: List<u8>) -> StoreIndex {
  StoreIndex.decode(content) catch store_index.Damaged {} {
    fail Failure.bad_content("{index_of(store)}: the index is damaged")
  }
}

fn restore_release(store: Path, name: Str) {
  claim never uses files except [files.read]

  index = read_index(store)
  release = index.contents.roster.names_by_release().find(name)
    else fail Failure.bad_argument("the store has no release \"{name}\"")
  files = drives.open(store, index.contents.plan.drives)
  print_with(add => {
    _ = restoring.restore(index, files, index.recipes[release], add) catch trial.Broken {} {
      fail Failure.broken("\"{name}\" is broken: one of its chunks can't be read or rebuilt")
    }
  })
}

// Returns the exit code.
fn check_store(store: Path) -> u8 {
  claim never uses files except [files.read]

  index = read_index(store)
  print_health(index, checking.check(index, drives.open(store, index.contents.plan.drives)))
}

// Returns the exit code.
fn repair_store(path: Path, is_forced: Bool) -> u8 {
  store = HeldStore.open(path)
  index = decode_index(path, store.read_index())
  repaired = repairing.repair(index, store, is_forced) catch repairing.Refused { suspects } {
    named = suspects.map(drive => "drive {drive}").join(", ")
    fail Failure.bad_argument(
      "the index doesn't match {named}, so nothing was changed. "
        + "Check the index and the mounts, or use --force to repair anyway."
    )
  }

  for drive in 0..index.contents.plan.drives {
    reason = repaired.problems.by_drive.get(drive) else continue
    io.print_error("chunkguard: can't repair drive {drive}: {reason}")
  }

  print_health(index, repaired.health)
}

// Returns the exit code.
fn print_health(index: StoreIndex, health: Health) -> u8 {
  print_with(add => {
    for drive, condition in health.drives { add("drive {drive}: {condition.name}\n") }
    add("\n")
    contents = index.contents
    _ = reports.survival(contents.roster, contents.plan.catalog.downloads, health.survives, add)
  })

  if health.is_whole() { 0 } else { 4 }
}

fn print_with<E>(fill: fn(fn([u8]) fails io.Error) fails E | io.Error) {
  io.with_stdout(fill) catch io.Error(e) {
    fail Failure.lost_output("the output is incomplete: {e}")
  }
}

fn print(text: Str) { print_with(add => add(text)) }

// Returns the exit code.
fn run(command: Command) -> u8 {
  match command {
    :plan(folder, options) => plan_and_summarize(folder.path(), options)
    :survivors(file, drives) => print_survivors(file, drives)
    :chunks(file) => {
      contents = read_plan(file, plan_file.read_contents)
      print_with(add => reports.list_chunks(contents.plan, contents.digests, add))
    }
    :store(plan, folder, options) => store_releases(plan, folder.path(), options.out.path())
    :restore(store, release) => restore_release(store.path(), release)
    :check(store) => return check_store(store.path())
    :repair(store, options) => return repair_store(store.path(), options.force)
  }

  0
}

fn report_error(exit_code: u8, message: Str) -> u8 {
  io.report(exit_code, "chunkguard: {system.unquoted_line(message)}")
}

fn main() -> u8 {
  command = cli.read<Command>("chunkguard") catch e { return cli.report(e) }
  run(command) catch e {
    match e {
      Failure(:bad_content(message)) => report_error(1, message)
      Failure(:bad_argument(message)) => report_error(2, message)
      Failure(:lost_output(message)) => report_error(3, message)
      Failure(:broken(message)) => report_error(4, message)
      Replaced(_) =>
        report_error(2, "the store was moved or replaced meanwhile, so this run gave up")
      io.Error(reason) => report_error(2, "{reason}")
    }
  }
}
