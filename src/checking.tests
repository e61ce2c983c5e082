import server/scenarios { CommandResult, remove_file, run_command, write_file }
import ./commands { refusal }
import ./example { Harm, drive_lines, harm, releases, restorable, stored_files, with_store }

test "it lists the drives, and then the releases" with scenarios {
  report = """
    drive 0: ok
    drive 1: damaged
    drive 2: ok

    surviving releases: 5 of 6
    broken downloads: 2 of 13,506

    status    downloads  release
    broken            2  relic-3
    survives      9,000  core-1
    survives      4,000  web-2
    survives        500  core-copy
    survives          3  toy-1
    survives          1  notes-1

    """

  with_store(() => {
    write_file("st/1/data", "")
    expect run_command("check st") == CommandResult { exit_code: 4, stdout: report }
  })
}

test "with only missing drives, it reports what survivors does" with scenarios {
  with_store(() => {
    var conditions: List<Str> = ["ok", "ok", "ok"], command = "survivors p"
    for drive in 0..3 {
      if each(true, false) { continue }
      remove_file("st/{drive}/data")
      conditions[drive] = "missing"
      command.add(" {drive}")
    }

    expect run_command("check st") == CommandResult {
      exit_code: if conditions.has("missing") { 4 } else { 0 },
      stdout: drive_lines(conditions) + run_command(command).stdout,
    }
  })
}

test "whatever the harm, it finds each drive's, agrees with restore and changes nothing"
    with scenarios {
  set_time_limit(120s)
  with_store(() => {
    choices = List.filled_by(3, _ => each(Harm.all))
    for drive, choice in choices { harm(drive, choice) }
    before = stored_files()

    result = run_command("check st")
    conditions = choices.map(choice => match choice {
      :leave_alone => "ok"
      :remove => "missing"
      else => "damaged"
    })

    expect result.stdout.starts_with(drive_lines(conditions))
    expect result.exit_code == if choices.all(choice => choice is :leave_alone) { 0 } else { 4 }

    given = restorable()
    for release in releases {
      line = result.stdout.lines().first_where(line => line.ends_with("  {release.name}"))
      expect line?.starts_with("survives") == given.has(release.name)
    }

    expect stored_files() == before
  })
}

test "a drive is missing if its file is a folder or can't be opened" with scenarios {
  with_store(() => {
    remove_file("st/0/data")
    write_file("st/0/data/other", "")
    scenarios.main_host().edit_disk(disk => disk.denied = ["st/2/data"])
    expect run_command("check st").stdout.starts_with(drive_lines(["missing", "ok", "missing"]))
  })
}

test "a damaged index is refused" with scenarios {
  with_store(() => {
    write_file("st/index", "")
    expect run_command("check st") == refusal(1, "st/index: the index is damaged")
  })
}
