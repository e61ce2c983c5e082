import server/scenarios {
  CommandResult, read_file, read_file_bytes, remove_file, run_command, write_file,
}
import ./commands { interrupt_each_operation, plan_with, refusal }
import ./example {
  Harm, drive_files, drive_lines, harm, releases, restorable, store_command, stored_files,
  with_plan, with_store,
}

test "a damaged drive is made whole" with scenarios {
  report = """
    drive 0: repaired
    drive 1: ok
    drive 2: ok

    surviving releases: 6 of 6
    broken downloads: 0 of 13,506

    status    downloads  release
    survives      9,000  core-1
    survives      4,000  web-2
    survives        500  core-copy
    survives          3  toy-1
    survives          2  relic-3
    survives          1  notes-1

    """

  with_store(() => {
    whole = stored_files()
    write_file("st/0/data", "core library, v7\nan old toy, seldom fetched\n")
    expect run_command("repair st") == CommandResult { stdout: report }
    expect stored_files() == whole
  })
}

test "a drive with a lost chunk stays damaged, but its classes are protected again" with scenarios {
  with_store(() => {
    remove_file("st/2/data")
    result = run_command("repair st")
    expect result.exit_code == 4 and result.stdout.starts_with(drive_lines(["ok", "ok", "damaged"]))

    remove_file("st/0/data")
    expect restorable() == ["core-1", "core-copy", "web-2", "relic-3"]
  })
}

test "whatever the harm, it loses nothing, leaves nothing to do and reports as check does"
    with scenarios {
  set_time_limit(120s)
  with_store(() => {
    whole = drive_files()
    for drive in 0..3 { harm(drive, each(Harm.all)) }
    (harmed, given) = (drive_files(), restorable())

    result = run_command("repair st --force")
    (mended, still_given) = (drive_files(), restorable())
    expect given.all(name => still_given.has(name))
    expect mended.map(file => file?.size) == whole.map(file => file?.size)
    expect given.size < releases.size or mended == whole

    conditions = List.filled_by(3, drive => {
      if harmed[drive] == whole[drive] {
        "ok"
      } else if mended[drive] == whole[drive] {
        "repaired"
      } else {
        "damaged"
      }
    })

    expect result.stdout.starts_with(drive_lines(conditions))
    checked = CommandResult { ..result, stdout: result.stdout.replace("repaired", "ok") }
    expect run_command("check st") == checked
    expect run_command("repair st --force") == checked and drive_files() == mended
  })
}

test "padding on a missing drive helps, though check can't count on it" with scenarios {
  with_plan(() => {
    // All have one drive of parity, and `small` lies beside the padding after `last`.
    write_file("in/first", "a".repeat(10))
    write_file("in/small", "b".repeat(3))
    write_file("in/last", "c".repeat(10))
    write_file("d.csv", "release,downloads\nfirst,1\nsmall,1\nlast,1\n")
    expect plan_with("--drives 3 --budget 20").exit_code == 0
    expect run_command(store_command).exit_code == 0
    expect read_file("st/0/data") == "aaaaaaaaaabbb"

    remove_file("st/0/data")
    remove_file("st/1/data")
    expect run_command("check st").stdout.contains("surviving releases: 0 of 3")
    expect run_command("repair st").stdout.contains("surviving releases: 1 of 3")
    expect run_command("restore st small") == CommandResult { stdout: "bbb" }
  })
}

test "whatever fails, it loses no release, and another run finishes the work" with scenarios {
  set_time_limit(120s)
  with_store(() => {
    whole = drive_files()
    harm(0, each(Harm.remove, Harm.flip_protected))
    harm(1, :lengthen)
    harm(2, :flip_unprotected)
    given = restorable()

    result = simulate(() => run_command("repair st --force"))
    still_given = restorable()
    expect given.all(name => still_given.has(name))
    if result.stdout.contains("drive 1: repaired") {
      scenarios.power_loss()
      expect drive_files()[1] == whole[1]
    }

    expect run_command("repair st --force").stdout.contains("surviving releases: {given.size} of")
    expect drive_files()[1] == whole[1]
    expect read_file_bytes("st/0/data")?.starts_with("core library, v1\n") == true
  })
}

test "another repair or a restore may run at any point in it" with scenarios {
  set_time_limit(120s)
  command = each("repair st --force", "restore st core-1")
  with_store(() => {
    whole = stored_files()
    _ = interrupt_each_operation(
      "repair st --force",
      prepare: () => {
        harm(0, :flip_protected)
        harm(1, :lengthen)
      },
      change: () => run_command(command),
      check: (first, second) => {
        expect first.exit_code == 0 and stored_files() == whole
        if second is some(other) { expect other.exit_code == 0 }
      },
    )
  })
}

test "two repairs at once may both make a missing drive" with scenarios {
  set_time_limit(120s)
  with_store(() => {
    harm(1, :remove)
    (alone, mended) = (run_command("repair st"), stored_files())
    _ = interrupt_each_operation(
      "repair st",
      prepare: () => harm(1, :remove),
      change: () => run_command("repair st"),
      check: (first, second) => {
        expect first == alone and stored_files() == mended
        if second is some(other) { expect other == alone }
      },
    )
  })
}

test "a drive that can't be written to doesn't stop the others" with scenarios {
  with_store(() => {
    harm(0, :lengthen)
    remove_file("st/1/data")
    write_file("st/1/data/other", "")
    harm(2, :lengthen)
    result = run_command("repair st --force")
    expect result.stdout.starts_with(drive_lines(["repaired", "missing", "repaired"]))
    expect result.exit_code == 4 and result.stderr.starts_with("chunkguard: can't repair drive 1: ")
  })
}

test "a damaged index is refused, and nothing changes" with scenarios {
  with_store(() => {
    harm(0, :flip_protected)
    write_file("st/index", "")
    before = stored_files()
    expect run_command("repair st") == refusal(1, "st/index: the index is damaged")
    expect stored_files() == before
  })
}
