import server/scenarios {
  CommandResult, main_host, read_file, read_file_bytes, remove_file, run_command, write_file,
}
import ./commands { interrupt_each_operation, plan_with, refusal }
import ./example {
  Harm, drive_files, drive_lines, harm, releases, restorable, store_command, stored_files,
  suspicion, with_plan, with_store,
}

test "a damaged drive is made whole" with scenarios {
  report = """
    drive 0: repaired
    drive 1: ok
    drive 2: ok

    surviving releases: 6 of 6
    broken downloads: 0 of 13,506

    status    downloads  release
    survives      9,000  core-1
    survives      4,000  web-2
    survives        500  core-copy
    survives          3  toy-1
    survives          2  relic-3
    survives          1  notes-1

    """

  with_store(() => {
    whole = stored_files()
    write_file("st/0/data", "core library, v7\nan old toy, seldom fetched\n")
    expect run_command("repair st") == CommandResult { stdout: report }
    expect stored_files() == whole
  })
}

test "a drive with a lost chunk stays damaged, but its classes are protected again" with scenarios {
  with_store(() => {
    remove_file("st/2/data")
    result = run_command("repair st")
    expect result.exit_code == 4 and result.stdout.starts_with(drive_lines(["ok", "ok", "damaged"]))

    remove_file("st/0/data")
    expect restorable() == ["core-1", "core-copy", "web-2", "relic-3"]
  })
}

test "whatever the harm, it loses nothing, leaves nothing to do and reports as check does"
    with scenarios {
  set_time_limit(120s)
  with_store(() => {
    whole = drive_files()
    for drive in 0..3 { harm(drive, each(Harm.all)) }
    (harmed, given) = (drive_files(), restorable())

    result = run_command("repair st --force")
    (mended, still_given) = (drive_files(), restorable())
    expect given.all(name => still_given.has(name))
    expect mended.map(file => file?.size) == whole.map(file => file?.size)
    expect given.size < releases.size or mended == whole

    conditions = List.filled_by(3, drive => {
      if harmed[drive] == whole[drive] {
        "ok"
      } else if mended[drive] == whole[drive] {
        "repaired"
      } else {
        "damaged"
      }
    })

    expect result.stdout.starts_with(drive_lines(conditions))
    checked = CommandResult { ..result, stdout: result.stdout.replace("repaired", "ok") }
    expect run_command("check st") == checked
    expect run_command("repair st --force") == checked and drive_files() == mended
  })
}

test "padding on a missing drive helps, though check can't count on it" with scenarios {
  with_plan(() => {
    // All have one drive of parity, and `small` lies beside the padding after `last`.
    write_file("in/first", "a".repeat(10))
    write_file("in/small", "b".repeat(3))
    write_file("in/last", "c".repeat(10))
    write_file("d.csv", "release,downloads\nfirst,1\nsmall,1\nlast,1\n")
    expect plan_with("--drives 3 --budget 20").exit_code == 0
    expect run_command(store_command).exit_code == 0
    expect read_file("st/0/data") == "aaaaaaaaaabbb"

    remove_file("st/0/data")
    remove_file("st/1/data")
    expect run_command("check st").stdout.contains("surviving releases: 0 of 3")
    expect run_command("repair st").stdout.contains("surviving releases: 1 of 3")
    expect run_command("restore st small") == CommandResult { stdout: "bbb" }
  })
}

test "whatever fails, it loses no release, and another run finishes the work" with scenarios {
  set_time_limit(120s)
  with_store(() => {
    whole = drive_files()
    harm(0, each(Harm.remove, Harm.flip_protected))
    harm(1, :lengthen)
    harm(2, :flip_unprotected)
    given = restorable()

    result = simulate(() => run_command("repair st --force"))
    still_given = restorable()
    expect given.all(name => still_given.has(name))
    if result.stdout.contains("drive 1: repaired") {
      scenarios.power_loss()
      expect drive_files()[1] == whole[1]
    }

    expect run_command("repair st --force").stdout.contains("surviving releases: {given.size} of")
    expect drive_files()[1] == whole[1]
    expect read_file_bytes("st/0/data")?.starts_with("core library, v1\n") == true
  })
}

test "another repair or a restore may run at any point in it" with scenarios {
  set_time_limit(120s)
  command = each("repair st --force", "restore st core-1")
  with_store(() => {
    whole = stored_files()
    _ = interrupt_each_operation(
      "repair st --force",
      prepare: () => {
        harm(0, :flip_protected)
        harm(1, :lengthen)
      },
      change: () => run_command(command),
      check: (first, second) => {
        expect first.exit_code == 0 and stored_files() == whole
        if second is some(other) { expect other.exit_code == 0 }
      },
    )
  })
}

test "two repairs at once may both make a missing drive" with scenarios {
  set_time_limit(120s)
  with_store(() => {
    harm(1, :remove)
    (alone, mended) = (run_command("repair st"), stored_files())
    _ = interrupt_each_operation(
      "repair st",
      prepare: () => harm(1, :remove),
      change: () => run_command("repair st"),
      check: (first, second) => {
        expect first == alone and stored_files() == mended
        if second is some(other) { expect other == alone }
      },
    )
  })
}

test "a drive that can't be written to doesn't stop the others" with scenarios {
  with_store(() => {
    harm(0, :lengthen)
    remove_file("st/1/data")
    write_file("st/1/data/other", "")
    harm(2, :lengthen)
    result = run_command("repair st --force")
    expect result.stdout.starts_with(drive_lines(["repaired", "missing", "repaired"]))
    expect result.exit_code == 4 and result.stderr.starts_with("chunkguard: can't repair drive 1: ")
  })
}

test "a damaged index is refused, and nothing changes" with scenarios {
  with_store(() => {
    harm(0, :flip_protected)
    write_file("st/index", "")
    before = stored_files()
    expect run_command("repair st") == refusal(1, "st/index: the index is damaged")
    expect stored_files() == before
  })
}

test "with an old backup of the index, it refuses to touch the healthy drives" with scenarios {
  with_store(() => {
    write_file("d.csv", "release,downloads\nweb-2,1\n")
    expect plan_with("--drives 3 --budget 0").exit_code == 0
    expect run_command("store p in -o old").exit_code == 0
    write_file("st/index", read_file_bytes("old/index") else panic("it was stored"))

    before = stored_files()
    result = run_command("repair st")
    expect stored_files() == before
    expect result == suspicion([0, 1, 2])
  })
}

test "a drive is suspect once just over half of its non-zero bytes are astray" with scenarios {
  with_store(() => {
    write_file("st/1/data", "a web framework\n" + "#".repeat(17))
    expect run_command("repair st") == suspicion([1])
    write_file("st/1/data", "a web framework\n" + "#".repeat(16))
    expect run_command("repair st").stdout.starts_with(drive_lines(["ok", "damaged", "ok"]))
  })
}

test "a file that's too long is suspect, whichever call to the disk fails" with scenarios {
  with_store(() => {
    harm(0, :flip_protected)
    harm(1, :lengthen)
    before = stored_files()
    call = each(0..40)
    main_host().edit_disk(disk => disk.failing_calls = [call])
    expect run_command("repair st").exit_code == 2 and stored_files() == before
  })
}

type Drive = Int where 0 <= it < 3
type Offset = Int where 0 <= it <= 45

type Mishap =
  | swap(Drive, Drive)
  | remove(Drive)
  | resize(Drive, Offset)
  | fill(Drive, from: Offset, to: Offset, is_zero: Bool)

fn after_mishaps(take files: List<List<u8>?>, mishaps: [Mishap]) -> List<List<u8>?> {
  for mishap in mishaps {
    match mishap {
      :swap(one, other) => files.swap(one, other)
      :remove(drive) => files[drive] = none
      :resize(drive, size) => {
        files[drive] = List.filled_by(size, at => files[drive]?.get(at) else 0)
      }
      :fill(drive, from, to, is_zero) => if edit files[drive] is some(content) {
        for at in from..min(to, content.size) {
          content[at] = if is_zero { 0 } else { '#' }
        }
      }
    }
  }

  files
}

// Where each drive of the example has its chunks and its parity.
const spans = [[(0, 17), (17, 44)], [(0, 16), (17, 43)], [(0, 17), (17, 41)]]

fn is_plainly_suspect(drive: Drive, held: [u8], stored: [u8]) -> Bool {
  intact = spans[drive].filter(((from, to)) => held.slice(from, to) == stored[from..to])
  non_zero = List.filled_by(held.size, at => at).filter(at => held[at] != 0)
  outside = non_zero.count(at => not intact.any(((from, to)) => from <= at < to))
  held.size > stored.size or 2 * outside > non_zero.size
}

test "it refuses just when a drive is suspect, and then changes nothing unless it's forced" (
  mishaps: [Mishap; 3],
) with scenarios {
  with_store(() => {
    whole = drive_files()
    var suspects = List<Size>()
    for drive, file in after_mishaps(whole, mishaps) {
      remove_file("st/{drive}/data")
      (some(held), some(stored)) = (file, whole[drive]) else continue
      write_file("st/{drive}/data", held)
      if is_plainly_suspect(drive, held, stored) { suspects.push(drive) }
    }

    before = stored_files()
    var result = run_command("repair st")
    if not suspects.is_empty() {
      expect result == suspicion(suspects) and stored_files() == before
      result = run_command("repair st --force")
    }

    expect result.stderr == "" and result.exit_code == if drive_files() == whole { 0 } else { 4 }
    expect drive_files().map(file => file?.size) == whole.map(file => file?.size)
  })
}
