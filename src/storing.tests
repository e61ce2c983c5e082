import server/scenarios {
  CommandResult, main_host, read_file_bytes, remove_file, run_command, write_file,
}
import ./commands { interrupt_each_operation, refusal }
import ./example { drive_files, store_command, stored_files, with_plan }

test "each drive gets its share of each class, strongest first" with scenarios {
  with_plan(() => {
    write_file("st/1/lost+found/other", "It's a mounted disk.")
    expect run_command(store_command)
      == CommandResult { stdout: "releases stored: 6\nbytes on drives: 128\n" }

    [some(first), some(second), some(third)] = drive_files() else panic("a drive is missing")
    expect first == "core library, v1\nan old toy, seldom fetched\n".bytes
    expect second == concat(["a web framework\n", [0], "a relic that few remember\n"])
    expect third.size == 41 and third[17..] == "the notes of one author\n".bytes
    expect stored_files().map(file => copy file.0)
      == ["st/0/data", "st/1/data", "st/1/lost+found/other", "st/2/data", "st/index"]
  })
}

test "nothing changes if the index or any drive's file exists" with scenarios {
  with_plan(() => {
    path = each("st/index", "st/0/data", "st/2/data")
    write_file(path, "")
    expect run_command(store_command) == refusal(2, "\"{path}\": it already exists")
    expect stored_files() == [(copy path, [])]
    expect not main_host().edit_disk(disk => disk.is_folder("st/1"))
  })
}

test "a release that isn't as planned is named, and no file is left" with scenarios {
  with_plan(() => {
    write_file("in/notes-1", each("the notes of two authors\n", "a web framework\n", ""))
    expect run_command(store_command)
      == refusal(1, `"notes-1" doesn't have the chunks that the plan gives it`)
    expect stored_files().is_empty()

    remove_file("in/notes-1")
    expect run_command(store_command) == refusal(2, `"in/notes-1": no such file or folder`)
    expect stored_files().is_empty()
  })
}

test "whatever fails, an index means a whole store, and a failed run leaves no file"
    with scenarios {
  with_plan(() => {
    expect run_command(store_command).exit_code == 0
    whole = stored_files()
    for (path, _) in whole { remove_file(path) }

    result = simulate(() => run_command(store_command))
    if result.exit_code == 0 { scenarios.power_loss() }
    if result.exit_code == 0 or read_file_bytes("st/index") is not none {
      expect whole.all(file => stored_files().has(file))
    }

    // SIGKILL and SIGTERM end it at once, and a disk that goes on failing may not let a file go.
    // It then has to warn, though that write may fail too.
    has_warned = Stderr.write.calls.any(call => call.args.bytes.contains("couldn't remove"))
    if result.exit_code is not 0 | 137 | 143 and not has_warned { expect stored_files().is_empty() }
  })
}

test "of two runs at once, one makes the store and the other changes nothing" with scenarios {
  with_plan(() => {
    expect run_command(store_command).exit_code == 0
    whole = stored_files()
    _ = interrupt_each_operation(
      store_command,
      prepare: () => {
        for (path, _) in whole { remove_file(path) }
      },
      change: () => run_command(store_command),
      check: (first, second) => {
        expect stored_files() == whole
        if second is some(other) { expect [first.exit_code, other.exit_code].sorted() == [0, 2] }
      },
    )
  })
}
