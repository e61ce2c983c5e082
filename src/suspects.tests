import server/scenarios {
  CommandResult, main_host, read_file_bytes, remove_file, run_command, write_file,
}
import ./commands { plan_with, refusal, with_releases }
import ./example { drive_files, drive_lines, harm, stored_files, with_store }
import ./protecting { ten_releases }

// How `repair` refuses a store in which these drives are suspect.
fn suspicion(suspects: [Size]) -> CommandResult {
  named = suspects.map(drive => "drive {drive}").join(", ")
  advice = "Check the index and the mounts, or use --force to repair anyway."
  refusal(2, "the index doesn't match {named}, so nothing was changed. {advice}")
}

test "with an old backup of the index, it refuses to touch the healthy drives" with scenarios {
  with_store(() => {
    write_file("d.csv", "release,downloads\nweb-2,1\n")
    expect plan_with("--drives 3 --budget 0").exit_code == 0
    expect run_command("store p in -o old").exit_code == 0
    write_file("st/index", read_file_bytes("old/index") else panic("it was stored"))

    before = stored_files()
    result = run_command("repair st")
    expect stored_files() == before
    expect result == suspicion([0, 1, 2])
  })
}

test "a drive is suspect once just over half of its non-zero bytes are astray" with scenarios {
  with_store(() => {
    write_file("st/1/data", "a web framework\n" + "#".repeat(17))
    expect run_command("repair st") == suspicion([1])
    write_file("st/1/data", "a web framework\n" + "#".repeat(16))
    expect run_command("repair st").stdout.starts_with(drive_lines(["ok", "damaged", "ok"]))
  })
}

test "a file that's too long is suspect, whichever call to the disk fails" with scenarios {
  with_store(() => {
    harm(0, :flip_protected)
    harm(1, :lengthen)
    before = stored_files()
    call = each(0..40)
    main_host().edit_disk(disk => disk.failing_calls = [call])
    expect run_command("repair st").exit_code == 2 and stored_files() == before
  })
}

test "swapped drives and a long file are suspect, but a drive that's half intact isn't"
    with scenarios {
  report = """
    drive 0: ok
    drive 1: repaired
    drive 2: ok
    drive 3: ok
    drive 4: ok

    surviving releases: 10 of 10
    broken downloads: 0 of 2,079,101

    status    downloads  release
    survives    900,000  a
    survives    400,000  b
    survives    400,000  c
    survives    200,000  d
    survives    100,000  e
    survives     70,000  f
    survives      7,000  g
    survives      2,000  h
    survives        100  i
    survives          1  j

    """

  (one, two) = ("bbbbbbbggghhhhhhhhhhhhhhhhh", "cccccddiiiiiiiiiiiiiiiiiiii")
  with_releases(ten_releases, () => {
    expect plan_with("--drives 5 --budget 40 --protect j").exit_code == 0
    expect run_command("store p in -o st").exit_code == 0

    write_file("st/1/data", two)
    write_file("st/2/data", one)
    swapped = stored_files()
    expect run_command("repair st") == suspicion([1, 2]) and stored_files() == swapped

    write_file("st/1/data", one + "kkk")
    write_file("st/2/data", two)
    lengthened = stored_files()
    expect run_command("repair st") == suspicion([1]) and stored_files() == lengthened
    expect run_command("check st")
      == CommandResult { exit_code: 4, stdout: report.replace("repaired", "damaged") }
    expect run_command("repair st --force") == CommandResult { stdout: report }

    // Exactly half of its non-zero bytes are in intact chunks.
    write_file("st/1/data", concat([one[..20], [u8(0); 7]]))
    expect run_command("repair st") == CommandResult { stdout: report }
  })
}

type Drive = Int where 0 <= it < 3
type Offset = Int where 0 <= it <= 45

type Mishap =
  | swap(Drive, Drive)
  | remove(Drive)
  | resize(Drive, Offset)
  | fill(Drive, from: Offset, to: Offset, is_zero: Bool)

fn after_mishaps(take files: List<List<u8>?>, mishaps: [Mishap]) -> List<List<u8>?> {
  for mishap in mishaps {
    match mishap {
      :swap(one, other) => files.swap(one, other)
      :remove(drive) => files[drive] = none
      :resize(drive, size) => {
        files[drive] = List.filled_by(size, at => files[drive]?.get(at) else 0)
      }
      :fill(drive, from, to, is_zero) => if edit files[drive] is some(content) {
        for at in from..min(to, content.size) {
          content[at] = if is_zero { 0 } else { '#' }
        }
      }
    }
  }

  files
}

// Where each drive of the example has its chunks and its parity.
const spans = [[(0, 17), (17, 44)], [(0, 16), (17, 43)], [(0, 17), (17, 41)]]

fn is_plainly_suspect(drive: Drive, held: [u8], stored: [u8]) -> Bool {
  intact = spans[drive].filter(((from, to)) => held.slice(from, to) == stored[from..to])
  non_zero = List.filled_by(held.size, at => at).filter(at => held[at] != 0)
  outside = non_zero.count(at => not intact.any(((from, to)) => from <= at < to))
  held.size > stored.size or 2 * outside > non_zero.size
}

test "it refuses just when a drive is suspect, and then changes nothing unless it's forced" (
  mishaps: [Mishap; 3],
) with scenarios {
  with_store(() => {
    whole = drive_files()
    var suspects = List<Size>()
    for drive, file in after_mishaps(whole, mishaps) {
      remove_file("st/{drive}/data")
      (some(held), some(stored)) = (file, whole[drive]) else continue
      write_file("st/{drive}/data", held)
      if is_plainly_suspect(drive, held, stored) { suspects.push(drive) }
    }

    before = stored_files()
    var result = run_command("repair st")
    if not suspects.is_empty() {
      expect result == suspicion(suspects) and stored_files() == before
      result = run_command("repair st --force")
    }

    expect result.stderr == "" and result.exit_code == if drive_files() == whole { 0 } else { 4 }
    expect drive_files().map(file => file?.size) == whole.map(file => file?.size)
  })
}
