import random
import server/scenarios {
  CommandResult, read_file_bytes, remove_file, run_command, start_command, write_file,
}
import system { FakeDisk }
import ./commands { plan_with, refusal }
import ./drives { put_on_disk, store_for }
import ./example { releases, store_command, stored_files, with_plan, with_store }
import ./layout { Policy }
import ./plain { Demand }
import ./plan { Plan }
import ./samples { catalog_with }

test "every release comes back from the store alone" with scenarios {
  with_store(() => {
    remove_file("p")
    for release in releases { remove_file("in/{release.name}") }
    for release in releases {
      expect run_command("restore st {release.name}") == CommandResult { stdout: release.content }
    }
  })
}

test "a damaged chunk is rebuilt, and nothing changes" with scenarios {
  with_store(() => {
    write_file("st/0/data", "core library, v7\nan old toy, seldom fetched\n")
    before = stored_files()
    expect run_command("restore st core-copy") == CommandResult { stdout: "core library, v1\n" }
    expect stored_files() == before
  })
}

fn broken(name: Str) -> CommandResult {
  refusal(4, "\"{name}\" is broken: one of its chunks can't be read or rebuilt")
}

test "an emptied drive breaks only what has no parity" with scenarios {
  with_store(() => {
    write_file("st/1/data", "")
    expect run_command("restore st web-2") == CommandResult { stdout: "a web framework\n" }
    expect run_command("restore st relic-3") == broken("relic-3")
  })
}

test "an unknown name, a damaged index and a missing one are refused" with scenarios {
  with_store(() => {
    expect run_command("restore st core") == refusal(2, `the store has no release "core"`)
    write_file("st/index", each("", "chunkguard index 1\nand then nonsense"))
    expect run_command("restore st web-2") == refusal(1, "st/index: the index is damaged")
    remove_file("st/index")
    expect run_command("restore st web-2") == refusal(2, `"st/index": no such file or folder`)
  })
}

test "whichever call to the disk fails, it gives the exact bytes or none" with scenarios {
  with_store(() => {
    write_file("st/0/data", "core library, v7\n")
    call = each(0..30)
    scenarios.main_host().edit_disk(disk => disk.failing_calls = [call])
    result = run_command("restore st core-1")
    expect result.stdout == "core library, v1\n" or (result.stdout == "" and result.exit_code != 0)
  })
}

test "a release of several batches gives nothing if its last chunk is lost" with scenarios {
  set_time_limit(120s)
  var rng = random.new(1)
  content = rng.bytes(6_000_000)
  with_plan(() => {
    write_file("in/large", content)
    write_file("d.csv", "release,downloads\nlarge,1\n")
    expect plan_with("--drives 2 --budget 0").exit_code == 0
    expect run_command("chunks p").stdout.lines().size > 1 + batch_size
    expect run_command(store_command).exit_code == 0

    process = start_command("restore st large")
    expect process.wait_for_exit(1m) == 0 and process.stdout_bytes() == content

    held = read_file_bytes("st/1/data") else panic("it was stored")
    write_file("st/1/data", held[..held.size - 1])
    expect run_command("restore st large") == broken("large")
  })
}

// A store of one class, a release that may repeat its chunks, and what that has to come to.
data Drawn { index: StoreIndex, files: List<List<u8>?>, recipe: List<u32>, content: List<u8> }

// No more drives are missing or overwritten than the class can bear.
fn draw_store(seed: Int) -> Drawn {
  var rng = random.new(seed)
  drive_count = rng.between(2, 40)
  strength = rng.between(1, drive_count / 2)
  demands = List.filled_by(120, _ => Demand { size: rng.between(20, 60), weight: 1 })
  plan = Plan.restore(catalog_with(demands), drive_count, 1 << 40, Policy { floor: u8(strength) })
  (index, whole) = store_for(plan else panic("it fits"))

  var files = whole.map(file => some(copy file))
  for _ in 0..strength {
    drive = rng.below(drive_count)
    files[drive] = if rng.below(2) == 0 { none } else { rng.bytes(whole[drive].size) }
  }

  variety = rng.between(1, demands.size)
  recipe = List.filled_by(rng.between(1, 2 * batch_size), _ => u32(rng.below(variety)))
  cells = recipe.map(position => index.map.chunk(position))
  content = cells.flat_map(cell => whole[cell.drive][cell.offset..cell.end()])
  Drawn { index, files, recipe, content }
}

fn bytes_read() -> Int {
  Disk.read_at.calls.sum(call => if call.result is :ok(count) { count } else { 0 })
}

test "whatever is lost or repeated, it reads no more than the store twice and the release once"
    with Fs, Disk, FileInfo, FileControl = FakeDisk.new() {
  set_time_limit(120s)
  Drawn { index, files, recipe, content } = draw_store(each(0..40))
  var given = List<u8>()
  _ = restore(index, put_on_disk(files), recipe, chunk => given.extend(chunk))
  expect given == content
  expect 0 < bytes_read() <= 2 * index.map.sizes.sum() + content.size
}

test "a lost chunk that there's no room for takes just its own size from each drive"
    with Fs, Disk, FileInfo, FileControl = FakeDisk.new() {
  set_time_limit(120s)
  Drawn { index, files, recipe, content } = draw_store(each(0..20))
  var given = List<u8>()
  _ = restore(index, put_on_disk(files), recipe, room: each(0, 200), chunk => given.extend(chunk))
  expect given == content

  lost = recipe.map(position => index.map.chunk(position)).filter(cell => {
    not (files[cell.drive] is some(held) and index.is_right(cell, held[cell.offset..cell.end()]))
  })

  rebuilding = lost.sum(cell => cell.size * index.map.data_drives(cell.strength))
  expect bytes_read() <= 2 * index.map.sizes.sum() + content.size + rebuilding
}

test "drives that go bad after the trial are rebuilt around, or else the output stops short"
    with Fs, Disk, FileInfo, FileControl = FakeDisk.new() {
  demands = List.filled(2, Demand { size: 30, weight: 1 })
  plan = Plan.restore(catalog_with(demands), 4, 1 << 40, Policy { floor: 2 })
  (index, whole) = store_for(plan else panic("it fits"))
  files = put_on_disk([none, whole[1], whole[2], whole[3]])
  last_bad = each(1, 2)

  var given = 0
  _ = restore(index, files, List.filled(batch_size + 1, u32(0)), room: 0, chunk => {
    expect chunk == whole[0]
    given += 1
    if given > 1 { return }
    for drive in 1..=last_bad { io.open_to_write("st/{drive}/data").write_at(0, "damage") }
  }) catch Broken {} {
    expect last_bad == 2 and given == batch_size
    return
  }

  expect last_bad == 1 and given == batch_size + 1
}
