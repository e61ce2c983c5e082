// A small store on a simulated machine, for tests that run the real main.
//
//   drive        0       1         2
//   strength 1   core-1  web-2, 0  parity
//   strength 0   toy-1   relic-3   notes-1
import server/scenarios { read_file_bytes, run_command }
import ./commands { Release, plan_with, with_releases }

pub const releases: List<Release> = [
  Release { name: "core-1", downloads: 9000, content: "core library, v1\n" },
  Release { name: "core-copy", downloads: 500, content: "core library, v1\n" },
  Release { name: "web-2", downloads: 4000, content: "a web framework\n" },
  Release { name: "toy-1", downloads: 3, content: "an old toy, seldom fetched\n" },
  Release { name: "relic-3", downloads: 2, content: "a relic that few remember\n" },
  Release { name: "notes-1", downloads: 1, content: "the notes of one author\n" },
]

pub const store_command = "store p in -o st"

// The releases are in the folder `in`, and their plan is `p`.
pub fn with_plan(scene: fn()) {
  with_releases(releases, () => {
    expect plan_with("--drives 3 --budget 20").exit_code == 0
    scene()
  })
}

// Its store is `st`.
pub fn with_store(scene: fn()) {
  with_plan(() => {
    expect run_command(store_command).exit_code == 0
    scene()
  })
}

pub fn drive_files() -> List<List<u8>?> {
  List.filled_by(3, drive => read_file_bytes("st/{drive}/data"))
}

// Every file in the store.
pub fn stored_files(store: Str = "st") -> List<(Text, List<u8>)> {
  all = scenarios.main_host().edit_disk(disk => disk.files.entry_list())
  all
    .filter(file => file.key.starts_with("{store}/"))
    .map(file => (copy file.key, copy file.value))
    .sorted_by(file => file.0[..])
}

// The lines that `check` and `repair` begin with.
pub fn drive_lines(conditions: [Str]) -> Text {
  List.filled_by(conditions.size, drive => "drive {drive}: {conditions[drive]}\n").join("") + "\n"
}

pub type Harm =
  | leave_alone
  | remove
  | empty
  | lengthen
  | flip_protected       // a bit of its chunk of strength 1, or of the parity
  | flip_last_protected  // a bit of that class's last byte, which is padding on drive 1
  | flip_unprotected     // a bit of its chunk of strength 0

pub fn harm(drive: Size, how: Harm) {
  path = "st/{drive}/data"
  var content = read_file_bytes(path) else panic("it was stored")
  match how {
    :leave_alone => return
    :remove => return scenarios.remove_file(path)
    :empty => content.clear()
    :lengthen => content.push(0)
    :flip_protected => content[3] ^= 1
    :flip_last_protected => content[16] ^= 1
    :flip_unprotected => content[30] ^= 1
  }

  scenarios.write_file(path, content)
}

// The releases that `restore` gives. It has to give each one exactly, or call it broken.
pub fn restorable() -> List<Text> {
  releases.filter_map(release => {
    result = run_command("restore st {release.name}")
    expect (result.exit_code, result.stdout[..]) == (0, release.content[..])
      or (result.exit_code == 4 and result.stdout == "")
    if result.exit_code == 0 { copy release.name } else { none }
  })
}
