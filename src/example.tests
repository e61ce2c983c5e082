// A small store on a simulated machine, for tests that run the real main.
//
//   drive        0       1         2
//   strength 1   core-1  web-2, 0  parity
//   strength 0   toy-1   relic-3   notes-1
import server/scenarios { CommandResult, read_file_bytes, run_command }
import ./commands { refusal }
import ./main

pub const releases: List<(Text, Text)> = [
  ("core-1", "core library, v1\n"),
  ("core-copy", "core library, v1\n"),
  ("web-2", "a web framework\n"),
  ("toy-1", "an old toy, seldom fetched\n"),
  ("relic-3", "a relic that few remember\n"),
  ("notes-1", "the notes of one author\n"),
]

const downloads =
  "release,downloads\ncore-1,9000\ncore-copy,500\nweb-2,4000\n" + "toy-1,3\nrelic-3,2\nnotes-1,1\n"

pub const store_command = "store p in -o st"

// The releases are in the folder `in`, and their plan is `p`.
pub fn with_plan(scene: fn()) {
  files = releases.map(((name, text)) => ("in/{name}", copy text)) + [("d.csv", copy downloads)]
  scenarios.run(main.main, autostart: false, files: files.map(x => (x.0[..], x.1.bytes)), () => {
    expect run_command("plan in --downloads d.csv --drives 3 --budget 20 -o p").exit_code == 0
    scene()
  })
}

// Its store is `st`.
pub fn with_store(scene: fn()) {
  with_plan(() => {
    expect run_command(store_command).exit_code == 0
    scene()
  })
}

// How `repair` refuses a store in which these drives are suspect.
pub fn suspicion(suspects: [Size]) -> CommandResult {
  named = suspects.map(drive => "drive {drive}").join(", ")
  advice = "Check the index and the mounts, or use --force to repair anyway."
  refusal(2, "the index doesn't match {named}, so nothing was changed. {advice}")
}

pub fn drive_files() -> List<List<u8>?> {
  List.filled_by(3, drive => read_file_bytes("st/{drive}/data"))
}

// Every file in the store.
pub fn stored_files(store: Str = "st") -> List<(Text, List<u8>)> {
  all = scenarios.main_host().edit_disk(disk => disk.files.entry_list())
  all
    .filter(file => file.key.starts_with("{store}/"))
    .map(file => (copy file.key, copy file.value))
    .sorted_by(file => file.0[..])
}

// The lines that `check` and `repair` begin with.
pub fn drive_lines(conditions: [Str]) -> Text {
  List.filled_by(conditions.size, drive => "drive {drive}: {conditions[drive]}\n").join("") + "\n"
}

pub type Harm =
  | leave_alone
  | remove
  | empty
  | lengthen
  | flip_protected       // a bit of its chunk of strength 1, or of the parity
  | flip_last_protected  // a bit of that class's last byte, which is padding on drive 1
  | flip_unprotected     // a bit of its chunk of strength 0

pub fn harm(drive: Size, how: Harm) {
  path = "st/{drive}/data"
  var content = read_file_bytes(path) else panic("it was stored")
  match how {
    :leave_alone => return
    :remove => return scenarios.remove_file(path)
    :empty => content.clear()
    :lengthen => content.push(0)
    :flip_protected => content[3] ^= 1
    :flip_last_protected => content[16] ^= 1
    :flip_unprotected => content[30] ^= 1
  }

  scenarios.write_file(path, content)
}

// The releases that `restore` gives. It has to give each one exactly, or call it broken.
pub fn restorable() -> List<Text> {
  releases.filter_map(((name, text)) => {
    result = run_command("restore st {name}")
    expect (result.exit_code, result.stdout[..]) == (0, text[..])
      or (result.exit_code == 4 and result.stdout == "")
    if result.exit_code == 0 { copy name } else { none }
  })
}
