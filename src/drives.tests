import random
import sha256
import system { FakeDisk }
import ./digests { Digests }
import ./drive_map { Band, DriveMap }
import ./layout { Bar, Policy }
import ./plain { Demand }
import ./plain_store { plain_files }
import ./plan { Plan }
import ./plan_file { Contents }
import ./roster { Roster }
import ./samples { Sample, catalog_of, catalog_with }
import ./store_paths { folder_of }

with Fs, Disk, FileInfo, FileControl = FakeDisk.new()

fn cells_of(map: DriveMap) -> List<Cell> { map.cells_in(Band { start: 0, end: 1 << 40 }) }

// Makes up the chunks' bytes, and returns the index and the drives' files.
pub fn store_for(take plan: Plan) -> (StoreIndex, List<List<u8>>) {
  var rng = random.new(1)
  chunks = plan.catalog.chunks.map(chunk => rng.bytes(chunk.size))
  (files, map) = (plain_files(plan, chunks), DriveMap.of(plan))
  var digests = List.filled(map.parity_count, [u8(0); 32])
  for cell in cells_of(map) {
    :parity(number) = cell.holds else continue
    digests[number] = sha256.sha256(files[cell.drive][cell.offset..cell.end()])
  }

  contents = Contents {
    plan,
    roster: Roster.new([], []),
    digests: Digests.filled_by(chunks.size, at => sha256.sha256(chunks[at])),
  }

  (StoreIndex { contents, map, recipes: [], parity: digests }, files)
}

pub fn put_on_disk(files: [List<u8>?]) -> List<io.File?> {
  for drive, file in files {
    io.make_folders(folder_of("st", drive))
    io.remove(file_of("st", drive))
    if file is some(content) { io.save(file_of("st", drive), content) }
  }

  open("st", files.size)
}

fn Reader.fetch(edit self, cell: Cell) -> List<u8>? {
  read_cell(@index, @files, cell) else @rebuild(cell)
}

type FewDrives = Int where 1 <= it <= 5

test "a missing chunk comes back just when no more drives are missing than its strength" (
  samples: List<Sample>,
  drives: FewDrives,
  budget: u8,
  is_down: [Bool; 5],
) {
  (index, files) = store_for(Plan.new(catalog_of(samples), drives, budget))
  opened = put_on_disk(List.filled_by(drives, at => if is_down[at] { none } else { files[at] }))
  var reader = Reader.new(index, opened)
  for cell in cells_of(index.map) {
    if cell.holds is :padding { continue }
    comes_back = not is_down[cell.drive] or is_down[..drives].count(down => down) <= cell.strength
    right = files[cell.drive][cell.offset..cell.end()]
    expect reader.fetch(cell) == if comes_back { copy right } else { none }
  }
}

// Four drives have classes of strength 2, 1 and 0, each over 256 KiB high.
fn tall_plan() -> Plan {
  demands = List.filled_by(100, at => Demand { size: 65_536 - at * 7919 % 65_536, weight: at })
  policy = Policy { floor: 0, bars: [40, 75].map(weight => Bar { weight, position: 0 }) }
  Plan.restore(catalog_with(demands), 4, 1 << 40, policy) else panic("it fits")
}

// How many drives differ in the cell's class within 128 KiB of it.
fn damaged_nearby(cells: [Cell], cell: Cell, flips: [(Size, Size)]) -> Int {
  var found = Set<Int>()
  for (drive, offset) in flips {
    is_near = cell.offset - 131_072 <= offset < cell.end() + 131_072
    is_in_class = cells.any(other => {
      other.drive == drive
        and other.strength == cell.strength
        and other.offset <= offset < other.end()
    })

    if is_near and is_in_class { found.add(drive) }
  }

  found.size
}

test "damage counts only where it lies, and never gives wrong bytes" {
  set_time_limit(120s)
  (index, files) = store_for(tall_plan())
  cells = cells_of(index.map)
  var rng = random.new(2), rebuilt = 0, lost = 0
  for round in 0..20 {
    flips = List.filled_by(4 + 2 * round, _ => {
      drive = Size(rng.below(4))
      (drive, Size(rng.below(files[drive].size)))
    })

    var damaged = copy files
    for (drive, offset) in flips { damaged[drive][offset] = ~files[drive][offset] }
    opened = put_on_disk(damaged.map(file => some(copy file)))
    var reader = Reader.new(index, opened)
    for cell in cells {
      right = files[cell.drive][cell.offset..cell.end()]
      is_intact = damaged[cell.drive][cell.offset..cell.end()] == right
      expect reader.is_intact(cell) == is_intact
      if reader.fetch(cell) is some(content) {
        expect content == right
        rebuilt += Int(not is_intact)
      } else {
        expect not is_intact and damaged_nearby(cells, cell, flips) > cell.strength
        lost += 1
      }
    }
  }

  expect rebuilt > 50 and lost > 50
}

test "a cell that can't be read is rebuilt" {
  (index, files) = store_for(Plan.new(catalog_with([Demand { size: 9, weight: 1 }]), 2, 9))
  opened = put_on_disk(files.map(file => some(copy file)))
  cell = index.map.chunk(0)

  var reader = Reader.new(index, opened)
  Fs.failing_calls = [0]
  expect not reader.is_intact(cell) and reader.fetch(cell) == files[0]
}
