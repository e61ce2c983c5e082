// Reads all of a store's drives, and finds what's damaged and what's lost.
import cores
import io
import ./drive_map { Band }
import ./drives { Reader }
import ./store_index { Recipe, StoreIndex }

// Only `repair` reports a drive as repaired.
pub table Condition | is_whole: Bool {
  ok                | true
  repaired          | true
  missing           | false
  damaged           | false
}

pub data Health {
  drives: List<Condition>,
  survives: List<Bool>,  // There's one for each release.
  damaged_bands: List<Band>,
}

pub fn Health.is_whole(self) -> Bool { @drives.all(drive => drive.is_whole) }

// What's wrong in one band. `lost` has the chunks' positions in the catalog.
data Findings { band: Band, damaged_drives: List<u8> = [], lost: List<u32> = [] }

pub fn check(index: StoreIndex, files: [io.File?]) -> Health {
  claim never uses files except [files.read]

  var conditions =
    List.filled_by(files.size, drive => by_size(files[drive], index.map.sizes[drive]))
  var is_lost = List.filled(index.contents.plan.catalog.chunks.size, false)
  var damaged_bands = List<Band>()
  for found in cores.map(index.map.bands(), band => inspect(index, files, band)) {
    if not found.damaged_drives.is_empty() { damaged_bands.push(found.band) }
    for position in found.lost { is_lost[position] = true }
    for drive in found.damaged_drives {
      if conditions[drive] is :ok { conditions[drive] = :damaged }
    }
  }

  Health { drives: conditions, survives: survivors(index.recipes, is_lost), damaged_bands }
}

fn by_size(file: read io.File?, right_size: Size) -> Condition {
  opened = file else return :missing
  size = opened.size() catch _ { return :damaged }
  if size == right_size { :ok } else { :damaged }
}

// Damaged chunks are really rebuilt, just as `restore` would rebuild them.
fn inspect(index: StoreIndex, files: [io.File?], band: Band) -> Findings {
  var reader = Reader.new(index, files), found = Findings { band }
  for cell in index.map.cells_in(band) {
    if reader.is_intact(cell) { continue }
    if found.damaged_drives.last() != cell.drive { found.damaged_drives.push(cell.drive) }
    if cell.holds is :chunk(position) and reader.rebuild(cell) is none { found.lost.push(position) }
  }

  found
}

fn survivors(recipes: [Recipe], is_lost: [Bool]) -> List<Bool> {
  recipes.map(recipe => not recipe.any(position => is_lost[position]))
}
