// All that a store keeps apart from its drives. The file has a line that names the format, a
// SavedIndex as Stet encodes it, and a CRC-64 of both.
import bytes { Bytes }
import crc
import sha256
import ./drive_map { Cell, DriveMap }
import ./hasher { Digest }
import ./plan_file { Contents }

const heading = "chunkguard index 1\n"
const checksum_size = 8

// The positions in the catalog of a release's chunks, in order and with any repeats.
pub type Recipe = List<u32>

pub data StoreIndex {
  contents: Contents,
  map: DriveMap,
  recipes: List<Recipe>,  // There's one for each release.
  parity: List<Digest>,   // There's one for each block of parity.
}

// `plan` has the bytes of a plan's file. The map is worked out from it again.
data SavedIndex { plan: List<u8>, recipes: List<Recipe>, parity: List<Digest> }

SavedIndex is Bytes { is_saved = true }

pub data Damaged {}

// Whether these bytes have the SHA-256 that the plan gives the chunk at this position.
pub fn StoreIndex.is_chunk(self, position: u32, content: [u8]) -> Bool {
  sha256.sha256(content) == @contents.digests.at(position)
}

// Whether these are the bytes that belong in the cell.
pub fn StoreIndex.is_right(self, cell: Cell, content: [u8]) -> Bool {
  content.size == cell.size and match cell.holds {
    :chunk(position) => @is_chunk(position, content)
    :parity(number) => sha256.sha256(content) == @parity[number]
    :padding => content.all(byte => byte == 0)
  }
}

pub fn StoreIndex.encode(self) -> List<u8> {
  plan = plan_file.encoded(@contents.plan, @contents.roster, @contents.digests)
  saved = SavedIndex { plan, recipes: @recipes, parity: @parity }
  var content = concat([heading, bytes.encode(saved)])
  content.put_le64(crc.crc64(0, content))
  content
}

pub fn StoreIndex.decode(take content: List<u8>) -> StoreIndex {
  SavedIndex { plan, recipes, parity } = unseal(content) else fail Damaged {}
  contents = plan_file.read_contents(:memory(plan)) catch plan_file.Unreadable(_) {
    fail Damaged {}
  }

  catalog = contents.plan.catalog
  map = DriveMap.of(contents.plan)
  if recipes.size != catalog.downloads.size
      or recipes.any(recipe => recipe.any(position => position >= catalog.chunks.size))
      or parity.size != map.parity_count {
    fail Damaged {}
  }

  StoreIndex { contents, map, recipes, parity }
}

// It takes the content, so as to free it before the plan is decoded.
fn unseal(take content: List<u8>) -> SavedIndex? {
  end = content.size - checksum_size
  if end < heading.size or not content.starts_with(heading) { return none }
  if content.le64(end) != crc.crc64(0, content[..end]) { return none }
  bytes.try_decode<SavedIndex>(content[heading.size..end])
}
