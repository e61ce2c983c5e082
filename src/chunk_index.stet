// The distinct chunks that the cores have found so far.
import ./fingerprints { Fingerprint }
import ./hasher { Digest, Hashed }
import ./shelves { Shelves }

// Chunks are numbered from 0 as they're reported, in an order that differs from run to run.
pub type ChunkId = u32

pub data Known { id: ChunkId, print: Fingerprint }

// Whoever is told that a chunk is new has to supply its digest.
pub data Identity { id: ChunkId, is_new: Bool }

// Content that repeats tends to go on repeating, so a guess comes with the chunks that followed it.
const guesses_at_once = 16

// A slot that isn't empty holds a chunk's id plus one.
const empty: u32 = 0

pub locked port Index = ChunkIndex

// The two hash tables have the same size, which is a power of two, and are at most half full.
pub port type ChunkIndex {
  prints: Shelves<Fingerprint> = Shelves.new(),
  digests: Shelves<Digest> = Shelves.new(),
  by_print: List<u32> = [empty, empty],
  by_opening: List<u32> = [empty, empty],  // It has the last chunk that was seen with each opening.
}

pub fn ChunkIndex.new() -> ChunkIndex { ChunkIndex {} }

// Returns the last chunk that was seen with this opening and some that followed it, if there's one.
pub fn ChunkIndex.guesses(self, opening: u32) -> List<Known> {
  entry = @by_opening[@opening_slot(opening)]
  if entry == empty { return [] }

  first = Int(entry) - 1
  List.filled_by(min(guesses_at_once, @prints.size - first), ahead => {
    Known { id: u32(first + ahead), print: @prints.at(first + ahead) }
  })
}

pub fn ChunkIndex.identify(edit self, prints: [Fingerprint]) -> List<Identity> {
  while 2 * (@prints.size + prints.size) > @by_print.size { @double_tables() }
  for print in prints { @prefetch_slots(print) }

  var identities = List<Identity>()
  for print in prints {
    slot = @print_slot(print)
    is_new = @by_print[slot] == empty
    if is_new {
      @prints.push(print)
      @digests.push([0; 32])
      @by_print[slot] = u32(@prints.size)
    }

    @by_opening[@opening_slot(print.opening)] = @by_print[slot]
    identities.push(Identity { id: @by_print[slot] - 1, is_new })
  }

  identities
}

// Each one's tag is its chunk's id.
pub fn ChunkIndex.add_digests(edit self, finished: [Hashed]) {
  for hashed in finished { @digests.at(hashed.tag) = hashed.digest }
}

// Returns the digests by id, and frees the rest. They can't be kept as a `Digests`, since the cores
// hash chunks without waiting to learn their positions in the catalog.
pub fn ChunkIndex.finish(edit self) -> Shelves<Digest> {
  finished = replace(edit self, ChunkIndex.new())
  take finished.digests
}

// Returns the slot that has this fingerprint, or else the empty one where it belongs.
fn ChunkIndex.print_slot(self, print: Fingerprint) -> Size {
  find_slot(@by_print, print.remainders[1], id => @prints.at(id) == print)
}

fn ChunkIndex.opening_slot(self, opening: u32) -> Size {
  find_slot(@by_opening, opening, id => @prints.at(id).opening == opening)
}

inline fn find_slot(table: [u32], hash: u64, is_match: fn(ChunkId) -> Bool) -> Size {
  var slot = first_slot(table, hash)
  while table[slot] != empty and not is_match(table[slot] - 1) {
    slot = first_slot(table, u64(slot + 1))
  }

  slot
}

inline fn first_slot(table: [u32], hash: u64) -> Size { Int(hash & u64(table.size - 1)) }

fn ChunkIndex.prefetch_slots(self, print: Fingerprint) {
  @by_print.prefetch(first_slot(@by_print, print.remainders[1]))
  @by_opening.prefetch(first_slot(@by_opening, print.opening))
}

fn ChunkIndex.double_tables(edit self) {
  size = 2 * @by_print.size
  @by_print.clear()
  @by_print.grow_to(size, empty)
  @by_opening.clear()
  @by_opening.grow_to(size, empty)

  for id in 0..@prints.size {
    print = @prints.at(id)
    @by_print[find_slot(@by_print, print.remainders[1], _ => false)] = u32(id + 1)
    @by_opening[@opening_slot(print.opening)] = u32(id + 1)
  }
}
