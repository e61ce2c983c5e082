// The distinct chunks of a set of releases, and which releases depend on each.
part proofs/catalog

import ./chunker { ChunkSize, max_size }
import ./references { Amount, ListId, ReferenceLists, ReleaseId, RunningTotals, Span, includes }

pub type Downloads = Amount

// A chunk as it's found in a release. The same chunk always has the same id, which is small.
// For proofs, it has its offset in the release and its bytes too.
pub data Piece {
  id: u32,
  size: ChunkSize,
  start: ProofOnly<Size> = proof_only(0),
  bytes: ProofOnly<List<u8>> = proof_only([]),
}

// Whether these follow one another from `start` to `end`, with no gap and no overlap.
pub spec fn cover(pieces: [Piece], start: Int, end: Int) -> Bool {
  start_of(pieces, 0, end) == start
    and every at, piece in pieces { piece.start + piece.size == start_of(pieces, at + 1, end) }
}

pub spec fn start_of(pieces: [Piece], at: Int, end: Int) -> Int {
  if 0 <= at < pieces.size { pieces[at].start } else { end }
}

pub type NarrowSize = u32 where 1 <= it <= max_size
pub data Chunk { size: NarrowSize, dependents: ListId }

pub type Catalog {
  pub readonly downloads: List<Downloads>,  // There's one for each release.
  pub readonly chunks: List<Chunk>,         // They're in the order that they were first seen.
  pub readonly lists: ReferenceLists,
  pub readonly list_weights: List<Int>,  // The downloads of each list's releases.
}
  claim every chunk in @chunks { @list_weights.get(chunk.dependents) == @weight(chunk) }

// Returns none if a chunk's list doesn't exist, or the downloads add up to more than an Int.
fn Catalog.new(
  take downloads: List<Downloads>,
  take chunks: List<Chunk>,
  take lists: ReferenceLists,
) -> Catalog? {
  require lists.release_count == downloads.size

  if not have_lists(chunks, lists) { return none }
  running = try RunningTotals.of(downloads)
  list_weights = lists.totals(running)
  Catalog { downloads, chunks, lists, list_weights }
}

// Returns none if the parts don't fit together.
pub fn Catalog.restore(
  take downloads: List<Downloads>,
  take chunks: List<Chunk>,
  take spans: List<Span>,
  take starts: List<Size>,
) -> Catalog? {
  claim if result is some(catalog) {
    catalog.downloads == downloads
      and catalog.chunks == chunks
      and catalog.lists.spans == spans
      and catalog.lists.starts == starts
  }

  lists = try ReferenceLists.restore(spans, starts, downloads.size)
  Catalog.new(downloads, chunks, lists)
}

// Whether every chunk's list exists.
pub simd fn have_lists(chunks: [Chunk], lists: ReferenceLists) -> Bool {
  claim result == every chunk in chunks { chunk.dependents < lists.count() }

  var highest = u32(0)
  for chunk in chunks { highest = max(highest, chunk.dependents) }
  chunks.is_empty() or highest < lists.count()
}

// The downloads that losing this chunk would break.
pub spec fn Catalog.weight(self, chunk: Chunk) -> Int {
  references.total_of(@lists.members(chunk.dependents), @downloads)
}

pub fn Catalog.weight_at(self, position: Size) -> Int {
  @list_weights[@chunks[position].dependents]
}

// Returns the chunks' positions with the heaviest first, and those of equal weight in order.
pub fn Catalog.heaviest_first(self) -> List<u32> {
  var lists = List.filled_by(@list_weights.size, list => u32(list))
  lists.sort_by_int(list => -@list_weights[list])

  // Lists of equal weight form a tier, and the chunks are then sorted by counting each tier's.
  var tiers = List.filled(lists.size, u32(0)), tier = u32(0)
  for at, list in lists {
    if at > 0 and @list_weights[list] != @list_weights[lists[at - 1]] { tier += 1 }
    tiers[list] = tier
  }

  var next = List.filled(Int(tier) + 1, u32(0)), taken = u32(0)
  for chunk in @chunks { next[tiers[chunk.dependents]] += 1 }
  for edit count in next { (count, taken) = (taken, taken + count) }

  var order = List.filled(@chunks.size, u32(0))
  for position, chunk in @chunks {
    edit rank = next[tiers[chunk.dependents]]
    order[rank] = u32(position)
    rank += 1
  }

  order
}

// Returns, for each chunk, whether it's in any of these releases.
pub fn Catalog.chunks_in(self, releases: [Size]) -> List<Bool> {
  claim result.size == @chunks.size
  claim every at, chunk in @chunks {
    result[at] == any release in releases { includes(@lists.members(chunk.dependents), release) }
  }

  found = @lists.having_any(releases)
  @chunks.map(chunk => found[chunk.dependents])
}

// Returns how many releases each list has.
pub fn Catalog.list_sizes(self) -> List<Int> {
  @lists.totals(RunningTotals.of(List.filled(@downloads.size, 1)) else panic("it's a size"))
}

// The space that the chunks take when each is stored once.
pub fn Catalog.stored_bytes(self) -> Size {
  claim result == @chunks.sum(chunk => chunk.size)

  @chunks.sum(chunk => Int(chunk.size))
}

pub spec fn has_id(pieces: [Piece], id: Int) -> Bool {
  any piece in pieces { piece.id == id }
}

// Whether this has one chunk for each id among the releases' pieces, and lists for each chunk the
// releases that have it, and no others. `ids` has the chunks' ids.
pub spec fn Catalog.is_of(self, releases: [List<Piece>], ids: [u32]) -> Bool {
  @downloads.size == releases.size
    and ids.size == @chunks.size
    and (every later, id in ids {
      every at in 0..later { ids[at] != id }
    })
    and (every pieces in releases {
      every piece in pieces { ids.has(piece.id) }
    })
    and every at, chunk in @chunks {
      has_piece(releases, ids[at], chunk.size) and every release, pieces in releases {
        includes(@lists.members(chunk.dependents), release) == has_id(pieces, ids[at])
      }
    }
}

pub spec fn has_piece(releases: [List<Piece>], id: Int, size: Int) -> Bool {
  any pieces in releases {
    any piece in pieces { piece.id == id and piece.size == size }
  }
}

pub type Builder {
  pub readonly downloads: List<Downloads> = [],
  pub readonly releases: ProofOnly<List<List<Piece>>> = proof_only([]),
  found: Found = Found {},
}
  claim @releases.size == @downloads.size <= 1 << 32 and @found.is_of(@releases)

type Found {
  chunks: List<Chunk> = [],
  lists: references.Builder = references.Builder.new(),
  counts: List<u32> = [],  // For each id, how many chunks there were once it was added, or else 0.
  ids: ProofOnly<List<u32>> = proof_only([]),
}

pub fn Builder.new() -> Builder {
  claim result.downloads.is_empty()

  Builder {}
}

pub fn Builder.add_release(edit self, downloads: Downloads, pieces: [Piece]) {
  claim @downloads == old @downloads + [downloads] and @releases == old @releases + [pieces]

  release = u32(@downloads.size)
  for at, piece in pieces {
    invariant @found.is_of(@releases + [pieces[..at]])

    @found.add(piece, release)
  }

  @downloads.push(downloads)
  @releases = proof_only(@releases + [pieces])
}

inline fn Found.add(edit self, piece: Piece, release: ReleaseId) {
  claim if (old self).has_ids() { @follows(old self, piece, release) }

  @counts.grow_to(Int(piece.id) + 1, 0)
  if @counts[piece.id] == 0 {
    @chunks.push(Chunk { size: u32(piece.size), dependents: 0 })
    @counts[piece.id] = u32(@chunks.size)
    @ids = proof_only(@ids + [piece.id])
  }

  @lists.add(@counts[piece.id] - 1, release)
}

// Returns each chunk's id too.
pub fn Builder.finish(take self) -> (Catalog, List<u32>) {
  claim result.0.downloads == old @downloads and result.0.is_of(old @releases, result.1)

  spec given = self
  Builder { downloads, found, .. } = take self
  Found { chunks, lists, counts, .. } = take found
  (finished, dependents) = lists.finish(downloads.size)

  var ids = List.filled(chunks.size, u32(0))
  for id, count in counts {
    invariant ids.size == chunks.size
      and every at, wanted in given.found.ids { wanted >= id or ids[at] == wanted }

    if count > 0 { ids[count - 1] = u32(id) }
  }

  var linked = chunks
  for at, list in dependents { linked[at].dependents = list }

  catalog =
    Catalog.new(downloads, linked, finished) else panic("the downloads were added up when read")
  (catalog, ids)
}
