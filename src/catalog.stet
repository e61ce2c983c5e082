// The distinct chunks of a set of releases, and which releases depend on each.
import ./chunker { ChunkSize }
import ./references { Link, ListId, ReferenceLists, members }

pub type Digest = [u8; 32]
pub type Downloads = Int where it >= 0

// A chunk as it's found in a release. The same chunk always has the same id, which is small.
pub data Piece { id: u32, size: ChunkSize }

pub data Release { name: Text, downloads: Downloads, size: Size }
pub data Chunk { digest: Digest, size: ChunkSize, dependents: ListId }

pub type Catalog {
  pub readonly releases: List<Release> = [],
  pub readonly chunks: List<Chunk> = [],  // They're in the order that they were first seen.
  pub readonly lists: ReferenceLists = ReferenceLists.new(),
}

// Returns none if the parts don't fit together.
pub fn Catalog.restore(
  take releases: List<Release>,
  take chunks: List<Chunk>,
  take links: List<Link>,
) -> Catalog? {
  var downloads = 0
  for release in releases { downloads = try downloads.checked_add(release.downloads) }
  if chunks.any(chunk => not 0 < chunk.dependents <= links.size) { return none }

  lists = try ReferenceLists.restore(links, releases.size)
  Catalog { releases, chunks, lists }
}

// The downloads that losing this chunk would break.
pub spec fn Catalog.weight(self, chunk: Chunk) -> Int {
  downloads = @releases.map(release => release.downloads)
  members(@lists.links, chunk.dependents).sum(release => downloads.get(release) else 0)
}

// Returns each chunk's download weight.
pub fn Catalog.weights(self) -> List<Int> {
  claim result.size == @chunks.size
  claim every at, chunk in @chunks { result[at] == @weight(chunk) }

  totals = @lists.totals(@releases.map(release => release.downloads))
  @chunks.map(chunk => totals[chunk.dependents])
}

// Returns how many releases depend on each chunk.
pub fn Catalog.dependent_counts(self) -> List<Int> {
  totals = @lists.totals(List.filled(@releases.size, 1))
  @chunks.map(chunk => totals[chunk.dependents])
}

// The space that the chunks take when each is stored once.
pub fn Catalog.stored_bytes(self) -> Size { @chunks.sum(chunk => chunk.size) }

pub type Builder { catalog: Catalog = Catalog {}, positions: List<Size?> = [] }

pub fn Builder.new() -> Builder { Builder {} }

pub fn Builder.add_release(edit self, name: Str, downloads: Downloads, pieces: [Piece]) {
  release = @catalog.releases.size
  @catalog.releases.push(Release { name, downloads, size: pieces.sum(piece => piece.size) })

  // Chunks that had the same dependents before this release go on sharing one list.
  var extensions = Map<ListId, ListId>()
  for piece in pieces {
    @positions.grow_to(Int(piece.id) + 1, none)
    position = @positions[piece.id] else @catalog.chunks.size
    if position == @catalog.chunks.size {
      @positions[piece.id] = position
      @catalog.chunks.push(Chunk {
        digest: [0; 32],
        size: piece.size,
        dependents: references.empty,
      })
    }

    before = @catalog.chunks[position].dependents
    after = copy extensions.get_or_insert_by(before, () => @catalog.lists.extended(before, release))
    @catalog.chunks[position].dependents = after
  }
}

// `digests` has the digest for each id.
pub fn Builder.finish(take self, digests: [Digest]) -> Catalog {
  for id, position in @positions {
    if position is some(at) { @catalog.chunks[at].digest = digests[id] }
  }

  take @catalog
}
