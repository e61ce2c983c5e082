// The distinct chunks of a set of releases, and which releases depend on each.
import ./chunker { ChunkSize }
import ./references { Link, ListId, ReferenceLists, members }

pub type Digest = [u8; 32]
pub type Downloads = Int where it >= 0

// A chunk as it's found in a release.
pub data Piece { digest: Digest, size: ChunkSize }

pub data Release { name: Text, downloads: Downloads, size: Size }
pub data Chunk { digest: Digest, size: ChunkSize, dependents: ListId }

pub type Catalog {
  pub readonly releases: List<Release> = [],
  pub readonly chunks: List<Chunk> = [],  // They're in the order that they were first seen.
  pub readonly lists: ReferenceLists = ReferenceLists.new(),
}

// Returns none if the parts don't fit together.
pub fn Catalog.restore(
  take releases: List<Release>,
  take chunks: List<Chunk>,
  take links: List<Link>,
) -> Catalog? {
  var downloads = 0
  for release in releases { downloads = try downloads.checked_add(release.downloads) }
  if chunks.any(chunk => not 0 < chunk.dependents <= links.size) { return none }

  lists = try ReferenceLists.restore(links, releases.size)
  Catalog { releases, chunks, lists }
}

// The downloads that losing this chunk would break.
pub spec fn Catalog.weight(self, chunk: Chunk) -> Int {
  downloads = @releases.map(release => release.downloads)
  members(@lists.links, chunk.dependents).sum(release => downloads.get(release) else 0)
}

// Returns each chunk's download weight.
pub fn Catalog.weights(self) -> List<Int> {
  claim result.size == @chunks.size
  claim every at, chunk in @chunks { result[at] == @weight(chunk) }

  totals = @lists.totals(@releases.map(release => release.downloads))
  @chunks.map(chunk => totals[chunk.dependents])
}

// Returns how many releases depend on each chunk.
pub fn Catalog.dependent_counts(self) -> List<Int> {
  totals = @lists.totals(List.filled(@releases.size, 1))
  @chunks.map(chunk => totals[chunk.dependents])
}

// The space that the chunks take when each is stored once.
pub fn Catalog.stored_bytes(self) -> Size { @chunks.sum(chunk => chunk.size) }

pub type Builder { catalog: Catalog = Catalog {}, positions: Map<Digest, Size> = Map() }

pub fn Builder.new() -> Builder { Builder {} }

pub fn Builder.add_release(edit self, name: Str, downloads: Downloads, pieces: [Piece]) {
  release = @catalog.releases.size
  @catalog.releases.push(Release { name, downloads, size: pieces.sum(piece => piece.size) })

  // Chunks that had the same dependents before this release go on sharing one list.
  var extensions = Map<ListId, ListId>()
  for piece in pieces {
    position = copy @positions.get_or_insert(piece.digest, @catalog.chunks.size)
    if position == @catalog.chunks.size {
      @catalog.chunks.push(Chunk {
        digest: piece.digest,
        size: piece.size,
        dependents: references.empty,
      })
    }

    before = @catalog.chunks[position].dependents
    after = copy extensions.get_or_insert_by(before, () => @catalog.lists.extended(before, release))
    @catalog.chunks[position].dependents = after
  }
}

pub fn Builder.finish(take self) -> Catalog { take @catalog }
