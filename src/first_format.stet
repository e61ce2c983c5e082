// Reads a plan that was saved in the first format: a line that names it, the plan's parts as Stet
// encodes them, and a CRC-64 of both.
import bytes { Bytes }
import crc
import ./catalog { Catalog, Downloads }
import ./chunker { ChunkSize }
import ./digests { Digests }
import ./hasher { Digest }
import ./layout { DriveCount, Policy }
import ./plan { Plan }
import ./references { ListId, Span }
import ./roster { Roster }

pub const heading = "chunkguard plan 1\n"
const checksum_size = 8

data Release { name: Text, downloads: Downloads, size: Size }
data Chunk { digest: Digest, size: ChunkSize, dependents: Size }

// A list is its last release and the list of those before it. The empty list is 0, and any other
// list n ends with link n - 1.
data Link { rest: Size, last: Size }

data SavedPlan {
  releases: List<Release>,
  chunks: List<Chunk>,
  links: List<Link>,
  drives: DriveCount,
  budget: Size,
  policy: Policy,
}

SavedPlan is Bytes { is_saved = true }

// Returns the plan, its releases' names and its chunks' digests, or none if it's damaged.
pub fn decode(content: [u8]) -> (Plan, Roster, Digests)? {
  end = content.size - checksum_size
  if end < heading.size or content.le64(end) != crc.crc64(0, content[..end]) { return none }

  saved = try bytes.try_decode<SavedPlan>(content[heading.size..end])
  plan = try Plan.restore(try saved.catalog(), saved.drives, saved.budget, saved.policy)
  roster = Roster.new(saved.releases.map(release => release.name[..]), plan.catalog.downloads)
  (plan, roster, Digests.filled_by(saved.chunks.size, at => saved.chunks[at].digest))
}

fn SavedPlan.catalog(self) -> Catalog? {
  for at, link in @links {
    if link.rest > at or link.last >= @releases.size { return none }
    if link.rest > 0 and @links[link.rest - 1].last >= link.last { return none }
  }

  var spans = List<Span>(), starts: List<Size> = [0], chunks = List<catalog.Chunk>()
  var converted: List<ListId?> = List.filled(@links.size + 1, none)
  for chunk in @chunks {
    if not 0 < chunk.dependents <= @links.size { return none }

    dependents = converted[chunk.dependents] else u32(starts.size - 1)
    if converted[chunk.dependents] is none {
      converted[chunk.dependents] = dependents
      @add_spans(edit spans, chunk.dependents)
      starts.push(spans.size)
    }

    chunks.push(catalog.Chunk { size: u32(chunk.size), dependents })
  }

  Catalog.restore(@releases.map(release => release.downloads), chunks, spans, starts)
}

fn SavedPlan.add_spans(self, edit spans: List<Span>, list: Size) {
  start = spans.size
  var rest = list
  while rest > 0 {
    release = u32(@links[rest - 1].last)
    if spans.size > start and spans[spans.size - 1].first == release + 1 {
      spans[spans.size - 1].first = release
    } else {
      spans.push(Span { first: release, last: release })
    }

    rest = @links[rest - 1].rest
  }

  spans[start..].reverse()
}
