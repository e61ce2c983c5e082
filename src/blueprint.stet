// What a plan means, in terms that are only for claims.
//
// A blueprint has just what's saved of a plan: the chunks with their releases, and the policy. Each
// chunk's weight, strength and drive follow from that, by the slow definitions here. The code that
// holds a whole plan, and the code that reads one by pages, are both proved to agree with them.
part proofs/blueprint

import ./catalog { Catalog, Chunk, Downloads }
import ./layout { Bar, Placement, Policy, drive_for, strength_for }
import ./references { Span, includes, spans_in, total_of }

// A chunk, with its reference list spelled out.
pub spec data Listed { size: Int, releases: List<Span> }

pub spec fn listed(chunks: [Chunk], spans: [Span], starts: [Size]) -> [Listed] {
  claim result.size == chunks.size

  chunks.map(chunk => Listed {
    size: chunk.size,
    releases: spans_in(spans, starts, chunk.dependents),
  })
}

pub spec data Blueprint {
  drives: Int,
  floor: Int,
  bars: List<Bar>,
  downloads: List<Downloads>,
  chunks: List<Listed>,
}

pub spec fn of(catalog: Catalog, drives: Int, policy: Policy) -> Blueprint {
  Blueprint {
    drives,
    floor: policy.floor,
    bars: policy.bars,
    downloads: catalog.downloads,
    chunks: listed(catalog.chunks, catalog.lists.spans, catalog.lists.starts),
  }
}

// The downloads of the releases that have the chunk at this position.
pub spec fn Blueprint.weight(self, at: Int) -> Int {
  if 0 <= at < @chunks.size { total_of(@chunks[at].releases, @downloads) } else { 0 }
}

pub spec fn Blueprint.strength(self, at: Int) -> Int {
  opaque

  strength_for(@floor, @bars, @weight(at), at)
}

// The bytes that a class has among the chunks before `end`.
pub spec fn Blueprint.bytes_before(self, end: Int, strength: Int) -> Int {
  if not 0 < end <= @chunks.size { return 0 }
  @bytes_before(end - 1, strength)
    + if @strength(end - 1) == strength { @chunks[end - 1].size } else { 0 }
}

pub spec fn Blueprint.drive(self, at: Int) -> Int {
  opaque

  if not 0 <= at < @chunks.size { return 0 }
  strength = @strength(at)
  total = @bytes_before(@chunks.size, strength)
  drive_for(@bytes_before(at, strength), @chunks[at].size, total, @drives - strength)
}

pub spec fn Blueprint.placements(self) -> [Placement] {
  claim result.size == @chunks.size

  range_list(0, @chunks.size).map(at => Placement {
    size: @chunks[at].size,
    weight: @weight(at),
    strength: @strength(at),
    drive: @drive(at),
  })
}

// The bytes of parity and padding.
pub spec fn Blueprint.extra_space(self) -> Int { layout.extra_space(@placements(), @drives) }

// A chunk can be read if its drive works. It can be rebuilt if as many drives work as its stripe
// has drives of data, since any that many determine the rest.
pub spec fn can_be_read_or_rebuilt(strength: Int, drive: Int, is_down: [Bool]) -> Bool {
  is_down.get(drive) == false or is_down.count(down => not down) >= is_down.size - strength
}

// Whether each of a release's chunks can be read or rebuilt.
pub spec fn Blueprint.survives(self, release: Int, is_down: [Bool]) -> Bool {
  every at, chunk in @chunks {
    if includes(chunk.releases, release) {
      can_be_read_or_rebuilt(@strength(at), @drive(at), is_down)
    }
  }
}
