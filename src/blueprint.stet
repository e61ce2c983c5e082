// What a plan means, in terms that are only for claims.
//
// A blueprint has just what's saved of a plan: the chunks with their releases, and the policy. Each
// chunk's weight, strength and drive follow from that, by the slow definitions here. The code that
// holds a whole plan, and the code that reads one by pages, are both proved to agree with them.
part proofs/blueprint

import ./catalog { Catalog, Chunk, Downloads, Piece, has_id }
import ./layout { Bar, Placement, Policy, drive_for, strength_for }
import ./references { Span, includes, spans_in, total_of }

// A chunk, with its reference list spelled out.
pub spec data Listed { size: Int, releases: List<Span> }

pub spec fn listed(chunks: [Chunk], spans: [Span], starts: [Size]) -> [Listed] {
  claim result.size == chunks.size

  chunks.map(chunk => Listed {
    size: chunk.size,
    releases: spans_in(spans, starts, chunk.dependents),
  })
}

pub spec data Blueprint {
  drives: Int,
  floor: Int,
  bars: List<Bar>,
  downloads: List<Downloads>,
  chunks: List<Listed>,
}

pub spec fn of(catalog: Catalog, drives: Int, policy: Policy) -> Blueprint {
  Blueprint {
    drives,
    floor: policy.floor,
    bars: policy.bars,
    downloads: catalog.downloads,
    chunks: listed(catalog.chunks, catalog.lists.spans, catalog.lists.starts),
  }
}

// The downloads of the releases that have the chunk at this position.
pub spec fn Blueprint.weight(self, at: Int) -> Int {
  if 0 <= at < @chunks.size { total_of(@chunks[at].releases, @downloads) } else { 0 }
}

pub spec fn Blueprint.strength(self, at: Int) -> Int {
  opaque

  strength_for(@floor, @bars, @weight(at), at)
}

// The bytes that a class has among the chunks before `end`.
pub spec fn Blueprint.bytes_before(self, end: Int, strength: Int) -> Int {
  if not 0 < end <= @chunks.size { return 0 }
  @bytes_before(end - 1, strength)
    + if @strength(end - 1) == strength { @chunks[end - 1].size } else { 0 }
}

pub spec fn Blueprint.drive(self, at: Int) -> Int {
  opaque

  if not 0 <= at < @chunks.size { return 0 }
  strength = @strength(at)
  total = @bytes_before(@chunks.size, strength)
  drive_for(@bytes_before(at, strength), @chunks[at].size, total, @drives - strength)
}

pub spec fn Blueprint.placements(self) -> [Placement] {
  claim result.size == @chunks.size

  range_list(0, @chunks.size).map(at => Placement {
    size: @chunks[at].size,
    weight: @weight(at),
    strength: @strength(at),
    drive: @drive(at),
  })
}

// The bytes of parity and padding.
pub spec fn Blueprint.extra_space(self) -> Int { layout.extra_space(@placements(), @drives) }

// A chunk can be read if its drive works. It can be rebuilt if as many drives work as its stripe
// has drives of data, since any that many determine the rest.
pub spec fn can_be_read_or_rebuilt(strength: Int, drive: Int, is_down: [Bool]) -> Bool {
  is_down.get(drive) == false or is_down.count(down => not down) >= is_down.size - strength
}

// Whether each of a release's chunks can be read or rebuilt.
pub spec fn Blueprint.survives(self, release: Int, is_down: [Bool]) -> Bool {
  every at, chunk in @chunks {
    if includes(chunk.releases, release) {
      can_be_read_or_rebuilt(@strength(at), @drive(at), is_down)
    }
  }
}

// Whether each of a release's chunks has some parity.
pub spec fn Blueprint.protects(self, release: Int) -> Bool {
  every at, chunk in @chunks {
    if includes(chunk.releases, release) { @strength(at) >= 1 }
  }
}

// Whichever drive is lost, a release that's protected isn't lost with it.
pub proof fn protected_release_survives(whole: Blueprint, release: Int, is_down: [Bool]) {
  require whole.protects(release), is_down.count(down => down) <= 1
  claim whole.survives(release, is_down)
}

// The rules on weight and survival, in terms of the pieces that were found in each release, and
// not of reference lists.
pub proof fn rules_hold_of_pieces(
  releases: [List<Piece>],
  catalog: Catalog,
  ids: [u32],
  drives: Int,
  policy: Policy,
  is_down: [Bool],
) {
  require catalog.is_of(releases, ids)

  spec whole = of(catalog, drives, policy)

  // A chunk's weight is the downloads of the releases that contain it, each counted once.
  claim every at, id in ids {
    whole.weight(at) == range_list(0, releases.size).sum(release => {
      if has_id(releases[release], id) { catalog.downloads[release] } else { 0 }
    })
  } by {
    prove every release, pieces in releases {
      includes(whole.chunks[at].releases, release) == has_id(pieces, id)
    }
  }

  // A release survives exactly when each of its pieces is a chunk that can be read or rebuilt.
  claim every release, pieces in releases {
    whole.survives(release, is_down) == every piece in pieces {
      any at, id in ids {
        id == piece.id and can_be_read_or_rebuilt(whole.strength(at), whole.drive(at), is_down)
      }
    }
  } by {
    prove every at, id in ids {
      includes(whole.chunks[at].releases, release) == has_id(pieces, id)
    }
  }
}
