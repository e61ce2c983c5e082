// Lemmas about building a catalog.
part of catalog

// Whether `counts` leads from each chunk's id to its position, and has no other ids.
spec fn Found.has_ids(self) -> Bool {
  @ids.size == @chunks.size
    and @lists.owner_count() == @chunks.size
    and (every at, id in @ids { @counts.get(id) == at + 1 })
    and every id, count in @counts { count == 0 or @ids.get(count - 1) == id }
}

spec fn Found.is_of(self, releases: [List<Piece>]) -> Bool {
  opaque

  @has_ids()
    and (every pieces in releases {
      every piece in pieces { @ids.has(piece.id) }
    })
    and (every at, chunk in @chunks { has_piece(releases, @ids[at], chunk.size) })
    and every at, id in @ids {
      every release: u32 {
        @lists.has(at, release) == (release < releases.size and has_id(releases[release], id))
      }
    }
}

// Whether this is what adding one piece makes of `before`.
spec fn Found.follows(self, before: Found, piece: Piece, release: Int) -> Bool {
  @has_ids()
    and (if before.ids.has(piece.id) {
      @ids == before.ids and @chunks == before.chunks
    } else {
      @ids == before.ids + [piece.id]
        and @chunks == before.chunks + [Chunk { size: u32(piece.size), dependents: 0 }]
    })
    and every at, id in @ids {
      every each: u32 {
        @lists.has(at, each) == (before.lists.has(at, each) or (id == piece.id and each == release))
      }
    }
}

proof fn empty_release_adds_nothing(found: Found, releases: [List<Piece>]) {
  require found.is_of(releases)
  claim found.is_of(releases + [[]])

  unfold found.is_of(releases)
  unfold found.is_of(releases + [[]])
}

proof fn pieces_stay(releases: [List<Piece>], pieces: [Piece], piece: Piece, id: Int, size: Int) {
  require has_piece(releases + [pieces], id, size) or (piece.id == id and piece.size == size)
  claim has_piece(releases + [pieces + [piece]], id, size)

  prove (releases + [pieces + [piece]])[releases.size] == pieces + [piece]
  prove (pieces + [piece])[pieces.size] == piece
}

proof fn one_more_piece(
  before: Found,
  after: Found,
  releases: [List<Piece>],
  pieces: [Piece],
  piece: Piece,
) {
  require before.is_of(releases + [pieces])
  require if before.has_ids() { after.follows(before, piece, releases.size) }
  claim after.is_of(releases + [pieces + [piece]])

  (earlier, later) = (releases + [pieces], releases + [pieces + [piece]])
  unfold before.is_of(earlier)
  prove before.has_ids()
  prove every all in later {
    every each in all { after.ids.has(each.id) }
  }

  prove every at, chunk in after.chunks { has_piece(later, after.ids[at], chunk.size) } by {
    pieces_stay(releases, pieces, piece, after.ids[at], chunk.size)
  }

  prove every id in after.ids {
    has_id(pieces + [piece], id) == (has_id(pieces, id) or id == piece.id)
  }

  prove every at, id in after.ids {
    every release: u32 {
      before.lists.has(at, release) == (release < earlier.size and has_id(earlier[release], id))
    }
  }

  unfold after.is_of(later)
}

proof fn finished_catalog_is_right(builder: Builder, catalog: Catalog) {
  require catalog.downloads == builder.downloads, catalog.chunks.size == builder.found.chunks.size
  require every at, chunk in catalog.chunks {
    chunk.size == builder.found.chunks[at].size and every release: u32 {
      includes(catalog.lists.members(chunk.dependents), release)
        == builder.found.lists.has(at, release)
    }
  }

  claim catalog.is_of(builder.releases, builder.found.ids)

  unfold builder.found.is_of(builder.releases)
}

pub proof fn covers_join(a: [Piece], b: [Piece], start: Int, middle: Int, end: Int) {
  require cover(a, start, middle), cover(b, middle, end)
  claim cover(a + b, start, end)
}

pub proof fn cover_ascends(pieces: [Piece], start: Int, end: Int, at: Int) {
  require cover(pieces, start, end), 0 <= at < pieces.size
  claim pieces[at].start + pieces[at].size <= end
  decreases pieces.size - at

  if at + 1 < pieces.size { cover_ascends(pieces, start, end, at + 1) }
}

pub proof fn cover_adds_up(pieces: [Piece], start: Int, end: Int) {
  require cover(pieces, start, end)
  claim start + pieces.sum(piece => piece.size) == end

  prove every at in 0..pieces.size + 1 {
    start + pieces[..at].sum(piece => piece.size) == start_of(pieces, at, end)
  }
}
