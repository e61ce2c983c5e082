// Lemmas about building a catalog.
part of catalog

// Whether `counts` leads from each chunk's id to its position, and has no other ids.
spec fn Found.has_ids(self) -> Bool {
  @ids.size == @chunks.size
    and @lists.owner_count() == @chunks.size
    and (every at, id in @ids { @counts.get(id) == at + 1 })
    and every id, count in @counts { count == 0 or @ids.get(count - 1) == id }
}

spec fn Found.is_of(self, releases: [List<Piece>]) -> Bool {
  opaque

  @has_ids()
    and (every pieces in releases {
      every piece in pieces { @ids.has(piece.id) }
    })
    and (every at, chunk in @chunks { has_piece(releases, @ids[at], chunk.size) })
    and every at, id in @ids {
      every release: u32 {
        @lists.has(at, release) == (release < releases.size and has_id(releases[release], id))
      }
    }
}

// Whether this is what adding one piece makes of `before`.
spec fn Found.follows(self, before: Found, piece: Piece, release: Int) -> Bool {
  @has_ids()
    and (if before.ids.has(piece.id) {
      @ids == before.ids and @chunks == before.chunks
    } else {
      @ids == before.ids + [piece.id]
        and @chunks == before.chunks + [Chunk { size: u32(piece.size), dependents: 0 }]
    })
    and every at, id in @ids {
      every each: u32 {
        @lists.has(at, each) == (before.lists.has(at, each) or (id == piece.id and each == release))
      }
    }
}

pub proof fn covers_join(a: [Piece], b: [Piece], start: Int, middle: Int, end: Int) {
  require cover(a, start, middle), cover(b, middle, end)
  claim cover(a + b, start, end)
}

pub proof fn cover_adds_up(pieces: [Piece], start: Int, end: Int) {
  require cover(pieces, start, end)
  claim start + pieces.sum(piece => piece.size) == end

  prove every at in 0..pieces.size + 1 {
    start + pieces[..at].sum(piece => piece.size) == start_of(pieces, at, end)
  }
}
