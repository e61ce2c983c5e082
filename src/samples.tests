// Made-up releases for tests, in which a chunk is just a small number.
import ./catalog { Builder, Catalog, Piece }

// There are few of these, so that generated releases often share one.
pub type ChunkName = Int where 0 <= it < 12

pub data Sample { downloads: u16, chunks: List<ChunkName> }

pub fn piece_named(name: ChunkName) -> Piece { Piece { id: u32(name), size: 1 + name * 37 % 23 } }

// The releases are named r0, r1 and so on.
pub fn catalog_of(samples: [Sample]) -> Catalog {
  var builder = Builder.new()
  for at, sample in samples {
    builder.add_release("r{at}", sample.downloads, sample.chunks.map(name => piece_named(name)))
  }

  builder.finish().0
}

// The chunks in the order that they're first seen, which is the catalog's.
pub fn names_in(samples: [Sample]) -> List<ChunkName> {
  var names = List<ChunkName>()
  for sample in samples {
    for name in sample.chunks { names.push_unique(name) }
  }

  names
}
