// Made-up releases for tests, in which a chunk is just a small number.
import ./catalog { Builder, Catalog, Piece }
import ./layout { Layout }
import ./plain { Demand, Placement }
import ./plan { Plan }

// There are few of these, so that generated releases often share one.
pub type ChunkName = Int where 0 <= it < 12

pub data Sample { downloads: u16, chunks: List<ChunkName> }

pub fn piece_named(name: ChunkName) -> Piece { Piece { id: u32(name), size: 1 + name * 37 % 23 } }

pub fn catalog_of(samples: [Sample]) -> Catalog {
  var builder = Builder.new()
  for sample in samples {
    builder.add_release(sample.downloads, sample.chunks.map(name => piece_named(name)))
  }

  builder.finish().0
}

// The chunks in the order that they're first seen, which is the catalog's.
pub fn names_in(samples: [Sample]) -> List<ChunkName> {
  var names = List<ChunkName>()
  for sample in samples {
    for name in sample.chunks { names.push_unique(name) }
  }

  names
}

// Each chunk is in a release of its own, except that neighbors of equal weight share one.
pub fn catalog_with(demands: [Demand]) -> Catalog {
  var builder = Builder.new(), pieces = List<Piece>()
  for at, demand in demands {
    pieces.push(Piece { id: u32(at), size: demand.size })
    if demands.get(at + 1)?.weight == demand.weight { continue }
    builder.add_release(demand.weight, replace(edit pieces, []))
  }

  builder.finish().0
}

pub fn weights_of(catalog: Catalog) -> List<Int> {
  List.filled_by(catalog.chunks.size, at => catalog.weight_at(at))
}

pub fn placements_in(catalog: Catalog, placed: Layout) -> List<Placement> {
  List.filled_by(catalog.chunks.size, at => Placement {
    size: catalog.chunks[at].size,
    weight: catalog.weight_at(at),
    strength: placed.strengths[at],
    drive: placed.drives[at],
  })
}

pub fn placements_of(plan: Plan) -> List<Placement> { placements_in(plan.catalog, plan.layout) }
