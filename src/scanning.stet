// Reads the sample releases into a catalog, on all cores.
import cores
import io
import sha256
import ./catalog { Builder, Catalog, Piece }
import ./chunker
import ./manifest { Entry }

// A release is read this much at a time, so memory doesn't limit its size.
const block_size = 1024 * 1024

pub data NameOutsideFolder { release: Text }

pub fn scan(folder: Path, entries: [Entry]) -> Catalog {
  // Taking them in order gives the same plan on any number of cores.
  builder = cores.fold(
    entries,
    :in_order,
    Builder.new(),
    entry => (copy entry, read_pieces(folder, entry.release)),
    (edit builder, take found) => builder.add_release(found.0.release, found.0.downloads, found.1),
  )

  builder.finish()
}

fn read_pieces(folder: Path, release: Str) -> List<Piece> {
  file = io.open(folder.inside(release) else fail NameOutsideFolder { release })
  file.fail_if_changed(() => {
    size = file.size()
    var block = List.filled(min(size, block_size), u8(0))
    var pieces = List<Piece>(), offset = 0
    while offset < size {
      wanted = min(block.size, size - offset)
      if file.read_at(offset, edit block[..wanted]) < wanted { fail file.error(:changed) }
      offset += add_pieces(edit pieces, block[..wanted], is_last: offset + wanted == size)
    }

    pieces
  })
}

// Returns how much of the block was used. The rest has to be passed again with what follows it,
// since a boundary mustn't depend on where a block ends.
fn add_pieces(edit pieces: List<Piece>, block: [u8], is_last: Bool) -> Size {
  needed = if is_last { 1 } else { chunker.max_size }
  var used = 0
  while block.size - used >= needed {
    size = chunker.first_chunk_size(block[used..])
    pieces.push(Piece { digest: sha256.sha256(block[used..used + size]), size })
    used += size
  }

  used
}
