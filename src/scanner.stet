// What one core needs to divide a file into chunks, and to identify them.
//
// Most of a registry is content that has been seen before. So this first guesses that a known chunk
// comes next, and checks the guess by its bytes if it still has them, or else by its fingerprint.
// Only where that fails does it search for a boundary, and only a chunk that no core has seen gets
// a SHA-256.
part proofs/scanner

import io
import ./catalog { Piece, cover }
import ./chunk_index { Index, Known }
import ./chunker
import ./fingerprints { Fingerprint, Fingerprinter }
import ./hasher { Hasher }
import ./ring { Ring }

// A release is read this much at a time.
pub const block_size = 256 * 1024

// This stays in a core's cache, and is usually long enough to hold a release's last version.
pub const ring_size = 1024 * 1024

const recent_count = 2048

pub type Scanner { ring: Ring, recognizer: Recognizer }

type Recognizer {
  fingerprinter: Fingerprinter,
  hasher: Hasher,
  recent: List<Sighting?>,     // The chunks that this scanner has seen lately, by their openings.
  expected: List<Known> = [],  // The index's last guesses.
}

// `position` is where it was in the ring.
data Sighting { known: Known, position: Size }

// What some content begins with.
type Verdict = known(Known) | edited(original: [u8]) | unknown

// A chunk that wasn't guessed: which piece it is, and its offset in the block.
data Stranger { piece: Size, offset: Size }

// Scanners that share an index have to share a fingerprinter too.
pub fn Scanner.new(take fingerprinter: Fingerprinter, uses_lanes: Bool) -> Scanner {
  recent: List<Sighting?> = List.filled(recent_count, none)
  Scanner {
    ring: Ring.new(ring_size),
    recognizer: Recognizer { fingerprinter, hasher: Hasher.new(uses_lanes), recent },
  }
}

// Whether these cover a file of this size from `start`, and stop as soon as one reaches `end`.
pub spec fn are_from(pieces: [Piece], start: Int, end: Int, size: Int) -> Bool {
  last = pieces.last() else return false
  cover(pieces, start, end_of(pieces))
    and last.start < end <= end_of(pieces) <= size
    and every piece in pieces { is_large_enough(piece, size) }
}

pub spec fn end_of(pieces: [Piece]) -> Int {
  if pieces.last() is some(last) { last.start + last.size } else { 0 }
}

// Whether these have each byte of a file of this size once.
pub spec fn are_all_of(pieces: [Piece], size: Int) -> Bool {
  cover(pieces, 0, size) and every piece in pieces { is_large_enough(piece, size) }
}

// Only a file's last chunk may be smaller than the least size.
pub spec fn is_large_enough(piece: Piece, file_size: Int) -> Bool {
  piece.size >= chunker.min_size or piece.start + piece.size == file_size
}

// Whether the piece has the bytes at its place. These are the file's from `offset` on.
pub spec fn is_in(piece: Piece, bytes: [u8], offset: Int) -> Bool {
  at = piece.start - offset
  0 <= at and at + piece.size <= bytes.size and piece.bytes == bytes[at..at + piece.size]
}

// Takes `start` to be a boundary in a file of this size, and returns the chunks from there until
// one reaches `end`.
pub fn Scanner.pieces(edit self, file: io.File, size: Size, start: Size, end: Size) -> List<Piece> {
  require end <= size
  claim never uses files except [files.read]
  claim if succeeds and start < end { are_from(result, start, end, size) }
  claim if succeeds and start >= end { result.is_empty() }

  // Each piece has the file's own bytes, whichever blocks they came in.
  claim every contents: List<u8> {
    if succeeds and io.holds(file.name, contents) {
      every piece in result { is_in(piece, contents, 0) }
    }
  }

  // The last block ended with `held` bytes of the file from `offset` on.
  var pieces = List<Piece>(), offset = start, held = 0
  while offset < end {
    invariant cover(pieces, start, offset)
      and start <= offset
      and (start < end or pieces.is_empty())
    invariant start >= end or offset + held <= size
    invariant every piece in pieces { piece.start < end and is_large_enough(piece, size) }
    invariant every contents: List<u8> {
      if io.holds(file.name, contents) {
        (every piece in pieces { is_in(piece, contents, 0) })
          and (held == 0
            or (offset + held <= contents.size
              and @ring.block().last_items(held) == contents[offset..offset + held]))
      }
    }

    wanted = min(min(block_size, size - offset), end - offset + chunker.max_size)
    @ring.advance(held, wanted, (edit rest) => {
      if file.read_at(offset + held, edit rest) < rest.size { fail file.error(:changed) }
    })

    prove @ring.block().size == wanted
    prove every contents: List<u8> {
      if io.holds(file.name, contents) {
        offset + wanted <= contents.size and @ring.block() == contents[offset..offset + wanted]
      }
    }

    spec earlier = pieces

    // A boundary mustn't depend on where a block ends.
    stop = if offset + wanted == size { wanted } else { wanted - chunker.max_size + 1 }
    used = @recognizer.add_pieces(edit pieces, @ring, min(stop, end - offset), proof_only(offset))
    spec added = pieces[earlier.size..]
    prove pieces == earlier + added
    proof catalog.covers_join(earlier, added, start, offset, offset + used)
    (offset, held) = (offset + used, wanted - used)
  }

  pieces
}

// Gives the index the digests that it's still owed.
pub fn Scanner.finish(edit self) {
  @recognizer.hasher.finish()
  Index.add_digests(@recognizer.hasher.take_finished())
}

// Adds the chunks of the ring's block that start before `stop`, and returns where the last ends.
// `block_start` is the block's offset in the file.
fn Recognizer.add_pieces(
  edit self,
  edit pieces: List<Piece>,
  ring: Ring,
  stop: Size,
  block_start: ProofOnly<Size>,
) -> Size {
  proved require block_start + ring.block().size <= 1 << 56
  claim stop <= result <= ring.block().size
  claim (old pieces).is_prefix_of(pieces)
  claim divide(pieces[old pieces.size..], ring.block(), block_start, stop, result)

  block = ring.block()
  spec first = pieces.size
  var strangers = List<Stranger>(), prints = List<Fingerprint>(), offset = 0
  while offset < stop {
    invariant every stranger in strangers { stranger.piece >= first }

    // The block's pieces so far have just its bytes up to `offset`.
    invariant divide(pieces[first..], block, block_start, stop, offset)

    rest = block[offset..]
    verdict = @examine(rest, ring)
    size = match verdict {
      :known(known) => Int(known.print.size)
      :edited(original) => chunker.edited_chunk_size(rest, original)
      :unknown => chunker.first_chunk_size(rest)
    }

    chunk = rest[..size]
    var id = u32(0)
    if verdict is :known(known) {
      @remember(known, ring.position() + offset)
      id = known.id
    } else {
      strangers.push(Stranger { piece: pieces.size, offset })
      prints.push(@fingerprinter.of(chunk))
    }

    piece = Piece { id, size, start: proof_only(block_start + offset), bytes: proof_only(chunk) }
    pieces.push(piece)
    offset += size
  }

  // The index has a lock, so it's asked about the whole block at once.
  if strangers.is_empty() { return offset }
  for at, identity in Index.identify(prints) {
    (stranger, print) = (strangers[at], prints[at])
    pieces[stranger.piece].id = identity.id
    @remember(Known { id: identity.id, print }, ring.position() + stranger.offset)
    if identity.is_new {
      @hasher.add(identity.id, block[stranger.offset..][..print.size])
    }
  }

  finished = @hasher.take_finished()
  if not finished.is_empty() { Index.add_digests(finished) }
  offset
}

// Tries this scanner's last chunk with the same opening as `content`, and then the index's. A known
// chunk has no boundary inside it, so it's enough that its bytes are there and can end a chunk.
fn Recognizer.examine(edit self, content: [u8], ring: Ring) -> Verdict {
  from ring
  claim if result is :known(known) { chunker.is_allowed_size(known.print.size, content) }

  opening = @fingerprinter.opening(content)
  if @recent[opening % recent_count] is some(Sighting { known, position })
      and known.print.opening == opening {
    if ring.get(position, known.print.size) is some(original) {
      is_same = content.starts_with(original) and chunker.can_end_at(content, original.size)
      return if is_same { :known(known) } else { :edited(original) }
    }

    if @begins_with(content, known.print) { return :known(known) }
  }

  if not @expected.any(known => known.print.opening == opening) {
    @expected = Index.guesses(opening)
  }

  guess = @expected.first_where(known => known.print.opening == opening) else return :unknown
  if @begins_with(content, guess.print) { :known(guess) } else { :unknown }
}

fn Recognizer.begins_with(self, content: [u8], print: Fingerprint) -> Bool {
  chunker.can_end_at(content, print.size) and @fingerprinter.of(content[..print.size]) == print
}

fn Recognizer.remember(edit self, known: Known, position: Size) {
  @recent[known.print.opening % recent_count] = Sighting { known, position }
}
