// What one core needs to divide a file into chunks, and to identify them.
//
// Most of a registry is content that has been seen before. So this first guesses that a known chunk
// comes next, and checks the guess by its bytes if it still has them, or else by its fingerprint.
// Only where that fails does it search for a boundary, and only a chunk that no core has seen gets
// a SHA-256.
import io
import ./catalog { Piece }
import ./chunk_index { Index, Known }
import ./chunker
import ./fingerprints { Fingerprint, Fingerprinter }
import ./hasher { Hasher }
import ./ring { Ring }

// A release is read this much at a time.
pub const block_size = 256 * 1024

// This stays in a core's cache, and is usually long enough to hold a release's last version.
pub const ring_size = 1024 * 1024

const recent_count = 2048

pub type Scanner { ring: Ring, recognizer: Recognizer }

type Recognizer {
  fingerprinter: Fingerprinter,
  hasher: Hasher,
  recent: List<Sighting?>,     // The chunks that this scanner has seen lately, by their openings.
  expected: List<Known> = [],  // The index's last guesses.
}

// `position` is where it was in the ring.
data Sighting { known: Known, position: Size }

// What some content begins with.
type Verdict = known(Known) | edited(original: [u8]) | unknown

// A chunk that wasn't guessed: which piece it is, and its offset in the block.
data Stranger { piece: Size, offset: Size }

// Scanners that share an index have to share a fingerprinter too.
pub fn Scanner.new(take fingerprinter: Fingerprinter, uses_lanes: Bool) -> Scanner {
  recent: List<Sighting?> = List.filled(recent_count, none)
  Scanner {
    ring: Ring.new(ring_size),
    recognizer: Recognizer { fingerprinter, hasher: Hasher.new(uses_lanes), recent },
  }
}

// Takes `start` to be a boundary in a file of this size, and returns the chunks from there until
// one reaches `end`.
pub fn Scanner.pieces(edit self, file: io.File, size: Size, start: Size, end: Size) -> List<Piece> {
  require end <= size

  // The last block ended with `held` bytes of the file from `offset` on.
  var pieces = List<Piece>(), offset = start, held = 0
  while offset < end {
    wanted = min(min(block_size, size - offset), end - offset + chunker.max_size)
    @ring.advance(held, wanted, (edit rest) => {
      if file.read_at(offset + held, edit rest) < rest.size { fail file.error(:changed) }
    })

    // A boundary mustn't depend on where a block ends.
    stop = if offset + wanted == size { wanted } else { wanted - chunker.max_size + 1 }
    used = @recognizer.add_pieces(edit pieces, @ring, min(stop, end - offset))
    (offset, held) = (offset + used, wanted - used)
  }

  pieces
}

// Gives the index the digests that it's still owed.
pub fn Scanner.finish(edit self) {
  @recognizer.hasher.finish()
  Index.add_digests(@recognizer.hasher.take_finished())
}

// Adds the chunks of the ring's block that start before `stop`, and returns where the last ends.
fn Recognizer.add_pieces(edit self, edit pieces: List<Piece>, ring: Ring, stop: Size) -> Size {
  block = ring.block()
  var strangers = List<Stranger>(), prints = List<Fingerprint>(), offset = 0
  while offset < stop {
    rest = block[offset..]
    size = match @examine(rest, ring) {
      :known(known) => {
        @remember(known, ring.position() + offset)
        pieces.push(Piece { id: known.id, size: known.print.size })
        offset += known.print.size
        continue
      }
      :edited(original) => chunker.edited_chunk_size(rest, original)
      :unknown => chunker.first_chunk_size(rest)
    }

    strangers.push(Stranger { piece: pieces.size, offset })
    prints.push(@fingerprinter.of(rest[..size]))
    pieces.push(Piece { id: 0, size })
    offset += size
  }

  // The index has a lock, so it's asked about the whole block at once.
  if strangers.is_empty() { return offset }
  for at, identity in Index.identify(prints) {
    (stranger, print) = (strangers[at], prints[at])
    pieces[stranger.piece].id = identity.id
    @remember(Known { id: identity.id, print }, ring.position() + stranger.offset)
    if identity.is_new {
      @hasher.add(identity.id, block[stranger.offset..][..print.size])
    }
  }

  finished = @hasher.take_finished()
  if not finished.is_empty() { Index.add_digests(finished) }
  offset
}

// Tries this scanner's last chunk with the same opening as `content`, and then the index's. A known
// chunk has no boundary inside it, so it's enough that its bytes are there and can end a chunk.
fn Recognizer.examine(edit self, content: [u8], ring: Ring) -> Verdict {
  from ring

  opening = @fingerprinter.opening(content)
  if @recent[opening % recent_count] is some(Sighting { known, position })
      and known.print.opening == opening {
    if ring.get(position, known.print.size) is some(original) {
      is_same = content.starts_with(original) and chunker.can_end_at(content, original.size)
      return if is_same { :known(known) } else { :edited(original) }
    }

    if @begins_with(content, known.print) { return :known(known) }
  }

  if not @expected.any(known => known.print.opening == opening) {
    @expected = Index.guesses(opening)
  }

  guess = @expected.first_where(known => known.print.opening == opening) else return :unknown
  if @begins_with(content, guess.print) { :known(guess) } else { :unknown }
}

fn Recognizer.begins_with(self, content: [u8], print: Fingerprint) -> Bool {
  chunker.can_end_at(content, print.size) and @fingerprinter.of(content[..print.size]) == print
}

fn Recognizer.remember(edit self, known: Known, position: Size) {
  @recent[known.print.opening % recent_count] = Sighting { known, position }
}
