// What one core needs to divide a file into chunks, and to identify them.
//
// Most of a registry is content that has been seen before. So this first guesses that a known chunk
// comes next, and checks the guess by its fingerprint. Only where that fails does it search for a
// boundary, and only a chunk that no core has seen gets a SHA-256.
import io
import ./catalog { Piece }
import ./chunk_index { Index, Known }
import ./chunker
import ./fingerprints { Fingerprint, Fingerprinter }
import ./hasher { Hasher }

// A release is read this much at a time, which stays in the core's cache.
pub const block_size = 512 * 1024

const recent_count = 4096

pub type Scanner { block: List<u8>, recognizer: Recognizer }

type Recognizer {
  fingerprinter: Fingerprinter,
  hasher: Hasher,
  recent: List<Known?>,  // A cache of the index's guesses, by their openings.
}

// A chunk that wasn't guessed, with its position among the pieces and its offset in the block.
data Stranger { position: Size, offset: Size }

// Scanners that share an index have to share a fingerprinter too.
pub fn Scanner.new(take fingerprinter: Fingerprinter, uses_lanes: Bool) -> Scanner {
  recent: List<Known?> = List.filled(recent_count, none)
  Scanner {
    block: List.filled(block_size, u8(0)),
    recognizer: Recognizer { fingerprinter, hasher: Hasher.new(uses_lanes), recent },
  }
}

// Takes `start` to be a boundary in a file of this size, and returns the chunks from there until
// one reaches `end`.
pub fn Scanner.pieces(edit self, file: io.File, size: Size, start: Size, end: Size) -> List<Piece> {
  require end <= size

  // The block starts with the `held` bytes of the file from `offset` on.
  var pieces = List<Piece>(), offset = start, held = 0
  while offset < end {
    wanted = min(min(block_size, size - offset), end - offset + chunker.max_size)
    if file.read_at(offset + held, edit @block[held..wanted]) < wanted - held {
      fail file.error(:changed)
    }

    // A boundary mustn't depend on where a block ends.
    stop = if offset + wanted == size { wanted } else { wanted - chunker.max_size + 1 }
    used = @recognizer.add_pieces(edit pieces, @block[..wanted], min(stop, end - offset))
    held = wanted - used
    @block.copy_items(used, 0, held)
    offset += used
  }

  pieces
}

// Gives the index the digests that it's still owed.
pub fn Scanner.finish(edit self) {
  @recognizer.hasher.finish()
  Index.add_digests(@recognizer.hasher.take_finished())
}

// Adds the chunks that start before `stop`, and returns where the last one ends.
fn Recognizer.add_pieces(edit self, edit pieces: List<Piece>, block: [u8], stop: Size) -> Size {
  var strangers = List<Stranger>(), prints = List<Fingerprint>(), offset = 0
  while offset < stop {
    rest = block[offset..]
    if @recognize(rest) is some(known) {
      pieces.push(Piece { id: known.id, size: known.print.size })
      offset += known.print.size
    } else {
      size = chunker.first_chunk_size(rest)
      strangers.push(Stranger { position: pieces.size, offset })
      prints.push(@fingerprinter.of(rest[..size]))
      pieces.push(Piece { id: 0, size })
      offset += size
    }
  }

  // The index has a lock, so it's asked about the whole block at once.
  if strangers.is_empty() { return offset }
  for at, identity in Index.identify(prints) {
    (stranger, print) = (strangers[at], prints[at])
    pieces[stranger.position].id = identity.id
    @remember(Known { id: identity.id, print })
    if identity.is_new {
      @hasher.add(identity.id, block[stranger.offset..][..print.size])
    }
  }

  finished = @hasher.take_finished()
  if not finished.is_empty() { Index.add_digests(finished) }
  offset
}

// Returns the first chunk of `content` if it's the one that its opening suggests. A known chunk has
// no boundary inside it, so it's enough that its bytes are there and that a chunk can end with
// them.
fn Recognizer.recognize(edit self, content: [u8]) -> Known? {
  opening = @fingerprinter.opening(content)
  if @recent[opening % recent_count]?.print.opening != opening {
    for guess in reverse Index.guesses(opening) { @remember(guess) }
  }

  guess = try @recent[opening % recent_count]
  size = guess.print.size
  if guess.print.opening != opening or not chunker.can_end_at(content, size) { return none }
  if @fingerprinter.of(content[..size]) == guess.print { guess } else { none }
}

fn Recognizer.remember(edit self, known: Known) {
  @recent[known.print.opening % recent_count] = known
}
