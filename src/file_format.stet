// A plan as it's saved. Its numbers are little-endian, and it has these sections:
//
//   front    a line that names the format, and then 64-bit numbers:
//              the counts of releases, bytes of names, chunks and bars
//              the drives, the budget and the floor
//              each bar's weight and position
//              each release's downloads
//              each page's counts of lists and spans, and its bytes in each class
//   roster   each row's release and size of name, in 32 bits each, and then the names
//   pages    each chunk's size less one and its list, in 16 bits each
//            each list's count of spans, and each span's first and last release, in 32 bits each
//            each chunk's digest
//
// It ends with the CRC-64 of the sections' CRC-64s, so that they can be checked on all cores.
//
// Weights and places aren't saved. They're worked out again from the reference lists and the
// policy, so a plan that's read keeps the same rules as one that was just made.
//
// The spec functions here say what any file's bytes stand for. The reader and the writer in
// plan_file.stet are each proved against them.
import ./blueprint { Blueprint, Listed }
import ./catalog { Chunk, Downloads }
import ./digests { Digests }
import ./hasher { Digest }
import ./layout { Bar }
import ./pages { page_size }
import ./references { Span }
import ./roster { Roster, Row }

pub const heading = "chunkguard plan 2\n"
pub const header_numbers = 7
pub const header_size = heading.size + 8 * header_numbers
pub const checksum_size = 8
pub const digest_size = 32

// The plan that a file holds.
pub spec fn blueprint_in(file: [u8]) -> Blueprint {
  Blueprint {
    drives: number_at(file, 4),
    floor: number_at(file, 6),
    bars: range_list(0, bar_count(file)).map(at => bar_at(file, at)),
    downloads: downloads_in(file),
    chunks: range_list(0, chunk_count(file)).map(at => {
      listed_on_page(file, at / page_size).get(at % page_size) else Listed { size: 0, releases: [] }
    }),
  }
}

pub spec fn budget_in(file: [u8]) -> Int { number_at(file, 5) }

pub spec fn has_roster(file: [u8], roster: Roster) -> Bool {
  roster.rows == rows_in(file) and roster.names.bytes == names_in(file)
}

pub spec fn has_digests(file: [u8], digests: Digests) -> Bool {
  digests.by_page.size == page_count(file)
    and every number, page in digests.by_page { has_page_digests(file, number, page) }
}

// ## The front

// A number that's missing or too large counts as 0, but the reader refuses such a file.
pub spec fn number_at(file: [u8], index: Int) -> Downloads {
  opaque

  at = heading.size + 8 * index
  if index < 0 or at + 8 > file.size { return 0 }
  Int.of(file.load_le64(at)) else 0
}

pub spec fn release_count(file: [u8]) -> Int { number_at(file, 0) }
pub spec fn name_bytes(file: [u8]) -> Int { number_at(file, 1) }
pub spec fn chunk_count(file: [u8]) -> Int { number_at(file, 2) }
pub spec fn bar_count(file: [u8]) -> Int { number_at(file, 3) }
pub spec fn class_count(file: [u8]) -> Int { number_at(file, 6) + bar_count(file) + 1 }
pub spec fn page_count(file: [u8]) -> Int { chunk_count(file).ceil_div(page_size) }

pub spec fn bar_at(file: [u8], at: Int) -> Bar {
  index = header_numbers + 2 * at
  Bar { weight: number_at(file, index), position: Size.of(number_at(file, index + 1)) else 0 }
}

pub spec fn downloads_in(file: [u8]) -> [Downloads] {
  first = header_numbers + 2 * bar_count(file)
  range_list(0, release_count(file)).map(release => number_at(file, first + release))
}

// The index of the first of a page's numbers.
pub spec fn page_index(file: [u8], number: Int) -> Int {
  header_numbers + 2 * bar_count(file) + release_count(file) + number * (2 + class_count(file))
}

pub spec fn chunks_on(file: [u8], number: Int) -> Int {
  min(page_size, chunk_count(file) - number * page_size)
}

pub spec fn lists_on(file: [u8], number: Int) -> Int { number_at(file, page_index(file, number)) }

pub spec fn spans_on(file: [u8], number: Int) -> Int {
  number_at(file, page_index(file, number) + 1)
}

// ## The roster

pub spec fn roster_offset(file: [u8]) -> Int {
  heading.size + 8 * page_index(file, page_count(file))
}

pub spec fn roster_section(file: [u8]) -> [u8] {
  between(file, roster_offset(file), page_offset(file, 0))
}

pub spec fn rows_in(file: [u8]) -> [Row] { decoded_rows(roster_section(file), release_count(file)) }

pub spec fn names_in(file: [u8]) -> [u8] {
  between(roster_section(file), 8 * release_count(file), roster_section(file).size)
}

pub spec fn decoded_rows(section: [u8], count: Int) -> [Row] {
  range_list(0, count)
    .map(at => Row { release: word_at(section, 8 * at), name_size: word_at(section, 8 * at + 4) })
}

// ## The pages

pub spec fn page_offset(file: [u8], number: Int) -> Int {
  if number <= 0 {
    return roster_offset(file) + 8 * release_count(file) + name_bytes(file)
  }

  last = number - 1
  page_offset(file, last)
    + (4 + digest_size) * chunks_on(file, last)
    + 4 * lists_on(file, last)
    + 8 * spans_on(file, last)
}

pub spec fn page_section(file: [u8], number: Int) -> [u8] {
  between(file, page_offset(file, number), page_offset(file, number + 1))
}

pub spec fn listed_on_page(file: [u8], number: Int) -> [Listed] {
  decoded_page(
    page_section(file, number),
    chunks_on(file, number),
    lists_on(file, number),
    spans_on(file, number),
  )
}

pub spec fn decoded_page(section: [u8], chunks: Int, lists: Int, spans: Int) -> [Listed] {
  opaque

  claim result.size == max(chunks, 0)

  blueprint.listed(
    decoded_chunks(section, chunks),
    decoded_spans(section, 4 * chunks + 4 * lists, spans),
    range_list(0, lists + 1).map(list => Size.of(spans_before(section, 4 * chunks, list)) else 0),
  )
}

pub spec fn decoded_chunks(section: [u8], count: Int) -> [Chunk] {
  range_list(0, count).map(at => {
    both = word_at(section, 4 * at)
    Chunk { size: both % 65_536 + 1, dependents: both / 65_536 }
  })
}

pub spec fn decoded_spans(section: [u8], offset: Int, count: Int) -> [Span] {
  range_list(0, count).map(at => Span {
    first: word_at(section, offset + 8 * at),
    last: word_at(section, offset + 8 * at + 4),
  })
}

// The lists' counts of spans start at `offset`.
pub spec fn spans_before(section: [u8], offset: Int, list: Int) -> Int {
  if list <= 0 { return 0 }
  spans_before(section, offset, list - 1) + word_at(section, offset + 4 * (list - 1))
}

// The digest of the chunk at this position on this page.
pub spec fn digest_in(file: [u8], number: Int, at: Int) -> [u8] {
  decoded_digest(page_section(file, number), chunks_on(file, number), at)
}

pub spec fn has_page_digests(file: [u8], number: Int, digests: [Digest]) -> Bool {
  digests.size == chunks_on(file, number)
    and every at, digest in digests { digest[..] == digest_in(file, number, at) }
}

pub spec fn decoded_digest(section: [u8], chunks: Int, at: Int) -> [u8] {
  start = section.size - digest_size * (chunks - at)
  between(section, start, start + digest_size)
}

pub spec fn word_at(bytes: [u8], at: Int) -> u32 {
  if 0 <= at and at + 4 <= bytes.size { bytes.load_le32(at) } else { 0 }
}

pub spec fn between(bytes: [u8], start: Int, end: Int) -> [u8] {
  if 0 <= start <= end <= bytes.size { bytes[start..end] } else { [] }
}
