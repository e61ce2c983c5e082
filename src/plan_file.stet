// A plan as it's saved: a line that names the format, a header of 64-bit numbers, tables whose rows
// each have a fixed size, and a checksum. Numbers are little-endian.
//
// The checksum is the CRC-64 of the sections' CRC-64s, so the sections can be read on all cores.
// The digests are most of the file, and a command that doesn't need them checks them and keeps
// none.
//
// Weights and places aren't saved. They're worked out again from the reference lists and the
// policy, so a plan that's read keeps the same rules as one that was just made.
import cores
import crc
import io
import ./catalog { Catalog, Chunk, Downloads, Release }
import ./first_format
import ./hasher { Digest }
import ./layout { Bar, DriveCount, Policy }
import ./plan { Plan }
import ./references { Span }

const heading = "chunkguard plan 2\n"
const checksum_size = 8

// The header has the number of rows in each table, and then the drives, the budget and the floor.
const header_size = heading.size + 8 * (Table.all.size + 3)

// The tables are in this order. Each is one section, except that the digests are several.
table Table | row_size: Size {
  bars      | 16  // weight, position
  names     | 1
  releases  | 24  // end of name, downloads, size
  lists     | 4   // number of spans
  spans     | 8   // first, last
  chunks    | 6   // size less one, list
  digests   | 32
}

const digests_in_section = 32 * 1024

// Rows are read and written this many bytes at a time. Every size of row divides it.
const buffer_size = 96 * 1024

// Below this size, starting other cores takes longer than reading the plan.
const worth_sharing = 1024 * 1024

data Section { holds: Table, offset: Size, rows: Size }

pub table Unreadable | message: Str {
  not_a_plan         | "it isn't a plan that this version can read"
  damaged            | "the plan is damaged"
}

// `counts` has the number of rows in each table.
fn sections_for(counts: [Size]) -> List<Section> {
  var sections = List<Section>(), offset = header_size
  for holds in Table.all {
    count = counts[Int(holds)]
    most = if holds is :digests { digests_in_section } else { max(count, 1) }
    for first in 0..count by most {
      rows = min(most, count - first)
      sections.push(Section { holds, offset, rows })
      offset += rows * holds.row_size
    }
  }

  sections
}

// `digest_of` takes a chunk's position in the catalog.
pub fn save(path: Path, plan: Plan, digest_of: fn(Size) -> Digest) {
  io.save_with(path, add => encode(plan, digest_of, add)) catch io.Error { reason: :invalid, .. } {
    // A device only takes a whole file at once.
    io.save(path, encoded(plan, digest_of))
  }
}

fn encoded(plan: Plan, digest_of: fn(Size) -> Digest) -> List<u8> {
  var content = List<u8>()
  encode(plan, digest_of, bytes => content.extend(bytes))
  content
}

// Passes the file's bytes to `add`.
fn encode<E>(plan: Plan, digest_of: fn(Size) -> Digest, add: fn([u8]) fails E) {
  counts = Table.all.map(holds => row_count(plan, holds))
  var header = copy heading.bytes
  for number in counts { header.put_le64(u64(number)) }
  for number in [plan.drives, plan.budget, plan.policy.floor] { header.put_le64(u64(number)) }
  add(header)

  var checksums = List<u8>(), buffer = List.filled(buffer_size, u8(0))
  var rows_done = List.filled(counts.size, 0)
  checksums.put_le64(crc.crc64(0, header))
  for section in sections_for(counts) {
    size = section.holds.row_size
    var checksum = u64(0)
    for first in 0..section.rows by buffer_size / size {
      edit rows = buffer[..min(buffer_size, (section.rows - first) * size)]
      write_rows(plan, digest_of, section.holds, rows_done[Int(section.holds)] + first, edit rows)
      checksum = crc.crc64(checksum, rows)
      add(rows)
    }

    rows_done[Int(section.holds)] += section.rows
    checksums.put_le64(checksum)
  }

  add(crc.crc64(0, checksums).le_bytes())
}

fn row_count(plan: Plan, holds: Table) -> Size {
  match holds {
    :bars => plan.policy.bars.size
    :names => plan.catalog.all_names().size
    :releases => plan.catalog.releases.size
    :lists => plan.catalog.lists.count()
    :spans => plan.catalog.lists.spans.size
    :chunks | :digests => plan.catalog.chunks.size
  }
}

// Fills `out` with a table's rows from `first` on.
fn write_rows(
  plan: Plan,
  digest_of: fn(Size) -> Digest,
  holds: Table,
  first: Size,
  edit out: [u8],
) {
  catalog = plan.catalog
  end = first + out.size / holds.row_size
  match holds {
    :bars => for at, bar in plan.policy.bars[first..end] {
      out.store_le64(16 * at, u64(bar.weight))
      out.store_le64(16 * at + 8, u64(bar.position))
    }
    :names => out.copy_from(catalog.all_names().bytes[first..end])
    :releases => for at, release in catalog.releases[first..end] {
      out.store_le64(24 * at, u64(release.name_end))
      out.store_le64(24 * at + 8, u64(release.downloads))
      out.store_le64(24 * at + 16, u64(release.size))
    }
    :lists => for list in first..end {
      spans = catalog.lists.starts[list + 1] - catalog.lists.starts[list]
      out.store_le32(4 * (list - first), u32(spans))
    }
    :spans => for at, span in catalog.lists.spans[first..end] {
      out.store_le32(8 * at, span.first)
      out.store_le32(8 * at + 4, span.last)
    }
    :chunks => for at, chunk in catalog.chunks[first..end] {
      out.store_le16(6 * at, u16(chunk.size - 1))
      out.store_le32(6 * at + 2, chunk.dependents)
    }
    :digests => for at in 0..end - first {
      out[32 * at..32 * at + 32].copy_from(digest_of(first + at))
    }
  }
}

// A pipe can't be read in sections, so its bytes are kept.
pub type Source = file(io.File) | memory(List<u8>)

pub fn Source.open(path: Path) -> Source {
  if io.stat(path)?.kind == :file { :file(io.open(path)) } else { :memory(io.read(path)) }
}

fn Source.size(self) -> Size {
  match self {
    :file(file) => file.size()
    :memory(content) => content.size
  }
}

fn Source.read_at(self, offset: Size, edit into: [u8]) {
  match self {
    :file(file) => if file.read_at(offset, edit into) < into.size { fail Unreadable.damaged }
    :memory(content) => into.copy_from(content[offset..offset + into.size])
  }
}

fn Source.read(self, offset: Size, size: Size) -> List<u8> {
  var content = List.filled(size, u8(0))
  @read_at(offset, edit content)
  content
}

// The rows of one section, or of them all.
data Rows {
  bars: List<Bar> = [],
  names: List<u8> = [],
  releases: List<Release> = [],
  starts: List<Size> = [0],
  spans: List<Span> = [],
  chunks: List<Chunk> = [],
  digests: List<Digest> = [],
}

// Returns the plan, and its chunks' digests if they're wanted.
pub fn decode(source: Source, wants_digests: Bool) -> (Plan, List<Digest>) {
  size = source.size()
  header = source.read(0, min(size, header_size))
  if header.starts_with(first_format.heading) {
    return first_format.decode(source.read(0, size)) else fail Unreadable.damaged
  }

  if not header.starts_with(heading) { fail Unreadable.not_a_plan }
  if size < header_size + checksum_size { fail Unreadable.damaged }

  numbers = header[heading.size..].chunks(8).map(number => size_at(number, 0))
  [.., drives, budget, floor] = numbers else panic("the header has them")
  counts = numbers[..Table.all.size]
  if Table.all.sum(holds => i128(counts[Int(holds)]) * holds.row_size)
        != size - header_size - checksum_size
      or counts[Int(Table.digests)] != counts[Int(Table.chunks)] {
    fail Unreadable.damaged
  }

  Rows { bars, names, releases, starts, spans, chunks, digests } =
    read_tables(source, header, sections_for(counts), wants_digests)
  text = names.into_text() else fail Unreadable.damaged
  catalog = Catalog.restore(text, releases, chunks, spans, starts) else fail Unreadable.damaged
  policy = Policy { floor: u8.of(floor) else fail Unreadable.damaged, bars }
  drive_count = DriveCount.of(drives) else fail Unreadable.damaged
  (Plan.restore(catalog, drive_count, budget, policy) else fail Unreadable.damaged, digests)
}

fn read_tables(source: Source, header: [u8], sections: [Section], wants_digests: Bool) -> Rows {
  size = source.size()
  found = if size < worth_sharing {
    sections.map(section => read_section(source, section, wants_digests))
  } else {
    cores.map(sections, section => read_section(source, section, wants_digests))
  }

  var checksums = List<u8>(), all = Rows {}
  checksums.put_le64(crc.crc64(0, header))
  for at, (rows, checksum) in take found {
    checksums.put_le64(checksum)
    match sections[at].holds {
      :bars => all.bars = take rows.bars
      :names => all.names = take rows.names
      :releases => all.releases = take rows.releases
      :lists => all.starts = take rows.starts
      :spans => all.spans = take rows.spans
      :chunks => all.chunks = take rows.chunks
      :digests => all.digests.extend(rows.digests)
    }
  }

  if source.read(size - checksum_size, checksum_size) != crc.crc64(0, checksums).le_bytes() {
    fail Unreadable.damaged
  }

  all
}

// Returns its checksum too.
fn read_section(source: Source, section: Section, wants_digests: Bool) -> (Rows, u64) {
  size = section.rows * section.holds.row_size
  var rows = Rows {}, checksum = u64(0), buffer = List.filled(min(size, buffer_size), u8(0))
  is_kept = wants_digests or section.holds is not :digests
  if is_kept { rows.reserve(section) }

  for start in 0..size by buffer_size {
    edit content = buffer[..min(buffer_size, size - start)]
    source.read_at(section.offset + start, edit content)
    checksum = crc.crc64(checksum, content)
    if is_kept { rows.add(section.holds, content) }
  }

  (rows, checksum)
}

fn Rows.reserve(edit self, section: Section) {
  match section.holds {
    :bars => @bars.reserve(section.rows)
    :names => @names.reserve(section.rows)
    :releases => @releases.reserve(section.rows)
    :lists => @starts.reserve(section.rows)
    :spans => @spans.reserve(section.rows)
    :chunks => @chunks.reserve(section.rows)
    :digests => @digests.reserve(section.rows)
  }
}

fn Rows.add(edit self, holds: Table, content: [u8]) {
  match holds {
    :bars => for at in 0..content.size / 16 {
      @bars.push(Bar {
        weight: count_at(content, 16 * at),
        position: size_at(content, 16 * at + 8),
      })
    }
    :names => @names.extend(content)
    :releases => for at in 0..content.size / 24 {
      @releases.push(Release {
        name_end: size_at(content, 24 * at),
        downloads: count_at(content, 24 * at + 8),
        size: size_at(content, 24 * at + 16),
      })
    }
    :lists => {
      var end = @starts[@starts.size - 1]
      for at in 0..content.size / 4 {
        end = Size.of(end + content.load_le32(4 * at)) else fail Unreadable.damaged
        @starts.push(end)
      }
    }
    :spans => for at in 0..content.size / 8 {
      @spans.push(Span { first: content.load_le32(8 * at), last: content.load_le32(8 * at + 4) })
    }
    :chunks => for at in 0..content.size / 6 {
      @chunks.push(Chunk {
        size: u32(content.load_le16(6 * at)) + 1,
        dependents: content.load_le32(6 * at + 2),
      })
    }
    :digests => for at in 0..content.size / 32 {
      var digest = [u8(0); 32]
      digest.copy_from(content[32 * at..32 * at + 32])
      @digests.push(digest)
    }
  }
}

inline fn count_at(content: [u8], offset: Size) -> Downloads {
  Int.of(content.load_le64(offset)) else fail Unreadable.damaged
}

inline fn size_at(content: [u8], offset: Size) -> Size {
  Size.of(count_at(content, offset)) else fail Unreadable.damaged
}
