// Saves a plan and reads it back, in the format that file_format.stet describes.
import cores
import crc
import io
import ./catalog { Catalog, Chunk, Downloads }
import ./chunker
import ./file_format { checksum_size, digest_size, header_numbers, header_size, heading }
import ./first_format
import ./hasher { Digest }
import ./layout { Bar, DriveCount, Policy }
import ./pages { Findings, Outline, Page }
import ./plan { Plan }
import ./references { RunningTotals, Span }
import ./roster { Roster, Row }

// With fewer pages, starting other cores takes longer than reading the plan.
const pages_worth_sharing = 8

pub table Unreadable | message: Str {
  not_a_plan         | "it isn't a plan that this version can read"
  damaged            | "the plan is damaged"
}

// `digest_of` takes a chunk's position in the catalog.
pub fn save(path: Path, plan: Plan, roster: Roster, digest_of: fn(Size) -> Digest) {
  io.save_with(
    path,
    add => encode(plan, roster, digest_of, add),
  ) catch io.Error { reason: :invalid, .. } {
    // A device only takes a whole file at once.
    io.save(path, encoded(plan, roster, digest_of))
  }
}

fn encoded(plan: Plan, roster: Roster, digest_of: fn(Size) -> Digest) -> List<u8> {
  var content = List<u8>()
  encode(plan, roster, digest_of, bytes => content.extend(bytes))
  content
}

// Passes the file's bytes to `add`.
fn encode<E>(plan: Plan, roster: Roster, digest_of: fn(Size) -> Digest, add: fn([u8]) fails E) {
  parts = pages.split(plan)
  var checksums = List<u64>()
  for section in 0..2 + parts.size {
    content = match section {
      0 => encode_front(plan, roster, parts)
      1 => encode_roster(roster)
      else => encode_page(parts[section - 2], section - 2, digest_of)
    }

    checksums.push(crc.crc64(0, content))
    add(content)
  }

  add(combine(checksums))
}

fn combine(checksums: [u64]) -> [u8; checksum_size] {
  var combined = u64(0)
  for checksum in checksums { combined = crc.crc64(combined, checksum.le_bytes()) }
  combined.le_bytes()
}

fn encode_front(plan: Plan, roster: Roster, parts: [Page]) -> List<u8> {
  catalog = plan.catalog
  var numbers: List<Int> = [
    catalog.downloads.size,
    roster.names.size,
    catalog.chunks.size,
    plan.policy.bars.size,
  ]
  numbers.extend([plan.drives, plan.budget, plan.policy.floor])
  for bar in plan.policy.bars { numbers.extend([bar.weight, bar.position]) }
  for count in catalog.downloads { numbers.push(count) }
  for number, page in parts {
    numbers.extend([page.starts.size - 1, page.spans.size])
    for bytes in pages.class_bytes(plan, number) { numbers.push(bytes) }
  }

  var content = copy heading.bytes
  for number in numbers { content.put_le64(u64(number)) }
  content
}

fn encode_roster(roster: Roster) -> List<u8> {
  var content = List<u8>()
  for row in roster.rows {
    content.put_le32(row.release)
    content.put_le32(row.name_size)
  }

  content.extend(roster.names)
  content
}

fn encode_page(page: Page, number: Size, digest_of: fn(Size) -> Digest) -> List<u8> {
  var content = List<u8>()
  for chunk in page.chunks {
    content.put_le16(u16(chunk.size - 1))
    content.put_le16(u16(chunk.dependents))
  }

  for list in 1..page.starts.size {
    content.put_le32(u32(page.starts[list] - page.starts[list - 1]))
  }

  for span in page.spans {
    content.put_le32(span.first)
    content.put_le32(span.last)
  }

  for at in 0..page.chunks.size { content.extend(digest_of(number * pages.page_size + at)) }
  content
}

// What `survivors` reports.
pub data Survival {
  drives: DriveCount,
  downloads: List<Downloads>,
  roster: Roster,
  survives: List<Bool>,
}

// Numbers that aren't those of drives are ignored.
pub fn read_survival(source: Source, failed_drives: [Int]) -> Survival {
  if source.is_in_first_format() {
    (plan, roster, _) = source.read_first_format()
    survives = plan.survivors(drives_down(plan.drives, failed_drives))
    return Survival { drives: plan.drives, downloads: plan.catalog.downloads, roster, survives }
  }

  front = Front.read(source)
  body =
    front.read_body(source, drives_down(front.outline.drives, failed_drives), keeps_pages: false)
  survives = front.outline.survivors(body.findings)
  Survival {
    drives: front.outline.drives,
    downloads: take front.downloads,
    roster: take body.roster,
    survives,
  }
}

fn drives_down(drives: DriveCount, failed_drives: [Int]) -> List<Bool> {
  List.filled_by(drives, drive => failed_drives.has(drive))
}

// The digests are a list for each page.
pub data Contents { plan: Plan, digests: List<List<Digest>> }

pub fn read_contents(source: Source) -> Contents {
  if source.is_in_first_format() {
    (plan, _, digests) = source.read_first_format()
    return Contents { plan, digests: digests.chunks(pages.page_size).map(page => copy page) }
  }

  front = Front.read(source)
  Body { kept, digests, .. } =
    front.read_body(source, drives_down(front.outline.drives, []), keeps_pages: true)
  Page { chunks, spans, starts } = pages.join(kept)
  catalog = Catalog.restore(front.downloads, chunks, spans, starts) else fail Unreadable.damaged
  plan = Plan.restore(catalog, front.outline.drives, front.budget, front.outline.policy)
    else fail Unreadable.damaged
  Contents { plan, digests }
}

// A pipe can't be read in sections, so its bytes are kept.
pub type Source = file(io.File) | memory(List<u8>)

pub fn Source.open(path: Path) -> Source {
  if io.stat(path)?.kind == :file { :file(io.open(path)) } else { :memory(io.read(path)) }
}

fn Source.size(self) -> Size {
  match self {
    :file(file) => file.size()
    :memory(content) => content.size
  }
}

fn Source.read(self, offset: Size, size: Size) -> List<u8> {
  match self {
    :file(file) => file.read_exact(offset, size) else fail Unreadable.damaged
    :memory(content) => copy content[offset..offset + size]
  }
}

fn Source.is_in_first_format(self) -> Bool {
  @read(0, min(@size(), first_format.heading.size)) == first_format.heading.bytes
}

fn Source.read_first_format(self) -> (Plan, Roster, List<Digest>) {
  first_format.decode(@read(0, @size())) else fail Unreadable.damaged
}

data Front {
  outline: Outline,
  budget: Size,
  downloads: List<Downloads>,
  sections: List<Section>,  // They're the ones that follow, and take up the rest of the file.
  checksum: u64,
}

data Section { offset: Size, size: Size, holds: Holds }
type Holds = roster | page(number: Size, chunks: Size, lists: Size, spans: Size)

fn Front.read(source: Source) -> Front {
  file_size = source.size()
  header = source.read(0, min(file_size, header_size))
  if not header.starts_with(heading) { fail Unreadable.not_a_plan }
  if header.size < header_size { fail Unreadable.damaged }

  var numbers = Numbers { rest: header[heading.size..] }
  (releases, name_bytes, chunks) = (numbers.size(), numbers.size(), numbers.size())
  bar_count = numbers.size()
  drives = DriveCount.of(numbers.size()) else fail Unreadable.damaged
  (budget, floor) = (numbers.size(), numbers.size())
  if floor + bar_count >= drives { fail Unreadable.damaged }

  // No count is trusted with memory until the file is known to be long enough for it.
  (page_count, class_count) = (pages.page_count(chunks), floor + bar_count + 1)
  size = header_size + 8 * (2 * bar_count + releases + page_count * (2 + class_count))
  if size > file_size { fail Unreadable.damaged }
  content = source.read(header_size, size - header_size)
  numbers = Numbers { rest: content }

  bars = List.filled_by(bar_count, _ => Bar { weight: numbers.count(), position: numbers.size() })
  downloads = List.filled_by(releases, _ => numbers.count())

  var sections = List<Section>(), dealt: List<List<Size>> = [List.filled(class_count, 0)]
  var end = add_section(edit sections, size, 8 * releases + name_bytes, :roster, file_size)
  for number in 0..page_count {
    (lists, spans) = (numbers.size(), numbers.size())
    count = pages.bounds_of(number, chunks).1 - number * pages.page_size
    page_bytes = (4 + digest_size) * count + 4 * lists + 8 * spans
    end = add_section(edit sections, end, page_bytes, :page(number, count, lists, spans), file_size)
    dealt.push(dealt[number].map(before => {
      bytes = numbers.size()
      if bytes > count * chunker.max_size { fail Unreadable.damaged }
      Size(before + bytes)
    }))
  }

  if end + checksum_size != file_size { fail Unreadable.damaged }
  outline = Outline {
    drives,
    policy: Policy { floor: u8(floor), bars },
    downloads: RunningTotals.of(downloads) else fail Unreadable.damaged,
    dealt,
  }

  Front { outline, budget, downloads, sections, checksum: crc.crc64(crc.crc64(0, header), content) }
}

// Returns where the section ends.
fn add_section(
  edit sections: List<Section>,
  offset: Size,
  size: Int,
  holds: Holds,
  file_size: Size,
) -> Size {
  if size > file_size - offset { fail Unreadable.damaged }
  sections.push(Section { offset, size, holds })
  offset + size
}

// The front's numbers that haven't been read yet.
type Numbers { rest: [u8] }

inline fn Numbers.count(edit self) -> Downloads {
  number = @rest.load_le64(0)
  @rest = @rest[8..]
  Int.of(number) else fail Unreadable.damaged
}

fn Numbers.size(edit self) -> Size { Size.of(@count()) else fail Unreadable.damaged }

// The last two are empty unless the pages are kept.
data Body {
  roster: Roster,
  findings: List<Findings>,
  kept: List<Page>,
  digests: List<List<Digest>>,
}

type Decoded = roster(Roster) | page(Findings, kept: (Page, List<Digest>)?)

// Checks every section, the checksum and the budget.
fn Front.read_body(self, source: Source, is_down: [Bool], keeps_pages: Bool) -> Body {
  results = if @sections.size < pages_worth_sharing {
    @sections.map(section => @read_section(source, section, is_down, keeps_pages))
  } else {
    cores.map(@sections, section => @read_section(source, section, is_down, keeps_pages))
  }

  checksums = [@checksum] + results.map(result => result.1)
  if source.read(source.size() - checksum_size, checksum_size) != combine(checksums) {
    fail Unreadable.damaged
  }

  var body = Body { roster: Roster.new([], []), findings: [], kept: [], digests: [] }
  for (decoded, _) in take results {
    match take decoded {
      :roster(roster) => body.roster = roster
      :page(findings, kept) => {
        body.findings.push(findings)
        (page, digests) = take kept else continue
        body.kept.push(page)
        body.digests.push(digests)
      }
    }
  }

  if @outline.overhead(body.findings) > @budget { fail Unreadable.damaged }
  body
}

// Returns its checksum too.
fn Front.read_section(
  self,
  source: Source,
  section: Section,
  is_down: [Bool],
  keeps_pages: Bool,
) -> (Decoded, u64) {
  var content = source.read(section.offset, section.size)
  checksum = crc.crc64(0, content)
  :page(number, chunks, lists, spans) = section.holds
    else return (:roster(decode_roster(content, @downloads) else fail Unreadable.damaged), checksum)

  page = decode_page(content, chunks, lists, spans)
  kept = if keeps_pages { (copy page, decode_digests(content, chunks)) } else { none }

  findings = page.inspect(@outline, number, is_down) else fail Unreadable.damaged
  (:page(findings, kept), checksum)
}

fn decode_roster(take content: List<u8>, downloads: [Downloads]) -> Roster? {
  claim if result is some(roster) {
    roster.rows == file_format.decoded_rows(old content, downloads.size)
      and roster.names.bytes
        == file_format.between(old content, 8 * downloads.size, old content.size)
  }

  rows = List.filled_by(downloads.size, at => {
    Row { release: content.load_le32(8 * at), name_size: content.load_le32(8 * at + 4) }
  })

  content.remove_range(0, 8 * rows.size)
  Roster.restore(rows, try content.into_text(), downloads)
}

simd fn decode_page(content: [u8], chunk_count: Size, list_count: Size, span_count: Size) -> Page {
  claim if succeeds {
    result.listed() == file_format.decoded_page(content, chunk_count, list_count, span_count)
  }

  chunk_rows = content[..4 * chunk_count]
  list_rows = content[chunk_rows.size..][..4 * list_count]
  span_rows = content[chunk_rows.size + list_rows.size..][..8 * span_count]

  chunks = List.filled_by(chunk_count, at => {
    both = chunk_rows.load_le32(4 * at)
    Chunk { size: (both & 0xffff) + 1, dependents: both >> 16 }
  })

  var starts: List<Size> = List.filled(list_count + 1, 0), end = 0
  for list in 0..list_count {
    invariant end == starts[list] and every earlier in 0..list + 1 {
      starts[earlier] == file_format.spans_before(content, 4 * chunk_count, earlier)
    }

    end += list_rows.load_le32(4 * list)
    if end > span_count { fail Unreadable.damaged }
    starts[list + 1] = end
  }

  spans = List.filled_by(span_count, at => {
    Span { first: span_rows.load_le32(8 * at), last: span_rows.load_le32(8 * at + 4) }
  })

  prove chunks == file_format.decoded_chunks(content, chunk_count)
  prove spans == file_format.decoded_spans(content, 4 * chunk_count + 4 * list_count, span_count)
  proof unfold file_format.decoded_page(content, chunk_count, list_count, span_count)
  Page { chunks, spans, starts }
}

// They're at the end of a page's section.
fn decode_digests(section: [u8], count: Size) -> List<Digest> {
  claim result.size == count
  claim every at, digest in result { digest[..] == file_format.decoded_digest(section, count, at) }

  rows = section[section.size - digest_size * count..]
  List.filled_by(count, at => {
    var digest = [u8(0); digest_size]
    digest.copy_from(rows[digest_size * at..][..digest_size])
    digest
  })
}
