// Saves a plan and reads it back, in the format that file_format.stet describes.
part plan_saving, proofs/plan_reading, proofs/plan_saving

import cores
import crc
import io
import ./blueprint { Blueprint }
import ./catalog { Catalog, Chunk, Downloads }
import ./chunker
import ./digests { Digests }
import ./file_format as format {
  blueprint_in, budget_in, checksum_size, digest_size, header_numbers, header_size, heading,
  number_at,
}
import ./first_format
import ./hasher { Digest }
import ./layout { Bar, DriveCount, Policy }
import ./pages { Findings, Outline, Page }
import ./plan { Plan }
import ./references { RunningTotals, Span }
import ./roster { Roster, Row }

// With fewer pages, starting other cores takes longer than reading the plan.
const pages_worth_sharing = 8

pub table Unreadable | message: Str {
  not_a_plan         | "it isn't a plan that this version can read"
  damaged            | "the plan is damaged"
}

fn combine(checksums: [u64]) -> [u8; checksum_size] {
  var combined = u64(0)
  for checksum in checksums { combined = crc.crc64(combined, checksum.le_bytes()) }
  combined.le_bytes()
}

// What `survivors` reports.
pub data Survival {
  drives: DriveCount,
  downloads: List<Downloads>,
  roster: Roster,
  survives: List<Bool>,
}

// Whether this is what the blueprint says survives the failure of these drives.
pub spec fn Survival.is_of(self, whole: Blueprint, failed_drives: [Int]) -> Bool {
  is_down = range_list(0, whole.drives).map(drive => failed_drives.has(drive))
  @drives == whole.drives
    and @downloads == whole.downloads
    and @survives.size == @downloads.size
    and every release, survives in @survives { survives == whole.survives(release, is_down) }
}

// Numbers that aren't those of drives are ignored.
pub fn read_survival(source: Source, failed_drives: [Int]) -> Survival {
  claim never uses files except [files.read]

  // Whatever the file has in it, even if it's forged, the answer is right for the plan that it
  // holds, and that plan is within its budget.
  claim every file: List<u8> {
    if succeeds and source.holds(file) and not file.starts_with(first_format.heading) {
      result.is_of(blueprint_in(file), failed_drives)
        and format.has_roster(file, result.roster)
        and blueprint_in(file).extra_space() <= budget_in(file)
    }
  }

  claim if succeeds {
    every Source.read_first_format(_) returned decoded {
      result.is_of(decoded.0.blueprint(), failed_drives) and result.roster == decoded.1
    }
  }

  if source.is_in_first_format() {
    (plan, roster, _) = source.read_first_format()
    return Survival.of(plan, roster, failed_drives)
  }

  front = Front.read(source)
  body =
    front.read_body(source, drives_down(front.outline.drives, failed_drives), keeps_pages: false)
  survives = front.outline.survivors(body.findings)
  Survival {
    drives: front.outline.drives,
    downloads: take front.downloads,
    roster: take body.roster,
    survives,
  }
}

fn Survival.of(plan: Plan, take roster: Roster, failed_drives: [Int]) -> Survival {
  claim result.is_of(plan.blueprint(), failed_drives) and result.roster == roster

  survives = plan.survivors(drives_down(plan.drives, failed_drives))
  Survival { drives: plan.drives, downloads: plan.catalog.downloads, roster, survives }
}

fn drives_down(drives: DriveCount, failed_drives: [Int]) -> List<Bool> {
  claim result == range_list(0, drives).map(drive => failed_drives.has(drive))

  List.filled_by(drives, drive => failed_drives.has(drive))
}

pub data Contents { plan: Plan, roster: Roster, digests: Digests }

pub fn read_contents(source: Source) -> Contents {
  claim never uses files except [files.read]
  claim every file: List<u8> {
    if succeeds and source.holds(file) and not file.starts_with(first_format.heading) {
      result.plan.blueprint() == blueprint_in(file)
        and result.plan.budget == budget_in(file)
        and format.has_roster(file, result.roster)
        and format.has_digests(file, result.digests)
    }
  }

  if source.is_in_first_format() {
    (plan, roster, digests) = source.read_first_format()
    return Contents { plan, roster, digests }
  }

  front = Front.read(source)
  Body { roster, kept, digests, .. } =
    front.read_body(source, drives_down(front.outline.drives, []), keeps_pages: true)
  Page { chunks, spans, starts } = pages.join(kept)
  catalog = Catalog.restore(front.downloads, chunks, spans, starts) else fail Unreadable.damaged
  plan = Plan.restore(catalog, front.outline.drives, front.budget, front.outline.policy)
    else fail Unreadable.damaged
  Contents { plan, roster, digests }
}

// A pipe can't be read in sections, so its bytes are kept.
pub type Source = file(io.File) | memory(List<u8>)

pub fn Source.open(path: Path) -> Source {
  if io.stat(path)?.kind == :file { :file(io.open(path)) } else { :memory(io.read(path)) }
}

fn Source.size(self) -> Size {
  match self {
    :file(file) => file.size()
    :memory(content) => content.size
  }
}

// Whether all that has been read from it so far agrees with these bytes.
pub spec fn Source.holds(self, bytes: [u8]) -> Bool {
  match self {
    :file(file) => io.holds(file.name, bytes)
    :memory(content) => content == bytes
  }
}

fn Source.read(self, offset: Size, size: Size) -> List<u8> {
  claim every file: List<u8> {
    if succeeds and @holds(file) {
      result == format.between(file, offset, offset + size) and result.size == size
    }
  }

  match self {
    :file(file) => file.read_exact(offset, size) else fail Unreadable.damaged
    :memory(content) => copy content[offset..offset + size]
  }
}

fn Source.is_in_first_format(self) -> Bool {
  claim every file: List<u8> {
    if succeeds and @holds(file) { result == file.starts_with(first_format.heading) }
  }

  @read(0, min(@size(), first_format.heading.size)) == first_format.heading.bytes
}

fn Source.read_first_format(self) -> (Plan, Roster, Digests) {
  first_format.decode(@read(0, @size())) else fail Unreadable.damaged
}

data Front {
  outline: Outline,
  budget: Size,
  downloads: List<Downloads>,
  sections: List<Section>,  // They're the ones that follow, and take up the rest of the file.
  checksum: u64,
  checksum_offset: Size,  // Where the whole file's checksum is.
}

data Section { offset: Size, size: Size, holds: Holds }
type Holds = roster | page(number: Size, chunks: Size, lists: Size, spans: Size)

// The numbers at the start of the front, which say how long it is.
data Header {
  releases: Size,
  name_bytes: Size,
  chunks: Size,
  bar_count: Size,
  drives: DriveCount,
  budget: Size,
  floor: Size,
}

fn Header.decode(bytes: [u8]) -> Header {
  claim if succeeds { result.is_in(bytes) and bytes.size >= header_size }

  if not bytes.starts_with(heading) { fail Unreadable.not_a_plan }
  if bytes.size < header_size { fail Unreadable.damaged }

  header = Header {
    releases: size_at(bytes, 0),
    name_bytes: size_at(bytes, 1),
    chunks: size_at(bytes, 2),
    bar_count: size_at(bytes, 3),
    drives: DriveCount.of(size_at(bytes, 4)) else fail Unreadable.damaged,
    budget: size_at(bytes, 5),
    floor: size_at(bytes, 6),
  }

  if header.floor + header.bar_count >= header.drives { fail Unreadable.damaged }
  header
}

fn Header.class_count(self) -> Size { @floor + @bar_count + 1 }

// The index of the first of a page's numbers.
fn Header.page_index(self, number: Size) -> Int {
  header_numbers + 2 * @bar_count + @releases + number * (2 + @class_count())
}

fn Header.front_size(self) -> Int { heading.size + 8 * @page_index(pages.page_count(@chunks)) }

fn Front.read(source: Source) -> Front {
  claim every file: List<u8> {
    if succeeds and source.holds(file) { result.is_of(file) }
  }

  // No count is trusted with memory until the file is known to be long enough for it.
  file_size = source.size()
  size = Header.decode(source.read(0, min(file_size, header_size))).front_size()
  if size > file_size { fail Unreadable.damaged }
  Front.decode(source.read(0, size), file_size)
}

fn Front.decode(bytes: [u8], file_size: Size) -> Front {
  claim every file: List<u8> {
    if succeeds and file.starts_with(bytes) { result.is_of(file) }
  }

  // The file may have changed since its header was first read.
  header = Header.decode(bytes)
  if header.front_size() != bytes.size { fail Unreadable.damaged }

  prove every file: List<u8> {
    if file.starts_with(bytes) { header.is_in(file) and has_same_numbers(file, bytes) }
  }

  bars = List.filled_by(header.bar_count, at => {
    index = header_numbers + 2 * at
    Bar { weight: count_at(bytes, index), position: size_at(bytes, index + 1) }
  })

  first = header_numbers + 2 * header.bar_count
  downloads = List.filled_by(header.releases, release => count_at(bytes, first + release))
  outline = Outline {
    drives: header.drives,
    policy: Policy { floor: u8(header.floor), bars },
    downloads: RunningTotals.of(downloads) else fail Unreadable.damaged,
    dealt: header.decode_dealt(bytes),
  }

  sections = header.decode_sections(bytes, file_size)
  prove every file: List<u8> {
    if file.starts_with(bytes) {
      outline.is_of(blueprint_in(file)) and downloads == format.downloads_in(file)
    }
  } by {
    outline_is_in(file, bytes, header, outline)
  }

  Front {
    outline,
    budget: header.budget,
    downloads,
    sections,
    checksum: crc.crc64(0, bytes),
    checksum_offset: file_size - checksum_size,
  }
}

// Returns each class's bytes before each page, and in all.
fn Header.decode_dealt(self, bytes: [u8]) -> List<List<Size>> {
  claim if succeeds {
    result.size == pages.page_count(@chunks) + 1
      and (every row in result { row.size == @class_count() })
      and every before in result[0] { before == 0 }
  }

  var dealt: List<List<Size>> = [List.filled(@class_count(), 0)]
  for number in 0..pages.page_count(@chunks) {
    dealt.push(List.filled_by(@class_count(), strength => {
      added = size_at(bytes, @page_index(number) + 2 + strength)
      if added > @chunks_on(number) * chunker.max_size { fail Unreadable.damaged }
      Size(dealt[number][strength] + added)
    }))
  }

  dealt
}

fn Header.chunks_on(self, number: Size) -> Size {
  (first, end) = pages.bounds_of(number, @chunks)
  end - first
}

fn Header.decode_sections(self, bytes: [u8], file_size: Size) -> List<Section> {
  require bytes.size == @front_size()
  claim if succeeds { result.size == 1 + pages.page_count(@chunks) }
  claim every file: List<u8> {
    if succeeds and @is_in(file) and has_same_numbers(file, bytes) { are_sections_of(result, file) }
  }

  var sections = List<Section>()
  var end = add_section(edit sections, bytes.size, 8 * @releases + @name_bytes, :roster, file_size)
  for number in 0..pages.page_count(@chunks) {
    invariant sections.size == 1 + number
    invariant every file: List<u8> {
      if @is_in(file) and has_same_numbers(file, bytes) {
        are_sections_of(sections, file) and end == format.page_offset(file, number)
      }
    }

    index = @page_index(number)
    (count, lists, spans) = (@chunks_on(number), size_at(bytes, index), size_at(bytes, index + 1))
    prove every file: List<u8> {
      if @is_in(file) and has_same_numbers(file, bytes) {
        index == format.page_index(file, number)
          and count == format.chunks_on(file, number)
          and lists == format.lists_on(file, number)
          and spans == format.spans_on(file, number)
      }
    }

    page_bytes = (4 + digest_size) * count + 4 * lists + 8 * spans
    end = add_section(edit sections, end, page_bytes, :page(number, count, lists, spans), file_size)
  }

  if end + checksum_size != file_size { fail Unreadable.damaged }
  sections
}

// Returns where the section ends.
fn add_section(
  edit sections: List<Section>,
  offset: Size,
  size: Int,
  holds: Holds,
  file_size: Size,
) -> Size {
  if size > file_size - offset { fail Unreadable.damaged }
  sections.push(Section { offset, size, holds })
  offset + size
}

// Returns one of the front's numbers.
inline fn count_at(bytes: [u8], index: Size) -> Downloads {
  claim if succeeds {
    result == number_at(bytes, index) and heading.size + 8 * index + 8 <= bytes.size
  }

  Int.of(bytes.load_le64(heading.size + 8 * index)) else fail Unreadable.damaged
}

fn size_at(bytes: [u8], index: Size) -> Size {
  Size.of(count_at(bytes, index)) else fail Unreadable.damaged
}

// The last two are empty unless the pages are kept.
data Body { roster: Roster, findings: List<Findings>, kept: List<Page>, digests: Digests }

type Decoded = roster(Roster) | page(Findings, kept: (Page, List<Digest>)?)

// Checks every section, the checksum and the budget.
fn Front.read_body(self, source: Source, is_down: [Bool], keeps_pages: Bool) -> Body {
  claim every file: List<u8> {
    if succeeds and source.holds(file) and @is_of(file) {
      @outline.has_found_all(result.findings, blueprint_in(file), is_down)
        and blueprint_in(file).extra_space() <= @budget
        and format.has_roster(file, result.roster)
        and if keeps_pages {
          pages.are_pages_of(result.kept, blueprint_in(file))
            and format.has_digests(file, result.digests)
        }
    }
  }

  results = @read_sections(source, is_down, keeps_pages)
  checksums = [@checksum] + results.map(result => result.1)
  if source.read(@checksum_offset, checksum_size) != combine(checksums) { fail Unreadable.damaged }

  body = Body.of(results, proof_only(keeps_pages))

  if @outline.overhead(body.findings) > @budget { fail Unreadable.damaged }
  body
}

fn Front.read_sections(
  self,
  source: Source,
  is_down: [Bool],
  keeps_pages: Bool,
) -> List<(Decoded, u64)> {
  claim if succeeds { result.size == @sections.size }
  claim every file: List<u8> {
    if succeeds and source.holds(file) and @is_of(file) {
      every at, done in result { done.0.is_of(@outline, file, at, is_down, keeps_pages) }
    }
  }

  if @sections.size < pages_worth_sharing {
    @sections.map(section => @read_section(source, section, is_down, keeps_pages))
  } else {
    cores.map(@sections, section => @read_section(source, section, is_down, keeps_pages))
  }
}

// Returns its checksum too.
fn Front.read_section(
  self,
  source: Source,
  section: Section,
  is_down: [Bool],
  keeps_pages: Bool,
) -> (Decoded, u64) {
  claim every file: List<u8> {
    if succeeds and source.holds(file) and @is_of(file) {
      every at, each in @sections {
        if each == section { result.0.is_of(@outline, file, at, is_down, keeps_pages) }
      }
    }
  }

  content = source.read(section.offset, section.size)
  checksum = crc.crc64(0, content)
  (@decode_section(content, section, is_down, keeps_pages), checksum)
}

fn Front.decode_section(
  self,
  take content: List<u8>,
  section: Section,
  is_down: [Bool],
  keeps_pages: Bool,
) -> Decoded {
  claim every file: List<u8> {
    if succeeds
        and @is_of(file)
        and old content == format.between(file, section.offset, section.offset + section.size) {
      every at, each in @sections {
        if each == section { result.is_of(@outline, file, at, is_down, keeps_pages) }
      }
    }
  }

  :page(number, chunks, lists, spans) = section.holds
    else return :roster(decode_roster(content, @downloads) else fail Unreadable.damaged)

  page = decode_page(content, chunks, lists, spans)
  prove every file: List<u8> {
    if 0 <= number < format.page_count(file) {
      format.listed_on_page(file, number) == pages.page_of(blueprint_in(file), number)
    }
  }

  kept = if keeps_pages { (copy page, decode_digests(content, chunks)) } else { none }
  :page(page.inspect(@outline, number, is_down) else fail Unreadable.damaged, kept)
}

fn Body.of(take results: List<(Decoded, u64)>, keeps_pages: ProofOnly<Bool>) -> Body {
  claim if are_in_order(old results, keeps_pages) {
    result.is_made_of(old results, (old results).size, keeps_pages)
  }

  var body = Body {
    roster: Roster.new([], []),
    findings: [],
    kept: [],
    digests: Digests { by_page: [] },
  }

  for done in take results {
    match take done.0 {
      :roster(roster) => body.roster = roster
      :page(findings, kept) => {
        body.findings.push(findings)
        (page, digests) = take kept else continue
        body.kept.push(page)
        body.digests.by_page.push(digests)
      }
    }
  }

  body
}

fn decode_roster(take content: List<u8>, downloads: [Downloads]) -> Roster? {
  claim if result is some(roster) {
    roster.rows == format.decoded_rows(old content, downloads.size)
      and roster.names.bytes == format.between(old content, 8 * downloads.size, old content.size)
  }

  rows = List.filled_by(downloads.size, at => {
    Row { release: content.load_le32(8 * at), name_size: content.load_le32(8 * at + 4) }
  })

  content.remove_range(0, 8 * rows.size)
  Roster.restore(rows, try content.into_text(), downloads)
}

simd fn decode_page(content: [u8], chunk_count: Size, list_count: Size, span_count: Size) -> Page {
  claim if succeeds {
    result.listed() == format.decoded_page(content, chunk_count, list_count, span_count)
  }

  chunk_rows = content[..4 * chunk_count]
  list_rows = content[chunk_rows.size..][..4 * list_count]
  span_rows = content[chunk_rows.size + list_rows.size..][..8 * span_count]

  chunks = List.filled_by(chunk_count, at => {
    both = chunk_rows.load_le32(4 * at)
    Chunk { size: (both & 0xffff) + 1, dependents: both >> 16 }
  })

  var starts: List<Size> = List.filled(list_count + 1, 0), end = 0
  for list in 0..list_count {
    invariant end == starts[list] and every earlier in 0..list + 1 {
      starts[earlier] == format.spans_before(content, 4 * chunk_count, earlier)
    }

    end += list_rows.load_le32(4 * list)
    if end > span_count { fail Unreadable.damaged }
    starts[list + 1] = end
  }

  spans = List.filled_by(span_count, at => {
    Span { first: span_rows.load_le32(8 * at), last: span_rows.load_le32(8 * at + 4) }
  })

  prove chunks == format.decoded_chunks(content, chunk_count)
  prove spans == format.decoded_spans(content, 4 * chunk_count + 4 * list_count, span_count)
  Page { chunks, spans, starts }
}

// They're at the end of a page's section.
fn decode_digests(section: [u8], count: Size) -> List<Digest> {
  claim result.size == count
  claim every at, digest in result { digest[..] == format.decoded_digest(section, count, at) }

  rows = section[section.size - digest_size * count..]
  List.filled_by(count, at => {
    var digest = [u8(0); digest_size]
    digest.copy_from(rows[digest_size * at..][..digest_size])
    digest
  })
}
