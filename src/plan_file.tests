import random
import system { FakeDisk }
import ./catalog { Builder, Piece }
import ./fixtures { second_format_plan }
import ./samples { Sample, catalog_of, placements_of }

with Fs, Disk, FileInfo, FileControl = FakeDisk.new()

// It has two releases, three lists of one span each, and seven chunks.
fn small_plan() -> Plan {
  catalog = catalog_of([
    Sample { downloads: 500, chunks: [0, 1, 2, 3] },
    Sample { downloads: 7, chunks: [4, 2, 5, 1, 6] },
  ])

  Plan.new(catalog, 3, 30)
}

fn made_up_digest(position: Size) -> Digest {
  var digest = [u8(0xab); 32]
  digest.store_le32(28, u32(position))
  digest
}

fn digests_of(plan: Plan) -> Digests { Digests.filled_by(plan.catalog.chunks.size, made_up_digest) }

// The releases are named r0, r1 and so on.
fn roster_of(plan: Plan) -> Roster {
  names = List.filled_by(plan.catalog.downloads.size, at => "r{at}")
  Roster.new(names.map(name => name[..]), plan.catalog.downloads)
}

fn content_of(plan: Plan) -> List<u8> { encoded(plan, roster_of(plan), digests_of(plan)) }

// Both commands have to refuse a plan for the same reason, or neither.
fn why_refused(content: [u8]) -> Unreadable? {
  var first: Unreadable? = none, second: Unreadable? = none
  _ = read_survival(:memory(content), [0]) catch Unreadable(reason) { first = reason }
  _ = read_contents(:memory(content)) catch Unreadable(reason) { second = reason }
  expect first == second
  first
}

// The roster's and then the page's.
fn small_sections() -> List<Section> { Front.read(:memory(content_of(small_plan()))).sections }

// Gives a forgery of the small plan the right checksum.
fn reseal(edit content: List<u8>) {
  sections = small_sections()
  checksums = [crc.crc64(0, content[..sections[0].offset])]
    + sections.map(section => crc.crc64(0, content[section.offset..][..section.size]))
  content[content.size - checksum_size..].copy_from(combine(checksums))
}

// Reading by pages has to give just what the whole plan does.
fn check_read_back(plan: Plan, source: Source, failures: [List<Int>]) {
  contents = read_contents(source)
  expect placements_of(contents.plan) == placements_of(plan)
  expect contents.plan.catalog.downloads == plan.catalog.downloads
  expect read_survival(source, []).roster.names == roster_of(plan).names
  expect contents.roster.names == roster_of(plan).names
  expect contents.digests.by_page.flatten()
    == List.filled_by(plan.catalog.chunks.size, made_up_digest)
  expect content_of(contents.plan) == content_of(plan)

  front = Front.read(source)
  findings = front.read_body(source, drives_down(plan.drives, []), keeps_pages: false).findings
  expect front.outline.classes(findings)
    == plan.layout.classes(plan.catalog, plan.drives)[..plan.policy.top() + 1]

  expect front.outline.overhead(findings) == plan.layout.overhead(plan.catalog, plan.drives)

  for failed in failures {
    expect read_survival(source, failed).survives
      == plan.survivors(drives_down(plan.drives, failed))
  }
}

test "a plan reads back the same" (samples: List<Sample>, drives: DriveCount, budget: u8) {
  plan = Plan.new(catalog_of(samples), drives, budget)
  check_read_back(plan, :memory(content_of(plan)), [[0]])
}

test "a plan that an earlier build saved is still written as the same bytes" {
  Contents { plan, digests, .. } = read_contents(:memory(second_format_plan))
  roster = read_survival(:memory(second_format_plan), []).roster
  expect encoded(plan, roster, digests) == second_format_plan
}

type FewDrives = Int where 1 <= it <= 5

test "its survivors are the same after any failure" (
  samples: List<Sample>,
  drives: FewDrives,
  budget: u8,
  failed: List<FewDrives>,
) {
  plan = Plan.new(catalog_of(samples), drives, budget)
  check_read_back(plan, :memory(content_of(plan)), [failed.map(drive => drive - 1)])
}

// Each release has new chunks and some from anywhere before, and many have the same downloads.
fn large_catalog(releases: Size) -> Catalog {
  var builder = Builder.new(), rng = random.new(1)
  for release in 0..releases {
    ids = List.filled_by(6, _ => rng.below(1 + 100 * release))
      + List.filled_by(100, at => 100 * release + at)
    builder.add_release(
      rng.below(4).pow(5),
      ids.map(id => Piece { id: u32(id), size: 1 + id * 7919 % 65_536 }),
    )
  }

  builder.finish().0
}

test "so does a file of many pages, with a tie that's split in the middle of one" {
  set_time_limit(120s)
  bars: List<Bar> = [Bar { weight: 1, position: 9000 }, Bar { weight: 243, position: 3000 }]
  plan =
    Plan.restore(large_catalog(145), 5, 1 << 40, Policy { floor: 0, bars }) else panic("it fits")
  save("plan", plan, roster_of(plan), digests_of(plan))
  expect Front.read(Source.open("plan")).sections.size >= pages_worth_sharing
  check_read_back(plan, Source.open("plan"), [[3], [0, 4], [0, 1, 2]])

  // Damage to a digest is noticed even by the command that doesn't use them.
  edit content = Fs.files.get("plan") else panic("it was saved")
  content[content.size - 100] ^= 1
  expect read_survival(Source.open("plan"), []) fails Unreadable.damaged
}

test "damage to any section of a file of many pages is refused, and so are pages that changed places" {
  set_time_limit(120s)
  plan = Plan.restore(large_catalog(145), 5, 1 << 40, Policy { floor: 1 }) else panic("it fits")
  content = content_of(plan)
  sections = Front.read(:memory(content)).sections
  expect sections.size >= pages_worth_sharing

  // The last byte of a name or a digest is one that only the checksum can vouch for.
  for section in sections {
    var flipped = copy content
    flipped[section.offset + section.size - 1] ^= 1
    expect read_survival(:memory(flipped), []) fails Unreadable.damaged
  }

  (first, second) = (sections[1], sections[2])
  swapped = concat([
    content[..first.offset],
    content[second.offset..][..second.size],
    content[first.offset..][..first.size],
    content[second.offset + second.size..],
  ])

  expect why_refused(swapped) == :damaged
}

// The proofs say nothing of a plan that's refused, and the last page is where that could go wrong.
test "a plan that ends at or beside the end of a page is accepted" {
  set_time_limit(120s)
  count = pages.page_size + each(-1, 0, 1)
  var builder = Builder.new()
  for release in 0..2 {
    pieces = List.filled_by(count - release, at => Piece { id: u32(at), size: chunker.max_size })
    builder.add_release(7, pieces)
  }

  bars: List<Bar> = [Bar { weight: 14, position: pages.page_size - 2 }]
  plan =
    Plan.restore(builder.finish().0, 3, 1 << 40, Policy { floor: 0, bars }) else panic("it fits")
  check_read_back(plan, :memory(content_of(plan)), [[1], [0, 2]])
}

test "a plan is accepted at its budget, and refused at one byte less" {
  plan = small_plan()
  spent = plan.layout.overhead(plan.catalog, plan.drives)
  shortfall = each(0, 1)
  var content = content_of(plan)
  content.store_le64(header_size - 16, u64(spent - shortfall))
  reseal(edit content)
  expect (why_refused(content) is none) == (shortfall == 0)
}

test "a plan that's cut short, runs on or has a flipped bit is refused" {
  set_time_limit(120s)
  content = content_of(small_plan())
  for at in 0..content.size {
    expected: Unreadable = if at < heading.size { :not_a_plan } else { :damaged }
    var flipped = copy content
    flipped[at] ^= u8(1) << (at % 8)
    expect why_refused(flipped) == expected and why_refused(content[..at]) == expected
  }

  expect why_refused(content + [0]) == :damaged
}

test "parts that don't fit together are refused, even with the right checksum" {
  var content = content_of(small_plan())
  reseal(edit content)
  expect why_refused(content) is none

  downloads = header_size + 16 * small_plan().policy.bars.size
  (rows, chunks) = (small_sections()[0].offset, small_sections()[1].offset)
  (names, lists, spans) = (rows + 2 * 8, chunks + 7 * 4, chunks + 7 * 4 + 3 * 4)
  match each(0..19) {
    0 => content.store_le64(header_size - 24, 0)              // no drives
    1 => content.store_le64(header_size - 16, 0)              // no budget
    2 => content.store_le64(header_size - 8, 3)               // a floor with no drive for data
    3 => content.store_le64(heading.size + 16, 1 << 56)       // more chunks than there's room for
    4 => content.store_le64(downloads, u64(Int.max_value()))  // too many downloads
    5 => content.store_le64(downloads, 1 << 63)
    6 => content[rows - 8] ^= 1            // a class with other bytes than the page has
    7 => content.store_le32(rows + 8, 0)   // a release that's named twice
    8 => content.store_le32(rows + 8, 2)   // a name for a release that doesn't exist
    9 => content.swap(rows, rows + 8)      // releases out of order
    10 => content.store_le32(rows + 4, 5)  // a name that isn't there
    11 => content[names] = 0xff
    12 => content.store_le16(names + 1, 0xa9c3)   // a character in two names
    13 => content.store_le16(chunks + 2, 3)       // a list that doesn't exist
    14 => content.store_le16(chunks, 999)         // a chunk that's larger than its class
    15 => content.store_le32(lists, 2)            // more spans than there are
    16 => content.store_le64(lists + 4, 2 << 32)  // an empty list
    17 => content.store_le32(spans, 1)            // a span that runs backward
    else => content.store_le32(spans + 4, 2)      // a release that doesn't exist
  }

  reseal(edit content)
  expect why_refused(content) == :damaged
}

test "a forged plan is refused, or gives both commands the same story" (
  position: u8,
  byte: u8,
  failed: List<FewDrives>,
) {
  var content = content_of(small_plan())
  content[Int(position) * (content.size - 7 * digest_size) / 256] = byte
  reseal(edit content)
  if why_refused(content) is not none { return }

  plan = read_contents(:memory(content)).plan
  drives = failed.map(drive => drive - 1)
  expect read_survival(:memory(content), drives).survives
    == plan.survivors(drives_down(plan.drives, drives))
}
