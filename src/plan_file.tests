import system { FakeDisk }
import ./catalog { Builder, Piece }
import ./samples { Sample, catalog_of, placements_of }

with Fs, Disk, FileInfo, FileControl = FakeDisk.new()

// It has two releases, three lists of one span each, and seven chunks.
fn small_plan() -> Plan {
  catalog = catalog_of([
    Sample { downloads: 500, chunks: [0, 1, 2, 3] },
    Sample { downloads: 7, chunks: [4, 2, 5, 1, 6] },
  ])

  Plan.new(catalog, 3, 30)
}

fn made_up_digest(position: Size) -> Digest {
  var digest = [u8(0xab); 32]
  digest.store_le32(28, u32(position))
  digest
}

fn content_of(plan: Plan) -> List<u8> { encoded(plan, made_up_digest) }

fn refusal(content: [u8]) -> Unreadable? {
  var reasons = List<Unreadable?>()
  for wants_digests in [false, true] {
    reasons.push(none)
    _ = decode(:memory(content), wants_digests) catch Unreadable(reason) {
      reasons[reasons.size - 1] = reason
      continue
    }
  }

  expect reasons[0] == reasons[1]
  reasons[0]
}

// Gives a forged plan the right checksum, supposing that its sections are where `plan`'s are.
fn reseal(edit content: List<u8>, plan: Plan) {
  var checksums = List<u8>()
  checksums.put_le64(crc.crc64(0, content[..header_size]))
  for section in sections_of(plan) {
    checksums.put_le64(
      crc.crc64(0, content[section.offset..][..section.rows * section.holds.row_size])
    )
  }

  content.store_le64(content.size - checksum_size, crc.crc64(0, checksums))
}

fn sections_of(plan: Plan) -> List<Section> {
  sections_for(Table.all.map(holds => row_count(plan, holds)))
}

fn offset_of(holds: Table) -> Size {
  sections_of(small_plan()).first_where(section => section.holds == holds)?.offset
    else panic("it has some")
}

test "a plan reads back the same" (samples: List<Sample>, drives: DriveCount, budget: u8) {
  plan = Plan.new(catalog_of(samples), drives, budget)
  (restored, digests) = decode(:memory(content_of(plan)), wants_digests: true)
  expect placements_of(restored) == placements_of(plan)
  expect restored.catalog.releases == plan.catalog.releases
  expect encoded(restored, at => digests[at]) == content_of(plan)
}

test "so does one of many sections, from a file, and damage to a digest is noticed" {
  set_time_limit(120s)
  count = digests_in_section + 5
  var builder = Builder.new()
  builder.add_release("all", 9, List.filled_by(count, id => Piece { id: u32(id), size: 1 + id }))
  plan = Plan.restore(builder.finish().0, 2, 0, Policy { floor: 0 }) else panic("it fits")
  save("plan", plan, made_up_digest)

  (restored, digests) = decode(Source.open("plan"), wants_digests: true)
  expect restored.catalog.chunks == plan.catalog.chunks
  expect digests == List.filled_by(count, made_up_digest)

  edit content = Fs.files.get("plan") else panic("it was saved")
  content[content.size - 100] ^= 1
  expect decode(Source.open("plan"), wants_digests: false) fails Unreadable.damaged
}

test "a plan that's cut short, runs on or has a flipped bit is refused" {
  content = content_of(small_plan())
  for at in 0..content.size {
    expected: Unreadable = if at < heading.size { :not_a_plan } else { :damaged }
    var flipped = copy content
    flipped[at] ^= u8(1) << (at % 8)
    expect refusal(flipped) == expected and refusal(content[..at]) == expected
  }

  expect refusal(content + [0]) == :damaged
}

test "parts that don't fit together are refused, even with the right checksum" {
  var content = content_of(small_plan())
  reseal(edit content, small_plan())
  expect refusal(content) is none

  match each(0..13) {
    0 => content.store_le64(header_size - 24, 0)  // no drives
    1 => content.store_le64(header_size - 16, 0)  // no budget
    2 => content.store_le64(header_size - 8, 3)  // a floor with no drive for data
    3 => content.store_le32(offset_of(:chunks) + 2, 3)  // a list that doesn't exist
    4 => content.store_le32(offset_of(:spans) + 4, 2)  // a release that doesn't exist
    5 => content.store_le32(offset_of(:spans), 1)  // a span that runs backward
    6 => content.store_le32(offset_of(:lists), 2)  // more spans than there are
    7 => content.store_le64(offset_of(:lists) + 4, 2 << 32)  // an empty list
    8 => content.store_le64(offset_of(:releases) + 8, u64(Int.max_value()))  // too many downloads
    9 => content.store_le64(offset_of(:releases) + 8, 1 << 63)
    10 => content.store_le64(offset_of(:releases), 5)  // a name that isn't there
    11 => content[offset_of(:names)] = 0xff
    else => content.store_le16(offset_of(:names) + 1, 0xa9c3)  // a character in two names
  }

  reseal(edit content, small_plan())
  expect refusal(content) == :damaged
}

test "a forged plan is refused or can be used" (position: u8, byte: u8, is_down: [Bool; 256]) {
  var content = content_of(small_plan())
  content[Int(position) * offset_of(:digests) / 256] = byte
  reseal(edit content, small_plan())

  (plan, _) = decode(:memory(content), wants_digests: true) catch Unreadable(_) { return }
  expect plan.survivors(is_down[..plan.drives]).size == plan.catalog.releases.size
}
