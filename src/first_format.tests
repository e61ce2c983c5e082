import ./fixtures { first_format_plan }
import ./samples { weights_of }

fn old_parts() -> SavedPlan {
  bytes.try_decode<SavedPlan>(
    first_format_plan[heading.size..first_format_plan.size - checksum_size]
  ) else panic("it's intact")
}

fn seal(saved: SavedPlan) -> List<u8> {
  var content = copy heading.bytes
  bytes.encode_to(saved, edit content)
  content.put_le64(crc.crc64(0, content))
  content
}

test "a plan that's cut short or has a flipped bit is refused" {
  for at in 0..first_format_plan.size {
    var flipped = copy first_format_plan
    flipped[at] ^= u8(1) << (at % 8)
    expect decode(flipped) is none and decode(first_format_plan[..at]) is none
  }
}

test "parts that don't fit together are refused, even with the right checksum" {
  var saved = old_parts()
  expect decode(seal(saved)) is not none
  match each(0..8) {
    0 => saved.budget = 0
    1 => saved.policy.floor = 3
    2 => saved.chunks[0].dependents = saved.links.size + 1
    3 => saved.chunks[0].dependents = 0
    4 => saved.links[0].rest = 1
    5 => saved.links[0].last = 5
    6 => saved.links.push(Link { rest: 1, last: 0 })
    else => saved.releases[0].downloads = Int.max_value()
  }

  expect decode(seal(saved)) is none
}

test "any list of links keeps its releases" (memberships: List<[Bool; 6]>) {
  releases = List.filled_by(6, at => Release { name: "r", downloads: 1 << at, size: 0 })
  var saved = SavedPlan { ..old_parts(), releases, chunks: [], links: [] }, weights = List<Int>()
  for membership in memberships {
    var list = 0, weight = 0
    for release, is_member in membership {
      if not is_member { continue }
      saved.links.push(Link { rest: list, last: release })
      (list, weight) = (saved.links.size, weight + (1 << release))
    }

    if list == 0 { continue }
    saved.chunks.grow_by(2, Chunk { digest: [0; 32], size: 1, dependents: list })
    weights.grow_by(2, weight)
  }

  expect saved.catalog().map(catalog => weights_of(catalog)) == weights
}

test "a forged plan is refused or can be used" (position: u8, byte: u8, is_down: [Bool; 256]) {
  var content = copy first_format_plan[..first_format_plan.size - checksum_size]
  at = Int(position) * content.size / 256
  content[at] = byte
  content.put_le64(crc.crc64(0, content))

  (plan, _, _) = decode(content) else return
  expect plan.survivors(is_down[..plan.drives]).size == plan.catalog.downloads.size
}
