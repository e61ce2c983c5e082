import ./samples { Sample, catalog_of }

fn small_plan() -> Plan {
  catalog = catalog_of([
    Sample { downloads: 500, chunks: [0, 1, 2, 3] },
    Sample { downloads: 7, chunks: [4, 2, 5, 1, 6] },
  ])

  Plan.new(catalog, 3, 30)
}

fn parts_of(plan: Plan) -> SavedPlan {
  content = encode(plan)
  bytes.try_decode<SavedPlan>(content[heading.size..content.size - checksum_size])
    else panic("it was just encoded")
}

test "a plan reads back the same" (samples: List<Sample>, drives: DriveCount, budget: u8) {
  plan = Plan.new(catalog_of(samples), drives, budget)
  restored = decode(encode(plan))
  expect restored.placements == plan.placements
  expect restored.catalog.releases == plan.catalog.releases
  expect encode(restored) == encode(plan)
}

test "a plan that's cut short or has a flipped bit is refused" {
  content = encode(small_plan())
  for at in 0..content.size {
    expected: Unreadable = if at < heading.size { :not_a_plan } else { :damaged }
    var flipped = copy content
    flipped[at] ^= u8(1) << (at % 8)
    expect refusal(flipped) == expected and refusal(content[..at]) == expected
  }
}

fn refusal(content: [u8]) -> Unreadable? {
  _ = decode(content) catch reason { return reason }
  none
}

test "parts that don't fit together are refused, even with the right checksum" {
  var saved = parts_of(small_plan())
  expect refusal(seal(saved)) is none
  match each(0..8) {
    0 => saved.budget = 0
    1 => saved.policy.floor = 3
    2 => saved.chunks[0].dependents = saved.links.size + 1
    3 => saved.chunks[0].dependents = 0
    4 => saved.links[0].rest = 1
    5 => saved.links[0].last = 2
    6 => saved.links.push(Link { rest: 1, last: 0 })
    else => saved.releases[0].downloads = Int.max_value()
  }

  expect refusal(seal(saved)) == :damaged
}

test "a forged plan is refused or can be used" (position: u8, byte: u8, is_down: [Bool; 256]) {
  var content = encode(small_plan())
  content.truncate(content.size - checksum_size)
  at = Int(position) * content.size / 256
  content[at] = byte
  content.put_le64(crc.crc64(0, content))

  plan = decode(content) catch _ { return }
  expect plan.survivors(is_down[..plan.drives]).size == plan.catalog.releases.size
}
