import random

fn check_digests(sizes: [Size], uses_lanes: Bool) {
  var rng = random.new(sizes.size), hasher = Hasher.new(uses_lanes)
  var expected = List<Hashed>(), found = List<Hashed>()
  for at, size in sizes {
    chunk = rng.bytes(size)
    expected.push(Hashed { tag: u32(at), digest: sha256.sha256(chunk) })
    hasher.add(u32(at), chunk)
    if at % 7 == 0 { found.append(hasher.take_finished()) }
  }

  hasher.finish()
  found.append(hasher.take_finished())
  expect found.sorted_by(hashed => hashed.tag) == expected
}

test "each way of padding a chunk gives std's digest" {
  check_digests(List.filled_by(200, size => size * 37 % 200), each(true, false))
}

test "the largest chunks fit in their lanes, while the others come and go" {
  small: List<Size> = List.filled_by(20, at => 500 * at)
  largest: List<Size> = [chunker.max_size, chunker.max_size - 8]
  check_digests(largest + small + largest, true)
}

test "generated chunks have std's digests" (sizes: List<u8>, uses_lanes: Bool) {
  check_digests(sizes.map(size => 3 * Int(size)), uses_lanes)
}
