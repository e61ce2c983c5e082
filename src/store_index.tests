import system { FakeDisk }
import ./fixtures { second_format_plan }

with Fs, Disk, FileInfo, FileControl = FakeDisk.new()

fn small_index() -> StoreIndex {
  contents = plan_file.read_contents(:memory(copy second_format_plan))
  map = DriveMap.of(contents.plan)
  parity = List.filled_by(map.parity_count, number => [u8(number); 32])
  StoreIndex { contents, map, recipes: [[0, 1], [0, 2], [0, 1], [3, 4, 3], []], parity }
}

test "an index reads back the same" {
  index = small_index()
  found = StoreIndex.decode(index.encode())
  expect found.recipes == index.recipes and found.parity == index.parity
  expect found.contents.digests == index.contents.digests and found.map.sizes == index.map.sizes
  expect found.contents.roster.names_by_release() == ["a", "b", "é", "c", "empty"]
}

test "any changed byte, and any other length, is refused" {
  content = small_index().encode()
  expect StoreIndex.decode(content + [0]) fails Damaged {}
  for at in 0..content.size {
    var changed = copy content
    changed[at] ^= 1 << (at % 8)
    expect StoreIndex.decode(changed) fails Damaged {}
    expect StoreIndex.decode(copy content[..at]) fails Damaged {}
  }
}

test "so is an index whose parts don't fit together, though its checksum is right" {
  var index = small_index()
  match each(0..4) {
    0 => index.recipes.push([])
    1 => index.recipes.truncate(4)
    2 => index.recipes[0].push(5)
    else => index.parity.truncate(1)
  }

  expect StoreIndex.decode(index.encode()) fails Damaged {}
}
