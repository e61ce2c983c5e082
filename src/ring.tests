test "earlier blocks are returned as they were, or not at all" (steps: List<(u8, u8)>) {
  var ring = Ring.new(600), blocks = List<(Size, List<u8>)>(), next = 0
  for (kept, added) in steps {
    held = copy ring.block().last_items(kept % 100)
    ring.advance(held.size, held.size + added, (edit rest) => {
      for edit byte in rest { (byte, next) = (u8(next % 251), next + 1) }
    })

    expect ring.block() == held + List.filled_by(added, at => u8((next - added + at) % 251))
    blocks.push((ring.position(), copy ring.block()))
    for (position, block) in blocks {
      for skipped in [0, block.size / 2] {
        if ring.get(position + skipped, block.size - skipped) is some(found) {
          expect found == block[skipped..]
        }
      }
    }
  }
}

test "a block lasts until the ring comes round to it" {
  var ring = Ring.new(4 * 64)
  for block in 1..=6 {
    ring.advance(0, 64, (edit rest) => rest.fill(u8(block)))
    expect ring.get(0, 1)?.first() == if block <= 4 { 1 } else { none }
  }
}
