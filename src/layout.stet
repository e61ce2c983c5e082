// Puts each chunk in a parity class and on a drive, and works out the space that takes.
//
// The class of strength m is one erasure-coded stripe across all the drives. Its chunks lie whole
// on the first drives, each drive's share is padded to the height of the largest, and the last m
// drives hold parity of that height. So it can be rebuilt after any m drives fail. With five
// drives:
//
//   drive        0      1      2      3      4
//   strength 2   aabb   ccc.   ddde   PPPP   PPPP       P is parity, and . is padding
//   strength 1   fffgg  hhhh.  iijjj  kkk..  PPPPP
//   strength 0   llmmm  nnnn   ooopp  qqqqq  rrrs       no parity, and so no padding
part proofs/layout

import ./blueprint
import ./catalog { Catalog, Chunk }

// A Reed-Solomon code over bytes can't span more drives than this.
pub type DriveCount = Int where 1 <= it <= 256

// A chunk clears a bar if it's heavier, or is as heavy and comes no later in the catalog.
pub data Bar { weight: Int, position: Size }

// Every chunk gets the strength `floor`, and one more for each bar that it clears in turn.
pub data Policy { floor: u8, bars: List<Bar> = [] }

pub const no_parity = Policy { floor: 0 }

// All that the rules say about a chunk.
pub spec data Placement { size: Int, weight: Int, strength: Int, drive: Int }

// `loads` has the bytes of this class's chunks on each drive.
pub data Class { strength: u8, bytes: Size, loads: List<Size> }

// Some bytes of one class's chunks on one drive.
pub data Share { strength: u8, drive: u8, bytes: Size }

// Each of the catalog's chunks has a strength and a drive.
pub data Layout { strengths: List<u8>, drives: List<u8> }

pub spec fn Layout.placements(self, catalog: Catalog) -> [Placement] {
  claim result.size == catalog.chunks.size

  range_list(0, catalog.chunks.size).map(at => Placement {
    size: catalog.chunks[at].size,
    weight: catalog.list_weights.get(catalog.chunks[at].dependents) else 0,
    strength: @strengths.get(at) else 0,
    drive: @drives.get(at) else 0,
  })
}

pub spec fn heavier_is_never_weaker(placements: [Placement]) -> Bool {
  every a in placements {
    every b in placements {
      if a.weight > b.weight { a.strength >= b.strength }
    }
  }
}

pub spec fn class_bytes(placements: [Placement], strength: Int) -> Int {
  placements.sum(chunk => if chunk.strength == strength { chunk.size } else { 0 })
}

pub spec fn load(placements: [Placement], strength: Int, drive: Int) -> Int {
  placements.sum(chunk => {
    if chunk.strength == strength and chunk.drive == drive { chunk.size } else { 0 }
  })
}

// The largest load that a class puts on any drive.
pub spec fn tallest(placements: [Placement], strength: Int, drives: Int) -> Int {
  claim every drive in 0..drives { load(placements, strength, drive) <= result }
  claim result == 0 or any drive in 0..drives { load(placements, strength, drive) == result }
  claim result >= 0
  decreases max(drives, 0)

  if drives <= 0 { return 0 }
  max(tallest(placements, strength, drives - 1), load(placements, strength, drives - 1))
}

// The space in a class's stripe that isn't a chunk, and so is parity or padding.
pub spec fn extra_in_class(placements: [Placement], strength: Int, drives: Int) -> Int {
  drives * tallest(placements, strength, drives) - class_bytes(placements, strength)
}

pub spec fn extra_space(placements: [Placement], drives: Int) -> Int {
  range_list(1, drives).sum(strength => extra_in_class(placements, strength, drives))
}

// The strength of a chunk that clears every bar.
pub fn Policy.top(self) -> Int { Int(@floor) + @bars.size }

// Whether the strongest class would leave a drive for its chunks.
pub fn Policy.suits(self, drives: DriveCount) -> Bool { @top() < drives }

fn Bar.is_cleared(self, weight: Int, position: Int) -> Bool {
  weight > @weight or (weight == @weight and position <= @position)
}

pub spec fn strength_for(floor: Int, bars: [Bar], weight: Int, position: Int) -> Int {
  claim floor <= result <= floor + bars.size

  missed = bars.find_where(
    bar => weight < bar.weight or (weight == bar.weight and position > bar.position)
  )
  floor + (missed else bars.size)
}

fn Policy.strength(self, weight: Int, position: Int) -> Size {
  claim result == strength_for(@floor, @bars, weight, position)

  @floor + (@bars.find_where(bar => not bar.is_cleared(weight, position)) else @bars.size)
}

// A saved plan has only its policy, so a change to where this puts a chunk changes the file format.
pub fn place(catalog: Catalog, drives: DriveCount, policy: Policy) -> Layout {
  require policy.suits(drives)
  claim result.strengths.size == catalog.chunks.size and result.drives.size == catalog.chunks.size
  claim result.placements(catalog) == blueprint.of(catalog, drives, policy).placements()
  claim heavier_is_never_weaker(result.placements(catalog))
  claim every chunk in result.placements(catalog) { chunk.strength <= policy.top() }

  // No chunk is on a drive that holds its parity.
  claim every chunk in result.placements(catalog) { chunk.drive + chunk.strength < drives }

  (strengths, totals) = policy.classify(catalog.chunks, catalog.list_weights, 0)
  dealt: List<Size> = List.filled(totals.size, 0)
  (placed, _) = deal(catalog.chunks, strengths, dealt, totals, drives)

  spec whole = blueprint.of(catalog, drives, policy)
  proof {
    prove every at in 0..strengths.size { strengths[at] == whole.strength(at) } by {
      unfold whole.strength(at)
    }

    blueprint.run_has_drives(whole, 0, catalog.chunks, strengths, dealt, totals)
  }

  Layout { strengths, drives: placed }
}

// Returns the strength of each chunk, and their bytes in each class. `first` is the position of the
// first chunk in the catalog, and `weights` has each list's.
pub fn Policy.classify(
  self,
  chunks: [Chunk],
  weights: [Int],
  first: Size,
) -> (List<u8>, List<Size>) {
  require @top() < 256
  claim result.0.size == chunks.size and result.1.size == @top() + 1
  claim every at, chunk in chunks {
    chunk.dependents < weights.size
      and result.0[at] == strength_for(@floor, @bars, weights[chunk.dependents], first + at)
  }

  claim every strength, total in result.1 {
    total == bytes_in(chunks, result.0, chunks.size, strength)
  }

  by_list = @strengths_by_weight(weights)
  var strengths = List.filled(chunks.size, u8(0)), totals = [0; 256]
  for at, chunk in chunks {
    var strength = by_list[chunk.dependents]
    if strength == undecided {
      strength = u8(@strength(weights[chunk.dependents], first + at))
    }

    strengths[at] = strength
    totals[strength] += chunk.size
  }

  (strengths, totals[..@top() + 1].map(total => Size(total)))
}

// This says to work a chunk's strength out from the bars, so it's harmless that it's also a
// strength.
const undecided: u8 = 255

// Whether this many of the bars give a weight this strength, at any position.
spec fn Policy.is_settled(self, weight: Int, strength: Int, bar_count: Int) -> Bool {
  cleared = strength - @floor
  0 <= cleared <= bar_count <= @bars.size
    and (every at in 0..cleared { weight > @bars[at].weight })
    and (cleared == bar_count or weight < @bars[cleared].weight)
}

// Returns the strength for each weight, except where a tie with a bar leaves it to the position.
simd fn Policy.strengths_by_weight(self, weights: [Int]) -> List<u8> {
  require @top() < 256
  claim result.size == weights.size
  claim every at, strength in result {
    strength == undecided or @is_settled(weights[at], strength, @bars.size)
  }

  var strengths = List.filled(weights.size, @floor), highest = Int.min_value()
  for passed, bar in @bars {
    invariant every earlier in 0..passed { @bars[earlier].weight <= highest }
    invariant highest == Int.min_value()
      or any earlier in 0..passed { @bars[earlier].weight == highest }

    highest = max(highest, bar.weight)
    above = u8(@floor + passed + 1)
    for at, weight in weights {
      strengths[at] = if weight > highest {
        above
      } else if weight == highest {
        undecided
      } else {
        strengths[at]
      }
    }
  }

  strengths
}

// Each class is dealt out in equal runs, in the catalog's order. That keeps a release's chunks
// together, so a failed drive takes much of a few releases and not a little of all of them. A chunk
// goes to the drive whose share has its middle byte.
pub spec fn drive_for(offset: Int, size: Int, total: Int, shares: Int) -> Int {
  if total > 0 { (offset + size / 2) * shares / total } else { 0 }
}

// The bytes that a class has among the chunks before `end`.
pub spec fn bytes_in(chunks: [Chunk], strengths: [u8], end: Int, strength: Int) -> Int {
  claim result >= 0

  if not 0 < end <= chunks.size { return 0 }
  bytes_in(chunks, strengths, end - 1, strength)
    + if strengths.get(end - 1) == strength { chunks[end - 1].size } else { 0 }
}

// Those of them that are on one drive.
pub spec fn bytes_on(
  chunks: [Chunk],
  strengths: [u8],
  drives: [Int],
  end: Int,
  strength: Int,
  drive: Int,
) -> Int {
  if not 0 < end <= chunks.size { return 0 }
  is_there = strengths.get(end - 1) == strength and drives.get(end - 1) == drive
  bytes_on(chunks, strengths, drives, end - 1, strength, drive)
    + if is_there { chunks[end - 1].size } else { 0 }
}

// The drives of some of the catalog's chunks, given each class's bytes before them and in all.
pub spec fn drives_for(
  chunks: [Chunk],
  strengths: [u8],
  before: [Size],
  totals: [Size],
  drives: Int,
) -> [Int] {
  claim result.size == chunks.size

  range_list(0, chunks.size).map(at => {
    strength = strengths.get(at) else 0
    offset = (before.get(strength) else 0) + bytes_in(chunks, strengths, at, strength)
    drive_for(offset, chunks[at].size, totals.get(strength) else 0, drives - strength)
  })
}

pub spec fn share_bytes(shares: [Share], strength: Int, drive: Int) -> Int {
  shares.sum(share => if share.strength == strength and share.drive == drive {
    share.bytes
  } else {
    0
  })
}

// Returns each chunk's drive, and what they all add to each drive.
pub fn deal(
  chunks: [Chunk],
  strengths: [u8],
  before: [Size],
  totals: [Size],
  drives: DriveCount,
) -> (List<u8>, List<Share>) {
  require strengths.size == chunks.size, before.size == totals.size, totals.size <= 256
  spec wanted = drives_for(chunks, strengths, before, totals, drives)
  claim result.0.size == chunks.size
  claim every at, drive in result.0 { drive == wanted[at] and drive + strengths[at] < drives }
  claim every strength in 0..256 {
    every drive in 0..256 {
      share_bytes(result.1, strength, drive)
        == bytes_on(chunks, strengths, wanted, chunks.size, strength, drive)
    }
  }

  var placed = List.filled(chunks.size, u8(0)), shares = List<Share>()
  var dealt = [0; 256], current = [u8(0); 256], share_ends = [0; 256]
  for strength, bytes in before { dealt[strength] = bytes }

  // Where each class came to its current drive.
  var share_starts = copy dealt
  for at, chunk in chunks {
    invariant every strength in 0..256 {
      0 <= share_starts[strength] <= dealt[strength]
        and dealt[strength]
          == (before.get(strength) else 0) + bytes_in(chunks, strengths, at, strength)
    }

    invariant every strength in 0..256 {
      if share_ends[strength] == 0 {
        share_starts[strength] == dealt[strength]
      } else {
        strength < totals.size
          and current[strength] + strength < drives
          and is_in_share(
            dealt[strength],
            share_ends[strength],
            current[strength],
            totals[strength],
            drives - strength,
          )
      }
    }

    invariant every strength in 0..256 {
      every drive in 0..256 {
        bytes_on(chunks, strengths, wanted, at, strength, drive)
          == share_bytes(shares, strength, drive)
            + if current[strength] == drive { dealt[strength] - share_starts[strength] } else { 0 }
      }
    }

    strength = strengths[at]
    middle = dealt[strength] + chunk.size / 2
    if middle >= share_ends[strength] {
      shares.push(Share {
        strength,
        drive: current[strength],
        bytes: dealt[strength] - share_starts[strength],
      })

      drive = share_of(middle, totals[strength], drives - strength)
      current[strength] = u8(drive)
      share_starts[strength] = dealt[strength]
      share_ends[strength] = end_of_share(drive, totals[strength], drives - strength)
    }

    prove current[strength]
      == drive_for(dealt[strength], chunk.size, totals[strength], drives - strength)

    dealt[strength] += chunk.size
    placed[at] = current[strength]
  }

  for strength in 0..totals.size {
    invariant every other in 0..256 {
      every drive in 0..256 {
        bytes_on(chunks, strengths, wanted, chunks.size, other, drive)
          == share_bytes(shares, other, drive)
            + if other >= strength and current[other] == drive {
              dealt[other] - share_starts[other]
            } else {
              0
            }
      }
    }

    shares.push(Share {
      strength: u8(strength),
      drive: current[strength],
      bytes: dealt[strength] - share_starts[strength],
    })
  }

  (placed, shares)
}

// Whether all the bytes from `offset` up to `end` are in this share.
spec fn is_in_share(offset: Int, end: Int, share: Int, total: Int, shares: Int) -> Bool {
  total > 0 and share * total <= offset * shares and (end - 1) * shares < (share + 1) * total
}

// Returns which of the equal shares of `total` bytes has the byte at `offset`.
pub fn share_of(offset: Size, total: Size, shares: DriveCount) -> Size {
  require offset < total
  claim result < shares

  offset * shares / total
}

// Returns the offset of the first byte that's in a later share.
pub fn end_of_share(share: Size, total: Size, shares: DriveCount) -> Size {
  ((share + 1) * total).ceil_div(shares)
}

// Returns the class of each strength from 0 up, even if it's empty.
pub fn Layout.classes(self, catalog: Catalog, drives: DriveCount) -> List<Class> {
  claim result.size == drives
  claim every strength, class in result {
    class.strength == strength
      and class.bytes == class_bytes(@placements(catalog), strength)
      and class.loads.size == drives
      and every drive, bytes in class.loads { bytes == load(@placements(catalog), strength, drive) }
  }

  var found = List.filled_by(drives, strength => {
    Class { strength: u8(strength), bytes: 0, loads: List.filled(drives, 0) }
  })

  spec all = @placements(catalog)
  for at, chunk in catalog.chunks {
    invariant found.size == drives and every strength, class in found {
      class.strength == strength
        and class.bytes == class_bytes(all[..at], strength)
        and class.loads.size == drives
        and every drive, bytes in class.loads { bytes == load(all[..at], strength, drive) }
    }

    edit class = found[@strengths[at]]
    class.bytes += chunk.size
    class.loads[@drives[at]] += chunk.size
  }

  found
}

pub fn Class.height(self) -> Size { @loads.max() else 0 }

pub spec fn Class.extra(self) -> Int {
  if @strength == 0 { 0 } else { @loads.size * (@loads.max() else 0) - @bytes }
}

pub fn Class.parity(self) -> Int { @strength * @height() }

pub fn Class.padding(self) -> Int {
  if @strength == 0 { 0 } else { (@loads.size - @strength) * @height() - @bytes }
}

// Returns the bytes of parity and padding in all the classes.
pub fn Layout.overhead(self, catalog: Catalog, drives: DriveCount) -> Int {
  claim result == extra_space(@placements(catalog), drives)

  classes = @classes(catalog, drives)
  proof classes_add_up(classes, @placements(catalog), drives)
  overhead_of(classes)
}

// Whether these are the classes of each strength from 0 up. Empty ones may be left off the end.
pub spec fn are_classes_of(classes: [Class], placements: [Placement], drives: Int) -> Bool {
  0 < classes.size <= drives
    and (classes.size == drives or every chunk in placements { chunk.strength < classes.size })
    and every strength, class in classes {
      class.strength == strength
        and class.bytes == class_bytes(placements, strength)
        and class.loads.size == drives
        and every drive, bytes in class.loads { bytes == load(placements, strength, drive) }
    }
}

pub fn overhead_of(classes: [Class]) -> Int {
  claim result == classes.sum(class => class.extra())

  var total = 0
  for class in classes { total += class.parity() + class.padding() }

  total
}
