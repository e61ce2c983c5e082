// Puts each chunk in a parity class and on a drive, and works out the space that takes.
//
// The class of strength m is one erasure-coded stripe across all the drives. Its chunks lie whole
// on the first drives, each drive's share is padded to the height of the largest, and the last m
// drives hold parity of that height. So it can be rebuilt after any m drives fail. With five
// drives:
//
//   drive        0      1      2      3      4
//   strength 2   aabb   ccc.   ddde   PPPP   PPPP       P is parity, and . is padding
//   strength 1   fffgg  hhhh.  iijjj  kkk..  PPPPP
//   strength 0   llmmm  nnnn   ooopp  qqqqq  rrrs       no parity, and so no padding
import ./chunker { ChunkSize }

// A Reed-Solomon code over bytes can't span more drives than this.
pub type DriveCount = Int where 1 <= it <= 256

// What has to be known of a chunk to protect it.
pub data Demand { size: ChunkSize, weight: Int }

// A chunk clears a bar if it's heavier, or is as heavy and comes no later in the catalog.
pub data Bar { weight: Int, position: Size }

// Every chunk gets the strength `floor`, and one more for each bar that it clears in turn.
pub data Policy { floor: u8, bars: List<Bar> = [] }

pub data Placement { size: ChunkSize, weight: Int, strength: u8, drive: u8 }

// `loads` has the bytes of this class's chunks on each drive.
pub data Class { strength: u8, bytes: Size, loads: List<Size> }

pub spec fn heavier_is_never_weaker(placements: [Placement]) -> Bool {
  every a in placements {
    every b in placements {
      if a.weight > b.weight { a.strength >= b.strength }
    }
  }
}

pub spec fn class_bytes(placements: [Placement], strength: Int) -> Int {
  placements.sum(chunk => if chunk.strength == strength { chunk.size } else { 0 })
}

pub spec fn load(placements: [Placement], strength: Int, drive: Int) -> Int {
  placements.sum(chunk => {
    if chunk.strength == strength and chunk.drive == drive { chunk.size } else { 0 }
  })
}

// The largest load that a class puts on any drive.
pub spec fn tallest(placements: [Placement], strength: Int, drives: Int) -> Int {
  claim every drive in 0..drives { load(placements, strength, drive) <= result }
  claim result == 0 or any drive in 0..drives { load(placements, strength, drive) == result }
  claim result >= 0
  decreases max(drives, 0)

  if drives <= 0 { return 0 }
  max(tallest(placements, strength, drives - 1), load(placements, strength, drives - 1))
}

// The space in a class's stripe that isn't a chunk, and so is parity or padding.
pub spec fn extra_in_class(placements: [Placement], strength: Int, drives: Int) -> Int {
  drives * tallest(placements, strength, drives) - class_bytes(placements, strength)
}

pub spec fn extra_space(placements: [Placement], drives: Int) -> Int {
  range_list(1, drives).sum(strength => extra_in_class(placements, strength, drives))
}

// The strength of a chunk that clears every bar.
pub fn Policy.top(self) -> Int { Int(@floor) + @bars.size }

// Whether the strongest class would leave a drive for its chunks.
pub fn Policy.suits(self, drives: DriveCount) -> Bool { @top() < drives }

fn Bar.is_cleared(self, weight: Int, position: Size) -> Bool {
  weight > @weight or (weight == @weight and position <= @position)
}

fn Policy.strength(self, weight: Int, position: Size) -> Size {
  @floor + (@bars.find_where(bar => not bar.is_cleared(weight, position)) else @bars.size)
}

// A saved plan has only its policy, so a change to where this puts a chunk changes the file format.
pub fn place(demands: [Demand], drives: DriveCount, policy: Policy) -> List<Placement> {
  require policy.suits(drives)
  claim result.size == demands.size
  claim every at, chunk in result {
    chunk.size == demands[at].size and chunk.weight == demands[at].weight
  }

  claim heavier_is_never_weaker(result)
  claim every chunk in result { chunk.strength <= policy.top() }

  // No chunk is on a drive that holds its parity.
  claim every chunk in result { chunk.drive + chunk.strength < drives }

  var totals = [0; 256]
  for at, demand in demands { totals[policy.strength(demand.weight, at)] += demand.size }

  // Each class is dealt out in equal runs, in the catalog's order. That keeps a release's chunks
  // together, so a failed drive takes much of a few releases and not a little of all of them.
  var placements = List<Placement>(), dealt = [0; 256]
  placements.reserve(demands.size)
  for at, demand in demands {
    invariant placements.size == at
    invariant every i, chunk in placements { chunk.strength == policy.strength(chunk.weight, i) }

    strength = policy.strength(demand.weight, at)
    middle = dealt[strength] + demand.size / 2
    dealt[strength] += demand.size
    placements.push(Placement {
      size: demand.size,
      weight: demand.weight,
      strength: u8(strength),
      drive: u8(share_of(middle, totals[strength], drives - strength)),
    })
  }

  placements
}

// Returns which of the equal shares of `total` bytes has the byte at `offset`.
fn share_of(offset: Size, total: Size, shares: DriveCount) -> Size {
  require offset < total
  claim result < shares

  offset * shares / total
}

// Returns the class of each strength from 0 up, even if it's empty.
pub fn classes(placements: [Placement], drives: DriveCount) -> List<Class> {
  claim result.size == drives
  claim every strength, class in result {
    class.strength == strength
      and class.bytes == class_bytes(placements, strength)
      and class.loads.size == drives
      and every drive, bytes in class.loads { bytes == load(placements, strength, drive) }
  }

  var found = List.filled_by(drives, strength => {
    Class { strength: u8(strength), bytes: 0, loads: List.filled(drives, 0) }
  })

  for chunk in placements {
    edit class = found[chunk.strength]
    class.bytes += chunk.size
    class.loads[chunk.drive] += chunk.size
  }

  found
}

fn Class.height(self) -> Size { @loads.max() else 0 }

pub fn Class.parity(self) -> Int { @strength * @height() }

pub fn Class.padding(self) -> Int {
  if @strength == 0 { 0 } else { (@loads.size - @strength) * @height() - @bytes }
}

// Returns the bytes of parity and padding in all the classes.
pub fn overhead(placements: [Placement], drives: DriveCount) -> Int {
  claim result == extra_space(placements, drives)

  var total = 0
  for strength, class in classes(placements, drives) {
    prove class.loads == range_list(0, drives).map(drive => load(placements, strength, drive))
    prove class.height() == tallest(placements, strength, drives)
    total += class.parity() + class.padding()
  }

  total
}

pub proof fn no_parity_takes_no_space(placements: [Placement], drives: Int) {
  require every chunk in placements { chunk.strength == 0 }
  claim extra_space(placements, drives) == 0
}
