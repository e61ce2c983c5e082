// Works out how an allowance of parity would best be spent if there were no padding.
//
// Raising a chunk's strength by one is a *step*. Heavier chunks have to go first, so each step is
// bought for a prefix of the chunks in order of weight. A step is bought wherever the risk that it
// removes for each byte of parity is above some price, and that price is found by bisection.
// Some of the heaviest chunks may be *required* to take the first step, whatever the price.
import ./catalog { Catalog }
import ./layout { Bar, DriveCount, Policy }

// Each further drive being down at the same time is taken to be this many times rarer.
const rarity = 10.0

// These are beyond the least and the most that any step can be worth.
const lowest_price = 1e-280
const highest_price = 1e30

// Chunks that are next to each other in rank, ending before `end`, and are best bought together.
data Run { end: Size, stake: F64, bytes: Size }

pub type Ranking {
  pub readonly drives: DriveCount,
  catalog: read Catalog,
  pub readonly positions: List<u32>,  // For each rank, where that chunk is in the catalog.
  // For each rank and for the end, the size of all the earlier chunks.
  pub readonly bytes_before: List<Size>,
  pub readonly required: Size,  // This many of the heaviest chunks have to get some parity.
  runs: List<Run>,              // Each has less at stake for its size than the one before.
  optional_runs: List<Run>,     // The same, for just the chunks that aren't required.
}

// A chunk that nobody has downloaded yet is still worth protecting, so it counts as one download.
pub fn stake(weight: Int) -> F64 { F64(max(weight, 1)) }

// How likely a chunk of this strength is to be lost, relative to one with no parity.
pub fn exposure(strength: u8) -> F64 { rarity.powi(-Int(strength)) }

fn Run.density(self) -> F64 { @stake / F64(@bytes) }

pub fn Ranking.new(catalog: Catalog, drives: DriveCount, required: Size = 0) -> Ranking {
  require required <= catalog.chunks.size, required == 0 or drives > 1

  positions = catalog.heaviest_first()
  var bytes_before: List<Size> = [0]
  bytes_before.reserve(positions.size)
  for rank, position in positions {
    bytes_before.push(bytes_before[rank] + catalog.chunks[position].size)
  }

  runs = runs_from(0, catalog, positions)
  optional_runs = if required == 0 { copy runs } else { runs_from(required, catalog, positions) }
  Ranking { drives, catalog, positions, bytes_before, required, runs, optional_runs }
}

fn runs_from(first_rank: Size, catalog: Catalog, positions: [u32]) -> List<Run> {
  var runs = List<Run>()
  for rank in first_rank..positions.size {
    position = positions[rank]
    size = Int(catalog.chunks[position].size)

    // A small chunk can be a better buy than a heavier one, but can only be reached through it.
    var run = Run { end: rank + 1, stake: stake(catalog.weight_at(position)), bytes: size }
    while runs.last() is some(previous) and previous.density() <= run.density() {
      run.stake += previous.stake
      run.bytes += previous.bytes
      _ = runs.pop()
    }

    runs.push(run)
  }

  runs
}

// Returns the best policy that has no class stronger than `top`, and needs about `allowance` bytes
// of parity at most. The required chunks get theirs even if that takes more.
pub fn Ranking.policy_for(self, allowance: Size, top: u8) -> Policy {
  require top < @drives

  var too_low = lowest_price, price = highest_price
  for _ in 0..64 {
    middle = too_low.sqrt() * price.sqrt()
    if @cost(@counts_at(middle, top)) <= F64(allowance) { price = middle } else { too_low = middle }
  }

  // What's left buys a part of the run that was only just out of reach.
  var counts = @counts_at(price, top), limit = @positions.size
  for from, wanted in @counts_at(too_low, top) {
    spare_bytes = (F64(allowance) - @cost(counts)) / @step_cost(from)
    reach = F64(@bytes_before[counts[from]]) + spare_bytes
    further = @bytes_before[counts[from] + 1..min(wanted, limit) + 1]
    counts[from] += further.partition_point(bytes => F64(bytes) <= reach)
    limit = counts[from]
  }

  @policy_of(counts)
}

// `counts` has, for each strength from 0 up, how many of the heaviest chunks are above it.
pub fn Ranking.policy_of(self, counts: [Size]) -> Policy {
  Policy {
    floor: u8(counts.count(count => count > 0 and count == @positions.size)),
    bars: counts.filter(count => 0 < count < @positions.size).map(count => @bar_for(count - 1)),
  }
}

// Returns how many of the heaviest chunks could have this strength, if there were no padding.
pub fn Ranking.count_within(self, allowance: Size, strength: u8) -> Size {
  require strength < @drives

  @bytes_before[1..].partition_point(
    bytes => (bytes * strength).ceil_div(@drives - strength) <= allowance
  )
}

// Gives this strength to this many of the heaviest chunks, and no parity to the rest.
pub fn Ranking.one_class(self, count: Size, strength: u8) -> Policy {
  Policy {
    floor: 0,
    bars: if count == 0 { [] } else { List.filled(strength, @bar_for(count - 1)) },
  }
}

// The bar that just lets the chunk of this rank through.
fn Ranking.bar_for(self, rank: Size) -> Bar {
  position = @positions[rank]
  Bar { weight: @catalog.weight_at(position), position }
}

// The parity that it takes to raise one byte from this strength to the next.
fn Ranking.step_cost(self, from: Size) -> F64 {
  F64(@drives) / F64((@drives - from) * (@drives - from - 1))
}

// Returns, for each strength below `top`, how many chunks are worth raising above it.
fn Ranking.counts_at(self, price: F64, top: u8) -> List<Size> {
  List.filled_by(top, from => {
    worth = exposure(u8(from)) / @step_cost(from)
    (given, runs) = if from == 0 { (@required, @optional_runs[..]) } else { (0, @runs[..]) }
    bought = runs.partition_point(run => run.density() * worth >= price)
    if bought == 0 { given } else { runs[bought - 1].end }
  })
}

fn Ranking.cost(self, counts: [Size]) -> F64 {
  var total = 0.0
  for from, count in counts { total += F64(@bytes_before[count]) * @step_cost(from) }
  total
}
