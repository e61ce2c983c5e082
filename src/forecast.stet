// Works out a policy's overhead and risk without laying its chunks out.
//
// The planner tries dozens of policies. Each of a policy's classes is a range of ranks, so its
// bytes and its stake take a subtraction, and its height takes one quick pass over the ranks.
import ./catalog { Catalog }
import ./layout { DriveCount, Policy }
import ./ranking { Ranking }

// Chunks are passed over this many at a time, unless a drive's share ends among them.
const block_size = 128

// Up to here a float holds every whole number, so the order of adding them makes no difference.
const exact_floats = 1 << 53

// The first two lists are in the catalog's order.
pub type Forecast {
  ranks: List<u32>,
  sizes: List<u32>,
  stakes_before: List<F64>,  // For each rank and for the end, the stake of all the earlier chunks.
  pub readonly ranked: read Ranking,
  catalog: read Catalog,
}

// The chunks whose ranks are from `first` up to `end`, and how many drives they're dealt to.
data RankRange { first: u32, end: u32, bytes: Size, shares: DriveCount }

pub fn Forecast.new(catalog: Catalog, ranked: Ranking) -> Forecast {
  var ranks = List.filled(catalog.chunks.size, u32(0))
  var stakes_before = List.filled(ranks.size + 1, 0.0), stake = 0.0
  for rank, position in ranked.positions {
    ranks[position] = u32(rank)
    stake += ranking.stake(catalog.weight_at(position))
    stakes_before[rank + 1] = stake
  }

  Forecast {
    ranks,
    sizes: catalog.chunks.map(chunk => u32(chunk.size)),
    stakes_before,
    ranked,
    catalog,
  }
}

// Class n has the ranks from item n + 1 up to item n. The policy has to be from this ranking.
fn Forecast.class_ends(self, policy: Policy) -> List<Size> {
  var ends: List<Size> = List.filled(Int(policy.floor) + 1, @ranks.size)
  for bar in policy.bars { ends.push(Int(@ranks[bar.position]) + 1) }
  ends.push(0)
  ends
}

// Whether the policy gives parity to all the required chunks.
pub fn Forecast.protects_required(self, policy: Policy) -> Bool {
  @class_ends(policy)[1] >= @ranked.required
}

// The downloads that each chunk's loss would break, times how likely that loss is. Nothing makes up
// for leaving a required chunk without parity, so that risk is infinite.
pub fn Forecast.risk(self, policy: Policy) -> F64 {
  if not @protects_required(policy) { return F64.infinity() }

  ends = @class_ends(policy)
  var stakes = List.filled(ends.size - 1, 0.0), total = 0.0
  if @stakes_before[@ranks.size] < F64(exact_floats) {
    for strength in 0..stakes.size {
      stakes[strength] = @stakes_before[ends[strength]] - @stakes_before[ends[strength + 1]]
    }
  } else {
    for position, rank in @ranks {
      stakes[ends.partition_point(end => rank < end) - 1] += ranking.stake(
        @catalog.weight_at(position)
      )
    }
  }

  for strength, stake in stakes { total += stake * ranking.exposure(u8(strength)) }
  total
}

// The bytes of parity and padding.
pub fn Forecast.overhead(self, policy: Policy) -> Int {
  ends = @class_ends(policy)
  var total = 0
  for strength in 1..ends.size - 1 {
    total += @class_overhead(ends[strength + 1], ends[strength], u8(strength))
  }

  total
}

// The same, for one class of the ranks from `first` up to `end`.
pub fn Forecast.class_overhead(self, first: Size, end: Size, strength: u8) -> Size {
  if strength == 0 or end <= first { return 0 }

  range = @range(first, end, strength)
  @ranked.drives * range.height(@ranks, @sizes, limit: range.bytes) - range.bytes
}

fn Forecast.range(self, first: Size, end: Size, strength: u8) -> RankRange {
  bytes = @ranked.bytes_before[end] - @ranked.bytes_before[first]
  RankRange { first: u32(first), end: u32(end), bytes, shares: @ranked.drives - strength }
}

// It's added up afresh, since a difference of two sums could round light chunks away.
pub fn Forecast.stake_between(self, first: Size, end: Size) -> F64 {
  @ranked.positions[first..end].sum(position => ranking.stake(@catalog.weight_at(position)))
}

// Returns how many of the heaviest chunks are in the largest class of this strength that fits the
// budget, or 0 if none with all the required chunks does. Its padding rises and falls as chunks
// join it, so every count has to be tried.
pub fn Forecast.largest_class(self, strength: u8, budget: Size) -> Size {
  most = @ranked.count_within(budget, strength)
  (ranks, sizes) = @heaviest(most)
  for count in reverse max(@ranked.required, 1)..=most {
    range = @range(0, count, strength)
    limit = (budget + range.bytes) / @ranked.drives
    if range.height(ranks, sizes, limit) <= limit { return count }
  }

  0
}

// Returns the least overhead of any one class that has all the required chunks. More chunks, or
// even more parity, can take less by leaving less padding.
pub fn Forecast.cheapest_class(self) -> Size {
  require @ranked.required > 0

  drives = @ranked.drives
  largest = @heaviest(@ranked.required).1.max() else panic("a chunk is required")
  var least = @overhead(@ranked.one_class(@ranked.required, 1))
  for strength in 1..drives {
    most = @ranked.count_within(least, u8(strength))
    (ranks, sizes) = @heaviest(most)
    for count in @ranked.required..=most {
      bytes = @ranked.bytes_before[count]

      // A class that's taller than this can't be the least, and none is shorter than a chunk in it.
      limit = (least + bytes) / drives
      if largest > limit { continue }

      height = @range(0, count, u8(strength)).height(ranks, sizes, limit)
      least = min(least, drives * height - bytes)
    }
  }

  least
}

// Returns the ranks and sizes of this many of the heaviest chunks. A search may make thousands of
// passes, so it leaves out the chunks that are too light for any.
fn Forecast.heaviest(self, count: Size) -> (List<u32>, List<u32>) {
  var ranks = List<u32>(), sizes = List<u32>()
  for at, rank in @ranks {
    if rank >= count { continue }
    ranks.push(rank)
    sizes.push(@sizes[at])
  }

  (ranks, sizes)
}

// Deals out its chunks as `layout.deal` would, and returns the largest share, or else the first
// that's over the limit.
simd fn RankRange.height(self, all_ranks: [u32], all_sizes: [u32], limit: Int) -> Size {
  var dealt = 0, share_start = 0, share_end = 0, tallest = 0
  for start in 0..all_ranks.size by block_size {
    ranks = all_ranks[start..].first_items(block_size)
    sizes = all_sizes[start..][..ranks.size]
    in_block = bytes_between(ranks, sizes, @first, @end)
    if dealt + in_block <= share_end {
      dealt += in_block
      continue
    }

    for at, rank in ranks {
      if not @first <= rank < @end { continue }
      middle = dealt + sizes[at] / 2
      if middle >= share_end {
        (tallest, share_start) = (max(tallest, dealt - share_start), dealt)
        if tallest > limit { return tallest }
        share_end = layout.end_of_share(layout.share_of(middle, @bytes, @shares), @bytes, @shares)
      }

      dealt += sizes[at]
    }
  }

  max(tallest, dealt - share_start)
}

inline fn bytes_between(ranks: [u32], sizes: [u32], first: u32, end: u32) -> u32 {
  require ranks.size == sizes.size

  var bytes = u32(0)
  for at, rank in ranks {
    bytes += if (rank >= first) & (rank < end) { sizes[at] } else { 0 }
  }

  bytes
}
