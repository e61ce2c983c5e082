// The plain way to lay chunks out and to choose a policy, which takes each chunk by itself. The
// program has to give exactly these answers.
import ./chunker { ChunkSize }
import ./layout { Bar, Class, DriveCount, Policy }

// What has to be known of a chunk to protect it.
pub data Demand { size: ChunkSize, weight: Int }

pub data Placement { size: ChunkSize, weight: Int, strength: u8, drive: u8 }

fn strength_of(policy: Policy, weight: Int, position: Size) -> Size {
  missed = policy.bars.find_where(bar => {
    weight < bar.weight or (weight == bar.weight and position > bar.position)
  })

  policy.floor + (missed else policy.bars.size)
}

pub fn place(demands: [Demand], drives: DriveCount, policy: Policy) -> List<Placement> {
  var totals = [0; 256]
  for at, demand in demands {
    totals[strength_of(policy, demand.weight, at)] += demand.size
  }

  var placements = List<Placement>(), dealt = [0; 256]
  for at, demand in demands {
    strength = strength_of(policy, demand.weight, at)
    middle = dealt[strength] + demand.size / 2
    dealt[strength] += demand.size
    placements.push(Placement {
      size: demand.size,
      weight: demand.weight,
      strength: u8(strength),
      drive: u8(middle * (drives - strength) / totals[strength]),
    })
  }

  placements
}

pub fn classes(placements: [Placement], drives: DriveCount) -> List<Class> {
  var found = List.filled_by(drives, strength => {
    Class { strength: u8(strength), bytes: 0, loads: List.filled(drives, 0) }
  })

  for chunk in placements {
    edit class = found[chunk.strength]
    class.bytes += chunk.size
    class.loads[chunk.drive] += chunk.size
  }

  found
}

pub fn overhead(placements: [Placement], drives: DriveCount) -> Int {
  classes(placements, drives)[1..].sum(class => drives * (class.loads.max() else 0) - class.bytes)
}

const no_parity = Policy { floor: 0 }

// Whether this many of the heaviest chunks all get some parity.
pub fn protects(policy: Policy, demands: [Demand], required: Size) -> Bool {
  ranks(demands)[..required].all(bar => strength_of(policy, bar.weight, bar.position) >= 1)
}

// Returns no parity if it finds nothing that fits and protects the required chunks.
pub fn choose_policy(
  demands: [Demand],
  drives: DriveCount,
  budget: Size,
  required: Size = 0,
) -> Policy {
  var best = no_parity, least_risk = F64.infinity()
  for policy in [no_parity] + proposals(demands, drives, budget, required) {
    if not protects(policy, demands, required) { continue }
    if risk_if_affordable(demands, drives, budget, policy) is some(left) and left < least_risk {
      best = policy
      least_risk = left
    }
  }

  // Each strength is then tried alone, on fewer and fewer of the heaviest chunks.
  ranked = Ranking.new(demands, drives, required)
  for strength in 1..drives {
    for rank, bar in reverse ranked.bars {
      if rank + 1 < required { break }
      if ranked.bytes_before[rank + 1] * strength / (drives - strength) > budget { continue }
      policy = Policy { floor: 0, bars: List.filled(strength, bar) }
      placements = place(demands, drives, policy)
      if risk(placements) >= least_risk { break }
      if overhead(placements, drives) <= budget { (best, least_risk) = (policy, risk(placements)) }
    }
  }

  best
}

// Tries each strength on the required chunks, with each number of the next heaviest.
pub fn cheapest_class(demands: [Demand], drives: DriveCount, required: Size) -> Int {
  var least = Int.max_value()
  for bar in ranks(demands)[required - 1..] {
    for strength in 1..drives {
      policy = Policy { floor: 0, bars: List.filled(strength, bar) }
      least = min(least, overhead(place(demands, drives, policy), drives))
    }
  }

  least
}

// Returns the overhead and the risk of every choice of classes that protects the required chunks.
pub fn every_choice(demands: [Demand], drives: DriveCount, required: Size) -> List<(Int, F64)> {
  bars = ranks(demands)
  var found = List<(Int, F64)>()

  // A choice has the rank of the last chunk that reaches each strength from 1 up.
  var waiting: List<List<Int>> = List.filled_by(bars.size + 1 - required, at => [required - 1 + at])
  while waiting.pop() is some(choice) {
    placements = place(demands, drives, Policy { floor: 0, bars: choice.map(rank => bars[rank]) })
    found.push((overhead(placements, drives), risk(placements)))
    if choice.size == drives - 1 { continue }
    for rank in 0..=choice[choice.size - 1] { waiting.push(choice + [rank]) }
  }

  found
}

pub fn risk(placements: [Placement]) -> F64 {
  var stakes = [0.0; 256], total = 0.0
  for chunk in placements { stakes[chunk.strength] += stake(chunk.weight) }
  for strength, stake in stakes { total += stake * exposure(u8(strength)) }
  total
}

pub fn risk_if_affordable(
  demands: [Demand],
  drives: DriveCount,
  budget: Size,
  policy: Policy,
) -> F64? {
  placements = place(demands, drives, policy)
  if overhead(placements, drives) <= budget { risk(placements) } else { none }
}

fn proposals(demands: [Demand], drives: DriveCount, budget: Size, required: Size) -> List<Policy> {
  ranked = Ranking.new(demands, drives, required)
  ideal = ranked.policy_for(budget, u8(drives - 1))

  var even = Policy { floor: u8(min(Int(ideal.floor) + 1, drives - 1)) }
  while risk_if_affordable(demands, drives, budget, even) is none { even.floor -= 1 }

  stronger = List.filled_by(max(ideal.top() - even.floor, 0), above => {
    best_with_top(demands, drives, budget, ranked, u8(even.floor + above + 1))
  })

  [even] + stronger
}

fn best_with_top(
  demands: [Demand],
  drives: DriveCount,
  budget: Size,
  ranked: Ranking,
  top: u8,
) -> Policy {
  var best = no_parity, least_risk = F64.infinity()
  var fits = 0, too_much = budget, allowance = budget
  for _ in 0..=12 {
    policy = ranked.policy_for(allowance, top)
    if risk_if_affordable(demands, drives, budget, policy) is some(left) {
      if left < least_risk { (best, least_risk) = (policy, left) }
      fits = allowance
    } else {
      too_much = allowance
    }

    if too_much - fits <= 1 { break }
    allowance = (fits + too_much) / 2
  }

  best
}

data Run { end: Size, stake: F64, bytes: Size }

// The first step is only a choice for the chunks that aren't required, so it has its own runs.
type Ranking {
  drives: DriveCount,
  bars: List<Bar>,
  bytes_before: List<Size>,
  required: Size,
  runs: List<Run>,
  first_step_runs: List<Run>,
}

fn stake(weight: Int) -> F64 { F64(max(weight, 1)) }

fn exposure(strength: u8) -> F64 { 10.0.powi(-Int(strength)) }

fn Run.density(self) -> F64 { @stake / F64(@bytes) }

// Returns a bar for each chunk, heaviest first.
pub fn ranks(demands: [Demand]) -> List<Bar> {
  var bars = List.filled_by(demands.size, at => Bar { weight: demands[at].weight, position: at })
  bars.sort_by_int(bar => -bar.weight)
  bars
}

fn Ranking.new(demands: [Demand], drives: DriveCount, required: Size) -> Ranking {
  bars = ranks(demands)
  var bytes_before: List<Size> = [0]
  for rank, bar in bars {
    bytes_before.push(bytes_before[rank] + demands[bar.position].size)
  }

  (runs, first_step_runs) = (runs_of(demands, 0), runs_of(demands, required))
  Ranking { drives, bars, bytes_before, required, runs, first_step_runs }
}

fn runs_of(demands: [Demand], skipped: Size) -> List<Run> {
  var runs = List<Run>()
  for rank, bar in ranks(demands) {
    if rank < skipped { continue }
    size = demands[bar.position].size
    var run = Run { end: rank + 1, stake: stake(bar.weight), bytes: size }
    while runs.last() is some(previous) and previous.density() <= run.density() {
      run.stake += previous.stake
      run.bytes += previous.bytes
      _ = runs.pop()
    }

    runs.push(run)
  }

  runs
}

fn Ranking.policy_for(self, allowance: Size, top: u8) -> Policy {
  var too_low = 1e-280, price = 1e30
  for _ in 0..64 {
    middle = too_low.sqrt() * price.sqrt()
    if @cost(@counts_at(middle, top)) <= F64(allowance) { price = middle } else { too_low = middle }
  }

  var counts = @counts_at(price, top), limit = @bars.size
  for from, wanted in @counts_at(too_low, top) {
    spare_bytes = (F64(allowance) - @cost(counts)) / @step_cost(from)
    reach = F64(@bytes_before[counts[from]]) + spare_bytes
    further = @bytes_before[counts[from] + 1..min(wanted, limit) + 1]
    counts[from] += further.partition_point(bytes => F64(bytes) <= reach)
    limit = counts[from]
  }

  Policy {
    floor: u8(counts.count(count => count > 0 and count == @bars.size)),
    bars: counts.filter(count => 0 < count < @bars.size).map(count => @bars[count - 1]),
  }
}

fn Ranking.step_cost(self, from: Size) -> F64 {
  F64(@drives) / F64((@drives - from) * (@drives - from - 1))
}

fn Ranking.counts_at(self, price: F64, top: u8) -> List<Size> {
  List.filled_by(top, from => {
    worth = exposure(u8(from)) / @step_cost(from)
    runs = if from == 0 { @first_step_runs[..] } else { @runs[..] }
    bought = runs.partition_point(run => run.density() * worth >= price)
    count = if bought == 0 { 0 } else { runs[bought - 1].end }
    if from == 0 { max(count, @required) } else { count }
  })
}

fn Ranking.cost(self, counts: [Size]) -> F64 {
  var total = 0.0
  for from, count in counts { total += F64(@bytes_before[count]) * @step_cost(from) }
  total
}
