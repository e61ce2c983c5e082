import random
import ./erasure
import ./plain { Demand }
import ./samples {
  ChunkName, Sample, catalog_of, catalog_with, names_in, piece_named, placements_of,
}

type SmallBudget = Int where 0 <= it <= 400

test "the shared chunk outlives a drive, and a private one doesn't" {
  // Chunk 0 has one byte, so a budget of one byte copies it and protects nothing else.
  catalog = catalog_of([
    Sample { downloads: 50, chunks: [0] },
    Sample { downloads: 30, chunks: [0, 1] },
    Sample { downloads: 20, chunks: [0, 3] },
    Sample { downloads: 10, chunks: [] },
  ])

  plan = Plan.new(catalog, 2, 1)
  expect placements_of(plan).map(chunk => (chunk.strength, chunk.drive)) == [(1, 0), (0, 0), (0, 1)]
  expect plan.survivors([false, false]) == [true, true, true, true]
  expect plan.survivors([true, false]) == [true, false, true, true]
  expect plan.survivors([false, true]) == [true, true, false, true]
  expect plan.survivors([true, true]) == [false, false, false, true]
}

test "survivors match a walk over each release's own chunks" (
  samples: List<Sample>,
  budget: SmallBudget,
  is_down: [Bool; 4],
) {
  plan = Plan.new(catalog_of(samples), 4, budget)
  expected = samples.map(sample => sample.chunks.all(name => {
    at = names_in(samples).find(name) else panic("every chunk is in the catalog")
    chunk = placements_of(plan)[at]
    not is_down[chunk.drive] or is_down.count(down => down) <= chunk.strength
  }))

  expect plan.survivors(is_down) == expected
}

fn content_of(name: ChunkName) -> List<u8> {
  var rng = random.new(name)
  rng.bytes(piece_named(name).size)
}

// What a store that followed the plan would hold: a stripe for each strength, and for each chunk
// its place and its offset there.
data Store { stripes: List<List<List<u8>>>, index: Map<Int, (plain.Placement, Size)> }

fn Store.new(plan: Plan, names: [ChunkName]) -> Store {
  var store = Store { stripes: [], index: Map() }
  for strength in 0..plan.drives {
    var shares = List.filled(plan.drives - strength, List<u8>())
    for at, chunk in placements_of(plan) {
      if chunk.strength != strength { continue }
      name = names[at]
      store.index[name] = (chunk, shares[chunk.drive].size)
      shares[chunk.drive].extend(content_of(name))
    }

    // With no parity, there's nothing to line the shares up for.
    store.stripes.push(
      if strength == 0 { shares } else { erasure.encode_stripe(shares, plan.drives) }
    )
  }

  store
}

fn Store.fetch(self, name: ChunkName, is_down: [Bool]) -> List<u8>? {
  (chunk, offset) = @index.get(name) else panic("every chunk is stored")
  stripe = @stripes[chunk.strength]
  share = if chunk.strength == 0 {
    if is_down[chunk.drive] { return none }
    copy stripe[chunk.drive]
  } else {
    try erasure.recover(stripe, stripe.size - chunk.strength, is_down, chunk.drive)
  }

  copy share[offset..offset + chunk.size]
}

// Fills the drives, measures them, and then tries to fetch each release after every possible
// failure.
fn drill(samples: [Sample], plan: Plan) {
  store = Store.new(plan, names_in(samples))
  written = store.stripes.sum(stripe => stripe.sum(held => held.size))
  extra = written - plan.catalog.stored_bytes()
  expect extra <= plan.budget and extra == plan.layout.overhead(plan.catalog, plan.drives)

  for failure in 0..1 << plan.drives {
    is_down = List.filled_by(plan.drives, drive => (failure >> drive) & 1 == 1)
    var is_intact = Map<Int, Bool>()
    for name, _ in store.index {
      is_intact[name] = store.fetch(name, is_down) == content_of(name)
    }

    expect plan.survivors(is_down)
      == samples.map(sample => sample.chunks.all(name => is_intact.get(name) == true))
  }
}

type FewDrives = Int where 1 <= it <= 4

test "the survivors are the releases that real parity brings back" (
  samples: List<Sample>,
  drives: FewDrives,
  budget: SmallBudget,
) {
  drill(samples, Plan.new(catalog_of(samples), drives, budget))
}

test "so they are with a class of every strength" {
  samples = List.filled_by(6, at => Sample { downloads: u16(6 - at), chunks: [2 * at, 2 * at + 1] })
  bars = List.filled_by(5, at => layout.Bar { weight: at + 2, position: 12 })
  plan = Plan.restore(catalog_of(samples), 6, 1000, Policy { floor: 0, bars }) else panic("it fits")
  expect placements_of(plan).map(chunk => chunk.strength) == [5, 5, 4, 4, 3, 3, 2, 2, 1, 1, 0, 0]
  drill(samples, plan)
}

fn strengths_protecting(samples: [Sample], budget: Size, releases: [Size]) -> List<u8> {
  Plan.new(catalog_of(samples), 2, budget).protecting(releases).layout.strengths
}

// On two drives a chunk's parity is a copy. Chunks 0 to 3 have 1, 15, 6 and 20 bytes.
test "protecting a release takes the heavier chunks too, and the ties that were seen first" {
  samples = [
    Sample { downloads: 0, chunks: [0] },
    Sample { downloads: 0, chunks: [1, 2] },
    Sample { downloads: 0, chunks: [3] },
    Sample { downloads: 9, chunks: [2] },
  ]

  expect strengths_protecting(samples, 5, [3]) fails :over_budget(6)
  expect strengths_protecting(samples, 5, [0]) fails :over_budget(7)
  expect strengths_protecting(samples, 21, [1, 0, 1]) fails :over_budget(22)
  expect strengths_protecting(samples, 22, [1, 0, 1]) == [1, 1, 1, 0]
}

test "protected releases come back from real parity, with this budget or the one that's asked for" (
  samples: [Sample; 4],
  is_named: [Bool; 4],
  drives: FewDrives,
  budget: u8,
) {
  releases: List<Size> = [0, 1, 2, 3].filter(at => is_named[at]).map(at => Size(at))
  usual = Plan.new(catalog_of(samples), drives, budget)
  is_done = releases.all(release => samples[release].chunks.all(name => {
    usual.layout.strengths[names_in(samples).find(name) else panic("it's in the catalog")] >= 1
  }))

  plan = usual.protecting(releases) catch Unprotectable(reason) {
    expect not is_done and (reason is :one_drive) == (drives == 1)
    :over_budget(enough) = reason else return
    expect enough > budget
    Plan.new(catalog_of(samples), drives, enough).protecting(releases)
  }

  if is_done { expect plan == usual }
  drill(samples, plan)
  for lost in 0..drives {
    survives = plan.survivors(List.filled_by(drives, drive => drive == lost))
    expect releases.all(release => survives[release])
  }
}

fn budget_asked(take plan: Plan, release: Size) -> Size? {
  _ = plan.protecting([release]) catch Unprotectable(:over_budget(enough)) { return enough }
  none
}

// The quick search's plan stands if it protects the release. Otherwise the safest that fits does,
// to within rounding.
fn check_protection(demands: [Demand], drives: DriveCount, release: Size) {
  catalog = catalog_with(demands)
  is_needed = catalog.chunks_in([release])
  last =
    plain.ranks(demands).find_last_where(bar => is_needed[bar.position]) else panic("it has one")
  choices = plain.every_choice(demands, drives, last + 1)
  budgets = Set.of(choices.map(choice => Size(choice.0))).keys().sorted()

  for budget in [0, budgets[0] - 1] {
    expect budget_asked(Plan.new(catalog, drives, budget), release) == budgets[0]
  }

  for budget in budgets.first_items(5) {
    plan = Plan.new(catalog, drives, budget).protecting([release])
    quick = [0, last + 1]
      .map(required => plain.choose_policy(demands, drives, budget, required))
      .filter(policy => plain.protects(policy, demands, last + 1))
    if quick.first() is some(policy) {
      expect plan.policy == policy
    } else {
      risk = plain.risk(placements_of(plan))
      expect choices.all(((overhead, other)) => overhead > budget or risk <= other * (1.0 + 1e-12))
    }
  }
}

test "with few chunks, a release is protected just when some choice of classes fits" {
  set_time_limit(120s)
  var rng = random.new(each(0..600))
  demands = List.filled_by(rng.between(4, 11), _ => {
    weight = rng.between(0, 12)
    Demand { size: rng.between(1, if weight > 6 { 8 } else { 22 }), weight }
  })

  check_protection(demands, rng.between(3, 6), rng.below(catalog_with(demands).downloads.size))
}
