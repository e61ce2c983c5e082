import random
import ./layout { Bar }
import ./plain { Demand, Placement }
import ./samples { catalog_with, placements_in }

type Drives = Int where 1 <= it <= 7
type SmallSize = Int where 1 <= it <= 50
type SmallBudget = Int where 0 <= it <= 3000

fn planned(
  demands: [Demand],
  drives: DriveCount,
  budget: Size,
  required: Size = 0,
) -> List<Placement> {
  catalog = catalog_with(demands)
  (policy, placed) = choose(catalog, drives, budget, required)

  // What the full search adds is compared with every choice of classes in plan.tests.
  quick = plain.choose_policy(demands, drives, budget, required)
  is_rescued = demands.size <= 20
    and not plain.protects(quick, demands, required)
    and plain.protects(policy, demands, required)
  expect policy == quick or is_rescued
  placements_in(catalog, placed)
}

// Chunks of the usual sizes, of which a few are far heavier than the rest.
fn long_tail(seed: Int, count: Size) -> List<Demand> {
  var rng = random.new(seed)
  List.filled_by(count, _ => {
    Demand { size: rng.between(2000, 16_000), weight: 1_000_000 / rng.between(1, 1000).pow(2) }
  })
}

test "a budget of nothing buys nothing, and one that's large enough buys a copy on every drive" {
  demands = long_tail(1, 50)
  copies = 3 * demands.sum(demand => demand.size)
  expect planned(demands, 4, 0).all(chunk => chunk.strength == 0)
  expect planned(demands, 4, copies).all(chunk => chunk.strength == 3)
  expect planned(demands, 4, copies - 1).any(chunk => chunk.strength < 3)
  expect planned(demands, 4, 1 << 56).all(chunk => chunk.strength == 3)
}

test "padding is paid for, to the byte" {
  // On three drives, one chunk takes its size in parity, and as much again to pad the other drive.
  demands = [Demand { size: 100, weight: 5 }]
  expect planned(demands, 3, 199)[0].strength == 0
  expect planned(demands, 3, 200)[0].strength == 2
}

test "chunks with no downloads get what's left over" {
  demands = List.filled(3, Demand { size: 100, weight: 0 })
  expect planned(demands, 4, 100).all(chunk => chunk.strength == 1)
}

// Seven of these fill a row of eight drives, so they take less padding than five or ten would.
test "a larger budget still buys what a smaller one did" {
  demands = List.filled_by(20, at => Demand { size: 100, weight: 1000 - at })
  expect planned(demands, 8, each(101, 150)).count(chunk => chunk.strength == 1) == 7
}

test "a plan fits, is in order, and is no worse than any single class that fits" (
  pairs: List<(SmallSize, u16)>,
  drives: Drives,
  budget: SmallBudget,
) {
  demands = pairs.map(((size, weight)) => Demand { size, weight })
  placements = planned(demands, drives, budget)
  expect plain.overhead(placements, drives) <= budget
  expect placements.all(a => placements.all(b => a.weight <= b.weight or a.strength >= b.strength))
  for floor in 0..drives {
    if plain.risk_if_affordable(demands, drives, budget, Policy { floor: u8(floor) })
        is some(even) {
      expect plain.risk(placements) <= even
    }
  }
}

// Tries giving each strength to each number of the heaviest chunks, and no parity to the rest.
fn check_against_one_class(demands: [Demand], drives: DriveCount, budget: Size) {
  risk = plain.risk(planned(demands, drives, budget))
  for position, demand in demands {
    for strength in 1..drives {
      bars = List.filled(strength, Bar { weight: demand.weight, position })
      if plain.risk_if_affordable(demands, drives, budget, Policy { floor: 0, bars })
          is some(left) {
        expect risk <= left
      }
    }
  }
}

test "a plan is no worse than any that protects the heaviest chunks in one class" (
  pairs: [(SmallSize, u16); 14],
  drives: Drives,
  budget: u8,
) {
  check_against_one_class(pairs.map(((size, weight)) => Demand { size, weight }), drives, budget)
}

test "nor is it on many drives, where most of the budget goes on padding" {
  set_time_limit(120s)
  drives = each(12, 24)
  check_against_one_class(long_tail(each(0..3), 60), drives, drives * each(6000, 9000, 14_000))
}

// Chunks stay whole, so one more in a class can raise its height by a chunk on every drive.
test "less than one chunk for each drive is left unspent" {
  demands = long_tail(2, 3000)
  budget = demands.sum(demand => demand.size) * each(5, 20, 60) / 100
  expect plain.overhead(planned(demands, 8, budget), 8) > budget - 8 * 16_000
}

// Tries every way of dividing the ranking among strengths 0 to 2.
fn least_possible_risk(demands: [Demand], budget: Size, required: Size = 0) -> F64 {
  var bars = List.filled_by(demands.size, at => Bar { weight: demands[at].weight, position: at })
  bars.sort_by(bar => -bar.weight)
  bars.insert(0, Bar { weight: Int.max_value(), position: 0 })

  var least = F64.infinity()
  for at, first in bars {
    if at < required { continue }
    for second in bars[..at + 1] {
      policy = Policy { floor: 0, bars: [first, second] }
      if plain.risk_if_affordable(demands, 3, budget, policy) is some(left) {
        least = min(least, left)
      }
    }
  }

  least
}

test "the risk is close to the least that trying every division finds" {
  set_time_limit(120s)
  demands = long_tail(each(0..4), 80)
  budget = demands.sum(demand => demand.size) * each(15, 50, 120) / 100
  expect plain.risk(planned(demands, 3, budget)) <= 1.1 * least_possible_risk(demands, budget)
}

test "the choice is the plain one's even where adding up the weights rounds them" (
  pairs: [(SmallSize, u64); 12],
  drives: Drives,
  budget: SmallBudget,
) {
  _ = planned(pairs.map(((size, bits)) => Demand { size, weight: Int(bits >> 5) }), drives, budget)
}

type SeveralDrives = Int where 2 <= it <= 7

fn protects(placements: [Placement], demands: [Demand], required: Size) -> Bool {
  plain.ranks(demands)[..required].all(bar => placements[bar.position].strength >= 1)
}

test "required chunks are protected if any one class with them fits, and at no more risk" (
  pairs: [(SmallSize, u8); 10],
  drives: SeveralDrives,
  budget: u8,
) {
  demands = pairs.map(((size, weight)) => Demand { size, weight })
  required = each(1, 4, 10)
  placements = planned(demands, drives, budget, required)
  expect plain.overhead(placements, drives) <= budget
  for bar in plain.ranks(demands)[required - 1..] {
    for strength in 1..drives {
      policy = Policy { floor: 0, bars: List.filled(strength, bar) }
      left = plain.risk_if_affordable(demands, drives, budget, policy) else continue
      expect protects(placements, demands, required) and plain.risk(placements) <= left
    }
  }
}

// Trying every division can be lucky with its padding, so it gets a chunk less for each drive.
test "what the required chunks leave is spent as well as trying every division" {
  set_time_limit(120s)
  demands = long_tail(each(0..4), 80)
  budget = demands.sum(demand => demand.size) * each(56, 65) / 100
  placements = planned(demands, 3, budget, required: 70)
  expect protects(placements, demands, 70)
  least = least_possible_risk(demands, budget - 3 * 16_000, required: 70)
  expect plain.risk(placements) <= least < F64.infinity()
}

test "the budget for required chunks counts on lighter ones to fill their padding" {
  demands = List.filled_by(20, at => Demand { size: 100, weight: 1000 - at })
  expect budget_for(catalog_with(demands), 8, each(1, 7)) == 100
  expect budget_for(catalog_with(demands), 8, each(8, 14)) == 200
  expect budget_for(catalog_with(demands), 8, 15) == 400
}

fn check_budget_for(demands: [Demand], drives: DriveCount, required: Size) {
  budget = budget_for(catalog_with(demands), drives, required)
  one_class = plain.cheapest_class(demands, drives, required)
  expect if demands.size <= 20 { budget <= one_class } else { budget == one_class }
  for spare in [0, 1, budget / 10] {
    expect protects(planned(demands, drives, budget + spare, required), demands, required)
  }

  // No plan at all could do with less than their parity, and the rest is only padding.
  sizes = plain.ranks(demands)[..required].map(bar => Int(demands[bar.position].size))
  parity = sizes.sum().ceil_div(drives - 1)
  expect parity <= budget <= parity + drives * (sizes.max() else 0)
}

test "that budget or a larger one is enough, and no one class takes less" (
  pairs: [(SmallSize, u8); 10],
  drives: SeveralDrives,
) {
  demands = pairs.map(((size, weight)) => Demand { size, weight })
  check_budget_for(demands, drives, each(1, 4, 10))
}

test "so it is with many chunks, and on many drives" {
  set_time_limit(120s)
  check_budget_for(long_tail(each(0, 1), 300), each(3, 24), each(1, 40, 280))
}

test "every choice of classes is tried for up to 20 chunks" {
  set_time_limit(120s)
  var cheaper = 0
  for seed in 0..40 {
    var rng = random.new(seed)
    demands =
      List.filled_by(20, at => Demand { size: rng.between(1, 2 + at * at), weight: 20 - at })
    least =
      plain.every_choice(demands, 5, 20).map(choice => choice.0).min() else panic("there is one")
    expect budget_for(catalog_with(demands), 5, 20) == least
    expect protects(planned(demands, 5, least, 20), demands, 20)
    cheaper += Int(least < plain.cheapest_class(demands, 5, 20))
  }

  expect cheaper > 0
}
