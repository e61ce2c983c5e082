// Chooses the parity classes that leave the least at risk within a budget.
//
// The ranking proposes policies, in floating point and without regard to padding, and the forecast
// says which would fit. The best is then laid out, and only its real overhead decides.
import parallel
import ./blueprint
import ./catalog { Catalog }
import ./forecast { Forecast }
import ./full_search
import ./layout { DriveCount, Layout, Policy, extra_space, heavier_is_never_weaker }
import ./ranking { Ranking }

// This finds the allowance to within 1/4096 of the budget.
const bisections = 12

const no_parity = Policy { floor: 0 }

// The `required` heaviest chunks all get parity, unless no plan that gives them it is found to fit.
pub fn choose(
  catalog: Catalog,
  drives: DriveCount,
  budget: Size,
  required: Size = 0,
) -> (Policy, Layout) {
  claim result.0.suits(drives)
  claim result.1.strengths.size == catalog.chunks.size
    and result.1.drives.size == catalog.chunks.size
  claim every chunk in result.1.placements(catalog) { chunk.drive + chunk.strength < drives }
  claim result.1.placements(catalog) == blueprint.of(catalog, drives, result.0).placements()
  claim heavier_is_never_weaker(result.1.placements(catalog))
  claim extra_space(result.1.placements(catalog), drives) <= budget

  for policy in proposals(catalog, drives, budget, required) {
    placed = layout.place(catalog, drives, policy)
    if placed.overhead(catalog, drives) <= budget { return (policy, placed) }
  }

  unprotected = layout.place(catalog, drives, no_parity)
  proof layout.no_parity_takes_no_space(unprotected.placements(catalog), drives)
  (no_parity, unprotected)
}

// Returns a budget with which `choose` protects the required chunks. For a few chunks, it's the
// least there is. Otherwise it's the least that any one class with them takes, and `choose` misses
// none.
pub fn budget_for(catalog: Catalog, drives: DriveCount, required: Size) -> Size {
  ranked = Ranking.new(catalog, drives, required)
  forecast = Forecast.new(catalog, ranked)
  if catalog.chunks.size > full_search.max_chunks { return forecast.cheapest_class() }
  full_search.cheapest(forecast).overhead
}

// Each class has its own padding, so a plan with fewer classes can be the better one. This proposes
// the best plan with a single class, one for each stronger class that could be on top, and any that
// could beat those with parity for only one class. Those that leave the least at risk come first.
fn proposals(catalog: Catalog, drives: DriveCount, budget: Size, required: Size) -> List<Policy> {
  ranked = Ranking.new(catalog, drives, required)
  forecast = Forecast.new(catalog, ranked)
  ideal = ranked.policy_for(budget, u8(drives - 1))

  // The ranking's rounding may have just missed a single class that fits exactly.
  var even = Policy { floor: u8(min(Int(ideal.floor) + 1, drives - 1)) }
  while forecast.overhead(even) > budget { even.floor -= 1 }

  stronger = parallel.filled_by(max(ideal.top() - even.floor, 0), above => {
    best_with_top(forecast, budget, u8(even.floor + above + 1))
  })

  var rated = ([no_parity, even] + stronger).map(policy => (forecast.risk(policy), copy policy))
  least_risk = rated.min_by(pair => pair.0)?.0 else panic("no parity is always proposed")
  narrower = parallel.filled_by(drives - 1, below => {
    best_with_one_class(forecast, budget, u8(below + 1), least_risk)
  })

  for policy in narrower { rated.push((forecast.risk(policy), copy policy)) }

  // Several classes may still fit the required chunks. That's a last resort, since a sample that
  // has a plan without it has to keep that plan.
  if catalog.chunks.size <= full_search.max_chunks and rated.all(pair => pair.0 == F64.infinity()) {
    if full_search.safest(forecast, budget) is some(policy) { return [policy] }
  }

  rated.sorted_by(pair => pair.0).map(pair => copy pair.1)
}

// Where most of the budget goes on padding, bisection can pass over every class that fits. This
// misses none, unless it couldn't beat this risk even with no padding.
fn best_with_one_class(
  forecast: Forecast,
  budget: Size,
  strength: u8,
  risk_to_beat: F64,
) -> Policy {
  ranked = forecast.ranked
  unpadded = ranked.one_class(ranked.count_within(budget, strength), strength)
  if forecast.risk(unpadded) >= risk_to_beat { return no_parity }
  ranked.one_class(forecast.largest_class(strength, budget), strength)
}

// Lowers the allowance for parity until the padding fits in the budget too.
fn best_with_top(forecast: Forecast, budget: Size, top: u8) -> Policy {
  var best = no_parity, least_risk = F64.infinity()
  var fits = 0, too_much = budget, allowance = budget
  for _ in 0..=bisections {
    policy = forecast.ranked.policy_for(allowance, top)
    if forecast.overhead(policy) <= budget {
      left = forecast.risk(policy)
      if left < least_risk { (best, least_risk) = (policy, left) }
      fits = allowance
    } else {
      too_much = allowance
    }

    if too_much - fits <= 1 { break }
    allowance = (fits + too_much) / 2
  }

  best
}
