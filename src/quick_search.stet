// Proposes a few good policies, for a sample of any size.
//
// The ranking suggests policies, in floating point and without regard to padding, and the forecast
// says which would fit.
import parallel
import ./forecast { Forecast }
import ./layout { Policy, no_parity }

// This finds the allowance to within 1/4096 of the budget.
const bisections = 12

// Each class has its own padding, so a plan with fewer classes can be the better one. This proposes
// the best plan with a single class, one for each stronger class that could be on top, and any that
// could beat those with parity for only one class. Those that leave the least at risk come first.
pub fn proposals(forecast: Forecast, budget: Size) -> List<Policy> {
  ranked = forecast.ranked
  ideal = ranked.policy_for(budget, u8(ranked.drives - 1))

  // The ranking's rounding may have just missed a single class that fits exactly.
  var even = Policy { floor: u8(min(Int(ideal.floor) + 1, ranked.drives - 1)) }
  while forecast.overhead(even) > budget { even.floor -= 1 }

  stronger = parallel.filled_by(max(ideal.top() - even.floor, 0), above => {
    best_with_top(forecast, budget, u8(even.floor + above + 1))
  })

  var rated = ([no_parity, even] + stronger).map(policy => (forecast.risk(policy), copy policy))
  least_risk = rated.min_by(pair => pair.0)?.0 else panic("no parity is always proposed")
  narrower = parallel.filled_by(ranked.drives - 1, below => {
    best_with_one_class(forecast, budget, u8(below + 1), least_risk)
  })

  for policy in narrower { rated.push((forecast.risk(policy), copy policy)) }
  rated.sorted_by(pair => pair.0).map(pair => copy pair.1)
}

// Where most of the budget goes on padding, bisection can pass over every class that fits. This
// misses none, unless it couldn't beat this risk even with no padding.
fn best_with_one_class(
  forecast: Forecast,
  budget: Size,
  strength: u8,
  risk_to_beat: F64,
) -> Policy {
  ranked = forecast.ranked
  unpadded = ranked.one_class(ranked.count_within(budget, strength), strength)
  if forecast.risk(unpadded) >= risk_to_beat { return no_parity }
  ranked.one_class(forecast.largest_class(strength, budget), strength)
}

// Lowers the allowance for parity until the padding fits in the budget too.
fn best_with_top(forecast: Forecast, budget: Size, top: u8) -> Policy {
  var best = no_parity, least_risk = F64.infinity()
  var fits = 0, too_much = budget, allowance = budget
  for _ in 0..=bisections {
    policy = forecast.ranked.policy_for(allowance, top)
    if forecast.overhead(policy) <= budget {
      left = forecast.risk(policy)
      if left < least_risk { (best, least_risk) = (policy, left) }
      fits = allowance
    } else {
      too_much = allowance
    }

    if too_much - fits <= 1 { break }
    allowance = (fits + too_much) / 2
  }

  best
}
