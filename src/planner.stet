// Chooses the parity classes that leave the least at risk within a budget.
//
// The ranking proposes policies, in floating point and without regard to padding. Each is then laid
// out, and only its exact overhead decides whether it fits.
import parallel
import ./catalog { Catalog }
import ./layout { DriveCount, Layout, Policy }
import ./ranking { Ranking }

// This finds the allowance to within 1/4096 of the budget.
const bisections = 12

const no_parity = Policy { floor: 0 }

pub fn choose_policy(catalog: Catalog, drives: DriveCount, budget: Size) -> Policy {
  tested claim result.suits(drives)
  tested claim layout.overhead(layout.place(catalog, drives, result).classes) <= budget

  var best = no_parity, least_risk = risk(catalog, layout.place(catalog, drives, no_parity))
  for policy in proposals(catalog, drives, budget) {
    if risk_if_affordable(catalog, drives, budget, policy) is some(left) and left < least_risk {
      best = policy
      least_risk = left
    }
  }

  best
}

// The downloads that each chunk's loss would break, times how likely that loss is.
fn risk(catalog: Catalog, placed: Layout) -> F64 {
  var stakes = [0.0; 256], total = 0.0
  for at, strength in placed.strengths { stakes[strength] += ranking.stake(catalog.weight_at(at)) }
  for strength, stake in stakes { total += stake * ranking.exposure(u8(strength)) }
  total
}

fn risk_if_affordable(catalog: Catalog, drives: DriveCount, budget: Size, policy: Policy) -> F64? {
  tested claim if result is not none {
    policy.suits(drives)
      and layout.overhead(layout.place(catalog, drives, policy).classes) <= budget
  }

  placed = layout.place(catalog, drives, policy)
  if layout.overhead(placed.classes) <= budget { risk(catalog, placed) } else { none }
}

// Each class has its own padding, so a plan with fewer classes can be the better one. This proposes
// the best plan with a single class, and then one for each stronger class that could be on top.
fn proposals(catalog: Catalog, drives: DriveCount, budget: Size) -> List<Policy> {
  ranked = Ranking.new(catalog, drives)
  ideal = ranked.policy_for(budget, u8(drives - 1))

  // The ranking's rounding may have just missed a single class that fits exactly.
  var even = Policy { floor: u8(min(Int(ideal.floor) + 1, drives - 1)) }
  while risk_if_affordable(catalog, drives, budget, even) is none { even.floor -= 1 }

  stronger = parallel.filled_by(max(ideal.top() - even.floor, 0), above => {
    best_with_top(catalog, drives, budget, ranked, u8(even.floor + above + 1))
  })

  [even] + stronger
}

// Lowers the allowance for parity until the padding fits in the budget too.
fn best_with_top(
  catalog: Catalog,
  drives: DriveCount,
  budget: Size,
  ranked: Ranking,
  top: u8,
) -> Policy {
  var best = no_parity, least_risk = F64.infinity()
  var fits = 0, too_much = budget, allowance = budget
  for _ in 0..=bisections {
    policy = ranked.policy_for(allowance, top)
    if risk_if_affordable(catalog, drives, budget, policy) is some(left) {
      if left < least_risk { (best, least_risk) = (policy, left) }
      fits = allowance
    } else {
      too_much = allowance
    }

    if too_much - fits <= 1 { break }
    allowance = (fits + too_much) / 2
  }

  best
}
