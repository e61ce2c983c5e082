// Chooses the parity classes that leave the least at risk within a budget.
//
// The quick search proposes policies. Several classes may fit the required chunks where none of
// those does, so a sample with few chunks then gets the full search. The best policy is laid out,
// and only its real overhead decides.
import ./blueprint
import ./catalog { Catalog }
import ./forecast { Forecast }
import ./full_search
import ./layout { DriveCount, Layout, Policy, extra_space, heavier_is_never_weaker, no_parity }
import ./quick_search
import ./ranking { Ranking }

// The `required` heaviest chunks all get parity, unless no plan that gives them it is found to fit.
pub fn choose(
  catalog: Catalog,
  drives: DriveCount,
  budget: Size,
  required: Size = 0,
) -> (Policy, Layout) {
  claim result.0.suits(drives)
  claim result.1.strengths.size == catalog.chunks.size
    and result.1.drives.size == catalog.chunks.size
  claim every chunk in result.1.placements(catalog) { chunk.drive + chunk.strength < drives }
  claim result.1.placements(catalog) == blueprint.of(catalog, drives, result.0).placements()
  claim heavier_is_never_weaker(result.1.placements(catalog))
  claim extra_space(result.1.placements(catalog), drives) <= budget

  for policy in proposals(catalog, drives, budget, required) {
    placed = layout.place(catalog, drives, policy)
    if placed.overhead(catalog, drives) <= budget { return (policy, placed) }
  }

  unprotected = layout.place(catalog, drives, no_parity)
  proof layout.no_parity_takes_no_space(unprotected.placements(catalog), drives)
  (no_parity, unprotected)
}

// Returns the policies to try, best first. The full search is a last resort, even where it would
// leave less at risk, since using it any sooner would change the plans that samples get.
fn proposals(catalog: Catalog, drives: DriveCount, budget: Size, required: Size) -> List<Policy> {
  ranked = Ranking.new(catalog, drives, required)
  forecast = Forecast.new(catalog, ranked)
  quick = quick_search.proposals(forecast, budget)
  if quick.any(policy => forecast.protects_required(policy)) { return quick }
  if full_search.safest(forecast, budget) is some(policy) { [policy] } else { quick }
}

// Returns a budget with which `choose` protects the required chunks. If the full search can tell,
// it's the least there is. Otherwise it's the least that any one class with them takes, since the
// quick search misses no such class.
pub fn budget_for(catalog: Catalog, drives: DriveCount, required: Size) -> Size {
  ranked = Ranking.new(catalog, drives, required)
  forecast = Forecast.new(catalog, ranked)
  full_search.least_overhead(forecast) else forecast.cheapest_class()
}
