// A catalog with a place for each chunk, and what survives in it when drives fail.
import ./blueprint { Blueprint, can_be_read_or_rebuilt }
import ./catalog { Catalog, Chunk }
import ./layout { DriveCount, Layout, Policy, extra_space, heavier_is_never_weaker }
import ./planner
import ./references { includes }

pub type Plan {
  pub readonly catalog: Catalog,
  pub readonly drives: DriveCount,
  pub readonly budget: Size,
  pub readonly policy: Policy,
  pub readonly layout: Layout,
}
  claim @layout.strengths.size == @catalog.chunks.size
    and @layout.drives.size == @catalog.chunks.size
  claim every chunk in @layout.placements(@catalog) { chunk.drive + chunk.strength < @drives }
  claim extra_space(@layout.placements(@catalog), @drives) <= @budget
  claim heavier_is_never_weaker(@layout.placements(@catalog))
  claim @layout.placements(@catalog) == blueprint.of(@catalog, @drives, @policy).placements()

pub spec fn Plan.blueprint(self) -> Blueprint { blueprint.of(@catalog, @drives, @policy) }

pub fn Plan.new(take catalog: Catalog, drives: DriveCount, budget: Size) -> Plan {
  claim result.budget == budget and result.drives == drives and result.catalog == catalog

  (policy, placed) = planner.choose(catalog, drives, budget)
  Plan { catalog, drives, budget, policy, layout: placed }
}

// `enough` is a budget with which the releases would be protected.
pub type Unprotectable = one_drive | over_budget(enough: Size)

// Returns a plan in which every chunk of these releases has parity. If this is one, it's unchanged.
pub fn Plan.protecting(take self, releases: [Size]) -> Plan {
  spec given = old self
  claim if succeeds {
    result.budget == given.budget
      and result.drives == given.drives
      and result.catalog == given.catalog
      and every release in releases { result.blueprint().protects(release) }
  }

  claim if releases.all(release => given.blueprint().protects(release)) {
    succeeds and result == given
  }

  is_needed = @catalog.chunks_in(releases)
  prove every at, strength in @layout.strengths { strength == @blueprint().strength(at) }
  prove every at, chunk in @blueprint().chunks {
    is_needed[at] == any release in releases { includes(chunk.releases, release) }
  }

  if has_parity(@layout, is_needed) { return self }
  if @drives == 1 { fail Unprotectable.one_drive }

  // A heavier chunk is never weaker, so all that rank above the last needed one are required too.
  last = @catalog.heaviest_first().find_last_where(position => is_needed[position])
    else panic("a needed chunk had no parity")
  (policy, placed) = planner.choose(@catalog, @drives, @budget, required: last + 1)
  if not has_parity(placed, is_needed) {
    fail Unprotectable.over_budget(planner.budget_for(@catalog, @drives, required: last + 1))
  }

  Plan { ..self, policy, layout: placed }
}

fn has_parity(placed: Layout, is_needed: [Bool]) -> Bool {
  claim result
    == every at, strength in placed.strengths { is_needed.get(at) != true or strength >= 1 }

  for at, strength in placed.strengths {
    if is_needed[at] and strength == 0 { return false }
  }

  true
}

// Lays out a saved policy again. Returns none if it doesn't fit the drives and the budget.
pub fn Plan.restore(
  take catalog: Catalog,
  drives: DriveCount,
  budget: Size,
  take policy: Policy,
) -> Plan? {
  claim if result is some(plan) {
    plan.blueprint() == blueprint.of(catalog, drives, policy) and plan.budget == budget
  }

  if not policy.suits(drives) { return none }
  placed = layout.place(catalog, drives, policy)
  if placed.overhead(catalog, drives) > budget { return none }

  Plan { catalog, drives, budget, policy, layout: placed }
}

// Returns, for each release, whether it survives the failure of the drives that are down.
pub fn Plan.survivors(self, is_down: [Bool]) -> List<Bool> {
  require is_down.size == @drives
  claim result.size == @catalog.downloads.size
  claim every release, survives in result {
    survives == every at, chunk in @catalog.chunks {
      if includes(@catalog.lists.members(chunk.dependents), release) {
        can_be_read_or_rebuilt(@layout.strengths[at], @layout.drives[at], is_down)
      }
    }
  }

  claim every release, survives in result { survives == @blueprint().survives(release, is_down) }

  // No release is given up for lost while all the drives work.
  claim if not is_down.has(true) { result.all(survives => survives) }

  // When every drive is gone, no release that has a chunk is said to survive.
  claim if not is_down.has(false) {
    every release, survives in result {
      every chunk in @catalog.chunks {
        not (survives and includes(@catalog.lists.members(chunk.dependents), release))
      }
    }
  }

  lost = lists_of_lost_chunks(
    @catalog.chunks,
    @layout.strengths,
    @layout.drives,
    @catalog.lists.count(),
    is_down,
  )
  broken = @catalog.lists.union(lost, @catalog.downloads.size)
  broken.map(is_broken => not is_broken)
}

// Returns, for each reference list, whether it belongs to a chunk that's lost.
pub fn lists_of_lost_chunks(
  chunks: [Chunk],
  strengths: [u8],
  drives: [u8],
  list_count: Size,
  is_down: [Bool],
) -> List<Bool> {
  require strengths.size == chunks.size, drives.size == chunks.size
  claim result.size == list_count
  claim every at, chunk in chunks {
    can_be_read_or_rebuilt(strengths[at], drives[at], is_down)
      or result.get(chunk.dependents) == true
  }

  claim every list, is_marked in result {
    not is_marked or any at, chunk in chunks {
      chunk.dependents == list and not can_be_read_or_rebuilt(strengths[at], drives[at], is_down)
    }
  }

  failures = is_down.count(down => down)

  var marked = List.filled(list_count, false)
  for at, chunk in chunks {
    marked[chunk.dependents] |= is_down[drives[at]] & (failures > strengths[at])
  }

  marked
}
