// Checks a saved plan and finds what it loses, a page of chunks at a time.
//
// A page has its own copy of the reference lists that it needs, and the plan says how many bytes
// each page has in each class. So any core can lay out any page, in memory that stays in its cache.
// Each page then has to agree with what was said of it.
import ./catalog { Catalog, Chunk }
import ./layout { Class, DriveCount, Policy, Share }
import ./plan { Plan, lists_of_lost_chunks }
import ./references { ListId, ReferenceLists, RunningTotals, Span }

// Every page but the last has this many chunks.
pub const page_size = 2048

// Its chunks' lists are numbered within the page.
pub data Page { chunks: List<Chunk>, spans: List<Span>, starts: List<Size> }

// What a page needs to know about the whole plan. `dealt` has a row for each page and one for the
// end, with the bytes that come before it in each class.
pub data Outline {
  drives: DriveCount,
  policy: Policy,
  downloads: RunningTotals,
  dealt: List<List<Size>>,
}

// `lost` has the releases that depend on a lost chunk.
pub data Findings { shares: List<Share>, lost: List<Span> }

pub fn page_count(chunks: Size) -> Size { chunks.ceil_div(page_size) }

// The positions in the catalog at which a page starts and ends.
pub fn bounds_of(number: Size, chunks: Size) -> (Size, Size) {
  (number * page_size, min((number + 1) * page_size, chunks))
}

pub fn Page.of(catalog: Catalog, number: Size) -> Page {
  (first, end) = bounds_of(number, catalog.chunks.size)
  var page = Page { chunks: copy catalog.chunks[first..end], spans: [], starts: [0] }

  // Lists are numbered as they're first used, so a page's are close together.
  lowest = page.chunks.min_by(chunk => chunk.dependents)?.dependents else 0
  var renumbered = List<ListId?>()
  for edit chunk in page.chunks {
    renumbered.grow_to(Int(chunk.dependents - lowest) + 1, none)
    edit list = renumbered[chunk.dependents - lowest]
    id = list else u32(page.starts.size - 1)
    if list is none {
      list = id
      page.spans.extend(catalog.lists.spans_of(chunk.dependents))
      page.starts.push(page.spans.size)
    }

    chunk.dependents = id
  }

  page
}

// The bytes that a page has in each class.
pub fn class_bytes(plan: Plan, number: Size) -> List<Size> {
  (first, end) = bounds_of(number, plan.catalog.chunks.size)
  var bytes: List<Size> = List.filled(plan.policy.top() + 1, 0)
  for at in first..end {
    bytes[plan.layout.strengths[at]] += plan.catalog.chunks[at].size
  }

  bytes
}

// Returns none if the page's parts don't fit together, or don't fit the outline.
pub fn Page.inspect(take self, outline: Outline, number: Size, is_down: [Bool]) -> Findings? {
  Page { chunks, spans, starts } = take self
  lists = try ReferenceLists.restore(spans, starts, outline.downloads.count())
  if not catalog.have_lists(chunks, lists) { return none }

  weights = lists.totals(outline.downloads)
  (strengths, bytes) = outline.policy.classify(chunks, weights, number * page_size)
  (before, after) = (outline.dealt[number], outline.dealt[number + 1])
  for strength, start in before {
    if start + bytes[strength] != after[strength] { return none }
  }

  (drives, shares) = layout.deal(chunks, strengths, before, outline.totals(), outline.drives)

  var lost = List<Span>()

  // A page is on only a few drives, so most have nothing to lose.
  failures = is_down.count(down => down)
  if shares.any(share => share.bytes > 0 and is_down[share.drive] and failures > share.strength) {
    for list, is_lost in lists_of_lost_chunks(chunks, strengths, drives, lists.count(), is_down) {
      if is_lost { lost.extend(lists.spans_of(list)) }
    }
  }

  Findings { shares, lost }
}

fn Outline.totals(self) -> [Size] { @dealt[@dealt.size - 1] }

// Takes the findings of all the pages, in order.
pub fn Outline.classes(self, findings: [Findings]) -> List<Class> {
  var classes = List.filled_by(@totals().size, strength => {
    Class { strength: u8(strength), bytes: @totals()[strength], loads: List.filled(@drives, 0) }
  })

  for found in findings {
    for share in found.shares { classes[share.strength].loads[share.drive] += share.bytes }
  }

  classes
}

// Returns, for each release, whether it survives.
pub fn Outline.survivors(self, findings: [Findings]) -> List<Bool> {
  lost = findings.flat_map(found => copy found.lost)
  references.covered(lost, @downloads.count()).map(is_broken => not is_broken)
}

// Each page keeps its own lists.
pub fn join(take pages: List<Page>) -> Page {
  var all = Page { chunks: [], spans: [], starts: [0] }
  all.chunks.reserve(pages.size * page_size)
  for page in take pages {
    (first_list, first_span) = (u32(all.starts.size - 1), all.spans.size)
    for chunk in page.chunks {
      all.chunks.push(Chunk { ..chunk, dependents: first_list + chunk.dependents })
    }

    for start in page.starts[1..] { all.starts.push(first_span + start) }
    all.spans.extend(page.spans)
  }

  all
}
