// Checks a saved plan and finds what it loses, a page of chunks at a time.
//
// A page has its own copy of the reference lists that it needs, and the plan says how many bytes
// each page has in each class. So any core can lay out any page, in memory that stays in its cache.
// Each page then has to agree with what was said of it.
part proofs/pages

import ./blueprint { Blueprint, Listed, can_be_read_or_rebuilt }
import ./catalog { Chunk }
import ./layout { Class, DriveCount, Policy, Share }
import ./plan { Plan, lists_of_lost_chunks }
import ./references { ListId, ReferenceLists, RunningTotals, Span, includes, spans_in }

// Every page but the last has this many chunks.
pub const page_size = 2048

// Its chunks' lists are numbered within the page.
pub data Page { chunks: List<Chunk>, spans: List<Span>, starts: List<Size> }

// What a page needs to know about the whole plan. `dealt` has a row for each page and one for the
// end, with the bytes that come before it in each class.
pub data Outline {
  drives: DriveCount,
  policy: Policy,
  downloads: RunningTotals,
  dealt: List<List<Size>>,
}

// `lost` has the releases that depend on a lost chunk.
pub data Findings { shares: List<Share>, lost: List<Span> }

pub fn page_count(chunks: Size) -> Size { chunks.ceil_div(page_size) }

// The positions in the catalog at which a page starts and ends.
pub fn bounds_of(number: Size, chunks: Size) -> (Size, Size) {
  (number * page_size, min((number + 1) * page_size, chunks))
}

// The blueprint's chunks that are on this page.
pub spec fn page_of(whole: Blueprint, number: Int) -> [Listed] {
  whole.chunks[start_of(whole, number)..start_of(whole, number + 1)]
}

pub spec fn start_of(whole: Blueprint, number: Int) -> Int {
  (number * page_size).clamp(0, whole.chunks.size)
}

pub spec fn Page.listed(self) -> [Listed] { blueprint.listed(@chunks, @spans, @starts) }

// This takes nothing in `dealt` on trust, apart from its shape and the zeros that it starts with.
pub spec fn Outline.is_of(self, whole: Blueprint) -> Bool {
  @drives == whole.drives
    and @policy.floor == whole.floor
    and @policy.bars == whole.bars
    and whole.floor + whole.bars.size < whole.drives
    and @downloads.amounts == whole.downloads
    and @dealt.size == whole.chunks.size.ceil_div(page_size) + 1
    and (every row in @dealt { row.size == whole.floor + whole.bars.size + 1 })
    and every bytes in @dealt[0] { bytes == 0 }
}

// Whether its lists take up all of its spans, and each of its chunks has one.
pub spec fn Page.is_sound(self) -> Bool {
  references.are_lists(@spans, @starts)
    and every chunk in @chunks { chunk.dependents < @starts.size - 1 }
}

pub spec fn are_pages_of(pages: [Page], whole: Blueprint) -> Bool {
  pages.size == whole.chunks.size.ceil_div(page_size)
    and every number, page in pages { page.is_sound() and page.listed() == page_of(whole, number) }
}

pub fn split(plan: Plan) -> List<Page> {
  claim are_pages_of(result, plan.blueprint())

  List.filled_by(page_count(plan.catalog.chunks.size), number => {
    (first, end) = bounds_of(number, plan.catalog.chunks.size)
    Page.of(plan.catalog.chunks[first..end], plan.catalog.lists)
  })
}

fn Page.of(chunks: [Chunk], lists: ReferenceLists) -> Page {
  claim result.is_sound()
  claim result.listed() == blueprint.listed(chunks, lists.spans, lists.starts)

  var page = Page { chunks: copy chunks, spans: [], starts: [0] }

  // Lists are numbered as they're first used, so a page's are close together.
  lowest = chunks.min_by(chunk => chunk.dependents)?.dependents else 0
  var renumbered = List<ListId?>()
  for at, chunk in chunks {
    invariant page.chunks.size == chunks.size
      and Page { ..page, chunks: page.chunks[..at] }.is_sound()
    invariant every slot, known in renumbered {
      if known is some(id) {
        id < page.starts.size - 1
          and spans_in(page.spans, page.starts, id) == lists.members(lowest + slot)
      }
    }

    invariant every earlier in 0..chunks.size { page.chunks[earlier].size == chunks[earlier].size }
    invariant every earlier in 0..at {
      spans_in(page.spans, page.starts, page.chunks[earlier].dependents)
        == lists.members(chunks[earlier].dependents)
    }

    renumbered.grow_to(Int(chunk.dependents - lowest) + 1, none)
    edit list = renumbered[chunk.dependents - lowest]
    id = list else u32(page.starts.size - 1)
    if list is none {
      list = id
      proof references.one_more_list(page.spans, page.starts, lists.members(chunk.dependents))
      page.spans.extend(lists.spans_of(chunk.dependents))
      page.starts.push(page.spans.size)
    }

    page.chunks[at].dependents = id
  }

  page
}

// The bytes that a page has in each class.
pub fn class_bytes(plan: Plan, number: Size) -> List<Size> {
  claim result.size == plan.policy.top() + 1

  (first, end) = bounds_of(number, plan.catalog.chunks.size)
  var bytes: List<Size> = List.filled(plan.policy.top() + 1, 0)
  for at in first..end {
    bytes[plan.layout.strengths[at]] += plan.catalog.chunks[at].size
  }

  bytes
}

// Whether these are one page's findings. Its bytes in each class are as the outline says. If the
// outline is right about the other pages too, then its shares and its losses are the blueprint's.
pub spec fn Outline.has_found(
  self,
  found: Findings,
  whole: Blueprint,
  number: Int,
  is_down: [Bool],
) -> Bool {
  opaque

  if not (@is_of(whole) and 0 <= number < @dealt.size - 1) { return false }
  (first, end) = (start_of(whole, number), start_of(whole, number + 1))
  (before, after) = (@dealt[number], @dealt[number + 1])
  (every strength in 0..before.size {
    after[strength] - before[strength]
      == whole.bytes_before(end, strength) - whole.bytes_before(first, strength)
  })
    and if whole.has_dealt(first, before)
        and whole.has_dealt(whole.chunks.size, @dealt[@dealt.size - 1]) {
          whole.has_shares(first, end, found.shares)
            and whole.has_losses(first, end, found.lost, is_down)
        }
}

pub spec fn Outline.has_found_all(
  self,
  findings: [Findings],
  whole: Blueprint,
  is_down: [Bool],
) -> Bool {
  @is_of(whole)
    and findings.size == @dealt.size - 1
    and every number, found in findings { @has_found(found, whole, number, is_down) }
}

// Returns none if the page's parts don't fit together, or don't fit the outline.
pub fn Page.inspect(take self, outline: Outline, number: Size, is_down: [Bool]) -> Findings? {
  require is_down.size == outline.drives
  claim result is none or (old self).is_sound()
  claim every whole: Blueprint {
    if result is some(found)
        and outline.is_of(whole)
        and (old self).listed() == page_of(whole, number) {
      outline.has_found(found, whole, number, is_down)
    }
  }

  spec on_page = @listed()
  Page { chunks, spans, starts } = take self
  lists = try ReferenceLists.restore(spans, starts, outline.downloads.count())
  if not catalog.have_lists(chunks, lists) { return none }

  weights = lists.totals(outline.downloads)
  (strengths, bytes) = outline.policy.classify(chunks, weights, number * page_size)
  (before, after) = (outline.dealt[number], outline.dealt[number + 1])
  for strength, start in before {
    if start + bytes[strength] != after[strength] { return none }
  }

  (drives, shares) = layout.deal(chunks, strengths, before, outline.totals(), outline.drives)
  spec wanted = layout.drives_for(chunks, strengths, before, outline.totals(), outline.drives)

  // A page is on only a few drives, so most have nothing to lose.
  failures = is_down.count(down => down)
  may_lose =
    shares.any(share => share.bytes > 0 and is_down[share.drive] and failures > share.strength)
  prove every at in 0..chunks.size {
    may_lose or can_be_read_or_rebuilt(strengths[at], drives[at], is_down)
  } by {
    layout.chunk_is_in_a_share(chunks, strengths, wanted, shares, at)
  }

  lost = if may_lose {
    lists.spans_of_marked(lists_of_lost_chunks(chunks, strengths, drives, lists.count(), is_down))
  } else {
    []
  }

  prove every at in 0..chunks.size {
    on_page[at].size == chunks[at].size
      and on_page[at].releases == lists.members(chunks[at].dependents)
  }

  prove is_what_breaks(lost, on_page, strengths, wanted, outline.downloads.count(), is_down)
  found = Findings { shares, lost }
  prove every whole: Blueprint {
    if outline.is_of(whole) and on_page == page_of(whole, number) {
      outline.has_found(found, whole, number, is_down)
    }
  } by {
    page_agrees(outline, found, whole, number, is_down, chunks, strengths)
  }

  found
}

fn Outline.totals(self) -> [Size] { @dealt[@dealt.size - 1] }

// Takes the findings of all the pages, in order.
pub fn Outline.classes(self, findings: [Findings]) -> List<Class> {
  require @totals().size <= 256
  claim result.size == @totals().size
  claim every strength, class in result {
    class.strength == strength
      and class.bytes == @totals()[strength]
      and class.loads.size == @drives
      and every drive, bytes in class.loads { bytes == bytes_found(findings, strength, drive) }
  }

  var classes = List.filled_by(@totals().size, strength => {
    Class { strength: u8(strength), bytes: @totals()[strength], loads: List.filled(@drives, 0) }
  })

  for number, found in findings {
    invariant classes.size == @totals().size and every strength, class in classes {
      class.strength == strength
        and class.bytes == @totals()[strength]
        and class.loads.size == @drives
        and every drive, bytes in class.loads {
          bytes == bytes_found(findings[..number], strength, drive)
        }
    }

    for at, share in found.shares {
      invariant classes.size == @totals().size and every strength, class in classes {
        class.strength == strength
          and class.bytes == @totals()[strength]
          and class.loads.size == @drives
          and every drive, bytes in class.loads {
            bytes
              == bytes_found(findings[..number], strength, drive)
                + layout.share_bytes(found.shares[..at], strength, drive)
          }
      }

      classes[share.strength].loads[share.drive] += share.bytes
    }
  }

  classes
}

spec fn bytes_found(findings: [Findings], strength: Int, drive: Int) -> Int {
  findings.sum(found => layout.share_bytes(found.shares, strength, drive))
}

// Returns the bytes of parity and padding in all the classes.
pub fn Outline.overhead(self, findings: [Findings]) -> Int {
  claim every whole: Blueprint {
    every is_down: List<Bool> {
      if @has_found_all(findings, whole, is_down) { result == whole.extra_space() }
    }
  }

  classes = @classes(findings)
  prove every whole: Blueprint {
    every is_down: List<Bool> {
      if @has_found_all(findings, whole, is_down) {
        classes.sum(class => class.extra()) == whole.extra_space()
      }
    }
  } by {
    shares_add_up(self, findings, whole, is_down, classes)
  }

  layout.overhead_of(classes)
}

// Returns, for each release, whether it survives.
pub fn Outline.survivors(self, findings: [Findings]) -> List<Bool> {
  claim result.size == @downloads.amounts.size
  claim every whole: Blueprint {
    every is_down: List<Bool> {
      if @has_found_all(findings, whole, is_down) {
        every release, survives in result { survives == whole.survives(release, is_down) }
      }
    }
  } by {
    losses_add_up(self, findings, whole, is_down)
  }

  var lost = List<Span>()
  for number, found in findings {
    invariant every release in 0..@downloads.count() {
      includes(lost, release)
        == any earlier in 0..number { includes(findings[earlier].lost, release) }
    }

    lost.extend(found.lost)
  }

  references.covered(lost, @downloads.count()).map(is_broken => not is_broken)
}

// Each page keeps its own lists.
pub fn join(take pages: List<Page>) -> Page {
  claim every whole: Blueprint {
    if are_pages_of(old pages, whole) { result.listed() == whole.chunks }
  }

  spec given = pages
  var all = Page { chunks: [], spans: [], starts: [0] }
  all.chunks.reserve(pages.size * page_size)
  for number, page in take pages {
    invariant every whole: Blueprint {
      if are_pages_of(given, whole) {
        all.is_sound() and all.listed() == whole.chunks[..start_of(whole, number)]
      }
    }

    all.append(page)
  }

  all
}

fn Page.append(edit self, page: Page) {
  claim if (old self).is_sound() and page.is_sound() {
    @is_sound() and @listed() == (old self).listed() + page.listed()
  } by {
    appending_keeps_lists(old self, page, self)
  }

  (first_list, first_span) = (u32(@starts.size - 1), @spans.size)
  for chunk in page.chunks {
    @chunks.push(Chunk { ..chunk, dependents: first_list + chunk.dependents })
  }

  for start in page.starts[1..] { @starts.push(first_span + start) }
  @spans.extend(page.spans)
}
