// Compact lists of the releases that refer to each chunk.
//
// A chunk tends to last through consecutive versions of a package, so a list is made of spans of
// releases, and any number of chunks can share one list. A question about all the lists takes one
// pass over the spans, however many references they stand for.
part proofs/references

import splitmix

// Releases are numbered from 0, in the order that they're added. So are lists.
pub type ReleaseId = u32
pub type ListId = u32

pub type Amount = Int where it >= 0

// The releases from `first` to `last`, including both.
pub data Span { first: ReleaseId, last: ReleaseId }

// List n has the spans from `starts[n]` up to `starts[n + 1]`.
pub type ReferenceLists {
  pub readonly spans: List<Span>,
  pub readonly starts: List<Size>,
  pub readonly release_count: Size,
}
  claim @starts.size > 0 and every list in 0..@starts.size - 1 {
    @starts[list] < @starts[list + 1] <= @spans.size
      and is_ascending(@spans[@starts[list]..@starts[list + 1]], @release_count)
  }

// A list that ascends has no release twice.
pub spec fn is_ascending(spans: [Span], release_count: Int) -> Bool {
  every at, span in spans {
    span.first <= span.last < release_count and (at == 0 or spans[at - 1].last < span.first)
  }
}

pub spec fn ReferenceLists.members(self, list: Int) -> [Span] {
  if 0 <= list < @starts.size - 1 { @spans[@starts[list]..@starts[list + 1]] } else { [] }
}

// The same, for lists that haven't been checked.
pub spec fn spans_in(spans: [Span], starts: [Size], list: Int) -> [Span] {
  if 0 <= list < starts.size - 1 and starts[list] <= starts[list + 1] <= spans.size {
    spans[starts[list]..starts[list + 1]]
  } else {
    []
  }
}

// Whether the lists take up all of the spans, in order.
pub spec fn are_lists(spans: [Span], starts: [Size]) -> Bool {
  starts.size > 0
    and starts[0] == 0
    and starts[starts.size - 1] == spans.size
    and every list in 0..starts.size - 1 { starts[list] <= starts[list + 1] <= spans.size }
}

pub spec fn includes(spans: [Span], release: Int) -> Bool {
  any span in spans { span.first <= release <= span.last }
}

pub fn ReferenceLists.count(self) -> Size { @starts.size - 1 }

pub inline fn ReferenceLists.spans_of(self, list: Size) -> [Span] {
  @spans[@starts[list]..@starts[list + 1]]
}

// Returns none unless each list ascends, and has at least one release and only ones that exist.
pub fn ReferenceLists.restore(
  take spans: List<Span>,
  take starts: List<Size>,
  release_count: Size,
) -> ReferenceLists? {
  claim if result is some(lists) {
    lists.release_count == release_count and lists.spans == spans and lists.starts == starts
  }

  claim result is none or (starts.first() == 0 and starts.last() == spans.size)

  if starts.first() != 0 or starts.last() != spans.size { return none }
  for list in 0..starts.size - 1 {
    if not starts[list] < starts[list + 1] <= spans.size { return none }

    var next = 0
    for span in spans[starts[list]..starts[list + 1]] {
      if not next <= span.first <= span.last < release_count { return none }
      next = Int(span.last) + 1
    }
  }

  ReferenceLists { spans, starts, release_count }
}

// The amounts of the releases that are in any of the spans, each counted once.
pub spec fn total_of(spans: [Span], amounts: [Amount]) -> Int {
  opaque

  range_list(0, amounts.size).sum(release => {
    if includes(spans, release) { amounts[release] } else { 0 }
  })
}

// An amount for each release, kept so that a span's total takes one subtraction.
pub type RunningTotals {
  pub readonly before: List<Int>,
  pub readonly amounts: ProofOnly<List<Amount>>,
}
  claim @before.size == @amounts.size + 1
    and every release, total in @before { total == @amounts[..release].sum() }

// Returns none if they add up to more than an Int.
pub fn RunningTotals.of(amounts: [Amount]) -> RunningTotals? {
  claim if result is some(totals) { totals.amounts == amounts }

  var before = List.filled(amounts.size + 1, 0), total = 0
  for release, amount in amounts {
    total = try total.checked_add(amount)
    before[release + 1] = total
  }

  RunningTotals { before, amounts: proof_only(amounts) }
}

pub fn RunningTotals.count(self) -> Size { @before.size - 1 }

// Returns, for each list, the sum of its releases' amounts.
pub fn ReferenceLists.totals(self, running: RunningTotals) -> List<Int> {
  require running.before.size == @release_count + 1
  claim result.size == @count()
  claim every list, total in result { total == total_of(@members(list), running.amounts) }

  prove every list in 0..@count() {
    @members(list).sum(span => running.total_in(span)) == total_of(@members(list), running.amounts)
  } by {
    spans_add_up(@members(list), running)
  }

  List.filled_by(@count(), list => {
    @spans_of(list).sum(span => running.before[Int(span.last) + 1] - running.before[span.first])
  })
}

// Returns, for each list, whether it has any of these releases.
pub fn ReferenceLists.having_any(self, releases: [Size]) -> List<Bool> {
  claim result.size == @count()
  claim every list, is_found in result {
    is_found == any release in releases { includes(@members(list), release) }
  }

  var is_wanted = List.filled(@release_count, false)
  for at, release in releases {
    invariant every other, is_marked in is_wanted { is_marked == releases[..at].has(other) }

    is_wanted[release] = true
  }

  List.filled_by(@count(), list => {
    @spans_of(list).any(span => is_wanted[span.first..Int(span.last) + 1].has(true))
  })
}

// Returns, for each release, whether it's in any of the marked lists.
pub fn ReferenceLists.union(self, marked: [Bool], release_count: Size) -> List<Bool> {
  require marked.size == @count()
  claim result.size == release_count
  claim every release, is_found in result {
    is_found == any list, is_marked in marked { is_marked and includes(@members(list), release) }
  }

  covered(@spans_of_marked(marked), release_count)
}

pub fn ReferenceLists.spans_of_marked(self, marked: [Bool]) -> List<Span> {
  require marked.size == @count()
  claim every release: Int {
    includes(result, release)
      == any list, is_marked in marked { is_marked and includes(@members(list), release) }
  }

  var spans = List<Span>()
  for list, is_marked in marked {
    if is_marked { spans.extend(@spans_of(list)) }
  }

  spans
}

// Returns, for each release, whether it's in any of the spans.
pub fn covered(spans: [Span], release_count: Size) -> List<Bool> {
  claim result.size == release_count
  claim every release, is_found in result { is_found == includes(spans, release) }

  // For each release, this has the end of the longest span that starts there.
  var ends = List.filled(release_count, u32(0))
  for at, span in spans {
    invariant every seen in spans[..at] {
      seen.first < release_count and seen.last < ends[seen.first]
    }

    invariant every first, end in ends {
      end == 0 or any seen in spans[..at] { seen.first == first and seen.last + 1 == end }
    }

    ends[span.first] = max(ends[span.first], span.last + 1)
  }

  var found = List.filled(release_count, false), reach = u32(0)
  for release, end in ends {
    invariant every first in 0..release { ends[first] <= reach }
    invariant reach == 0 or any first in 0..release { ends[first] == reach }

    reach = max(reach, end)
    found[release] = release < reach
  }

  found
}

// Collects a list for each of some *owners*, which are numbered from 0 as they first appear.
pub type Builder { latest: List<Span> = [], earlier: List<Owned> = [] }
  claim every span in @latest { span.first <= span.last }
  claim every owned in @earlier { owned.owner < @latest.size }

pub spec fn Builder.owner_count(self) -> Int { @latest.size }

// Whether this release has been added to this owner's list.
pub spec fn Builder.has(self, owner: Int, release: Int) -> Bool {
  0 <= owner < @latest.size
    and (@latest[owner].first <= release <= @latest[owner].last
      or is_owned(@earlier, owner, release))
}

spec fn is_owned(earlier: [Owned], owner: Int, release: Int) -> Bool {
  any owned in earlier {
    owned.owner == owner and owned.span.first <= release <= owned.span.last
  }
}

data Owned { owner: u32, span: Span }

// Chunks with the same list first appear in the same release, so only recent lists are compared.
const recent_count = 4096

pub fn Builder.new() -> Builder {
  claim result.owner_count() == 0

  Builder {}
}

// `release` can't be earlier than any that's in the owner's list.
pub fn Builder.add(edit self, owner: u32, release: ReleaseId) {
  require owner <= @latest.size
  claim @owner_count() == max((old self).owner_count(), owner + 1)
  claim every other: u32 {
    every each: u32 {
      @has(other, each) == ((old self).has(other, each) or (other == owner and each == release))
    }
  }

  if owner == @latest.size {
    @latest.push(Span { first: release, last: release })
    return
  }

  edit span = @latest[owner]
  if release - span.last > 1 {
    @earlier.push(Owned { owner, span })
    span.first = release
  }

  span.last = release
}

// Returns the lists, and which one each owner has.
pub fn Builder.finish(take self, release_count: Size) -> (ReferenceLists, List<ListId>) {
  claim result.0.release_count == release_count and result.1.size == (old self).owner_count()
  claim every owner, id in result.1 {
    every release: u32 {
      includes(result.0.members(id), release) == (old self).has(owner, release)
    }
  }

  spec given = self
  @earlier.sort_by_int(owned => owned.owner)
  prove every owner: u32 {
    every release: u32 {
      is_owned(@earlier, owner, release) == is_owned(given.earlier, owner, release)
    }
  }

  var spans = List<Span>(), starts: List<Size> = [0], ids = List<ListId>()
  var recent = List.filled(recent_count, 0), next = 0
  ids.reserve(@latest.size)
  for owner, latest in @latest {
    invariant are_lists(spans, starts) and ids.size == owner
    invariant owner == 0 or every id in recent { 0 <= id < starts.size - 1 }
    invariant owner > 0 or every id in recent { id == 0 }
    invariant 0 <= next <= @earlier.size
      and every at, owned in @earlier { (owned.owner < owner) == (at < next) }
    invariant every done, id in ids {
      id < starts.size - 1 and given.is_list_of(done, spans_in(spans, starts, id))
    }

    spec listed = spans
    start = spans.size
    spec first = next
    next = @add_earlier(edit spans, owner, next)
    spans.push(latest)
    spec added = spans[start..]
    proof spans_are_owned(@earlier, owner, first, next, latest, added)
    prove spans == listed + added and given.is_list_of(owner, added)
    proof one_more_list(listed, starts, added)

    edit id = recent[Int(hash(spans[start..]) % recent_count)]
    if owner > 0 and spans[starts[id]..starts[id + 1]] == spans[start..] {
      prove spans_in(listed, starts, id) == added
      spans.truncate(start)
      prove spans == listed
    } else {
      id = starts.size - 1
      starts.push(spans.size)
    }

    ids.push(u32(id))
  }

  (ReferenceLists.restore(spans, starts, release_count) else panic("each list ascends"), ids)
}

// Adds an owner's earlier spans, which start at `first` once they're sorted. Returns where they
// end.
fn Builder.add_earlier(self, edit spans: List<Span>, owner: Size, first: Size) -> Size {
  proved require first <= @earlier.size and is_sorted_by_owner(@earlier)
  proved require every at, owned in @earlier { (owned.owner < owner) == (at < first) }
  claim result <= @earlier.size
    and every at, owned in @earlier { (owned.owner <= owner) == (at < result) }
  claim first <= result and spans == old spans + @earlier[first..result].map(owned => owned.span)

  var next = first
  while next < @earlier.size and @earlier[next].owner == owner {
    spans.push(@earlier[next].span)
    next += 1
  }

  next
}

fn hash(spans: [Span]) -> u64 {
  var mixed = u64(0)
  for span in spans {
    mixed = splitmix.mix(mixed ^ (u64(span.first) << 32) ^ u64(span.last))
  }

  mixed
}
