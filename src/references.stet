// Compact lists of the releases that refer to each chunk.
//
// A list is its last release and a link to the list of those before it, so lists that begin alike
// share their storage, and any number of chunks can share one list. A question about all the lists
// takes one pass over the links, however many references they stand for.

// Releases are numbered from 0, in the order that they're added.
pub type ReleaseId = Size

// The empty list is 0, and any other list n ends with link n - 1.
pub type ListId = Size

pub const empty: ListId = 0

pub data Link { rest: ListId, last: ReleaseId }

pub type ReferenceLists { pub readonly links: List<Link> = [] }
  claim every at, link in @links { link.rest <= at }

  // Each list ascends, so none has a release twice.
  claim every link in @links { link.rest == empty or @links[link.rest - 1].last < link.last }

// The releases in a list.
pub spec fn members(links: [Link], list: Int) -> [ReleaseId] {
  decreases max(list, 0)

  if not 0 < list <= links.size or links[list - 1].rest >= list { return [] }
  members(links, links[list - 1].rest) + [links[list - 1].last]
}

// Whether the release is in a marked list whose id is at most `limit`.
pub spec fn is_in_marked(links: [Link], marked: [Bool], limit: Int, release: Int) -> Bool {
  any list, is_marked in marked {
    list <= limit and is_marked and members(links, list).has(release)
  }
}

pub fn ReferenceLists.new() -> ReferenceLists { ReferenceLists {} }

// Returns none unless the links make ascending lists of releases that exist.
pub fn ReferenceLists.restore(take links: List<Link>, release_count: Size) -> ReferenceLists? {
  for at, link in links {
    if link.rest > at or link.last >= release_count { return none }
    if link.rest != empty and links[link.rest - 1].last >= link.last { return none }
  }

  ReferenceLists { links }
}

// Returns a list of the releases in `list` and `release`, which can't be earlier than any of them.
pub fn ReferenceLists.extended(edit self, list: ListId, release: ReleaseId) -> ListId {
  require list <= @links.size, list == empty or @links[list - 1].last <= release

  if list != empty and @links[list - 1].last == release { return list }
  @links.push(Link { rest: list, last: release })
  @links.size
}

// Returns, for each list, the sum of its releases' amounts.
pub fn ReferenceLists.totals(self, amounts: [Int]) -> List<Int> {
  claim result.size == @links.size + 1
  claim every list, total in result {
    total == members(@links, list).sum(release => amounts.get(release) else 0)
  }

  var totals: List<Int> = [0]
  for link in @links { totals.push(totals[link.rest] + amounts[link.last]) }
  totals
}

// Returns, for each release, whether it's in any of the marked lists.
pub fn ReferenceLists.union(self, take marked: List<Bool>, release_count: Size) -> List<Bool> {
  require marked.size == @links.size + 1
  claim result.size == release_count
  claim every release, is_found in result {
    is_found == is_in_marked(@links, old marked, @links.size, release)
  }

  var found = List.filled(release_count, false)

  // A link only leads to an earlier one, so going backward passes each mark all the way down.
  for at, link in reverse @links {
    invariant every release in 0..release_count {
      is_in_marked(@links, old marked, @links.size, release)
        == (found[release] or is_in_marked(@links, marked, at, release))
    }

    if marked[at + 1] {
      found[link.last] = true
      marked[link.rest] = true
    }
  }

  found
}
