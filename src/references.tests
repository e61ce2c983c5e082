// Which of five releases a list has. One with none of the first four is given the last.
type Membership = [Bool; 5]

const amounts: List<Amount> = [1, 10, 100, 1000, 10_000]

fn running(each_release: [Amount]) -> RunningTotals {
  RunningTotals.of(each_release) else panic("they're small")
}

fn has(membership: Membership, release: Size) -> Bool {
  membership[release] or (release == 4 and not membership.has(true))
}

// Builds a list for each membership, and returns their ids too.
fn build(memberships: [Membership]) -> (ReferenceLists, List<ListId>) {
  var builder = Builder.new(), owners = List<Size>()
  for release in 0..5 {
    for at, membership in memberships {
      if not has(membership, release) { continue }
      owners.push_unique(at)
      builder.add(u32(owners.find(at) else panic("it was pushed")), u32(release))
    }
  }

  (lists, ids) = builder.finish(5)
  (
    lists,
    List.filled_by(memberships.size, at => ids[owners.find(at) else panic("it has a release")]),
  )
}

test "a list's total counts each of its releases" (memberships: List<Membership>) {
  (lists, ids) = build(memberships)
  totals = lists.totals(running(amounts))
  for at, membership in memberships {
    var expected = 0
    for release in 0..5 {
      if has(membership, release) { expected += amounts[release] }
    }

    expect totals[ids[at]] == expected
  }
}

test "a union has the releases of the marked lists" (choices: List<(Membership, Bool)>) {
  (lists, ids) = build(choices.map(choice => choice.0))
  var marked = List.filled(lists.count(), false)
  for at, choice in choices {
    if choice.1 { marked[ids[at]] = true }
  }

  expected =
    List.filled_by(5, release => choices.any(choice => choice.1 and has(choice.0, release)))
  expect lists.union(marked, 5) == expected
}

test "adding a release twice changes nothing" {
  var builder = Builder.new()
  builder.add(0, 3)
  builder.add(0, 3)
  expect builder.finish(4).0.spans == [Span { first: 3, last: 3 }]
}

test "consecutive releases take one span, and equal lists are stored once" {
  gapped = [true, true, true, false, true]
  (lists, ids) = build([gapped, [true; 5], gapped])
  expect ids == [0, 1, 0] and lists.spans.size == 3
  expect lists.totals(running(amounts)) == [10_111, 11_111]
}

test "lists that share a slot in the cache stay apart" {
  var builder = Builder.new()
  count = 2 * recent_count
  for owner in 0..count { builder.add(u32(owner), u32(owner)) }

  (lists, ids) = builder.finish(count)
  totals = lists.totals(running(List.filled_by(count, release => release)))
  for owner, id in ids { expect totals[id] == owner }
}

test "a list that has a release twice, or is out of order, is refused" {
  second = Span { first: u32(each(0..3)), last: 4 }
  expect ReferenceLists.restore([Span { first: 1, last: 2 }, second], [0, 2], 5) is none
}
