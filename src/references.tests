// Which of five releases a list has.
type Membership = [Bool; 5]

const amounts = [1, 10, 100, 1000, 10_000]

// Builds a list for each membership, and returns their ids too.
fn build(memberships: [Membership]) -> (ReferenceLists, List<ListId>) {
  var lists = ReferenceLists.new(), ids = List.filled(memberships.size, empty)
  for release in 0..5 {
    for at, membership in memberships {
      if membership[release] { ids[at] = lists.extended(ids[at], release) }
    }
  }

  (lists, ids)
}

test "a list's total counts each of its releases" (memberships: List<Membership>) {
  (lists, ids) = build(memberships)
  totals = lists.totals(amounts)
  for at, membership in memberships {
    var expected = 0
    for release in 0..5 {
      if membership[release] { expected += amounts[release] }
    }

    expect totals[ids[at]] == expected
  }
}

test "a union has the releases of the marked lists" (choices: List<(Membership, Bool)>) {
  (lists, ids) = build(choices.map(choice => choice.0))
  var marked = List.filled(lists.links.size + 1, false)
  for at, choice in choices {
    if choice.1 { marked[ids[at]] = true }
  }

  expected = List.filled_by(5, release => choices.any(choice => choice.1 and choice.0[release]))
  expect lists.union(marked, 5) == expected
}

test "adding a release twice changes nothing" {
  var lists = ReferenceLists.new()
  once = lists.extended(empty, 3)
  expect lists.extended(once, 3) == once and lists.links.size == 1
}

test "lists that begin alike share their links" {
  var lists = ReferenceLists.new()
  start = lists.extended(empty, 0)
  with_one = lists.extended(start, 1)
  with_two = lists.extended(start, 2)
  totals = lists.totals(amounts)
  expect totals[with_one] == 11 and totals[with_two] == 101 and lists.links.size == 3
}
