// Lemmas about reference lists.
part of references

spec fn RunningTotals.total_in(self, span: Span) -> Int {
  (@before.get(span.last + 1) else 0) - (@before.get(span.first) else 0)
}

// What `total_of` has counted by the time that it comes to `end`.
spec fn total_before(spans: [Span], amounts: [Amount], end: Int) -> Int {
  if not 0 < end <= amounts.size { return 0 }
  total_before(spans, amounts, end - 1)
    + if includes(spans, end - 1) { amounts[end - 1] } else { 0 }
}

proof fn total_before_is_a_sum(spans: [Span], amounts: [Amount], end: Int) {
  require 0 <= end <= amounts.size
  claim total_before(spans, amounts, end) == range_list(0, end).sum(release => {
    if includes(spans, release) { amounts.get(release) else 0 } else { 0 }
  })
}

proof fn one_more_span(spans: [Span], next: Span, amounts: [Amount], end: Int) {
  require 0 <= end <= amounts.size, next.first <= next.last
  require every span in spans { span.last < next.first }
  claim total_before(spans + [next], amounts, end)
    == total_before(spans, amounts, end)
      + amounts[..min(end, next.last + 1)].sum()
      - amounts[..min(end, next.first)].sum()

  if end > 0 { one_more_span(spans, next, amounts, end - 1) }
}

// Spans that ascend don't overlap, so adding up their totals counts no release twice.
proof fn spans_add_up(spans: [Span], running: RunningTotals) {
  require is_ascending(spans, running.amounts.size)
  claim spans.sum(span => running.total_in(span)) == total_of(spans, running.amounts)
  decreases spans.size

  count = running.amounts.size
  total_before_is_a_sum(spans, running.amounts, count)
  if spans.last() is some(last) {
    earlier = spans[..spans.size - 1]
    spans_add_up(earlier, running)
    total_before_is_a_sum(earlier, running.amounts, count)
    one_more_span(earlier, last, running.amounts, count)
  }
}

pub proof fn one_more_list(spans: [Span], starts: [Size], added: [Span]) {
  require are_lists(spans, starts)

  spec longer = starts + [spans.size + added.size]
  claim spans_in(spans + added, longer, starts.size - 1) == added
  claim every list in 0..starts.size - 1 {
    spans_in(spans + added, longer, list) == spans_in(spans, starts, list)
  }
}

spec fn is_sorted_by_owner(earlier: [Owned]) -> Bool {
  every later, owned in earlier {
    every at in 0..later { earlier[at].owner <= owned.owner }
  }
}

spec fn Builder.is_list_of(self, owner: Int, spans: [Span]) -> Bool {
  every release: u32 { includes(spans, release) == @has(owner, release) }
}

proof fn spans_are_owned(
  earlier: [Owned],
  owner: Int,
  first: Int,
  end: Int,
  latest: Span,
  spans: [Span],
) {
  require 0 <= first <= end <= earlier.size,
    every at, owned in earlier { (owned.owner == owner) == (first <= at < end) }
  require spans == earlier[first..end].map(owned => owned.span) + [latest]
  claim every release: u32 {
    includes(spans, release)
      == (latest.first <= release <= latest.last or is_owned(earlier, owner, release))
  }
}
