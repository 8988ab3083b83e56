fn spans_of(ends: [(Size, Size)]) -> List<Span> { ends.map(((from, to)) => Span { from, to }) }

test "spans that overlap or touch become one, and empty ones go" {
  expect merged(spans_of([(7, 9), (2, 3), (6, 6), (0, 4), (4, 5), (7, 8)]))
    == spans_of([(0, 5), (7, 9)])
}

test "a span that only touches a window isn't near it" {
  spans = spans_of([(0, 2), (2, 4), (5, 8), (8, 9)])
  window = Span { from: 3, to: 8 }
  expect near(spans, window).map(span => span.within(window)) == spans_of([(3, 4), (5, 8)])
  expect near(spans, Span { from: 4, to: 5 }).is_empty()
}
