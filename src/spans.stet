// Sets of the catalog's books, kept as runs of their positions.

pub data Span { from: Size, to: Size }

pub spec fn covers(spans: [Span], at: Int) -> Bool {
  any span in spans { span.from <= at < span.to }
}

// Whether the spans are in order, and none overlaps another.
pub spec fn are_apart(spans: [Span]) -> Bool {
  (every span in spans { span.from <= span.to }) and every later in 0..spans.size {
    every earlier in 0..later { spans[earlier].to <= spans[later].from }
  }
}

// The same positions, in order and once each.
pub fn merged(take spans: List<Span>) -> List<Span> {
  claim are_apart(result)
  claim every at: Int { covers(result, at) == covers(old spans, at) }

  spans.sort_by_int(span => span.from)
  var joined = List<Span>()
  for done, span in spans {
    invariant every at: Int { covers(joined, at) == covers(spans[..done], at) }
    invariant every earlier in joined {
      every later in spans[done..] { earlier.from <= later.from }
    }

    if span.to <= span.from { continue }
    if edit joined.last() is some(last) and span.from <= last.to {
      last.to = max(last.to, span.to)
    } else {
      joined.push(span)
    }
  }

  joined
}

// The spans that reach into a window, without looking at all the others.
pub fn near(spans: [Span], window: Span) -> [Span] {
  proved require are_apart(spans)

  claim every span in result {
    spans.has(span) and window.from < span.to and span.from < window.to
  }

  claim every span in spans {
    if window.from < span.to and span.from < window.to { result.has(span) }
  }

  rest = spans[spans.partition_point(span => span.to <= window.from)..]
  rest[..rest.partition_point(span => span.from < window.to)]
}

// The part of a span that's in a window which it reaches into.
pub fn Span.within(self, window: Span) -> Span {
  Span { from: max(@from, window.from), to: min(@to, window.to) }
}
