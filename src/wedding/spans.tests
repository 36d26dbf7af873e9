fn joined(duties: [(Int, Int)], release_gap: PositiveMinutes?) -> List<(Int, Int)> {
  spans = continuous_spans(duties.map(((start, end)) => Span { start, end }), release_gap)
  spans.map(span => (span.start, span.end))
}

test "with no release gap, the whole day is one span" {
  expect joined([(600, 660), (1200, 1260)], none) == [(600, 1260)]
}

test "a span ends at a gap that's as long as the release gap" {
  expect joined([(600, 660), (719, 800)], 60) == [(600, 800)]
  expect joined([(600, 660), (720, 800)], 60) == [(600, 660), (720, 800)]
}

test "duties that touch are continuous" {
  expect joined([(600, 660), (660, 700)], 1) == [(600, 700)]
}

test "a duty inside a longer one doesn't cut the span short" {
  expect joined([(880, 950), (610, 620), (600, 900), (600, 600)], 30) == [(600, 950)]
}

test "no duties make no spans" { expect joined([], 30).is_empty() }
