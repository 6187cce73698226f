type Small = Int where 0 <= it <= 8

// The claims only cover calls that return, so this also shows that no index goes out of range.
test "agrees with counting the spans at each time" (pairs: List<(Small, Small)>) {
  spans = pairs.map(((a, b)) => Span { start: min(a, b), end: max(a, b) })
  coverage = Coverage(spans)
  counts = List.filled_by(10, time => spans.count(span => span.start <= time <= span.end))
  for time, count in counts { expect coverage.count_at(time) == count }
  expect coverage.peak() == counts.max()
}
