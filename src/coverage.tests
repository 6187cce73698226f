type Small = Int where 0 <= it <= 8

// The claims only cover calls that return, so this also shows that no index goes out of range.
test "agrees with counting the spans at each time" (pairs: List<(Small, Small)>) {
  spans = pairs.map(((a, b)) => Span { start: min(a, b), end: max(a, b) })
  coverage = Coverage(spans)
  counts = List.filled_by(10, time => spans.count(span => span.start <= time <= span.end))
  for time, count in counts { expect coverage.count_at(time) == count }
  expect coverage.peak() == counts.max()
}

test "an average shortfall is that of each unit of the span" (
  drawn: List<(u8, u8)>,
  from: u8,
  length: u8,
) {
  spans = drawn.map(((at, size)) => Span { start: at, end: Int(at) + size })
  asked = Span { start: from, end: Int(from) + 1 + length }
  missing = List
    .filled_by(asked.length(), unit => asked.start + unit)
    .sum(time => spans.count(span => not (span.start <= time < span.end)))
  expect Averages(Coverage(spans)).shortfall(spans.size, asked)
    == F64(missing) / F64(asked.length())
}
