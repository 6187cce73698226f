import ./helpers { span }

test "spans that touch share an instant" {
  expect span(1, 3).overlap(span(3, 5)) == span(3, 3)
  expect span(1, 9).overlap(span(3, 5)) == span(3, 5)
  expect span(1, 2).overlap(span(3, 5)) is none
}

test "spans are joined where they meet, and never across a gap" {
  expect joined([]).is_empty()
  expect joined([span(7, 8), span(3, 6), span(1, 3), span(4, 5)]) == [span(1, 6), span(7, 8)]
}

type Small = Int where 0 <= it <= 12

test "joined spans cover the same times, with a gap after each" (pairs: List<(Small, Small)>) {
  spans = pairs.map(((a, b)) => span(2 * min(a, b), 2 * max(a, b)))
  runs = joined(spans)
  for i in 1..runs.size { expect runs[i - 1].end < runs[i].start }
  for time in 0..=24 {
    expect runs.any(run => run.start <= time <= run.end)
      == spans.any(each => each.start <= time <= each.end)
  }
}
