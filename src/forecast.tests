import ./helpers { evidence, span }

// Its next dimmings are from 197 to 203, and from 295 to 305.
fn candidate() -> Candidate { solve(evidence(90, 110, [span(-1, 1), span(99, 101)]))[0] }

test "a dimming is sure, possible or ruled out" {
  expect Forecast(candidate(), span(190, 210), 0)
    == Forecast { dimmings: [span(197, 203)], may_stay_quiet: false }
  expect Forecast(candidate(), span(190, 200), 0)
    == Forecast { dimmings: [span(197, 203)], may_stay_quiet: true }
  expect Forecast(candidate(), span(210, 290), 0) == Forecast { dimmings: [], may_stay_quiet: true }
}

test "a window that's longer than the period can't stay quiet, though no one cycle is sure" {
  expect Forecast(candidate(), span(198, 304), 0)
    == Forecast { dimmings: [span(197, 203), span(295, 305)], may_stay_quiet: false }
}

test "a cycle that only the first sighting would allow in the window is left out" {
  sharpened = solve(evidence(100, 100, [span(-40, 40), span(99, 101)]))[0]
  expect Forecast(sharpened, span(190, 270), 0).dimmings == [span(199, 201)]
}

test "a rough timing at the window's edge agrees with a dimming just outside" {
  window = span(205, 250)
  expect Forecast(candidate(), window, 5).agreeing_times(window, 5) == [span(205, 208)]
  expect Forecast(candidate(), window, 1).agreeing_times(window, 1).is_empty()
}

// Returns each prediction's times, and whether it's sure.
fn predicted(given: Candidate, window: Span, precision: Size = 0) -> List<(Span, Bool)> {
  forecast = Forecast(given, window, precision)
  forecast.dimmings_in(window).map(times => (times, forecast.is_sure(given, times, window)))
}

test "she's only told that it dims if one span is sure to hold a dimming" {
  expect predicted(candidate(), span(196, 204)) == [(span(197, 203), true)]
  expect predicted(candidate(), span(197, 204)) == [(span(197, 203), false)]
  expect predicted(candidate(), span(198, 304))
    == [(span(198, 203), false), (span(295, 304), false)]
  expect predicted(candidate(), span(196, 304)) == [(span(197, 203), true), (span(295, 304), false)]
}

test "a dimming at the very edge of the window is predicted, and one just outside isn't" {
  expect predicted(candidate(), span(203, 250), 5) == [(span(203, 203), false)]
  expect predicted(candidate(), span(204, 250), 5).is_empty()
}

test "a span may be sure to hold a dimming, though no one cycle is" {
  vague = solve(evidence(10, 12, [span(0, 0)]))[0]
  expect predicted(vague, span(200, 213)) == [(span(200, 213), true)]
  expect predicted(vague, span(204, 216)) == [(span(204, 216), false)]
}

type Small = Int where 0 <= it <= 12

// The ends are even, so that a gap between two spans holds a whole time.
fn even_spans(drawn: [(Small, Small)]) -> List<Span> {
  joined(drawn.map(((at, length)) => span(4 * at, 4 * at + 2 * (length % 4))))
}

test "a forecast agrees throughout some spans just if it does at each of their times" (
  predicted: List<(Small, Small)>,
  asked: List<(Small, Small)>,
) {
  dimmings = even_spans(predicted)
  spans = even_spans(asked.first_items(each(1, 2, 3, asked.size)))
  forecast = Forecast { dimmings, may_stay_quiet: true }
  expect forecast.agrees_throughout(spans, 0)
    == spans
      .flat_map(each => List.filled_by(each.length() + 1, offset => each.start + offset))
      .all(time => dimmings.any(times => times.start <= time <= times.end))
}
