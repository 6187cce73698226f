// Lemmas for the planner's claims.
part of planner

proof fn quiet_is_counted(
  forecasts: [Forecast],
  candidates: [Candidate],
  window: Span,
  precision: Int,
) {
  require are_forecasts_of(forecasts, candidates, window, precision)
  claim count_left_by_quiet(candidates, window)
    == forecasts.count(forecast => forecast.may_stay_quiet)

  last = candidates.size - 1
  if last >= 0 {
    quiet_is_counted(forecasts[..last], candidates[..last], window, precision)
  }
}

proof fn sighting_is_counted(
  forecasts: [Forecast],
  candidates: [Candidate],
  window: Span,
  precision: Int,
  time: Int,
) {
  require are_forecasts_of(forecasts, candidates, window, precision)
  claim if window.holds(time) {
    count_left_by_sighting(candidates, time, precision)
      <= count_agreeing(forecasts, window, precision, time)
  }

  last = candidates.size - 1
  if last >= 0 and window.holds(time) {
    agrees_if_it_may_be_seen(forecasts[last], candidates[last], window, precision, time)
    sighting_is_counted(forecasts[..last], candidates[..last], window, precision, time)
  }
}
