// Lemmas about forecasts, which the planner's claims use too.
part of forecast

spec fn lists_dimmings(dimmings: [Span], region: Region, reach: Span) -> Bool {
  every star: Ephemeris {
    every cycle: Cycle {
      if region.holds(star) and star.dims_in(reach, cycle.number) {
        star.dims_in_one_of(dimmings, cycle.number)
      }
    }
  }
}

pub proof fn agrees_if_it_may_be_seen(
  forecast: Forecast,
  candidate: Candidate,
  window: Span,
  precision: Int,
  time: Int,
) {
  require forecast.is_for(candidate, window, precision), window.holds(time)
  claim if may_be_seen(candidate, time, precision) { forecast.agrees_with(time, precision) }
}

pub proof fn some_outcome_agrees(
  forecast: Forecast,
  candidate: Candidate,
  window: Span,
  precision: Size,
) {
  require forecast.is_for(candidate, window, precision)
  claim forecast.may_stay_quiet
    or any time: Int { window.holds(time) and forecast.agrees_with(time, precision) }

  has_a_star(candidate.regions[0])

  prove every times in forecast.dimmings {
    if window.start <= times.end {
      forecast.agrees_with(max(times.start, window.start), precision)
    }
  }
}

pub proof fn dims_or_stays_quiet(
  forecast: Forecast,
  candidate: Candidate,
  window: Span,
  precision: Size,
) {
  require forecast.is_for(candidate, window, precision)
  claim forecast.has_dimming_in(window) or forecast.may_stay_quiet

  has_a_star(candidate.regions[0])
}

pub proof fn every_forecast_comes_true(star: Ephemeris, window: Span, precision: Size) {
  claim every forecast: Forecast {
    every candidate: Candidate {
      if forecast.is_for(candidate, window, precision) and candidate.holds(star) {
        forecast.comes_true(candidate, star, window)
      }
    }
  }

  prove every forecast: Forecast {
    every candidate: Candidate {
      if forecast.is_for(candidate, window, precision) { forecast.is_for(candidate, window, 0) }
    }
  }
}
