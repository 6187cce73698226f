// Works out what a candidate says that she could see in a window.
part proofs/forecast

import ./budget { work_to_try }
import ./ephemeris { Cycle, Ephemeris }
import ./region { Clue, Region, has_a_star }
import ./solver { Candidate, Evidence, solve }
import ./span { Span, are_apart, joined, reaches }

// A dimming's span is cut off this far from the window, which is about two million years.
const horizon: Size = 1 << 56

// Each of `dimmings` is a span in which one or more may come. They aren't cut to fit the window.
pub data Forecast { dimmings: List<Span>, may_stay_quiet: Bool }

// Whatever this star does in the window, or within `precision` of it, the forecast allowed for.
pub spec fn Forecast.allows_for(self, star: Ephemeris, window: Span, precision: Int) -> Bool {
  (@may_stay_quiet or not star.is_quiet_in(window)) and every cycle: Cycle {
    if star.dims_near(window, precision, cycle.number) {
      star.dims_in_one_of(@dimmings, cycle.number)
    }
  }
}

pub spec fn Forecast.is_for(self, candidate: Candidate, window: Span, precision: Int) -> Bool {
  are_apart(@dimmings)
    and @may_stay_quiet == may_be_quiet(candidate, window)
    and every star: Ephemeris {
      if candidate.holds(star) { @allows_for(star, window, precision) }
    }
}

// The candidate would be left standing if she saw nothing in the window.
pub spec fn may_be_quiet(candidate: Candidate, window: Span) -> Bool {
  any star: Ephemeris { candidate.holds(star) and star.is_quiet_in(window) }
}

// The candidate would be left standing by a sighting at `time`, give or take `precision`.
pub spec fn may_be_seen(candidate: Candidate, time: Int, precision: Int) -> Bool {
  any star: Ephemeris {
    candidate.holds(star) and any cycle: Cycle {
      star.lateness(cycle.number, time - precision) >= 0
        and star.lateness(cycle.number, time + precision) <= 0
    }
  }
}

// This includes the dimmings that come within `precision` of the window, since a timing at its
// edge wouldn't rule those out.
pub fn Forecast.new(candidate: Candidate, window: Span, precision: Size) -> Forecast {
  claim result.is_for(candidate, window, precision)

  dimmings = dimmings_that_reach(candidate, window.widened(precision))
  may_stay_quiet =
    dimmings.is_empty() or candidate.regions.any(region => region.may_be_quiet(window))
  proof has_a_star(candidate.regions[0])

  // Joining the spans loses no dimming.
  runs = joined(dimmings)
  prove every star: Ephemeris {
    every cycle: Cycle {
      if star.dims_in_one_of(dimmings, cycle.number) { star.dims_in_one_of(runs, cycle.number) }
    }
  }

  Forecast { dimmings: runs, may_stay_quiet }
}

// A region costs something even if it has no cycle to try, so one more try is counted.
pub fn work_to_forecast(candidate: Candidate, window: Span, precision: Size) -> i128 {
  clue = Clue.seen(window.widened(precision))
  var work: i128 = 0
  for region in candidate.regions {
    (first, last) = region.cycles_for(clue)
    tries = last - first + 1
    work += i128(tries + 1) * (work_to_try + region.work_to_time(first))
  }

  work
}

fn dimmings_that_reach(candidate: Candidate, reach: Span) -> List<Span> {
  claim every region in candidate.regions { lists_dimmings(result, region, reach) }

  limits = reach.widened(horizon)
  var dimmings = List<Span>()
  for done, region in candidate.regions {
    invariant every each in candidate.regions[..done] { lists_dimmings(dimmings, each, reach) }

    (first, last) = region.cycles_for(Clue.seen(reach))
    for cycle in first..last + 1 {
      invariant every each in candidate.regions[..done] { lists_dimmings(dimmings, each, reach) }
      invariant every star: Ephemeris {
        every tried: Cycle {
          if tried.number < cycle and region.holds(star) and star.dims_in(reach, tried.number) {
            star.dims_in_one_of(dimmings, tried.number)
          }
        }
      }

      times = region.times_of(cycle, limits) else continue
      if times.overlap(reach) is not none { dimmings.push(times) }
    }
  }

  dimmings
}

// Says whether the candidate has to dim at `times`, which is one of `dimmings_in(window)`. This is
// as much work as the whole forecast, so it's only asked of those that are printed.
pub fn Forecast.is_sure(self, candidate: Candidate, times: Span, window: Span) -> Bool {
  claim if @is_for(candidate, window, 0) and @predicts(times, window) {
    result == every star: Ephemeris {
      if candidate.holds(star) { star.dims_while_watched(times, window) }
    }
  }

  // A quiet span leaves out its ends, and no other prediction is within a millisecond of this one.
  around = times.widened(1).overlap(window) else panic("a prediction is in its window")
  not @may_stay_quiet and not candidate.regions.any(region => region.may_be_quiet(around))
}

spec fn Forecast.predicts(self, times: Span, window: Span) -> Bool {
  any whole in @dimmings {
    times.start == max(whole.start, window.start) and times.end == min(whole.end, window.end)
  }
}

// What she's told to expect of the candidate in the window is true of this star.
pub spec fn Forecast.comes_true(self, candidate: Candidate, star: Ephemeris, window: Span) -> Bool {
  if @dimmings_in(window) returns predicted {
    (every cycle: Cycle {
      if star.dims_in(window, cycle.number) { star.dims_in_one_of(predicted, cycle.number) }
    })
      and every times in predicted {
        if @is_sure(candidate, times, window) returns true {
          star.dims_while_watched(times, window)
        }
      }
  }
}

pub spec fn Forecast.has_dimming_in(self, window: Span) -> Bool {
  any times in @dimmings { times.start <= window.end and window.start <= times.end }
}

pub fn Forecast.dimmings_in(self, window: Span) -> List<Span> {
  claim result.is_empty() == not @has_dimming_in(window)
  claim every times in result { @predicts(times, window) }
  claim every star: Ephemeris {
    every cycle: Cycle {
      star.dims_in_one_of(result, cycle.number)
        == (star.dims_in(window, cycle.number) and star.dims_in_one_of(@dimmings, cycle.number))
    }
  }

  @dimmings.filter_map(times => times.overlap(window))
}

pub spec fn Forecast.agrees_with(self, time: Int, precision: Int) -> Bool {
  any times in @dimmings { times.start - precision <= time <= times.end + precision }
}

// Returns the times in the window at which a sighting would leave the candidate standing.
pub fn Forecast.agreeing_times(self, window: Span, precision: Size) -> List<Span> {
  claim every time: Int {
    result.count(span => span.holds(time))
      == Int(window.holds(time) and @agrees_with(time, precision))
  }

  joined(@dimmings.filter_map(times => times.widened(precision).overlap(window)))
}

// Says whether a sighting anywhere in the spans would leave the candidate standing.
pub fn Forecast.agrees_throughout(self, spans: [Span], precision: Size) -> Bool {
  proved require are_apart(spans)
  claim if result {
    every time: Int {
      if reaches(spans, time) { @agrees_with(time, precision) }
    }
  }

  // The spans may be those of every candidate, and reading them all for each isn't paid for. So all
  // that are inside one run are passed over at once.
  var passed = 0
  for run in joined(@dimmings.map(times => times.widened(precision))) {
    invariant 0 <= passed <= spans.size and every time: Int {
      if reaches(spans[..passed], time) { @agrees_with(time, precision) }
    }

    if passed < spans.size and spans[passed].start < run.start { return false }
    passed = spans.partition_point(span => span.end <= run.end)
  }

  passed == spans.size
}

// She's never misled into discarding the true period. If the star fits her evidence as one of the
// candidates, then what she's told of that candidate comes true.
pub proof fn predictions_come_true(
  evidence: Evidence,
  star: Ephemeris,
  window: Span,
  precision: Size,
) {
  claim if solve(evidence) returns candidates {
    every candidate in candidates {
      if Forecast(candidate, window, precision) returns forecast {
        if evidence.is_fitted_as(candidate, star) { forecast.comes_true(candidate, star, window) }
      }
    }
  }

  every_forecast_comes_true(star, window, precision)
}
