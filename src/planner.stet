// Picks the window that best tells the candidates apart. A window ends with no dimming seen, or
// with one timed somewhere in it, and each such outcome leaves some of the candidates standing.
part proofs/planner

import ./coverage { Coverage }
import ./forecast { Forecast, agrees_if_it_may_be_seen, may_be_quiet, may_be_seen }
import ./solver { Candidate }
import ./span { Span }

// `most_left` is how many candidates the unluckiest outcome leaves, if her timing is uncertain by
// `precision`. There's a forecast for each candidate.
pub data Plan { window: Span, precision: Size, most_left: Int, forecasts: List<Forecast> }

// Each forecast is for the candidate in the same place, and no outcome leaves more than
// `most_left`.
pub spec fn Plan.is_safe_for(self, candidates: [Candidate]) -> Bool {
  are_forecasts_of(@forecasts, candidates, @window, @precision)
    and count_left_by_quiet(candidates, @window) <= @most_left <= candidates.size
    and every time: Int {
      if @window.holds(time) {
        count_left_by_sighting(candidates, time, @precision) <= @most_left
      }
    }
}

spec fn are_forecasts_of(
  forecasts: [Forecast],
  candidates: [Candidate],
  window: Span,
  precision: Int,
) -> Bool {
  forecasts.size == candidates.size
    and every i in 0..candidates.size { forecasts[i].is_for(candidates[i], window, precision) }
}

spec fn count_left_by_quiet(candidates: [Candidate], window: Span) -> Int {
  candidates.count(candidate => may_be_quiet(candidate, window))
}

spec fn count_left_by_sighting(candidates: [Candidate], time: Int, precision: Int) -> Int {
  candidates.count(candidate => may_be_seen(candidate, time, precision))
}

// Returns the median uncertainty of the sightings, or the larger of the two middle ones.
pub fn usual_precision(sightings: [Span]) -> Size {
  require sightings.size > 0

  sightings.map(sighting => sighting.length() / 2).sorted()[sightings.size / 2]
}

// Returns none if no window is worth watching. If there's just one candidate, this picks the first
// window in which it may dim.
pub fn best_plan(candidates: [Candidate], windows: [Span], precision: Size) -> Plan? {
  claim if result is some(plan) {
    windows.has(plan.window) and every other in windows {
      plan.most_left <= Plan(candidates, other, precision).most_left
    }
  }

  // Only the counts are kept, since every window's forecasts would take a lot of memory.
  counts = windows.map(window => Plan(candidates, window, precision).most_left)
  fewest = try counts.min()

  var best: Plan? = none, best_promise = 0.0
  for index, window in windows {
    if counts[index] != fewest { continue }
    plan = Plan(candidates, window, precision)
    promise = plan.promise()
    if promise == 0.0 and fewest == candidates.size { continue }
    if best is not some(other) or (-promise, window.start) < (-best_promise, other.window.start) {
      best = plan
      best_promise = promise
    }
  }

  best
}

fn Plan.new(candidates: [Candidate], window: Span, precision: Size) -> Plan {
  claim result.window == window and result.precision == precision
  claim result.is_safe_for(candidates)

  forecasts = candidates.map(candidate => Forecast(candidate, window, precision))
  left_by_quiet = forecasts.count(forecast => forecast.may_stay_quiet)
  left_by_sighting = agreement(forecasts, window, precision).peak()
  prove are_forecasts_of(forecasts, candidates, window, precision)
  proof quiet_is_counted(forecasts, candidates, window, precision)
  prove every time: Int {
    if window.holds(time) {
      count_left_by_sighting(candidates, time, precision) <= left_by_sighting
    }
  } by {
    sighting_is_counted(forecasts, candidates, window, precision, time)
  }

  Plan { window, precision, most_left: max(left_by_quiet, left_by_sighting), forecasts }
}

// Breaks ties. It estimates how many candidates a sighting would rule out, weighted by the chance
// of one.
fn Plan.promise(self) -> F64 {
  // If only one can be left, then any window with a dimming is as good as another.
  if @most_left == 1 {
    may_dim = @forecasts.any(forecast => not forecast.dimmings_in(@window).is_empty())
    return if may_dim { 1.0 } else { 0.0 }
  }

  agreeing = agreement(@forecasts, @window, @precision)
  var total = 0.0
  for forecast in @forecasts {
    for times in forecast.dimmings {
      inside = times.overlap(@window) else continue
      chance = F64(inside.length() + 1) / F64(times.length() + 1)
      samples = [inside.start, inside.start + inside.length() / 2, inside.end]
      total += chance * F64(samples.sum(time => @forecasts.size - agreeing.count_at(time)))
    }
  }

  total
}

// Its count at a time is how many candidates a sighting at that time would leave.
fn agreement(forecasts: [Forecast], window: Span, precision: Size) -> Coverage {
  claim every time: Int {
    result.depth(time)
      == forecasts.count(forecast => window.holds(time) and forecast.agrees_with(time, precision))
  }

  Coverage(forecasts.flat_map(forecast => forecast.agreeing_times(window, precision)))
}
