// Picks the window that best tells the candidates apart. A window ends with no dimming seen, or
// with one timed somewhere in it, and each such outcome leaves some of the candidates standing.
import ./coverage { Coverage }
import ./forecast { Forecast }
import ./solver { Candidate }
import ./span { Span }

// `most_left` is how many candidates the unluckiest outcome leaves, if her timing is uncertain by
// `precision`. There's a forecast for each candidate.
pub data Plan { window: Span, precision: Size, most_left: Int, forecasts: List<Forecast> }

// Returns the median uncertainty of the sightings, or the larger of the two middle ones.
pub fn usual_precision(sightings: [Span]) -> Size {
  require sightings.size > 0

  sightings.map(sighting => sighting.length() / 2).sorted()[sightings.size / 2]
}

// Returns none if no window is worth watching. If there's just one candidate, this picks the first
// window in which it may dim.
pub fn best_plan(candidates: [Candidate], windows: [Span], precision: Size) -> Plan? {
  claim if result is some(plan) {
    windows.has(plan.window) and every other in windows {
      plan.most_left <= Plan(candidates, other, precision).most_left
    }
  }

  // Only the counts are kept, since every window's forecasts would take a lot of memory.
  counts = windows.map(window => Plan(candidates, window, precision).most_left)
  fewest = try counts.min()

  var best: Plan? = none, best_promise = 0.0
  for index, window in windows {
    if counts[index] != fewest { continue }
    plan = Plan(candidates, window, precision)
    promise = plan.promise()
    if promise == 0.0 and fewest == candidates.size { continue }
    if best is not some(other) or (-promise, window.start) < (-best_promise, other.window.start) {
      best = plan
      best_promise = promise
    }
  }

  best
}

fn Plan.new(candidates: [Candidate], window: Span, precision: Size) -> Plan {
  claim result.window == window

  forecasts = candidates.map(candidate => Forecast(candidate, window, precision))
  left_by_quiet = forecasts.count(forecast => forecast.may_stay_quiet)
  left_by_sighting = agreement(forecasts, window, precision).peak()
  Plan { window, precision, most_left: max(left_by_quiet, left_by_sighting), forecasts }
}

// Breaks ties. It estimates how many candidates a sighting would rule out, weighted by the chance
// of one.
fn Plan.promise(self) -> F64 {
  // If only one can be left, then any window with a dimming is as good as another.
  if @most_left == 1 {
    may_dim = @forecasts.any(forecast => not forecast.dimmings_in(@window).is_empty())
    return if may_dim { 1.0 } else { 0.0 }
  }

  agreeing = agreement(@forecasts, @window, @precision)
  var total = 0.0
  for forecast in @forecasts {
    for times in forecast.dimmings {
      inside = times.overlap(@window) else continue
      chance = F64(inside.length() + 1) / F64(times.length() + 1)
      samples = [inside.start, inside.start + inside.length() / 2, inside.end]
      total += chance * F64(samples.sum(time => @forecasts.size - agreeing.count_at(time)))
    }
  }

  total
}

// Its count at a time is how many candidates a sighting at that time would leave.
fn agreement(forecasts: [Forecast], window: Span, precision: Size) -> Coverage {
  Coverage(forecasts.flat_map(forecast => forecast.agreeing_times(window, precision)))
}
