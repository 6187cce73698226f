// Picks the window that best tells the candidates apart. A window ends with no dimming seen, or
// with one timed somewhere in it, and each such outcome leaves some of the candidates standing.
// `best_plan` gives the order in which windows are preferred.
part proofs/planner

import ./budget { Budget, TooMuch }
import ./coverage { Averages, Coverage }
import ./forecast {
  Forecast, agrees_if_it_may_be_seen, dims_or_stays_quiet, may_be_quiet, may_be_seen,
  some_outcome_agrees, work_to_forecast,
}
import ./solver { Candidate }
import ./span { Span, joined }

// A step is one window, which costs `work_to_forecast` for each candidate.
const planning_budget = Budget { total: 3_000_000_000, per_step: 50_000_000 }

// A window that ties for the lowest count can take this many times as long again.
const passes_for_a_tie = 5

// `most_left` is how many candidates the unluckiest outcome leaves, if her timing is uncertain by
// `precision`. There's a forecast for each candidate.
pub data Plan { window: Span, precision: Size, most_left: Int, forecasts: List<Forecast> }

// `may_narrow` is for when no window tells the candidates apart, but she could time a dimming.
pub type Choice = best(Plan) | may_narrow(Plan) | stay_in | too_much_work

// Each forecast is for the candidate in the same place, and no outcome leaves more than
// `most_left`.
pub spec fn Plan.is_safe_for(self, candidates: [Candidate]) -> Bool {
  are_forecasts_of(@forecasts, candidates, @window, @precision)
    and count_left_by_quiet(candidates, @window) <= @most_left <= candidates.size
    and every time: Int {
      if @window.holds(time) {
        count_left_by_sighting(candidates, time, @precision) <= @most_left
      }
    }
}

// A dimming is forecast in the window, and any outcome leaves at most one candidate.
spec fn Plan.settles_it(self) -> Bool { @most_left == 1 and @has_dimming() }

spec fn Plan.has_dimming(self) -> Bool {
  any forecast in @forecasts { forecast.has_dimming_in(@window) }
}

// Whatever one candidate may do in the window, all the others allow for.
spec fn Plan.tells_nothing(self) -> Bool {
  every one in @forecasts {
    every other in @forecasts {
      one.may_stay_quiet == other.may_stay_quiet and every time: Int {
        if @window.holds(time) and one.agrees_with(time, 0) { other.agrees_with(time, @precision) }
      }
    }
  }
}

spec fn Plan.is_useless(self) -> Bool { @most_left >= @forecasts.size and @tells_nothing() }

spec fn are_forecasts_of(
  forecasts: [Forecast],
  candidates: [Candidate],
  window: Span,
  precision: Int,
) -> Bool {
  forecasts.size == candidates.size
    and every i in 0..candidates.size { forecasts[i].is_for(candidates[i], window, precision) }
}

spec fn count_left_by_quiet(candidates: [Candidate], window: Span) -> Int {
  candidates.count(candidate => may_be_quiet(candidate, window))
}

spec fn count_left_by_sighting(candidates: [Candidate], time: Int, precision: Int) -> Int {
  candidates.count(candidate => may_be_seen(candidate, time, precision))
}

spec fn count_agreeing(forecasts: [Forecast], window: Span, precision: Int, time: Int) -> Int {
  forecasts.count(forecast => window.holds(time) and forecast.agrees_with(time, precision))
}

// Returns the median uncertainty of the sightings, or the larger of the two middle ones.
pub fn usual_precision(sightings: [Span]) -> Size {
  require sightings.size > 0

  sightings.map(sighting => sighting.length() / 2).sorted()[sightings.size / 2]
}

pub fn choose(
  candidates: [Candidate],
  windows: [Span],
  precision: Size,
  limits: Budget = planning_budget,
) -> Choice {
  claim if result is :best(plan) | :may_narrow(plan) {
    windows.has(plan.window) and plan.precision == precision and plan.is_safe_for(candidates)
  }

  // A window is only called the best if the comparison of them all was finished.
  claim (result is :too_much_work) == (best_plan(candidates, windows, precision, limits) fails _)
  claim if best_plan(candidates, windows, precision, limits) returns compared {
    match compared {
      some(best) => result is :best(plan) and plan == best
      none => result is :may_narrow(_) | :stay_in
    }
  }

  claim if result is :may_narrow(plan) { plan.has_dimming() }

  // She's never left without a window while a candidate may dim in one.
  claim every window in windows {
    if (result is :may_narrow(_) | :stay_in) and Plan(candidates, window, precision).has_dimming() {
      result is :may_narrow(plan)
        and (plan.window.start < window.start
          or (plan.window.start == window.start and plan.window.end >= window.end))
    }
  }

  best = best_plan(candidates, windows, precision, limits) catch TooMuch(_) {
    return :too_much_work
  }

  if best is some(plan) { return :best(plan) }

  // Every window tied, so this costs a small part of what has just been paid for.
  soonest_and_longest = windows.sorted_by(each => (each.start, -each.end))
  plan = first_with_a_dimming(candidates, soonest_and_longest, precision) else return :stay_in
  :may_narrow(plan)
}

// Windows are preferred in this order:
//
// 1. Those whose unluckiest outcome leaves the fewest candidates.
// 2. Of those, the ones that have a dimming, if just one candidate would be left. Otherwise, the
//    ones that are expected to rule out most.
// 3. Of those, the soonest.
//
// Returns none if no window might rule out a candidate, or if there's just one candidate and it
// can't dim in any.
fn best_plan(candidates: [Candidate], windows: [Span], precision: Size, limits: Budget) -> Plan? {
  claim if succeeds and result is some(plan) {
    windows.has(plan.window) and every other in windows {
      plan.most_left <= Plan(candidates, other, precision).most_left
    }
  }

  claim if succeeds and result is some(plan) {
    plan.precision == precision and plan.is_safe_for(candidates)
  }

  // If any window is counted as sure to rule out a candidate, one is chosen.
  claim if succeeds and result is none {
    every window in windows {
      Plan(candidates, window, precision).most_left == candidates.size
    }
  }

  // She's never told to stay in when something that she could see would rule out a candidate.
  claim if succeeds and result is none {
    every window in windows { Plan(candidates, window, precision).tells_nothing() }
  }

  // If any windows would settle it, the soonest of them is chosen.
  claim every window in windows {
    if succeeds and Plan(candidates, window, precision).settles_it() {
      result is some(plan) and plan.settles_it() and plan.window.start <= window.start
    }
  }

  var allowed = limits
  Tie { most_left, windows: tied } =
    try leaving_fewest(candidates, windows, precision, edit allowed)
  for window in tied {
    pay_for(candidates, window, precision, passes_for_a_tie, edit allowed)
  }

  soonest_first = tied.sorted_by(window => window.start)
  prove soonest_first.size > 0
    and Plan(candidates, soonest_first[0], precision).most_left == most_left
  prove every window in windows {
    Plan(candidates, window, precision).most_left > most_left or soonest_first.has(window)
  }

  if most_left == 1 {
    first_with_a_dimming(candidates, soonest_first, precision)
  } else {
    first_to_gain_most(candidates, soonest_first, precision)
  }
}

// The unluckiest outcome of each of these windows leaves `most_left` candidates.
data Tie { most_left: Int, windows: List<Span> }

// Returns none if there's no window.
fn leaving_fewest(
  candidates: [Candidate],
  windows: [Span],
  precision: Size,
  edit allowed: Budget,
) -> Tie? {
  claim if succeeds { (result is none) == windows.is_empty() }
  claim if succeeds and result is some(tie) {
    tie.windows.size > 0 and every window in tie.windows {
      windows.has(window) and Plan(candidates, window, precision).most_left == tie.most_left
    }
  }

  claim if succeeds and result is some(tie) {
    every window in windows {
      Plan(candidates, window, precision).most_left > tie.most_left or tie.windows.has(window)
    }
  }

  for window in windows { pay_for(candidates, window, precision, 1, edit allowed) }

  // Only the counts are kept, since every window's forecasts would take a lot of memory.
  counts = windows.map(window => Plan(candidates, window, precision).most_left)
  fewest = try counts.min()
  var tied = List<Span>()
  for index, window in windows {
    invariant every i in 0..index { counts[i] != fewest or tied.has(windows[i]) }
    invariant every each in tied {
      windows.has(each) and Plan(candidates, each, precision).most_left == fewest
    }

    if counts[index] == fewest { tied.push(window) }
  }

  Tie { most_left: fewest, windows: tied }
}

fn first_with_a_dimming(candidates: [Candidate], windows: [Span], precision: Size) -> Plan? {
  claim if result is some(plan) {
    plan == Plan(candidates, plan.window, precision)
      and plan.has_dimming()
      and any first in 0..windows.size {
        windows[first] == plan.window
          and every i in 0..first { not Plan(candidates, windows[i], precision).has_dimming() }
      }
  }

  claim if result is none {
    every window in windows { not Plan(candidates, window, precision).has_dimming() }
  }

  for window in windows {
    plan = Plan(candidates, window, precision)
    if plan.may_dim() { return plan }
  }

  none
}

// Returns none if no window might rule out a candidate.
fn first_to_gain_most(candidates: [Candidate], windows: [Span], precision: Size) -> Plan? {
  claim if result is some(plan) {
    windows.has(plan.window) and plan == Plan(candidates, plan.window, precision)
  }

  claim if result is none {
    every window in windows { Plan(candidates, window, precision).is_useless() }
  }

  var best: Plan? = none, best_gain = 0.0
  for window in windows {
    plan = Plan(candidates, window, precision)
    gain = plan.prospect() else continue
    if best is none or gain > best_gain {
      best = plan
      best_gain = gain
    }
  }

  best
}

fn pay_for(
  candidates: [Candidate],
  window: Span,
  precision: Size,
  passes: Int,
  edit allowed: Budget,
) {
  allowed.begin_step()
  for candidate in candidates {
    allowed.spend(work_to_forecast(candidate, window, precision), passes)
  }
}

fn Plan.new(candidates: [Candidate], window: Span, precision: Size) -> Plan {
  claim result.window == window and result.precision == precision
  claim result.is_safe_for(candidates)
  claim if candidates.size > 0 { result.most_left > 0 }
  claim result.has_dimming() or result.is_useless()

  // The count is no higher than the forecasts make it.
  claim result.most_left == count_left_by_quiet(candidates, window) or any time: Int {
    result.most_left == count_agreeing(result.forecasts, window, precision, time)
  }

  forecasts = candidates.map(candidate => Forecast(candidate, window, precision))
  left_by_quiet = forecasts.count(forecast => forecast.may_stay_quiet)
  left_by_sighting = agreement(forecasts, window, precision).peak()
  proof quiet_is_counted(forecasts, candidates, window, precision)
  prove every time: Int {
    if window.holds(time) {
      count_left_by_sighting(candidates, time, precision) <= left_by_sighting
    }
  } by {
    sighting_is_counted(forecasts, candidates, window, precision, time)
  }

  prove if candidates.size > 0 { left_by_quiet > 0 or left_by_sighting > 0 } by {
    some_outcome_agrees(forecasts[0], candidates[0], window, precision)
    prove every time: Int {
      if window.holds(time) and forecasts[0].agrees_with(time, precision) { left_by_sighting > 0 }
    }
  }

  prove every i in 0..forecasts.size {
    forecasts[i].has_dimming_in(window) or forecasts[i].may_stay_quiet
  } by {
    dims_or_stays_quiet(forecasts[i], candidates[i], window, precision)
  }

  Plan { window, precision, most_left: max(left_by_quiet, left_by_sighting), forecasts }
}

fn Plan.may_dim(self) -> Bool {
  claim result == @has_dimming()

  @forecasts.any(forecast => not forecast.dimmings_in(@window).is_empty())
}

// Returns the expected gain, or none if nothing that she could see would rule out a candidate.
fn Plan.prospect(self) -> F64? {
  claim if result is none { @is_useless() }

  // Comparing the forecasts is slow, so it's left for when nothing else shows that the window is of
  // use. One in which they only differ for an instant has no expected gain.
  gain = @expected_gain()
  if @is_sure_to_help() or gain > 0.0 or @forecasts_differ() { gain } else { none }
}

fn Plan.is_sure_to_help(self) -> Bool { @most_left < @forecasts.size }

fn Plan.forecasts_differ(self) -> Bool {
  claim result or @tells_nothing()

  if @forecasts.any(forecast => forecast.may_stay_quiet != @forecasts[0].may_stay_quiet) {
    return true
  }

  possible = joined(@forecasts.flat_map(forecast => forecast.dimmings_in(@window)))
  not @forecasts.all(forecast => forecast.agrees_throughout(possible, @precision))
}

// For each candidate, this adds up how many a sighting is expected to rule out if that's the true
// one. If the window isn't sure to help, seeing nothing is weighed too.
fn Plan.expected_gain(self) -> F64 {
  by_quiet = if @is_sure_to_help() { 0.0 } else { @ruled_out_by_quiet() }

  // The last digits are dropped, so that rounding in a sum doesn't put a later window first.
  F64(F32(@ruled_out_by_sightings() + by_quiet))
}

fn Plan.ruled_out_by_sightings(self) -> F64 {
  agreeing = Averages(agreement(@forecasts, @window, @precision))

  // With millions of them, it's many times faster to look them up in order of time.
  var dimmings = @forecasts.flat_map(forecast => forecast.dimmings)
  dimmings.sort_by_int(times => times.start)
  var total = 0.0
  for times in dimmings {
    inside = times.overlap(@window) else continue
    total += chance_in(@window, times) * agreeing.shortfall(@forecasts.size, inside)
  }

  total
}

fn Plan.ruled_out_by_quiet(self) -> F64 {
  ruled_out = @forecasts.count(forecast => not forecast.may_stay_quiet)
  var total = 0.0
  for forecast in @forecasts {
    if not forecast.may_stay_quiet { continue }
    var chance = 1.0
    for times in forecast.dimmings { chance *= 1.0 - chance_in(@window, times) }
    total += chance * F64(ruled_out)
  }

  total
}

// A dimming is taken to be equally likely at any moment of its times.
fn chance_in(window: Span, times: Span) -> F64 {
  inside = times.overlap(window) else return 0.0
  if times.length() == 0 { 1.0 } else { F64(inside.length()) / F64(times.length()) }
}

// Its count at a time is how many candidates a sighting at that time would leave.
fn agreement(forecasts: [Forecast], window: Span, precision: Size) -> Coverage {
  claim every time: Int {
    result.depth(time) == count_agreeing(forecasts, window, precision, time)
  }

  Coverage(forecasts.flat_map(forecast => forecast.agreeing_times(window, precision)))
}
