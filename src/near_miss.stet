// Finds the periods that would fit if one line of the log were wrong, by solving it without each.
part proofs/near_miss

import ./budget { Budget, TooMuch, work_to_try }
import ./ephemeris { Ephemeris, Explanation }
import ./forecast { Forecast, every_forecast_comes_true }
import ./fraction { Mixed, Period }
import ./logbook { Logbook, has_one_wrong_line, parse, the_rest_of_the_log_is_true }
import ./observation { Observation, fits_what_is_in }
import ./period_set { PeriodSet }
import ./region { Clue, Offset }
import ./solver {
  Candidate, Evidence, find_candidates, has_period, lists, most_candidates, solve, sort_by_period,
  true_evidence_is_fitted,
}
import ./span { Span }

// Each shorter log is searched afresh, in the solver's steps. Each candidate, and each near miss so
// far, is held until the end, so its size is taken off the limit for a step.
const near_miss_budget = Budget { total: 1_000_000_000, per_step: 16_000_000 }

// A search also sorts every observation, and gathers the branches that it ends with. One search can
// leave those uncounted, but here there's a search for each line.
const work_to_sort_a_line = 16
const passes_to_gather = 4

// Exact division makes this dearer than a forecast's try.
const passes_for_an_offset = 4

// `candidate` is one of those of the log without `line`. `sighting` is none for a `quiet` line.
pub data NearMiss { line: Int, candidate: Candidate, sighting: LeftOut? }

// `place` is its index among the whole log's sightings.
pub data LeftOut { place: Int, off_by: Offset }

// It's a candidate of the log without its line, and has a period that none of `candidates` has.
spec fn NearMiss.is_genuine(self, log: Logbook, candidates: [Candidate]) -> Bool {
  (any each in log.observations { each.line == @line })
    and log.without(@line) is some(shorter)
    and shorter.has_candidate(@candidate)
    and has_new_period(@candidate, candidates)
}

spec fn has_new_period(candidate: Candidate, candidates: [Candidate]) -> Bool {
  any period: Period {
    candidate.periods.holds(period) and not has_period(candidates, period)
  }
}

// Whatever fits without the line is listed for it, unless one of `candidates` has its period.
spec fn lists_all_without(
  near_misses: [NearMiss],
  line: Int,
  log: Logbook,
  candidates: [Candidate],
) -> Bool {
  shorter = log.without(line) else return not log.can_spare(line)
  every theory: Explanation {
    if shorter.is_fitted_by(theory) and theory.cycles[0] == 0 {
      has_period(candidates, theory.star.period) or any miss in near_misses {
        miss.line == line and lists(miss.candidate, theory.cycles, theory.star.period)
      }
    }
  }
}

// `candidates` are the whole log's. Returns the near misses in order of line, and then of period.
// It fails with TooMuch if there are too many of both together, or if it's too much work.
pub fn find(
  log: Logbook,
  candidates: [Candidate],
  limits: Budget = near_miss_budget,
) -> List<NearMiss> {
  claim if succeeds {
    every miss in result { miss.is_genuine(log, candidates) }
  }

  claim if succeeds {
    every each in log.observations { lists_all_without(result, each.line, log, candidates) }
  }

  claim if succeeds and not result.is_empty() { candidates.size + result.size <= 100_000 }

  known = PeriodSet(candidates.map(candidate => candidate.periods))
  var allowed = limits, near_misses = List<NearMiss>()
  allowed.set_aside(candidates.sum(candidate => candidate.size()))
  for done, observation in log.observations {
    // Each line that has been tried has all of its near misses listed.
    invariant every each in log.observations[..done] {
      lists_all_without(near_misses, each.line, log, candidates)
    }

    allowed.spend_time(work_to_sort_a_line * log.observations.size)
    shorter = log.without(observation.line) else continue
    found = new_candidates(shorter, known, edit allowed)
    if candidates.size + near_misses.size + found.size > most_candidates { fail TooMuch {} }
    more = as_near_misses(found, log, observation, edit allowed)
    prove every miss in more { miss.is_genuine(log, candidates) }
    proof are_all_listed(more, observation.line, log, candidates, shorter)
    near_misses.append(more)
  }

  near_misses
}

// Returns the candidates that have a period that isn't `known`, with the shortest period first.
fn new_candidates(evidence: Evidence, known: PeriodSet, edit allowed: Budget) -> List<Candidate> {
  claim fails or every candidate in result {
    evidence.has_candidate(candidate)
      and any period: Period { candidate.periods.holds(period) and not known.holds(period) }
  }

  claim fails or every theory: Explanation {
    if evidence.is_fitted_by(theory) and theory.cycles[0] == 0 {
      known.holds(theory.star.period)
        or any candidate in result { lists(candidate, theory.cycles, theory.star.period) }
    }
  }

  var found = find_candidates(evidence, edit allowed)
  allowed.spend_time(passes_to_gather * found.sum(candidate => candidate.size()))
  found.retain(candidate => not known.has_all(candidate.periods))
  sort_by_period(edit found)
  found
}

fn as_near_misses(
  take found: List<Candidate>,
  log: Logbook,
  deleted: Observation,
  edit allowed: Budget,
) -> List<NearMiss> {
  claim fails
    or (result.size == old found.size and every i in 0..result.size {
      result[i].line == deleted.line and result[i].candidate == (old found)[i]
    })

  var near_misses = List<NearMiss>()
  for done, candidate in take found {
    invariant near_misses.size == done and every i in 0..done {
      near_misses[i].line == deleted.line and near_misses[i].candidate == (old found)[i]
    }

    allowed.set_aside(candidate.size())
    sighting = left_out(log, deleted, candidate, edit allowed)
    near_misses.push(NearMiss { line: deleted.line, candidate, sighting })
  }

  near_misses
}

fn left_out(
  log: Logbook,
  deleted: Observation,
  candidate: Candidate,
  edit allowed: Budget,
) -> LeftOut? {
  if not deleted.is_sighting { return none }
  place = log.evidence.sightings.find(deleted.span) else panic("each sighting is in the evidence")
  written = deleted.span.start + deleted.span.length() / 2
  LeftOut { place, off_by: nearest_offset(candidate, written, edit allowed) }
}

// Compares `time` with the nearest at which the candidate may dim.
fn nearest_offset(candidate: Candidate, time: Int, edit allowed: Budget) -> Offset {
  var nearest: Offset? = none
  for region in candidate.regions {
    // Only these cycles could come at that time, so the nearest is one of them or a neighbor.
    (first, last) = region.cycles_for(Clue.seen(Span { start: time, end: time }))
    for cycle in first - 1..=last + 1 {
      allowed.spend_time(passes_for_an_offset * (work_to_try + region.work_to_time(cycle)))
      offset = region.offset_from(cycle, time)
      if not Mixed(0).is_below(offset.length) { return offset }
      if nearest is not some(other) or offset.is_nearer_than(other) { nearest = offset }

      // Later cycles are further still.
      if not offset.is_late { break }
    }
  }

  nearest else panic("a candidate has a region, in which a cycle is tried")
}

// The harm that must never happen. If her only wrong line is one that may be deleted, and the near
// misses are counted, the true period is listed.
pub proof fn one_wrong_line_keeps_the_true_period(
  text: Str,
  now: Int,
  wrong: Int,
  star: Ephemeris,
) {
  claim if parse(text, now) returns log
      and solve(log.evidence) returns candidates
      and find(log, candidates) returns near_misses
      and has_one_wrong_line(text, log.zone, now, wrong, star) {
    has_period(candidates, star.period) or any miss in near_misses {
      miss.line == wrong and miss.candidate.periods.holds(star.period)
    }
  }

  the_rest_of_the_log_is_true(text, now, wrong, star)
  if parse(text, now) returns log
      and solve(log.evidence) returns candidates
      and find(log, candidates) returns near_misses
      and has_one_wrong_line(text, log.zone, now, wrong, star) {
    prove lists_all_without(near_misses, wrong, log, candidates)
    has_the_true_period(near_misses, wrong, log, candidates, star)
  }
}

// Each of a near miss's periods fits every line but the one that it names, all with one epoch.
pub proof fn a_near_miss_fits_the_other_lines(
  log: Logbook,
  candidates: [Candidate],
  period: Period,
) {
  claim if find(log, candidates) returns near_misses {
    every miss in near_misses {
      if miss.candidate.periods.holds(period) { fits_all_but(log, miss.line, period) }
    }
  }

  if find(log, candidates) returns near_misses {
    prove every miss in near_misses {
      if miss.candidate.periods.holds(period) { fits_all_but(log, miss.line, period) }
    } by {
      genuine_fits(miss, log, candidates, period)
    }
  }
}

spec fn fits_all_but(log: Logbook, line: Int, period: Period) -> Bool {
  log.evidence.periods.holds(period) and any star: Ephemeris {
    star.period == period
      and every each in log.observations { each.line == line or each.is_fitted_by(star) }
  }
}

// What she's told of a near miss comes true, if the star fits its shorter log as that near miss.
pub proof fn its_predictions_come_true(
  log: Logbook,
  candidates: [Candidate],
  star: Ephemeris,
  window: Span,
  precision: Size,
) {
  claim if find(log, candidates) returns near_misses {
    every miss in near_misses {
      if Forecast(miss.candidate, window, precision) returns forecast
          and log.without(miss.line) is some(shorter)
          and shorter.is_fitted_as(miss.candidate, star) {
        forecast.comes_true(miss.candidate, star, window)
      }
    }
  }

  every_forecast_comes_true(star, window, precision)
}
