// The `seen` and `quiet` lines as she wrote them, and the evidence that they add up to.
import ./ephemeris { Cycle, Ephemeris, Explanation }
import ./fraction { Periods }
import ./solver { Evidence }
import ./span { Span, covers, joined }

// `line` is counted from 1. If it isn't a sighting, it's a quiet stretch.
pub data Observation { line: Int, is_sighting: Bool, span: Span }

// The star fits this one line, though it may dim at an end of a quiet stretch.
pub spec fn Observation.is_fitted_by(self, star: Ephemeris) -> Bool {
  if @is_sighting {
    any cycle: Cycle { star.dims_in(@span, cycle.number) }
  } else {
    star.is_quiet_in(@span)
  }
}

// The line is true of the star. `Ephemeris.never_dims_in` says why that's more than fitting it.
pub spec fn Observation.is_true_of(self, star: Ephemeris) -> Bool {
  if @is_sighting { @is_fitted_by(star) } else { star.never_dims_in(@span) }
}

pub spec fn Observation.is_in(self, evidence: Evidence) -> Bool {
  if @is_sighting {
    evidence.sightings.has(@span)
  } else {
    any run in evidence.quiet { run.start <= @span.start and @span.end <= run.end }
  }
}

// Each sighting and each quiet moment of the evidence is from one of the observations.
pub spec fn comes_from(evidence: Evidence, observations: [Observation]) -> Bool {
  (every sighting in evidence.sightings {
    any each in observations { each.is_sighting and each.span == sighting }
  })
    and every time: Int {
      if covers(evidence.quiet, time) {
        any each in observations {
          not each.is_sighting and each.span.start <= time < each.span.end
        }
      }
    }
}

// Puts the sightings in order of time, with the more precise first if two tie, and joins the quiet
// stretches. Returns none if there's no sighting.
pub fn evidence_from(periods: Periods, observations: [Observation]) -> Evidence? {
  claim (result is not none) == any each in observations { each.is_sighting }
  claim if result is some(evidence) {
    evidence.periods == periods
      and comes_from(evidence, observations)
      and every each in observations { each.is_in(evidence) }
  }

  var sightings = observations.filter(each => each.is_sighting).map(each => each.span)
  if sightings.is_empty() { return none }
  sightings.sort_by(sighting => (sighting.start + sighting.end, sighting.end))
  quiet = observations.filter(each => not each.is_sighting).map(each => each.span)
  Evidence { periods, sightings, quiet: joined(quiet) }
}

pub proof fn fits_what_is_in(evidence: Evidence, theory: Explanation) {
  claim every each: Observation {
    if evidence.is_fitted_by(theory) and each.is_in(evidence) { each.is_fitted_by(theory.star) }
  }
}
