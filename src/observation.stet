// The `seen` and `quiet` lines as she wrote them, and the evidence that they add up to.
import ./fraction { Periods }
import ./solver { Evidence }
import ./span { Span, joined }

// `line` is counted from 1. If it isn't a sighting, it's a quiet stretch.
pub data Observation { line: Int, is_sighting: Bool, span: Span }

// Puts the sightings in order of time, with the more precise first if two tie, and joins the quiet
// stretches. Returns none if there's no sighting.
pub fn evidence_from(periods: Periods, observations: [Observation]) -> Evidence? {
  var sightings = List<Span>(), quiet = List<Span>()
  for each in observations {
    if each.is_sighting { sightings.push(each.span) } else { quiet.push(each.span) }
  }

  if sightings.is_empty() { return none }
  sightings.sort_by(sighting => (sighting.start + sighting.end, sighting.end))
  Evidence { periods, sightings, quiet: joined(quiet) }
}
