// Finds the periods that would fit if one line of the log were wrong, by solving it without each.
import ./budget { Budget, TooMuch }
import ./fraction { Mixed }
import ./logbook { Logbook }
import ./observation { Observation }
import ./period_set { PeriodSet }
import ./region { Clue, Offset }
import ./solver { Candidate, find_candidates, most_candidates, sort_by_period }
import ./span { Span }

const near_miss_budget = Budget { total: 2_000_000_000, per_step: 16_000_000 }

// One search can leave these uncounted, but here there's a search for each line.
const work_to_sort_a_line = 16
const passes_to_gather = 4

// Exact division makes this dearer than a forecast's try.
const passes_for_an_offset = 4

// `candidate` is one of those of the log without `line`. `sighting` is none for a `quiet` line.
pub data NearMiss { line: Int, candidate: Candidate, sighting: LeftOut? }

// `place` is its index among the whole log's sightings.
pub data LeftOut { place: Int, off_by: Offset }

// `candidates` are the whole log's. Returns the near misses in order of line, and then of period.
// It fails with TooMuch if there are too many of both together, or if it's too much work.
pub fn find(
  log: Logbook,
  candidates: [Candidate],
  limits: Budget = near_miss_budget,
) -> List<NearMiss> {
  known = PeriodSet(candidates.map(candidate => candidate.periods))
  var allowed = limits, near_misses = List<NearMiss>()
  allowed.set_aside(candidates.sum(candidate => candidate.size()))
  for observation in log.observations {
    allowed.spend_time(work_to_sort_a_line * log.observations.size)
    shorter = log.without(observation.line) else continue
    var found = find_candidates(shorter, edit allowed)
    allowed.spend_time(passes_to_gather * found.sum(candidate => candidate.size()))
    found.retain(candidate => not known.has_all(candidate.periods))
    if candidates.size + near_misses.size + found.size > most_candidates { fail TooMuch {} }
    sort_by_period(edit found)
    for candidate in take found {
      allowed.set_aside(candidate.size())
      sighting = left_out(log, observation, candidate, edit allowed)
      near_misses.push(NearMiss { line: observation.line, candidate, sighting })
    }
  }

  near_misses
}

fn left_out(
  log: Logbook,
  deleted: Observation,
  candidate: Candidate,
  edit allowed: Budget,
) -> LeftOut? {
  if not deleted.is_sighting { return none }
  place = log.evidence.sightings.find(deleted.span) else panic("each sighting is in the evidence")
  written = deleted.span.start + deleted.span.length() / 2
  LeftOut { place, off_by: nearest_offset(candidate, written, edit allowed) }
}

// Compares `time` with the nearest at which the candidate may dim.
fn nearest_offset(candidate: Candidate, time: Int, edit allowed: Budget) -> Offset {
  var nearest: Offset? = none
  for region in candidate.regions {
    // Only these cycles could come at that time, so the nearest is one of them or a neighbor.
    (first, last) = region.cycles_for(Clue.seen(Span { start: time, end: time }))
    for cycle in first - 1..=last + 1 {
      allowed.spend_time(passes_for_an_offset * (8 + region.work_to_time(cycle)))
      offset = region.offset_from(cycle, time)
      if not Mixed(0).is_below(offset.length) { return offset }
      if nearest is not some(other) or offset.is_nearer_than(other) { nearest = offset }

      // Later cycles are further still.
      if not offset.is_late { break }
    }
  }

  nearest else panic("a candidate has a region, in which a cycle is tried")
}
