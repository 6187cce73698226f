// Finds the periods that would fit if one line of the log were wrong, by solving it without each.
import ./budget { Budget, TooMuch }
import ./logbook { Logbook }
import ./period_set { PeriodSet }
import ./solver { Candidate, find_candidates, most_candidates, sort_by_period }

const near_miss_budget = Budget { total: 1_000_000_000, per_step: 16_000_000 }

// `candidate` is one of those of the log without `line`.
pub data NearMiss { line: Int, candidate: Candidate }

// `candidates` are the whole log's. Returns the near misses in order of line, and then of period.
// It fails with TooMuch if there are too many of both together, or if it's too much work.
pub fn find(
  log: Logbook,
  candidates: [Candidate],
  limits: Budget = near_miss_budget,
) -> List<NearMiss> {
  known = PeriodSet(candidates.map(candidate => candidate.periods))
  var allowed = limits, near_misses = List<NearMiss>()
  for observation in log.observations {
    shorter = log.without(observation.line) else continue
    var found = find_candidates(shorter, edit allowed)
    found.retain(candidate => not known.has_all(candidate.periods))
    if candidates.size + near_misses.size + found.size > most_candidates { fail TooMuch {} }
    sort_by_period(edit found)
    for candidate in take found {
      near_misses.push(NearMiss { line: observation.line, candidate })
    }
  }

  near_misses
}
