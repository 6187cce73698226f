// Lemmas for the claims about near misses.
part of near_miss

proof fn are_all_listed(
  near_misses: [NearMiss],
  line: Int,
  log: Logbook,
  candidates: [Candidate],
  shorter: Evidence,
) {
  require log.without(line) == shorter
  require every theory: Explanation {
    if shorter.is_fitted_by(theory) and theory.cycles[0] == 0 {
      has_period(candidates, theory.star.period) or any miss in near_misses {
        miss.line == line and lists(miss.candidate, theory.cycles, theory.star.period)
      }
    }
  }

  claim lists_all_without(near_misses, line, log, candidates)
}

proof fn has_the_true_period(
  near_misses: [NearMiss],
  line: Int,
  log: Logbook,
  candidates: [Candidate],
  star: Ephemeris,
) {
  require lists_all_without(near_misses, line, log, candidates)
  require log.can_spare(line)
  require if log.without(line) is some(shorter) { shorter.is_true_of(star) }
  claim has_period(candidates, star.period) or any miss in near_misses {
    miss.line == line and miss.candidate.periods.holds(star.period)
  }

  if log.without(line) is some(shorter) { true_evidence_is_fitted(shorter, star) }
}

proof fn genuine_fits(miss: NearMiss, log: Logbook, candidates: [Candidate], period: Period) {
  require miss.is_genuine(log, candidates)
  claim if miss.candidate.periods.holds(period) { fits_all_but(log, miss.line, period) }

  if log.without(miss.line) is some(shorter) {
    prove every star: Ephemeris {
      if shorter.is_fitted_by(Explanation { star, cycles: miss.candidate.cycles }) {
        every each in log.observations { each.line == miss.line or each.is_fitted_by(star) }
      }
    } by {
      fits_what_is_in(shorter, Explanation { star, cycles: miss.candidate.cycles })
    }
  }
}
