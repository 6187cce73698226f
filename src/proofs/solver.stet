// Lemmas for the solver's claims.
part of solver

proof fn every_period_fits(evidence: Evidence, branches: [Branch], candidates: [Candidate]) {
  require every theory: Explanation {
    if allows(branches, theory) { evidence.is_fitted_by(theory) }
  }

  require every theory: Explanation {
    if any candidate in candidates { lists(candidate, theory.cycles, theory.star.period) } {
      any branch in branches {
        branch.cycles == theory.cycles and branch.region.periods.holds(theory.star.period)
      }
    }
  }

  claim every candidate in candidates {
    every period: Period {
      if candidate.periods.holds(period) {
        any star: Ephemeris {
          star.period == period
            and evidence.is_fitted_by(Explanation { star, cycles: candidate.cycles })
        }
      }
    }
  } by {
    theory = Explanation { star: Ephemeris { epoch: 0, period }, cycles: candidate.cycles }
    source = branches.first_where(
      each => each.cycles == theory.cycles and each.region.periods.holds(theory.star.period)
    )
    if source is some(branch) { branch_fits(evidence, branches, branch, period) }
  }
}

proof fn branch_fits(evidence: Evidence, branches: [Branch], branch: Branch, period: Period) {
  require branches.has(branch)
  require every theory: Explanation {
    if allows(branches, theory) { evidence.is_fitted_by(theory) }
  }

  claim if branch.region.periods.holds(period) {
    any star: Ephemeris {
      star.period == period and evidence.is_fitted_by(Explanation { star, cycles: branch.cycles })
    }
  }

  if branch.region.periods.holds(period) { has_epoch(branch.region, period) }
  prove every star: Ephemeris {
    if branch.region.holds(star) {
      allows(branches, Explanation { star, cycles: branch.cycles })
    }
  }
}

proof fn quiet_needs_a_long_period(star: Ephemeris, stretch: Span) {
  claim if star.period.numerator > 0 and star.is_quiet_in(stretch) {
    outlasts(star.period, stretch)
  }

  if star.period.numerator > 0 { quiet_is_a_clue(star, stretch) }
}

spec fn first_cycle_from(star: Ephemeris, time: Int) -> Int {
  if star.period.numerator > 0 {
    -star.lateness(0, time).floor_div(star.period.numerator)
  } else {
    0
  }
}

proof fn can_count_from_the_first(evidence: Evidence, truth: Explanation) {
  require evidence.is_fitted_by(truth)
  claim any theory: Explanation {
    evidence.is_fitted_by(theory)
      and theory.cycles[0] == 0
      and theory.star.period == truth.star.period
  }

  first = truth.cycles[0]
  period = truth.star.period
  star = Ephemeris { epoch: truth.star.epoch + first * period.numerator, period }
  renumbered = Explanation { star, cycles: truth.cycles.map(cycle => cycle - first) }
  prove has_sightings(renumbered, evidence.sightings)
  prove every run in evidence.quiet { star.is_quiet_in(run) } by {
    renumbering_stays_quiet(truth.star, first, run)
  }

  prove evidence.is_fitted_by(renumbered)
}

proof fn quiet_throughout(star: Ephemeris, run: Span) {
  require every time: Int {
    if run.start <= time < run.end { is_in_a_quiet_stretch(star, time) }
  }

  claim star.is_quiet_in(run)

  prove every cycle: Cycle {
    star.lateness(cycle.number, run.start) <= 0 or star.lateness(cycle.number, run.end) >= 0
  } by {
    time = star.lateness(cycle.number, 0).floor_div(star.period.denominator)
    prove if run.start <= time < run.end { is_in_a_quiet_stretch(star, time) }
  }
}

proof fn renumbering_stays_quiet(star: Ephemeris, first: Int, stretch: Span) {
  require star.is_quiet_in(stretch)

  spec shifted = Ephemeris {
    epoch: star.epoch + first * star.period.numerator,
    period: star.period,
  }

  claim shifted.is_quiet_in(stretch)

  prove every cycle: Cycle {
    shifted.lateness(cycle.number, stretch.start) <= 0
      or shifted.lateness(cycle.number, stretch.end) >= 0
  } by {
    original = Cycle { number: cycle.number + first }
    prove star.lateness(original.number, stretch.start) <= 0
      or star.lateness(original.number, stretch.end) >= 0
  }
}

spec fn explains(candidates: [Candidate], theory: Explanation) -> Bool {
  any candidate in candidates {
    candidate.cycles == theory.cycles and candidate.holds(theory.star)
  }
}

spec fn keeps_to_its_periods(candidate: Candidate) -> Bool {
  every star: Ephemeris {
    if candidate.holds(star) { candidate.periods.holds(star.period) }
  }
}

// They're in order, with a gap between the periods of any two that have the same cycles.
spec fn are_apart(candidates: [Candidate]) -> Bool {
  every j in 0..candidates.size {
    every i in 0..j { is_wholly_before(candidates[i], candidates[j]) }
  }
}

spec fn is_wholly_before(a: Candidate, b: Candidate) -> Bool {
  if a.cycles != b.cycles {
    a.cycles < b.cycles
  } else {
    a.periods.longest.is_below(b.periods.shortest)
  }
}

proof fn stay_apart(candidates: [Candidate], next: Candidate) {
  require are_apart(candidates)
  require if candidates.last() is some(last) { is_wholly_before(last, next) }
  claim every each in candidates { is_wholly_before(each, next) }
}

proof fn regions_are_exact(evidence: Evidence, branches: [Branch], candidates: [Candidate]) {
  require every theory: Explanation {
    allows(branches, theory) == (evidence.is_fitted_by(theory) and theory.cycles[0] == 0)
  }

  require every theory: Explanation { explains(candidates, theory) == allows(branches, theory) }
  require are_apart(candidates)
  require every candidate in candidates {
    keeps_to_its_periods(candidate) and any branch in branches { branch.cycles == candidate.cycles }
  }

  claim every candidate in candidates {
    every star: Ephemeris {
      candidate.holds(star) == evidence.is_fitted_as(candidate, star)
    }
  } by {
    has_its_own_stars(candidates, candidate, star)
  }

  prove every branch in branches { branch.cycles.first() == 0 } by {
    has_a_star(branch.region)
    prove every star: Ephemeris {
      if branch.region.holds(star) {
        allows(branches, Explanation { star, cycles: branch.cycles })
      }
    }
  }
}

// No other candidate can have taken a star that has this one's cycles and one of its periods.
proof fn has_its_own_stars(candidates: [Candidate], candidate: Candidate, star: Ephemeris) {
  require candidates.has(candidate), are_apart(candidates)
  require every each in candidates { keeps_to_its_periods(each) }
  claim candidate.holds(star)
    == (candidate.periods.holds(star.period)
      and explains(candidates, Explanation { star, cycles: candidate.cycles }))
}
