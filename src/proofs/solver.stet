// Lemmas for the solver's claims.
part of solver

proof fn branch_fits(evidence: Evidence, branches: [Branch], branch: Branch, period: Period) {
  require branches.has(branch)
  require every theory: Explanation {
    if allows(branches, theory) { evidence.is_fitted_by(theory) }
  }

  claim if branch.region.periods.holds(period) {
    any star: Ephemeris {
      star.period == period and evidence.is_fitted_by(Explanation { star, cycles: branch.cycles })
    }
  }

  if branch.region.periods.holds(period) { has_epoch(branch.region, period) }
  prove every star: Ephemeris {
    if branch.region.holds(star) {
      allows(branches, Explanation { star, cycles: branch.cycles })
    }
  }
}

proof fn quiet_needs_a_long_period(star: Ephemeris, stretch: Span) {
  claim if star.period.numerator > 0 and star.is_quiet_in(stretch) {
    outlasts(star.period, stretch)
  }

  if star.period.numerator > 0 { quiet_is_a_clue(star, stretch) }
}

proof fn joining_adds_no_time(watched: [Span], run: Span, star: Ephemeris) {
  require every time: Int {
    if run.start <= time < run.end { covers(watched, time) }
  }

  require every stretch in watched {
    every cycle: Cycle { not star.dims_in(stretch, cycle.number) }
  }

  claim star.is_quiet_in(run)

  prove every cycle: Cycle {
    star.lateness(cycle.number, run.start) <= 0 or star.lateness(cycle.number, run.end) >= 0
  } by {
    time = star.lateness(cycle.number, 0).floor_div(star.period.denominator)
    prove covers(watched, time)
  }
}

proof fn renumbering_stays_quiet(star: Ephemeris, first: Int, stretch: Span) {
  require star.is_quiet_in(stretch)

  spec shifted = Ephemeris {
    epoch: star.epoch + first * star.period.numerator,
    period: star.period,
  }

  claim shifted.is_quiet_in(stretch)

  prove every cycle: Cycle {
    shifted.lateness(cycle.number, stretch.start) <= 0
      or shifted.lateness(cycle.number, stretch.end) >= 0
  } by {
    original = Cycle { number: cycle.number + first }
    prove star.lateness(original.number, stretch.start) <= 0
      or star.lateness(original.number, stretch.end) >= 0
  }
}
