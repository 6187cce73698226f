// Invariants and lemmas for the log's claims.
part of logbook

spec fn Draft.has(self, entry: Entry) -> Bool {
  match entry {
    :blank => true
    :zone(named) => @zone is some(known) and identical(known, named)
    :period(periods) => @periods == periods
    :seen(span) => any each in @observations { each.is_sighting and each.span == span }
    :quiet(span) => any each in @observations { not each.is_sighting and each.span == span }
    :nightly(hours) => @schedule.nightly == hours
    :window(stretch) => @schedule.windows.has(stretch)
  }
}

spec fn Draft.omits_nothing(self, lines: [Str], now: Int) -> Bool {
  every line in lines { entry_of(line, @zone, now) is some(entry) and @has(entry) }
}

spec fn Draft.invents_nothing(self, lines: [Str], now: Int) -> Bool {
  every entry: Entry {
    if @has(entry) and entry is not :blank { says(lines, @zone, now, entry) }
  }
}

spec fn is_true_observation(kept: Observation, star: Ephemeris) -> Bool {
  if kept.is_sighting {
    any cycle: Cycle { star.dims_in(kept.span, cycle.number) }
  } else {
    every cycle: Cycle { not star.dims_in(kept.span, cycle.number) }
  }
}

spec fn Logbook.is_true_without(self, wrong: Int, star: Ephemeris) -> Bool {
  @evidence.periods.holds(star.period)
    and @can_spare(wrong)
    and every each in @observations { each.line == wrong or is_true_observation(each, star) }
}

proof fn the_other_observations_are_true(
  log: Logbook,
  lines: [Str],
  now: Int,
  wrong: Int,
  star: Ephemeris,
) {
  require are_observations_of(log.observations, lines, log.zone, now)
  require says(lines, log.zone, now, :period(log.evidence.periods))
  require is_the_one_wrong_line(lines, log.zone, now, wrong, star)
  claim any each in log.observations { each.line == wrong }
  claim log.is_true_without(wrong, star)
}

proof fn the_shorter_log_is_true(log: Logbook, wrong: Int, star: Ephemeris) {
  require log.is_true_without(wrong, star)
  claim if log.without(wrong) is some(shorter) { shorter.is_true_of(star) }
}
