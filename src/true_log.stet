// What's proved of a log whose lines are true of the star, or all but one of them.
part of logbook

// The line is true of the star. Those that aren't evidence are true of any.
spec fn Entry.is_true_of(self, star: Ephemeris) -> Bool {
  match self {
    :period(periods) => periods.holds(star.period)
    :seen(sighting) => any cycle: Cycle { star.dims_in(sighting, cycle.number) }
    :quiet(stretch) => star.never_dims_in(stretch)
    :blank | :zone(_) | :nightly(_) | :window(_) => true
  }
}

// If every line that she wrote is true of the star, its period is listed, whatever their order.
pub proof fn a_true_log_keeps_the_true_period(text: Str, now: Int, star: Ephemeris) {
  claim if parse(text, now) returns log and solve(log.evidence) returns candidates {
    if every entry: Entry {
      if says(lines_of(text), log.zone, now, entry) { entry.is_true_of(star) }
    } {
      any candidate in candidates { candidate.periods.holds(star.period) }
    }
  }

  if parse(text, now) returns log { true_evidence_keeps_the_period(log.evidence, star) }
}

// Line `wrong` may be deleted, and each of the others is true of the star.
pub spec fn has_one_wrong_line(
  text: Str,
  local_zone: Zone,
  now: Int,
  wrong: Int,
  star: Ephemeris,
) -> Bool {
  is_the_one_wrong_line(lines_of(text), local_zone, now, wrong, star)
}

spec fn is_the_one_wrong_line(
  lines: [Str],
  local_zone: Zone,
  now: Int,
  wrong: Int,
  star: Ephemeris,
) -> Bool {
  1 <= wrong <= lines.size
    and entry_of(lines[wrong - 1], local_zone, now) is some(:seen(_) | :quiet(_))
    and (any index in 0..lines.size {
      index + 1 != wrong and entry_of(lines[index], local_zone, now) is some(:seen(_))
    })
    and every index in 0..lines.size {
      if index + 1 != wrong and entry_of(lines[index], local_zone, now) is some(entry) {
        entry.is_true_of(star)
      }
    }
}

pub proof fn the_rest_of_the_log_is_true(text: Str, now: Int, wrong: Int, star: Ephemeris) {
  claim if parse(text, now) returns log and has_one_wrong_line(text, log.zone, now, wrong, star) {
    (any each in log.observations { each.line == wrong })
      and log.can_spare(wrong)
      and (log.without(wrong) is not some(shorter) or shorter.is_true_of(star))
  }

  if parse(text, now) returns log and has_one_wrong_line(text, log.zone, now, wrong, star) {
    the_other_observations_are_true(log, lines_of(text), now, wrong, star)
    the_shorter_log_is_true(log, wrong, star)
  }
}

spec fn Logbook.is_true_without(self, wrong: Int, star: Ephemeris) -> Bool {
  @evidence.periods.holds(star.period)
    and @can_spare(wrong)
    and every each in @observations { each.line == wrong or each.is_true_of(star) }
}

proof fn the_other_observations_are_true(
  log: Logbook,
  lines: [Str],
  now: Int,
  wrong: Int,
  star: Ephemeris,
) {
  require are_observations_of(log.observations, lines, log.zone, now)
  require says(lines, log.zone, now, :period(log.evidence.periods))
  require is_the_one_wrong_line(lines, log.zone, now, wrong, star)
  claim any each in log.observations { each.line == wrong }
  claim log.is_true_without(wrong, star)
}

proof fn the_shorter_log_is_true(log: Logbook, wrong: Int, star: Ephemeris) {
  require log.is_true_without(wrong, star)
  claim if log.without(wrong) is some(shorter) { shorter.is_true_of(star) }
}
