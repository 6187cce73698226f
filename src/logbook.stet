// Puts the observer's log together from its lines, which README.md describes. values.stet and
// stretch.stet read what follows each line's first word.
part true_log, proofs/logbook

import tzdata
import zone { Zone }
import ./ephemeris { Cycle, Ephemeris }
import ./fraction { Periods }
import ./observation { Observation, comes_from, evidence_from }
import ./problem { Problem }
import ./schedule { Hours, Schedule }
import ./solver { Evidence, solve, true_evidence_keeps_the_period }
import ./span { Span, covers }
import ./stretch { parse_stretch }
import ./values { parse_hours, parse_periods, parse_sighting }

// `evidence` is made from `observations`, which are in the log's order.
pub data Logbook {
  zone: Zone,
  observations: List<Observation>,
  evidence: Evidence,
  schedule: Schedule,
}

// `line` is none if the mistake is a line that's missing.
pub data Mistake { line: Int?, problem: Problem }

// What the lines so far have said.
data Draft {
  zone: Zone? = none,
  periods: Periods? = none,
  observations: List<Observation> = [],
  schedule: Schedule = Schedule {},
}

// What one line says.
type Entry =
  | blank
  | zone(Zone)
  | period(Periods)
  | seen(Span)
  | quiet(Span)
  | nightly(Hours)
  | window(Span)

// Nothing can have been observed after `now`.
pub fn parse(text: Str, now: Int) -> Logbook {
  claim if succeeds { result.omits_nothing(lines_of(text), now) }
  claim if succeeds { result.invents_nothing(lines_of(text), now) }
  claim if succeeds {
    are_observations_of(result.observations, lines_of(text), result.zone, now)
  }

  lines = lines_of(text)
  var draft = Draft {}
  for index, line in lines {
    invariant draft.omits_nothing(lines[..index], now)
    invariant draft.invents_nothing(lines[..index], now)
    invariant are_observations_of(draft.observations, lines[..index], draft.zone, now)

    draft.add(parse_line(line, draft.zone, now), index + 1) catch problem {
      fail Mistake { line: index + 1, problem }
    }

    // A line that could be read before the zone was known means the same afterward.
    prove every each in lines {
      entry_of(each, none, now) is none
        or identical(entry_of(each, none, now), entry_of(each, draft.zone, now))
    }
  }

  local_zone = draft.zone else fail Mistake { line: none, problem: :no_zone }
  periods = draft.periods else fail Mistake { line: none, problem: :no_period }
  evidence = evidence_from(periods, draft.observations)
    else fail Mistake { line: none, problem: :no_sighting }
  Logbook { zone: local_zone, observations: draft.observations, evidence, schedule: draft.schedule }
}

// Returns the evidence of the log with that line deleted, or none if it's her only sighting.
pub fn Logbook.without(self, line: Int) -> Evidence? {
  claim (result is not none) == @can_spare(line)
  claim if result is some(shorter) { @is_shortened_to(shorter, line) }

  evidence_from(@evidence.periods, @observations.filter(each => each.line != line))
}

pub spec fn Logbook.can_spare(self, line: Int) -> Bool {
  any each in @observations { each.is_sighting and each.line != line }
}

// The evidence has all of the observations but that line's, and nothing else.
pub spec fn Logbook.is_shortened_to(self, shorter: Evidence, line: Int) -> Bool {
  shorter.periods == @evidence.periods
    and (every each in @observations { each.line == line or each.is_in(shorter) })
    and comes_from(shorter, @observations.filter(each => each.line != line))
}

// There's an observation for each `seen` or `quiet` line, with that line's number, and no other.
spec fn are_observations_of(
  observations: [Observation],
  lines: [Str],
  local_zone: Zone?,
  now: Int,
) -> Bool {
  (every each in observations {
    1 <= each.line <= lines.size
      and entry_of(lines[each.line - 1], local_zone, now) is some(entry)
      and entry.is_kept_as(each)
  })
    and every index in 0..lines.size {
      if entry_of(lines[index], local_zone, now) is some(:seen(_) | :quiet(_)) {
        any each in observations { each.line == index + 1 }
      }
    }
}

spec fn Entry.is_kept_as(self, kept: Observation) -> Bool {
  match self {
    :seen(span) => kept.is_sighting and kept.span == span
    :quiet(span) => not kept.is_sighting and kept.span == span
    :blank | :zone(_) | :period(_) | :nightly(_) | :window(_) => false
  }
}

spec fn Logbook.omits_nothing(self, lines: [Str], now: Int) -> Bool {
  every line in lines {
    entry_of(line, @zone, now) is some(entry) and match entry {
      :blank => true
      :zone(named) => identical(@zone, named)
      :period(periods) => @evidence.periods == periods
      :seen(sighting) => @evidence.sightings.has(sighting)
      :quiet(stretch) => any run in @evidence.quiet {
        run.start <= stretch.start and stretch.end <= run.end
      }
      :nightly(hours) => @schedule.nightly == hours
      :window(stretch) => @schedule.windows.has(stretch)
    }
  }
}

spec fn Logbook.invents_nothing(self, lines: [Str], now: Int) -> Bool {
  says(lines, @zone, now, :period(@evidence.periods))
    and (every sighting in @evidence.sightings { says(lines, @zone, now, :seen(sighting)) })
    and (every time: Int {
      if covers(@evidence.quiet, time) {
        any stretch: Span {
          stretch.start <= time < stretch.end and says(lines, @zone, now, :quiet(stretch))
        }
      }
    })
    and (every stretch in @schedule.windows { says(lines, @zone, now, :window(stretch)) })
    and (@schedule.nightly is not some(hours) or says(lines, @zone, now, :nightly(hours)))
}

spec fn says(lines: [Str], local_zone: Zone?, now: Int, entry: Entry) -> Bool {
  any line in lines {
    entry_of(line, local_zone, now) is some(said) and identical(said, entry)
  }
}

// This is `parse_line` for claims. It's none if the line is refused.
fn entry_of(line: Str, local_zone: Zone?, now: Int) -> Entry? {
  parse_line(line, local_zone, now) catch _ { return none }
}

fn lines_of(text: Str) -> List<Str> { text.trim_prefix("\u{feff}").lines() }

fn Draft.add(edit self, take entry: Entry, line: Int) {
  claim fails or @has(old entry)
  claim fails or every other: Entry {
    if (old self).has(other) { @has(other) }
  }

  match entry {
    :blank => {}
    :zone(named) => set_once(edit @zone, named)
    :period(periods) => set_once(edit @periods, periods)
    :seen(span) => @observations.push(Observation { line, is_sighting: true, span })
    :quiet(span) => @observations.push(Observation { line, is_sighting: false, span })
    :nightly(hours) => set_once(edit @schedule.nightly, hours)
    :window(stretch) => @schedule.windows.push(stretch)
  }
}

fn set_once<T>(edit field: T?, take value: T) {
  if field is not none { fail Problem.repeated }
  field = value
}

fn parse_line(line: Str, local_zone: Zone?, now: Int) -> Entry {
  if has_stray_break(line) { fail Problem.stray_break }
  words = line.cut('#').0.words().list()
  if words.is_empty() { return :blank }
  rest = words[1..].join(" ")
  if words[0] == "zone" {
    return :zone(tzdata.load(rest) else fail Problem.unknown_zone)
  }

  parse_entry(words[0], rest, local_zone else fail Problem.no_zone, now)
}

fn parse_entry(keyword: Str, rest: Str, local_zone: Zone, now: Int) -> Entry {
  match keyword {
    "period" => :period(parse_periods(rest))
    "seen" => :seen(parse_sighting(rest, local_zone, now))
    "quiet" => {
      stretch = parse_stretch(rest, local_zone)
      if stretch.end > now { fail Problem.in_the_future }
      :quiet(stretch)
    }
    "nightly" => :nightly(parse_hours(rest))
    "window" => :window(parse_stretch(rest, local_zone))
    else => fail Problem.unknown_line
  }
}

// Some editors show these as the end of a line. After a `#`, one would hide the line that follows.
fn has_stray_break(line: Str) -> Bool {
  ["\u{b}", "\u{c}", "\r", "\u{85}", "\u{2028}", "\u{2029}"].any(mark => line.trim().contains(mark))
}
