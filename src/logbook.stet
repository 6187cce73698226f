// Reads the observer's log. README.md describes its lines.
import time
import tzdata
import zone { Zone }
import ./fraction { Periods }
import ./schedule { Hours, Schedule }
import ./solver { Evidence }
import ./span { Span, joined }

// The sightings are in order of time.
pub data Logbook { zone: Zone, evidence: Evidence, schedule: Schedule }

// `line` is none if the mistake is a line that's missing.
pub data Mistake { line: Int?, problem: Problem }

pub table Problem | message: Str {
  unknown_line    | "a line starts with zone, period, seen, quiet, nightly or window"
  stray_break     | "there's a line break here that isn't LF or CR LF"
  repeated        | "there's already a line of this kind"
  no_zone         | "the log has to start with a line such as `zone Europe/Berlin` or `zone UTC`"
  unknown_zone    | "expected the name of a time zone, such as Europe/Berlin or UTC"
  no_period       | "the log needs a line such as `period 12h to 10d`"
  no_sighting     | "the log needs a line such as `seen 2026-03-04 21:30 +- 10m`"
  no_range        | "expected two values with `to` between them"
  no_uncertainty  | "expected a time and its uncertainty, such as `2026-03-04 21:30 +- 10m`"
  bad_time        | "expected a date and a time, such as 2026-03-04 21:30"
  bad_offset      | "expected one time, and any offset after it has to be from -12:00 to +14:00"
  bad_hours       | "expected two times of day, such as `21:00 to 02:30`"
  repeated_time   | "the clocks showed that time twice, so add its offset, such as +01:00"
  skipped_time    | "the clocks skipped that time"
  bad_duration    | "expected a length of time, such as 90s, 10m, 1h30m or 2.5d"
  too_fine        | "times and lengths have to be whole milliseconds"
  bad_periods     | "the shortest period comes first, and has to be more than zero"
  backwards       | "a stretch has to end after it starts"
  in_the_future   | "that hasn't happened yet"
}

// What the lines so far have said.
data Draft {
  zone: Zone? = none,
  periods: Periods? = none,
  sightings: List<Span> = [],
  quiet: List<Span> = [],
  schedule: Schedule = Schedule {},
}

// Nothing can have been observed after `now`.
pub fn parse(text: Str, now: Int) -> Logbook {
  var draft = Draft {}
  for index, line in text.trim_prefix("\u{feff}").lines() {
    if has_stray_break(line) { fail Mistake { line: index + 1, problem: :stray_break } }
    words = line.cut('#').0.words().list()
    if words.is_empty() { continue }
    draft.add(words[0], words[1..].join(" "), now) catch problem {
      fail Mistake { line: index + 1, problem }
    }
  }

  local_zone = draft.zone else fail Mistake { line: none, problem: :no_zone }
  periods = draft.periods else fail Mistake { line: none, problem: :no_period }
  sightings = draft.sightings.sorted_by(sighting => sighting.start + sighting.end)
  if sightings.is_empty() { fail Mistake { line: none, problem: :no_sighting } }
  Logbook {
    zone: local_zone,
    evidence: Evidence { periods, sightings, quiet: joined(draft.quiet) },
    schedule: draft.schedule,
  }
}

// Some editors show these as the end of a line. After a `#`, one would hide the line that follows.
fn has_stray_break(line: Str) -> Bool {
  ["\r", "\u{85}", "\u{2028}", "\u{2029}"].any(mark => line.trim().contains(mark))
}

fn Draft.add(edit self, keyword: Str, rest: Str, now: Int) {
  if keyword == "zone" {
    if @zone is not none { fail Problem.repeated }
    @zone = tzdata.load(rest) else fail Problem.unknown_zone
    return
  }

  local_zone = @zone else fail Problem.no_zone
  match keyword {
    "period" => {
      if @periods is not none { fail Problem.repeated }
      @periods = parse_periods(rest)
    }
    "seen" => @sightings.push(parse_sighting(rest, local_zone, now))
    "quiet" => {
      stretch = parse_stretch(rest, local_zone)
      if stretch.end > now { fail Problem.in_the_future }
      @quiet.push(stretch)
    }
    "nightly" => {
      if @schedule.nightly is not none { fail Problem.repeated }
      @schedule.nightly = parse_hours(rest)
    }
    "window" => @schedule.windows.push(parse_stretch(rest, local_zone))
    else => fail Problem.unknown_line
  }
}

fn parse_periods(text: Str) -> Periods {
  (shortest, longest) = ends_of(text)
  Periods.between(parse_length(shortest), parse_length(longest)) else fail Problem.bad_periods
}

fn parse_sighting(text: Str, local_zone: Zone, now: Int) -> Span {
  plain = text.replace("±", "+-").replace("+/-", "+-")
  (when, some(uncertainty)) = plain.cut_text("+-") else fail Problem.no_uncertainty
  at = parse_time(when.trim(), local_zone)
  if at > now { fail Problem.in_the_future }
  Span { start: at, end: at }.widened(parse_length(uncertainty.trim()))
}

fn parse_stretch(text: Str, local_zone: Zone) -> Span {
  (from, to) = ends_of(text)
  start = parse_time(from, local_zone)
  end = parse_time(to, local_zone)
  if end <= start { fail Problem.backwards }
  Span { start, end }
}

fn parse_hours(text: Str) -> Hours {
  (from, to) = ends_of(text)
  Hours { start: parse_time_of_day(from), end: parse_time_of_day(to) }
}

fn parse_time_of_day(text: Str) -> time.TimeOfDay {
  clock = time.TimeOfDay.parse(text) else fail Problem.bad_hours
  if text.cut('.').1 is some(digits)
      and digits.bytes.find_last_where(digit => digit != '0') is some(last)
      and last >= 3 {
    fail Problem.too_fine
  }

  clock
}

fn ends_of(text: Str) -> (Str, Str) {
  (from, some(to)) = text.cut_text(" to ") else fail Problem.no_range
  (from, to)
}

fn parse_time(text: Str, local_zone: Zone) -> Int {
  // ISO 8601 would take a date by itself to mean midnight.
  if not text.has(':') { fail Problem.bad_time }
  parsed = zone.parse_iso8601(text) else fail Problem.bad_time
  if parsed.extra_nanos != 0 { fail Problem.too_fine }

  // Otherwise the range 21:30-22:00 would be read as one time, 22 hours behind UTC.
  if parsed.offset is some(seconds) and not (-12h <= 1s * seconds <= 14h) {
    fail Problem.bad_offset
  }

  match parsed.moment_in(local_zone) {
    :unique(moment) => moment.ms()
    :ambiguous(_, _) => fail Problem.repeated_time
    :skipped(_, _) => fail Problem.skipped_time
  }
}

fn parse_length(text: Str) -> Size {
  length = time.parse_duration(text) else fail Problem.bad_duration
  if length.micros() % 1000 != 0 { fail Problem.too_fine }

  // It was rounded down to the microsecond, which only shows when its negative is read too.
  negative = time.parse_duration("-" + text.trim_prefix("+").replace(" ", ""))
  if negative is some(other) and other.micros() != -length.micros() { fail Problem.too_fine }
  Size.of(length.ms()) else fail Problem.bad_duration
}
