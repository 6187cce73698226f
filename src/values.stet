// Reads the times, lengths and ranges in the log's lines. What can't be read fails with a Problem.
import time
import tzdata
import zone { ParsedTime, Zone }
import ./fraction { Fraction, Periods }
import ./problem { Problem }
import ./schedule { Hours }
import ./span { Span }

pub fn parse_sighting(text: Str, local_zone: Zone, now: Int) -> Span {
  plain = text.replace("±", "+-").replace("+/-", "+-")
  (when, some(uncertainty)) = plain.cut_text("+-") else fail Problem.no_uncertainty
  at = parse_time(when.trim(), local_zone)
  if at > now { fail Problem.in_the_future }
  Span { start: at, end: at }.widened(parse_length(uncertainty.trim()))
}

pub fn parse_time(text: Str, local_zone: Zone) -> Int { instant_of(parse_stamp(text), local_zone) }

pub fn instant_of(stamp: ParsedTime, local_zone: Zone) -> Int {
  match stamp.moment_in(local_zone) {
    :unique(moment) => moment.ms()
    :ambiguous(_, _) => fail Problem.repeated_time
    :skipped(_, _) => fail Problem.skipped_time
  }
}

pub fn parse_stamp(text: Str) -> ParsedTime {
  // ISO 8601 would take a date by itself to mean midnight.
  if not text.has(':') { fail Problem.bad_time }
  parsed = zone.parse_iso8601(text) else fail Problem.bad_time
  if parsed.extra_nanos != 0 { fail Problem.too_fine }

  // Otherwise the range 21:30-22:00 would be read as one time, 22 hours behind UTC.
  if parsed.offset is some(seconds) and not (-12h <= 1s * seconds <= 14h) {
    fail Problem.bad_offset
  }

  if looks_like_a_range(text) { fail Problem.like_a_range }
  parsed
}

// 01:00-02:00 is only a time and its offset if it's joined to its date by a T, or has a zone's name
// after it, such as [America/Noronha].
fn looks_like_a_range(text: Str) -> Bool {
  (stamp, tags) = text.cut('[')
  (date, some(clock)) = stamp.cut(' ') else return false
  names_a_zone = tags is some(names) and tzdata.load(names.cut(']').0) is not none
  clock.has('-') and not date.has('T') and not names_a_zone
}

fn parse_length(text: Str) -> Size {
  length = time.parse_duration(text) else fail Problem.bad_duration
  if length.micros() % 1000 != 0 { fail Problem.too_fine }

  // It was rounded down to the microsecond, which only shows when its negative is read too.
  negative = time.parse_duration("-" + text.trim_prefix("+").replace(" ", ""))
  if negative is some(other) and other.micros() != -length.micros() { fail Problem.too_fine }
  Size.of(length.ms()) else fail Problem.bad_duration
}

pub fn ends_of(text: Str) -> (Str, Str) {
  (from, some(to)) = text.cut_text(" to ") else fail Problem.no_range
  (from, to)
}

pub fn parse_periods(text: Str) -> Periods {
  (shortest, longest) = ends_of(text)
  Periods.from_ends(parse_period(shortest), parse_period(longest)) else fail Problem.bad_periods
}

// Periods are printed in days to seven places. The last place is worth 8,640 microseconds, so a
// Duration holds one exactly.
fn parse_period(text: Str) -> Fraction {
  if not is_days_to_seven_places(text) { return Fraction { numerator: parse_length(text) } }

  length = time.parse_duration(text) else fail Problem.bad_duration
  common = length.micros().gcd(1000)
  Fraction { numerator: length.micros() / common, denominator: 1000 / common }
}

const digit_set = ascii_set("0123456789")

fn is_days_to_seven_places(text: Str) -> Bool {
  (whole, some(rest)) = text.cut('.') else return false
  end = rest.skip(0, digit_set)

  // With 1 in place of the number, any spelling of days, such as `2.5 days` or P2.5D, is one day.
  unit = "{whole.trim_chars(digit_set)}1{rest[end..]}"
  time.parse_duration(unit) == 24h and rest.bytes[min(7, end)..end].all(digit => digit == '0')
}

pub fn parse_hours(text: Str) -> Hours {
  (from, to) = ends_of(text)
  Hours { start: parse_time_of_day(from), end: parse_time_of_day(to) }
}

fn parse_time_of_day(text: Str) -> time.TimeOfDay {
  clock = time.TimeOfDay.parse(text) else fail Problem.bad_hours
  if text.cut('.').1 is some(digits)
      and digits.bytes.find_last_where(digit => digit != '0') is some(last)
      and last >= 3 {
    fail Problem.too_fine
  }

  clock
}
