// Reads the stretch of time in a `quiet` or `window` line. These are its rules, in the order of the
// code below:
//
// 1. The end comes after the start.
// 2. A start that the clocks repeated, and that has no name or offset, takes the end's name.
// 3. An end without a date is on the start's date, or on the next if that would put it before the
//    start. It's refused where that could be a wrong guess, and add a day that she didn't watch.
// 4. Either time may be followed by the short name that her clock has at that time.
import time { Date }
import zone { ParsedTime, Zone }
import ./problem { Problem }
import ./span { Span }
import ./values { ends_of, instant_of, parse_stamp, parse_time }

// What she wrote for one end: a time, and any short name that follows it, such as CET or -03.
data Reading { stamp: ParsedTime, name: Text? = none }

// `at` is the instant that the reading stands for.
data Start { reading: Reading, at: Int, takes_end_name: Bool }

pub fn parse_stretch(text: Str, local_zone: Zone) -> Span {
  // With both dates and no names, each end is read as a sighting's time is.
  claim if ends_of(text) returns ends
      and not is_time_of_day(ends.1)
      and parse_time(ends.0, local_zone) returns first
      and parse_time(ends.1, local_zone) returns last {
    if first < last { succeeds and result == Span { start: first, end: last } } else { fails }
  }

  (from, to) = ends_of(text)
  start = parse_start(from, to, local_zone)
  end = if is_time_of_day(to) {
    undated_end(to, start, written_date(from), local_zone)
  } else {
    parse_reading(to).instant(local_zone)
  }

  if end <= start.at { fail Problem.backwards }
  Span { start: start.at, end }
}

// Rule 2: the start

fn parse_start(from: Str, to: Str, local_zone: Zone) -> Start {
  reading = parse_reading(from)
  takes_end_name = reading.name is none and reading.stamp.moment_in(local_zone) is :ambiguous(_, _)
  at = if takes_end_name {
    instant_named_by_end(reading.stamp, to, local_zone)
  } else {
    reading.instant(local_zone)
  }

  Start { reading, at, takes_end_name }
}

// The advice names her clock just once, after the end, if it's the same at the start. The name is
// taken from the end's text, since its Reading would have one such as +03 as an offset.
fn instant_named_by_end(stamp: ParsedTime, to: Str, local_zone: Zone) -> Int {
  claim if succeeds {
    to.cut_last(' ').1 is some(word) and is_named_time(result, stamp, word, local_zone)
  }

  (_, some(name)) = to.cut_last(' ') else fail Problem.repeated_time
  [moment] = moments_named(stamp, name, local_zone) else fail Problem.repeated_time
  moment.ms()
}

// Rule 3: an end without a date

// A time of day starts with `HH:`, and a date starts with four digits.
fn is_time_of_day(text: Str) -> Bool { text.get(2) == ':' }

const date_ends = ascii_set(" Tt")

// The time is left out, since 24:00 would move the date on.
fn written_date(text: Str) -> Date {
  date = text[..text.find_in(date_ends) else text.size]
  (zone.parse_iso8601(date) else fail Problem.bad_time).local_time().date
}

fn undated_end(text: Str, start: Start, start_date: Date, local_zone: Zone) -> Int {
  var reading = reading_on(start_date, text)
  if reading.is_before(start.at, local_zone) {
    // A start that needed the end's name may have been the other of its two times.
    if start.takes_end_name { fail Problem.unnamed_start }
    reading = reading_on(start_date.plus_days(1) else fail Problem.bad_time, text)
  }

  end = reading.instant(local_zone)
  if not start.shares_a_clock_with(reading, end, local_zone) { fail Problem.two_clocks }
  end
}

// Reads the end as if she had written that date, so that it means just what it would in full. The
// library can't read a time of day with its offset, or move a ParsedTime to another date.
fn reading_on(date: Date, time_of_day: Str) -> Reading { parse_reading("{date} {time_of_day}") }

fn Reading.is_before(self, start: Int, local_zone: Zone) -> Bool {
  // It may be repeated, skipped or wrongly named on the start's date, and yet fine on the next.
  at = @instant(local_zone) catch _ { return is_always_before(@stamp, start, local_zone) }
  at < start
}

// Says whether the time is before the start, whichever instant it's taken for.
fn is_always_before(stamp: ParsedTime, start: Int, local_zone: Zone) -> Bool {
  match stamp.moment_in(local_zone) {
    :unique(moment) | :ambiguous(_, moment) => moment.ms() < start
    :skipped(_, _) => {
      (wall, at_start) = (stamp.local_time(), local_zone.to_local(Moment.from_ms(start)))
      (wall.date, wall.time) < (at_start.date, at_start.time)
    }
  }
}

// Two clocks may be on different dates, so the start's date says nothing about an end on another.
fn Start.shares_a_clock_with(self, end: Reading, end_at: Int, local_zone: Zone) -> Bool {
  @reading.stamp.offset == end.stamp.offset
    or (@reading.is_on_her_clock(@at, local_zone) and end.is_on_her_clock(end_at, local_zone))
}

fn Reading.is_on_her_clock(self, at: Int, local_zone: Zone) -> Bool {
  @stamp.offset is none or @stamp.offset == local_zone.offset_at(Moment.from_ms(at)).seconds
}

// Rule 4: short names

// The last word is only taken for a name if it can't be read as a part of the time.
fn parse_reading(text: Str) -> Reading {
  stamp = parse_stamp(text) catch problem {
    if problem is not :bad_time | :like_a_range { fail problem }
    (rest, some(name)) = text.cut_last(' ') else fail problem
    if not rest.has(':') or name.has(':') { fail problem }
    return Reading { stamp: parse_stamp(rest), name }
  }

  Reading { stamp }
}

fn Reading.instant(self, local_zone: Zone) -> Int {
  // A name never moves a time off her clock, or onto a reading that has another name.
  claim if succeeds and @name is some(written) {
    is_named_time(result, @stamp, written, local_zone)
  }

  name = @name else return instant_of(@stamp, local_zone)
  match moments_named(@stamp, name, local_zone) {
    [moment] => moment.ms()
    [] => fail problem_with_name(name)
    else => fail Problem.repeated_time
  }
}

// Her clock shows the time at that instant, and has that name. This says nothing of the calendar's
// first and last years.
spec fn is_named_time(at: Int, stamp: ParsedTime, name: Str, local_zone: Zone) -> Bool {
  wall = stamp.local_time()
  not (0 < wall.date.year < 9999) or any moment: Moment {
    moment.ms() == at
      and local_zone.shows(moment, wall)
      and local_zone.offset_at(moment).name == name
  }
}

// Returns the moments at which her clock shows the time, with that name and any offset that it has.
fn moments_named(stamp: ParsedTime, name: Str, local_zone: Zone) -> List<Moment> {
  showings: List<Moment> = match local_zone.to_moment(stamp.local_time()) {
    :unique(moment) => [moment]
    :ambiguous(first, last) => [first, last]
    :skipped(_, _) => fail Problem.skipped_time
  }

  showings.filter(moment => {
    clock = local_zone.offset_at(moment)
    clock.name == name and (stamp.offset is none or stamp.offset == clock.seconds)
  })
}

// `01:00 -02` is only a time and a name where her clock is called -02. Anywhere else it could be a
// range or an offset, so she's told how to write an offset.
fn problem_with_name(name: Str) -> Problem {
  if name.starts_with("-") { :like_a_range } else { :wrong_name }
}
