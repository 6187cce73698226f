// Reads the stretch of time in a `quiet` or `window` line.
import time
import zone { ParsedTime, Zone }
import ./problem { Problem }
import ./span { Span }
import ./values { ends_of, instant_of, parse_stamp, parse_time }

pub fn parse_stretch(text: Str, local_zone: Zone) -> Span {
  // With both dates and no names, each end is read as a sighting's time is.
  claim if ends_of(text) returns ends
      and not is_time_of_day(ends.1)
      and parse_time(ends.0, local_zone) returns first
      and parse_time(ends.1, local_zone) returns last {
    if first < last { succeeds and result == Span { start: first, end: last } } else { fails }
  }

  (from, to) = ends_of(text)
  opening = parse_bound(from)
  start = opening.instant_as_start(to.cut_last(' ').1, local_zone)
  end = if is_time_of_day(to) {
    undated_end(to, opening, written_date(from), start, local_zone)
  } else {
    parse_bound(to).instant(local_zone)
  }

  if end <= start { fail Problem.backwards }
  Span { start, end }
}

// One end of a stretch, and any short name that follows it, such as CET or -03.
data Bound { stamp: ParsedTime, name: Text? = none }

// The last word is only taken for a name if it can't be read as a part of the time.
fn parse_bound(text: Str) -> Bound {
  stamp = parse_stamp(text) catch problem {
    if problem is not :bad_time | :like_a_range { fail problem }
    (rest, some(name)) = text.cut_last(' ') else fail problem
    if not rest.has(':') or name.has(':') { fail problem }
    return Bound { stamp: parse_stamp(rest), name }
  }

  Bound { stamp }
}

fn Bound.instant(self, local_zone: Zone) -> Int {
  // A name never moves a time off her clock, or onto a reading that has another name.
  spec wall = @stamp.local_time()
  claim if succeeds and @name is some(written) and 0 < wall.date.year < 9999 {
    any moment: Moment {
      moment.ms() == result
        and local_zone.shows(moment, wall)
        and local_zone.offset_at(moment).name == written
    }
  }

  name = @name else return instant_of(@stamp, local_zone)
  showings: List<Moment> = match local_zone.to_moment(@stamp.local_time()) {
    :unique(moment) => [moment]
    :ambiguous(first, last) => [first, last]
    :skipped(_, _) => fail Problem.skipped_time
  }

  match showings.filter(moment => @agrees_with(local_zone.offset_at(moment))) {
    [moment] => moment.ms()
    [] => fail if name.starts_with("-") { Problem.like_a_range } else { Problem.wrong_name }
    else => fail Problem.repeated_time
  }
}

// The advice names her clock just once, after the end, if it's the same at the start. So if the
// clocks repeated the start, the stretch's last word may say which time it was.
fn Bound.instant_as_start(self, last_word: Str?, local_zone: Zone) -> Int {
  @instant(local_zone) catch :repeated_time {
    named = Bound { stamp: @stamp, name: @name else last_word }
    named.instant(local_zone) catch _ { fail Problem.repeated_time }
  }
}

fn Bound.agrees_with(self, clock: zone.Offset) -> Bool {
  @name == clock.name and (@stamp.offset is none or @stamp.offset == clock.seconds)
}

fn is_time_of_day(text: Str) -> Bool { text.get(2) == ':' }

const date_ends = ascii_set(" Tt")

// The time is left out, since 24:00 would move the date on.
fn written_date(text: Str) -> time.Date {
  date = text[..text.find_in(date_ends) else text.size]
  (zone.parse_iso8601(date) else fail Problem.bad_time).local_time().date
}

// The end is on the start's date, unless that would put it before the start. It's refused where the
// next date could be a wrong guess, which would add a day that she didn't watch.
fn undated_end(text: Str, opening: Bound, date: time.Date, start: Int, local_zone: Zone) -> Int {
  var closing = parse_bound("{date} {text}")
  if closing.is_before(start, local_zone) {
    // A start that needed the end's name may have been the other of the two times.
    _ = opening.instant(local_zone) catch _ { fail Problem.unnamed_start }
    closing = parse_bound("{date.plus_days(1) else fail Problem.bad_time} {text}")
  }

  end = closing.instant(local_zone)
  is_local = opening.is_on_clock(start, local_zone) and closing.is_on_clock(end, local_zone)
  if not is_local and opening.stamp.offset != closing.stamp.offset { fail Problem.two_clocks }
  end
}

// `at` is the instant that the bound stands for.
fn Bound.is_on_clock(self, at: Int, local_zone: Zone) -> Bool {
  @stamp.offset is none or @stamp.offset == local_zone.offset_at(Moment.from_ms(at)).seconds
}

fn Bound.is_before(self, start: Int, local_zone: Zone) -> Bool {
  at = @instant(local_zone) catch _ { return is_wholly_before(@stamp, start, local_zone) }
  at < start
}

// This is for a time that isn't one instant on the start's date, though it may be on the next.
fn is_wholly_before(stamp: ParsedTime, start: Int, local_zone: Zone) -> Bool {
  match stamp.moment_in(local_zone) {
    :unique(moment) | :ambiguous(_, moment) => moment.ms() < start
    :skipped(_, _) => {
      (wall, at_start) = (stamp.local_time(), local_zone.to_local(Moment.from_ms(start)))
      (wall.date, wall.time) < (at_start.date, at_start.time)
    }
  }
}
