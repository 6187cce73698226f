// Works out when she can next watch.
import time { Date, TimeOfDay, epoch_day }
import zone { LocalTime, Zone }
import ./span { Span }

// If `end` isn't after `start`, it's on the next day.
pub data Hours { start: TimeOfDay, end: TimeOfDay }

pub data Schedule { windows: List<Span> = [], nightly: Hours? = none }

const default_hours = Hours {
  start: TimeOfDay { hour: 20, minute: 0, second: 0, ms: 0 },
  end: TimeOfDay { hour: 4, minute: 0, second: 0, ms: 0 },
}

// The hours that she gave, or the usual ones if she didn't say when she can watch at all.
spec fn Schedule.hours(self) -> Hours? {
  if @nightly is not none { @nightly } else if @windows.size == 0 { default_hours } else { none }
}

spec fn is_rest_of(window: Span, whole: Span, now: Int) -> Bool {
  window.start == max(whole.start, now) and window.end == whole.end
}

pub fn Schedule.has_nights(self) -> Bool { @nightly is not none or @windows.is_empty() }

// Returns what's left after `now` of her listed windows, and of that many nights.
pub fn Schedule.upcoming(self, local_zone: Zone, now: Int, nights: Size) -> List<Span> {
  claim every window in result { window.start >= now and window.end > now }

  // She can watch in each one, since it's the rest of a window that she listed or of a night.
  claim every window in result {
    (any listed in @windows { is_rest_of(window, listed, now) })
      or (@hours() is some(hours) and any date: Date {
        night_of(date, hours, local_zone) is some(night) and is_rest_of(window, night, now)
      })
  }

  // None is left out.
  claim every listed in @windows {
    if listed.end > now {
      any window in result { is_rest_of(window, listed, now) }
    }
  }

  claim if @hours() is some(hours) and next_nights(hours, local_zone, now, nights) returns next {
    every night in next {
      any window in result { is_rest_of(window, night, now) }
    }
  }

  var windows = @windows
  if @has_nights() {
    windows.append(next_nights(@nightly else default_hours, local_zone, now, nights))
  }

  windows.filter_map(window => remainder(window, now))
}

fn remainder(window: Span, now: Int) -> Span? {
  if window.end <= now { return none }
  Span { start: max(window.start, now), end: window.end }
}

fn next_nights(hours: Hours, local_zone: Zone, now: Int, count: Size) -> List<Span> {
  claim result.size <= count and every night in result {
    night.end > now and any date: Date { night_of(date, hours, local_zone) == night }
  }

  // From last night on, one that isn't over is only left out for `count` earlier ones.
  spec yesterday = epoch_day(date_at(now, local_zone)) - 1
  claim every date: Date {
    if epoch_day(date) >= yesterday
        and night_of(date, hours, local_zone) is some(night)
        and night.end > now {
      result.has(night)
        or (result.size == count and are_before(result, epoch_day(date), hours, local_zone))
    }
  }

  var nights = List<Span>()

  // Last night may not be over yet.
  today = date_at(now, local_zone)
  var evening: Date? = today.plus_days(-1) else today
  while nights.size < count and evening is some(date) {
    invariant every night in nights { night.end > now }
    invariant are_before(nights, day_or_end(evening), hours, local_zone)
    invariant every done: Date {
      if yesterday <= epoch_day(done) < day_or_end(evening)
          and night_of(done, hours, local_zone) is some(night)
          and night.end > now {
        nights.has(night)
      }
    }

    if night_of(date, hours, local_zone) is some(night) and night.end > now { nights.push(night) }
    evening = date.plus_days(1)
  }

  nights
}

fn date_at(now: Int, local_zone: Zone) -> Date { local_zone.to_local(Moment.from_ms(now)).date }

// Each is the night of a date before that day.
spec fn are_before(nights: [Span], day: Int, hours: Hours, local_zone: Zone) -> Bool {
  every night in nights {
    any date: Date {
      epoch_day(date) < day and night_of(date, hours, local_zone) == night
    }
  }
}

// None stands for the day after the calendar's last.
spec fn day_or_end(date: Date?) -> Int {
  if date is some(known) {
    epoch_day(known)
  } else {
    epoch_day(Date { year: 9999, month: 12, day: 31 }) + 1
  }
}

// If the clocks change at either end of the night, this takes the reading that makes it shorter.
fn night_of(date: Date, hours: Hours, local_zone: Zone) -> Span? {
  claim if result is some(night) {
    is_last_showing(night.start, LocalTime { date, time: hours.start }, local_zone)
      and date.plus_days(Int(hours.end <= hours.start)) is some(last_date)
      and is_first_showing(night.end, LocalTime { date: last_date, time: hours.end }, local_zone)
  }

  last_date = if hours.start < hours.end { date } else { try date.plus_days(1) }
  start = match local_zone.to_moment(LocalTime { date, time: hours.start }) {
    :unique(moment) | :ambiguous(_, moment) | :skipped(_, moment) => moment.ms()
  }

  end = match local_zone.to_moment(LocalTime { date: last_date, time: hours.end }) {
    :unique(moment) | :ambiguous(moment, _) | :skipped(moment, _) => moment.ms()
  }

  if start < end { Span { start, end } } else { none }
}

// These two say nothing of a time that the clocks skip, or of the calendar's first and last years.
spec fn is_last_showing(at: Int, wall: LocalTime, local_zone: Zone) -> Bool {
  every moment: Moment {
    if shows(local_zone, moment, wall) { moment.ms() <= at and is_a_showing(at, wall, local_zone) }
  }
}

spec fn is_first_showing(at: Int, wall: LocalTime, local_zone: Zone) -> Bool {
  every moment: Moment {
    if shows(local_zone, moment, wall) { at <= moment.ms() and is_a_showing(at, wall, local_zone) }
  }
}

spec fn is_a_showing(at: Int, wall: LocalTime, local_zone: Zone) -> Bool {
  any moment: Moment { shows(local_zone, moment, wall) and moment.ms() == at }
}

spec fn shows(local_zone: Zone, moment: Moment, wall: LocalTime) -> Bool {
  0 < wall.date.year < 9999 and local_zone.shows(moment, wall)
}
