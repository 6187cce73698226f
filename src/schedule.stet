// Works out when she can next watch.
import time { TimeOfDay }
import zone { LocalTime, Zone }
import ./span { Span }

// If `end` isn't after `start`, it's on the next day.
pub data Hours { start: TimeOfDay, end: TimeOfDay }

pub data Schedule { windows: List<Span> = [], nightly: Hours? = none }

const default_hours = Hours {
  start: TimeOfDay { hour: 20, minute: 0, second: 0, ms: 0 },
  end: TimeOfDay { hour: 4, minute: 0, second: 0, ms: 0 },
}

// Returns what's left after `now` of her listed windows, and of that many nights.
pub fn Schedule.upcoming(self, local_zone: Zone, now: Int, nights: Size) -> List<Span> {
  claim every window in result { window.start >= now and window.end > now }

  hours: Hours? = if @nightly is none and @windows.is_empty() { default_hours } else { @nightly }
  var windows = @windows
  if hours is some(nightly) {
    windows.append(next_nights(nightly, local_zone, now, nights))
  }

  windows.filter_map(window => remainder(window, now))
}

fn remainder(window: Span, now: Int) -> Span? {
  if window.end <= now { return none }
  Span { start: max(window.start, now), end: window.end }
}

fn next_nights(hours: Hours, local_zone: Zone, now: Int, count: Size) -> List<Span> {
  var nights = List<Span>()

  // Last night may not be over yet.
  var evening = local_zone.to_local(Moment.from_ms(now)).date.plus_days(-1)
  while nights.size < count and evening is some(date) {
    if night_of(date, hours, local_zone) is some(night) and night.end > now { nights.push(night) }
    evening = date.plus_days(1)
  }

  nights
}

// If the clocks change at either end of the night, this takes the reading that makes it shorter.
fn night_of(date: time.Date, hours: Hours, local_zone: Zone) -> Span? {
  last_date = if hours.start < hours.end { date } else { try date.plus_days(1) }
  start = match local_zone.to_moment(LocalTime { date, time: hours.start }) {
    :unique(moment) | :ambiguous(_, moment) | :skipped(_, moment) => moment.ms()
  }

  end = match local_zone.to_moment(LocalTime { date: last_date, time: hours.end }) {
    :unique(moment) | :ambiguous(moment, _) | :skipped(moment, _) => moment.ms()
  }

  if start < end { Span { start, end } } else { none }
}
