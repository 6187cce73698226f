import ./helpers { Quarter, utc, zone_named }

fn in_2027(text: Str) -> Int { utc("2027-{text}") }

fn stretch(start: Str, end: Str) -> Span { Span { start: in_2027(start), end: in_2027(end) } }

fn hours(start: Str, end: Str) -> Hours? {
  Hours { start: try TimeOfDay.parse(start), end: try TimeOfDay.parse(end) }
}

fn Schedule.in_berlin(self, now: Str, nights: Size) -> List<Span> {
  @upcoming(zone_named("Europe/Berlin"), in_2027(now), nights)
}

test "with no schedule, she watches from 20:00 to 04:00" {
  expect Schedule {}.in_berlin("01-07T12:00", 2)
    == [stretch("01-07T19:00", "01-08T03:00"), stretch("01-08T19:00", "01-09T03:00")]
}

test "the rest of a night that has begun is the first window" {
  expect Schedule {}.in_berlin("01-08T01:00", 1) == [stretch("01-08T01:00", "01-08T03:00")]
  expect Schedule {}.in_berlin("01-08T03:00", 1) == [stretch("01-08T19:00", "01-09T03:00")]
}

test "listed windows replace the default nights, even once they're over" {
  schedule = Schedule { windows: [stretch("01-05T20:00", "01-05T22:00")] }
  expect schedule.in_berlin("01-05T21:00", 9) == [stretch("01-05T21:00", "01-05T22:00")]
  expect schedule.in_berlin("01-05T22:00", 9).is_empty()
}

test "listed windows add to her own nightly hours" {
  listed = stretch("06-01T20:00", "06-01T22:00")
  expect Schedule { windows: [listed], nightly: hours("19:00", "23:00") }.in_berlin(
    "01-07T12:00",
    1,
  ) == [listed, stretch("01-07T18:00", "01-07T22:00")]
}

test "nights follow the clocks when they change" {
  expect Schedule {}.in_berlin("03-27T12:00", 2)
    == [stretch("03-27T19:00", "03-28T02:00"), stretch("03-28T18:00", "03-29T02:00")]

  // On 28 March, the clocks skip all of this window.
  expect Schedule { nightly: hours("02:10", "02:50") }.in_berlin("03-27T12:00", 1)
    == [stretch("03-29T00:10", "03-29T00:50")]
}

test "the calendar's first day has a night, though it has no day before it" {
  midnight = Date { year: 0, month: 1, day: 1 }.start_of_day()
  expect Schedule {}.upcoming(Zone.new_utc(), midnight.ms(), 1)
    == [Span { start: (midnight + 20h).ms(), end: (midnight + 28h).ms() }]
}

// Each has a day on which its clocks change, some of them at midnight or by half an hour.
table Place       | zone_name: Str        | change: Str {
  berlin_spring   | "Europe/Berlin"       | "03-28"
  berlin_fall     | "Europe/Berlin"       | "10-31"
  santiago_fall   | "America/Santiago"    | "04-04"
  santiago_spring | "America/Santiago"    | "09-05"
  lord_howe_fall  | "Australia/Lord_Howe" | "04-04"
  chatham_spring  | "Pacific/Chatham"     | "09-26"
}

const quarter = 900_000  // of an hour
type Nights = Int where 0 <= it <= 4

fn quarter_of_day(count: Quarter) -> TimeOfDay { TimeOfDay.from_ms_since_midnight(count * quarter) }

test "nights agree with looking at the clock every quarter of an hour" (
  place: Place,
  from: Quarter,
  to: Quarter,
  wait: Quarter,
  nights: Nights,
) {
  local_zone = zone_named(place.zone_name)
  start = quarter_of_day(from)
  end = quarter_of_day(to)
  now = in_2027("{place.change}T00:00") + (3 * wait - 192) * quarter
  windows = Schedule { nightly: Hours { start, end } }.upcoming(local_zone, now, nights)
  expect windows.size == nights
  last = windows.last() else return

  for at in now..last.end by quarter {
    moment = Moment.from_ms(at)
    clock = local_zone.to_local(moment).time
    can_watch = if start < end { start <= clock < end } else { clock >= start or clock < end }
    is_near_change = local_zone.offset_at(moment - 1h) != local_zone.offset_at(moment + 1h)
    offered = windows.count(window => window.start <= at < window.end)
    expect offered == Int(can_watch) or (offered == 0 and is_near_change)
  }
}

test "a night gets the shorter reading of an end that the clocks skip or repeat" {
  morning = Schedule { nightly: hours("02:30", "05:00") }
  evening = Schedule { nightly: hours("22:00", "02:30") }
  expect morning.in_berlin("03-27T12:00", 1) == [stretch("03-28T01:30", "03-28T03:00")]
  expect evening.in_berlin("03-27T12:00", 1) == [stretch("03-27T21:00", "03-28T00:30")]
  expect morning.in_berlin("10-30T12:00", 1) == [stretch("10-31T01:30", "10-31T04:00")]
  expect evening.in_berlin("10-30T12:00", 1) == [stretch("10-30T20:00", "10-31T00:30")]
}
