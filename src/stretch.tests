import ./helpers { Quarter, clock_text, minute, utc, zone_named }

fn in_berlin(stretch: Str) -> Span { parse_stretch(stretch, zone_named("Europe/Berlin")) }

// Returns the stretch, or why it's refused.
fn outcome(stretch: Str, local_zone: Zone) -> Text {
  "{parse_stretch(stretch, local_zone)}" catch problem { "{problem.name}" }
}

// The ways to write a time. No zone in the test below ever has either of the last two offsets.
type Notation = bare | with_name | with_offset | as_utc | as_india

fn Notation.is_on_her_clock(self) -> Bool { self is :bare | :with_name | :with_offset }

// Returns the date and the time of day.
fn Notation.write(self, at: Int, local_zone: Zone) -> (time.Date, Text) {
  clock = local_zone.offset_at(Moment.from_ms(at))
  hours = "{(clock.seconds.abs() / 3600).zero_pad(2)}:00"
  (seconds, tail) = match self {
    :bare => (clock.seconds, "")
    :with_name => (clock.seconds, " {clock.name}")
    :with_offset => (clock.seconds, if clock.seconds < 0 { "-{hours}[UTC]" } else { "+{hours}" })
    :as_utc => (0, "Z")
    :as_india => (19_800, "+05:30")
  }

  shown = Moment.from_ms(at + 1000 * seconds)
  (time.date(shown), "{time.time_of_day(shown)}{tail}")
}

fn Notation.is_unclear(self, at: Int, local_zone: Zone) -> Bool {
  self is :bare
    and local_zone.to_moment(local_zone.to_local(Moment.from_ms(at))) is :ambiguous(_, _)
}

// An end without a date

test "an end without a date is on the start's, or else on the next" {
  (start, date, end) = each(
    ("2026-12-28 20:00", "2026-12-28", "23:00"),
    ("2026-12-31 22:00", "2027-01-01", "02:00"),
    ("2028-02-28 22:00", "2028-02-29", "00:00"),
    ("2026-12-28 20:00:30", "2026-12-28", "20:00:30.001"),
    ("2026-12-28 20:00:30", "2026-12-29", "20:00"),
    ("2026-12-28 20:00", "2026-12-28", "24:00"),
    ("2026-12-28 24:00", "2026-12-29", "02:00"),
    ("2026-W53-1 20:00", "2026-12-28", "23:00"),
    ("2026-12-28t20:00", "2026-12-28", "23:00"),
    // With one offset at both ends, the start's date is the one that's written.
    ("2026-12-28T20:00Z", "2026-12-28", "20:30+00:00"),
    ("2026-12-29T01:00+09:00", "2026-12-29", "23:00+09:00"),
    ("2026-10-24 22:00+02:00", "2026-10-25", "04:00+02:00"),
    // The clocks change in the night, or did so earlier on the start's date.
    ("2026-03-28 22:00", "2026-03-29", "04:00"),
    ("2026-10-24 22:00", "2026-10-25", "04:00"),
    ("2026-03-29 03:00", "2026-03-30", "02:30"),
    ("2026-10-25 22:00", "2026-10-26", "02:30"),
    ("2026-10-25 02:45+01:00", "2026-10-26", "02:15"),
    ("2026-10-25 02:45+02:00", "2026-10-25", "02:15+01:00"),
  )
  expect in_berlin("{start} to {end}") == in_berlin("{start} to {date} {end}")
}

test "leaving out the end's date changes nothing, at any two quarters around a clock change" {
  (name, date, next_date) = each(
    ("Europe/Berlin", "2026-03-28", "2026-03-29"),
    ("Europe/Berlin", "2026-03-29", "2026-03-30"),
    ("America/New_York", "2026-10-31", "2026-11-01"),
    ("America/New_York", "2026-11-01", "2026-11-02"),
    ("America/Santiago", "2026-04-04", "2026-04-05"),
    ("America/Santiago", "2026-09-05", "2026-09-06"),
  )
  local_zone = zone_named(name)
  for from in 0..96 {
    for to in 0..96 {
      (start, end) = ("{date} {clock_text(from)}", clock_text(to))
      in_full = "{start} to {if to < from { next_date } else { date }} {end}"
      expect outcome("{start} to {end}", local_zone) == outcome(in_full, local_zone)
    }
  }
}

test "however she writes a stretch without its end's date, no time is added to it" {
  (name, change) = each(
    ("Europe/Berlin", "2026-03-29T01:00"),
    ("Europe/Berlin", "2026-10-25T01:00"),
    ("America/New_York", "2026-11-01T06:00"),
    ("America/Santiago", "2026-04-05T03:00"),
    ("Asia/Tokyo", "2026-12-28T00:00"),
  )
  (local_zone, first, last) = (zone_named(name), each(Notation.all), each(Notation.all))
  is_one_clock = first == last or (first.is_on_her_clock() and last.is_on_her_clock())
  for from in -45..=4 {
    for halves in [1, 2, 3, 8, 20, 45] {
      start = utc(change) + from * 30 * minute
      end = start + halves * 30 * minute
      (date, clock) = first.write(start, local_zone)
      text = "{date} {clock} to {last.write(end, local_zone).1}"
      if not is_one_clock {
        expect parse_stretch(text, local_zone) fails _
      } else if first.is_unclear(start, local_zone) or last.is_unclear(end, local_zone) {
        taken = parse_stretch(text, local_zone) catch _ { continue }
        expect start <= taken.start and taken.end == end
      } else {
        expect parse_stretch(text, local_zone) == Span { start, end }
      }
    }
  }
}

test "an end without a date is refused as it would be with one" {
  (stretch, problem) = each(
    ("2026-12-28 20:00 to 20:00", Problem.backwards),
    ("2026-12-28 20:00 to 20:00:00", Problem.backwards),
    ("2026-12-28 20:00 to 20:00+01:00", Problem.backwards),
    ("2026-12-28 24:00 to 24:00", Problem.backwards),
    ("2026-12-28 24:00 to 00:00", Problem.backwards),
    ("20:00 to 23:00", Problem.bad_time),
    ("20:00 to 2026-12-28 23:00", Problem.bad_time),
    ("2026-12-28 20:00 to 23", Problem.bad_time),
    ("2026-12-28 20:00 to 25:00", Problem.bad_time),
    ("9999-12-31 20:00 to 02:00", Problem.bad_time),
    ("2026-12-28 20:00 to 23:00:00.0001", Problem.too_fine),
    ("2026-12-28T20:00 to 01:00-02:00", Problem.like_a_range),
    ("2026-12-28 20:00 to 22:00-23:00", Problem.bad_offset),
    ("2026-03-28 22:00 to 02:30", Problem.skipped_time),
    ("2026-03-29 01:45 to 02:30", Problem.skipped_time),
    ("2026-10-24 22:00 to 02:30", Problem.repeated_time),
    ("2026-10-25 02:45+02:00 to 02:15", Problem.repeated_time),
    ("2026-10-25 02:30 to 06:00", Problem.repeated_time),
    ("2026-10-25 02:30 to 06:00 +01:00", Problem.repeated_time),
  )
  expect in_berlin(stretch) fails (problem)
}

test "an end without a date has to be on the start's clock" {
  stretch = each(
    "2026-12-28T20:00Z to 20:30",
    "2026-12-28T20:00Z to 23:00 CET",
    "2026-12-28T20:00Z to 23:00+01:00",
    "2026-12-28 20:00 to 19:00Z",
    "2026-12-28 20:00 to 19:30Z",
    "2026-12-28 20:00 to 23:00 +03",
    "2026-12-29T01:00+09:00 to 23:00",
    // Her clock has that offset at the other end.
    "2026-10-24 22:00 to 04:00+02:00",
    "2026-10-24 22:00+01:00 to 04:00",
  )
  expect in_berlin(stretch) fails :two_clocks
}

test "a repeated start only takes the name of an end on its own date" {
  expect in_berlin(
    "2026-10-25 02:45 to {each("02:15 CET", "02:15 CEST", "00:00 CET")}"
  ) fails :unnamed_start
  (stretch, start, end) = each(
    ("2026-10-25 02:45 to 24:00 CET", "2026-10-25T01:45", "2026-10-25T23:00"),
    ("2026-10-25 02:45 CET to 02:15 CET", "2026-10-25T01:45", "2026-10-26T01:15"),
    ("2026-10-25 02:45 to 2026-10-26 02:15 CET", "2026-10-25T01:45", "2026-10-26T01:15"),
  )
  expect in_berlin(stretch) == Span { start: utc(start), end: utc(end) }
}

// Short names, and what only looks like one

test "her clock's short name may follow either end, and says which of a repeated time is meant" {
  (stretch, start, end) = each(
    ("2026-12-28 20:00 CET to 2026-12-29 02:00", "2026-12-28T19:00", "2026-12-29T01:00"),
    ("2026-07-04 22:00 CEST to 02:00:00 CEST", "2026-07-04T20:00", "2026-07-05T00:00"),
    ("2026-12-28T20:00+01:00 CET to 23:00", "2026-12-28T19:00", "2026-12-28T22:00"),
    ("2026-03-28 22:00 CET to 04:00 CEST", "2026-03-28T21:00", "2026-03-29T02:00"),
    ("2026-10-24 22:00 to 04:00 CET", "2026-10-24T20:00", "2026-10-25T03:00"),
    ("2026-10-24 22:00 to 02:30 CEST", "2026-10-24T20:00", "2026-10-25T00:30"),
    ("2026-10-24 22:00 to 02:30 CET", "2026-10-24T20:00", "2026-10-25T01:30"),
    ("2026-10-24 22:00 CEST to 21:30 CET", "2026-10-24T20:00", "2026-10-25T20:30"),
    ("2026-10-25 02:30 CEST to 02:30 CET", "2026-10-25T00:30", "2026-10-25T01:30"),
    ("2026-10-25 02:45 CEST to 02:15 CET", "2026-10-25T00:45", "2026-10-25T01:15"),
    ("2026-10-25 02:15 to 02:45 CEST", "2026-10-25T00:15", "2026-10-25T00:45"),
    ("2026-10-25 02:15 to 06:00 CET", "2026-10-25T01:15", "2026-10-25T05:00"),
  )
  expect in_berlin(stretch) == Span { start: utc(start), end: utc(end) }
}

test "a name that isn't her clock's at that time is refused" {
  (stretch, problem) = each(
    ("2026-12-28 20:00 to 23:00 CEST", Problem.wrong_name),
    ("2026-12-28 20:00 to 23:00 UTC", Problem.wrong_name),
    ("2026-12-28 20:00 to 23:00 cet", Problem.wrong_name),
    ("2026-12-28 20:00 to 11:00 PM", Problem.wrong_name),
    ("2026-12-28 20:00 EST to 23:00 CET", Problem.wrong_name),
    ("2026-12-28 20:00 to 23:00Z CET", Problem.wrong_name),
    ("2026-10-24 22:00 to 04:00 CEST", Problem.wrong_name),
    ("2026-10-25 02:15 CET to 02:45 CEST", Problem.wrong_name),
    ("2026-12-28 20:00 to 23:00 CET CET", Problem.bad_time),
    ("2026-12-28 20:00 to 23:00CET", Problem.bad_time),
    ("2026-12-28 20:00 to 2026-12-29 CET", Problem.bad_time),
    ("2026-12-28 20:00 to 20:00 CET", Problem.backwards),
    ("2026-03-28 22:00 to 02:30 CET", Problem.skipped_time),
    ("2026-10-24 22:00 CEST to 02:30", Problem.repeated_time),
  )
  expect in_berlin(stretch) fails (problem)
}

test "a name that's a number behind UTC is only read if it's her clock's" {
  sao_paulo = zone_named("America/Sao_Paulo")
  start = each("2026-12-28 20:00 to", "2026-12-28 20:00 -03 to 2026-12-29")
  expect parse_stretch("{start} 02:00 -03", sao_paulo)
    == Span { start: utc("2026-12-28T23:00"), end: utc("2026-12-29T05:00") }
  for tail in ["-03", "-03:00", " -03:00", " -0300", " -04", "-03:00 -03"] {
    expect parse_stretch("{start} 02:00{tail}", sao_paulo) fails :like_a_range
  }
}

test "a name that's a number ahead of UTC is still an offset" {
  local_zone = zone_named(each("Europe/Istanbul", "Europe/Berlin"))
  expect parse_stretch("2026-12-28 20:00 +03 to 2026-12-29 02:00 +03", local_zone)
    == Span { start: utc("2026-12-28T17:00"), end: utc("2026-12-28T23:00") }
}

test "a repeated start takes the end's name, even one that the end reads as an offset" {
  expect parse_stretch("2026-10-25 00:15 to 00:45 +00", zone_named("Atlantic/Azores"))
    == Span { start: utc("2026-10-25T00:15"), end: utc("2026-10-25T00:45") }
}

test "a problem with the start is reported before one with the end" {
  expect in_berlin("2026-10-25 02:30 to {each("dawn", "dawn EST")}") fails :repeated_time
  expect in_berlin("2026-10-25 02:30 to dawn CET") fails :bad_time
}

test "a repeated time is refused if the clock had the same name both times" {
  moscow = zone_named("Europe/Moscow")
  expect parse_stretch("2014-10-25 22:00 to 01:30 MSK", moscow) fails :repeated_time
  expect parse_stretch("2014-10-25 22:00 to 01:30+03:00 MSK", moscow).end == utc("2014-10-25T22:30")
}

test "nor is a range taken for one end of a stretch" (from: Quarter, to: Quarter) {
  (name, short_name) = each(("UTC", "UTC"), ("America/New_York", "EST"), ("America/Lima", "-05"))
  local_zone = zone_named(name)
  for end in [clock_text(to), "05:00"] {
    for tail in ["-{end}", " -{end}", " - {end}", "-{end[..2]}", " -{end.replace(":", "")}"] {
      for remark in ["", " {short_name}"] {
        range = clock_text(from) + tail + remark
        expect parse_stretch("2026-01-04 {range} to 2026-01-09 12:00", local_zone) fails _
        expect parse_stretch("2026-01-01 12:00 to 2026-01-04 {range}", local_zone) fails _
        expect parse_stretch("2026-01-01T12:00 to {range}", local_zone) fails _
      }
    }
  }
}
