import unicode
import ./helpers { Quarter, clock_text, day, minute, periods, utc, zone_named }
import ./span { joined }

const header = "zone Europe/Berlin\nperiod 12h to 2.5d\n"

fn read(text: Str) -> Logbook { parse(text, utc("2027-01-07T12:00")) }

fn around(text: Str, margin: Int) -> Span {
  Span { start: utc(text) - margin, end: utc(text) + margin }
}

test "reads a log with comments, blank lines and Windows line ends" {
  evidence =
    read("\u{feff}# Algol\r\n{header}\r\n seen\t2026-01-04  21:30 +- 10m # hazy\r\n").evidence
  expect evidence.periods == periods(day / 2, day * 5 / 2)
  expect evidence.sightings == [around("2026-01-04T20:30", 10 * minute)]
}

test "sightings are put in order, and follow summer time unless they have an offset" {
  lines = """
    seen 2026-07-04 23:30 ± 1h30m
    seen 2026-10-25 02:30+01:00 +/- 0s
    seen 2026-01-04T21:30Z+-90s
    """
  expect read(header + lines).evidence.sightings == [
    around("2026-01-04T21:30", 90_000),
    around("2026-07-04T21:30", 90 * minute),
    around("2026-10-25T01:30", 0),
  ]
}

test "of two sightings at one time, the more precise is first" {
  lines = "seen 2026-01-04 21:30Z +- 9m\nseen 2026-01-04 21:30Z +- 1m"
  expect read(header + lines).evidence.sightings[0] == around("2026-01-04T21:30", minute)
}

test "the furthest offsets in use are read" {
  lines = "seen 2026-01-04T00:00-12:00 +- 0s\nseen 2026-01-06 00:00+14:00 +- 0s"
  expect read(header + lines).evidence.sightings
    == [around("2026-01-04T12:00", 0), around("2026-01-05T10:00", 0)]
}

test "a range that ends after midnight isn't read as a time and its offset" {
  range = each("01:00-02:00", "23:30-00:15", "23:30-00:00")
  expect read(header + "seen 2026-01-04 {range} +- 30m") fails Mistake {
    line: 3,
    problem: :like_a_range,
  }
}

test "an offset behind UTC is read if it has a T or a zone's name" {
  (name, text) = each(
    ("America/New_York", "2026-11-01T01:30-05:00"),
    ("America/Halifax", "2026-11-01 02:30 -0400[America/Halifax][u-ca=gregory]"),
    ("Europe/Berlin", "2026-11-01T01:30-05:00"),
    ("Europe/Berlin", "2026-11-01T01:30 -05:00"),
    ("Europe/Berlin", "2026-11-01 01:30-05:00[America/New_York]"),
  )
  expect read("zone {name}\nperiod 1d to 2d\nseen {text} +- 0s").evidence.sightings
    == [around("2026-11-01T06:30", 0)]
}

test "nor is a range taken for one end of a stretch" (from: Quarter, to: Quarter) {
  (name, short_name) = each(("UTC", "UTC"), ("America/New_York", "EST"), ("America/Lima", "-05"))
  local_zone = zone_named(name)
  for end in [clock_text(to), "05:00"] {
    for tail in ["-{end}", " -{end}", " - {end}", "-{end[..2]}", " -{end.replace(":", "")}"] {
      for remark in ["", " {short_name}"] {
        range = clock_text(from) + tail + remark
        expect parse_stretch("2026-01-04 {range} to 2026-01-09 12:00", local_zone) fails _
        expect parse_stretch("2026-01-01 12:00 to 2026-01-04 {range}", local_zone) fails _
        expect parse_stretch("2026-01-01T12:00 to {range}", local_zone) fails _
      }
    }
  }
}

test "quiet stretches that touch are one, and a break between them is kept" {
  lines = """
    seen 2026-01-04 21:30 +- 10m
    quiet 2026-01-05 23:00 to 2026-01-06 01:00
    quiet 2026-01-05 21:00 to 2026-01-05 23:00
    quiet 2026-01-06 01:01 to 2026-01-06 02:00
    """
  expect read(header + lines).evidence.quiet == [
    Span { start: utc("2026-01-05T20:00"), end: utc("2026-01-06T00:00") },
    Span { start: utc("2026-01-06T00:01"), end: utc("2026-01-06T01:00") },
  ]
}

fn in_berlin(stretch: Str) -> Span { parse_stretch(stretch, zone_named("Europe/Berlin")) }

test "an end without a date is on the start's, or else on the next" {
  (start, date, end) = each(
    ("2026-12-28 20:00", "2026-12-28", "23:00"),
    ("2026-12-31 22:00", "2027-01-01", "02:00"),
    ("2028-02-28 22:00", "2028-02-29", "00:00"),
    ("2026-12-28 20:00:30", "2026-12-28", "20:00:30.001"),
    ("2026-12-28 20:00:30", "2026-12-29", "20:00"),
    ("2026-12-28 20:00", "2026-12-28", "24:00"),
    ("2026-12-28 24:00", "2026-12-29", "02:00"),
    ("2026-W53-1 20:00", "2026-12-28", "23:00"),
    ("2026-12-28t20:00", "2026-12-28", "23:00"),
    // With one offset at both ends, the start's date is the one that's written.
    ("2026-12-28T20:00Z", "2026-12-28", "20:30+00:00"),
    ("2026-12-29T01:00+09:00", "2026-12-29", "23:00+09:00"),
    ("2026-10-24 22:00+02:00", "2026-10-25", "04:00+02:00"),
    // The clocks change in the night, or did so earlier on the start's date.
    ("2026-03-28 22:00", "2026-03-29", "04:00"),
    ("2026-10-24 22:00", "2026-10-25", "04:00"),
    ("2026-03-29 03:00", "2026-03-30", "02:30"),
    ("2026-10-25 22:00", "2026-10-26", "02:30"),
    ("2026-10-25 02:45+01:00", "2026-10-26", "02:15"),
    ("2026-10-25 02:45+02:00", "2026-10-25", "02:15+01:00"),
  )
  expect in_berlin("{start} to {end}") == in_berlin("{start} to {date} {end}")
}

// Returns the stretch, or why it's refused.
fn outcome(stretch: Str, local_zone: Zone) -> Text {
  "{parse_stretch(stretch, local_zone)}" catch problem { "{problem.name}" }
}

test "leaving out the end's date changes nothing, at any two quarters around a clock change" {
  (name, date, next_date) = each(
    ("Europe/Berlin", "2026-03-28", "2026-03-29"),
    ("Europe/Berlin", "2026-03-29", "2026-03-30"),
    ("America/New_York", "2026-10-31", "2026-11-01"),
    ("America/New_York", "2026-11-01", "2026-11-02"),
    ("America/Santiago", "2026-04-04", "2026-04-05"),
    ("America/Santiago", "2026-09-05", "2026-09-06"),
  )
  local_zone = zone_named(name)
  for from in 0..96 {
    for to in 0..96 {
      (start, end) = ("{date} {clock_text(from)}", clock_text(to))
      in_full = "{start} to {if to < from { next_date } else { date }} {end}"
      expect outcome("{start} to {end}", local_zone) == outcome(in_full, local_zone)
    }
  }
}

// The ways to write a time. No zone in the test below ever has either of the last two offsets.
type Notation = bare | with_name | with_offset | as_utc | as_india

fn Notation.is_on_her_clock(self) -> Bool { self is :bare | :with_name | :with_offset }

// Returns the date and the time of day.
fn Notation.write(self, at: Int, local_zone: Zone) -> (time.Date, Text) {
  clock = local_zone.offset_at(Moment.from_ms(at))
  hours = "{(clock.seconds.abs() / 3600).zero_pad(2)}:00"
  (seconds, tail) = match self {
    :bare => (clock.seconds, "")
    :with_name => (clock.seconds, " {clock.name}")
    :with_offset => (clock.seconds, if clock.seconds < 0 { "-{hours}[UTC]" } else { "+{hours}" })
    :as_utc => (0, "Z")
    :as_india => (19_800, "+05:30")
  }

  shown = Moment.from_ms(at + 1000 * seconds)
  (time.date(shown), "{time.time_of_day(shown)}{tail}")
}

fn Notation.is_unclear(self, at: Int, local_zone: Zone) -> Bool {
  self is :bare
    and local_zone.to_moment(local_zone.to_local(Moment.from_ms(at))) is :ambiguous(_, _)
}

test "however she writes a stretch without its end's date, no time is added to it" {
  (name, change) = each(
    ("Europe/Berlin", "2026-03-29T01:00"),
    ("Europe/Berlin", "2026-10-25T01:00"),
    ("America/New_York", "2026-11-01T06:00"),
    ("America/Santiago", "2026-04-05T03:00"),
    ("Asia/Tokyo", "2026-12-28T00:00"),
  )
  (local_zone, first, last) = (zone_named(name), each(Notation.all), each(Notation.all))
  is_one_clock = first == last or (first.is_on_her_clock() and last.is_on_her_clock())
  for from in -45..=4 {
    for halves in [1, 2, 3, 8, 20, 45] {
      start = utc(change) + from * 30 * minute
      end = start + halves * 30 * minute
      (date, clock) = first.write(start, local_zone)
      text = "{date} {clock} to {last.write(end, local_zone).1}"
      if not is_one_clock {
        expect parse_stretch(text, local_zone) fails _
      } else if first.is_unclear(start, local_zone) or last.is_unclear(end, local_zone) {
        taken = parse_stretch(text, local_zone) catch _ { continue }
        expect start <= taken.start and taken.end == end
      } else {
        expect parse_stretch(text, local_zone) == Span { start, end }
      }
    }
  }
}

test "an end without a date is refused as it would be with one" {
  (stretch, problem) = each(
    ("2026-12-28 20:00 to 20:00", Problem.backwards),
    ("2026-12-28 20:00 to 20:00:00", Problem.backwards),
    ("2026-12-28 20:00 to 20:00+01:00", Problem.backwards),
    ("2026-12-28 24:00 to 24:00", Problem.backwards),
    ("2026-12-28 24:00 to 00:00", Problem.backwards),
    ("20:00 to 23:00", Problem.bad_time),
    ("20:00 to 2026-12-28 23:00", Problem.bad_time),
    ("2026-12-28 20:00 to 23", Problem.bad_time),
    ("2026-12-28 20:00 to 25:00", Problem.bad_time),
    ("9999-12-31 20:00 to 02:00", Problem.bad_time),
    ("2026-12-28 20:00 to 23:00:00.0001", Problem.too_fine),
    ("2026-12-28T20:00 to 01:00-02:00", Problem.like_a_range),
    ("2026-12-28 20:00 to 22:00-23:00", Problem.bad_offset),
    ("2026-03-28 22:00 to 02:30", Problem.skipped_time),
    ("2026-03-29 01:45 to 02:30", Problem.skipped_time),
    ("2026-10-24 22:00 to 02:30", Problem.repeated_time),
    ("2026-10-25 02:45+02:00 to 02:15", Problem.repeated_time),
    ("2026-10-25 02:30 to 06:00", Problem.repeated_time),
    ("2026-10-25 02:30 to 06:00 +01:00", Problem.repeated_time),
  )
  expect in_berlin(stretch) fails (problem)
}

test "an end without a date has to be on the start's clock" {
  stretch = each(
    "2026-12-28T20:00Z to 20:30",
    "2026-12-28T20:00Z to 23:00 CET",
    "2026-12-28T20:00Z to 23:00+01:00",
    "2026-12-28 20:00 to 19:00Z",
    "2026-12-28 20:00 to 19:30Z",
    "2026-12-28 20:00 to 23:00 +03",
    "2026-12-29T01:00+09:00 to 23:00",
    // Her clock has that offset at the other end.
    "2026-10-24 22:00 to 04:00+02:00",
    "2026-10-24 22:00+01:00 to 04:00",
  )
  expect in_berlin(stretch) fails :two_clocks
}

test "a repeated start only takes the name of an end on its own date" {
  expect in_berlin(
    "2026-10-25 02:45 to {each("02:15 CET", "02:15 CEST", "00:00 CET")}"
  ) fails :unnamed_start
  (stretch, start, end) = each(
    ("2026-10-25 02:45 to 24:00 CET", "2026-10-25T01:45", "2026-10-25T23:00"),
    ("2026-10-25 02:45 CET to 02:15 CET", "2026-10-25T01:45", "2026-10-26T01:15"),
    ("2026-10-25 02:45 to 2026-10-26 02:15 CET", "2026-10-25T01:45", "2026-10-26T01:15"),
  )
  expect in_berlin(stretch) == Span { start: utc(start), end: utc(end) }
}

test "her clock's short name may follow either end, and says which of a repeated time is meant" {
  (stretch, start, end) = each(
    ("2026-12-28 20:00 CET to 2026-12-29 02:00", "2026-12-28T19:00", "2026-12-29T01:00"),
    ("2026-07-04 22:00 CEST to 02:00:00 CEST", "2026-07-04T20:00", "2026-07-05T00:00"),
    ("2026-12-28T20:00+01:00 CET to 23:00", "2026-12-28T19:00", "2026-12-28T22:00"),
    ("2026-03-28 22:00 CET to 04:00 CEST", "2026-03-28T21:00", "2026-03-29T02:00"),
    ("2026-10-24 22:00 to 04:00 CET", "2026-10-24T20:00", "2026-10-25T03:00"),
    ("2026-10-24 22:00 to 02:30 CEST", "2026-10-24T20:00", "2026-10-25T00:30"),
    ("2026-10-24 22:00 to 02:30 CET", "2026-10-24T20:00", "2026-10-25T01:30"),
    ("2026-10-24 22:00 CEST to 21:30 CET", "2026-10-24T20:00", "2026-10-25T20:30"),
    ("2026-10-25 02:30 CEST to 02:30 CET", "2026-10-25T00:30", "2026-10-25T01:30"),
    ("2026-10-25 02:45 CEST to 02:15 CET", "2026-10-25T00:45", "2026-10-25T01:15"),
    ("2026-10-25 02:15 to 02:45 CEST", "2026-10-25T00:15", "2026-10-25T00:45"),
    ("2026-10-25 02:15 to 06:00 CET", "2026-10-25T01:15", "2026-10-25T05:00"),
  )
  expect in_berlin(stretch) == Span { start: utc(start), end: utc(end) }
}

test "a name that isn't her clock's at that time is refused" {
  (stretch, problem) = each(
    ("2026-12-28 20:00 to 23:00 CEST", Problem.wrong_name),
    ("2026-12-28 20:00 to 23:00 UTC", Problem.wrong_name),
    ("2026-12-28 20:00 to 23:00 cet", Problem.wrong_name),
    ("2026-12-28 20:00 to 11:00 PM", Problem.wrong_name),
    ("2026-12-28 20:00 EST to 23:00 CET", Problem.wrong_name),
    ("2026-12-28 20:00 to 23:00Z CET", Problem.wrong_name),
    ("2026-10-24 22:00 to 04:00 CEST", Problem.wrong_name),
    ("2026-10-25 02:15 CET to 02:45 CEST", Problem.wrong_name),
    ("2026-12-28 20:00 to 23:00 CET CET", Problem.bad_time),
    ("2026-12-28 20:00 to 23:00CET", Problem.bad_time),
    ("2026-12-28 20:00 to 2026-12-29 CET", Problem.bad_time),
    ("2026-12-28 20:00 to 20:00 CET", Problem.backwards),
    ("2026-03-28 22:00 to 02:30 CET", Problem.skipped_time),
    ("2026-10-24 22:00 CEST to 02:30", Problem.repeated_time),
  )
  expect in_berlin(stretch) fails (problem)
}

test "a name that's a number behind UTC is only read if it's her clock's" {
  sao_paulo = zone_named("America/Sao_Paulo")
  start = each("2026-12-28 20:00 to", "2026-12-28 20:00 -03 to 2026-12-29")
  expect parse_stretch("{start} 02:00 -03", sao_paulo)
    == Span { start: utc("2026-12-28T23:00"), end: utc("2026-12-29T05:00") }
  for tail in ["-03", "-03:00", " -03:00", " -0300", " -04", "-03:00 -03"] {
    expect parse_stretch("{start} 02:00{tail}", sao_paulo) fails :like_a_range
  }
}

test "a name that's a number ahead of UTC is still an offset" {
  local_zone = zone_named(each("Europe/Istanbul", "Europe/Berlin"))
  expect parse_stretch("2026-12-28 20:00 +03 to 2026-12-29 02:00 +03", local_zone)
    == Span { start: utc("2026-12-28T17:00"), end: utc("2026-12-28T23:00") }
}

test "a repeated time is refused if the clock had the same name both times" {
  moscow = zone_named("Europe/Moscow")
  expect parse_stretch("2014-10-25 22:00 to 01:30 MSK", moscow) fails :repeated_time
  expect parse_stretch("2014-10-25 22:00 to 01:30+03:00 MSK", moscow).end == utc("2014-10-25T22:30")
}

test "reads when she can watch" {
  lines = """
    seen 2026-01-04 21:30 +- 10m
    nightly 21:00 to 02:30
    window 2027-02-01 19:00 to 2027-02-02 06:00
    """
  schedule = read(header + lines).schedule
  expect schedule.windows == [Span { start: utc("2027-02-01T18:00"), end: utc("2027-02-02T05:00") }]
  expect schedule.nightly?.start == time.TimeOfDay.of(21, 0, 0)
  expect schedule.nightly?.end == time.TimeOfDay.of(2, 30, 0)
  expect read(header + lines + "\nnightly 20:00 to 23:00") fails Mistake {
    line: 6,
    problem: :repeated,
  }
}

test "a line that can't be read is named" {
  (line, problem) = each(
    ("saw 2026-01-04 21:30 +- 10m", Problem.unknown_line),
    ("zone UTC", Problem.repeated),
    ("period 1d to 2d", Problem.repeated),
    ("seen 2026-01-04 21:30", Problem.no_uncertainty),
    ("seen 2026-01-04 +- 10m", Problem.bad_time),
    ("seen 2026-02-30 21:30 +- 10m", Problem.bad_time),
    ("seen 2026-01-04 21:30-22:00 +- 10m", Problem.bad_offset),
    ("seen 2026-01-04 21:30-12:01 +- 10m", Problem.bad_offset),
    ("seen 2026-01-04 21:30+14:01 +- 10m", Problem.bad_offset),
    ("seen 2026-10-25 02:30 +- 10m", Problem.repeated_time),
    ("seen 2026-03-29 02:30 +- 10m", Problem.skipped_time),
    ("seen 2026-01-04 21:30 +- 10", Problem.bad_duration),
    ("seen 2026-01-04 21:30 +- -10m", Problem.bad_duration),
    ("seen 2026-01-04 21:30 +- 1.5ms", Problem.too_fine),
    ("seen 2026-01-04 21:30:00.0001 +- 1s", Problem.too_fine),
    ("seen 2026-01-04 21:30 +- 0.0069444d", Problem.too_fine),
    ("seen 2026-01-04 21:30 +- 500ns", Problem.too_fine),
    ("seen 2026-01-04 21:30 +- 1 min 1.0000005 s", Problem.too_fine),
    ("nightly 21:00 to 02:00:00.0005", Problem.too_fine),
    ("seen 2027-01-07 13:01 +- 10m", Problem.in_the_future),
    ("quiet 2027-01-07 12:00 to 2027-01-07 13:01", Problem.in_the_future),
    ("quiet 2027-01-07 12:00 to 13:01", Problem.in_the_future),
    ("quiet 2027-01-07 12:00 to 11:00", Problem.in_the_future),
    ("quiet 2026-01-05 21:00", Problem.no_range),
    ("quiet 2026-01-05 21:00 to 2026-01-05 02:00", Problem.backwards),
    ("quiet 2026-01-05 21:00 to 2026-01-05 21:00", Problem.backwards),
    ("window 2027-02-01 21:00 to 2027-02-01 02:00", Problem.backwards),
    ("seen 2026-01-04 21:30 CET +- 10m", Problem.bad_time),
    ("nightly 21:00 to 02:30 CET", Problem.bad_hours),
    ("nightly 9pm to 2am", Problem.bad_hours),
  )
  expect read(header + line) fails Mistake { line: 3, problem: (problem) }
}

test "she can log what happened just now" {
  lines = "seen 2027-01-07 13:00 +- 10m\nquiet 2027-01-07 12:00 to 2027-01-07 13:00"
  expect read(header + lines) succeeds
}

test "a comment can't hide a line behind an unusual line break" {
  mark = each("\u{b}", "\u{c}", "\r", "\u{85}", "\u{2028}", "\u{2029}")
  lines = "seen 2026-01-04 21:30 +- 10m # hazy{mark}seen 2026-01-09 21:30 +- 10m"
  expect read(header + lines) fails Mistake { line: 3, problem: :stray_break }
}

test "a comment is refused just when Unicode says that the line ends inside it" {
  for code in 0..=0xffff {
    mark = Char.of(u32(code)) else continue
    if mark == '\n' { continue }

    // All white space ends a line, apart from tabs and the various spaces.
    is_break = mark.is_space() and mark != '\t' and unicode.category(mark).label != "Zs"
    expect (entry_of("# hazy{mark}seen", none, 0) is none) == is_break
  }
}

test "the zone, the range and a sighting are all needed" {
  expect read("") fails Mistake { line: none, problem: :no_zone }
  expect read("period 1d to 2d") fails Mistake { line: 1, problem: :no_zone }
  expect read("zone Mars/Olympus") fails Mistake { line: 1, problem: :unknown_zone }
  expect read("zone UTC") fails Mistake { line: none, problem: :no_period }
  expect read("zone UTC\nperiod 0s to 2d") fails Mistake { line: 2, problem: :bad_periods }
  expect read("zone UTC\nperiod 3d to 2d") fails Mistake { line: 2, problem: :bad_periods }
  expect read(header) fails Mistake { line: none, problem: :no_sighting }
}

test "a damaged log is read or refused, and never panics" (position: u16, byte: u8?) {
  var bytes =
    concat([header, "seen 2026-01-04 21:30 +- 10m\nquiet 2026-01-05 21:00 to 2026-01-05 23:00Z\n"])
  index = Int(position) % bytes.size
  if byte is some(new) { bytes[index] = new } else { bytes.truncate(index) }
  _ = read(bytes.utf8_lossy()) catch _ { return }
}

// Times are counted in steps from the evening before Berlin's clocks go back, so that they often
// tie.
const step = 1_800_250
type Step = Int where 0 <= it <= 20
type Kind = seen | quiet | window
type Style = plain | in_utc | padded | commented

// `place` says where the line goes in the log.
data Line { kind: Kind, at: Step, length: Step, style: Style, place: u8 }

fn Line.span(self) -> Span {
  at = utc("2026-10-24T20:00") + @at * step
  if @kind is :seen {
    return Span { start: at - @length * 1500, end: at + @length * 1500 }
  }

  Span { start: at, end: at + (@length % 4 + 1) * step }
}

// Writes a time on Berlin's clock, without asking the library that `parse` uses.
fn Line.time_text(self, at: Int) -> Text {
  if @style is :in_utc { return time.format(Moment.from_ms(at)) }
  since_change = at - utc("2026-10-25T01:00")
  hours_ahead = if since_change < 0 { 2 } else { 1 }
  clock = Moment.from_ms(at + hours_ahead * 60 * minute)
  offset = if -60 * minute <= since_change < 60 * minute { "+0{hours_ahead}:00" } else { "" }
  "{time.date(clock)} {time.time_of_day(clock)}{offset}"
}

fn Line.text(self) -> Text {
  Span { start, end } = @span()
  text = if @kind is :seen {
    "seen {@time_text((start + end) / 2)} +- {F64(end - start) / 2000.0}s"
  } else {
    "{@kind.name} {@time_text(start)} to {@time_text(end)}"
  }

  match @style {
    :plain | :in_utc => text
    :padded => " {text.replace(" ", " \t").replace("+-", "+/-")}\r"
    :commented => "{text.replace("+-", "±")} # seen 2026-01-04 21:30 +- 10m"
  }
}

// Returns a log's lines. `places` are for its `period` and `nightly` lines.
fn written(lines: [Line], places: (u8, u8)) -> List<Text> {
  var placed = lines.map(line => (line.place, line.text()))
  placed.push((places.0, "period 12h to 2.5d"))
  placed.push((places.1, "nightly 21:00 to 02:30"))
  var texts: List<Text> = ["# Algol", "", "zone Europe/Berlin"]
  texts.append(placed.sorted().map(((_, text)) => text))
  texts
}

fn spans_of(lines: [Line], kind: Kind) -> List<Span> {
  lines.filter(line => line.kind == kind).map(line => line.span())
}

fn in_order(spans: [Span]) -> List<Span> {
  spans.sorted_by(span => (span.start + span.end, span.end))
}

test "each line reaches the solver unchanged, in any order and style" (
  first: Line,
  others: List<Line>,
  places: (u8, u8),
) {
  lines = [Line { ..first, kind: :seen }] + others
  log = read(written(lines, places).join("\n"))
  expect log.evidence.periods == periods(day / 2, day * 5 / 2)
  expect log.evidence.sightings == in_order(spans_of(lines, :seen))
  expect log.evidence.quiet == joined(spans_of(lines, :quiet))
  expect in_order(log.schedule.windows) == in_order(spans_of(lines, :window))
  expect log.schedule.nightly?.start == time.TimeOfDay.of(21, 0, 0)
  expect log.schedule.nightly?.end == time.TimeOfDay.of(2, 30, 0)
}

test "leaving out a line gives the evidence of the log with that line deleted" (
  first: Line,
  others: List<Line>,
  places: (u8, u8),
) {
  texts = written([Line { ..first, kind: :seen }] + others, places)
  log = read(texts.join("\n"))
  var numbers = List<Int>()
  for index, text in texts {
    if text.words().first() is not some("seen" | "quiet") { continue }
    numbers.push(index + 1)
    shorter = (texts[..index] + texts[index + 1..]).join("\n")
    if log.without(index + 1) is some(evidence) {
      expect read(shorter).evidence == evidence
    } else {
      expect read(shorter) fails Mistake { line: none, problem: :no_sighting }
    }
  }

  expect log.observations.map(each => each.line) == numbers
}

test "a line that has lost or gained a word is named, wherever it is" (
  lines: List<Line>,
  places: (u8, u8),
  which: (u8, u8),
  is_lost: Bool,
) {
  var texts = written(lines, places)
  index = 2 + Int(which.0) % (texts.size - 2)
  var words = texts[index].cut('#').0.words().map(word => "{word}")
  at = Int(which.1) % words.size

  // The date of a stretch's end is the one word that may be left out.
  if is_lost and words.size == 6 and at == 4 {
    start = words[1..4].join(" ")
    expect in_berlin("{start} {words[5]}") == in_berlin("{start} {words[4]} {words[5]}")
    return
  }

  if is_lost { _ = words.remove(at) } else { words.insert(at + 1, "maybe") }
  texts[index] = words.join(" ")
  expect read(texts.join("\n")) fails Mistake { line: (index + 1), .. }
}
