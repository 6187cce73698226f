import time
import unicode
import ./helpers { day, minute, periods, utc, zone_named }
import ./span { joined }

const header = "zone Europe/Berlin\nperiod 12h to 2.5d\n"

fn read(text: Str) -> Logbook { parse(text, utc("2027-01-07T12:00")) }

fn around(text: Str, margin: Int) -> Span {
  Span { start: utc(text) - margin, end: utc(text) + margin }
}

test "reads a log with comments, blank lines and Windows line ends" {
  evidence =
    read("\u{feff}# Algol\r\n{header}\r\n seen\t2026-01-04  21:30 +- 10m # hazy\r\n").evidence
  expect evidence.periods == periods(day / 2, day * 5 / 2)
  expect evidence.sightings == [around("2026-01-04T20:30", 10 * minute)]
}

test "sightings are put in order, and follow summer time unless they have an offset" {
  lines = """
    seen 2026-07-04 23:30 ± 1h30m
    seen 2026-10-25 02:30+01:00 +/- 0s
    seen 2026-01-04T21:30Z+-90s
    """
  expect read(header + lines).evidence.sightings == [
    around("2026-01-04T21:30", 90_000),
    around("2026-07-04T21:30", 90 * minute),
    around("2026-10-25T01:30", 0),
  ]
}

test "of two sightings at one time, the more precise is first" {
  lines = "seen 2026-01-04 21:30Z +- 9m\nseen 2026-01-04 21:30Z +- 1m"
  expect read(header + lines).evidence.sightings[0] == around("2026-01-04T21:30", minute)
}

test "the furthest offsets in use are read" {
  lines = "seen 2026-01-04T00:00-12:00 +- 0s\nseen 2026-01-06 00:00+14:00 +- 0s"
  expect read(header + lines).evidence.sightings
    == [around("2026-01-04T12:00", 0), around("2026-01-05T10:00", 0)]
}

test "a range that ends after midnight isn't read as a time and its offset" {
  range = each("01:00-02:00", "23:30-00:15", "23:30-00:00")
  expect read(header + "seen 2026-01-04 {range} +- 30m") fails Mistake {
    line: 3,
    problem: :like_a_range,
  }
}

test "an offset behind UTC is read if it has a T or a zone's name" {
  (name, text) = each(
    ("America/New_York", "2026-11-01T01:30-05:00"),
    ("America/Halifax", "2026-11-01 02:30 -0400[America/Halifax][u-ca=gregory]"),
    ("Europe/Berlin", "2026-11-01T01:30-05:00"),
    ("Europe/Berlin", "2026-11-01T01:30 -05:00"),
    ("Europe/Berlin", "2026-11-01 01:30-05:00[America/New_York]"),
  )
  expect read("zone {name}\nperiod 1d to 2d\nseen {text} +- 0s").evidence.sightings
    == [around("2026-11-01T06:30", 0)]
}

test "quiet stretches that touch are one, and a break between them is kept" {
  lines = """
    seen 2026-01-04 21:30 +- 10m
    quiet 2026-01-05 23:00 to 2026-01-06 01:00
    quiet 2026-01-05 21:00 to 2026-01-05 23:00
    quiet 2026-01-06 01:01 to 2026-01-06 02:00
    """
  expect read(header + lines).evidence.quiet == [
    Span { start: utc("2026-01-05T20:00"), end: utc("2026-01-06T00:00") },
    Span { start: utc("2026-01-06T00:01"), end: utc("2026-01-06T01:00") },
  ]
}

test "reads when she can watch" {
  lines = """
    seen 2026-01-04 21:30 +- 10m
    nightly 21:00 to 02:30
    window 2027-02-01 19:00 to 2027-02-02 06:00
    """
  schedule = read(header + lines).schedule
  expect schedule.windows == [Span { start: utc("2027-02-01T18:00"), end: utc("2027-02-02T05:00") }]
  expect schedule.nightly?.start == time.TimeOfDay.of(21, 0, 0)
  expect schedule.nightly?.end == time.TimeOfDay.of(2, 30, 0)
  expect read(header + lines + "\nnightly 20:00 to 23:00") fails Mistake {
    line: 6,
    problem: :repeated,
  }
}

test "a line that can't be read is named" {
  (line, problem) = each(
    ("saw 2026-01-04 21:30 +- 10m", Problem.unknown_line),
    ("zone UTC", Problem.repeated),
    ("period 1d to 2d", Problem.repeated),
    ("seen 2026-01-04 21:30", Problem.no_uncertainty),
    ("seen 2026-01-04 +- 10m", Problem.bad_time),
    ("seen 2026-02-30 21:30 +- 10m", Problem.bad_time),
    ("seen 2026-01-04 21:30-22:00 +- 10m", Problem.bad_offset),
    ("seen 2026-01-04 21:30-12:01 +- 10m", Problem.bad_offset),
    ("seen 2026-01-04 21:30+14:01 +- 10m", Problem.bad_offset),
    ("seen 2026-10-25 02:30 +- 10m", Problem.repeated_time),
    ("seen 2026-03-29 02:30 +- 10m", Problem.skipped_time),
    ("seen 2026-01-04 21:30 +- 10", Problem.bad_duration),
    ("seen 2026-01-04 21:30 +- -10m", Problem.bad_duration),
    ("seen 2026-01-04 21:30 +- 1.5ms", Problem.too_fine),
    ("seen 2026-01-04 21:30:00.0001 +- 1s", Problem.too_fine),
    ("seen 2026-01-04 21:30 +- 0.0069444d", Problem.too_fine),
    ("seen 2026-01-04 21:30 +- 500ns", Problem.too_fine),
    ("seen 2026-01-04 21:30 +- 1 min 1.0000005 s", Problem.too_fine),
    ("nightly 21:00 to 02:00:00.0005", Problem.too_fine),
    ("seen 2027-01-07 13:01 +- 10m", Problem.in_the_future),
    ("quiet 2027-01-07 12:00 to 2027-01-07 13:01", Problem.in_the_future),
    ("quiet 2027-01-07 12:00 to 13:01", Problem.in_the_future),
    ("quiet 2027-01-07 12:00 to 11:00", Problem.in_the_future),
    ("quiet 2026-01-05 21:00", Problem.no_range),
    ("quiet 2026-01-05 21:00 to 2026-01-05 02:00", Problem.backwards),
    ("quiet 2026-01-05 21:00 to 2026-01-05 21:00", Problem.backwards),
    ("window 2027-02-01 21:00 to 2027-02-01 02:00", Problem.backwards),
    ("seen 2026-01-04 21:30 CET +- 10m", Problem.bad_time),
    ("nightly 21:00 to 02:30 CET", Problem.bad_hours),
    ("nightly 9pm to 2am", Problem.bad_hours),
  )
  expect read(header + line) fails Mistake { line: 3, problem: (problem) }
}

test "she can log what happened just now" {
  lines = "seen 2027-01-07 13:00 +- 10m\nquiet 2027-01-07 12:00 to 2027-01-07 13:00"
  expect read(header + lines) succeeds
}

test "a comment can't hide a line behind an unusual line break" {
  mark = each("\u{b}", "\u{c}", "\r", "\u{85}", "\u{2028}", "\u{2029}")
  lines = "seen 2026-01-04 21:30 +- 10m # hazy{mark}seen 2026-01-09 21:30 +- 10m"
  expect read(header + lines) fails Mistake { line: 3, problem: :stray_break }
}

test "a comment is refused just when Unicode says that the line ends inside it" {
  for code in 0..=0xffff {
    mark = Char.of(u32(code)) else continue
    if mark == '\n' { continue }

    // All white space ends a line, apart from tabs and the various spaces.
    is_break = mark.is_space() and mark != '\t' and unicode.category(mark).label != "Zs"
    expect (entry_of("# hazy{mark}seen", none, 0) is none) == is_break
  }
}

test "the zone, the range and a sighting are all needed" {
  expect read("") fails Mistake { line: none, problem: :no_zone }
  expect read("period 1d to 2d") fails Mistake { line: 1, problem: :no_zone }
  expect read("zone Mars/Olympus") fails Mistake { line: 1, problem: :unknown_zone }
  expect read("zone UTC") fails Mistake { line: none, problem: :no_period }
  expect read("zone UTC\nperiod 0s to 2d") fails Mistake { line: 2, problem: :bad_periods }
  expect read("zone UTC\nperiod 3d to 2d") fails Mistake { line: 2, problem: :bad_periods }
  expect read(header) fails Mistake { line: none, problem: :no_sighting }
}

test "a damaged log is read or refused, and never panics" (position: u16, byte: u8?) {
  var bytes =
    concat([header, "seen 2026-01-04 21:30 +- 10m\nquiet 2026-01-05 21:00 to 2026-01-05 23:00Z\n"])
  index = Int(position) % bytes.size
  if byte is some(new) { bytes[index] = new } else { bytes.truncate(index) }
  _ = read(bytes.utf8_lossy()) catch _ { return }
}

// Times are counted in steps from the evening before Berlin's clocks go back, so that they often
// tie.
const step = 1_800_250
type Step = Int where 0 <= it <= 20
type Kind = seen | quiet | window
type Style = plain | in_utc | padded | commented

// `place` says where the line goes in the log.
data Line { kind: Kind, at: Step, length: Step, style: Style, place: u8 }

fn Line.span(self) -> Span {
  at = utc("2026-10-24T20:00") + @at * step
  if @kind is :seen {
    return Span { start: at - @length * 1500, end: at + @length * 1500 }
  }

  Span { start: at, end: at + (@length % 4 + 1) * step }
}

// Writes a time on Berlin's clock, without asking the library that `parse` uses.
fn Line.time_text(self, at: Int) -> Text {
  if @style is :in_utc { return time.format(Moment.from_ms(at)) }
  since_change = at - utc("2026-10-25T01:00")
  hours_ahead = if since_change < 0 { 2 } else { 1 }
  clock = Moment.from_ms(at + hours_ahead * 60 * minute)
  offset = if -60 * minute <= since_change < 60 * minute { "+0{hours_ahead}:00" } else { "" }
  "{time.date(clock)} {time.time_of_day(clock)}{offset}"
}

fn Line.text(self) -> Text {
  Span { start, end } = @span()
  text = if @kind is :seen {
    "seen {@time_text((start + end) / 2)} +- {F64(end - start) / 2000.0}s"
  } else {
    "{@kind.name} {@time_text(start)} to {@time_text(end)}"
  }

  match @style {
    :plain | :in_utc => text
    :padded => " {text.replace(" ", " \t").replace("+-", "+/-")}\r"
    :commented => "{text.replace("+-", "±")} # seen 2026-01-04 21:30 +- 10m"
  }
}

// Returns a log's lines. `places` are for its `period` and `nightly` lines.
fn written(lines: [Line], places: (u8, u8)) -> List<Text> {
  var placed = lines.map(line => (line.place, line.text()))
  placed.push((places.0, "period 12h to 2.5d"))
  placed.push((places.1, "nightly 21:00 to 02:30"))
  var texts: List<Text> = ["# Algol", "", "zone Europe/Berlin"]
  texts.append(placed.sorted().map(((_, text)) => text))
  texts
}

fn spans_of(lines: [Line], kind: Kind) -> List<Span> {
  lines.filter(line => line.kind == kind).map(line => line.span())
}

fn in_order(spans: [Span]) -> List<Span> {
  spans.sorted_by(span => (span.start + span.end, span.end))
}

test "each line reaches the solver unchanged, in any order and style" (
  first: Line,
  others: List<Line>,
  places: (u8, u8),
) {
  lines = [Line { ..first, kind: :seen }] + others
  log = read(written(lines, places).join("\n"))
  expect log.evidence.periods == periods(day / 2, day * 5 / 2)
  expect log.evidence.sightings == in_order(spans_of(lines, :seen))
  expect log.evidence.quiet == joined(spans_of(lines, :quiet))
  expect in_order(log.schedule.windows) == in_order(spans_of(lines, :window))
  expect log.schedule.nightly?.start == time.TimeOfDay.of(21, 0, 0)
  expect log.schedule.nightly?.end == time.TimeOfDay.of(2, 30, 0)
}

test "leaving out a line gives the evidence of the log with that line deleted" (
  first: Line,
  others: List<Line>,
  places: (u8, u8),
) {
  texts = written([Line { ..first, kind: :seen }] + others, places)
  log = read(texts.join("\n"))
  var numbers = List<Int>()
  for index, text in texts {
    if text.words().first() is not some("seen" | "quiet") { continue }
    numbers.push(index + 1)
    shorter = (texts[..index] + texts[index + 1..]).join("\n")
    if log.without(index + 1) is some(evidence) {
      expect read(shorter).evidence == evidence
    } else {
      expect read(shorter) fails Mistake { line: none, problem: :no_sighting }
    }
  }

  expect log.observations.map(each => each.line) == numbers
}

test "a line that has lost or gained a word is named, wherever it is" (
  lines: List<Line>,
  places: (u8, u8),
  which: (u8, u8),
  is_lost: Bool,
) {
  var texts = written(lines, places)
  index = 2 + Int(which.0) % (texts.size - 2)
  var words = texts[index].cut('#').0.words().map(word => "{word}")
  at = Int(which.1) % words.size

  // The date of a stretch's end is the one word that may be left out.
  if is_lost and words.size == 6 and at == 4 {
    start = words[1..4].join(" ")
    berlin = zone_named("Europe/Berlin")
    expect parse_stretch("{start} {words[5]}", berlin)
      == parse_stretch("{start} {words[4]} {words[5]}", berlin)
    return
  }

  if is_lost { _ = words.remove(at) } else { words.insert(at + 1, "maybe") }
  texts[index] = words.join(" ")
  expect read(texts.join("\n")) fails Mistake { line: (index + 1), .. }
}
