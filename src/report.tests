import time
import tzdata
import ./forecast { Forecast }
import ./fraction { Mixed }
import ./helpers { evidence, span, utc, zone_named }
import ./logbook
import ./planner { Choice }
import ./solver

test "an exact period is in lowest terms" {
  expect exact_days(Fraction { numerator: 6 * day, denominator: 3 }) == "2"
  expect exact_days(Fraction { numerator: 15 * day, denominator: 18 }) == "5/6"
  expect exact_days(Fraction { numerator: 1, denominator: 1_000_000_000_000 })
    == "1/86400000000000000000"
}

test "an exact period has the value that it was given" (numerator: u32, denominator: u16) {
  period = Fraction { numerator: Int(numerator) + 1, denominator: Int(denominator) + 1 }
  text = exact_days(period)
  (over, under) = text.cut('/')
  expect i128.parse(over) * period.denominator * day
    == i128.parse(under else "1") * period.numerator
}

test "decimals are rounded in the direction that's asked for" {
  third = Fraction { numerator: day, denominator: 3 }
  expect decimal_days(third, :floor) == "0.3333333"
  expect decimal_days(third, :ceiling) == "0.3333334"
  expect decimal_days(Fraction { numerator: 12 * day }, :ceiling) == "12.0000000"
}

test "an offset is rounded down to the minute, and has no side if that's 0" {
  (length, is_late, expected) = each(
    (0, true, "0h00m"),
    (minute - 1, true, "0h00m"),
    (minute - 1, false, "0h00m"),
    (minute, false, "0h01m early"),
    (60 * minute - 1, true, "0h59m late"),
    (100 * day + 5 * minute, true, "2400h05m late"),
  )
  expect offset_text(Offset { length: Mixed(3 * length + 2, 3), is_late }) == expected
}

test "a stretch names both offsets if the clocks change in it" {
  berlin = zone_named("Europe/Berlin")
  start = utc("2026-10-25T00:30")
  expect stretch_text(Span { start, end: start + 60 * minute }, berlin)
    == "2026-10-25 02:30 CEST to 02:30 CET"
}

test "the window that's printed is the one that was judged" (from: u16, length: u16) {
  start = Int(from) * each(1, 1000, minute)
  end = (start + length).round_up(each(1, 1000, minute))
  plan = Plan { window: Span { start, end }, precision: 0, most_left: 0, forecasts: [] }
  (choice, line, first_word) = each((Choice.best(plan), 0, 5), (Choice.may_narrow(plan), 1, 6))
  told = Advice {
    choice,
    predictions: Predictions {},
    row_count: 0,
    has_near_misses: false,
    window_count: 1,
    has_nights: false,
  }

  text = advice_text(told, Zone.new_utc())
  words = text.lines()[line].words().list()[first_word..]
  end_date = if words.size == 6 { words[3] } else { words[0] }
  expect read_back(words[0], words[1]) == start
  expect read_back(end_date, words[words.size - 2]) == end
}

fn read_back(date: Str, clock: Str) -> Int? {
  zone.parse_iso8601("{date} {clock}Z")?.moment()?.ms()
}

// Prints each window as the advice does, and pastes it into a log as both kinds of line.
fn expect_pasted(windows: [Span], zone_name: Str) {
  local_zone = zone_named(zone_name)
  var text = "zone {zone_name}\nperiod 1d to 2d\nseen 1970-01-01T00:00Z +- 1m\n"
  for window in windows {
    printed = stretch_text(window, local_zone)
    text.add("window {printed}\nquiet {printed}\n")
  }

  log = logbook.parse(text, time.max_millis) catch mistake {
    panic("{zone_name}: {text.lines()[(mistake.line else 1) - 1]}: {mistake.problem.message}")
  }

  expect log.schedule.windows == windows
  expect log.observations[1..].map(each => each.span) == windows
}

fn new_year(year: Int) -> Moment {
  (time.Date.of(year, 1, 1) else panic("that's a date")).start_of_day()
}

test "a window that's pasted is the same window, around each zone's clock changes" {
  set_time_limit(120s)
  minutes = [-1440, -300, -60, -45, -15, 0, 15, 45, 60, 300, 1425]
  for name in tzdata.names() {
    local_zone = zone_named(name)
    var at = new_year(2026), windows = List<Span>()
    while at < new_year(2028) {
      times = minutes.map(count => at.ms() + count * minute)
      for index, start in times {
        for end in times[index + 1..] { windows.push(Span { start, end }) }
      }

      at = local_zone.next_change(at) else break
    }

    expect_pasted(windows, name)
  }
}

test "any window that's pasted is the same window" (which: u16, from: u32, length: u32) {
  names = tzdata.names()
  start = new_year(2020).ms() + Int(from) * each(1, 1000)
  end = (start + Int(length) % (2 * day) + 1).round_up(each(1, 1000, minute))
  expect_pasted([Span { start, end }], names[Int(which) % names.size])
}

test "a precision that isn't whole minutes is shown in full" {
  expect length_text(90 * minute) == "90m"
  expect length_text(30_000) == "30s"
}

// It doesn't dim again for ten days.
fn dimming_at(at: Int) -> Candidate {
  solver.solve(evidence(10 * day, 10 * day, [span(at, at)]))[0]
}

// The first `dimming` candidates dim, each a minute before the last, and `absent` others don't.
fn predicted_lines(dimming: Size, absent: Size, noun: Noun = :candidate) -> List<Text> {
  var candidates = List.filled_by(dimming, index => dimming_at((20 - index) * minute))
  candidates.grow_by(absent, dimming_at(-day))
  window = Span { start: 0, end: day }
  forecasts = candidates.map(candidate => Forecast(candidate, window, 0))
  plan = Plan { window, precision: 0, most_left: absent, forecasts }
  prediction_list(Predictions(plan, candidates), noun, Zone.new_utc()).lines().map(line => "{line}")
}

test "the soonest 12 dimmings are shown, and the rest are counted" {
  lines = predicted_lines(15, 13)
  expect lines[0] == "#15  dims  1970-01-01 00:06 to 00:06 UTC"
  expect lines[11] == " #4  dims  1970-01-01 00:17 to 00:17 UTC"
  expect lines[12..] == ["and 3 more", "No dimming for 13 candidates."]
  expect predicted_lines(15, 13, :possibility)[13] == "No dimming for 13 possibilities."
  expect predicted_lines(12, 12)[12].starts_with("No dimming for #13, #14, ")
}
