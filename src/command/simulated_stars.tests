// Writes the log of a star whose dimmings are known, and checks that what she's told comes true.
import time
import server/scenarios { run_command }
import ../forecast { Forecast }
import ../helpers { periods }
import ../logbook
import ../main { with_tool }
import ../solver

type Seconds = Int where 20_000 <= it <= 800_000
type Gap = Int where 1 <= it <= 80
type Error = Int where -600 <= it <= 600
type Timings = List<(Gap, Error)> where 1 <= it.size <= 4
type FewTimings = List<(Gap, Error)> where it.size <= 3
type Hour = Int where 0 <= it <= 23
type Minutes = Int where 0 <= it <= 12

fn at_second(second: Int) -> Text { time.format(Moment.from_seconds(second)) }

// Both ends are included.
fn dims_between(epoch: Int, period: Int, from: Int, to: Int) -> Bool {
  from + (epoch - from).floor_mod(period) <= to
}

// Reads the words of "2020-01-16 21:00 to 23:00 UTC", whose end may have a date too, as seconds.
fn printed_stretch(words: [Str]) -> (Int, Int) {
  end_date = if words.size == 6 { words[3] } else { words[0] }
  (second_of(words[0], words[1]), second_of(end_date, words[words.size - 2]))
}

fn second_of(date: Str, clock: Str) -> Int {
  seconds = if clock.size == 5 { ":00" } else { "" }
  (time.parse("{date}T{clock}{seconds}Z") else panic("a printed time is valid")).seconds()
}

// Compares a printed fraction of a day with some seconds. The sign of the result says which is
// more.
fn excess(days: Str, seconds: Int) -> i128 {
  (over, under) = days.cut('/')
  i128.parse(over) * 86_400 - i128.parse(under else "1") * seconds
}

fn expect_predicted(advice: [Str], number: Str, dimmings: [Int]) {
  var predicted = List<(Int, Int)>()
  for line in advice {
    words = line.words().map(word => word.trim_suffix(",").trim_suffix("."))
    if not words.has(number) { continue }
    if words[0] == "No" {
      expect dimmings.is_empty()
    } else if words[1] == "dims" {
      expect not dimmings.is_empty()
      predicted.push(printed_stretch(words[2..]))
    } else {
      predicted.push(printed_stretch(words[3..]))
    }
  }

  is_cut_short = advice.any(line => line.ends_with(" more"))
  expect is_cut_short or dimmings.all(at => predicted.any(((from, to)) => from <= at <= to))
}

test "a simulated star is among the candidates, and its forecast comes true" (
  period: Seconds,
  timings: Timings,
  hours_to_wait: u8,
) {
  epoch = 1_700_000_000
  var text = "zone Europe/Berlin\nperiod 4h to 10d\nseen {at_second(epoch)} +- 1m\n"
  var cycles: List<Int> = [0], cycle = 0
  for (gap, error) in timings {
    // She watched right up to one dimming, and then timed a later one.
    next = epoch + (cycle + 1) * period
    text.add("quiet {at_second(next - 3600)} to {at_second(next)}\n")
    cycle += gap
    text.add("seen {at_second(epoch + cycle * period + error)} +- 10m\n")
    cycles.push(cycle)
  }

  last = (epoch + cycle * period) * 1000
  today = last + (Int(hours_to_wait) + 1) * 3_600_000
  log = logbook.parse(text, today)
  truth = periods(period * 1000, period * 1000)
  matching = solver.solve(log.evidence).filter(candidate => {
    candidate.cycles == cycles and candidate.periods.joined(truth) is not none
  })

  expect matching.size == 1

  for window in log.schedule.upcoming(log.zone, today, 5) {
    forecast = Forecast(matching[0], window, 0)
    dimming = last + (window.start - last).ceil_div(period * 1000) * period * 1000
    if dimming <= window.end {
      expect forecast.dimmings_in(window).any(times => times.start <= dimming <= times.end)
    } else {
      expect forecast.may_stay_quiet
    }
  }
}

test "what's printed of a simulated star comes true" (
  period: Seconds,
  timings: FewTimings,
  hours_to_wait: u8,
  dusk: Hour,
) with scenarios {
  // A damaged log would be about some other star.
  run_as_written()

  epoch = 1_700_000_000
  var text = "zone UTC\nperiod {period * 9 / 10}s to {period * 11 / 10}s\n"
  text.add("nightly {dusk.zero_pad(2)}:00 to {((dusk + 6) % 24).zero_pad(2)}:00\n")
  text.add("seen {at_second(epoch)} +- 1m\n")
  var cycles = "0", cycle = 0
  for (gap, error) in timings {
    cycle += gap
    text.add("seen {at_second(epoch + cycle * period + error)} +- 10m\n")
    cycles.add(" {cycle}")
  }

  today = epoch + cycle * period + (Int(hours_to_wait) + 1) * 3600
  with_tool(() => {
    ran = run_command("- --now {at_second(today)}", input: text)
    expect ran.exit_code == 0
    parts = ran.stdout.split_text("\n\n").list()
    rows = parts[1].lines()[1..]
      .map(line => line.words().list())
      .filter(row => row[7..].join(" ") == cycles)
    expect rows.size == 1 and excess(rows[0][4], period) <= 0 <= excess(rows[0][6], period)
    offer = parts[2].cut_text(": ").1 else {
      expect parts[2].starts_with("Of 30 upcoming windows, none")
      return
    }

    (start, end) = printed_stretch(offer.lines()[0].words().list())
    expect end > today and end % 86_400 == (dusk + 6) % 24 * 3600
    expect start == max(end - 6 * 3600, today)

    var dimmings = List<Int>()
    for each in (max(start, today) - epoch).ceil_div(period)..=(end - epoch) / period {
      dimmings.push(epoch + each * period)
    }

    expect_predicted(parts[3].lines(), "#{rows[0][0]}", dimmings)
  })
}

// The period is fixed and the log is in whole minutes, so a star for each half minute is all that
// can differ. A quiet stretch may cut them into two groups.
test "a prediction says `dims` just if every star that fits dims then, inside the window" (
  minutes: Minutes,
  margin: Minutes,
  quiet_at: Minutes?,
  wait: Minutes,
  length: Minutes,
) with scenarios {
  run_as_written()

  epoch = 1_700_000_040
  period = 60 * (3 + minutes)
  start = epoch + 60 * (100 + wait)
  end = start + 60 * (1 + 3 * length)
  var text = "zone UTC\nperiod {period}s to {period}s\nseen {at_second(epoch)} +- {margin / 2}m\n"
  text.add("window {at_second(start)} to {at_second(end)}\n")
  var stars = List.filled_by(margin / 2 * 4 + 1, half => epoch - margin / 2 * 60 + 30 * half)
  if quiet_at is some(minute) {
    from = epoch + 60 * (30 + minute)
    text.add("quiet {at_second(from)} to {at_second(from + 60)}\n")
    stars.retain(star => not dims_between(star, period, from + 1, from + 59))
  }

  with_tool(() => {
    ran = run_command("- --now {at_second(start)}", input: text)
    expect ran.exit_code == if stars.is_empty() { 1 } else { 0 }
    if stars.is_empty() { return }

    for line in ran.stdout.lines().filter(line => line.starts_with("#1 ")) {
      words = line.words().list()
      says_dims = words[1] == "dims"
      (from, to) = printed_stretch(words[if says_dims { 2 } else { 3 }..])
      expect says_dims
        == stars.all(star => dims_between(star, period, max(from, start + 1), min(to, end - 1)))
    }
  })
}
