import time
import ./fraction { Fraction, Periods }
import ./logbook
import ./solver { solve }

fn at(ms: Int) -> Text { time.format(Moment.from_ms(ms)) }

fn seen(ms: Int, margin: Int = 0) -> Text { "seen {at(ms)} +- {margin}ms" }

fn quiet(start: Int, end: Int) -> Text { "quiet {at(start)} to {at(end)}" }

// The first of `lines` is line 3.
fn log_of(shortest: Int, longest: Int, lines: [Text]) -> Logbook {
  logbook.parse("zone UTC\nperiod {shortest}ms to {longest}ms\n{lines.join("\n")}", 1 << 40)
}

fn near_misses_of(log: Logbook) -> List<NearMiss> { find(log, solve(log.evidence)) }

fn describe(log: Logbook) -> List<Text> {
  near_misses_of(log).map(miss => {
    Periods { shortest, longest } = miss.candidate.periods
    "{miss.line}: {shortest.numerator}/{shortest.denominator} to "
      + "{longest.numerator}/{longest.denominator} at {miss.candidate.cycles}"
  })
}

test "the wrong sighting is named, and the earliest that's left is cycle 0" {
  expect describe(log_of(45, 55, [seen(100), seen(7), seen(200), seen(350)]))
    == ["4: 100/2 to 100/2 at [0, 2, 5]"]
}

test "a quiet line is deleted before it's joined to the next" {
  expect describe(log_of(50, 50, [seen(0), quiet(30, 45), quiet(45, 60)]))
    == ["5: 50/1 to 50/1 at [0]"]
  expect describe(log_of(50, 50, [seen(0), quiet(30, 50), quiet(50, 60)]))
    == ["4: 50/1 to 50/1 at [0]", "5: 50/1 to 50/1 at [0]"]
}

test "deleting a long quiet stretch brings back the periods that are shorter than it" {
  expect describe(log_of(10, 20, [seen(0), quiet(100, 200)])) == ["4: 10/1 to 20/1 at [0]"]
}

test "her only sighting is never deleted" { expect describe(log_of(40, 60, [seen(0)])).is_empty() }

test "two wrong lines can lose the period" {
  expect describe(log_of(50, 50, [seen(0), seen(50), seen(107), seen(213)])).is_empty()
}

test "it's no near miss if several candidates have its periods between them" {
  log = log_of(40, 60, [seen(0), seen(200, 25)])
  expect solve(log.evidence).size == 3
  expect describe(log) == ["3: 40/1 to 60/1 at [0]", "4: 40/1 to 60/1 at [0]"]
  expect describe(log_of(40, 60, [seen(0), seen(200, 29)])).is_empty()
}

fn has(periods: Periods, period: Fraction) -> Bool {
  periods.shortest.is_at_most(period) and period.is_at_most(periods.longest)
}

// A period that no candidate has is at one of the ends, or midway between two that are neighbors.
fn has_a_new_period(periods: Periods, whole: [Candidate]) -> Bool {
  var ends: List<Fraction> = [periods.shortest, periods.longest]
  for each in whole { ends.extend([each.periods.shortest, each.periods.longest]) }
  ends.retain(end => has(periods, end))
  ends.sort_with((a, b) => a.is_below(b))

  var tried = copy ends
  for index in 1..ends.size {
    (a, b) = (ends[index - 1], ends[index])
    numerator = a.numerator * b.denominator + b.numerator * a.denominator
    tried.push(Fraction { numerator, denominator: 2 * a.denominator * b.denominator })
  }

  tried.any(period => not whole.any(each => has(each.periods, period)))
}

type Shortest = Int where 4 <= it <= 12
type Time = Int where 0 <= it <= 50
type Length = Int where 0 <= it <= 3
type Line = seen(Time, Length) | quiet(Time, Length) | comment
type Lines = List<Line> where it.size <= 5

fn Line.text(self, unit: Int = 1) -> Text {
  match self {
    :seen(time, margin) => seen(time * unit, margin * unit)
    :quiet(time, length) => quiet(time * unit, (time + length + 1) * unit)
    :comment => "# cloudy"
  }
}

test "agrees with deleting each line by hand" (
  shortest: Shortest,
  range: Length,
  others: Lines,
  last: (Time, Length),
) {
  lines = others.map(line => line.text()) + [seen(last.0, last.1)]
  log = log_of(shortest, shortest + 2 * range, lines)
  whole = solve(log.evidence)
  var expected = List<(Int, Candidate)>()
  for index in 0..lines.size {
    left = lines[..index] + lines[index + 1..]
    if not left.any(line => line.starts_with("seen")) { continue }
    for candidate in solve(log_of(shortest, shortest + 2 * range, left).evidence) {
      if has_a_new_period(candidate.periods, whole) { expected.push((index + 3, candidate)) }
    }
  }

  expect find(log, whole).map(miss => (miss.line, miss.candidate)) == expected
}

fn offsets(log: Logbook, line: Int) -> List<(Int, i128, Bool)> {
  near_misses_of(log).filter(miss => miss.line == line).map(miss => {
    LeftOut { place, off_by } = miss.sighting else panic("that line is a sighting")
    (place, off_by.length.whole, off_by.is_late)
  })
}

test "a deleted sighting is compared with the nearest dimming, and a tie is late" {
  (time, expected) = each(
    (10, (0, i128(10), true)),
    (125, (1, i128(25), true)),
    (126, (1, i128(24), false)),
    (1049, (2, i128(1), false)),
  )
  expect offsets(log_of(50, 50, [seen(time), seen(100), seen(200)]), 3) == [expected]
}

test "a fraction of a millisecond breaks a tie" {
  // Cycles 1 and 2 come at 20 4/7 and 41 1/7, which are 10 3/7 before 31 and 10 1/7 after it.
  expect offsets(log_of(20, 21, [seen(31), seen(0), seen(144)]), 3) == [(1, 10, false)]
}

fn may_dim_in(candidate: Candidate, start: Int, end: Int) -> Bool {
  clue = Clue.seen(Span { start, end })
  candidate.regions.any(region => not region.split(clue).is_empty())
}

// Every count of cycles in these logs divides this, so in such units no time needs a fraction.
const exact_unit = 12_252_240

test "an offset agrees with asking the solver whether a dimming could be nearer" (
  shortest: Shortest,
  range: Length,
  others: Lines,
  last: (Time, Length),
) {
  lines = others + [Line.seen(last.0, last.1)]
  longest = shortest + 2 * range
  plain = near_misses_of(log_of(shortest, longest, lines.map(line => line.text())))
  scaled = near_misses_of(
    log_of(shortest * exact_unit, longest * exact_unit, lines.map(line => line.text(exact_unit)))
  )
  expect plain.size == scaled.size
  for index, miss in scaled {
    :seen(time, _) = lines[miss.line - 3] else {
      expect miss.sighting is none
      continue
    }

    Offset { length, is_late } = miss.sighting?.off_by else panic("that line is a sighting")
    (written, gap) = (time * exact_unit, Int(length.whole))
    expect gap == 0 or not may_dim_in(miss.candidate, written - gap + 1, written + gap - 1)
    expect is_late == may_dim_in(miss.candidate, written - gap, written)
    expect is_late or may_dim_in(miss.candidate, written, written + gap)

    // Fractions of a millisecond make no difference.
    expect plain[index].sighting?.off_by.is_late == is_late
    expect plain[index].sighting?.off_by.length.whole == i128(gap / exact_unit)
  }
}

test "a small budget gives all of the near misses, or gives up" (total: u16, per_step: u16) {
  log = log_of(30, 100, [seen(0, 1), seen(100, 1), seen(233, 1), quiet(45, 55)])
  limited = find(log, solve(log.evidence), Budget { total, per_step }) catch TooMuch(_) { return }
  expect limited == near_misses_of(log)
}

test "it gives up if the shorter logs are too much work together, or the rows too much to hold" {
  // Each shorter log has one sighting, so there's nothing to search, and a near miss of size 11.
  // Sorting the lines costs 32, gathering 44, and trying two cycles for the offset 80, or 96 for
  // cycles that come before the sighting that's left.
  log = log_of(40, 60, [seen(0), seen(70)])
  expect find(log, [], Budget { total: 328, per_step: 22 }).size == 2
  expect find(log, [], Budget { total: 327, per_step: 22 }) fails TooMuch {}
  expect find(log, [], Budget { total: 328, per_step: 21 }) fails TooMuch {}
}

test "the candidates take room from the near misses" {
  log = log_of(40, 60, [seen(0), seen(50)])
  candidates = solve(log.evidence)
  room = candidates[0].size() + 22
  expect find(log, candidates, Budget { total: 1000, per_step: room }).size == 2
  expect find(log, candidates, Budget { total: 1000, per_step: room - 1 }) fails TooMuch {}
}
