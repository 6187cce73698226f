import ./helpers { periods, span }

const all_time = Span { start: Int.min_value(), end: Int.max_value() }

// Cycle 0 is at 0, give or take 1.
fn start(shortest: Int, longest: Int) -> Region { Region(periods(shortest, longest), span(-1, 1)) }

fn Region.after(self, clue: Clue, cycle: Int) -> Region {
  @narrowed(clue, cycle) else panic("the test's clue fits")
}

fn Region.text(self) -> Text {
  Periods { shortest, longest } = @periods
  "{shortest.numerator}/{shortest.denominator} to {longest.numerator}/{longest.denominator}"
}

test "a second sighting narrows the period by both uncertainties" {
  expect start(20, 60).after(Clue.seen(span(98, 102)), 3).text() == "97/3 to 103/3"
  expect start(20, 60).after(Clue.seen(span(-102, -98)), -3).text() == "97/3 to 103/3"
  expect start(20, 60).narrowed(Clue.seen(span(98, 102)), 6) is none
}

test "three sightings have to share one epoch" {
  // At a period of 100, either later sighting fits the first, but they need different epochs.
  region = start(100, 100).after(Clue.seen(span(101, 101)), 1)
  expect start(100, 100).narrowed(Clue.seen(span(199, 199)), 2) is not none
  expect region.narrowed(Clue.seen(span(199, 199)), 2) is none
}

test "a quiet stretch lies between two cycles" {
  quiet = Clue.quiet(span(40, 50))
  expect start(20, 60).after(quiet, 1).text() == "49/1 to 60/1"
  expect start(20, 60).after(quiet, 2).text() == "49/2 to 41/1"
  expect start(20, 60).after(quiet, 3).text() == "20/1 to 41/2"
  expect start(20, 60).narrowed(quiet, 4) is none
}

test "a bound that says nothing new isn't kept" {
  region = start(100, 100).after(Clue.quiet(span(140, 150)), 2)
  expect region.floors.size == 1 and region.ceilings.size == 1
}

test "a later cycle's time is less certain, and is rounded outward" {
  region = start(20, 60).after(Clue.seen(span(98, 102)), 3)
  expect region.times_of(3, all_time) == span(98, 102)
  expect region.times_of(4, all_time) == span(130, 137)
  expect region.times_of(6, all_time) == span(195, 205)
}

test "a cycle's times are cut to the limits, even if they're too far off for an Int" {
  region = start(20, 1 << 50)
  expect region.times_of(1 << 20, all_time) == span((20 << 20) - 1, Int.max_value())
  expect region.times_of(1, span(30, 40)) == span(30, 40)
  expect region.times_of(1, span(0, 18)) is none
}

type Time = Int where -60 <= it <= 60
type Length = Int where 0 <= it <= 20

test "no cycle outside `cycles_for` meets a clue" (time: Time, length: Length, is_quiet: Bool) {
  region = start(3, 11)
  stretch = span(time, time + length)
  clue = if is_quiet { Clue.quiet(stretch) } else { Clue.seen(stretch) }
  (first, last) = region.cycles_for(clue)
  for cycle in -40..=40 {
    if region.narrowed(clue, cycle) is not none { expect first <= cycle <= last }
  }
}

test "a cycle between two sightings is as certain as they are" {
  expect start(20, 60).after(Clue.seen(span(99, 101)), 2).times_of(1, all_time) == span(49, 51)
}

fn Region.may_dim_in(self, start: Int, end: Int, cycle: Int) -> Bool {
  @narrowed(Clue.seen(span(start, end)), cycle) is not none
}

data Observation { time: Time, length: Length, is_quiet: Bool, part: u8 }

test "a cycle's times are no wider than rounding makes them" (observations: List<Observation>) {
  var region = start(7, 40)
  for each in observations {
    stretch = span(each.time, each.time + each.length)
    parts = region.split(if each.is_quiet { Clue.quiet(stretch) } else { Clue.seen(stretch) })
    if not parts.is_empty() { region = parts[Int(each.part) % parts.size].region }
  }

  for cycle in -12..=12 {
    times = region.times_of(cycle, all_time) else panic("every cycle has a time")
    expect region.may_dim_in(times.start, times.start + 1, cycle)
    expect region.may_dim_in(times.end - 1, times.end, cycle)
  }
}
