// If a star dims at `epoch + cycle * period` for each whole `cycle`, then all that's known about it
// is that certain cycles came no earlier, or no later, than certain times. Each such bound is a
// straight line in the plane of epochs and periods, so those that fit form a convex region.
import ./fraction { Fraction, Periods }
import ./span { Span }

data Bound { cycle: Int, time: Int }

// An epoch that meets every bound exists just when each floor is compatible with each ceiling, and
// each such pair is a limit on the period alone. `periods` is what those limits leave.
pub type Region { pub readonly periods: Periods, floors: List<Bound>, ceilings: List<Bound> }
  where floors.size > 0 and ceilings.size > 0

// Says that some cycle came at or after `not_before`, and that the one `back` cycles earlier came
// at or before `not_after`. Which cycle that was is unknown.
pub data Clue { not_before: Int, not_after: Int, back: Int }

// A dimming fell in the span.
pub fn Clue.seen(span: Span) -> Clue {
  Clue { not_before: span.start, not_after: span.end, back: 0 }
}

// No dimming fell inside the span, so it lies between two successive ones.
pub fn Clue.quiet(span: Span) -> Clue {
  Clue { not_before: span.end, not_after: span.start, back: 1 }
}

// Starts with all of `periods`, and with cycle 0 somewhere in `first`.
pub fn Region.new(periods: Periods, first: Span) -> Region {
  Region {
    periods,
    floors: [Bound { cycle: 0, time: first.start }],
    ceilings: [Bound { cycle: 0, time: first.end }],
  }
}

pub data Part { cycle: Int, region: Region }

// Returns the parts of the region that meet the clue, one for each cycle that can meet it.
pub fn Region.split(self, clue: Clue) -> List<Part> {
  (first, last) = @cycles_for(clue)
  var parts = List<Part>()
  for cycle in first..last + 1 {
    if @narrowed(clue, cycle) is some(region) { parts.push(Part { cycle, region }) }
  }

  parts
}

// Returns the first and last cycle that's worth trying for the clue. No other can meet it.
pub fn Region.cycles_for(self, clue: Clue) -> (Int, Int) {
  floor = @floors[0]
  ceiling = @ceilings[0]
  fewest = fewest_cycles(@periods, clue.not_before - ceiling.time)
  most = -fewest_cycles(@periods, floor.time - clue.not_after)
  (ceiling.cycle + fewest, floor.cycle + most + clue.back)
}

// Returns the lowest number of cycles, perhaps negative, that can last at least `time`.
fn fewest_cycles(periods: Periods, time: Int) -> Int {
  period = if time >= 0 { periods.longest } else { periods.shortest }
  Int(-(i128(-time) * period.denominator).floor_div(period.numerator))
}

// Returns the part of the region in which `cycle` meets the clue, or none if there's no such part.
pub fn Region.narrowed(self, clue: Clue, cycle: Int) -> Region? {
  floor = Bound { cycle, time: clue.not_before }
  ceiling = Bound { cycle: cycle - clue.back, time: clue.not_after }
  var periods = try compatible(@periods, floor, ceiling)
  for other in @ceilings { periods = try compatible(periods, floor, other) }
  for other in @floors { periods = try compatible(periods, other, ceiling) }

  // Most quiet stretches are far from any dimming, and keeping their bounds would slow each later
  // step.
  var floors = @floors, ceilings = @ceilings
  if not @floors.any(other => is_never_later(periods, floor, other)) { floors.push(floor) }
  if not @ceilings.any(other => is_never_later(periods, other, ceiling)) { ceilings.push(ceiling) }
  Region { periods, floors, ceilings }
}

// Returns a span that holds the cycle's time throughout the region. For a cycle that's later than
// every clue, it's the shortest such span, to the millisecond.
pub fn Region.times_of(self, cycle: Int) -> Span {
  var start = earliest_time(@periods, @floors[0], cycle)
  for floor in @floors { start = max(start, earliest_time(@periods, floor, cycle)) }
  var end = latest_time(@periods, @ceilings[0], cycle)
  for ceiling in @ceilings { end = min(end, latest_time(@periods, ceiling, cycle)) }
  Span { start, end }
}

fn earliest_time(periods: Periods, floor: Bound, cycle: Int) -> Int {
  floor.time + least_time(periods, cycle - floor.cycle)
}

fn latest_time(periods: Periods, ceiling: Bound, cycle: Int) -> Int {
  ceiling.time - least_time(periods, ceiling.cycle - cycle)
}

// Returns the least that so many cycles can last, rounded down. Both may be negative.
fn least_time(periods: Periods, cycles: Int) -> Int {
  period = if cycles >= 0 { periods.shortest } else { periods.longest }
  Int((i128(cycles) * period.numerator).floor_div(period.denominator))
}

// Keeps the periods at which some epoch meets both bounds.
fn compatible(periods: Periods, floor: Bound, ceiling: Bound) -> Periods? {
  periods.limited(ceiling.cycle - floor.cycle, ceiling.time - floor.time)
}

// Says whether, at each of the periods, `a` stands for an epoch that's no later than `b`'s.
fn is_never_later(periods: Periods, a: Bound, b: Bound) -> Bool {
  cycles = b.cycle - a.cycle
  period = if cycles >= 0 { periods.longest } else { periods.shortest }
  i128(cycles) * period.numerator <= i128(b.time - a.time) * period.denominator
}
