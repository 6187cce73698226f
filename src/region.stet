// If a star dims at `epoch + cycle * period` for each whole `cycle`, then all that's known about it
// is that certain cycles came no earlier, or no later, than certain times. Each such bound is a
// straight line in the plane of epochs and periods, so those that fit form a convex region.
import ./ephemeris { Cycle, Ephemeris }
import ./fraction { Fraction, Mixed, Period, Periods }
import ./span { Span }

data Bound { cycle: Int, time: Int }

// An epoch that meets every bound exists just when each floor is compatible with each ceiling, and
// each such pair is a limit on the period alone. `periods` is what those limits leave.
pub type Region { pub readonly periods: Periods, floors: List<Bound>, ceilings: List<Bound> }
  where floors.size > 0 and ceilings.size > 0
  claim every period: Period {
    if @periods.holds(period) {
      every floor in @floors {
        every ceiling in @ceilings { in_order(period, floor, ceiling) }
      }
    }
  }

// Says that, at this period, `a` stands for an epoch that's no later than `b`'s.
spec fn in_order(period: Period, a: Bound, b: Bound) -> Bool {
  epoch_of(period, a) <= epoch_of(period, b)
}

// Returns the epoch that puts the bound's cycle exactly at its time.
spec fn epoch_of(period: Period, bound: Bound) -> Int {
  bound.time * period.denominator - bound.cycle * period.numerator
}

pub spec fn Region.holds(self, star: Ephemeris) -> Bool {
  @periods.holds(star.period)
    and every floor in @floors { star.lateness(floor.cycle, floor.time) >= 0 }
    and every ceiling in @ceilings { star.lateness(ceiling.cycle, ceiling.time) <= 0 }
}

// Says that some cycle came at or after `not_before`, and that the one `back` cycles earlier came
// at or before `not_after`. Which cycle that was is unknown.
pub data Clue { not_before: Int, not_after: Int, back: Int }

pub spec fn Clue.is_met(self, star: Ephemeris, cycle: Int) -> Bool {
  star.lateness(cycle, @not_before) >= 0 and star.lateness(cycle - @back, @not_after) <= 0
}

// A dimming fell in the span.
pub fn Clue.seen(span: Span) -> Clue {
  Clue { not_before: span.start, not_after: span.end, back: 0 }
}

// No dimming fell inside the span, so it lies between two successive ones.
pub fn Clue.quiet(span: Span) -> Clue {
  Clue { not_before: span.end, not_after: span.start, back: 1 }
}

// Starts with all of `periods`, and with cycle 0 somewhere in `first`.
pub fn Region.new(periods: Periods, first: Span) -> Region {
  claim every star: Ephemeris {
    result.holds(star) == (periods.holds(star.period) and star.dims_in(first, 0))
  }

  Region {
    periods,
    floors: [Bound { cycle: 0, time: first.start }],
    ceilings: [Bound { cycle: 0, time: first.end }],
  }
}

pub data Part { cycle: Int, region: Region }

// Returns the parts of the region that meet the clue, one for each cycle that can meet it.
pub fn Region.split(self, clue: Clue) -> List<Part> {
  claim every part in result {
    every star: Ephemeris {
      part.region.holds(star) == (@holds(star) and clue.is_met(star, part.cycle))
    }
  }

  claim every star: Ephemeris {
    every cycle: Cycle {
      if @holds(star) and clue.is_met(star, cycle.number) {
        any part in result { part.cycle == cycle.number }
      }
    }
  }

  (first, last) = @cycles_for(clue)
  var parts = List<Part>()
  for cycle in first..last + 1 {
    invariant every star: Ephemeris {
      every tried: Cycle {
        if first <= tried.number < cycle and @holds(star) and clue.is_met(star, tried.number) {
          any part in parts { part.cycle == tried.number }
        }
      }
    }

    if @narrowed(clue, cycle) is some(region) { parts.push(Part { cycle, region }) }
  }

  parts
}

pub fn Region.may_be_quiet(self, span: Span) -> Bool {
  claim result == any star: Ephemeris { @holds(star) and star.is_quiet_in(span) }

  clue = Clue.quiet(span)
  prove every star: Ephemeris {
    if @holds(star) {
      star.is_quiet_in(span) == any cycle: Cycle { clue.is_met(star, cycle.number) }
    }
  } by {
    quiet_is_a_clue(star, span)
  }

  // One part is enough, and a distant span could split the region into millions.
  (first, last) = @cycles_for(clue)
  for cycle in first..last + 1 {
    invariant every star: Ephemeris {
      every tried: Cycle {
        if tried.number < cycle and @holds(star) { not clue.is_met(star, tried.number) }
      }
    }

    if @narrowed(clue, cycle) is some(part) {
      proof has_a_star(part)
      return true
    }
  }

  false
}

// Returns the first and last cycle that's worth trying for the clue. No other can meet it.
pub fn Region.cycles_for(self, clue: Clue) -> (Int, Int) {
  claim every star: Ephemeris {
    every cycle: Cycle {
      if @holds(star) and clue.is_met(star, cycle.number) { result.0 <= cycle.number <= result.1 }
    }
  }

  floor = @floors[0]
  ceiling = @ceilings[0]
  fewest = fewest_cycles(@periods, clue.not_before - ceiling.time)
  most = -fewest_cycles(@periods, floor.time - clue.not_after)
  (ceiling.cycle + fewest, floor.cycle + most + clue.back)
}

// Trying a cycle reads each bound, and may copy it.
pub fn Region.bound_count(self) -> Int { @floors.size + @ceilings.size }

// Returns the lowest number of cycles, perhaps negative, that can last at least `time`.
fn fewest_cycles(periods: Periods, time: Int) -> Int {
  claim every period: Period {
    if periods.holds(period) { (result - 1) * period.numerator < time * period.denominator }
  }

  period = if time >= 0 { periods.longest } else { periods.shortest }
  Int(-(i128(-time) * period.denominator).floor_div(period.numerator))
}

// Returns the part of the region in which `cycle` meets the clue, or none if there's no such part.
pub fn Region.narrowed(self, clue: Clue, cycle: Int) -> Region? {
  claim every star: Ephemeris {
    (result is some(part) and part.holds(star)) == (@holds(star) and clue.is_met(star, cycle))
  }

  floor = Bound { cycle, time: clue.not_before }
  ceiling = Bound { cycle: cycle - clue.back, time: clue.not_after }
  var periods = try compatible(@periods, floor, ceiling)
  periods = try below_all(periods, floor, @ceilings)
  periods = try above_all(periods, @floors, ceiling)

  // Most quiet stretches are far from any dimming, and keeping their bounds would slow each later
  // step.
  var floors = @floors, ceilings = @ceilings
  if not @floors.any(other => is_never_later(periods, floor, other)) { floors.push(floor) }
  if not @ceilings.any(other => is_never_later(periods, other, ceiling)) { ceilings.push(ceiling) }
  Region { periods, floors, ceilings }
}

// Returns the shortest span, to the millisecond, that holds the cycle's time throughout the region.
// That can be too long for an Int, so it's cut to `limits`, and is none if it's outside them.
pub fn Region.times_of(self, cycle: Int, limits: Span) -> Span? {
  claim every star: Ephemeris {
    if @holds(star) and star.dims_in(limits, cycle) {
      result is some(times) and star.dims_in(times, cycle)
    }
  }

  start = @earliest(cycle, limits.start)
  end = @latest(cycle, limits.end)
  if start <= end { Span { start: Int(start), end: Int(end) } } else { none }
}

// Returns the most bounds, and pairs of them, that `times_of` reads for a cycle from `first` on.
pub fn Region.work_to_time(self, first: Int) -> Int {
  @bound_count()
    + @floors.count(floor => floor.cycle > first) * @floors.size
    + @ceilings.count(ceiling => ceiling.cycle > first) * @ceilings.size
}

// How far a time is from a dimming, in milliseconds. It's late unless it comes before the dimming.
pub data Offset { length: Mixed, is_late: Bool }

// Of two that are equally far, the late one counts as nearer.
pub fn Offset.is_nearer_than(self, other: Offset) -> Bool {
  @length.is_below(other.length) or (@is_late and not other.length.is_below(@length))
}

// Compares `time` with the nearest at which the cycle may come. This is as much work as `times_of`,
// but doesn't round, since that could make a tie of two offsets that differ.
pub fn Region.offset_from(self, cycle: Int, time: Int) -> Offset {
  var early = Mixed(0), late = Mixed(0)
  @each_limit(:floors, cycle, limit => { early = early.max(limit.time_since(time)) })
  if Mixed(0).is_below(early) { return Offset { length: early, is_late: false } }

  @each_limit(:ceilings, cycle, limit => { late = late.max(limit.time_until(time)) })
  Offset { length: late, is_late: true }
}

fn Region.earliest(self, cycle: Int, cutoff: Int) -> i128 {
  claim every star: Ephemeris {
    if @holds(star) { result == cutoff or star.lateness(cycle, result) >= 0 }
  }

  var start = i128(cutoff)
  @each_limit(:floors, cycle, limit => { start = max(start, limit.rounded_down()) })
  start
}

fn Region.latest(self, cycle: Int, cutoff: Int) -> i128 {
  claim every star: Ephemeris {
    if @holds(star) { result == cutoff or star.lateness(cycle, result) <= 0 }
  }

  var end = i128(cutoff)
  @each_limit(:ceilings, cycle, limit => { end = min(end, limit.rounded_up()) })
  end
}

type Side = floors | ceilings

// Visits each time that the cycle can't come before, for floors, or after, for ceilings.
fn Region.each_limit(self, side: Side, cycle: Int, visit: fn(Limit)) {
  bounds = if side is :floors { @floors[..] } else { @ceilings[..] }
  for bound in bounds {
    visit(limit_from(bound, side, @periods, cycle))

    // A cycle that's between two bounds is also limited by the line through them.
    if bound.cycle <= cycle { continue }
    for earlier in bounds {
      if earlier.cycle < cycle { visit(limit_between(earlier, bound, cycle)) }
    }
  }
}

// Counts on from the bound, or back, at whichever period gives the cycle the most room.
fn limit_from(bound: Bound, side: Side, periods: Periods, cycle: Int) -> Limit {
  claim every star: Ephemeris {
    if periods.holds(star.period) and side.allows(star.lateness(bound.cycle, bound.time)) {
      side.allows(result.lateness(star, cycle))
    }
  }

  cycles = cycle - bound.cycle
  period = if (cycles >= 0) == (side is :floors) { periods.shortest } else { periods.longest }
  limit = Limit { base: bound.time, cycles, period }

  // The star's lateness at the limit is that at the bound, and what its own period adds to it.
  prove every star: Ephemeris {
    limit.lateness(star, cycle)
      == star.lateness(bound.cycle, bound.time) * period.denominator + cycles * (
        star.period.numerator * period.denominator - period.numerator * star.period.denominator
      )
  }

  limit
}

fn limit_between(earlier: Bound, later: Bound, cycle: Int) -> Limit {
  require earlier.cycle < cycle < later.cycle
  claim every star: Ephemeris {
    result.lateness(star, cycle)
      == star.lateness(earlier.cycle, earlier.time) * (later.cycle - cycle)
        + star.lateness(later.cycle, later.time) * (cycle - earlier.cycle)
  }

  slope = Fraction {
    numerator: later.time - earlier.time,
    denominator: later.cycle - earlier.cycle,
  }

  Limit { base: earlier.time, cycles: cycle - earlier.cycle, period: slope }
}

spec fn Side.allows(self, lateness: Int) -> Bool {
  if self is :floors { lateness >= 0 } else { lateness <= 0 }
}

// The exact time that's `cycles` periods after `base`. It isn't worked out until it's known how it
// should be rounded, since a forecast has no use for the remainder.
data Limit { base: Int, cycles: Int, period: Fraction }

// Returns how long after the limit the cycle dims, times both denominators.
spec fn Limit.lateness(self, star: Ephemeris, cycle: Int) -> Int {
  star.lateness(cycle, @base) * @period.denominator
    - @cycles * @period.numerator * star.period.denominator
}

fn Limit.rounded_down(self) -> i128 {
  claim every star: Ephemeris {
    every cycle: Cycle {
      if @lateness(star, cycle.number) >= 0 { star.lateness(cycle.number, result) >= 0 }
    }
  }

  @base + whole_length(@cycles, @period)
}

fn Limit.rounded_up(self) -> i128 {
  claim every star: Ephemeris {
    every cycle: Cycle {
      if @lateness(star, cycle.number) <= 0 { star.lateness(cycle.number, result) <= 0 }
    }
  }

  @base - whole_length(-@cycles, @period)
}

// Returns how long so many cycles last, rounded down. Both may be negative.
fn whole_length(cycles: Int, period: Fraction) -> i128 {
  (i128(cycles) * period.numerator).floor_div(period.denominator)
}

fn Limit.time_since(self, time: Int) -> Mixed { exact_sum(@base - time, @cycles, @period) }

fn Limit.time_until(self, time: Int) -> Mixed { exact_sum(time - @base, -@cycles, @period) }

fn exact_sum(time: Int, cycles: Int, period: Fraction) -> Mixed {
  Mixed(i128(time) * period.denominator + i128(cycles) * period.numerator, period.denominator)
}

fn below_all(periods: Periods, floor: Bound, ceilings: [Bound]) -> Periods? {
  claim every period: Period {
    (result is some(kept) and kept.holds(period))
      == (periods.holds(period) and every ceiling in ceilings { in_order(period, floor, ceiling) })
  }

  var left = periods
  for done, ceiling in ceilings {
    invariant every period: Period {
      left.holds(period)
        == (periods.holds(period)
          and every each in ceilings[..done] { in_order(period, floor, each) })
    }

    left = try compatible(left, floor, ceiling)
  }

  left
}

fn above_all(periods: Periods, floors: [Bound], ceiling: Bound) -> Periods? {
  claim every period: Period {
    (result is some(kept) and kept.holds(period))
      == (periods.holds(period) and every floor in floors { in_order(period, floor, ceiling) })
  }

  var left = periods
  for done, floor in floors {
    invariant every period: Period {
      left.holds(period)
        == (periods.holds(period)
          and every each in floors[..done] { in_order(period, each, ceiling) })
    }

    left = try compatible(left, floor, ceiling)
  }

  left
}

// Keeps the periods at which some epoch meets both bounds.
fn compatible(periods: Periods, floor: Bound, ceiling: Bound) -> Periods? {
  claim every period: Period {
    (result is some(kept) and kept.holds(period))
      == (periods.holds(period) and in_order(period, floor, ceiling))
  }

  periods.limited(ceiling.cycle - floor.cycle, ceiling.time - floor.time)
}

// Says whether the two bounds are in order at each of the periods.
fn is_never_later(periods: Periods, a: Bound, b: Bound) -> Bool {
  claim if result {
    every period: Period {
      if periods.holds(period) { in_order(period, a, b) }
    }
  }

  periods.all_fit_within(b.cycle - a.cycle, b.time - a.time)
}

// A span is quiet just when it lies between two successive cycles.
pub proof fn quiet_is_a_clue(star: Ephemeris, span: Span) {
  require star.period.numerator > 0
  claim star.is_quiet_in(span) == any cycle: Cycle { Clue.quiet(span).is_met(star, cycle.number) }

  next = Cycle { number: (-star.lateness(0, span.start)).floor_div(star.period.numerator) + 1 }
  prove star.lateness(next.number, span.start) > 0
  prove star.lateness(next.number - 1, span.start) <= 0
  prove if star.is_quiet_in(span) { Clue.quiet(span).is_met(star, next.number) }
  prove every cycle: Cycle {
    if Clue.quiet(span).is_met(star, cycle.number) { star.is_quiet_in(span) }
  }
}

// Each of a region's periods really does fit, with some epoch.
pub proof fn has_epoch(region: Region, period: Period) {
  require region.periods.holds(period)
  claim any star: Ephemeris { star.period == period and region.holds(star) }

  prove region.holds(Ephemeris { epoch: latest_epoch(period, region.floors), period })
}

// No region is empty.
pub proof fn has_a_star(region: Region) {
  claim any star: Ephemeris { region.holds(star) }

  shortest = region.periods.shortest
  has_epoch(region, Period { numerator: shortest.numerator, denominator: shortest.denominator })
}

spec fn latest_epoch(period: Period, floors: [Bound]) -> Int {
  require floors.size > 0
  claim every floor in floors { epoch_of(period, floor) <= result }
  claim any floor in floors { epoch_of(period, floor) == result }

  last = epoch_of(period, floors[floors.size - 1])
  if floors.size == 1 { last } else { max(last, latest_epoch(period, floors[..floors.size - 1])) }
}
