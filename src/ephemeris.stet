// The words in which the claims are stated. None of this is built into the program.
import ./fraction { Period }
import ./span { Span }

// One way that the star might behave. Cycle n dims at (epoch + n * numerator) / denominator, so
// the epoch and the period can be any two fractions.
pub spec data Ephemeris { epoch: Int, period: Period }

// An ephemeris, with the cycle that each sighting is taken to be.
pub spec data Explanation { star: Ephemeris, cycles: List<Int> }

// A whole number of any size.
pub spec data Cycle { number: Int }

// Returns how long after `time` the cycle dims, times the period's denominator.
pub spec fn Ephemeris.lateness(self, cycle: Int, time: Int) -> Int {
  @epoch + cycle * @period.numerator - time * @period.denominator
}

pub spec fn Ephemeris.dims_in(self, span: Span, cycle: Int) -> Bool {
  @lateness(cycle, span.start) >= 0 and @lateness(cycle, span.end) <= 0
}

// The cycle dims in the span, or within `margin` of it.
pub spec fn Ephemeris.dims_near(self, span: Span, margin: Int, cycle: Int) -> Bool {
  @lateness(cycle, span.start - margin) >= 0 and @lateness(cycle, span.end + margin) <= 0
}

pub spec fn Ephemeris.dims_in_one_of(self, spans: [Span], cycle: Int) -> Bool {
  any span in spans { @dims_in(span, cycle) }
}

// Some cycle dims in `times`, and strictly inside the window.
pub spec fn Ephemeris.dims_while_watched(self, times: Span, window: Span) -> Bool {
  any cycle: Cycle {
    @dims_in(times, cycle.number)
      and @lateness(cycle.number, window.start) > 0
      and @lateness(cycle.number, window.end) < 0
  }
}

// No cycle dims strictly inside the span. This is all that it takes to fit a quiet stretch, since
// she may have missed a dimming at its very start or end.
pub spec fn Ephemeris.is_quiet_in(self, span: Span) -> Bool {
  every cycle: Cycle {
    @lateness(cycle.number, span.start) <= 0 or @lateness(cycle.number, span.end) >= 0
  }
}

// No cycle dims in the span, even at an end. A `quiet` line has to be true in this stronger sense
// for the star's period to be safe. Lines that touch are joined, so a star that dimmed just where
// two of them meet would fit each by itself, and still be ruled out.
pub spec fn Ephemeris.never_dims_in(self, span: Span) -> Bool {
  every cycle: Cycle { not @dims_in(span, cycle.number) }
}
