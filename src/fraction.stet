// Exact fractions, and the closed intervals between them.

pub type Positive = Int where it > 0

// It needn't be in lowest terms, so compare values with `is_at_most` and not with `==`.
pub data Fraction { numerator: Int, denominator: Positive = 1 }

pub fn Fraction.is_at_most(self, other: Fraction) -> Bool {
  i128(@numerator) * other.denominator <= i128(other.numerator) * @denominator
}

pub fn Fraction.is_below(self, other: Fraction) -> Bool { not other.is_at_most(self) }

// A fraction whose numerator may not fit in an Int. `part` is at least 0, and below 1.
pub data Mixed { whole: i128, part: Fraction }

pub fn Mixed.new(numerator: i128, denominator: Positive = 1) -> Mixed {
  part = Fraction { numerator: Int(numerator.floor_mod(denominator)), denominator }
  Mixed { whole: numerator.floor_div(denominator), part }
}

pub fn Mixed.is_below(self, other: Mixed) -> Bool {
  if @whole != other.whole { @whole < other.whole } else { @part.is_below(other.part) }
}

pub fn Mixed.max(self, other: Mixed) -> Mixed {
  if @is_below(other) { other } else { self }
}

// The periods from `shortest` to `longest`, in milliseconds. Both ends are included.
pub data Periods { shortest: Fraction, longest: Fraction }
  where shortest.numerator > 0 and longest.numerator > 0 and shortest.is_at_most(longest)

// Any period at all, for claims. Its parts may be of any size.
pub spec data Period { numerator: Int, denominator: Int } where denominator > 0

pub spec fn Periods.holds(self, period: Period) -> Bool {
  @shortest.numerator * period.denominator <= period.numerator * @shortest.denominator
    and period.numerator * @longest.denominator <= @longest.numerator * period.denominator
}

pub spec fn Period.fits_within(self, cycles: Int, time: Int) -> Bool {
  cycles * @numerator <= time * @denominator
}

// Returns none unless 0 < shortest <= longest.
pub fn Periods.from_ends(shortest: Fraction, longest: Fraction) -> Periods? {
  claim (result is not none)
    == (shortest.numerator > 0
      and shortest.numerator * longest.denominator <= longest.numerator * shortest.denominator)
  claim if result is some(range) {
    every period: Period {
      range.holds(period)
        == (shortest.numerator * period.denominator <= period.numerator * shortest.denominator
          and period.numerator * longest.denominator <= longest.numerator * period.denominator)
    }
  }

  if shortest.numerator <= 0 or longest.is_below(shortest) { return none }
  Periods { shortest, longest }
}

// Keeps the periods for which `cycles` of them last at most `time`. Either may be negative.
pub fn Periods.limited(self, cycles: Int, time: Int) -> Periods? {
  claim every period: Period {
    (result is some(kept) and kept.holds(period))
      == (@holds(period) and period.fits_within(cycles, time))
  }

  if cycles == 0 {
    return if time >= 0 { self } else { none }
  }

  if cycles > 0 {
    longest = Fraction { numerator: time, denominator: cycles }
    if @longest.is_at_most(longest) { return self }
    if longest.is_below(@shortest) { return none }
    Periods { shortest: @shortest, longest }
  } else {
    shortest = Fraction { numerator: -time, denominator: -cycles }
    if shortest.is_at_most(@shortest) { return self }
    if @longest.is_below(shortest) { return none }
    Periods { shortest, longest: @longest }
  }
}

// Says whether `limited` would keep them all.
pub fn Periods.all_fit_within(self, cycles: Int, time: Int) -> Bool {
  claim if result {
    every period: Period {
      if @holds(period) { period.fits_within(cycles, time) }
    }
  }

  if cycles == 0 { return time >= 0 }
  if cycles > 0 {
    return @longest.is_at_most(Fraction { numerator: time, denominator: cycles })
  }

  Fraction { numerator: -time, denominator: -cycles }.is_at_most(@shortest)
}

// Returns the periods that are in either interval, or none if there's a gap between the two.
pub fn Periods.joined(self, other: Periods) -> Periods? {
  claim if result is some(both) {
    every period: Period {
      both.holds(period) == (@holds(period) or other.holds(period))
    }
  }

  if @longest.is_below(other.shortest) or other.longest.is_below(@shortest) { return none }
  Periods {
    shortest: if @shortest.is_at_most(other.shortest) { @shortest } else { other.shortest },
    longest: if @longest.is_at_most(other.longest) { other.longest } else { @longest },
  }
}
