// Lemmas for the claims about a set of periods.
part of period_set

proof fn stay_apart(runs: [Periods], next: Periods) {
  require are_apart(runs)
  require if runs.last() is some(last) { last.longest.is_below(next.shortest) }
  claim every run in runs { run.longest.is_below(next.shortest) }
}

// An interval that isn't inside the last run to start by its shortest period isn't covered.
proof fn misses_a_period(runs: [Periods], periods: Periods, started: Int) {
  require are_apart(runs), 0 <= started <= runs.size
  require if started > 0 { runs[started - 1].shortest.is_at_most(periods.shortest) }
  require if started < runs.size { periods.shortest.is_below(runs[started].shortest) }
  claim if started == 0 or runs[started - 1].longest.is_below(periods.longest) {
    any period: Period { periods.holds(period) and not any_holds(runs, period) }
  }

  if started == 0 or runs[started - 1].longest.is_below(periods.shortest) {
    shortest = Period {
      numerator: periods.shortest.numerator,
      denominator: periods.shortest.denominator,
    }

    is_in_a_gap(runs, started, shortest)
  } else if runs[started - 1].longest.is_below(periods.longest) {
    low = runs[started - 1].longest
    is_cut = started < runs.size and runs[started].shortest.is_below(periods.longest)
    high = if is_cut { runs[started].shortest } else { periods.longest }

    // Adding the parts of two fractions gives one that's between them.
    between = Period {
      numerator: low.numerator + high.numerator,
      denominator: low.denominator + high.denominator,
    }

    is_in_a_gap(runs, started, between)
  }
}

spec fn is_over(period: Period, end: Fraction) -> Bool {
  period.numerator * end.denominator > end.numerator * period.denominator
}

spec fn is_under(period: Period, end: Fraction) -> Bool {
  period.numerator * end.denominator < end.numerator * period.denominator
}

proof fn is_in_a_gap(runs: [Periods], next: Int, period: Period) {
  require are_apart(runs), 0 <= next <= runs.size
  require if next > 0 { is_over(period, runs[next - 1].longest) }
  require if next < runs.size { is_under(period, runs[next].shortest) }
  claim not any_holds(runs, period)

  // The runs before it end too soon.
  prove every i in 0..next { is_over(period, runs[i].longest) }

  // The rest start too late.
  prove every i in next..runs.size { is_under(period, runs[i].shortest) }
}
