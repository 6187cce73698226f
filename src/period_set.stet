// The periods that are in at least one of several intervals.
part proofs/period_set

import ./fraction { Fraction, Period, Periods }

pub type PeriodSet { runs: List<Periods> }
  claim are_apart(@runs)

pub spec fn PeriodSet.holds(self, period: Period) -> Bool { any_holds(@runs, period) }

pub spec fn any_holds(intervals: [Periods], period: Period) -> Bool {
  any periods in intervals { periods.holds(period) }
}

// They're in order, with a gap between any two.
spec fn are_apart(runs: [Periods]) -> Bool {
  every j in 0..runs.size {
    every i in 0..j { runs[i].longest.is_below(runs[j].shortest) }
  }
}

pub fn PeriodSet.new(take intervals: List<Periods>) -> PeriodSet {
  claim every period: Period { result.holds(period) == any_holds(old intervals, period) }

  intervals.sort_with((a, b) => a.shortest.is_below(b.shortest))
  var runs = List<Periods>()
  for done, periods in intervals {
    invariant every period: Period {
      any_holds(runs, period) == any_holds(intervals[..done], period)
    }

    invariant are_apart(runs)
    invariant if runs.last() is some(last) {
      done > 0 and last.shortest.is_at_most(intervals[done - 1].shortest)
    }

    if runs.last() is some(last) and last.joined(periods) is some(both) {
      prove last.shortest.is_at_most(periods.shortest)
      prove both.shortest == last.shortest
      runs[runs.size - 1] = both
    } else {
      proof stay_apart(runs, periods)
      runs.push(periods)
    }
  }

  PeriodSet { runs }
}

pub fn PeriodSet.has_all(self, periods: Periods) -> Bool {
  claim result == every period: Period {
    if periods.holds(period) { @holds(period) }
  }

  started = @runs.partition_point(run => run.shortest.is_at_most(periods.shortest))
  proof misses_a_period(@runs, periods, started)
  started > 0 and periods.longest.is_at_most(@runs[started - 1].longest)
}
