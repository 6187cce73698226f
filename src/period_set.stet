// The periods that are in at least one of several intervals.
import ./fraction { Periods }

// The runs are in order, with a gap between any two.
pub type PeriodSet { runs: List<Periods> }

pub fn PeriodSet.new(take intervals: List<Periods>) -> PeriodSet {
  intervals.sort_with((a, b) => a.shortest.is_below(b.shortest))
  var runs = List<Periods>()
  for periods in intervals {
    if runs.last() is some(last) and last.joined(periods) is some(both) {
      runs[runs.size - 1] = both
    } else {
      runs.push(periods)
    }
  }

  PeriodSet { runs }
}

pub fn PeriodSet.has_all(self, periods: Periods) -> Bool {
  started = @runs.partition_point(run => run.shortest.is_at_most(periods.shortest))
  started > 0 and periods.longest.is_at_most(@runs[started - 1].longest)
}
