// Works out what a candidate says that she could see in a window.
import ./region { Clue }
import ./solver { Candidate }
import ./span { Span, joined }

// Each of `dimmings` is a span in which one or more may come. They aren't cut to fit the window.
pub data Forecast { dimmings: List<Span>, may_stay_quiet: Bool }

// This includes the dimmings that come within `precision` of the window, since a timing at its
// edge wouldn't rule those out.
pub fn Forecast.new(candidate: Candidate, window: Span, precision: Size) -> Forecast {
  reach = window.widened(precision)
  var dimmings = List<Span>()
  for region in candidate.regions {
    (first, last) = region.cycles_for(Clue.seen(reach))
    for cycle in first..last + 1 {
      times = region.times_of(cycle)
      if times.overlap(reach) is not none { dimmings.push(times) }
    }
  }

  may_stay_quiet = dimmings.is_empty()
    or candidate.regions.any(region => not region.split(Clue.quiet(window)).is_empty())
  Forecast { dimmings: joined(dimmings), may_stay_quiet }
}

pub fn Forecast.dimmings_in(self, window: Span) -> List<Span> {
  @dimmings.filter_map(times => times.overlap(window))
}

// Returns the times in the window at which a sighting would leave the candidate standing.
pub fn Forecast.agreeing_times(self, window: Span, precision: Size) -> List<Span> {
  joined(@dimmings.filter_map(times => times.widened(precision).overlap(window)))
}
