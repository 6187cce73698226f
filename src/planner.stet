// Picks the window that best tells the candidates apart. A window ends with no dimming seen, or
// with one timed somewhere in it, and each such outcome leaves some of the candidates standing.
import ./forecast { Forecast }
import ./solver { Candidate }
import ./span { Span }

// `most_left` is how many candidates the unluckiest outcome leaves. `promise` only breaks ties, and
// estimates how many a sighting would rule out, weighted by the chance of one.
pub data Rating { window: Span, most_left: Int, promise: F64 }

// `precision` is the uncertainty that's expected of her next timing. There's a forecast for each
// candidate.
pub data Plan { rating: Rating, precision: Size, forecasts: List<Forecast> }

// Returns the median uncertainty of the sightings, or the larger of the two middle ones.
pub fn usual_precision(sightings: [Span]) -> Size {
  require sightings.size > 0

  sightings.map(sighting => sighting.length() / 2).sorted()[sightings.size / 2]
}

// Returns none if no window is worth watching. If there's just one candidate, this picks the first
// window in which it may dim.
pub fn plan(candidates: [Candidate], windows: [Span], precision: Size) -> Plan? {
  ratings =
    windows.map(window => rate(forecasts_for(candidates, window, precision), window, precision))
  rating = try best(ratings, candidates.size)
  Plan { rating, precision, forecasts: forecasts_for(candidates, rating.window, precision) }
}

fn forecasts_for(candidates: [Candidate], window: Span, precision: Size) -> List<Forecast> {
  candidates.map(candidate => Forecast(candidate, window, precision))
}

fn best(ratings: [Rating], candidate_count: Int) -> Rating? {
  var chosen: Rating? = none
  for rating in ratings {
    is_useful = rating.most_left < candidate_count or rating.promise > 0.0
    if is_useful and (chosen is not some(other) or rating.beats(other)) { chosen = rating }
  }

  chosen
}

fn Rating.beats(self, other: Rating) -> Bool {
  if @most_left != other.most_left { return @most_left < other.most_left }

  // Once a window is sure to settle the question, only being sooner can improve on it.
  if @most_left > 1 and @promise != other.promise { return @promise > other.promise }
  @window.start < other.window.start
}

fn rate(forecasts: [Forecast], window: Span, precision: Size) -> Rating {
  agreeing = Coverage(forecasts.flat_map(forecast => forecast.agreeing_times(window, precision)))
  left_by_quiet = forecasts.count(forecast => forecast.may_stay_quiet)

  var promise = 0.0
  for forecast in forecasts {
    for times in forecast.dimmings {
      inside = times.overlap(window) else continue
      chance = F64(inside.length() + 1) / F64(times.length() + 1)
      samples = [inside.start, inside.start + inside.length() / 2, inside.end]
      ruled_out = samples.sum(time => forecasts.size - agreeing.count_at(time))

      // A lone candidate has no rivals to rule out, and any sighting is welcome.
      promise += if forecasts.size == 1 { chance } else { chance * F64(ruled_out) }
    }
  }

  Rating { window, most_left: max(left_by_quiet, agreeing.peak()), promise }
}

// Counts how many of some spans hold a time. Each list is sorted by itself.
type Coverage { starts: List<Int>, ends: List<Int> }

fn Coverage.new(spans: [Span]) -> Coverage {
  Coverage {
    starts: spans.map(each => each.start).sorted(),
    ends: spans.map(each => each.end).sorted(),
  }
}

fn Coverage.count_at(self, time: Int) -> Int {
  @starts.partition_point(start => start <= time) - @ends.partition_point(end => end < time)
}

// The count only rises where a span starts.
fn Coverage.peak(self) -> Int { @starts.map(start => @count_at(start)).max() else 0 }
