// A `Coverage` counts how many of some spans hold a time, and `Averages` averages that count over a
// span of time.
import ./span { Span }

// Each list is sorted by itself.
pub type Coverage { starts: List<Int>, ends: List<Int> }
  claim is_rising(@starts) and is_rising(@ends)

// The spans that have started by then, less those that are over.
pub spec fn Coverage.depth(self, time: Int) -> Int {
  count_below(@starts, time + 1) - count_below(@ends, time)
}

pub fn Coverage.new(spans: [Span]) -> Coverage {
  claim every time: Int { result.depth(time) == spans.count(span => span.holds(time)) }

  var starts = spans.map(each => each.start), ends = spans.map(each => each.end)

  starts.sort_by_int(start => start)
  ends.sort_by_int(end => end)
  Coverage { starts, ends }
}

pub fn Coverage.count_at(self, time: Int) -> Int {
  claim result == @depth(time)

  @starts.partition_point(start => start <= time) - @ends.partition_point(end => end < time)
}

// The count only rises where a span starts.
pub fn Coverage.peak(self) -> Int {
  claim every time: Int { @depth(time) <= result }
  claim result == 0 or any time: Int { @depth(time) == result }

  var peak = 0, ended = 0
  for index, start in @starts {
    invariant 0 <= ended <= if index == 0 { 0 } else { count_below(@ends, @starts[index - 1]) }
    invariant peak >= 0 and every time: Int {
      if count_below(@starts, time + 1) <= index { @depth(time) <= peak }
    }

    invariant peak == 0 or any time: Int { @depth(time) >= peak }

    proof those_below_come_first(@ends, start)
    proof those_below_come_first(@starts, start + 1)
    while @ends[ended] < start {
      invariant 0 <= ended <= count_below(@ends, start)

      ended += 1
    }

    prove every time: Int {
      if count_below(@starts, time + 1) == index + 1 { @depth(time) <= index + 1 - ended }
    } by {
      those_below_come_first(@starts, time + 1)
    }

    peak = max(peak, index + 1 - ended)
  }

  peak
}

// A coverage with running totals of its starts and its ends, each from 0.
pub type Averages { coverage: Coverage, start_totals: List<i128>, end_totals: List<i128> }

pub fn Averages.new(take coverage: Coverage) -> Averages {
  start_totals = running_totals(coverage.starts)
  end_totals = running_totals(coverage.ends)
  Averages { coverage, start_totals, end_totals }
}

// Returns the average, over the span, of how far the count is below `full`.
pub fn Averages.shortfall(self, full: Int, span: Span) -> F64 {
  if span.length() == 0 { return F64(full - @coverage.count_at(span.start)) }
  covered = @length_before(span.end) - @length_before(span.start)
  F64(i128(full) * span.length() - covered) / F64(span.length())
}

// Adds up the part of each span that's before `time`.
fn Averages.length_before(self, time: Int) -> i128 {
  started = @coverage.starts.partition_point(start => start < time)
  ended = @coverage.ends.partition_point(end => end < time)
  @end_totals[ended] + i128(started - ended) * time - @start_totals[started]
}

fn running_totals(times: [Int]) -> List<i128> {
  var totals = List.filled(times.size + 1, i128(0))
  for index, time in times { totals[index + 1] = totals[index] + time }
  totals
}

spec fn is_rising(times: [Int]) -> Bool { times.sorted((a, b) => a < b) }

spec fn count_below(times: [Int], limit: Int) -> Int { times.count(time => time < limit) }

proof fn those_below_come_first(times: [Int], limit: Int) {
  require is_rising(times)
  claim every i in 0..times.size { (times[i] < limit) == (i < count_below(times, limit)) }

  if times.size > 0 { those_below_come_first(times[..times.size - 1], limit) }
}
