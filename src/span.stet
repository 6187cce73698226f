// Stretches of time. Every time in this program is in milliseconds since 1970, in UTC.

pub data Span { start: Int, end: Int } where start <= end

pub spec fn Span.holds(self, time: Int) -> Bool { @start <= time <= @end }

pub fn Span.length(self) -> Int { @end - @start }

pub fn Span.widened(self, margin: Size) -> Span {
  Span { start: @start - margin, end: @end + margin }
}

// Returns the times that are in both spans, which may be a single instant.
pub fn Span.overlap(self, other: Span) -> Span? {
  start = max(@start, other.start)
  end = min(@end, other.end)
  if start <= end { Span { start, end } } else { none }
}

// Says whether one of the spans holds the whole millisecond that starts at `time`.
pub spec fn covers(spans: [Span], time: Int) -> Bool {
  any span in spans { span.start <= time < span.end }
}

// Says whether one of the spans holds this instant.
pub spec fn reaches(spans: [Span], time: Int) -> Bool {
  any span in spans { span.holds(time) }
}

// Joins the spans that overlap or touch, and returns them in order.
pub fn joined(spans: [Span]) -> List<Span> {
  claim are_apart(result)

  // No gap between two spans is ever bridged, and no time is lost.
  claim every time: Int { covers(result, time) == covers(spans, time) }
  claim every span in spans {
    any run in result { run.start <= span.start and span.end <= run.end }
  }

  // Each instant of a span is in exactly one run, so spans that touch count as one.
  claim every time: Int {
    result.count(run => run.holds(time)) == Int(reaches(spans, time))
  }

  var runs = List<Span>()
  sorted = spans.sorted_by(each => each.start)
  for done, span in sorted {
    invariant every time: Int { covers(runs, time) == covers(sorted[..done], time) }
    invariant if runs.last() is some(last) { done > 0 and last.start <= sorted[done - 1].start }

    if runs.last() is some(last) and last.overlap(span) is not none {
      runs[runs.size - 1] = Span {
        start: min(last.start, span.start),
        end: max(last.end, span.end),
      }
    } else {
      runs.push(span)
    }
  }

  runs
}

// They're in order, and no two touch.
pub spec fn are_apart(spans: [Span]) -> Bool {
  every j in 0..spans.size {
    every i in 0..j { spans[i].end < spans[j].start }
  }
}
