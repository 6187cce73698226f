// Stretches of time. Every time in this program is in milliseconds since 1970, in UTC.

pub data Span { start: Int, end: Int } where start <= end

pub fn Span.length(self) -> Int { @end - @start }

pub fn Span.widened(self, margin: Size) -> Span {
  Span { start: @start - margin, end: @end + margin }
}

// Returns the times that are in both spans, which may be a single instant.
pub fn Span.overlap(self, other: Span) -> Span? {
  start = max(@start, other.start)
  end = min(@end, other.end)
  if start <= end { Span { start, end } } else { none }
}

// Joins the spans that overlap or touch, and returns them in order.
pub fn joined(spans: [Span]) -> List<Span> {
  var runs = List<Span>()
  for span in spans.sorted_by(each => each.start) {
    if runs.last() is some(last) and last.overlap(span) is not none {
      runs[runs.size - 1] = Span {
        start: min(last.start, span.start),
        end: max(last.end, span.end),
      }
    } else {
      runs.push(span)
    }
  }

  runs
}
