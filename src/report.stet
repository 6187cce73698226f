// Puts the answers into words.
import time { TimeOfDay }
import unicode
import zone { Zone }
import ./advice { Advice, Predictions, most_predictions_shown }
import ./fraction { Fraction, Periods }
import ./near_miss { NearMiss }
import ./planner { Plan }
import ./region { Offset }
import ./solver { Candidate, Evidence }
import ./span { Span }

const minute = 60_000
const day = 86_400_000
const decimal_places = 7

// What she's told when the program gives up on one of its three jobs.
pub const too_many_candidates = """
  eclipses: there are too many possibilities.
  You should check your years, raise the shortest period or tighten the uncertainties.
  """
pub const too_much_to_check = "There's too much to check for near misses."
const too_much_to_compare = """
  There's too much to compare to pick a window. Raise the shortest period, or offer fewer windows.
  """

pub fn candidate_list(evidence: Evidence, candidates: [Candidate]) -> Text {
  sightings = evidence.sightings.size.with_noun("sighting", "sightings")
  quiet = evidence.quiet.size.with_noun("quiet stretch", "quiet stretches")
  if candidates.is_empty() {
    return "No period in the range fits {sightings} and {quiet}.\n"
      + "Look for a mistyped time, or widen the range or the uncertainties.\n"
  }

  var rows: List<List<Text>> = [["#", "Period in days", "Exactly", "Cycle of each sighting"]]
  for index, candidate in candidates {
    rows.push([
      "{index + 1}",
      decimal_range(candidate.periods),
      exact_range(candidate.periods),
      candidate.cycles.map(cycle => "{cycle}").join(" "),
    ])
  }

  "{candidates.size.with_noun("candidate fits", "candidates fit")} {sightings} and {quiet}.\n\n"
    + unicode.format_table(rows, [:right])
}

// The rows' numbers go on from the candidates'.
pub fn near_miss_list(near_misses: [NearMiss], candidate_count: Int) -> Text {
  count = "Leaving out one line gives {near_misses.size.with_noun("near miss", "near misses")}.\n"
  if near_misses.is_empty() { return count }

  var rows: List<List<Text>> = [
    ["#", "Line", "Off by", "Period in days", "Exactly", "Cycle of each sighting"],
  ]
  for index, miss in near_misses {
    var off_by = "-", cycles = miss.candidate.cycles.map(cycle => "{cycle}")
    if miss.sighting is some(deleted) {
      off_by = offset_text(deleted.off_by)
      cycles.insert(deleted.place, "-")
    }

    rows.push([
      "{candidate_count + index + 1}",
      "{miss.line}",
      off_by,
      decimal_range(miss.candidate.periods),
      exact_range(miss.candidate.periods),
      cycles.join(" "),
    ])
  }

  "{count}\n" + unicode.format_table(rows, [:right])
}

fn offset_text(offset: Offset) -> Text {
  minutes = Int(offset.length.whole / minute)
  side = if minutes == 0 { "" } else if offset.is_late { " late" } else { " early" }
  "{minutes / 60}h{(minutes % 60).zero_pad(2)}m{side}"
}

fn decimal_range(periods: Periods) -> Text {
  "{decimal_days(periods.shortest, :floor)} to {decimal_days(periods.longest, :ceiling)}"
}

fn exact_range(periods: Periods) -> Text {
  "{exact_days(periods.shortest)} to {exact_days(periods.longest)}"
}

// Writes a period as a fraction of a day, in lowest terms.
fn exact_days(period: Fraction) -> Text {
  // The day is cancelled separately, since its product with the denominator may not fit in an Int.
  common = period.numerator.gcd(period.denominator)
  numerator = period.numerator / common
  with_day = numerator.gcd(day)
  denominator = i128(period.denominator / common) * (day / with_day)
  if denominator == 1 { "{numerator / with_day}" } else { "{numerator / with_day}/{denominator}" }
}

fn decimal_days(period: Fraction, rounding: Round) -> Text {
  scale = 10.pow(decimal_places)
  units = (i128(period.numerator) * scale).div_round(i128(period.denominator) * day, rounding)
    else panic("the divisor is positive")
  "{units / scale}.{Int(units % scale).zero_pad(decimal_places)}"
}

// What the advice calls the rows that were listed.
table Noun    | plural: Str {
  candidate   | "candidates"
  possibility | "possibilities"
}

pub fn advice_text(advice: Advice, local_zone: Zone) -> Text {
  noun: Noun = if advice.has_near_misses { :possibility } else { :candidate }
  windows = advice.window_count.with_noun("upcoming window", "upcoming windows")
  hint = if advice.has_nights {
    "Add a `window` line, or raise --nights."
  } else {
    "Add a `window` or `nightly` line."
  }

  if advice.window_count == 0 { return "There's no upcoming window. {hint}\n" }

  finding = if advice.row_count == 1 {
    "has a dimming"
  } else {
    "is likely to tell the {noun.plural} apart"
  }

  no_best = "Of {windows}, none {finding}. {hint}\n"
  match advice.choice {
    :best(plan) => "Best of {windows}: {stretch_text(plan.window, local_zone)}\n"
      + "{outlook(plan, noun)}\n\n"
      + prediction_list(advice.predictions, noun, local_zone)
    :may_narrow(plan) => no_best
      + "Another timing may still narrow them: {stretch_text(plan.window, local_zone)}\n\n"
      + prediction_list(advice.predictions, noun, local_zone)
    :stay_in => no_best
    :too_much_work => "{too_much_to_compare}\n"
  }
}

fn outlook(plan: Plan, noun: Noun) -> Text {
  count = plan.forecasts.size
  if count == 1 {
    return "There's only one {noun.name}, and another timing may narrow it."
  }

  if plan.most_left == count {
    return "No window is sure to rule out a {noun.name}, but this one has the best chance."
  }

  most_left = plan.most_left.with_commas()
  "Whether you see no dimming or time one to +- {length_text(plan.precision)}, "
    + "at most {most_left} of these {count.with_commas()} will be left."
}

fn length_text(length: Size) -> Text {
  if length % minute == 0 { "{length / minute}m" } else { "{Duration.from_ms(length)}" }
}

fn prediction_list(predictions: Predictions, noun: Noun, local_zone: Zone) -> Text {
  Predictions { soonest, more, absent } = predictions
  var rows = List<List<Text>>()
  for prediction in soonest {
    verb = if prediction.is_sure { "dims" } else { "may dim" }
    times = stretch_text(to_whole_minutes(prediction.times), local_zone)
    rows.push(["#{prediction.row}", verb, times])
  }

  var text = unicode.format_table(rows, [:right])
  if more > 0 { text.add("and {more.with_commas()} more\n") }
  if absent.size > most_predictions_shown {
    text.add("No dimming for {absent.size.with_commas()} {noun.plural}.\n")
  } else if not absent.is_empty() {
    text.add("No dimming for {absent.map(number => "#{number}").join(", ")}.\n")
  }

  text
}

fn to_whole_minutes(times: Span) -> Span {
  claim times.start - minute < result.start <= times.start and result.start % minute == 0
  claim times.end <= result.end < times.end + minute and result.end % minute == 0

  Span { start: times.start.floor_div(minute) * minute, end: times.end.ceil_div(minute) * minute }
}

// Leaves out the end's date if it's the same as the start's, and names the zone once if it can.
fn stretch_text(stretch: Span, local_zone: Zone) -> Text {
  start = Moment.from_ms(stretch.start)
  end = Moment.from_ms(stretch.end)
  (from, to) = (local_zone.to_local(start), local_zone.to_local(end))
  (from_offset, to_offset) = (local_zone.offset_at(start), local_zone.offset_at(end))
  from_zone = if from_offset == to_offset { "" } else { " {from_offset.name}" }
  to_date = if from.date == to.date { "" } else { "{to.date} " }
  "{from.date} {clock_text(from.time)}{from_zone} to "
    + "{to_date}{clock_text(to.time)} {to_offset.name}"
}

// Leaves out the seconds only if there are none.
fn clock_text(clock: TimeOfDay) -> Text { "{clock}".trim_suffix(":00") }
