// Works out which window she should watch, and what she can expect there. report.stet words it.
import ./logbook { Logbook }
import ./near_miss { NearMiss }
import ./planner { Choice, Plan }
import ./solver { Candidate }
import ./span { Span }

// The advice comes last, and is kept short so that it stays on the screen after a long list.
pub const most_predictions_shown = 12

// `choice` is for `row_count` candidates and near misses, and was made from `window_count` windows.
// `predictions` are for the chosen window, and are empty if there's none.
pub data Advice {
  choice: Choice,
  predictions: Predictions,
  row_count: Int,
  has_near_misses: Bool,
  window_count: Int,
  has_nights: Bool,
}

// `soonest` are the ones to show, and `more` counts the rest. `absent` are the rows that can't dim.
pub data Predictions { soonest: List<Prediction> = [], more: Int = 0, absent: List<Int> = [] }

// `row` is the number that its candidate is listed under, which is counted from 1.
pub data Prediction { row: Int, times: Span, is_sure: Bool }

// Returns none if nothing was listed.
pub fn advise(
  log: Logbook,
  take candidates: List<Candidate>,
  take near_misses: List<NearMiss>,
  now: Int,
  nights: Size,
) -> Advice? {
  has_near_misses = not near_misses.is_empty()
  rows = rows_listed(candidates, near_misses)
  if rows.is_empty() { return none }

  windows = log.schedule.upcoming(log.zone, now, nights)
  choice = planner.choose(rows, windows, planner.usual_precision(log.evidence.sightings))
  predictions = match choice {
    :best(plan) | :may_narrow(plan) => Predictions(plan, rows)
    :stay_in | :too_much_work => Predictions {}
  }

  Advice {
    choice,
    predictions,
    row_count: rows.size,
    has_near_misses,
    window_count: windows.size,
    has_nights: log.schedule.has_nights(),
  }
}

// The advice treats near misses as more candidates, in the order of their numbers.
pub fn rows_listed(
  take candidates: List<Candidate>,
  take near_misses: List<NearMiss>,
) -> List<Candidate> {
  claim result == old candidates + (old near_misses).map(miss => miss.candidate)

  for miss in take near_misses { candidates.push(take miss.candidate) }
  candidates
}

pub fn Predictions.new(plan: Plan, rows: [Candidate]) -> Predictions {
  // Each of the plan's forecasts is for the row in the same place.
  proved require plan.is_safe_for(rows)

  var dimmings = List<(Int, Span)>(), absent = List<Int>()
  for index, forecast in plan.forecasts {
    predicted = forecast.dimmings_in(plan.window)
    if predicted.is_empty() { absent.push(index + 1) }
    for times in predicted { dimmings.push((index, times)) }
  }

  dimmings.sort_by(((_, times)) => times.start)
  soonest = dimmings.first_items(most_predictions_shown).map(((index, times)) => {
    is_sure = plan.forecasts[index].is_sure(rows[index], times, plan.window)
    Prediction { row: index + 1, times, is_sure }
  })

  Predictions { soonest, more: dimmings.size - soonest.size, absent }
}
