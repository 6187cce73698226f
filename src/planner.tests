import ./fraction { Periods }
import ./helpers { evidence, span }
import ./solver { Evidence, solve }

// These have periods near 200, 300 and 600, from `shortest` up.
fn aliases(shortest: Int) -> List<Candidate> {
  solve(evidence(shortest, 700, [span(-1, 1), span(599, 601)]))
}

fn choice(candidates: [Candidate], windows: [Span], precision: Size = 1) -> (Span, Int)? {
  plan = try best_plan(candidates, windows, precision, planning_budget)
  (plan.window, plan.most_left)
}

test "the usual precision is the median" {
  expect usual_precision([span(0, 200), span(0, 2), span(0, 10)]) == 5
  expect usual_precision([span(0, 10), span(0, 2)]) == 5
}

test "picks the window in which each candidate does something different" {
  windows = [span(650, 750), span(780, 820), span(1150, 1250), span(1380, 1520)]
  expect choice(aliases(190), windows) == (span(1380, 1520), 1)
  expect choice(aliases(190), windows[..3]) == (span(780, 820), 2)
}

test "dimmings that are too close for her timing aren't told apart" {
  expect choice(aliases(190), [span(780, 920)], precision: 40) == (span(780, 920), 1)
  expect choice(aliases(190), [span(780, 920)], precision: 50) == (span(780, 920), 2)
}

test "of the windows that settle it, the soonest is picked" {
  expect choice(aliases(290), [span(1450, 1550), span(850, 950)]) == (span(850, 950), 1)
}

test "of two windows that start together and are as good, the first that's listed is picked" {
  (short, long) = (span(850, 950), span(850, 960))
  windows = each([short, long], [long, short])
  expect choice(aliases(each(190, 290)), windows)?.0 == windows[0]
}

test "if no window is sure to help, the likeliest is picked" {
  expect choice(aliases(290), [span(850, 898), span(1450, 1502)]) == (span(1450, 1502), 2)
}

// Each list has one candidate's dimmings.
fn gain_of(dimmings: [List<Span>]) -> F64 {
  forecasts = dimmings.map(spans => Forecast { dimmings: spans, may_stay_quiet: true })
  Plan { window: span(0, 20), precision: 0, most_left: forecasts.size, forecasts }.expected_gain()
}

test "a sighting that would rule out more candidates is more promising" {
  expect gain_of([[span(1, 2)], [span(8, 9)], []]) > gain_of([[span(1, 2)], [span(1, 2)], []])
}

test "candidates may be told apart early, late or midway through a span" {
  expect gain_of([[span(0, 20)], [span(5, 20)]]) > 0.0
  expect gain_of([[span(0, 20)], [span(0, 15)]]) > 0.0
  expect gain_of([[span(0, 20)], [span(0, 2), span(18, 20)]]) > 0.0
  expect gain_of([[span(0, 20)], [span(0, 20)]]) == 0.0
}

test "a timing is weighed by how much of its span would rule a candidate out" {
  // The first is ruled out by nothing, and the second by a tenth of the first's span.
  expect gain_of([[span(0, 20)], [span(2, 20)]]) == F64(F32(0.1))
  expect gain_of([[span(10, 50)], []]) == 0.25
  expect gain_of([[span(5, 5)], [span(6, 6)], [span(5, 5)]]) == 4.0
}

test "windows that promise the same tie, however their sums are rounded" {
  // As floats, 0.1 + 0.2 isn't 0.3.
  expect gain_of([[span(19, 29)], [span(-8, 2)]]) == gain_of([[span(17, 27)], []])
}

test "a window is picked if the candidates differ anywhere in it" {
  // Both have to dim, and only a sighting at 1006 would rule out the second.
  candidates = solve(evidence(1000, 1000, [span(1, 19)])) + solve(evidence(16, 16, [span(0, 12)]))
  expect choice(candidates, [span(1000, 1020)]) == (span(1000, 1020), 2)
}

test "no window is picked if the candidates agree in all of them" {
  expect choice(aliases(190), [span(650, 750), span(1150, 1250)], precision: 5) is none
  expect choice(aliases(190), []) is none
  expect choice([], [span(650, 750)]) is none
}

test "if the candidates agree, the soonest window with a dimming is offered, and the longer of two" {
  windows = [span(1790, 1810), span(1150, 1210), span(650, 750), span(1150, 1250), span(1160, 1290)]
  expect choose(aliases(190), each(copy windows[..], windows.reversed()), 5)
    is :may_narrow(Plan { window: Span { start: 1150, end: 1250 }, .. })
}

test "a dimming that's only near a window isn't worth going out for" {
  expect choose(aliases(190), [span(650, 750), span(1204, 1250)], 5) is :stay_in
  expect choose(aliases(190), [span(650, 750), span(1203, 1250)], 5) is :may_narrow(_)
}

test "a lone candidate gets its next dimming" {
  expect choice(aliases(590), [span(650, 750), span(1750, 1850), span(1150, 1250)])
    == (span(1150, 1250), 1)
}

// The model. It adds each possible outcome to the evidence, solves again, and counts how many of
// the candidates still have a period. Returns the highest count.
fn most_left_by_solving(given: Evidence, window: Span, precision: Size) -> Int {
  most_left_after(given, window, timings_in(window, precision))
}

fn timings_in(window: Span, precision: Size) -> List<Span> {
  List.filled_by(window.end - window.start + 1, offset => {
    span(window.start + offset - precision, window.start + offset + precision)
  })
}

fn most_left_after(given: Evidence, window: Span, timings: [Span]) -> Int {
  candidates = solve(given)
  var outcomes: List<Evidence> = [Evidence { ..given, quiet: given.quiet + [window] }]
  for timing in timings {
    outcomes.push(Evidence { ..given, sightings: given.sightings + [timing] })
  }

  var most = 0
  for outcome in outcomes {
    survivors = solve(outcome)
    left = candidates.count(candidate => survivors.any(survivor => {
      survivor.cycles[..candidate.cycles.size] == candidate.cycles
        and survivor.periods.joined(candidate.periods) is not none
    }))

    most = max(most, left)
  }

  most
}

type Digit = Int where 0 <= it <= 9
type Start = Int where 80 <= it <= 200
type Windows = List<(Start, Digit)> where it.size <= 3

test "agrees with solving again after every outcome" (
  gap: Digit,
  uncertainty: Digit,
  quiet_at: Digit?,
  timing: Digit,
  starts: Windows,
) {
  // Forecasts are rounded to a whole time. With up to 4 cycles between these sightings, and all
  // that the evidence names being a multiple of 12, there's nothing to round.
  unit = 12
  second = 50 + gap
  var given = evidence(14 * unit, 70 * unit, [
    span(0, unit * (uncertainty % 3)),
    span(unit * second, unit * (second + uncertainty / 3)),
  ])
  if quiet_at is some(at) {
    given.quiet.push(span(unit * (10 + 3 * at), unit * (12 + 3 * at)))
  }

  windows = starts.map(((start, length)) => span(unit * start, unit * (start + 1 + length)))
  precision = 4 * timing
  candidates = solve(given)

  counts = windows.map(window => most_left_by_solving(given, window, precision))
  for index, window in windows {
    expect Plan(candidates, window, precision).most_left == counts[index]
  }

  expect_lowest_is_chosen(candidates, windows, precision, counts)
}

fn expect_lowest_is_chosen(
  candidates: [Candidate],
  windows: [Span],
  precision: Size,
  counts: [Int],
) {
  if choice(candidates, windows, precision) is some((window, most_left)) {
    expect windows.has(window) and most_left == counts.min()
  } else {
    expect counts.all(count => count == candidates.size)
  }
}

// The most that rounding a forecast outward can explain, which is as if her timing were vaguer by
// just under 1. This solves on a scale that's finer than any count of cycles in these tests.
fn most_left_with_rounding(given: Evidence, window: Span, precision: Size) -> Int {
  scale = 1000
  Periods { shortest, longest } = given.periods
  var finer = evidence(
    shortest.numerator * scale,
    longest.numerator * scale,
    given.sightings.map(each => each.scaled(scale)),
  )
  finer.quiet = given.quiet.map(each => each.scaled(scale))
  timings = timings_in(window, precision)
    .map(each => span((each.start - 1) * scale + 1, (each.end + 1) * scale - 1))
  most_left_after(finer, window.scaled(scale), timings)
}

fn Span.scaled(self, scale: Int) -> Span { span(@start * scale, @end * scale) }

type Time = Int where 0 <= it <= 150
type Stretch = (Time, Digit)
type Few = List<Stretch> where it.size <= 3
type Several = List<Stretch> where 2 <= it.size <= 4

// The first window starts as soon as a log allows, which is at the middle of the latest sighting or
// the end of the latest quiet stretch.
fn expect_model_agrees(seen: [(Int, Int)], quiet: [Stretch], later: [Stretch], precision: Digit) {
  var given = evidence(13, 70, seen.sorted().map(((at, margin)) => span(at - margin, at + margin)))
  given.quiet = quiet.map(((at, length)) => span(at, at + 1 + length))

  var now = 0
  for (at, _) in seen { now = max(now, at) }
  for stretch in given.quiet { now = max(now, stretch.end) }
  var windows: List<Span> = [span(now, now + 5)]
  for (wait, length) in later { windows.push(span(now + wait, now + wait + 1 + 4 * length)) }

  candidates = solve(given)
  counts = windows.map(window => Plan(candidates, window, precision).most_left)
  for index, window in windows {
    expect counts[index] >= most_left_by_solving(given, window, precision)
    expect counts[index] <= most_left_with_rounding(given, window, precision)
  }

  expect_lowest_is_chosen(candidates, windows, precision, counts)
}

test "agrees with the model on one sighting and several quiet stretches" (
  seen: Stretch,
  quiet: Several,
  later: Few,
  precision: Digit,
) {
  expect_model_agrees([seen], quiet, later, precision)
}

test "agrees with the model on three or more sightings" (
  first: Stretch,
  others: Several,
  quiet: Few,
  later: Few,
  precision: Digit,
) {
  seen = ([first] + others).map(((at, margin)) => (Int(at), Int(margin)))
  expect_model_agrees(seen, quiet, later, precision)
}

test "agrees with the model when a sighting is vaguer than the period" (
  first: Stretch,
  vague: Stretch,
  quiet: Few,
  precision: Digit,
) {
  expect_model_agrees([first, (vague.0, 6 * vague.1)], quiet, [], precision)
}

test "a dimming that's less than 1 before the window needn't be rounded into it" {
  expect_model_agrees([(13, 0), (127, 5), (150, 5)], [], [(146, 4)], 0)
}

test "a cycle that's still to come may be earlier than a vague sighting's" {
  expect_model_agrees([(0, 6), (72, 54)], [(23, 8), (14, 8)], [], 2)
}

// The model of a window's expected gain. Times are doubled, and each unit of a span is tried at its
// middle, since nothing changes between two whole times.
fn expected_to_rule_out(plan: Plan) -> F64 {
  var total = 0.0
  for truth in plan.forecasts {
    var unseen = 1.0
    for times in truth.dimmings {
      var moments = List.filled_by(times.length(), unit => 2 * (times.start + unit) + 1)
      if moments.is_empty() { moments.push(2 * times.start) }
      seen = moments.filter(moment => 2 * plan.window.start <= moment <= 2 * plan.window.end)
      total += F64(seen.sum(moment => ruled_out_at(moment, plan))) / F64(moments.size)
      unseen *= F64(moments.size - seen.size) / F64(moments.size)
    }

    if truth.may_stay_quiet and plan.most_left == plan.forecasts.size {
      total += unseen * F64(plan.forecasts.count(other => not other.may_stay_quiet))
    }
  }

  total / F64(plan.forecasts.size)
}

fn ruled_out_at(moment: Int, plan: Plan) -> Int {
  plan.forecasts.count(other => other.dimmings.all(times => {
    moment < 2 * (times.start - plan.precision) or moment > 2 * (times.end + plan.precision)
  }))
}

test "of the windows that tie, it picks the soonest that's expected to rule out most" (
  gap: Digit,
  margins: (Digit, Digit),
  precision: Digit,
  length: Digit,
  step: Digit,
) {
  second = 100 + 3 * gap
  sightings = [span(0, margins.0), span(second, second + margins.1)]
  candidates = solve(evidence(each(22, 33, 45), 140, sightings))
  windows = List.filled_by(12, index => {
    start = 400 - index * (11 + step)
    span(start, start + 1 + 4 * length)
  })

  plans = windows.map(window => Plan(candidates, window, precision))
  fewest = plans.map(plan => plan.most_left).min()
  tied = plans.filter(plan => plan.most_left == fewest and plan.most_left > 1)
  most = tied.map(plan => expected_to_rule_out(plan)).max() else return
  if most == 0.0 { return }

  best = tied.filter(plan => expected_to_rule_out(plan) > most - 1e-9).map(plan => plan.window)
  expect choice(candidates, windows, precision)?.0 == best.min_by(window => window.start)
}

type Work = Int where 0 <= it <= 100

test "with too little to spend it gives up, and never makes another choice" (
  starts: Windows,
  precision: Digit,
  per_step: Work,
) {
  candidates = aliases(190)
  windows = starts.map(((start, length)) => span(10 * start, 10 * (start + 1 + length)))
  full = choose(candidates, windows, precision)
  for total in 0..2000 by 25 {
    limited = choose(candidates, windows, precision, Budget { total, per_step })
    expect limited == full or limited is :too_much_work
  }
}

test "every window is paid for, and a tie costs more" {
  // A region of four bounds costs 12, and 12 more for the one cycle that's tried in each window.
  windows = [span(1150, 1250), span(1750, 1850)]
  expect choose(aliases(590), windows, 1, Budget { total: 288, per_step: 24 }) is :best(_)
  expect choose(aliases(590), windows, 1, Budget { total: 287, per_step: 24 }) is :too_much_work
  expect choose(aliases(590), windows, 1, Budget { total: 288, per_step: 23 }) is :too_much_work
}
