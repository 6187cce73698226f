import ./helpers { periods }

test "intervals that touch hold an interval between them, and a gap doesn't" {
  expect PeriodSet([periods(5, 9), periods(1, 5)]).has_all(periods(1, 9))
  expect not PeriodSet([periods(6, 9), periods(1, 5)]).has_all(periods(1, 9))
}

type Small = Int where 1 <= it <= 8

fn ordered(ends: (Small, Small)) -> Periods { periods(min(ends.0, ends.1), max(ends.0, ends.1)) }

test "agrees with trying every half" (given: List<(Small, Small)>, asked: (Small, Small)) {
  var is_covered = true
  for half in 2 * min(asked.0, asked.1)..=2 * max(asked.0, asked.1) {
    if not given.any(((a, b)) => 2 * min(a, b) <= half <= 2 * max(a, b)) { is_covered = false }
  }

  expect PeriodSet(given.map(ordered)).has_all(ordered(asked)) == is_covered
}
