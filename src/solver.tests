import ./helpers { periods }

fn spans(pairs: [(Int, Int)]) -> List<Span> { pairs.map(((start, end)) => Span { start, end }) }

fn evidence(shortest: Int, longest: Int, seen: [(Int, Int)], quiet: [(Int, Int)] = []) -> Evidence {
  Evidence { periods: periods(shortest, longest), sightings: spans(seen), quiet: spans(quiet) }
}

fn describe(given: Evidence) -> List<Text> {
  solve(given).map(candidate => {
    Periods { shortest, longest } = candidate.periods
    "{shortest.numerator}/{shortest.denominator} to {longest.numerator}/{longest.denominator}"
      + " at {candidate.cycles}"
  })
}

test "two sightings leave a candidate for each count of cycles between them" {
  expect describe(evidence(30, 100, [(-1, 1), (99, 101)]))
    == ["98/3 to 102/3 at [0, 3]", "98/2 to 102/2 at [0, 2]", "98/1 to 100/1 at [0, 1]"]
}

test "a quiet stretch rules out a period that would have dimmed in it" {
  expect describe(evidence(30, 100, [(-1, 1), (99, 101)], [(45, 55)]))
    == ["98/3 to 102/3 at [0, 3]", "98/1 to 100/1 at [0, 1]"]
}

test "a period survives if its dimming may have come just as she stopped watching" {
  expect describe(evidence(40, 60, [(-1, 1), (99, 101)], [(45, 51)])) == ["50/1 to 50/1 at [0, 2]"]
  expect describe(evidence(40, 60, [(-1, 1), (99, 101)], [(45, 52)])).is_empty()
}

test "a quiet stretch can cut one count of cycles into two candidates" {
  expect describe(evidence(40, 60, [(0, 0)], [(48, 52)]))
    == ["40/1 to 48/1 at [0]", "52/1 to 60/1 at [0]"]
}

test "two timings of one dimming share its cycle" {
  expect describe(evidence(40, 60, [(0, 4), (2, 6)])) == ["40/1 to 60/1 at [0, 0]"]
}

test "a sighting in the middle of a quiet stretch leaves nothing" {
  expect describe(evidence(40, 60, [(0, 4)], [(-1, 5)])).is_empty()
}

test "periods that are shorter than a quiet stretch aren't searched" {
  far = 1_000_000_000_000
  expect describe(evidence(1, far, [(0, 0), (far, far)], [(1, far - 1)]))
    == ["{far}/1 to {far}/1 at [0, 1]"]
}

test "it gives up if one step is too much work, or all of them together" {
  given = evidence(30, 100, [(-1, 1), (99, 101)], [(45, 55)])

  // The sighting takes three tries of size 11, and the quiet stretch one of 14 and one of 13.
  expect solve(given, Budget { total: 60, per_step: 33 }) == solve(given)
  expect solve(given, Budget { total: 59, per_step: 33 }) fails TooMuch {}
  expect solve(given, Budget { total: 60, per_step: 32 }) fails TooMuch {}
}

test "several searches can share one budget" {
  given = evidence(30, 100, [(-1, 1), (99, 101)], [(45, 55)])
  var allowed = Budget { total: 179, per_step: 33 }
  expect find_candidates(given, edit allowed).size == 2
  expect find_candidates(given, edit allowed).size == 2
  expect find_candidates(given, edit allowed) fails TooMuch {}
}

// The model. It lists each numbering of the sightings that fits one period. In units of
// 1/denominator, every boundary is a whole number, so it's enough to try each whole epoch.
fn numberings(given: Evidence, numerator: Int, denominator: Int) -> Set<List<Int>> {
  var found = Set<List<Int>>()
  first = given.sightings[0]
  for epoch in first.start * denominator..=first.end * denominator {
    var is_noticed = false, cycles_of = List.filled(given.sightings.size, List<Int>())
    for cycle in -25..=25 {
      time = epoch + cycle * numerator
      if given.quiet.any(quiet => quiet.start * denominator < time < quiet.end * denominator) {
        is_noticed = true
      }

      for index, seen in given.sightings {
        if seen.start * denominator <= time <= seen.end * denominator {
          cycles_of[index].push(cycle)
        }
      }
    }

    if is_noticed { continue }
    var lists: List<List<Int>> = [[0]]
    for cycles in cycles_of[1..] {
      lists = lists.flat_map(list => cycles.map(cycle => list + [cycle]))
    }

    found.extend(lists)
  }

  found
}

type Shortest = Int where 2 <= it <= 9
type Time = Int where -20 <= it <= 20
type Length = Int where 0 <= it <= 4
type Few = List<(Time, Length)> where it.size <= 3

test "agrees with trying every epoch" (
  shortest: Shortest,
  range: Length,
  first: (Time, Length),
  others: Few,
  quiet: Few,
) {
  longest = shortest + 2 * range
  given = evidence(
    shortest,
    longest,
    ([first] + others).map(((time, length)) => (time, time + length)),
    quiet.map(((time, length)) => (time, time + length)),
  )
  candidates = solve(given)

  // Try a grid that goes past the range, and some candidates' ends with a period on either side.
  var periods = List<(Int, Int)>()
  for numerator in 6 * shortest - 1..=6 * longest + 1 { periods.push((numerator, 6)) }
  for candidate in candidates.first_items(4) {
    for end in [candidate.periods.shortest, candidate.periods.longest] {
      for step in -1..=1 {
        periods.push((5 * end.numerator + step, 5 * end.denominator))
      }
    }
  }

  for (numerator, denominator) in periods {
    listed = candidates.filter(candidate => {
      Periods { shortest: low, longest: high } = candidate.periods
      low.numerator * denominator <= numerator * low.denominator
        and numerator * high.denominator <= high.numerator * denominator
    })

    is_in_range = shortest * denominator <= numerator <= longest * denominator
    expected = if is_in_range { numberings(given, numerator, denominator) } else { Set() }
    expect Set.of(listed.map(candidate => candidate.cycles)) == expected
    expect listed.size == expected.size
  }
}
