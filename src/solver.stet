// Finds every period that fits the evidence, by trying each possible cycle number for each clue.
import ./fraction { Fraction, Periods }
import ./region { Clue, Region }
import ./span { Span }

// Each sighting's span holds a dimming. No dimming is strictly inside a quiet span, so those that
// touch have to be joined first. Cycles are counted from the first sighting.
pub data Evidence { periods: Periods, sightings: List<Span>, quiet: List<Span> }
  where sightings.size > 0

// `cycles` has a number for each sighting. Quiet stretches can cut the epochs and periods that fit
// those numbers into several regions, and `periods` is an unbroken interval that `regions` cover.
pub data Candidate { cycles: List<Int>, periods: Periods, regions: List<Region> }

data Branch { cycles: List<Int>, region: Region }

// Returns the candidates, with the shortest period first.
pub fn solve(evidence: Evidence) -> List<Candidate> {
  periods = evidence.periods_to_search() else return []
  var branches: List<Branch> = [
    Branch { cycles: [0], region: Region(periods, evidence.sightings[0]) },
  ]
  for index in 1..evidence.sightings.size {
    branches = after_sighting(branches, evidence.sightings[index])
  }

  for stretch in evidence.quiet { branches = after_quiet(branches, stretch) }

  var candidates = gathered(branches)
  candidates.sort_with((a, b) => a.periods.shortest.is_below(b.periods.shortest))
  candidates
}

// No period can be shorter than a quiet stretch. The search would find that out by itself, but
// short periods are most of its work.
fn Evidence.periods_to_search(self) -> Periods? {
  var periods = @periods
  for stretch in @quiet { periods = try periods.limited(-1, -stretch.length()) }
  periods
}

// Says whether a sighting is so uncertain that a whole period fits in it. It then has several
// possible cycle numbers at one period, and each such sighting multiplies the candidates.
pub fn Evidence.has_vague_sighting(self) -> Bool {
  periods = @periods_to_search() else return false
  @sightings.any(sighting => periods.shortest.is_at_most(Fraction { numerator: sighting.length() }))
}

fn after_sighting(branches: [Branch], sighting: Span) -> List<Branch> {
  var next = List<Branch>()
  for branch in branches {
    for part in branch.region.split(Clue.seen(sighting)) {
      next.push(Branch { cycles: branch.cycles + [part.cycle], region: part.region })
    }
  }

  next
}

fn after_quiet(branches: [Branch], stretch: Span) -> List<Branch> {
  var next = List<Branch>()
  for branch in branches {
    for part in branch.region.split(Clue.quiet(stretch)) {
      next.push(Branch { cycles: branch.cycles, region: part.region })
    }
  }

  next
}

// Makes one candidate of the branches that have the same cycles, and whose periods meet.
fn gathered(take branches: List<Branch>) -> List<Candidate> {
  branches.sort_with(comes_before)
  var candidates = List<Candidate>()
  for branch in branches {
    if candidates.last() is some(last)
        and last.cycles == branch.cycles
        and last.periods.joined(branch.region.periods) is some(periods) {
      edit candidate = candidates[candidates.size - 1]
      candidate.periods = periods
      candidate.regions.push(branch.region)
    } else {
      candidates.push(Candidate {
        cycles: branch.cycles,
        periods: branch.region.periods,
        regions: [branch.region],
      })
    }
  }

  candidates
}

fn comes_before(a: Branch, b: Branch) -> Bool {
  if a.cycles != b.cycles { return a.cycles < b.cycles }
  a.region.periods.shortest.is_below(b.region.periods.shortest)
}
