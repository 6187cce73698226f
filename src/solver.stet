// Finds every period that fits the evidence, by trying each possible cycle number for each clue.
part proofs/solver

import ./budget { Budget, TooMuch, work_to_try }
import ./ephemeris { Cycle, Ephemeris, Explanation }
import ./fraction { Fraction, Period, Periods }
import ./region { Clue, Region, has_a_star, has_epoch, quiet_is_a_clue }
import ./span { Span, covers }

pub const most_candidates = 100_000

// A step is one sighting or quiet stretch. It tries each cycle that could fall there in each
// branch, and a try costs `branch_size`.
const search_budget = Budget { total: 2_000_000_000, per_step: 16_000_000 }

// Each sighting's span holds a dimming. No dimming is strictly inside a quiet span, so those that
// touch have to be joined first. Cycles are counted from the first sighting.
pub data Evidence { periods: Periods, sightings: List<Span>, quiet: List<Span> }
  where sightings.size > 0

// `cycles` has a number for each sighting. Quiet stretches can cut the epochs and periods that fit
// those numbers into several regions, and `periods` is an unbroken interval that `regions` cover.
pub data Candidate { cycles: List<Int>, periods: Periods, regions: List<Region> }
  where regions.size > 0

// Says that the star is in one of the regions, which are all that a forecast looks at.
pub spec fn Candidate.holds(self, star: Ephemeris) -> Bool {
  any region in @regions { region.holds(star) }
}

// It's in the same units as a step's work, and counts the branches that were gathered.
pub fn Candidate.size(self) -> Int { @regions.sum(region => branch_size(@cycles, region)) }

data Branch { cycles: List<Int>, region: Region }

// What it means to fit. It says nothing about any time outside the sightings and quiet stretches.
pub spec fn Evidence.is_fitted_by(self, theory: Explanation) -> Bool {
  @periods.holds(theory.star.period)
    and has_sightings(theory, @sightings)
    and every stretch in @quiet { theory.star.is_quiet_in(stretch) }
}

// Says that the star fits, with the cycle numbers and one of the periods that the candidate lists.
pub spec fn Evidence.is_fitted_as(self, candidate: Candidate, star: Ephemeris) -> Bool {
  candidate.periods.holds(star.period)
    and @is_fitted_by(Explanation { star, cycles: candidate.cycles })
}

spec fn has_sightings(theory: Explanation, sightings: [Span]) -> Bool {
  theory.cycles.size == sightings.size
    and every i in 0..sightings.size { theory.star.dims_in(sightings[i], theory.cycles[i]) }
}

pub spec fn has_period(candidates: [Candidate], period: Period) -> Bool {
  any candidate in candidates { candidate.periods.holds(period) }
}

// What it means to be the evidence's candidates, in any order.
pub spec fn Evidence.is_solved_by(self, candidates: [Candidate]) -> Bool {
  (every candidate in candidates { @has_candidate(candidate) }) and @is_all_listed_in(candidates)
}

pub spec fn Evidence.has_candidate(self, candidate: Candidate) -> Bool {
  @is_fitted_throughout(candidate) and @has_regions_of(candidate)
}

// Each of the candidate's periods fits, at its cycle numbers.
pub spec fn Evidence.is_fitted_throughout(self, candidate: Candidate) -> Bool {
  every period: Period {
    if candidate.periods.holds(period) {
      any star: Ephemeris {
        star.period == period and @is_fitted_by(Explanation { star, cycles: candidate.cycles })
      }
    }
  }
}

// The candidate's regions hold every star that fits at its cycle numbers and periods, and no other.
pub spec fn Evidence.has_regions_of(self, candidate: Candidate) -> Bool {
  every star: Ephemeris { candidate.holds(star) == @is_fitted_as(candidate, star) }
}

// Whatever fits is listed, with its cycle numbers.
pub spec fn Evidence.is_all_listed_in(self, candidates: [Candidate]) -> Bool {
  every theory: Explanation {
    if @is_fitted_by(theory) and theory.cycles[0] == 0 {
      any candidate in candidates { lists(candidate, theory.cycles, theory.star.period) }
    }
  }
}

// Returns the candidates, with the shortest period first. It fails with TooMuch if there are too
// many, or if finding them is too much work.
pub fn solve(evidence: Evidence, limits: Budget = search_budget) -> List<Candidate> {
  claim if succeeds { evidence.is_solved_by(result) }
  claim if succeeds {
    result.sorted((a, b) => a.periods.shortest.is_below(b.periods.shortest))
  }

  claim if succeeds { result.size <= 100_000 }

  var allowed = limits
  var candidates = find_candidates(evidence, edit allowed)
  if candidates.size > most_candidates { fail TooMuch {} }
  sort_by_period(edit candidates)
  candidates
}

// Returns the candidates in order of their cycle numbers, however many there are.
pub fn find_candidates(evidence: Evidence, edit allowed: Budget) -> List<Candidate> {
  claim if succeeds { evidence.is_solved_by(result) }

  branches = search(evidence, edit allowed)
  spec found = branches
  candidates = gathered(branches)
  proof every_period_fits(evidence, found, candidates)
  proof regions_are_exact(evidence, found, candidates)
  candidates
}

pub fn sort_by_period(edit candidates: List<Candidate>) {
  candidates.sort_with((a, b) => a.periods.shortest.is_below(b.periods.shortest))
}

pub spec fn lists(candidate: Candidate, cycles: [Int], period: Period) -> Bool {
  candidate.cycles == cycles and candidate.periods.holds(period)
}

spec fn allows(branches: [Branch], theory: Explanation) -> Bool {
  any branch in branches {
    branch.cycles == theory.cycles and branch.region.holds(theory.star)
  }
}

fn search(evidence: Evidence, edit allowed: Budget) -> List<Branch> {
  claim fails or every theory: Explanation {
    allows(result, theory) == (evidence.is_fitted_by(theory) and theory.cycles[0] == 0)
  }

  prove every star: Ephemeris {
    every stretch in evidence.quiet {
      if star.period.numerator > 0 and star.is_quiet_in(stretch) { outlasts(star.period, stretch) }
    }
  } by {
    quiet_needs_a_long_period(star, stretch)
  }

  periods = evidence.periods_to_search() else return []
  branches = with_sightings(periods, evidence.sightings, edit allowed)
  without_quiet(branches, evidence.quiet, edit allowed)
}

fn with_sightings(periods: Periods, sightings: [Span], edit allowed: Budget) -> List<Branch> {
  require sightings.size > 0
  claim fails or every theory: Explanation {
    allows(result, theory)
      == (periods.holds(theory.star.period)
        and has_sightings(theory, sightings)
        and theory.cycles[0] == 0)
  }

  var branches: List<Branch> = [Branch { cycles: [0], region: Region(periods, sightings[0]) }]
  for index in 1..sightings.size {
    invariant every theory: Explanation {
      allows(branches, theory)
        == (periods.holds(theory.star.period)
          and has_sightings(theory, sightings[..index])
          and theory.cycles[0] == 0)
    }

    branches = after_sighting(branches, sightings[index], edit allowed)
  }

  branches
}

fn without_quiet(take branches: List<Branch>, quiet: [Span], edit allowed: Budget) -> List<Branch> {
  claim fails or every theory: Explanation {
    allows(result, theory)
      == (allows(old branches, theory)
        and every stretch in quiet { theory.star.is_quiet_in(stretch) })
  }

  for stretch in quiet { branches = after_quiet(branches, stretch, edit allowed) }
  branches
}

// No period can be shorter than a quiet stretch. The search would find that out by itself, but
// short periods are most of its work.
fn Evidence.periods_to_search(self) -> Periods? {
  claim every period: Period {
    (result is some(kept) and kept.holds(period))
      == (@periods.holds(period) and every stretch in @quiet { outlasts(period, stretch) })
  }

  var periods = @periods
  for done, stretch in @quiet {
    invariant every period: Period {
      periods.holds(period)
        == (@periods.holds(period) and every each in @quiet[..done] { outlasts(period, each) })
    }

    periods = try periods.limited(-1, -stretch.length())
  }

  periods
}

spec fn outlasts(period: Period, stretch: Span) -> Bool {
  period.fits_within(-1, stretch.start - stretch.end)
}

fn after_sighting(branches: [Branch], sighting: Span, edit allowed: Budget) -> List<Branch> {
  claim fails or every theory: Explanation {
    allows(result, theory)
      == (theory.cycles.size > 0
        and allows(branches, earlier(theory))
        and ends_in(theory, sighting))
  }

  allowed.begin_step()
  branches.flat_map(branch => {
    allowed.spend(branch.work_to_split(Clue.seen(sighting)))
    branch.seen_in(sighting)
  })
}

fn branch_size(cycles: [Int], region: Region) -> Int {
  work_to_try + cycles.size + region.bound_count()
}

// Each cycle that's tried may copy the branch.
fn Branch.work_to_split(self, clue: Clue) -> i128 {
  (first, last) = @region.cycles_for(clue)
  i128(last - first + 1) * branch_size(@cycles, @region)
}

spec fn earlier(theory: Explanation) -> Explanation {
  require theory.cycles.size > 0

  Explanation { star: theory.star, cycles: theory.cycles[..theory.cycles.size - 1] }
}

spec fn ends_in(theory: Explanation, sighting: Span) -> Bool {
  require theory.cycles.size > 0

  theory.star.dims_in(sighting, theory.cycles[theory.cycles.size - 1])
}

fn Branch.seen_in(self, sighting: Span) -> List<Branch> {
  claim every theory: Explanation {
    allows(result, theory)
      == (theory.cycles.size > 0
        and @cycles == earlier(theory).cycles
        and @region.holds(theory.star)
        and ends_in(theory, sighting))
  }

  parts = @region.split(Clue.seen(sighting))
  parts.map(part => Branch { cycles: @cycles + [part.cycle], region: part.region })
}

fn after_quiet(branches: [Branch], stretch: Span, edit allowed: Budget) -> List<Branch> {
  claim fails or every theory: Explanation {
    allows(result, theory) == (allows(branches, theory) and theory.star.is_quiet_in(stretch))
  }

  allowed.begin_step()
  branches.flat_map(branch => {
    allowed.spend(branch.work_to_split(Clue.quiet(stretch)))
    branch.quiet_in(stretch)
  })
}

fn Branch.quiet_in(self, stretch: Span) -> List<Branch> {
  claim every theory: Explanation {
    allows(result, theory)
      == (@cycles == theory.cycles
        and @region.holds(theory.star)
        and theory.star.is_quiet_in(stretch))
  }

  parts = @region.split(Clue.quiet(stretch))
  prove every star: Ephemeris {
    if @region.holds(star) {
      star.is_quiet_in(stretch) == any part in parts { part.region.holds(star) }
    }
  } by {
    if @region.holds(star) { quiet_is_a_clue(star, stretch) }
  }

  parts.map(part => Branch { cycles: @cycles, region: part.region })
}

// Makes one candidate of the branches that have the same cycles, and whose periods meet.
fn gathered(take branches: List<Branch>) -> List<Candidate> {
  claim every theory: Explanation {
    (any candidate in result { lists(candidate, theory.cycles, theory.star.period) })
      == (any branch in old branches {
        branch.cycles == theory.cycles and branch.region.periods.holds(theory.star.period)
      })
  }

  claim every theory: Explanation { explains(result, theory) == allows(old branches, theory) }
  claim every candidate in result { keeps_to_its_periods(candidate) }
  claim are_apart(result)
  claim every candidate in result {
    any branch in old branches { branch.cycles == candidate.cycles }
  }

  prove is_strict_weak_order(branches, comes_before)
  branches.sort_with(comes_before)
  var candidates = List<Candidate>()
  for done, branch in branches {
    invariant every theory: Explanation {
      (any candidate in candidates { lists(candidate, theory.cycles, theory.star.period) })
        == (any each in branches[..done] {
          each.cycles == theory.cycles and each.region.periods.holds(theory.star.period)
        })
    }

    invariant every theory: Explanation {
      explains(candidates, theory) == allows(branches[..done], theory)
    }

    invariant every candidate in candidates { keeps_to_its_periods(candidate) }
    invariant are_apart(candidates)
    invariant if candidates.last() is some(last) {
      done > 0
        and last.cycles == branches[done - 1].cycles
        and last.periods.shortest.is_at_most(branches[done - 1].region.periods.shortest)
    }

    if candidates.last() is some(last)
        and last.cycles == branch.cycles
        and last.periods.joined(branch.region.periods) is some(periods) {
      edit candidate = candidates[candidates.size - 1]
      candidate.periods = periods
      candidate.regions.push(branch.region)
    } else {
      next = Candidate {
        cycles: branch.cycles,
        periods: branch.region.periods,
        regions: [branch.region],
      }

      proof stay_apart(candidates, next)
      candidates.push(next)
    }
  }

  candidates
}

fn comes_before(a: Branch, b: Branch) -> Bool {
  if a.cycles != b.cycles { return a.cycles < b.cycles }
  a.region.periods.shortest.is_below(b.region.periods.shortest)
}

// The harm that must never happen. If her sightings are true, and the star never dimmed while she
// watched in vain, then its period is listed. That's so whatever it did at any other time, and
// however the quiet stretches were joined.
pub proof fn true_evidence_keeps_the_period(evidence: Evidence, star: Ephemeris) {
  claim if evidence.is_true_of(star) and solve(evidence) returns candidates {
    any candidate in candidates { candidate.periods.holds(star.period) }
  }

  true_evidence_is_fitted(evidence, star)
}

pub proof fn true_evidence_is_fitted(evidence: Evidence, star: Ephemeris) {
  claim if evidence.is_true_of(star) {
    any theory: Explanation {
      evidence.is_fitted_by(theory) and theory.cycles[0] == 0 and theory.star.period == star.period
    }
  }

  if evidence.is_true_of(star) {
    cycles = evidence.sightings.map(sighting => first_cycle_from(star, sighting.start))
    truth = Explanation { star, cycles }

    prove every run in evidence.quiet { star.is_quiet_in(run) } by { quiet_throughout(star, run) }
    can_count_from_the_first(evidence, truth)
  }
}

pub spec fn Evidence.is_true_of(self, star: Ephemeris) -> Bool {
  @periods.holds(star.period)
    and (every sighting in @sightings {
      any cycle: Cycle { star.dims_in(sighting, cycle.number) }
    })
    and every time: Int {
      if covers(@quiet, time) { is_in_a_quiet_stretch(star, time) }
    }
}

spec fn is_in_a_quiet_stretch(star: Ephemeris, time: Int) -> Bool {
  any stretch: Span {
    stretch.start <= time < stretch.end and star.never_dims_in(stretch)
  }
}
