// Limits time and memory by counting work, so that every machine gives up on the same logs.
// slow/runaway.py checks what the counts come to in seconds and bytes.
//
// Each job has its own budget, and says there what it pays for: solver.stet finds the candidates,
// near_miss.stet finds the near misses, and planner.stet chooses a window. All three mostly try the
// cycles that could fall at some time, in each region that's still open.

// A unit of work is reading or copying one of a region's bounds, or one cycle number. Besides
// those, a try has to keep and perhaps sort its result, which costs about this many units.
pub const work_to_try = 8

pub data TooMuch {}

// `total` limits the time. `per_step` limits the memory, since only a step or two is held at once.
pub data Budget { total: Int, per_step: Int, spent: Int = 0, spent_in_step: Int = 0 }

pub fn Budget.begin_step(edit self) { @spent_in_step = 0 }

// Pays for work before it's done. More passes over it take more time, but no more memory.
pub fn Budget.spend(edit self, work: i128, passes: Int = 1) {
  if @spent + work * passes > @total or @spent_in_step + work > @per_step { fail TooMuch {} }
  @spent += Int(work * passes)
  @spent_in_step += Int(work)
}

// Pays for work that needs no memory of its own.
pub fn Budget.spend_time(edit self, work: i128) {
  if @spent + work > @total { fail TooMuch {} }
  @spent += Int(work)
}

// Takes the room for something that's held to the end away from every later step.
pub fn Budget.set_aside(edit self, size: Int) {
  if size > @per_step { fail TooMuch {} }
  @per_step -= size
}
