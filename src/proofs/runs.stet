// Lemmas about where runs are.
part of plan

proof fn run_at(plan: Plan, slots: Row, at: Size) {
  require plan.has_runs_of(slots)
  claim plan.has_run_at(slots, at)
}

proof fn homes_rise(plan: Plan, slots: Row, low: Int, high: Int) {
  require plan.has_runs_of(slots), -1 <= low <= high < row.beyond()
  decreases high - low
  claim plan.home(low) <= plan.home(high)

  if low < high { homes_rise(plan, slots, low, high - 1) }
}

proof fn no_homes_between(slots: Row, low: Int, high: Int) {
  require 0 <= low < high, every home in low + 1..high { not slots.has_run(home) }
  decreases high - low
  claim slots.rank(:home, high) == slots.rank(:home, low) + Int(slots.has_run(low))

  if low + 1 < high { no_homes_between(slots, low, high - 1) }
}

// Counting from the anchor for `home`, each run that starts has the next home that's marked. Once
// `home` has been reached, empty slots may count as starts too.
proof fn starts_match_homes(plan: Plan, slots: Row, home: Size, at: Size) {
  spec anchor = slots.anchor(home)
  spec starts = slots.rank(:start, at + 1) - slots.rank(:start, anchor) - 1
  spec homes = slots.rank(:home, plan.home(at)) - slots.rank(:home, anchor)

  require plan.has_runs_of(slots), 0 <= anchor <= at

  claim if plan.home(at - 1) < home { starts == homes }
  claim if plan.home(at - 1) >= home {
    slots.rank(:start, at) - slots.rank(:start, anchor)
      > slots.rank(:home, home) - slots.rank(:home, anchor)
  }

  if at > anchor {
    run_at(plan, slots, at - 1)
    starts_match_homes(plan, slots, home, at - 1)
    if plan.home(at - 1) < min(home, plan.home(at)) {
      no_homes_between(slots, plan.home(at - 1), plan.home(at))
    }
  }
}

// Counting markers finds the first slot that isn't in an earlier run.
pub proof fn run_start_is_first(plan: Plan, slots: Row, home: Size, at: Size) {
  require plan.has_runs_of(slots), slots.is_run_start(home, at)
  claim plan.home(at - 1) < home <= plan.home(at)

  starts_match_homes(plan, slots, home, at)
  if plan.home(at) < home { prove slots.has_run(plan.home(at)) }
}

// The next run starts where the earlier ones end, or else in its home.
pub proof fn next_run_start(plan: Plan, slots: Row, at: Size, from: Size, home: Size) {
  require plan.has_runs_of(slots), plan.home(at - 1) < from <= plan.home(at)
  require from <= home, slots.has_run(home), every other in from..home { not slots.has_run(other) }
  claim plan.home(max(at, home) - 1) < home and plan.home(max(at, home)) == home

  homes_rise(plan, slots, at, max(at, home))
}
