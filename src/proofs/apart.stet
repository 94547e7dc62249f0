// Why the cheapest repetitions near the plan tell apart all the weeks that can be, and change no
// others.
part of repetitions

// `reps` has a number for each slot, within its limits and in order with the one before.
spec fn fits(reps: [Int], slots: [Slot]) -> Bool {
  reps.size == slots.size
    and (every at in 0..slots.size { slots[at].min_reps <= reps[at] <= slots[at].max_reps })
    and every at in 1..slots.size { may_follow(reps[at - 1], reps[at], can_tie(slots, at)) }
}

// An order between neighbors is an order between any two.
proof fn rises(reps: [Int], slots: [Slot]) {
  require fits(reps, slots)
  claim every j in 0..slots.size {
    every i in 0..j {
      may_follow(reps[i], reps[j], slots[i].workout.reps == slots[j].workout.reps)
    }
  }
}

spec fn Slot.is_near(self, reps: Int, reach: Int) -> Bool {
  @min_reps <= reps <= @max_reps and @workout.reps - reach <= reps <= @workout.reps + reach
}

spec fn are_near_plan(stages: [Stage], slots: [Slot]) -> Bool {
  stages.size == slots.size and every at, stage in stages {
    stage.slot == slots[at] and stage.may_tie == can_tie(slots, at) and every reps: Count {
      stage.options.has(reps) == slots[at].is_near(reps, slots.size - 1)
    }
  }
}

spec fn is_best(reps: [Int], stages: [Stage], slots: [Slot]) -> Bool {
  are_sorted(slots)
    and have_same_sets(slots)
    and are_near_plan(stages, slots)
    and fits(reps, slots)
    and is_cheapest(reps, stages)
}

proof fn is_in_reach(reps: [Int], stages: [Stage], slots: [Slot]) {
  require are_near_plan(stages, slots), fits(reps, slots)
  require every at, slot in slots { slot.is_near(reps[at], slots.size - 1) }
  claim is_way(reps, stages)
}

// So a slot that has moved is up against a neighbor, and so on back to its planned repetitions.
proof fn is_taken(reps: [Int], stages: [Stage], slots: [Slot], at: Size, wanted: Int) {
  require is_best(reps, stages, slots), at < slots.size
  require slots[at].workout.reps <= wanted <= reps[at]
    or reps[at] <= wanted <= slots[at].workout.reps
  decreases if wanted < reps[at] { at + 1 } else if wanted > reps[at] { slots.size - at } else { 0 }
  claim reps.has(wanted)

  if wanted == reps[at] { return }
  if wanted < reps[at] and last_of(reps, at) >= reps[at] - 1 {
    is_taken(reps, stages, slots, at - 1, wanted)
  } else if wanted > reps[at] and at + 1 < slots.size and reps[at + 1] <= reps[at] + 1 {
    is_taken(reps, stages, slots, at + 1, wanted)
  } else {
    nearer = if wanted < reps[at] { reps[at] - 1 } else { reps[at] + 1 }
    is_in_reach(reps.with_item_at(at, nearer), stages, slots)
    nearer_is_cheaper(reps, stages, at, nearer, slots.size)
  }
}

proof fn planned_reps_are_taken(reps: [Int], stages: [Stage], slots: [Slot]) {
  require is_best(reps, stages, slots)
  claim every slot in slots { reps.has(slot.workout.reps) }

  prove every at, slot in slots { reps.has(slot.workout.reps) } by {
    is_taken(reps, stages, slots, at, slot.workout.reps)
  }
}

proof fn plan_fits(stages: [Stage], slots: [Slot]) {
  require are_sorted(slots), have_same_sets(slots)
  require are_near_plan(stages, slots)
  claim not has_no_way(stages)

  is_in_reach(slots.map(slot => slot.workout.reps), stages, slots)
}

// Whether `rival` is allowed, and has no tie that `reps` doesn't have.
spec fn is_no_worse(rival: Spread, reps: [Int], slots: [Slot]) -> Bool {
  reps.size == slots.size and slots_allow(rival, slots) and every at in 1..slots.size {
    if slots[at - 1].reps_in(rival) == slots[at].reps_in(rival) { reps[at - 1] == reps[at] }
  }
}

spec fn has_all_ties(rival: Spread, reps: [Int], slots: [Slot]) -> Bool {
  reps.size == slots.size and every at in 1..slots.size {
    if reps[at - 1] == reps[at] { slots[at - 1].reps_in(rival) == slots[at].reps_in(rival) }
  }
}

// No repetitions that are allowed, however far from the plan, break a tie without making another.
spec fn has_no_needless_tie(reps: [Int], slots: [Slot]) -> Bool {
  every rival: Spread {
    if is_no_worse(rival, reps, slots) { has_all_ties(rival, reps, slots) }
  }
}

// Brings `rival` into the search's reach. Both bounds rise from slot to slot, so this makes no tie.
spec fn drawn_in(rival: Spread, slots: [Slot]) -> [Int] {
  range_list(0, slots.size).map(at => {
    planned = slots[at].workout.reps
    max(min(slots[at].reps_in(rival), planned + at), planned - (slots.size - 1 - at))
  })
}

proof fn fewer_ties_are_cheaper(fewer: [Int], reps: [Int], stages: [Stage], count: Size) {
  require is_way(fewer, stages), is_way(reps, stages), count <= stages.size
  require every at in 1..stages.size {
    if fewer[at - 1] == fewer[at] { reps[at - 1] == reps[at] }
  }

  claim price(fewer, stages, count).identical <= price(reps, stages, count).identical
  claim if price(fewer, stages, count).identical == price(reps, stages, count).identical {
    every at in 1..count {
      if reps[at - 1] == reps[at] { fewer[at - 1] == fewer[at] }
    }
  }

  if count > 0 { fewer_ties_are_cheaper(fewer, reps, stages, count - 1) }
}

proof fn rival_is_no_better(rival: Spread, reps: [Int], stages: [Stage], slots: [Slot]) {
  require is_best(reps, stages, slots), is_no_worse(rival, reps, slots)
  claim has_all_ties(rival, reps, slots)

  near = drawn_in(rival, slots)
  prove every at in 1..slots.size {
    may_follow(slots[at - 1].reps_in(rival), slots[at].reps_in(rival), can_tie(slots, at))
  }

  is_in_reach(near, stages, slots)
  prove every at in 1..slots.size {
    if near[at - 1] == near[at] { slots[at - 1].reps_in(rival) == slots[at].reps_in(rival) }
  }

  is_no_cheaper(near, reps, stages)
  fewer_ties_are_cheaper(near, reps, stages, slots.size)
}

proof fn ties_are_needed(reps: [Int], stages: [Stage], slots: [Slot]) {
  require is_best(reps, stages, slots)
  claim has_no_needless_tie(reps, slots)

  prove every rival: Spread {
    if is_no_worse(rival, reps, slots) { has_all_ties(rival, reps, slots) }
  } by {
    rival_is_no_better(rival, reps, stages, slots)
  }
}
