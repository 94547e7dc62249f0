// Carries what's proved of the search's list of repetitions over to the weeks of one load.
part of repetitions

spec fn are_sorted(slots: [Slot]) -> Bool {
  every j in 0..slots.size {
    every i in 0..j { slots[i].workout < slots[j].workout }
  }
}

spec fn have_same_sets(slots: [Slot]) -> Bool {
  every slot in slots { slot.workout.sets == slots[0].workout.sets }
}

// Each step has a slot, and each slot has the tightest limits of its steps.
spec fn stand_for(slots: [Slot], steps: [Step]) -> Bool {
  (every step in steps {
    any slot in slots {
      slot.workout == workout_of(step)
        and step.min_reps <= slot.min_reps
        and slot.max_reps <= step.max_reps
    }
  })
    and every slot in slots {
      (any step in steps {
        slot.workout == workout_of(step) and step.min_reps == slot.min_reps
      })
        and any step in steps {
          slot.workout == workout_of(step) and step.max_reps == slot.max_reps
        }
    }
}

spec fn Slot.reps_in(self, reps: Map<Workout, Count>) -> Int { reps.get(@workout) else 0 }

// This is `is_allowed`, for slots.
spec fn suits(reps: Map<Workout, Count>, slots: [Slot]) -> Bool {
  every a in slots {
    a.min_reps <= a.reps_in(reps) <= a.max_reps and every b in slots {
      keeps_order(a.workout, a.reps_in(reps), b.workout, b.reps_in(reps))
    }
  }
}

// This is `ties_within`, for slots.
spec fn slots_tie_within(
  reps: Map<Workout, Count>,
  others: Map<Workout, Count>,
  slots: [Slot],
) -> Bool {
  every a in slots {
    every b in slots {
      if a.workout.sets == b.workout.sets and a.reps_in(reps) == b.reps_in(reps) {
        a.reps_in(others) == b.reps_in(others)
      }
    }
  }
}

// This is `tells_apart`, for slots.
spec fn keeps_apart(reps: Map<Workout, Count>, slots: [Slot]) -> Bool {
  opaque
  suits(reps, slots)
    and (every slot in slots {
      any other in slots {
        other.workout.sets == slot.workout.sets and other.reps_in(reps) == slot.workout.reps
      }
    })
    and every rival: Map<Workout, Count> {
      if suits(rival, slots) and slots_tie_within(rival, reps, slots) {
        slots_tie_within(reps, rival, slots)
      }
    }
}

// This is `puts_in_order`, for slots.
spec fn orders(reps: Spread, slots: [Slot]) -> Bool {
  every a in slots {
    a.min_reps <= a.reps_in(reps) <= a.max_reps and every b in slots {
      if ranks_below(a.workout, b.workout) { a.reps_in(reps) < b.reps_in(reps) }
    }
  }
}

// This is `changes_only_for_order`, for slots.
spec fn moves_only_for_order(reps: Spread, slots: [Slot]) -> Bool {
  every a in slots {
    a.reps_in(reps) == a.workout.reps
      or any b in slots { clashes(a.workout, b.workout, b.reps_in(reps)) }
  }
}

spec fn has_no_order(slots: [Slot]) -> Bool {
  every rival: Spread { not orders(rival, slots) }
}

// This is `is_right_for`, for slots.
spec fn is_settled(reps: Spread, slots: [Slot]) -> Bool {
  opaque
  (orders(reps, slots) and moves_only_for_order(reps, slots))
    or (keeps_apart(reps, slots) and has_no_order(slots))
}

// If every tie between neighbors is one in `others` too, so is every tie.
proof fn ties_spread(list: [Int], others: [Int], slots: [Slot]) {
  require fits(list, slots), others.size == list.size
  require every at in 1..list.size {
    if list[at - 1] == list[at] { others[at - 1] == others[at] }
  }

  claim every j in 0..list.size {
    every i in 0..j {
      if list[i] == list[j] { others[i] == others[j] }
    }
  }

  rises(list, slots)
}

proof fn settles_apart(reps: Map<Workout, Count>, list: [Int], slots: [Slot]) {
  require are_sorted(slots), have_same_sets(slots), fits(list, slots)
  require every at, slot in slots { slot.reps_in(reps) == list[at] }
  require every slot in slots { list.has(slot.workout.reps) }
  require has_no_needless_tie(list, slots), has_no_order(slots)
  claim is_settled(reps, slots)

  rises(list, slots)
  prove every rival: Map<Workout, Count> {
    if suits(rival, slots) and slots_tie_within(rival, reps, slots) {
      slots_tie_within(reps, rival, slots)
    }
  } by {
    prove every at in 1..slots.size {
      if slots[at - 1].reps_in(rival) == slots[at].reps_in(rival) { list[at - 1] == list[at] }
    }

    ties_spread(list, slots.map(slot => slot.reps_in(rival)), slots)
  }

  prove keeps_apart(reps, slots)
}

proof fn stays_settled(before: Map<Workout, Count>, after: Map<Workout, Count>, slots: [Slot]) {
  require is_settled(before, slots)
  require every slot in slots { slot.reps_in(after) == slot.reps_in(before) }
  claim is_settled(after, slots)

  prove if keeps_apart(before, slots) { keeps_apart(after, slots) }
}

proof fn allowed_alike(reps: Map<Workout, Count>, slots: [Slot], steps: [Step]) {
  require stand_for(slots, steps)
  claim if suits(reps, slots) { is_allowed(reps, steps) }
  claim if is_allowed(reps, steps) { suits(reps, slots) }
}

proof fn tie_alike(
  reps: Map<Workout, Count>,
  others: Map<Workout, Count>,
  slots: [Slot],
  steps: [Step],
) {
  require stand_for(slots, steps)
  claim if slots_tie_within(reps, others, slots) { ties_within(reps, others, steps) }
  claim if ties_within(reps, others, steps) { slots_tie_within(reps, others, slots) }
}

proof fn steps_are_told_apart(reps: Map<Workout, Count>, slots: [Slot], steps: [Step]) {
  require keeps_apart(reps, slots), stand_for(slots, steps)
  claim tells_apart(reps, steps)

  allowed_alike(reps, slots, steps)
  prove every rival: Map<Workout, Count> {
    if is_allowed(rival, steps) and ties_within(rival, reps, steps) {
      ties_within(reps, rival, steps)
    }
  } by {
    allowed_alike(rival, slots, steps)
    tie_alike(rival, reps, slots, steps)
    tie_alike(reps, rival, slots, steps)
  }
}

proof fn order_alike(reps: Spread, slots: [Slot], steps: [Step]) {
  require stand_for(slots, steps)
  claim if orders(reps, slots) { puts_in_order(reps, steps) }
  claim if puts_in_order(reps, steps) { orders(reps, slots) }
  claim if moves_only_for_order(reps, slots) { changes_only_for_order(reps, steps) }
}

proof fn steps_are_right(reps: Spread, slots: [Slot], steps: [Step]) {
  require is_settled(reps, slots), stand_for(slots, steps)
  claim is_right_for(reps, steps)

  if has_no_order(slots) {
    steps_are_told_apart(reps, slots, steps)
    prove every rival: Spread { not puts_in_order(rival, steps) }
  } else {
    order_alike(reps, slots, steps)
  }
}

// Workouts with different sets have nothing to do with each other.
proof fn all_sets_settled(
  reps: Spread,
  groups: Map<Count, List<Slot>>,
  slots: [Slot],
  steps: [Step],
) {
  require stand_for(slots, steps)
  require every slot in slots {
    groups.get(slot.workout.sets) is some(group) and group.has(slot)
  }

  require every sets, group in groups {
    is_settled(reps, group)
      and every slot in group { slot.workout.sets == sets and slots.has(slot) }
  }

  claim is_spread(reps, steps)

  prove every sets, group in groups { is_right_for(reps, with_sets(steps, sets)) } by {
    steps_are_right(reps, group, with_sets(steps, sets))
  }
}
