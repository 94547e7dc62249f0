// Carries what's proved of the search's list of repetitions over to the weeks of one load. Each
// `slots_` rule here is the `steps_` rule of the same name in repetitions.stet.
part of repetitions

spec fn are_sorted(slots: [Slot]) -> Bool {
  every j in 0..slots.size {
    every i in 0..j { slots[i].workout < slots[j].workout }
  }
}

spec fn have_same_sets(slots: [Slot]) -> Bool {
  every slot in slots { slot.workout.sets == slots[0].workout.sets }
}

// Each step has a slot, and each slot has the tightest limits of its steps.
spec fn stand_for(slots: [Slot], steps: [Step]) -> Bool {
  (every step in steps {
    any slot in slots {
      slot.workout == workout_of(step)
        and step.min_reps <= slot.min_reps
        and slot.max_reps <= step.max_reps
    }
  })
    and every slot in slots {
      (any step in steps {
        slot.workout == workout_of(step) and step.min_reps == slot.min_reps
      })
        and any step in steps {
          slot.workout == workout_of(step) and step.max_reps == slot.max_reps
        }
    }
}

spec fn Slot.reps_in(self, reps: Spread) -> Int { reps.get(@workout) else 0 }

spec fn slots_allow(reps: Spread, slots: [Slot]) -> Bool {
  every a in slots {
    a.min_reps <= a.reps_in(reps) <= a.max_reps and every b in slots {
      keeps_order(a.workout, a.reps_in(reps), b.workout, b.reps_in(reps))
    }
  }
}

spec fn slots_tie_within(reps: Spread, others: Spread, slots: [Slot]) -> Bool {
  every a in slots {
    every b in slots {
      if a.workout.sets == b.workout.sets and a.reps_in(reps) == b.reps_in(reps) {
        a.reps_in(others) == b.reps_in(others)
      }
    }
  }
}

spec fn slots_are_told_apart(reps: Spread, slots: [Slot]) -> Bool {
  opaque
  slots_allow(reps, slots)
    and (every slot in slots {
      any other in slots {
        other.workout.sets == slot.workout.sets and other.reps_in(reps) == slot.workout.reps
      }
    })
    and every rival: Spread {
      if slots_allow(rival, slots) and slots_tie_within(rival, reps, slots) {
        slots_tie_within(reps, rival, slots)
      }
    }
}

spec fn slots_are_in_order(reps: Spread, slots: [Slot]) -> Bool {
  every a in slots {
    a.min_reps <= a.reps_in(reps) <= a.max_reps and every b in slots {
      if ranks_below(a.workout, b.workout) { a.reps_in(reps) < b.reps_in(reps) }
    }
  }
}

spec fn slots_change_only_for_order(reps: Spread, slots: [Slot]) -> Bool {
  every a in slots {
    a.reps_in(reps) == a.workout.reps
      or any b in slots { clashes(a.workout, b.workout, b.reps_in(reps)) }
  }
}

spec fn has_no_order(slots: [Slot]) -> Bool {
  every rival: Spread { not slots_are_in_order(rival, slots) }
}

spec fn slots_have_right_reps(reps: Spread, slots: [Slot]) -> Bool {
  opaque
  (slots_are_in_order(reps, slots) and slots_change_only_for_order(reps, slots))
    or (slots_are_told_apart(reps, slots) and has_no_order(slots))
}

// If every tie between neighbors is one in `others` too, so is every tie.
proof fn ties_spread(list: [Int], others: [Int], slots: [Slot]) {
  require fits(list, slots), others.size == list.size
  require every at in 1..list.size {
    if list[at - 1] == list[at] { others[at - 1] == others[at] }
  }

  claim every j in 0..list.size {
    every i in 0..j {
      if list[i] == list[j] { others[i] == others[j] }
    }
  }

  rises(list, slots)
}

proof fn settles_apart(reps: Spread, list: [Int], slots: [Slot]) {
  require are_sorted(slots), have_same_sets(slots), fits(list, slots)
  require every at, slot in slots { slot.reps_in(reps) == list[at] }
  require every slot in slots { list.has(slot.workout.reps) }
  require has_no_needless_tie(list, slots), has_no_order(slots)
  claim slots_have_right_reps(reps, slots)

  rises(list, slots)
  prove every rival: Spread {
    if slots_allow(rival, slots) and slots_tie_within(rival, reps, slots) {
      slots_tie_within(reps, rival, slots)
    }
  } by {
    prove every at in 1..slots.size {
      if slots[at - 1].reps_in(rival) == slots[at].reps_in(rival) { list[at - 1] == list[at] }
    }

    ties_spread(list, slots.map(slot => slot.reps_in(rival)), slots)
  }

  prove slots_are_told_apart(reps, slots)
}

proof fn slots_stay_right(before: Spread, after: Spread, slots: [Slot]) {
  require slots_have_right_reps(before, slots)
  require every slot in slots { slot.reps_in(after) == slot.reps_in(before) }
  claim slots_have_right_reps(after, slots)

  prove if slots_are_told_apart(before, slots) { slots_are_told_apart(after, slots) }
}

proof fn allowed_alike(reps: Spread, slots: [Slot], steps: [Step]) {
  require stand_for(slots, steps)
  claim if slots_allow(reps, slots) { steps_allow(reps, steps) }
  claim if steps_allow(reps, steps) { slots_allow(reps, slots) }
}

proof fn tie_alike(reps: Spread, others: Spread, slots: [Slot], steps: [Step]) {
  require stand_for(slots, steps)
  claim if slots_tie_within(reps, others, slots) { steps_tie_within(reps, others, steps) }
  claim if steps_tie_within(reps, others, steps) { slots_tie_within(reps, others, slots) }
}

proof fn apart_alike(reps: Spread, slots: [Slot], steps: [Step]) {
  require slots_are_told_apart(reps, slots), stand_for(slots, steps)
  claim steps_are_told_apart(reps, steps)

  allowed_alike(reps, slots, steps)
  prove every rival: Spread {
    if steps_allow(rival, steps) and steps_tie_within(rival, reps, steps) {
      steps_tie_within(reps, rival, steps)
    }
  } by {
    allowed_alike(rival, slots, steps)
    tie_alike(rival, reps, slots, steps)
    tie_alike(reps, rival, slots, steps)
  }
}

proof fn order_alike(reps: Spread, slots: [Slot], steps: [Step]) {
  require stand_for(slots, steps)
  claim if slots_are_in_order(reps, slots) { steps_are_in_order(reps, steps) }
  claim if steps_are_in_order(reps, steps) { slots_are_in_order(reps, slots) }
  claim if slots_change_only_for_order(reps, slots) { steps_change_only_for_order(reps, steps) }
}

proof fn steps_are_right(reps: Spread, slots: [Slot], steps: [Step]) {
  require slots_have_right_reps(reps, slots), stand_for(slots, steps)
  claim steps_have_right_reps(reps, steps)

  if has_no_order(slots) {
    apart_alike(reps, slots, steps)
    prove every rival: Spread { not steps_are_in_order(rival, steps) }
  } else {
    order_alike(reps, slots, steps)
  }
}

// Workouts with different sets have nothing to do with each other.
proof fn all_sets_are_right(
  reps: Spread,
  groups: Map<Count, List<Slot>>,
  slots: [Slot],
  steps: [Step],
) {
  require stand_for(slots, steps)
  require every slot in slots {
    groups.get(slot.workout.sets) is some(group) and group.has(slot)
  }

  require every sets, group in groups {
    slots_have_right_reps(reps, group)
      and every slot in group { slot.workout.sets == sets and slots.has(slot) }
  }

  claim is_spread(reps, steps)

  prove every sets, group in groups { steps_have_right_reps(reps, with_sets(steps, sets)) } by {
    steps_are_right(reps, group, with_sets(steps, sets))
  }
}
