// Carries what's proved of the search's list of repetitions over to the weeks of one load.
part of repetitions

spec fn are_in_order(slots: [Slot]) -> Bool {
  every j in 0..slots.size {
    every i in 0..j { slots[i].workout < slots[j].workout }
  }
}

spec fn have_same_sets(slots: [Slot]) -> Bool {
  every slot in slots { slot.workout.sets == slots[0].workout.sets }
}

// Each step has a slot, and each slot has the tightest limits of its steps.
spec fn stand_for(slots: [Slot], steps: [Step]) -> Bool {
  (every step in steps {
    any slot in slots {
      slot.workout == workout_of(step)
        and step.min_reps <= slot.min_reps
        and slot.max_reps <= step.max_reps
    }
  })
    and every slot in slots {
      (any step in steps {
        slot.workout == workout_of(step) and step.min_reps == slot.min_reps
      })
        and any step in steps {
          slot.workout == workout_of(step) and step.max_reps == slot.max_reps
        }
    }
}

spec fn Slot.reps_in(self, reps: Map<Workout, Count>) -> Int { reps.get(@workout) else 0 }

// This is `is_allowed`, for slots.
spec fn suits(reps: Map<Workout, Count>, slots: [Slot]) -> Bool {
  every a in slots {
    a.min_reps <= a.reps_in(reps) <= a.max_reps and every b in slots {
      keeps_order(a.workout, a.reps_in(reps), b.workout, b.reps_in(reps))
    }
  }
}

// This is `is_spread`, for slots.
spec fn is_settled(reps: Map<Workout, Count>, slots: [Slot]) -> Bool {
  opaque
  suits(reps, slots) and every slot in slots {
    any other in slots {
      other.workout.sets == slot.workout.sets and other.reps_in(reps) == slot.workout.reps
    }
  }
}

proof fn settles(reps: Map<Workout, Count>, list: [Int], slots: [Slot]) {
  require are_in_order(slots), have_same_sets(slots), fits(list, slots)
  require every at, slot in slots { slot.reps_in(reps) == list[at] }
  require every slot in slots { list.has(slot.workout.reps) }
  claim is_settled(reps, slots)

  rises(list, slots)
}

proof fn stays_settled(before: Map<Workout, Count>, after: Map<Workout, Count>, slots: [Slot]) {
  require is_settled(before, slots)
  require every slot in slots { slot.reps_in(after) == slot.reps_in(before) }
  claim is_settled(after, slots)
}

// Workouts with different sets have nothing to do with each other.
proof fn all_sets_settled(
  reps: Map<Workout, Count>,
  groups: Map<Count, List<Slot>>,
  slots: [Slot],
) {
  require every slot in slots {
    groups.get(slot.workout.sets) is some(group) and group.has(slot)
  }

  require every sets, group in groups {
    is_settled(reps, group)
      and every slot in group { slot.workout.sets == sets and slots.has(slot) }
  }

  claim is_settled(reps, slots)
}

proof fn steps_are_spread(reps: Map<Workout, Count>, slots: [Slot], steps: [Step]) {
  require is_settled(reps, slots), stand_for(slots, steps)
  claim is_spread(reps, steps)
}
