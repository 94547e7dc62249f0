// Why the search for repetitions keeps its rules.
part of repetitions

// Slots and steps

spec fn are_in_order(slots: [Slot]) -> Bool {
  every j in 0..slots.size {
    every i in 0..j { slots[i].workout < slots[j].workout }
  }
}

spec fn have_same_sets(slots: [Slot]) -> Bool {
  every slot in slots { slot.workout.sets == slots[0].workout.sets }
}

// Each step has a slot, which is no looser than its limits.
spec fn stand_for(slots: [Slot], steps: [Step]) -> Bool {
  every step in steps {
    any slot in slots {
      slot.workout == workout_of(step)
        and step.min_reps <= slot.min_reps
        and slot.max_reps <= step.max_reps
    }
  }
}

spec fn Slot.reps_in(self, reps: Map<Workout, Count>) -> Int { reps.get(@workout) else 0 }

// This is `is_allowed`, for slots.
spec fn suits(reps: Map<Workout, Count>, slots: [Slot]) -> Bool {
  every a in slots {
    a.min_reps <= a.reps_in(reps) <= a.max_reps and every b in slots {
      keeps_order(a.workout, a.reps_in(reps), b.workout, b.reps_in(reps))
    }
  }
}

// The search

spec fn may_follow(before: Int, reps: Int, may_tie: Bool) -> Bool {
  before < reps or (may_tie and before == reps)
}

spec fn follows(choice: Choice, before: [Choice], may_tie: Bool) -> Bool {
  choice.previous < before.size and may_follow(before[choice.previous].reps, choice.reps, may_tie)
}

spec fn are_layers(layers: [List<Choice>], slots: [Slot]) -> Bool {
  layers.size <= slots.size + 1 and every at in 0..layers.size - 1 {
    every choice in layers[at + 1] {
      slots[at].min_reps <= choice.reps <= slots[at].max_reps
        and follows(choice, layers[at], can_tie(slots, at))
    }
  }
}

// `reps` has a number for each slot, within its limits and in order with the one before.
spec fn fits(reps: [Int], slots: [Slot]) -> Bool {
  reps.size == slots.size
    and (every at in 0..slots.size { slots[at].min_reps <= reps[at] <= slots[at].max_reps })
    and every at in 1..slots.size { may_follow(reps[at - 1], reps[at], can_tie(slots, at)) }
}

// An order between neighbors is an order between any two.
proof fn rises(reps: [Int], slots: [Slot]) {
  require fits(reps, slots)
  claim every j in 0..slots.size {
    every i in 0..j {
      may_follow(reps[i], reps[j], slots[i].workout.reps == slots[j].workout.reps)
    }
  }
}
