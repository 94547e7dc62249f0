// Why slots with the same sets are put in order whenever their limits allow it, and why each change
// is needed for that.
part of repetitions

spec fn are_ranked(slots: [Slot]) -> Bool {
  every j in 0..slots.size {
    every i in 0..j { ranks_below(slots[i].workout, slots[j].workout) }
  }
}

spec fn have_same_slots(ranked: [Slot], slots: [Slot]) -> Bool {
  (every slot in slots { ranked.has(slot) }) and every slot in ranked { slots.has(slot) }
}

// The fewest that the last of the first `count` slots can have, if they rise.
spec fn fewest_reps(slots: [Slot], count: Int) -> Int {
  if count <= 0 or count > slots.size { return 0 }
  max(fewest_reps(slots, count - 1) + 1, slots[count - 1].min_reps)
}

spec fn has_room(slots: [Slot], count: Int) -> Bool {
  count <= slots.size and every at in 0..count { fewest_reps(slots, at + 1) <= slots[at].max_reps }
}

spec fn rises_within_limits(reps: [Int], slots: [Slot]) -> Bool {
  reps.size == slots.size
    and (every at in 0..slots.size { slots[at].min_reps <= reps[at] <= slots[at].max_reps })
    and every at in 1..slots.size { reps[at - 1] < reps[at] }
}

// A slot has its planned repetitions unless a neighbor is in the way.
spec fn moves_only_if_pushed(reps: [Int], slots: [Slot]) -> Bool {
  reps.size == slots.size and every at, slot in slots {
    reps[at] == slot.workout.reps
      or (at > 0 and reps[at - 1] >= slot.workout.reps)
      or (at + 1 < slots.size and reps[at + 1] <= slot.workout.reps)
  }
}

proof fn none_has_fewer(reps: [Int], slots: [Slot], count: Size) {
  require rises_within_limits(reps, slots), count <= slots.size
  claim fewest_reps(slots, count) <= last_of(reps, count) and has_room(slots, count)

  if count > 0 { none_has_fewer(reps, slots, count - 1) }
}

// The proofs need only these starts. That the others make the answer the cheapest is tested.
spec fn has_starts(starts: [Int], slots: [Slot], count: Int) -> Bool {
  count <= slots.size and every at in 0..count {
    starts.has(slots[at].min_reps - at) and starts.has(slots[at].workout.reps - at)
  }
}

// Each stage keeps to its limits, and offers its plan and any run from a slot's lower limit.
spec fn are_on_runs(stages: [Stage], slots: [Slot]) -> Bool {
  stages.size == slots.size and every at, stage in stages {
    slot = slots[at]
    stage.slot == slot
      and not stage.may_tie
      and stage.offers(slot.workout.reps)
      and (every reps in stage.options { slot.min_reps <= reps <= slot.max_reps })
      and every from, other in slots {
        reps = other.min_reps - from + at
        if slot.min_reps <= reps <= slot.max_reps { stage.offers(reps) }
      }
  }
}

proof fn fewest_is_on_a_run(slots: [Slot], at: Size) {
  require at < slots.size
  claim any from in 0..at + 1 {
    fewest_reps(slots, at + 1) == slots[from].min_reps - from + at
  }

  if at > 0 { fewest_is_on_a_run(slots, at - 1) }
}

proof fn fewest_is_a_way(stages: [Stage], slots: [Slot]) {
  require are_on_runs(stages, slots), has_room(slots, slots.size)
  claim not has_no_way(stages)

  prove every at, stage in stages { stage.offers(fewest_reps(slots, at + 1)) } by {
    fewest_is_on_a_run(slots, at)
  }

  has_way(range_list(0, slots.size).map(at => fewest_reps(slots, at + 1)), stages)
}

// If no neighbor were in the way, it would be cheaper to give the slot its planned repetitions.
proof fn is_pushed(reps: [Int], stages: [Stage], at: Size) {
  require is_cheapest(reps, stages), at < stages.size

  spec planned = stages[at].slot.workout.reps

  require stages[at].offers(planned)
  require last_of(reps, at) < planned, at + 1 == stages.size or planned < reps[at + 1]

  claim reps[at] == planned

  if reps[at] != planned { nearer_is_cheaper(reps, stages, at, planned, stages.size) }
}

proof fn cheapest_is_pushed(reps: [Int], stages: [Stage], slots: [Slot]) {
  require are_on_runs(stages, slots), is_cheapest(reps, stages)
  claim rises_within_limits(reps, slots) and moves_only_if_pushed(reps, slots)

  prove every at, slot in slots {
    if last_of(reps, at) < slot.workout.reps
        and (at + 1 == slots.size or slot.workout.reps < reps[at + 1]) {
      reps[at] == slot.workout.reps
    }
  } by {
    is_pushed(reps, stages, at)
  }
}

proof fn settles_in_order(reps: Spread, list: [Int], ranked: [Slot], slots: [Slot]) {
  require are_ranked(ranked), have_same_slots(ranked, slots)
  require rises_within_limits(list, ranked), moves_only_if_pushed(list, ranked)
  require every at, slot in ranked { slot.reps_in(reps) == list[at] }
  claim slots_have_right_reps(reps, slots)

  prove slots_are_in_order(reps, ranked) and slots_change_only_for_order(reps, ranked)
}

proof fn no_room_for_order(ranked: [Slot], slots: [Slot]) {
  require are_ranked(ranked), have_same_slots(ranked, slots), not has_room(ranked, ranked.size)
  claim has_no_order(slots)

  prove every rival: Spread {
    if slots_are_in_order(rival, slots) { has_room(ranked, ranked.size) }
  } by {
    none_has_fewer(ranked.map(slot => slot.reps_in(rival)), ranked, ranked.size)
  }
}
