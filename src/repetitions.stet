// Changes the repetitions of the weeks that were rounded to one load. Those with the same sets are
// put in order if the coach's limits allow that, and are otherwise only told apart.
//
// A rule has one name, after what it's stated of: the `weeks_` of a card in weeks.stet, the plan's
// `steps_` here, and the search's `slots_` in the proofs.
part proofs/apart, proofs/order, proofs/repetitions, proofs/search

import ./plan { Count, Step }
import ./weights { Percent, Weight }

// What the plan asks of a week. Weeks that share one were meant to be identical, and stay so.
// Among those with the same sets, the order is from the easiest at a given load to the hardest.
pub data Workout { sets: Count, reps: Count, percent: Percent }

Workout is Ordered

pub fn workout_of(step: Step) -> Workout {
  Workout { sets: step.sets, reps: step.reps, percent: step.percent }
}

// The repetitions for each workout of one load.
pub type Spread = Map<Workout, Count>

pub spec fn reps_for(step: Step, reps: Spread) -> Int { reps.get(workout_of(step)) else 0 }

// Of two weeks with one load, `a` has no more repetitions than `b` if it was planned as no harder,
// and fewer if it was planned with fewer.
pub spec fn keeps_order(a: Workout, a_reps: Int, b: Workout, b_reps: Int) -> Bool {
  if a.sets != b.sets or a.reps > b.reps { return true }
  if a.reps < b.reps { return a_reps < b_reps }
  a.percent > b.percent or a_reps <= b_reps
}

// `reps` keeps the coach's limits and the plan's order, for weeks that have one load.
pub spec fn steps_allow(reps: Spread, steps: [Step]) -> Bool {
  every a in steps {
    a.min_reps <= reps_for(a, reps) <= a.max_reps and every b in steps {
      keeps_order(workout_of(a), reps_for(a, reps), workout_of(b), reps_for(b, reps))
    }
  }
}

// A week's planned repetitions are still its own, or else those of a week that it has to differ
// from.
pub spec fn steps_change_only_to_differ(reps: Spread, steps: [Step]) -> Bool {
  every step in steps {
    any other in steps {
      other.sets == step.sets and reps_for(other, reps) == step.reps
    }
  }
}

// Any two weeks that are identical with `reps` are identical with `others` too.
pub spec fn steps_tie_within(reps: Spread, others: Spread, steps: [Step]) -> Bool {
  every a in steps {
    every b in steps {
      if a.sets == b.sets and reps_for(a, reps) == reps_for(b, reps) {
        reps_for(a, others) == reps_for(b, others)
      }
    }
  }
}

// What's promised for weeks with one load and sets that can't be in order.
pub spec fn steps_are_told_apart(reps: Spread, steps: [Step]) -> Bool {
  opaque
  steps_allow(reps, steps) and steps_change_only_to_differ(reps, steps) and every rival: Spread {
    if steps_allow(rival, steps) and steps_tie_within(rival, reps, steps) {
      steps_tie_within(reps, rival, steps)
    }
  }
}

// Of two weeks that are in order, the one that ranks below the other has fewer repetitions.
pub spec fn ranks_below(a: Workout, b: Workout) -> Bool {
  a.percent < b.percent or (a.percent == b.percent and a.reps < b.reps)
}

// `reps` keeps the coach's limits and puts these weeks in order.
pub spec fn steps_are_in_order(reps: Spread, steps: [Step]) -> Bool {
  every a in steps {
    a.min_reps <= reps_for(a, reps) <= a.max_reps and every b in steps {
      if ranks_below(workout_of(a), workout_of(b)) { reps_for(a, reps) < reps_for(b, reps) }
    }
  }
}

// Whether `a`, with its planned repetitions, would be out of order with `b`.
pub spec fn clashes(a: Workout, b: Workout, b_reps: Int) -> Bool {
  (ranks_below(a, b) and a.reps >= b_reps) or (ranks_below(b, a) and b_reps >= a.reps)
}

pub spec fn steps_change_only_for_order(reps: Spread, steps: [Step]) -> Bool {
  every a in steps {
    reps_for(a, reps) == a.reps
      or any b in steps { clashes(workout_of(a), workout_of(b), reps_for(b, reps)) }
  }
}

// What's promised for weeks with one load and sets.
pub spec fn steps_have_right_reps(reps: Spread, steps: [Step]) -> Bool {
  opaque
  (steps_are_in_order(reps, steps) and steps_change_only_for_order(reps, steps))
    or (steps_are_told_apart(reps, steps)
      and every rival: Spread { not steps_are_in_order(rival, steps) })
}

pub spec fn with_sets(steps: [Step], sets: Count) -> [Step] {
  claim every step in steps { step.sets != sets or result.has(step) }
  claim every step in result { step.sets == sets and steps.has(step) }

  steps.filter(step => step.sets == sets)
}

// All that `spread` promises.
pub spec fn is_spread(reps: Spread, steps: [Step]) -> Bool {
  opaque
  every step in steps { steps_have_right_reps(reps, with_sets(steps, step.sets)) }
}

// An earlier field matters more than all the later ones. Putting one week in order can change
// nearly as many repetitions as an Int holds.
data Cost {
  identical: Int = 0,
  against_rounding: i128 = 0,  // repetitions changed that don't make up for the load's rounding
  changed: i128 = 0,
  removed: i128 = 0,
}

Cost is Ordered

// A workout, the limits that all of its weeks allow, and how its load was rounded.
data Slot {
  workout: Workout,
  min_reps: Count,
  max_reps: Count,
  is_load_under: Bool,
  is_load_over: Bool,
} where min_reps <= workout.reps <= max_reps

// One step of the search. The slot gets one of `options`, which has to be more than the slot before
// it gets, or may be as many if `may_tie`.
data Stage { slot: Slot, options: List<Count>, may_tie: Bool }

// The cheapest way to give a workout `reps`. `previous` is the choice for the workout before it.
data Choice { reps: Int, cost: Cost, previous: Size }

fn Cost.with_change(self, change: Int, slot: Slot) -> Cost {
  makes_up = if change > 0 { slot.is_load_under } else { slot.is_load_over }
  Cost {
    identical: @identical,
    against_rounding: @against_rounding + (if makes_up { 0 } else { change.abs() }),
    changed: @changed + change.abs(),
    removed: @removed + max(-change, 0),
  }
}

// Returns a slot for each workout, in order.
fn slots_of(steps: [Step], load: Weight, best: Weight) -> List<Slot> {
  claim are_sorted(result) and stand_for(result, steps)

  in_order = steps.sorted_by(step => workout_of(step))
  var slots = List<Slot>()
  for at, step in in_order {
    invariant are_sorted(slots) and stand_for(slots, in_order[..at])

    workout = workout_of(step)
    if edit slots.last() is some(slot) and slot.workout == workout {
      slot.min_reps = max(slot.min_reps, step.min_reps)
      slot.max_reps = min(slot.max_reps, step.max_reps)
    } else {
      slots.push(Slot {
        workout,
        min_reps: step.min_reps,
        max_reps: step.max_reps,
        is_load_under: weights.precise(load) < step.target(best),
        is_load_over: weights.precise(load) > step.target(best),
      })
    }
  }

  slots
}

// Returns the repetitions that are within the limits, and at most `reach` from the plan.
fn Slot.allowed_reps(self, reach: Size) -> List<Count> {
  claim result.strictly_sorted((a, b) => a < b)
  claim every reps: Count { result.has(reps) == @is_near(reps, reach) }

  planned = @workout.reps
  fewer = min(reach, planned - @min_reps)
  more = min(reach, @max_reps - planned)
  options: List<Count> = List.filled_by(fewer + more + 1, at => planned - fewer + at)
  prove every reps: Count {
    if @is_near(reps, reach) { options[reps - planned + fewer] == reps }
  }

  options
}

// Returns the cheapest way to reach each of `options` from `choices`, which both rise.
fn follow(choices: [Choice], options: [Count], may_tie: Bool) -> List<Choice> {
  proved require are_rising(choices) and options.strictly_sorted((a, b) => a < b)
  claim are_rising(result) and are_cheapest(result, choices, options, may_tie)

  var reached = List<Choice>(), below = 0
  var cheapest: Size? = none
  for index, reps in options {
    invariant are_rising(reached) and are_cheapest(reached, choices, options[..index], may_tie)

    while below < choices.size and choices[below].reps < reps {
      invariant is_cheapest_of(cheapest, choices, below)
      invariant below == 0 or choices[below - 1].reps < reps

      if cheapest is not some(at) or choices[below].cost < choices[at].cost { cheapest = below }
      below += 1
    }

    var way = cheapest.map(at => Choice { reps, cost: choices[at].cost, previous: at })
    if may_tie and choices.get(below) is some(same) and same.reps == reps {
      cost = Cost { ..same.cost, identical: same.cost.identical + 1 }
      if way is not some(apart) or cost < apart.cost {
        way = Choice { reps, cost, previous: below }
      }
    }

    if way is some(choice) { reached.push(choice) }
  }

  reached
}

// Returns the choices for each stage, after a first layer that comes before any repetitions.
fn layers_for(stages: [Stage]) -> List<List<Choice>> {
  proved require have_rising_options(stages)
  claim result.size == stages.size + 1 and are_layers(result, stages)

  var layers: List<List<Choice>> = [[Choice { reps: 0, cost: Cost {}, previous: 0 }]]
  for at, stage in stages {
    // Each layer has the cheapest way to each option that can be reached.
    invariant layers.size == at + 1 and are_layers(layers, stages)

    var choices = follow(layers[at], stage.options, stage.may_tie)
    spec reached = choices
    for edit choice in choices {
      choice.cost = choice.cost.with_change(choice.reps - stage.slot.workout.reps, stage.slot)
    }

    proof charged_layer(choices, reached, layers[at], stage)
    layers.push(choices)
  }

  layers
}

// Returns the cheapest repetitions for `stages` and what they cost, or none if there's no way.
fn search(stages: [Stage]) -> (List<Count>, Cost)? {
  proved require have_rising_options(stages)
  claim if result is some(found) { is_cheapest(found.0, stages) } else { has_no_way(stages) }

  layers = layers_for(stages)
  last = layers[stages.size]
  proof every_way_is_matched(layers, stages)
  cheapest = try last.find_min_by(choice => choice.cost)

  // The position of the choice that's taken in each layer.
  var path: List<Size> = List.filled(layers.size, cheapest)
  for at in reverse 0..stages.size {
    invariant is_path(path, layers, at) and path[stages.size] == cheapest

    path[at] = layers[at + 1][path[at + 1]].previous
  }

  reps: List<Count> = List.filled_by(stages.size, at => layers[at + 1][path[at + 1]].reps)
  proof price_of_path(reps, path, layers, stages, stages.size)
  (reps, last[cheapest].cost)
}

// A workout may have as many repetitions as the one before if the two were planned with as many.
fn can_tie(slots: [Slot], at: Size) -> Bool {
  at > 0 and slots[at - 1].workout.reps == slots[at].workout.reps
}

// Returns the repetitions that best tell `slots` apart while they keep the plan's order, and what
// they cost.
fn reps_apart(slots: [Slot]) -> (List<Count>, Cost) {
  proved require are_sorted(slots) and have_same_sets(slots)
  claim fits(result.0, slots)
  claim every slot in slots { result.0.has(slot.workout.reps) }
  claim has_no_needless_tie(result.0, slots)

  // No workout has to move further than it takes to make room for all the others.
  stages = List.filled_by(slots.size, at => Stage {
    slot: slots[at],
    options: slots[at].allowed_reps(slots.size - 1),
    may_tie: can_tie(slots, at),
  })

  proof plan_fits(stages, slots)
  prove not has_no_way(stages)  // So the panic below never happens.
  (reps, cost) = search(stages) else panic("the plan's own reps always fit")
  prove is_best(reps, stages, slots)  // The other two claims follow from this.
  proof planned_reps_are_taken(reps, stages, slots)
  proof ties_are_needed(reps, stages, slots)
  (reps, cost)
}

// Weeks are in order when their repetitions rise from each of these slots to the next.
fn by_percent(slots: [Slot]) -> List<Slot> {
  slots.sorted_by(slot => (slot.workout.percent, slot.workout.reps))
}

// Whether the limits let the repetitions rise from each slot to the next.
fn can_rise(slots: [Slot]) -> Bool {
  claim result == has_room(slots, slots.size)

  var fewest = 0
  for at, slot in slots {
    // Giving each slot the fewest that it can have leaves the most room for the rest.
    invariant fewest == fewest_reps(slots, at) and has_room(slots, at)

    if fewest >= slot.max_reps { return false }
    fewest = max(fewest + 1, slot.min_reps)
  }

  true
}

// Returns the cheapest repetitions that rise from each slot to the next.
fn rising_reps(slots: [Slot]) -> List<Count> {
  proved require has_room(slots, slots.size)
  claim rises_within_limits(result, slots) and moves_only_if_pushed(result, slots)

  // The cheapest are made of runs that rise by one, each held in place by a slot's plan or limit.
  // So only those runs are tried, however wide the limits are. A run's start is what it would give
  // the first slot, if it went back that far.
  var starts = List<Int>()
  for at, slot in slots {
    invariant has_starts(starts, slots, at)

    starts.extend([slot.min_reps - at, slot.workout.reps - at, slot.max_reps - at])
  }

  starts.sort()
  starts.dedup()
  stages = List.filled_by(slots.size, at => {
    slot = slots[at]
    allowed = starts.filter(start => slot.min_reps - at <= start <= slot.max_reps - at)
    options: List<Count> = allowed.map(start => start + at)
    prove allowed.strictly_sorted((a, b) => a < b)  // So the options rise too.
    Stage { slot, options, may_tie: false }
  })

  prove has_starts(starts, slots, slots.size)
  prove every at, stage in stages {
    every start in starts {
      if slots[at].min_reps <= start + at <= slots[at].max_reps { stage.offers(start + at) }
    }
  }

  proof fewest_is_a_way(stages, slots)
  prove not has_no_way(stages)  // So the panic below never happens.
  (reps, _) = search(stages) else panic("the limits let them rise")
  proof cheapest_is_pushed(reps, stages, slots)
  reps
}

// Gives each of `slots` its entry in `reps`.
fn set_reps(edit found: Spread, slots: [Slot], reps: [Count]) {
  proved require slots.size == reps.size and slots.all_distinct(slot => slot.workout)
  claim every at, slot in slots { slot.reps_in(found) == reps[at] }
  claim every workout: Workout {
    slots.any(slot => slot.workout == workout) or found.get(workout) == (old found).get(workout)
  }

  for at, slot in slots { found[slot.workout] = reps[at] }
}

// Chooses the repetitions for `slots`, which have the same sets.
fn settle(edit found: Spread, slots: [Slot]) {
  proved require are_sorted(slots) and have_same_sets(slots)
  claim slots_have_right_reps(found, slots)
  claim every workout: Workout {
    slots.any(slot => slot.workout == workout) or found.get(workout) == (old found).get(workout)
  }

  ranked = by_percent(slots)
  if can_rise(ranked) {
    reps = rising_reps(ranked)
    set_reps(edit found, ranked, reps)
    proof settles_in_order(found, reps, ranked, slots)
  } else {
    (reps, _) = reps_apart(slots)
    set_reps(edit found, slots, reps)
    proof no_room_for_order(ranked, slots)
    proof settles_apart(found, reps, slots)
  }
}

// Chooses the repetitions for weeks of one series that all have `load`.
pub fn spread(steps: [Step], load: Weight, best: Weight) -> Spread {
  claim is_spread(result, steps)

  var found = Spread()
  slots = slots_of(steps, load, best)
  groups = slots.group_by(slot => slot.workout.sets)
  for _, same_sets in groups {
    // Each group is settled in its turn, and the later ones leave it alone.
    invariant every sets, group in groups { _rest.has(sets) or slots_have_right_reps(found, group) }

    spec before = found
    settle(edit found, same_sets)
    prove every _, group in groups {
      if group != same_sets and slots_have_right_reps(before, group) {
        slots_have_right_reps(found, group)
      }
    } by {
      slots_stay_right(before, found, group)
    }
  }

  proof all_sets_are_right(found, groups, slots, steps)
  found
}

// Returns how many workouts still repeat another after `spread`. The search for loads asks this of
// every run, so it doesn't work out the repetitions of those that will be in order.
pub fn count_identical(steps: [Step], load: Weight, best: Weight) -> Int {
  var count = 0
  for _, same_sets in slots_of(steps, load, best).group_by(slot => slot.workout.sets) {
    if not can_rise(by_percent(same_sets)) { count += reps_apart(same_sets).1.identical }
  }

  count
}
