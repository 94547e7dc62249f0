// Tells apart the weeks that were rounded to one load, by changing their repetitions.
import ./plan { Count, Step }
import ./weights { Percent, Weight }

// What the plan asks of a week. Weeks that share one were meant to be identical, and stay so.
// Among those with the same sets, the order is from the easiest at a given load to the hardest.
pub data Workout { sets: Count, reps: Count, percent: Percent }

Workout is Ordered

pub fn workout_of(step: Step) -> Workout {
  Workout { sets: step.sets, reps: step.reps, percent: step.percent }
}

// `identical` counts the workouts that still repeat another.
pub data Spread { reps: Map<Workout, Count>, identical: Int }

// An earlier field matters more than all the later ones.
data Cost {
  identical: Int = 0,
  against_rounding: Int = 0,  // repetitions changed that don't make up for the load's rounding
  changed: Int = 0,
  removed: Int = 0,
}

Cost is Ordered

// A workout, the limits that all of its weeks allow, and how its load was rounded.
data Slot {
  workout: Workout,
  min_reps: Count,
  max_reps: Count,
  is_load_under: Bool,
  is_load_over: Bool,
} where min_reps <= workout.reps <= max_reps

// The cheapest way to give a workout `reps`. `previous` is the choice for the workout before it.
data Choice { reps: Int, cost: Cost, previous: Size }

fn Cost.with_change(self, change: Int, slot: Slot) -> Cost {
  makes_up = if change > 0 { slot.is_load_under } else { slot.is_load_over }
  Cost {
    identical: @identical,
    against_rounding: @against_rounding + (if makes_up { 0 } else { change.abs() }),
    changed: @changed + change.abs(),
    removed: @removed + max(-change, 0),
  }
}

// Returns a slot for each workout, in order.
fn slots_of(steps: [Step], load: Weight, best: Weight) -> List<Slot> {
  var slots = List<Slot>()
  for step in steps.sorted_by(step => workout_of(step)) {
    workout = workout_of(step)
    if edit slots.last() is some(slot) and slot.workout == workout {
      slot.min_reps = max(slot.min_reps, step.min_reps)
      slot.max_reps = min(slot.max_reps, step.max_reps)
    } else {
      slots.push(Slot {
        workout,
        min_reps: step.min_reps,
        max_reps: step.max_reps,
        is_load_under: weights.precise(load) < step.target(best),
        is_load_over: weights.precise(load) > step.target(best),
      })
    }
  }

  slots
}

// Returns the repetitions that are within the limits, and at most `reach` from the plan.
fn Slot.allowed_reps(self, reach: Size) -> List<Count> {
  planned = @workout.reps
  fewer = min(reach, planned - @min_reps)
  more = min(reach, @max_reps - planned)
  List.filled_by(fewer + more + 1, at => planned - fewer + at)
}

// Returns the cheapest way to reach each of `options` from `choices`, which both rise. A workout
// gets more repetitions than the one before, or as many if the two were planned with as many.
fn follow(choices: [Choice], options: [Count], may_tie: Bool) -> List<Choice> {
  var reached = List<Choice>(), below = 0
  var cheapest: Size? = none
  for reps in options {
    while below < choices.size and choices[below].reps < reps {
      if cheapest is not some(at) or choices[below].cost < choices[at].cost { cheapest = below }
      below += 1
    }

    var way = cheapest.map(at => Choice { reps, cost: choices[at].cost, previous: at })
    if may_tie and choices.get(below) is some(same) and same.reps == reps {
      cost = Cost { ..same.cost, identical: same.cost.identical + 1 }
      if way is not some(apart) or cost < apart.cost {
        way = Choice { reps, cost, previous: below }
      }
    }

    if way is some(choice) { reached.push(choice) }
  }

  reached
}

// Returns the choices for each slot, after a first layer that comes before any repetitions.
fn layers_for(slots: [Slot]) -> List<List<Choice>> {
  var layers: List<List<Choice>> = [[Choice { reps: 0, cost: Cost {}, previous: 0 }]]
  for at, slot in slots {
    // No workout has to move further than it takes to make room for all the others.
    options = slot.allowed_reps(slots.size - 1)
    var choices = follow(layers[at], options, can_tie(slots, at))
    for edit choice in choices {
      choice.cost = choice.cost.with_change(choice.reps - slot.workout.reps, slot)
    }

    layers.push(choices)
  }

  layers
}

fn can_tie(slots: [Slot], at: Size) -> Bool {
  at > 0 and slots[at - 1].workout.reps == slots[at].workout.reps
}

// Returns the repetitions for each of `slots`, which have the same sets, and what they cost.
fn cheapest_reps(slots: [Slot]) -> (List<Count>, Cost) {
  layers = layers_for(slots)
  last = layers[slots.size]
  cheapest = last.find_min_by(choice => choice.cost) else panic("the plan's own reps always fit")
  var reps: List<Count> = List.filled(slots.size, 1), chosen = cheapest
  for at in reverse 0..slots.size {
    choice = layers[at + 1][chosen]
    reps[at] = choice.reps
    chosen = choice.previous
  }

  (reps, last[cheapest].cost)
}

fn Spread.add(edit self, slots: [Slot]) {
  (reps, cost) = cheapest_reps(slots)
  @identical += cost.identical
  for at, slot in slots { @reps[slot.workout] = reps[at] }
}

// Chooses the repetitions for weeks that all have `load`, so that as few as possible are identical.
pub fn spread(steps: [Step], load: Weight, best: Weight) -> Spread {
  var found = Spread { reps: Map(), identical: 0 }
  slots = slots_of(steps, load, best)
  for same_sets in slots.chunks_by(slot => slot.workout.sets) { found.add(same_sets) }
  found
}
