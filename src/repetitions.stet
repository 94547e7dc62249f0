// Tells apart the weeks that were rounded to one load, by changing their repetitions.
import ./plan { Count, Step }
import ./weights { Percent, Weight }

// What the plan asks of a week. Weeks that share one were meant to be identical, and stay so.
// Among those with the same sets, the order is from the easiest at a given load to the hardest.
pub data Workout { sets: Count, reps: Count, percent: Percent }

Workout is Ordered

pub fn workout_of(step: Step) -> Workout {
  Workout { sets: step.sets, reps: step.reps, percent: step.percent }
}

// `identical` counts the workouts that still repeat another.
pub data Spread { reps: Map<Workout, Count>, identical: Int }

// An earlier field matters more than all the later ones.
data Cost {
  identical: Int = 0,
  against_rounding: Int = 0,  // repetitions changed that don't make up for the load's rounding
  changed: Int = 0,
  removed: Int = 0,
}

Cost is Ordered

// The cheapest way to give a workout `reps`. `previous` is the choice for the workout before it.
data Choice { reps: Count, cost: Cost, previous: Size }

fn Cost.with_change(self, change: Int, is_load_under: Bool, is_load_over: Bool) -> Cost {
  makes_up = if change > 0 { is_load_under } else { is_load_over }
  Cost {
    identical: @identical,
    against_rounding: @against_rounding + (if makes_up { 0 } else { change.abs() }),
    changed: @changed + change.abs(),
    removed: @removed + max(-change, 0),
  }
}

// Returns the repetitions that all the weeks of one workout allow, at most `reach` from the plan.
fn allowed_reps(weeks: [Step], reach: Int) -> List<Count> {
  planned = weeks[0].reps
  var fewer = reach, more = reach
  for week in weeks {
    fewer = min(fewer, planned - week.min_reps)
    more = min(more, week.max_reps - planned)
  }

  List.filled_by(fewer + more + 1, at => planned - fewer + at)
}

// Returns the cheapest way to reach each of `options` from `choices`, which both rise. A workout
// gets more repetitions than the one before, or as many if the two were planned with as many.
fn follow(choices: [Choice], options: [Count], can_tie: Bool) -> List<Choice> {
  var reached = List<Choice>(), below = 0
  var cheapest: Size? = none
  for reps in options {
    while below < choices.size and choices[below].reps < reps {
      if cheapest is not some(at) or choices[below].cost < choices[at].cost { cheapest = below }
      below += 1
    }

    var way = cheapest.map(at => Choice { reps, cost: choices[at].cost, previous: at })
    if can_tie and choices.get(below) is some(same) and same.reps == reps {
      cost = Cost { ..same.cost, identical: same.cost.identical + 1 }
      if way is not some(apart) or cost < apart.cost {
        way = Choice { reps, cost, previous: below }
      }
    }

    if way is some(choice) { reached.push(choice) }
  }

  reached
}

// Chooses repetitions for `steps`, which have the same sets and are sorted by workout.
fn Spread.add(edit self, steps: [Step], load: Weight, best: Weight) {
  workouts = steps.chunks_by(step => workout_of(step)).list()
  var layers = List<List<Choice>>()
  for at, weeks in workouts {
    step = weeks[0]

    // No workout has to move further than it takes to make room for all the others.
    options = allowed_reps(weeks, workouts.size - 1)
    var choices = if at == 0 {
      options.map(reps => Choice { reps, cost: Cost {}, previous: 0 })
    } else {
      follow(layers[at - 1], options, can_tie: workouts[at - 1][0].reps == step.reps)
    }

    rounded = weights.precise(load)
    target = step.target(best)
    for edit choice in choices {
      choice.cost =
        choice.cost.with_change(choice.reps - step.reps, rounded < target, rounded > target)
    }

    layers.push(choices)
  }

  last = layers[layers.size - 1]
  var chosen = last.find_min_by(choice => choice.cost) else panic("the plan's own reps always fit")
  @identical += last[chosen].cost.identical
  for at, choices in reverse layers {
    @reps[workout_of(workouts[at][0])] = choices[chosen].reps
    chosen = choices[chosen].previous
  }
}

// Chooses the repetitions for weeks that all have `load`, so that as few as possible are identical.
pub fn spread(steps: [Step], load: Weight, best: Weight) -> Spread {
  var found = Spread { reps: Map(), identical: 0 }
  in_order = steps.sorted_by(step => workout_of(step))
  for same_sets in in_order.chunks_by(step => step.sets) { found.add(same_sets, load, best) }
  found
}
