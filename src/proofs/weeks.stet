// Carries what's proved of the repetitions at one load over to a whole progression.
part of weeks

spec fn steps_at(weeks: [Week], load: Weight) -> [Step] {
  claim every week in weeks {
    if week.work?.loading.total == load { result.has(week.step) }
  }

  claim every step in result {
    any week in weeks { week.step == step and week.work?.loading.total == load }
  }

  weeks.filter_map(week => week.step_at(load))
}

spec fn are_spreads_of(spreads: Map<Weight, Spread>, weeks: [Week]) -> Bool {
  every week in weeks {
    if week.work is some(work) {
      spreads.get(work.loading.total) is some(spread)
        and repetitions.is_spread(spread, steps_at(weeks, work.loading.total))
    }
  }
}

spec fn has_its_reps(week: Week, spreads: Map<Weight, Spread>) -> Bool {
  work = week.work else return true
  spreads.get(work.loading.total) is some(spread) and work.reps == reps_for(week.step, spread)
}

spec fn have_same_loads(weeks: [Week], others: [Week]) -> Bool {
  weeks.size == others.size and every at, week in weeks {
    week.step == others[at].step and week.work?.loading == others[at].work?.loading
  }
}

proof fn keeps_limits(spread: Spread, steps: [Step]) {
  require repetitions.steps_have_right_reps(spread, steps)
  claim every step in steps { step.min_reps <= reps_for(step, spread) <= step.max_reps }
}

proof fn are_within_limits(weeks: [Week], spreads: Map<Weight, Spread>) {
  require are_spreads_of(spreads, weeks)
  claim every week in weeks {
    if week.work is some(work) {
      spreads.get(work.loading.total) is some(spread)
        and week.step.min_reps <= reps_for(week.step, spread) <= week.step.max_reps
    }
  }

  prove every week in weeks {
    if week.work is some(work) and spreads.get(work.loading.total) is some(spread) {
      week.step.min_reps <= reps_for(week.step, spread) <= week.step.max_reps
    }
  } by {
    if week.work is some(work) and spreads.get(work.loading.total) is some(spread) {
      keeps_limits(
        spread,
        repetitions.with_sets(steps_at(weeks, work.loading.total), week.step.sets),
      )
    }
  }
}

proof fn same_steps_at(weeks: [Week], others: [Week]) {
  require have_same_loads(weeks, others)
  claim every load: Weight { steps_at(weeks, load) == steps_at(others, load) }
}

// `peers` have one load and sets, just these steps, and their repetitions from `spread`.
spec fn are_peers(peers: [Week], steps: [Step], spread: Spread) -> Bool {
  (every step in steps {
    any week in peers { week.step == step }
  })
    and every week in peers {
      steps.has(week.step)
        and week.work is some(work)
        and work.reps == reps_for(week.step, spread)
        and every other in peers { share_load_and_sets(week, other) }
    }
}

proof fn peers_are_told_apart(peers: [Week], steps: [Step], spread: Spread) {
  require are_peers(peers, steps, spread), repetitions.steps_are_told_apart(spread, steps)
  claim keeps_order_of_reps(peers)
  claim weeks_change_only_to_differ(peers)
  claim uses_reps_to_the_full(peers)

  prove every reps: Spread {
    if is_alternative(reps, peers) {
      repetitions.steps_allow(reps, steps) and repetitions.steps_tie_within(reps, spread, steps)
    }
  }
}

proof fn peers_are_in_order(peers: [Week], steps: [Step], spread: Spread) {
  require are_peers(peers, steps, spread), repetitions.steps_are_in_order(spread, steps)
  require repetitions.steps_change_only_for_order(spread, steps)
  claim can_be_in_order(peers) and weeks_are_in_order(peers) and weeks_change_only_for_order(peers)
}

// Each half of the rule carries over from the steps to their weeks by itself.
proof fn peers_are_right(peers: [Week], steps: [Step], spread: Spread) {
  require are_peers(peers, steps, spread), repetitions.steps_have_right_reps(spread, steps)
  claim weeks_have_right_reps(peers)

  if repetitions.steps_are_in_order(spread, steps) {
    peers_are_in_order(peers, steps, spread)
  } else {
    prove every reps: Spread {
      if repetitions.steps_are_in_order(reps, peers.map(week => week.step)) {
        repetitions.steps_are_in_order(reps, steps)
      }
    }

    peers_are_told_apart(peers, steps, spread)
  }
}

proof fn week_is_right(week: Week, weeks: [Week], spreads: Map<Weight, Spread>) {
  require are_spreads_of(spreads, weeks), every other in weeks { has_its_reps(other, spreads) }
  require weeks.has(week), week.work is not none
  claim weeks_have_right_reps(peers_of(week, weeks))

  if week.work is some(work) and spreads.get(work.loading.total) is some(spread) {
    steps = repetitions.with_sets(steps_at(weeks, work.loading.total), week.step.sets)
    peers_are_right(peers_of(week, weeks), steps, spread)
  }
}

proof fn rules_hold(weeks: [Week], spreads: Map<Weight, Spread>) {
  require are_spreads_of(spreads, weeks), every week in weeks { has_its_reps(week, spreads) }
  claim keeps_rules_of_reps(weeks)

  prove every week in weeks {
    if week.work is not none { weeks_have_right_reps(peers_of(week, weeks)) }
  } by {
    week_is_right(week, weeks, spreads)
  }
}
