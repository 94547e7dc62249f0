// Carries what's proved of the repetitions at one load over to a whole progression.
part of rounding

spec fn steps_at(weeks: [Week], load: Weight) -> [Step] {
  claim every week in weeks {
    if week.work?.loading.total == load { result.has(week.step) }
  }

  claim every step in result {
    any week in weeks { week.step == step and week.work?.loading.total == load }
  }

  weeks.filter_map(week => week.step_at(load))
}

spec fn are_spreads_of(spreads: Map<Weight, Spread>, weeks: [Week]) -> Bool {
  every week in weeks {
    if week.work is some(work) {
      spreads.get(work.loading.total) is some(spread)
        and repetitions.is_spread(spread, steps_at(weeks, work.loading.total))
    }
  }
}

spec fn has_its_reps(week: Week, spreads: Map<Weight, Spread>) -> Bool {
  work = week.work else return true
  spreads.get(work.loading.total) is some(spread) and work.reps == reps_for(week.step, spread)
}

spec fn have_same_loads(weeks: [Week], others: [Week]) -> Bool {
  weeks.size == others.size and every at, week in weeks {
    week.step == others[at].step and week.work?.loading == others[at].work?.loading
  }
}

proof fn are_within_limits(weeks: [Week], spreads: Map<Weight, Spread>) {
  require are_spreads_of(spreads, weeks)
  claim every week in weeks {
    if week.work is some(work) {
      spreads.get(work.loading.total) is some(spread)
        and week.step.min_reps <= reps_for(week.step, spread) <= week.step.max_reps
    }
  }
}

proof fn same_steps_at(weeks: [Week], others: [Week]) {
  require have_same_loads(weeks, others)
  claim every load: Weight { steps_at(weeks, load) == steps_at(others, load) }
}

proof fn rules_hold(weeks: [Week], spreads: Map<Weight, Spread>) {
  require are_spreads_of(spreads, weeks), every week in weeks { has_its_reps(week, spreads) }
  claim keeps_order_of_reps(weeks)
  claim changes_reps_only_to_differ(weeks)
  claim uses_reps_to_the_full(weeks)

  prove every reps: Map<Workout, Count> {
    every load, spread in spreads {
      if is_alternative(reps, weeks) {
        repetitions.is_allowed(reps, steps_at(weeks, load))
          and repetitions.ties_within(reps, spread, steps_at(weeks, load))
      }
    }
  }
}
