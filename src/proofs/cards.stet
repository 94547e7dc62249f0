// Carries the limit on going under from the series that were rounded together, and the loads that
// were found, over to the whole plan and the gym.
part of cards

spec fn are_one_exercise(series: [Progression], progressions: [Progression]) -> Bool {
  every one in series {
    progressions.has(one) and are_same_lift_and_bar(one, series[0])
  }
}

// Whatever holds a week down among `by_week` does so in the plan.
spec fn are_in_plan(
  by_week: [List<Step>],
  best: Weight,
  progression: Progression,
  progressions: [Progression],
) -> Bool {
  every load: Weight {
    every percent: Percent {
      if rounding.is_held_down(load, percent, by_week, best) {
        is_held_down(load, percent, best, progression, progressions)
      }
    }
  }
}

proof fn held_down_in_plan(
  by_week: [List<Step>],
  series: [Progression],
  progressions: [Progression],
  at: Size,
  best: Weight,
) {
  require are_one_exercise(series, progressions), at < series.size, by_week.size == series.size
  require every i, steps in by_week { is_permutation(steps, series[i].steps) }
  claim are_in_plan(by_week, best, series[at], progressions)
}

proof fn heavy_enough_in_gym(
  weeks: List<Week>,
  progression: Progression,
  progressions: [Progression],
  by_week: [List<Step>],
  best: Weight,
  loadings: [Loading],
  rack: Rack,
) {
  require has_every_load(
    loadings,
    rack.gym.bar_weights(progression.kind),
    rack.gym.plates,
    rack.ceiling,
  )
  require progressions.has(progression), stays_under(progression, best, rack.ceiling)
  require every week in weeks { progression.steps.has(week.step) }
  require are_in_plan(by_week, best, progression, progressions)
  require every week in weeks {
    if week.work is some(work) {
      rounding.is_heavy_enough(work.loading.total, week.step.percent, by_week, best, loadings)
    }
  }

  claim wastes_no_week(:rounded(best, weeks), progression, progressions, rack.gym)
}
