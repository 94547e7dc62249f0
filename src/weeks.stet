// The weeks of a series once they have loads. This states the rules for their repetitions, and
// applies what repetitions.stet chooses for each load.
part proofs/weeks

import ./loading { Loading }
import ./plan { Count, Step }
import ./repetitions { Spread, Workout, reps_for, workout_of }
import ./weights { Weight }

pub data Work { loading: Loading, reps: Count }

// `work` is none if every load is over the coach's limit.
pub type Week { pub readonly step: Step, pub readonly work: Work? }
  claim @work is not some(done) or @step.min_reps <= done.reps <= @step.max_reps

// A week starts with the repetitions that were planned.
pub fn Week.new(step: Step, take loading: Loading?) -> Week {
  built = take loading else return Week { step, work: none }
  Week { step, work: Work { loading: built, reps: step.reps } }
}

// Returns none unless the week has this load and these sets.
pub fn Week.reps_at(self, load: Weight, sets: Count) -> Count? {
  work = try @work
  if work.loading.total == load and @step.sets == sets { work.reps } else { none }
}

// Whether this week was meant to differ from `step`, but is identical to it at this load and
// `reps`.
pub spec fn Week.is_twin_of(self, step: Step, load: Weight, reps: Count) -> Bool {
  work = @work else return false
  work.loading.total == load
    and @step.sets == step.sets
    and work.reps == reps
    and (@step.percent != step.percent or @step.reps != step.reps)
}

// Whether this week was meant to be lighter than `step`, but has its sets, this load and more than
// `reps`.
pub spec fn Week.outdoes(self, step: Step, load: Weight, reps: Count) -> Bool {
  work = @work else return false
  work.loading.total == load
    and @step.sets == step.sets
    and work.reps > reps
    and @step.percent < step.percent
}

// The next rules are for weeks that can't be in order. A change of repetitions then keeps the
// plan's order.
spec fn keeps_order_of_reps(weeks: [Week]) -> Bool {
  every one in weeks {
    every other in weeks {
      if one.work is some(a) and other.work is some(b) and a.loading.total == b.loading.total {
        repetitions.keeps_order(workout_of(one.step), a.reps, workout_of(other.step), b.reps)
      }
    }
  }
}

// A week's repetitions change only if it would otherwise be identical to one that was meant to
// differ.
spec fn weeks_change_only_to_differ(weeks: [Week]) -> Bool {
  every week in weeks {
    if week.work is some(work) and work.reps != week.step.reps {
      any other in weeks {
        other.is_twin_of(week.step, work.loading.total, week.step.reps)
      }
    }
  }
}

spec fn share_load_and_sets(a: Week, b: Week) -> Bool {
  a.work is some(one)
    and b.work is some(other)
    and one.loading.total == other.loading.total
    and a.step.sets == b.step.sets
}

// Other repetitions for the same loads, which keep the limits and the order, and make no two weeks
// identical that aren't already.
spec fn is_alternative(reps: Spread, weeks: [Week]) -> Bool {
  every a in weeks {
    every b in weeks {
      if share_load_and_sets(a, b) {
        a_reps = reps_for(a.step, reps)
        b_reps = reps_for(b.step, reps)
        a.step.min_reps <= a_reps <= a.step.max_reps
          and repetitions.keeps_order(workout_of(a.step), a_reps, workout_of(b.step), b_reps)
          and (a_reps != b_reps or a.work?.reps == b.work?.reps)
      }
    }
  }
}

// Two weeks are identical only if no alternative tells them apart.
spec fn uses_reps_to_the_full(weeks: [Week]) -> Bool {
  every reps: Spread {
    if is_alternative(reps, weeks) {
      every a in weeks {
        every b in weeks {
          if share_load_and_sets(a, b) and a.work?.reps == b.work?.reps {
            reps_for(a.step, reps) == reps_for(b.step, reps)
          }
        }
      }
    }
  }
}

spec fn weeks_are_told_apart(peers: [Week]) -> Bool {
  keeps_order_of_reps(peers) and weeks_change_only_to_differ(peers) and uses_reps_to_the_full(peers)
}

// The weeks that have this one's load and sets, including itself.
spec fn peers_of(week: Week, weeks: [Week]) -> [Week] {
  claim every other in weeks { not share_load_and_sets(week, other) or result.has(other) }
  claim every other in result { share_load_and_sets(week, other) and weeks.has(other) }

  weeks.filter(other => share_load_and_sets(week, other))
}

// Weeks that were planned alike have one entry in a Spread, so they bind each other's limits.
spec fn can_be_in_order(peers: [Week]) -> Bool {
  any reps: Spread {
    repetitions.steps_are_in_order(reps, peers.map(week => week.step))
  }
}

// A higher percentage has more repetitions, and at one percentage so does a week that was planned
// with more. Weeks that were planned alike have as many.
spec fn weeks_are_in_order(peers: [Week]) -> Bool {
  every a in peers {
    every b in peers {
      if a.work is some(one) and b.work is some(other) {
        (one.reps < other.reps) == repetitions.ranks_below(workout_of(a.step), workout_of(b.step))
      }
    }
  }
}

// A week's repetitions change only if it would otherwise be out of order with another.
spec fn weeks_change_only_for_order(peers: [Week]) -> Bool {
  every a in peers {
    if a.work is some(one) and one.reps != a.step.reps {
      any b in peers {
        b.work is some(other)
          and repetitions.clashes(workout_of(a.step), workout_of(b.step), other.reps)
      }
    }
  }
}

// Weeks with one load and sets are in order if they can be, and are otherwise only told apart.
spec fn weeks_have_right_reps(peers: [Week]) -> Bool {
  opaque
  if can_be_in_order(peers) {
    weeks_are_in_order(peers) and weeks_change_only_for_order(peers)
  } else {
    weeks_are_told_apart(peers)
  }
}

// A week has fewer repetitions than one that was meant to be lighter only if it can't be helped.
spec fn is_never_needlessly_easier(weeks: [Week]) -> Bool {
  every week in weeks {
    every other in weeks {
      if week.work is some(work) and other.outdoes(week.step, work.loading.total, work.reps) {
        not can_be_in_order(peers_of(week, weeks))
      }
    }
  }
}

pub spec fn keeps_rules_of_reps(weeks: [Week]) -> Bool {
  opaque
  is_never_needlessly_easier(weeks) and every week in weeks {
    if week.work is not none { weeks_have_right_reps(peers_of(week, weeks)) }
  }
}

fn Week.step_at(self, load: Weight) -> Step? {
  if @work is some(work) and work.loading.total == load { @step } else { none }
}

// Chooses the repetitions for each load that some of `weeks` have.
fn spread_by_load(weeks: [Week], best: Weight) -> Map<Weight, Spread> {
  claim are_spreads_of(result, weeks)

  var spreads = Map<Weight, Spread>()
  for at, week in weeks {
    invariant every load, spread in spreads { repetitions.is_spread(spread, steps_at(weeks, load)) }

    invariant every done in weeks[..at] {
      done.work is not some(work) or spreads.has(work.loading.total)
    }

    load = week.work?.loading.total else continue
    if spreads.has(load) { continue }
    spreads[load] = repetitions.spread(weeks.filter_map(other => other.step_at(load)), load, best)
  }

  spreads
}

// Changes the repetitions of weeks that would be identical or out of order.
pub fn change_reps(edit weeks: List<Week>, best: Weight) {
  claim have_same_loads(weeks, old weeks)
  claim keeps_rules_of_reps(weeks)

  spreads = spread_by_load(weeks, best)
  proof are_within_limits(weeks, spreads)
  for at in 0..weeks.size {
    invariant every week in weeks[..at] { has_its_reps(week, spreads) }

    edit week = weeks[at]
    edit work = week.work else continue
    reps = spreads.get(work.loading.total)?.get(workout_of(week.step))
    prove reps is not none  // So the panic below never happens.
    work.reps = reps else panic("it was spread with the others of its load")
  }

  proof same_steps_at(weeks, old weeks)
  proof rules_hold(weeks, spreads)
}
