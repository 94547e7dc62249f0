// Works out a client's card: the whole plan, for their bests and their gym.
part proofs/cards

import ./clients { Client }
import ./gyms { Gym, Kind }
import ./loading { Loading, Plates, can_build, has_every_load }
import ./names { match_key }
import ./plan { Exercise, Progression, Step }
import ./racks { Rack, is_enough_for, stays_under }
import ./rounding { is_on_the_way, is_within_overshoot, weeks_keep_progression }
import ./weeks { Week, keeps_rules_of_reps }
import ./weights { Percent, Weight }

pub type Outcome = rounded(best: Weight, weeks: List<Week>) | no_best | no_bar

pub data Section { lift: Text, series: Text, kind: Kind, outcome: Outcome }
pub data Card { client: Text, gym: Text, sections: List<Section> }

// What a client can count on for one progression at `gym`.
spec fn keeps_rules(weeks: [Week], progression: Progression, best: Weight, gym: Gym) -> Bool {
  is_permutation(weeks.map(week => week.step), progression.steps)
    and weeks.is_sorted_by(week => week.step.week)
    and keeps_rules_of_reps(weeks)
    and every week in weeks {
      is_loaded_right(week, best, gym.bar_weights(progression.kind), gym.plates)
    }
}

// A week gets the gym's nearest load on one side of its target, and goes without only if every
// empty bar is over its limit.
spec fn is_loaded_right(week: Week, best: Weight, bars: [Weight], stock: [Plates]) -> Bool {
  match week.work {
    some(work) => can_build(work.loading, bars, stock)
      and is_within_overshoot(work.loading.total, week.step, best)
      and every other: Loading {
        if can_build(other, bars, stock) {
          not is_on_the_way(other.total, work.loading.total, week.step.percent, best)
        }
      }
    none => every bar in bars { not is_within_overshoot(bar, week.step, best) }
  }
}

// A progression has its weeks, unless the reason that's given instead is true.
spec fn is_right(outcome: Outcome, progression: Progression, listed: Weight?, gym: Gym) -> Bool {
  has_bar = gym.has_bar(progression.kind)
  match outcome {
    :no_best => listed is none
    :no_bar => listed is not none and not has_bar
    :rounded(best, weeks) =>
      listed == best and has_bar and keeps_rules(weeks, progression, best, gym)
  }
}

spec fn outcomes_keep_progression(one: Outcome, other: Outcome) -> Bool {
  if one is :rounded(_, weeks) and other is :rounded(_, others) {
    weeks_keep_progression(weeks, others)
  }
}

pub spec fn are_same_lift_and_bar(one: Progression, other: Progression) -> Bool {
  match_key(one.lift) == match_key(other.lift) and one.kind.key == other.kind.key
}

// Some week of this lift and bar, with the same or a higher percentage, doesn't allow `load`.
spec fn is_held_down(
  load: Weight,
  percent: Percent,
  best: Weight,
  progression: Progression,
  progressions: [Progression],
) -> Bool {
  opaque
  any other in progressions {
    are_same_lift_and_bar(progression, other)
      and any step in other.steps { rounding.holds_down(step, load, percent, best) }
  }
}

// A week is more than 10% under its target only if no nearer load that the gym can build can be
// had.
spec fn wastes_no_week(
  outcome: Outcome,
  progression: Progression,
  progressions: [Progression],
  gym: Gym,
) -> Bool {
  opaque
  :rounded(best, weeks) = outcome else return true
  every week in weeks {
    every nearer: Loading {
      if week.work is some(work)
          and can_build(nearer, gym.bar_weights(progression.kind), gym.plates)
          and rounding.is_wasted(work.loading.total, nearer.total, week.step.percent, best) {
        is_held_down(nearer.total, week.step.percent, best, progression, progressions)
      }
    }
  }
}

spec fn are_right(
  found: [Outcome],
  series: [Progression],
  progressions: [Progression],
  listed: Weight?,
  gym: Gym,
) -> Bool {
  opaque
  found.size == series.size and every at, one in found {
    is_right(one, series[at], listed, gym)
      and wastes_no_week(one, series[at], progressions, gym)
      and every other in found { outcomes_keep_progression(one, other) }
  }
}

// Returns an outcome for each of `series`, which are rounded together.
fn outcomes(
  series: [Progression],
  listed: Weight?,
  kind: Kind,
  rack: Rack,
  progressions: ProofOnly<[Progression]>,
) -> List<Outcome> {
  proved require every one in series { one.kind.key == kind.key }
  proved require every one in series { stays_under(one, listed, rack.ceiling) }
  proved require are_one_exercise(series, progressions)
  claim are_right(result, series, progressions, listed, rack.gym)

  best = listed else return List.filled(series.size, :no_best)
  loadings = rack.loads_of_kind(kind) else return List.filled(series.size, :no_bar)
  proof loading.has_empty_bars(loadings, rack.gym.bar_weights(kind), rack.gym.plates, rack.ceiling)
  by_week = series.map(one => one.steps.sorted_by(step => step.week))
  rounded = rounding.round(by_week, best, loadings)
  prove every at, weeks in rounded {
    wastes_no_week(:rounded(best, weeks), series[at], progressions, rack.gym)
  } by {
    held_down_in_plan(by_week, series, progressions, at, best)
    heavy_enough_in_gym(weeks, series[at], progressions, by_week, best, loadings, rack)
  }

  // The prover can do without this step, but only by a long search.
  prove every at, weeks in rounded { keeps_rules(weeks, series[at], best, rack.gym) } by {
    prove rack.gym.bar_weights(series[at].kind) == rack.gym.bar_weights(kind)
  }

  rounded.map(weeks => :rounded(best, weeks))
}

// The card is this client's, at this gym, and has a section for each progression, in order. What
// was meant to be heavier is never lighter, in its own series or in another of that lift and bar.
pub spec fn is_card_for(card: Card, progressions: [Progression], client: Client, gym: Gym) -> Bool {
  card.client == client.name
    and card.gym == gym.name
    and card.sections.size == progressions.size
    and every at, progression in progressions {
      section = card.sections[at]
      listed = client.best(match_key(progression.lift))
      section.lift == progression.lift
        and section.series == progression.series
        and section.kind.key == progression.kind.key
        and is_right(section.outcome, progression, listed, gym)
        and wastes_no_week(section.outcome, progression, progressions, gym)
        and every other_at, other in progressions {
          if are_same_lift_and_bar(progression, other) {
            outcomes_keep_progression(section.outcome, card.sections[other_at].outcome)
          }
        }
    }
}

// `rack` is that of the client's gym.
pub fn card(progressions: [Progression], client: Client, rack: Rack) -> Card {
  proved require is_enough_for(rack.ceiling, progressions, client)
  claim is_card_for(result, progressions, client, rack.gym)

  series_of = progressions.group_by(progression => progression.exercise())
  prove every _, series in series_of {
    every one in series { progressions.has(one) }
  }

  prove every exercise, series in series_of {
    every one in series { one.exercise() == exercise }
  }

  prove every _, series in series_of {
    every one in series { are_same_lift_and_bar(one, series[0]) }
  }

  var outcomes_of = Map<Exercise, List<Outcome>>()
  for exercise, series in series_of {
    invariant every done, found in outcomes_of {
      series_of.get(done) is some(group)
        and are_right(found, group, progressions, client.best(done.lift_key), rack.gym)
    }

    listed = client.best(exercise.lift_key)
    outcomes_of[exercise] = outcomes(series, listed, series[0].kind, rack, proof_only(progressions))
  }

  sections = progressions.map(progression => {
    exercise = progression.exercise()
    at = series_of.get(exercise)?.find(progression) else panic("it's in its own group")
    outcome = outcomes_of.get(exercise)?.get(at) else panic("its group was rounded")
    kind = rack.gym.spelling_of(progression.kind)
    Section { lift: progression.lift, series: progression.series, kind, outcome }
  })

  Card { client: client.name, gym: rack.gym.name, sections }
}

// Whether every week of the plan has a load.
pub fn Card.is_complete(self) -> Bool {
  @sections.all(section => match section.outcome {
    :rounded(_, weeks) => weeks.all(week => week.work is not none)
    :no_best | :no_bar => false
  })
}
