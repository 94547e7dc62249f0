// Works out a client's card: the whole plan, for their bests and their gym.
import unicode
import ./clients { Client }
import ./gyms { Gym }
import ./loading { Loading, Plates, can_build, has_every_load }
import ./plan { Progression }
import ./rounding { Week, is_on_the_way, is_within_overshoot, keeps_progression }
import ./weights { Weight }

data BarLoads { kind: Text, loadings: List<Loading> }

// A gym with its loads, which are worked out once for all of its clients.
pub type Rack { pub readonly gym: Gym, bars: List<BarLoads> }
  claim every bar in @bars { bar.loadings.is_sorted_by(built => built.total) }
  claim every bar in @bars {
    every built in bar.loadings { can_build(built, @gym.bar_weights(bar.kind), @gym.plates) }
  }

  claim every bar in @bars {
    has_every_load(bar.loadings, @gym.bar_weights(bar.kind), @gym.plates)
  }
  claim every bar in @bars { @gym.has_bar(bar.kind) }
  claim every listed in @gym.bars {
    any bar in @bars { bar.kind == listed.kind }
  }

pub fn Rack.new(take gym: Gym) -> Rack {
  claim result.gym == old gym

  bars = gym.bar_kinds().map(kind => BarLoads { kind, loadings: gym.loadings(kind) })
  Rack { gym, bars }
}

pub type Outcome = rounded(best: Weight, weeks: List<Week>) | no_best | no_bar(kind: Text)

pub data Section { lift: Text, series: Text, outcome: Outcome }
pub data Card { client: Text, gym: Text, sections: List<Section> }

// What a client can count on for one progression at `gym`.
spec fn keeps_rules(weeks: [Week], progression: Progression, best: Weight, gym: Gym) -> Bool {
  is_permutation(weeks.map(week => week.step), progression.steps)
    and weeks.is_sorted_by(week => week.step.week)
    and rounding.keeps_order_of_reps(weeks)
    and rounding.changes_reps_only_to_differ(weeks)
    and rounding.uses_reps_to_the_full(weeks)
    and every week in weeks {
      is_loaded_right(week, best, gym.bar_weights(progression.bar), gym.plates)
    }
}

// A week gets the gym's nearest load on one side of its target, and goes without only if every
// empty bar is over its limit.
spec fn is_loaded_right(week: Week, best: Weight, bars: [Weight], stock: [Plates]) -> Bool {
  match week.work {
    some(work) => can_build(work.loading, bars, stock)
      and is_within_overshoot(work.loading.total, week.step, best)
      and every other: Loading {
        if can_build(other, bars, stock) {
          not is_on_the_way(other.total, work.loading.total, week.step.percent, best)
        }
      }
    none => every bar in bars { not is_within_overshoot(bar, week.step, best) }
  }
}

// A progression has its weeks, unless the reason that's given instead is true.
spec fn is_right(outcome: Outcome, progression: Progression, listed: Weight?, gym: Gym) -> Bool {
  has_bar = gym.has_bar(progression.bar)
  match outcome {
    :no_best => listed is none
    :no_bar(kind) => listed is not none and kind == progression.bar and not has_bar
    :rounded(best, weeks) =>
      listed == best and has_bar and keeps_rules(weeks, progression, best, gym)
  }
}

spec fn keep_progression(one: Outcome, other: Outcome) -> Bool {
  if one is :rounded(_, weeks) and other is :rounded(_, others) { keeps_progression(weeks, others) }
}

spec fn are_same_lift_and_bar(one: Progression, other: Progression) -> Bool {
  unicode.name_key(one.lift) == unicode.name_key(other.lift) and one.bar == other.bar
}

fn outcome(progression: Progression, client: Client, rack: Rack) -> Outcome {
  claim is_right(result, progression, client.best(progression.lift), rack.gym)
  claim keep_progression(result, result)

  best = client.best(progression.lift) else return :no_best
  bar = rack.bars.first_where(loads => loads.kind == progression.bar)
    else return :no_bar(progression.bar)
  proof loading.has_empty_bars(bar.loadings, rack.gym.bar_weights(bar.kind), rack.gym.plates)
  :rounded(best, rounding.round(progression.steps.sorted_by(step => step.week), best, bar.loadings))
}

// The card is this client's, at this gym, and has a section for each progression, in order. What
// was meant to be heavier is never lighter, in its own series or in another of that lift and bar.
pub spec fn is_card_for(card: Card, progressions: [Progression], client: Client, gym: Gym) -> Bool {
  card.client == client.name
    and card.gym == gym.name
    and card.sections.size == progressions.size
    and every at, progression in progressions {
      section = card.sections[at]
      section.lift == progression.lift
        and section.series == progression.series
        and is_right(section.outcome, progression, client.best(progression.lift), gym)
        and every other_at, other in progressions {
          if are_same_lift_and_bar(progression, other) {
            keep_progression(section.outcome, card.sections[other_at].outcome)
          }
        }
    }
}

// `racks` has a rack for each gym in the inventory, in order.
pub fn card(progressions: [Progression], client: Client, racks: [Rack]) -> Card {
  proved require client.gym < racks.size
  claim is_card_for(result, progressions, client, racks[client.gym].gym)

  rack = racks[client.gym]
  sections = progressions.map(progression => Section {
    lift: progression.lift,
    series: progression.series,
    outcome: outcome(progression, client, rack),
  })

  Card { client: client.name, gym: rack.gym.name, sections }
}

// Whether every week of the plan has a load.
pub fn Card.is_complete(self) -> Bool {
  @sections.all(section => match section.outcome {
    :rounded(_, weeks) => weeks.all(week => week.work is not none)
    :no_best | :no_bar(_) => false
  })
}
