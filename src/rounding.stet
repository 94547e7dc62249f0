// Rounds all the series of a lift together, to loads that can be built.
//
// The weeks are ordered by percentage, and not by date or series, so a wave or a deload keeps its
// shape too, and a top set stays above its back-off sets.
// Each percentage gets the load just below or just above its target, but not one far below if a
// nearer one can be had. The search cuts that order into runs that share a load, each run heavier
// than the one before, and keeps the cheapest cut. Once the weeks have loads, weeks.stet changes
// their repetitions.
part proofs/choosing

import ./loading { Loading }
import ./plan { Step }
import ./repetitions
import ./weeks { Week, change_reps, keeps_rules_of_reps }
import ./weights { Percent, Precise, Weight, precise }

// A load that's further than this from its target is a different workout to the lifter.
pub const far_percent = 5

pub fn is_far(load: Weight, target: Precise) -> Bool {
  distance(load, target) * 100 > target.units * far_percent
}

// A week that's further under its target than this is wasted.
const max_under_percent = 10

fn is_too_light(load: Weight, target: Precise) -> Bool {
  (target - precise(load)).units * 100 > target.units * max_under_percent
}

fn distance(load: Weight, target: Precise) -> Int { (precise(load) - target).abs().units }

// An earlier field matters more than all the later ones.
data Cost {
  identical: Int = 0,  // workouts that repeat another, even with their repetitions changed
  strays: Int = 0,     // weeks that are far from their target, though a nearer load is allowed
  shared: Int = 0,     // percentages that have the same load as the one below in their series
  distance: Int = 0,
  weight: Int = 0,  // so that a draw goes to the lighter load
}

Cost is Ordered

fn Cost.plus(self, other: Cost) -> Cost {
  Cost {
    identical: @identical + other.identical,
    strays: @strays + other.strays,
    shared: @shared + other.shared,
    distance: @distance + other.distance,
    weight: @weight + other.weight,
  }
}

// The weeks of one percentage, which all get one load. A pick is a position among the loadings.
data Level { percent: Percent, by_series: List<List<Step>>, target: Precise, picks: List<Size> }

// Whether `other` is nearer to the target than `load` is, on the same side or right on it.
pub spec fn is_on_the_way(other: Weight, load: Weight, percent: Percent, best: Weight) -> Bool {
  target = best.units * percent.units
  load.units * 10_000 < other.units * 10_000 <= target
    or target <= other.units * 10_000 < load.units * 10_000
}

spec fn is_beside_target(
  load: Weight,
  percent: Percent,
  best: Weight,
  loadings: [Loading],
) -> Bool {
  every built in loadings { not is_on_the_way(built.total, load, percent, best) }
}

// Whether `load` is more than 10% under the target, though `other` is nearer to it.
pub spec fn is_wasted(load: Weight, other: Weight, percent: Percent, best: Weight) -> Bool {
  target = best.units * percent.units
  under = target - load.units * 10_000
  under * 10 > target and -under < other.units * 10_000 - target < under
}

// Whether `step` keeps `load` from a week of this percentage, which may be its own.
pub spec fn holds_down(step: Step, load: Weight, percent: Percent, best: Weight) -> Bool {
  step.percent >= percent and not is_within_overshoot(load, step, best)
}

pub spec fn is_held_down(
  load: Weight,
  percent: Percent,
  series: [List<Step>],
  best: Weight,
) -> Bool {
  any steps in series {
    any step in steps { holds_down(step, load, percent, best) }
  }
}

// `load` is more than 10% under the target only if no nearer one can be had.
pub spec fn is_heavy_enough(
  load: Weight,
  percent: Percent,
  series: [List<Step>],
  best: Weight,
  loadings: [Loading],
) -> Bool {
  opaque
  every built in loadings {
    if is_wasted(load, built.total, percent, best) {
      is_held_down(built.total, percent, series, best)
    }
  }
}

// A heavier week may not be lighter, so its overshoot has to allow the load too. This is only asked
// of a target that's above some load, so all of those weeks have one.
fn can_be_had(load: Weight, percent: Percent, series: [List<Step>], best: Weight) -> Bool {
  series.all(steps => steps.all(step => step.percent < percent or step.allows(load, best)))
}

// Whether the load below the target is ruled out in favor of the one above.
fn must_go_up(
  below: Weight,
  above: Weight,
  percent: Percent,
  series: [List<Step>],
  best: Weight,
) -> Bool {
  claim result
    == (is_wasted(below, above, percent, best) and not is_held_down(above, percent, series, best))

  target = weights.percent_of(percent, best)
  is_too_light(below, target)
    and distance(above, target) < distance(below, target)
    and can_be_had(above, percent, series, best)
}

fn level_of(percent: Percent, series: [List<Step>], best: Weight, loadings: [Loading]) -> Level {
  proved require loadings.is_sorted_by(built => built.total) and not loadings.is_empty()
  claim result.percent == percent
  claim every pick in result.picks { is_allowed_at(pick, percent, series, best, loadings) }

  claim every pick in result.picks {
    is_beside_target(loadings[pick].total, percent, best, loadings)
  }

  claim every pick in result.picks {
    is_heavy_enough(loadings[pick].total, percent, series, best, loadings)
  }

  claim starts_at_lightest(result, percent, series, best, loadings)

  by_series = series.map(steps => {
    steps.filter(step => step.percent == percent and can_load(step, best, loadings))
  })

  target = weights.percent_of(percent, best)
  above = loadings.partition_point(built => precise(built.total) <= target)
  prove every at, built in loadings { (at < above) == (built.total.units * 10_000 <= target.units) }
  goes_up = 0 < above < loadings.size
    and must_go_up(loadings[above - 1].total, loadings[above].total, percent, series, best)

  var neighbors = List<Size>()
  if above > 0 and not goes_up { neighbors.push(above - 1) }
  is_exact = above > 0 and precise(loadings[above - 1].total) == target
  if above < loadings.size and not is_exact { neighbors.push(above) }

  picks = neighbors.filter(pick => {
    by_series.all(steps => steps.all(step => step.allows(loadings[pick].total, best)))
  })

  prove every steps in by_series {
    every step in steps { step.allows(loadings[neighbors[0]].total, best) }
  }

  prove every pick in neighbors {
    is_heavy_enough(loadings[pick].total, percent, series, best, loadings)
  } by {
    prove not is_passed(pick, percent, series, best, loadings)
    stops_heavy_enough(pick, percent, series, best, loadings)
  }

  Level { percent, by_series, target, picks }
}

fn Level.cost(self, pick: Size, loadings: [Loading]) -> Cost {
  load = loadings[pick].total
  off = distance(load, @target)
  has_nearer = @picks.any(other => distance(loadings[other].total, @target) < off)
  weeks = @by_series.sum(steps => steps.size)
  Cost {
    strays: if has_nearer and is_far(load, @target) { weeks } else { 0 },
    distance: off * weeks,
    weight: load.units * weeks,
  }
}

// The cost of giving all of `run` one load. Only weeks of one series have to differ.
fn run_cost(run: [Level], pick: Size, best: Weight, loadings: [Loading]) -> Cost {
  var cost = Cost {}
  for at in 0..run[0].by_series.size {
    steps = run.flat_map(level => level.by_series[at])
    if steps.size < 2 { continue }
    cost.identical += repetitions.count_identical(steps, loadings[pick].total, best)
    cost.shared += run.count(level => not level.by_series[at].is_empty()) - 1
  }

  for level in run { cost = cost.plus(level.cost(pick, loadings)) }
  cost
}

// A pick for each of the first few levels.
data Way { picks: List<Size>, cost: Cost }

fn Way.is_below(self, pick: Size) -> Bool { @picks.last() is not some(last) or last < pick }

// Keeps only the cheapest way to end on each pick.
fn keep_cheaper(edit ways: List<Way>, take way: Way) {
  claim every kept in ways { (old ways).has(kept) or kept == old way }
  claim every given in old ways + [old way] {
    any kept in ways { kept.picks.last() == given.picks.last() }
  }

  match ways.find_where(other => other.picks.last() == way.picks.last()) {
    some(at) => if way.cost < ways[at].cost { ways[at] = way }
    none => ways.push(way)
  }
}

// Each of the first `count` levels has one of its own picks, and they never fall.
spec fn is_rounding(picks: [Size], levels: [Level], count: Int) -> Bool {
  picks.size == count
    and count <= levels.size
    and picks.is_sorted()
    and every at, pick in picks { levels[at].picks.has(pick) }
}

spec fn are_roundings(ways: [List<Way>], levels: [Level]) -> Bool {
  ways.size == levels.size + 1 and every count, ending in ways {
    every way in ending { is_rounding(way.picks, levels, count) }
  }
}

// Returns a pick for each level.
fn choose(levels: [Level], best: Weight, loadings: [Loading]) -> List<Size> {
  proved require lightest_picks_rise(levels)
  claim is_rounding(result, levels, levels.size)

  // `ways[n]` has the ways to round the first n levels in which a run ends there.
  var ways = List.filled(levels.size + 1, List<Way>())
  ways[0].push(Way { picks: [], cost: Cost {} })
  for start, level in levels {
    // Some way that ends here or later leaves room for the next level's lightest pick.
    invariant can_finish(ways, levels, start)

    for at, pick in level.picks {
      invariant are_roundings(ways, levels)
      invariant can_finish(ways, levels, start + 1)
        or (at == 0 and can_go_on(ways[start], levels, start))

      before = ways[start].filter(way => way.is_below(pick)).min_by(way => way.cost) else continue
      for last in start..levels.size {
        invariant are_roundings(ways, levels)
        invariant can_finish(ways, levels, start + 1)
          or (at == 0 and last < levels.size and levels[last].picks[0] == pick)

        if not levels[last].picks.has(pick) { break }
        if levels.get(last + 1) is some(next) and next.picks.all(other => other <= pick) {
          continue
        }

        spec earlier = ways
        run = levels[start..last + 1]
        keep_cheaper(edit ways[last + 1], Way {
          picks: before.picks + List.filled(run.size, pick),
          cost: before.cost.plus(run_cost(run, pick, best, loadings)),
        })

        prove every count in 0..levels.size + 1 {
          if can_go_on(earlier[count], levels, count) { can_go_on(ways[count], levels, count) }
        }

        prove if last + 1 == levels.size or pick < levels[last + 1].picks[0] {
          can_go_on(ways[last + 1], levels, last + 1)
        }
      }
    }
  }

  prove not ways[levels.size].is_empty()  // So the panic below never happens.
  cheapest =
    ways[levels.size].min_by(way => way.cost) else panic("every level can take its lightest pick")
  cheapest.picks
}

fn can_load(step: Step, best: Weight, loadings: [Loading]) -> Bool {
  loadings.first() is some(lightest) and step.allows(lightest.total, best)
}

// Returns the pick for each percentage that some week can be loaded for.
fn pick_by_percent(series: [List<Step>], best: Weight, loadings: [Loading]) -> Map<Percent, Size> {
  proved require loadings.is_sorted_by(built => built.total)
  claim every steps in series { are_picks_for(steps, result, best, loadings) }
  claim every percent, pick in result {
    pick < loadings.size and is_heavy_enough(loadings[pick].total, percent, series, best, loadings)
  }

  claim every low, low_pick in result {
    every high, high_pick in result {
      if low < high { low_pick <= high_pick }
    }
  }

  loadable = series.flat_map(steps => steps.filter(step => can_load(step, best, loadings)))
  percents = Set.of(loadable.map(step => step.percent)).keys().sorted()
  prove every steps in series {
    every step in steps {
      if can_load(step, best, loadings) { loadable.has(step) }
    }
  }

  prove every step in loadable { percents.has(step.percent) }
  levels = percents.map(percent => level_of(percent, series, best, loadings))
  proof lightest_picks_follow_percents(levels, percents, series, best, loadings)
  picks = choose(levels, best, loadings)
  var pick_of = Map<Percent, Size>()
  for at, percent in percents {
    invariant every done, pick in pick_of {
      any i in 0..at { percents[i] == done and picks[i] == pick }
    }

    invariant every done in percents[..at] { pick_of.has(done) }

    pick_of[percent] = picks[at]
  }

  prove every step in loadable { pick_of.has(step.percent) }
  prove every percent, pick in pick_of {
    is_allowed_at(pick, percent, series, best, loadings)
      and is_beside_target(loadings[pick].total, percent, best, loadings)
  }

  proof picks_follow_percents(pick_of, percents, picks)
  pick_of
}

// The load is at most the week's percentage of the best, plus the overshoot's percentage of that.
// A percentage's units are ten-thousandths.
pub spec fn is_within_overshoot(load: Weight, step: Step, best: Weight) -> Bool {
  load.units * 10_000 * 10_000 <= best.units * step.percent.units * (10_000 + step.overshoot.units)
}

// A week has a load unless all are over its limit, and then that load is one of `loadings`.
spec fn is_sound(week: Week, best: Weight, loadings: [Loading]) -> Bool {
  match week.work {
    some(work) => loadings.has(work.loading)
      and is_within_overshoot(work.loading.total, week.step, best)
      and is_beside_target(work.loading.total, week.step.percent, best, loadings)
    none => every built in loadings { not is_within_overshoot(built.total, week.step, best) }
  }
}

// None of `others` is lighter than one of `weeks` whose percentage is lower or the same.
pub spec fn weeks_keep_progression(weeks: [Week], others: [Week]) -> Bool {
  every low in weeks {
    every high in others {
      if low.step.percent <= high.step.percent and low.work is some(a) and high.work is some(b) {
        a.loading.total <= b.loading.total
      }
    }
  }
}

// Returns a week for each step, in the same order, with the repetitions that were planned.
fn load_weeks(
  steps: [Step],
  pick_of: Map<Percent, Size>,
  best: Weight,
  loadings: [Loading],
) -> List<Week> {
  proved require loadings.is_sorted_by(built => built.total)
  proved require are_picks_for(steps, pick_of, best, loadings)
  claim result.map(week => week.step) == steps
  claim every week in result {
    is_sound(week, best, loadings) and has_its_pick(week, pick_of, loadings)
  }

  var weeks = List<Week>()
  for step in steps {
    if can_load(step, best, loadings) {
      prove pick_of.has(step.percent)  // So the panic below never happens.
      pick = pick_of.get(step.percent) else panic("a step that can be loaded has a level")
      weeks.push(Week(step, loadings[pick]))
    } else {
      weeks.push(Week(step, none))
    }
  }

  weeks
}

// There's a week for each step, in the same order, with a sound load and the right repetitions.
pub spec fn is_rounding_of(
  weeks: [Week],
  steps: [Step],
  best: Weight,
  loadings: [Loading],
) -> Bool {
  weeks.map(week => week.step) == steps
    and keeps_rules_of_reps(weeks)
    and every week in weeks { is_sound(week, best, loadings) }
}

// Returns the weeks of each series.
pub fn round(series: [List<Step>], best: Weight, loadings: [Loading]) -> List<List<Week>> {
  proved require loadings.is_sorted_by(built => built.total)
  claim result.size == series.size
  claim every at, weeks in result { is_rounding_of(weeks, series[at], best, loadings) }
  claim every weeks in result {
    every others in result { weeks_keep_progression(weeks, others) }
  }

  claim every weeks in result {
    every week in weeks {
      if week.work is some(work) {
        is_heavy_enough(work.loading.total, week.step.percent, series, best, loadings)
      }
    }
  }

  pick_of = pick_by_percent(series, best, loadings)
  series.map(steps => {
    var weeks = load_weeks(steps, pick_of, best, loadings)
    change_reps(edit weeks, best)
    weeks
  })
}
