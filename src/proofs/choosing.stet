// What's known of the picks, and why the search for loads always finds a rounding: every level can
// take its lightest pick.
part of rounding

// Whether this percentage has to go on to the next load, because that isn't over the target or this
// one is ruled out.
spec fn is_passed(
  pick: Int,
  percent: Percent,
  series: [List<Step>],
  best: Weight,
  loadings: [Loading],
) -> Bool {
  load = loadings.get(pick)?.total else return false
  next = loadings.get(pick + 1)?.total else return false
  next.units * 10_000 <= best.units * percent.units
    or (is_wasted(load, next, percent, best) and not is_held_down(next, percent, series, best))
}

// If the next load is no nearer or can't be had, the same goes for all the later ones.
proof fn stops_heavy_enough(
  pick: Size,
  percent: Percent,
  series: [List<Step>],
  best: Weight,
  loadings: [Loading],
) {
  require loadings.is_sorted_by(built => built.total), pick < loadings.size
  require not is_passed(pick, percent, series, best, loadings)
  claim is_heavy_enough(loadings[pick].total, percent, series, best, loadings)
}

// The first pick is the lightest load that isn't passed.
spec fn starts_at_lightest(
  level: Level,
  percent: Percent,
  series: [List<Step>],
  best: Weight,
  loadings: [Loading],
) -> Bool {
  first = level.picks.first() else return false
  not is_passed(first, percent, series, best, loadings)
    and every earlier in 0..first { is_passed(earlier, percent, series, best, loadings) }
}

spec fn lightest_picks_rise(levels: [Level]) -> Bool {
  (every level in levels { level.picks.size > 0 })
    and every at in 1..levels.size { levels[at - 1].picks[0] <= levels[at].picks[0] }
}

// A load that one percentage passes, a higher one does too: it's further under, the next load is
// nearer still, and fewer weeks can hold it down.
proof fn lightest_picks_follow_percents(
  levels: [Level],
  percents: [Percent],
  series: [List<Step>],
  best: Weight,
  loadings: [Loading],
) {
  require levels.size == percents.size, percents.is_sorted()
  require every at, level in levels {
    starts_at_lightest(level, percents[at], series, best, loadings)
  }

  claim lightest_picks_rise(levels)
}

// One of these ways to round the first `count` levels leaves room for the next level, if any.
spec fn can_go_on(ending: [Way], levels: [Level], count: Int) -> Bool {
  next = levels.get(count)?.picks.first() else return ending.size > 0
  any way in ending { way.is_below(next) }
}

spec fn can_finish(ways: [List<Way>], levels: [Level], start: Size) -> Bool {
  any count in start..ways.size { can_go_on(ways[count], levels, count) }
}

proof fn picks_follow_percents(pick_of: Map<Percent, Size>, percents: [Percent], picks: [Size]) {
  require percents.size == picks.size, percents.is_sorted(), picks.is_sorted()
  require every percent, pick in pick_of {
    any at in 0..picks.size { percents[at] == percent and picks[at] == pick }
  }

  claim every low, low_pick in pick_of {
    every high, high_pick in pick_of {
      if low < high { low_pick <= high_pick }
    }
  }
}

// Every week of this percentage that can have a load at all allows this one.
spec fn is_allowed_at(
  pick: Size,
  percent: Percent,
  series: [List<Step>],
  best: Weight,
  loadings: [Loading],
) -> Bool {
  pick < loadings.size and every steps in series {
    every step in steps {
      if step.percent == percent and can_load(step, best, loadings) {
        step.allows(loadings[pick].total, best)
      }
    }
  }
}

// Each of `steps` that can have a load has a pick, which it allows and which is beside its target.
spec fn are_picks_for(
  steps: [Step],
  pick_of: Map<Percent, Size>,
  best: Weight,
  loadings: [Loading],
) -> Bool {
  every step in steps {
    if can_load(step, best, loadings) {
      pick_of.get(step.percent) is some(pick)
        and pick < loadings.size
        and step.allows(loadings[pick].total, best)
        and is_beside_target(loadings[pick].total, step.percent, best, loadings)
    }
  }
}

spec fn has_its_pick(week: Week, pick_of: Map<Percent, Size>, loadings: [Loading]) -> Bool {
  work = week.work else return true
  pick_of.get(week.step.percent) is some(pick) and loadings.get(pick) == work.loading
}
