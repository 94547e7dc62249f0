// Why the search for loads always finds a rounding: every level can take its lightest pick.
part of rounding

// The first pick is the heaviest load that isn't over the target, or else the lightest of all.
spec fn starts_at_lightest(
  level: Level,
  percent: Percent,
  best: Weight,
  loadings: [Loading],
) -> Bool {
  first = level.picks.first() else return false
  target = best.units * percent.units
  first < loadings.size
    and (first == 0 or loadings[first].total.units * 10_000 <= target)
    and every later in first + 1..loadings.size { loadings[later].total.units * 10_000 > target }
}

spec fn lightest_picks_rise(levels: [Level]) -> Bool {
  (every level in levels { level.picks.size > 0 })
    and every at in 1..levels.size { levels[at - 1].picks[0] <= levels[at].picks[0] }
}

proof fn lightest_picks_follow_percents(
  levels: [Level],
  percents: [Percent],
  best: Weight,
  loadings: [Loading],
) {
  require levels.size == percents.size, percents.is_sorted()
  require every at, level in levels { starts_at_lightest(level, percents[at], best, loadings) }
  claim lightest_picks_rise(levels)
}

// One of these ways to round the first `count` levels leaves room for the next level, if any.
spec fn can_go_on(ending: [Way], levels: [Level], count: Int) -> Bool {
  next = levels.get(count)?.picks.first() else return ending.size > 0
  any way in ending { way.is_below(next) }
}

spec fn can_finish(ways: [List<Way>], levels: [Level], start: Size) -> Bool {
  any count in start..ways.size { can_go_on(ways[count], levels, count) }
}

proof fn picks_follow_percents(pick_of: Map<Percent, Size>, percents: [Percent], picks: [Size]) {
  require percents.size == picks.size, percents.is_sorted(), picks.is_sorted()
  require every percent, pick in pick_of {
    any at in 0..picks.size { percents[at] == percent and picks[at] == pick }
  }

  claim every low, low_pick in pick_of {
    every high, high_pick in pick_of {
      if low < high { low_pick <= high_pick }
    }
  }
}
