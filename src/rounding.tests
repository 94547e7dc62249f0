import ./weights { show }

// The rounding looks only at totals, so each of these is a bare bar.
fn bars(totals: [Weight]) -> List<Loading> {
  totals.map(total => Loading { total, bar: total, each_end: [] })
}

fn weeks(percents: [Percent], overshoot: Percent, max_reps: Count = 5) -> List<Step> {
  List.filled_by(percents.size, at => {
    Step { week: at + 1, percent: percents[at], overshoot, sets: 3, reps: 5, min_reps: 5, max_reps }
  })
}

// The best is 100, so each percentage is also its target.
fn rounded(steps: [Step], totals: [Weight]) -> Text {
  round(steps, 100, bars(totals))
    .map(week => {
      if week.work is some(work) { "{show(work.loading.total)}x{work.reps}" } else { "-" }
    })
    .join(" ")
}

test "a week gets the nearest load that's allowed, and the lighter in a draw" {
  expect rounded(weeks([64], 2), [60, 65]) == "65x5"
  expect rounded(weeks([64], 1.5), [60, 65]) == "60x5"
  expect rounded(weeks([62.5], 10), [60, 65]) == "60x5"
}

test "weeks that would round to one load are moved apart" {
  expect rounded(weeks([61.5, 63], 5, 8), [60, 62.5, 65]) == "60x5 62.5x5"
}

test "a repetition is added rather than going far from the target" {
  expect rounded(weeks([59, 61], 2, 8), [50, 60, 70]) == "60x5 60x6"
  expect rounded(weeks([59, 61], 2), [50, 60, 70]) == "50x5 60x5"
}

test "loads are shared out so that the repetitions can tell every week apart" {
  expect rounded(weeks([60, 61, 62, 64], 5, 6), [60, 65]) == "60x5 60x6 65x5 65x6"
}

test "a week isn't rounded up past a heavier one that may not overshoot" {
  [first, second] = weeks([63, 64], 5, 8) else panic("there are two")
  expect rounded([first, Step { ..second, overshoot: 0 }], [60, 65]) == "60x5 60x6"
}

test "a wave keeps its shape, and a repeated percentage its load" {
  expect rounded(weeks([61, 70, 62, 50, 61], 5), [50, 60, 62.5, 70]) == "60x5 70x5 62.5x5 50x5 60x5"
}

test "a week that's lighter than the bar gets it only if the coach allows that" {
  expect rounded(weeks([15, 19.5, 30], 5), [20, 30]) == "- 20x5 30x5"
  expect rounded(weeks([15, 30], 5), []) == "- -"
}

test "a client who has outgrown the gym progresses by repetitions" {
  expect rounded(weeks([80, 85, 90, 95], 0, 7), [20, 60]) == "60x5 60x5 60x6 60x7"
}
