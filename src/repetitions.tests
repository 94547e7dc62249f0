fn step(percent: Percent, reps: Count, min_reps: Count, max_reps: Count) -> Step {
  Step { week: 1, percent, sets: 3, reps, min_reps, max_reps }
}

// The best is 100 and the load is 60, so a week of 60% is loaded exactly.
fn reps_at_60(steps: [Step]) -> (List<Int>, Int) {
  found = spread(steps, 60, 100)
  reps: List<Int> = steps.map(week => found.get(workout_of(week)) else panic("it has reps"))
  (reps, count_identical(steps, 60, 100))
}

test "weeks that were rounded down gain repetitions" {
  expect reps_at_60([step(60, 5, 1, 9), step(62, 5, 1, 9), step(64, 5, 1, 9)]) == ([5, 6, 7], 0)
}

test "a week that was rounded up loses one" {
  expect reps_at_60([step(59, 5, 1, 9), step(60, 5, 1, 9)]) == ([4, 5], 0)
}

test "the lighter week gives way if the heavier can't" {
  expect reps_at_60([step(62, 5, 4, 5), step(61, 5, 4, 5)]) == ([5, 4], 0)
}

test "weeks stay identical once the limits run out" {
  expect reps_at_60([step(60, 5, 5, 6), step(61, 5, 5, 6), step(62, 5, 5, 6)]) == ([5, 5, 6], 1)
}

test "weeks that are in order, or have other sets, are left alone" {
  more_sets = Step { ..step(62, 5, 1, 9), sets: 4 }
  expect reps_at_60([step(60, 5, 1, 9), step(61, 7, 1, 9), more_sets]) == ([5, 7, 5], 0)
}

test "a higher percentage gets more repetitions, though it was planned with fewer" {
  more_sets = Step { ..step(62, 5, 1, 9), sets: 4 }
  expect reps_at_60([step(60, 5, 1, 9), step(61, 3, 1, 9), more_sets]) == ([5, 6, 5], 0)
  expect reps_at_60([step(59, 8, 1, 9), step(60, 5, 1, 9)]) == ([4, 5], 0)
  expect reps_at_60([step(60, 8, 1, 9), step(61, 3, 1, 6)]) == ([5, 6], 0)
}

test "at one percentage, a week that was planned with more keeps more" {
  expect reps_at_60([step(61, 4, 1, 9), step(61, 3, 1, 9), step(60, 5, 1, 9)]) == ([7, 6, 5], 0)
}

test "as few repetitions change as possible, and then they're added" {
  expect reps_at_60([step(59, 8, 1, 20), step(61, 5, 1, 20), step(62, 6, 1, 20)]) == ([4, 5, 6], 0)
  expect reps_at_60([step(59, 8, 1, 20), step(61, 5, 1, 20)]) == ([8, 9], 0)
}

test "weeks that can't all be in order are only told apart" {
  expect reps_at_60([step(60, 5, 5, 5), step(61, 3, 1, 5)]) == ([5, 3], 0)
  expect reps_at_60([step(60, 5, 1, 9), step(61, 3, 1, 9), step(62, 2, 2, 2)]) == ([5, 3, 2], 0)
  expect reps_at_60([step(60, 5, 1, 9), step(61, 5, 1, 9), step(62, 2, 2, 2)]) == ([5, 6, 2], 0)
}

test "a change never makes two other weeks identical" {
  expect reps_at_60([step(60, 5, 5, 6), step(61, 5, 5, 6), step(62, 6, 6, 7)]) == ([5, 6, 7], 0)
  expect reps_at_60([step(60, 5, 5, 6), step(61, 5, 5, 6), step(62, 6, 6, 6)]) == ([5, 5, 6], 1)
}

test "a week that the plan repeats stays the same, within both weeks' limits" {
  expect reps_at_60([step(61, 5, 1, 9), step(61, 5, 1, 9)]) == ([5, 5], 0)
  expect reps_at_60([step(60, 5, 4, 5), step(61, 5, 5, 9), step(61, 5, 5, 5)]) == ([4, 5, 5], 0)
}

test "huge limits cost nothing" {
  most = Int.max_value()
  expect reps_at_60([step(61, most, 1, most), step(62, most, 1, most)]) == ([most - 1, most], 0)

  falling = [step(60, most, 1, most), step(61, 1, 1, most), step(62, 1, 1, most)]
  expect reps_at_60(falling) == ([most - 2, most - 1, most], 0)
}
