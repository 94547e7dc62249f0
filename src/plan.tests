import ./sheet { Mistake }

const headings = "lift,series,bar,week,percent,sets,reps,min_reps,max_reps,overshoot_percent\n"

test "each series of a lift is a progression, and blank limits allow nothing" {
  rows = "Squat,,,1,70%,3,5,,,\nSquat,light,Safety,1,50,2,8,,,\nsquat,,,2,72.5,3,5,4,6,2.5"
  [heavy, light] = read(headings + rows).progressions else panic("there are two")
  expect heavy == Progression {
    lift: "Squat",
    series: "",
    kind: Kind("barbell"),
    steps: [
      Step { week: 1, percent: 70, overshoot: 0, sets: 3, reps: 5, min_reps: 5, max_reps: 5 },
      Step { week: 2, percent: 72.5, overshoot: 2.5, sets: 3, reps: 5, min_reps: 4, max_reps: 6 },
    ],
  }

  expect light.series == "light" and light.kind.name == "safety" and light.steps.size == 1
}

test "repetitions that end in + are that number, and so are their blank limits" {
  step = read(headings + "Squat,,,2,75,3,5+,,,").progressions[0].steps[0]
  expect step.or_more and (step.reps, step.min_reps, step.max_reps) == (5, 5, 5)
}

test "a load may reach the overshoot limit, and not pass it" {
  step = Step { week: 1, percent: 80, overshoot: 2.5, sets: 1, reps: 1, min_reps: 1, max_reps: 1 }
  expect step.allows(82, 100)
  expect not step.allows(82.001, 100)
}

test "refuses a row that contradicts itself or the plan" {
  (row, message) = each(
    ("Squat,,,1,75,3,5,,,", "Squat already has a week 1, so name a series for this row"),
    ("Squat,,trap,2,75,3,5,,,", "Squat changes its bar from \"barbell\" to \"trap\""),
    ("Squat,,,2,75,3,5,6,,", "min_reps is more than reps"),
    ("Squat,,,2,75,3,5,,4,", "max_reps is less than reps"),
    ("Squat,,,2,0,3,5,,,", "percent must be above 0, not \"0\""),
    ("Squat,,,2,75,3,5++,,,", "reps must be a whole number from 1 up, not \"5++\""),
    ("Squat,,,2,75,3,0+,,,", "reps must be a whole number from 1 up, not \"0+\""),
    ("Squat,,,2,75,3,+,,,", "reps must be a whole number from 1 up, not \"+\""),
    ("Squat,,,2,75,3,5+,,7+,", "max_reps must be a whole number from 1 up, not \"7+\""),
    ("Squat,,,2,75,3,5+,,4,", "max_reps is less than reps"),
    (
      "Squat,,,2,75,3,5,,,-1",
      "overshoot_percent must be a percentage from 0 to 1000, with at most 2 decimals, not \"-1\"",
    ),
  )
  expect read("{headings}Squat,,,1,70,3,5,,,\n{row}") fails Mistake { line: 3, message }
}

const day_headings = "lift,week,day,percent,sets,reps\n"

test "entries keep the file's order, and a blank day is 1" {
  entries = read(day_headings + "Squat,2,3,70,3,5\nPress,1,,70,3,5\nsquat,1,2,70,3,5").entries
  expect entries.map(entry => (entry.progression, entry.step.week, entry.day))
    == [(0, 2, 3), (1, 1, 1), (0, 1, 2)]
}

test "refuses a day that isn't a whole number from 1" {
  day = each("0", "-1", "1.5", "Monday")
  message = "day must be a whole number from 1 up, not \"{day}\""
  expect read("{day_headings}Squat,1,{day},70,3,5") fails Mistake { line: 2, message }
}

test "another day doesn't give a series a second row in a week" {
  expect read(day_headings + "Squat,1,1,70,3,5\nSquat,1,2,70,3,5") fails Mistake { line: 3, .. }
}

fn warmups_in(cell: Str) -> List<Warmup> {
  read("lift,week,percent,sets,reps,warmups\nSquat,1,70,3,5,{cell}").entries[0].warmups
}

test "warm-ups are repetitions at the empty bar or at a percentage" {
  expect warmups_in("") == []
  expect warmups_in(each("10@bar 5@0.01 1@99.99", " 10@Bar   5@0.01%\u{a0}1@99.99")) == [
    Warmup { reps: 10, aim: :bar },
    Warmup { reps: 5, aim: :share(0.01) },
    Warmup { reps: 1, aim: :share(99.99) },
  ]
}

test "refuses a warm-up that's malformed or out of range" {
  word =
    each("5", "5@", "@60", "0@60", "5+@60", "5@0", "5@-5", "5@100", "5@60.125", "5@60@70", "bar")
  message = "a warm-up must be repetitions from 1, @, and then bar or a percentage above 0 and"
    + " under 100, with at most 2 decimals, not \"{word}\""
  expect warmups_in("10@bar {word}") fails Mistake { line: 2, message }
}

test "fixed weights mix with percentages, and each kind rises by itself" {
  expect warmups_in("10@bar 8@=0.001 5@50 3@=45 2@=10000 1@90") == [
    Warmup { reps: 10, aim: :bar },
    Warmup { reps: 8, aim: :fixed(0.001) },
    Warmup { reps: 5, aim: :share(50) },
    Warmup { reps: 3, aim: :fixed(45) },
    Warmup { reps: 2, aim: :fixed(10_000) },
    Warmup { reps: 1, aim: :share(90) },
  ]
}

test "refuses a fixed weight that's malformed or out of range" {
  word = each(
    "5@=",
    "@=60",
    "0@=60",
    "5+@=60",
    "5@=0",
    "5@=-5",
    "5@=10000.001",
    "5@=60.0005",
    "5@=60%",
    "5@==60",
    "5@=bar",
  )
  message = "a warm-up must be repetitions from 1, @=, and then a number above 0 and up to 10000,"
    + " with at most 3 decimals, not \"{word}\""
  expect warmups_in("10@bar {word}") fails Mistake { line: 2, message }
}

test "refuses warm-ups that don't rise" {
  (cell, message) = each(
    ("3@60 5@40", "the warm-ups' percentages must rise, and \"5@40\" doesn't"),
    ("9@bar 5@60 3@60", "the warm-ups' percentages must rise, and \"3@60\" doesn't"),
    ("5@60 3@=100 1@60", "the warm-ups' percentages must rise, and \"1@60\" doesn't"),
    ("5@=60 3@=40", "the warm-ups' fixed weights must rise, and \"3@=40\" doesn't"),
    ("5@=60 3@70 1@=60.0", "the warm-ups' fixed weights must rise, and \"1@=60.0\" doesn't"),
    ("5@=60 9@bar", "only the first warm-up can be the bar"),
    ("5@60 9@bar", "only the first warm-up can be the bar"),
    ("9@bar 5@bar", "only the first warm-up can be the bar"),
  )
  expect warmups_in(cell) fails Mistake { line: 2, message }
}
