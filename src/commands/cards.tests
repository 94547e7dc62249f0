// Tests the cards that `cards` prints.
import server/scenarios { CommandResult }
import ./harness {
  Files, bests, bests_at_gyms, garage, home_and_shed, no_load_warning, one_gym, plan_with_limits,
  refusal,
}

test "a card has weights, plates and deviations, in the order of the weeks" with scenarios {
  plan_sheet = """
    lift,series,bar,week,percent,sets,reps,min_reps,max_reps,overshoot_percent
    Squat,,,2,60,3,5,4,5,2
    Squat,,,1,59,3,5,4,5,2
    Squat,,,3,65.25,3,5,,,
    Squat,,,4,70,3,5,,,
    Deadlift,light,trap,1,33.33,2,8,,,
    """
  stdout = """
    Ana at Home
    ===========
    Squat, best 100
    Week    Plan  Target  Load  Reps  Bar  Each end    Off by         Notes
       1     59%      59    60   3x4   20  2x10        +1 (+1.6%)     -1 rep
       2     60%      60    60   3x5   20  2x10        0              same load as week 1
       3  65.25%   65.25    65   3x5   20  2x10 + 2.5  -0.25 (-0.3%)  identical to week 4
       4     70%      70    65   3x5   20  2x10 + 2.5  -5 (-7.1%)     identical to week 3; far from target

    Deadlift (light), best 77.5
    Week    Plan    Target  Load  Reps      Bar  Each end  Off by            Notes
       1  33.33%  25.83075    25   2x8  25 trap  empty     -0.83075 (-3.2%)

    """
  files = Files {
    plan: plan_sheet,
    clients: bests_at_gyms("Ana,Home,Squat,100\nAna,Home,Deadlift,77.5"),
    gyms: home_and_shed,
  }

  expect files.run("cards") == CommandResult { stdout }
}

test "a week with no load says why, and the other cards are still printed" with scenarios {
  stdout = """
    Ana at Home
    ===========
    Press, best 30
    Week  Plan  Target  Load  Reps  Bar  Each end  Off by      Notes
       1   60%      18  none   3x5                             the empty bar is too heavy
       2   70%      21    20   3x5   20  empty     -1 (-4.7%)

    Bo at Shed
    ==========
    Press: no loads, since the gym has no bar of the kind "barbell"

    Cy at Home
    ==========
    Press: no loads, since no best is listed

    """
  stderr = ["Ana", "Bo", "Cy"].map(name => no_load_warning(name)).join("")
  files = Files {
    plan: plan_with_limits("Press,,,1,60,3,5,,,10\nPress,,,2,70,3,5,,,10"),
    clients: bests_at_gyms("Ana,Home,Press,30\nBo,Shed,Press,50\nCy,Home,Squat,90"),
    gyms: home_and_shed,
  }

  expect files.run("cards") == CommandResult { exit_code: 1, stdout, stderr }
}

test "a target that's just beside a load isn't shown as that load" with scenarios {
  stdout = """
    Ana at Home
    ===========
    Press, best 60
    Week    Plan  Target  Load  Reps  Bar  Each end  Off by          Notes
       1  33.33%  19.998  none   3x5                                 the empty bar is too heavy
       2  66.67%  40.002    40   3x5   20  10        -0.002 (-0.0%)

    """
  files = Files {
    plan: plan_with_limits("Press,,,1,33.33,3,5,,,\nPress,,,2,66.67,3,5,,,"),
    clients: bests_at_gyms("Ana,Home,Press,60"),
    gyms: home_and_shed,
  }

  expect files.run("cards").stdout == stdout
}

test "a top set is never lighter than its back-off sets" with scenarios {
  plan_sheet = """
    lift,series,bar,week,percent,sets,reps,min_reps,max_reps,overshoot_percent
    Press,top set,,1,82.5,1,5,,,5
    Press,back-off,,1,81,3,5,,,5
    Press,top set,,2,85,1,5,,,5
    Press,back-off,,2,80,3,5,,,5
    """
  stdout = """
    Ana at Home
    ===========
    Press (top set), best 30
    Week   Plan  Target  Load  Reps  Bar  Each end  Off by         Notes
       1  82.5%   24.75    25   1x5   20  2.5       +0.25 (+1.0%)  identical to week 2
       2    85%    25.5    25   1x5   20  2.5       -0.5 (-1.9%)   identical to week 1

    Press (back-off), best 30
    Week  Plan  Target  Load  Reps  Bar  Each end  Off by        Notes
       1   81%    24.3    25   3x5   20  2.5       +0.7 (+2.8%)  identical to week 2
       2   80%      24    25   3x5   20  2.5       +1 (+4.1%)    identical to week 1

    Bo at Home
    ==========
    Press (top set), best 78
    Week   Plan  Target  Load  Reps  Bar  Each end    Off by         Notes
       1  82.5%   64.35    65   1x5   20  2x10 + 2.5  +0.65 (+1.0%)  identical to week 2
       2    85%    66.3    65   1x5   20  2x10 + 2.5  -1.3 (-1.9%)   identical to week 1

    Press (back-off), best 78
    Week  Plan  Target  Load  Reps  Bar  Each end    Off by         Notes
       1   81%   63.18    65   3x5   20  2x10 + 2.5  +1.82 (+2.8%)
       2   80%    62.4    60   3x5   20  2x10        -2.4 (-3.8%)

    """
  files = Files {
    plan: plan_sheet,
    clients: bests_at_gyms("Ana,Home,Press,30\nBo,Home,Press,78"),
    gyms: home_and_shed,
  }

  expect files.run("cards") == CommandResult { stdout }
}

test "a week is marked identical rather than sent far under its target" with scenarios {
  plan_sheet = """
    lift,series,week,percent,sets,reps,min_reps,max_reps,overshoot_percent
    Squat,,1,59,3,5,,,2.5
    Squat,,2,61,3,5,,,2.5
    """
  stdout = """
    Ana
    ===
    Squat, best 100
    Week  Plan  Target  Load  Reps  Bar  Each end  Off by      Notes
       1   59%      59    60   3x5   20  20        +1 (+1.6%)  identical to week 2
       2   61%      61    60   3x5   20  20        -1 (-1.6%)  identical to week 1

    """
  files = Files {
    plan: plan_sheet,
    clients: bests("Ana,Squat,100"),
    gyms: one_gym("bar,20,1\nplate,20,2"),
  }

  expect files.run("cards") == CommandResult { stdout }
}

test "exactly 10% under the target is allowed" with scenarios {
  plan_sheet = """
    lift,series,week,percent,sets,reps,min_reps,max_reps,overshoot_percent
    Squat,,1,75,3,5,,,5
    Squat,,2,78,3,5,,,5
    """
  stdout = """
    Ana
    ===
    Squat, best 100
    Week  Plan  Target  Load  Reps  Bar  Each end     Off by         Notes
       1   75%      75  67.5   3x5  7.5  20 + 10      -7.5 (-10.0%)  far from target
       2   78%      78  77.5   3x5  7.5  20 + 10 + 5  -0.5 (-0.6%)

    Ben
    ===
    Squat, best 100.5
    Week  Plan  Target  Load  Reps  Bar  Each end     Off by          Notes
       1   75%  75.375  77.5   3x5  7.5  20 + 10 + 5  +2.125 (+2.8%)  identical to week 2
       2   78%   78.39  77.5   3x5  7.5  20 + 10 + 5  -0.89 (-1.1%)   identical to week 1

    """
  files = Files {
    plan: plan_sheet,
    clients: bests("Ana,Squat,100\nBen,Squat,100.5"),
    gyms: one_gym("bar,7.5,1\nplate,20,2\nplate,10,2\nplate,5,2"),
  }

  expect files.run("cards") == CommandResult { stdout }
}

test "a week stays far under if another series holds it down, or nothing is nearer" with scenarios {
  plan_sheet = """
    lift,series,week,percent,sets,reps,min_reps,max_reps,overshoot_percent
    Squat,volume,1,58,3,5,,,5
    Squat,top,1,59,1,5,,,0
    Bench,,1,39,3,5,,,60
    Bench,,2,61,3,5,,,60
    """
  stdout = """
    Ana
    ===
    Squat (volume), best 100
    Week  Plan  Target  Load  Reps  Bar  Each end  Off by        Notes
       1   58%      58    20   3x5   20  empty     -38 (-65.5%)  far from target

    Squat (top), best 100
    Week  Plan  Target  Load  Reps  Bar  Each end  Off by        Notes
       1   59%      59    20   1x5   20  empty     -39 (-66.1%)  far from target

    Bench, best 100
    Week  Plan  Target  Load  Reps  Bar  Each end  Off by        Notes
       1   39%      39    20   3x5   20  empty     -19 (-48.7%)  far from target
       2   61%      61    60   3x5   20  20        -1 (-1.6%)

    """
  files = Files {
    plan: plan_sheet,
    clients: bests("Ana,Squat,100\nAna,Bench,100"),
    gyms: one_gym("bar,20,1\nplate,20,2"),
  }

  expect files.run("cards") == CommandResult { stdout }
}

test "a heavier week at the same load gets more repetitions" with scenarios {
  plan_sheet = """
    lift,series,week,percent,sets,reps,min_reps,max_reps,overshoot_percent
    Squat,,1,70,3,8,7,10,
    Squat,,2,72.5,3,7,6,9,
    Squat,,3,75,3,6,5,8,
    Squat,,4,77.5,3,5,4,7,
    Squat,,5,82.5,3,3,2,5,
    """
  stdout = """
    Ana
    ===
    Squat, best 80
    Week   Plan  Target  Load  Reps  Bar  Each end      Off by      Notes
       1    70%      56    55   3x8   20  10 + 5 + 2.5  -1 (-1.7%)
       2  72.5%      58    55   3x9   20  10 + 5 + 2.5  -3 (-5.1%)  +2 reps; same load as week 1; far from target
       3    75%      60    60   3x6   20  20            0
       4  77.5%      62    60   3x7   20  20            -2 (-3.2%)  +2 reps; same load as week 3
       5  82.5%      66    65   3x3   20  20 + 2.5      -1 (-1.5%)

    """
  files = Files { plan: plan_sheet, clients: bests("Ana,Squat,80"), gyms: garage }
  expect files.run("cards") == CommandResult { stdout }
}

test "weeks that were planned alike are put in order together, or hold each other back"
    with scenarios {
  plan_sheet = """
    lift,series,week,percent,sets,reps,min_reps,max_reps,overshoot_percent
    Squat,,1,70,3,8,7,9,
    Squat,,2,72.5,3,7,6,8,
    Squat,,3,70,3,8,7,9,
    Bench,,1,70,3,8,7,9,
    Bench,,2,72.5,3,7,6,8,
    Bench,,3,70,3,8,,,
    """
  stdout = """
    Ana
    ===
    Squat, best 80
    Week   Plan  Target  Load  Reps  Bar  Each end      Off by      Notes
       1    70%      56    55   3x7   20  10 + 5 + 2.5  -1 (-1.7%)  -1 rep
       2  72.5%      58    55   3x8   20  10 + 5 + 2.5  -3 (-5.1%)  +1 rep; same load as week 1; far from target
       3    70%      56    55   3x7   20  10 + 5 + 2.5  -1 (-1.7%)  -1 rep

    Bench, best 80
    Week   Plan  Target  Load  Reps  Bar  Each end      Off by      Notes
       1    70%      56    55   3x8   20  10 + 5 + 2.5  -1 (-1.7%)
       2  72.5%      58    55   3x7   20  10 + 5 + 2.5  -3 (-5.1%)  easier than week 1; far from target
       3    70%      56    55   3x8   20  10 + 5 + 2.5  -1 (-1.7%)

    """
  files = Files { plan: plan_sheet, clients: bests("Ana,Squat,80\nAna,Bench,80"), gyms: garage }
  expect files.run("cards") == CommandResult { stdout }
}

test "weeks that the limits can't put in order are marked as easier" with scenarios {
  plan_sheet = """
    lift,series,week,percent,sets,reps,min_reps,max_reps,overshoot_percent
    Squat,,1,75,3,6,5,8,
    Squat,,2,77.5,3,5,4,7,
    Squat,,3,80,3,4,3,6,
    """
  stdout = """
    Ana
    ===
    Squat, best 80
    Week   Plan  Target  Load  Reps  Bar  Each end  Off by      Notes
       1    75%      60    60   3x6   20  20        0
       2  77.5%      62    60   3x5   20  20        -2 (-3.2%)  easier than week 1
       3    80%      64    60   3x4   20  20        -4 (-6.2%)  easier than week 1; far from target

    """
  files = Files { plan: plan_sheet, clients: bests("Ana,Squat,80"), gyms: garage }
  expect files.run("cards") == CommandResult { stdout }
}

test "a week is easier only than one of its series and sets, and may be identical too"
    with scenarios {
  plan_sheet = """
    lift,series,week,percent,sets,reps,min_reps,max_reps,overshoot_percent
    Squat,volume,1,75,3,8,6,10,
    Squat,volume,2,77.5,4,6,4,10,
    Squat,top,1,80,3,3,2,10,
    Bench,,1,75,3,6,,,
    Bench,,2,77.5,3,5,,,
    Bench,,3,80,3,5,,,
    """
  stdout = """
    Ana
    ===
    Squat (volume), best 80
    Week   Plan  Target  Load  Reps  Bar  Each end  Off by      Notes
       1    75%      60    60   3x8   20  20        0
       2  77.5%      62    60   4x6   20  20        -2 (-3.2%)  same load as week 1

    Squat (top), best 80
    Week  Plan  Target  Load  Reps  Bar  Each end  Off by      Notes
       1   80%      64    60   3x3   20  20        -4 (-6.2%)  far from target

    Bench, best 80
    Week   Plan  Target  Load  Reps  Bar  Each end  Off by      Notes
       1    75%      60    60   3x6   20  20        0
       2  77.5%      62    60   3x5   20  20        -2 (-3.2%)  identical to week 3; easier than week 1
       3    80%      64    60   3x5   20  20        -4 (-6.2%)  identical to week 2; easier than week 1; far from target

    """
  files = Files { plan: plan_sheet, clients: bests("Ana,Squat,80\nAna,Bench,80"), gyms: garage }
  expect files.run("cards") == CommandResult { stdout }
}

test "a + stays on its week, and doesn't tell weeks apart" with scenarios {
  plan_sheet = """
    lift,series,week,percent,sets,reps,min_reps,max_reps,overshoot_percent
    Squat,,1,70,3,5,4,7,
    Squat,,2,72.5,3,5+,4,7,
    Squat,,3,75,3,5,,,
    Squat,,4,77.5,3,5+,,,
    Squat,,5,70,3,5+,4,7,
    """
  stdout = """
    Ana
    ===
    Squat, best 80
    Week   Plan  Target  Load  Reps  Bar  Each end      Off by      Notes
       1    70%      56    55   3x5   20  10 + 5 + 2.5  -1 (-1.7%)
       2  72.5%      58    55  3x6+   20  10 + 5 + 2.5  -3 (-5.1%)  +1 rep; same load as week 1; far from target
       3    75%      60    60   3x5   20  20            0           identical to week 4
       4  77.5%      62    60  3x5+   20  20            -2 (-3.2%)  identical to week 3
       5    70%      56    55  3x5+   20  10 + 5 + 2.5  -1 (-1.7%)

    """
  files = Files { plan: plan_sheet, clients: bests("Ana,Squat,80"), gyms: garage }
  expect files.run("cards") == CommandResult { stdout }
}

test "--client prints one card" with scenarios {
  both = Files {
    plan: plan_with_limits("Press,,,1,50,3,5,,,"),
    clients: bests_at_gyms("Ana,Home,Press,80\nBo,Shed,Press,50"),
    gyms: home_and_shed,
  }

  only_ana = Files { ..both, clients: bests_at_gyms("Ana,Home,Press,80") }
  expect both.run("cards", "--client ana") == only_ana.run("cards")
  expect both.run("cards", "--client Cy") == refusal("clients.csv has no client called \"Cy\"")
}

test "the extremes of every number fit" with scenarios {
  most = Int.max_value()
  plan_rows = "A,,,1,0.01,1,1,,,1000\nA,,,{most},1000,{most},{most},1,{most},1000"
  files = Files {
    plan: plan_with_limits(plan_rows),
    clients: bests_at_gyms("Ana,Home,A,10000\nBo,Home,A,0.001"),
    gyms: home_and_shed,
  }

  expect files.run("cards").exit_code == 1
}

test "a week may gain nearly all the repetitions that a number holds" with scenarios {
  most = Int.max_value()
  plan_rows = "A,,,1,60,3,{most},1,{most},\nA,,,2,61,3,1,1,{most},\nA,,,3,62,3,1,1,{most},"
  files = Files {
    plan: plan_with_limits(plan_rows),
    clients: bests_at_gyms("Ana,Home,A,100"),
    gyms: home_and_shed,
  }

  result = files.run("cards")
  expect result.exit_code == 0
  expect result.stdout.contains("+{(most - 1).with_commas()} reps; same load as week 1")
}

test "a spreadsheet's export is read as it is" with scenarios {
  plan_sheet = "\u{feff}Week,Lift,Percent,Sets,Reps,Min Reps,Max Reps,Overshoot Percent,Notes\r\n"
    + "2, Squat ,60%,3,5,4,6,2.5%,\"slow, deep\"\r\n"
    + ",,,,,,,,\r\n"
    + "1,SQUAT,59%,3,5,4,6,2.5%,\r\n"
  clients_sheet = "Client,Lift,Best\r\n" + "Ana,squat,100.0\r\n"
  stdout = """
    Ana
    ===
    Squat, best 100
    Week  Plan  Target  Load  Reps  Bar  Each end  Off by      Notes
       1   59%      59    60   3x4   20  20        +1 (+1.6%)  -1 rep
       2   60%      60    60   3x5   20  20        0           same load as week 1

    """
  files = Files {
    plan: plan_sheet,
    clients: clients_sheet,
    gyms: one_gym("bar,20,1\nplate,20,2\nplate,10,2\nplate,5,2\nplate,2.5,2"),
  }

  expect files.run("cards") == CommandResult { stdout }
}

test "a load may reach the overshoot, and not pass it by any amount" with scenarios {
  plan_sheet = """
    lift,week,percent,sets,reps,overshoot_percent
    Squat,1,80,3,5,2.5
    """
  stdout = """
    Ana
    ===
    Squat, best 100
    Week  Plan  Target  Load  Reps  Bar  Each end  Off by      Notes
       1   80%      80    82   3x5   20  25 + 6    +2 (+2.5%)

    Ben
    ===
    Squat, best 99.999
    Week  Plan   Target  Load  Reps  Bar  Each end  Off by            Notes
       1   80%  79.9992    70   3x5   20  25        -9.9992 (-12.4%)  far from target

    """
  files = Files {
    plan: plan_sheet,
    clients: bests("Ana,Squat,100\nBen,Squat,99.999"),
    gyms: one_gym("bar,20,1\nplate,25,2\nplate,6,2"),
  }

  expect files.run("cards") == CommandResult { stdout }
}

test "a series is held down by another on its own kind of bar only" with scenarios {
  plan_sheet = """
    lift,series,bar,week,percent,sets,reps,overshoot_percent
    Deadlift,top,,1,64.5,1,5,0
    Deadlift,back-off,,1,64,3,5,5
    Deadlift,light,trap,1,64,3,5,5
    """
  inventory = """
    item,kind,weight,count
    bar,,20,1
    bar,trap,20,1
    plate,,20,2
    plate,,2.5,2
    """
  stdout = """
    Ana
    ===
    Deadlift (top), best 100
    Week   Plan  Target  Load  Reps  Bar  Each end  Off by        Notes
       1  64.5%    64.5    60   1x5   20  20        -4.5 (-6.9%)  far from target

    Deadlift (back-off), best 100
    Week  Plan  Target  Load  Reps  Bar  Each end  Off by      Notes
       1   64%      64    60   3x5   20  20        -4 (-6.2%)  far from target

    Deadlift (light), best 100
    Week  Plan  Target  Load  Reps      Bar  Each end  Off by      Notes
       1   64%      64    65   3x5  20 trap  20 + 2.5  +1 (+1.5%)

    """
  files = Files { plan: plan_sheet, clients: bests("Ana,Deadlift,100"), gyms: inventory }
  expect files.run("cards") == CommandResult { stdout }
}
