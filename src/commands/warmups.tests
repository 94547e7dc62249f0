// Tests which warm-ups `sessions` prints, and at what loads.
import server/scenarios { CommandResult }
import ./harness { Files, bests, bests_at_gyms, club, garage, no_load_warning, one_gym }

test "a warm-up with no near load goes lower, and one with no candidate is left out"
    with scenarios {
  plan_sheet = """
    lift,week,percent,sets,reps,warmups
    Press,1,20,3,8,10@bar 5@50
    Press,2,30,3,8,10@bar 5@40 3@60 2@90
    Press,3,100,1,1,5@50 3@52.5 2@70
    Press,4,80,3,3,5@55 3@90
    """
  stdout = """
    Cy
    ==
    Week 1, day 1
    Lift   Load  Reps  Bar  Each end  Change  Notes
    Press    20   3x8   20  empty

    Week 2, day 1
    Lift           Load  Reps  Bar  Each end  Change         Notes
    Press warm-up    20  1x10   20  empty
    Press warm-up    25   1x2   20  2.5       on 2.5
    Press            30   3x8   20  5         off 2.5; on 5

    Week 3, day 1
    Lift           Load  Reps  Bar  Each end  Change              Notes
    Press warm-up    35   1x5   20  5 + 2.5   on 5 + 2.5
    Press warm-up    60   1x2   20  20        off 2.5 + 5; on 20
    Press           100   1x1   20  2x20      on 20

    Week 4, day 1
    Lift           Load  Reps  Bar  Each end      Change              Notes
    Press warm-up    35   1x5   20  5 + 2.5       on 5 + 2.5
    Press warm-up    60   1x3   20  20            off 2.5 + 5; on 20
    Press            75   3x3   20  20 + 5 + 2.5  on 5 + 2.5          far from target

    """
  files = Files {
    plan: plan_sheet,
    clients: bests("Cy,Press,100"),
    gyms: one_gym("bar,20,1\nplate,20,4\nplate,5,2\nplate,2.5,2"),
  }

  expect files.run("sessions") == CommandResult { stdout }
}

test "warm-ups stay on their row's bar, and another bar or lift starts empty" with scenarios {
  plan_sheet = """
    lift,series,week,percent,sets,reps,warmups
    Bench,a,1,55,1,5,8@bar 5@75
    Bench,b,1,60,1,5,
    Row,,1,60,3,8,
    Bench,c,1,80,1,3,
    Bench,d,1,70,2,5,
    Bench,e,1,70,1,8,
    """
  stdout = """
    Di
    ==
    Week 1, day 1
    Lift           Load  Reps  Bar  Each end  Change            Notes
    Bench warm-up    15   1x8   15  empty
    Bench warm-up    35   1x5   15  10        on 10
    Bench (a)        55   1x5   15  2x10      on 10
    Bench (b)        60   1x5   20  2x10      off all; on 2x10
    Row              60   3x8   20  2x10      off all; on 2x10
    Bench (c)        80   1x3   20  3x10      off all; on 3x10
    Bench (d)        70   2x5   20  2x10 + 5  off 10; on 5
    Bench (e)        70   1x8   20  2x10 + 5

    """
  files = Files {
    plan: plan_sheet,
    clients: bests("Di,Bench,100\nDi,Row,100"),
    gyms: one_gym("bar,20,1\nbar,15,1\nplate,10,6\nplate,5,2"),
  }

  expect files.run("sessions") == CommandResult { stdout }
}

test "fixed warm-ups stay the same as the load goes up, and don't change the card" with scenarios {
  plan_sheet = """
    lift,week,percent,sets,reps,warmups
    Deadlift,1,75,3,5,10@bar 5@=60 3@=100 1@90
    Deadlift,2,85,3,3+,10@bar 5@=60 3@=100 1@90
    """
  stdout = """
    Ben
    ===
    Week 1, day 1
    Lift              Load  Reps  Bar  Each end   Change              Notes
    Deadlift warm-up    20  1x10   20  empty
    Deadlift warm-up    60   1x5   20  20         on 20
    Deadlift warm-up   100   1x3   20  25 + 15    off 20; on 25 + 15
    Deadlift warm-up   120   1x1   20  2x25       off 15; on 25
    Deadlift           150   3x5   20  2x25 + 15  on 15

    Week 2, day 1
    Lift              Load  Reps  Bar  Each end   Change              Notes
    Deadlift warm-up    20  1x10   20  empty
    Deadlift warm-up    60   1x5   20  20         on 20
    Deadlift warm-up   100   1x3   20  25 + 15    off 20; on 25 + 15
    Deadlift warm-up   150   1x1   20  2x25 + 15  off 15; on 25 + 15
    Deadlift           170  3x3+   20  3x25       off 15; on 25

    """
  card = """
    Ben
    ===
    Deadlift, best 200
    Week  Plan  Target  Load  Reps  Bar  Each end   Off by  Notes
       1   75%     150   150   3x5   20  2x25 + 15  0
       2   85%     170   170  3x3+   20  3x25       0

    """
  files = Files { plan: plan_sheet, clients: bests("Ben,Deadlift,200"), gyms: club }
  expect files.run("sessions") == CommandResult { stdout }
  expect files.run("cards") == CommandResult { stdout: card }
}

test "a fixed weight is met exactly, even if a lighter load has fewer plates" with scenarios {
  plan_sheet = """
    lift,week,percent,sets,reps,warmups
    Squat,1,80,3,5,5@=145 3@=185 2@=230
    """
  stdout = """
    Cy
    ==
    Week 1, day 1
    Lift           Load  Reps  Bar  Each end         Change                Notes
    Squat warm-up   145   1x5   45  45 + 5           on 45 + 5
    Squat warm-up   185   1x3   45  45 + 25          off 5; on 25
    Squat warm-up   230   1x2   45  2x45 + 2.5       off 25; on 45 + 2.5
    Squat           280   3x5   45  2x45 + 25 + 2.5  off 2.5; on 25 + 2.5

    """
  gym_rows = "bar,45,1\nplate,45,6\nplate,25,2\nplate,10,4\nplate,5,2\nplate,2.5,2"
  files = Files { plan: plan_sheet, clients: bests("Cy,Squat,350"), gyms: one_gym(gym_rows) }
  expect files.run("sessions") == CommandResult { stdout }
}

test "a fixed weight that a gym can't make gets the heaviest load under it" with scenarios {
  plan_sheet = """
    lift,week,percent,sets,reps,warmups
    Squat,1,80,3,5,5@=42.5 3@=64.999
    """
  gyms_sheet = """
    gym,item,weight,count
    Garage,bar,20,1
    Garage,plate,20,2
    Garage,plate,10,2
    Garage,plate,5,3
    Garage,plate,2.5,2
    Club,bar,20,1
    Club,plate,25,8
    Club,plate,20,4
    Club,plate,15,2
    Club,plate,10,4
    Club,plate,5,4
    Club,plate,2.5,4
    Club,plate,1.25,2
    """
  stdout = """
    Ana at Garage
    =============
    Week 1, day 1
    Lift           Load  Reps  Bar  Each end  Change         Notes
    Squat warm-up    40   1x5   20  10        on 10
    Squat warm-up    60   1x3   20  20        off 10; on 20
    Squat            80   3x5   20  20 + 10   on 10

    Ben at Club
    ===========
    Week 1, day 1
    Lift           Load  Reps  Bar  Each end   Change                       Notes
    Squat warm-up  42.5   1x5   20  10 + 1.25  on 10 + 1.25
    Squat warm-up  62.5   1x3   20  20 + 1.25  off 1.25 + 10; on 20 + 1.25
    Squat            80   3x5   20  25 + 5     off 1.25 + 20; on 25 + 5

    """
  files = Files {
    plan: plan_sheet,
    clients: bests_at_gyms("Ana,Garage,Squat,100\nBen,Club,Squat,100"),
    gyms: gyms_sheet,
  }

  expect files.run("sessions") == CommandResult { stdout }
}

test "a fixed weight under its row's own bar is left out" with scenarios {
  plan_sheet = """
    lift,bar,week,percent,sets,reps,warmups
    Press,,1,80,3,5,8@=17.5 5@=20 3@=30
    Deadlift,trap,1,75,1,5,8@=20 5@=60
    """
  gyms_sheet = """
    item,kind,weight,count
    bar,,15,1
    bar,trap,25,1
    bar,,20,1
    plate,,25,8
    plate,,20,4
    plate,,15,2
    plate,,10,4
    plate,,5,4
    plate,,2.5,4
    plate,,1.25,2
    """
  stdout = """
    Di
    ==
    Week 1, day 1
    Lift              Load  Reps      Bar  Each end  Change                    Notes
    Press warm-up       20   1x5       20  empty
    Press warm-up       30   1x3       20  5         on 5
    Press               40   3x5       20  10        off 5; on 10
    Deadlift warm-up    60   1x5  25 trap  15 + 2.5  off all; on 15 + 2.5
    Deadlift           105   1x5  25 trap  25 + 15   off 2.5 + 15; on 25 + 15

    """
  files = Files {
    plan: plan_sheet,
    clients: bests("Di,Press,50\nDi,Deadlift,140"),
    gyms: gyms_sheet,
  }

  expect files.run("sessions") == CommandResult { stdout }
}

test "fixed weights and percentages are taken in the order written" with scenarios {
  plan_sheet = """
    lift,series,week,percent,sets,reps,warmups
    Squat,top,1,87.5,1,3,5@50 3@=45 1@90
    Squat,back-off,1,75,3,5,
    Row,,1,60,3,8,5@=30
    """
  stdout = """
    Ana
    ===
    Week 1, day 1
    Lift              Load  Reps  Bar  Each end  Change               Notes
    Squat warm-up       30   1x5   20  5         on 5
    Squat warm-up       45   1x3   20  10 + 2.5  off 5; on 10 + 2.5
    Squat warm-up       60   1x1   20  20        off 2.5 + 10; on 20
    Squat (top)         70   1x3   20  20 + 5    on 5
    Squat (back-off)    60   3x5   20  20        off 5
    Row               none   3x8                                      no best is listed

    """
  stderr = no_load_warning("Ana")
  files = Files { plan: plan_sheet, clients: bests("Ana,Squat,80"), gyms: garage }
  expect files.run("sessions") == CommandResult { exit_code: 1, stdout, stderr }
}

test "a fixed weight never reaches its row, or goes back from an earlier warm-up" with scenarios {
  plan_sheet = """
    lift,week,percent,sets,reps,warmups
    Squat,1,100,3,5,5@50 4@=60 3@=100 1@90
    """
  stdout = """
    Ana
    ===
    Week 1, day 1
    Lift           Load  Reps  Bar  Each end  Change              Notes
    Squat warm-up    50   1x5   20  15        on 15
    Squat warm-up    60   1x4   20  20        off 15; on 20
    Squat warm-up    90   1x1   20  25 + 10   off 20; on 25 + 10
    Squat           100   3x5   20  25 + 15   off 10; on 15

    Ben
    ===
    Week 1, day 1
    Lift           Load  Reps  Bar  Each end   Change         Notes
    Squat warm-up    70   1x5   20  25         on 25
    Squat warm-up   100   1x3   20  25 + 15    on 15
    Squat warm-up   120   1x1   20  2x25       off 15; on 25
    Squat           140   3x5   20  2x25 + 10  on 10

    """
  files = Files { plan: plan_sheet, clients: bests("Ana,Squat,100\nBen,Squat,140"), gyms: club }
  expect files.run("sessions") == CommandResult { stdout }
}

test "a warm-up that's left out doesn't hold back the later ones" with scenarios {
  plan_sheet = """
    lift,week,percent,sets,reps,warmups
    Squat,1,90,3,5,5@=60 3@=90 2@=100 1@90
    Squat,2,80,3,5,5@75 3@=45 2@=60 1@=70
    """
  stdout = """
    Ana
    ===
    Week 1, day 1
    Lift           Load  Reps  Bar  Each end     Change  Notes
    Squat warm-up    60   1x5   20  20           on 20
    Squat warm-up    80   1x1   20  20 + 10      on 10
    Squat            90   3x5   20  20 + 10 + 5  on 5

    Week 2, day 1
    Lift           Load  Reps  Bar  Each end  Change        Notes
    Squat warm-up    60   1x5   20  20        on 20
    Squat warm-up    70   1x1   20  20 + 5    on 5
    Squat            80   3x5   20  20 + 10   off 5; on 10

    """
  files = Files {
    plan: plan_sheet,
    clients: bests("Ana,Squat,100"),
    gyms: one_gym("bar,20,1\nplate,20,2\nplate,10,2\nplate,5,2\nplate,2.5,2"),
  }

  expect files.run("sessions") == CommandResult { stdout }
}
