// Tests the sheets that `sessions` prints: their order, options and changes of plates.
import server/scenarios { CommandResult }
import ./harness { Files, bests, club, garage, no_load_warning, refusal }

const scattered_plan = """
  lift,series,bar,week,day,percent,sets,reps,warmups
  Squat,top,,10,10,80,1,3,
  Curl,,,10,2,50,3,10,
  Squat,top,,2,,80,1,3,
  Row,,,2,1,60,3,8,5@50
  Deadlift,,trap,2,1,70,1,5+,
  Squat,back-off,,2,1,70,3,5,
  Curl,,,2,1,30,3,10,5@bar
  """

test "sessions go by week and day, and a row with no load says why" with scenarios {
  stdout = """
    Ed
    ==
    Week 2, day 1
    Lift              Load  Reps  Bar  Each end  Change     Notes
    Squat (top)         80   1x3   20  25 + 5    on 25 + 5
    Row               none   3x8                            no best is listed
    Deadlift          none  1x5+                            the gym has no bar of the kind "trap"
    Squat (back-off)    70   3x5   20  25        off 5
    Curl              none  3x10                            the empty bar is too heavy

    Week 10, day 2
    Lift  Load  Reps  Bar  Each end  Change  Notes
    Curl    25  3x10   20  2.5       on 2.5

    Week 10, day 10
    Lift         Load  Reps  Bar  Each end  Change     Notes
    Squat (top)    80   1x3   20  25 + 5    on 25 + 5

    """
  stderr = no_load_warning("Ed")
  files = Files {
    plan: scattered_plan,
    clients: bests("Ed,Squat,100\nEd,Deadlift,120\nEd,Curl,50"),
    gyms: club,
  }

  expect files.run("sessions") == CommandResult { exit_code: 1, stdout, stderr }
}

test "--week prints one week, and only its rows count for the exit code" with scenarios {
  stdout = """
    Ed
    ==
    Week 10, day 2
    Lift  Load  Reps  Bar  Each end  Change  Notes
    Curl    25  3x10   20  2.5       on 2.5

    Week 10, day 10
    Lift         Load  Reps  Bar  Each end  Change     Notes
    Squat (top)    80   1x3   20  25 + 5    on 25 + 5

    Fay
    ===
    Week 10, day 2
    Lift  Load  Reps  Bar  Each end  Change  Notes
    Curl    20  3x10   20  empty

    Week 10, day 10
    Lift         Load  Reps  Bar  Each end         Change              Notes
    Squat (top)  47.5   1x3   20  10 + 2.5 + 1.25  on 10 + 2.5 + 1.25

    """
  client_rows = "Ed,Squat,100\nEd,Deadlift,120\nEd,Curl,50\nFay,Squat,60\nFay,Curl,40"
  files = Files { plan: scattered_plan, clients: bests(client_rows), gyms: club }
  expect files.run("sessions", "--week 10") == CommandResult { stdout }
  expect files.run("sessions", "--week 2").exit_code == 1
}

test "a week or a client that isn't there is refused" with scenarios {
  files = Files { plan: scattered_plan, clients: bests("Ed,Squat,100"), gyms: club }
  expect files.run("sessions", "--week 3") == refusal("the plan has no week 3")
  result = files.run("sessions", each("--week 0", "--week two", "--week 2 --client Fay"))
  expect result.exit_code == 2 and result.stdout == ""
}

test "plates stay on only for the same lift and kind of bar, in one session" with scenarios {
  plan_sheet = """
    lift,series,bar,week,day,percent,sets,reps
    Squat,a,,1,1,60,1,5
    SQUAT,b,,1,1,80,1,5
    Squat,c,safety,1,1,80,1,5
    Squat,d,,1,1,80,1,5
    Squat,e,,1,1,20,1,5
    Squat,f,,1,1,60,1,5
    Squat,g,,1,2,60,1,5
    """
  stdout = """
    Ed
    ==
    Week 1, day 1
    Lift       Load  Reps        Bar  Each end  Change            Notes
    Squat (a)    60   1x5         20  2x10      on 2x10
    SQUAT (b)    80   1x5         20  3x10      on 10
    Squat (c)    80   1x5  20 safety  3x10      off all; on 3x10
    Squat (d)    80   1x5         20  3x10      off all; on 3x10
    Squat (e)    20   1x5         20  empty     off 3x10
    Squat (f)    60   1x5         20  2x10      on 2x10

    Week 1, day 2
    Lift       Load  Reps  Bar  Each end  Change   Notes
    Squat (g)    60   1x5   20  2x10      on 2x10

    """
  files = Files {
    plan: plan_sheet,
    clients: bests("Ed,Squat,100"),
    gyms: "item,kind,weight,count\nbar,,20,1\nbar,safety,20,1\nplate,,10,6",
  }

  expect files.run("sessions") == CommandResult { stdout }
}

const three_weeks = """
  lift,week,day,percent,sets,reps,min_reps,max_reps,overshoot_percent,warmups
  Squat,1,1,70,3,5,4,7,2.5,5@bar 3@70
  Squat,2,1,72.5,3,5+,4,7,2.5,5@bar 3@70
  Squat,3,2,75,3,5,4,7,2.5,5@bar 3@70
  """

test "days and warm-ups don't change a card" with scenarios {
  stdout = """
    Ana
    ===
    Squat, best 80
    Week   Plan  Target  Load  Reps  Bar  Each end      Off by      Notes
       1    70%      56    55   3x5   20  10 + 5 + 2.5  -1 (-1.7%)
       2  72.5%      58    55  3x6+   20  10 + 5 + 2.5  -3 (-5.1%)  +1 rep; same load as week 1; far from target
       3    75%      60    60   3x5   20  20            0

    """
  files = Files { plan: three_weeks, clients: bests("Ana,Squat,80"), gyms: garage }
  expect files.run("cards") == CommandResult { stdout }
}

test "a 5/3/1 day has its warm-ups and plate changes" with scenarios {
  plan_sheet = """
    lift,series,week,day,percent,sets,reps,warmups
    Squat,first,1,1,65,1,5,10@bar 5@60 3@80
    Squat,second,1,1,75,1,5,
    Squat,top,1,1,85,1,5+,
    Squat,back-off,1,1,50,5,10,
    Deadlift,,1,2,85,1,5+,5@40 3@60 2@80
    """
  stdout = """
    Ben
    ===
    Week 1, day 1
    Lift              Load  Reps  Bar  Each end        Change                      Notes
    Squat warm-up       20  1x10   20  empty
    Squat warm-up       50   1x5   20  15              on 15
    Squat warm-up       70   1x3   20  25              off 15; on 25
    Squat (first)     92.5   1x5   20  25 + 10 + 1.25  on 10 + 1.25
    Squat (second)     105   1x5   20  25 + 15 + 2.5   off 1.25 + 10; on 15 + 2.5
    Squat (top)        120  1x5+   20  2x25            off 2.5 + 15; on 25
    Squat (back-off)    70  5x10   20  25              off 25

    Week 1, day 2
    Lift               Load  Reps  Bar  Each end          Change              Notes
    Deadlift warm-up     60   1x5   20  20                on 20
    Deadlift warm-up     90   1x3   20  25 + 10           off 20; on 25 + 10
    Deadlift warm-up    120   1x2   20  2x25              off 10; on 25
    Deadlift          152.5  1x5+   20  2x25 + 15 + 1.25  on 15 + 1.25

    """
  files = Files {
    plan: plan_sheet,
    clients: bests("Ben,Squat,142.5\nBen,Deadlift,180"),
    gyms: club,
  }

  expect files.run("sessions") == CommandResult { stdout }
}

test "one client's week is still rounded with the whole plan" with scenarios {
  stdout = """
    Ana
    ===
    Week 2, day 1
    Lift           Load  Reps  Bar  Each end      Change                        Notes
    Squat warm-up    20   1x5   20  empty
    Squat warm-up    35   1x3   20  5 + 2.5       on 5 + 2.5
    Squat            55  3x6+   20  10 + 5 + 2.5  off 2.5 + 5; on 10 + 5 + 2.5  +1 rep; same load as week 1; far from target

    """
  files = Files { plan: three_weeks, clients: bests("Ana,Squat,80\nBen,Squat,100"), gyms: garage }
  expect files.run("sessions", "--client Ana --week 2") == CommandResult { stdout }
}

const two_kinds = """
  item,kind,weight,count
  bar,,20,2
  bar,trap,20,1
  plate,,20,4
  plate,,10,2
  plate,,5,2
  plate,,2.5,2
  """

test "a line that starts from an empty bar says off all, once any line has had plates"
    with scenarios {
  plan_sheet = """
    lift,series,week,day,percent,sets,reps,warmups
    Squat,top,1,1,70,3,5,
    Press,,1,1,60,3,5,
    Squat,back-off,1,1,50,3,5,
    Curl,,1,2,50,3,10,
    Squat,light,1,2,60,3,5,
    Row,,1,2,70,3,8,
    Squat,paused,1,2,50,2,3,
    Press,light,1,2,20,2,10,
    Bench,,1,2,50,3,5,10@bar
    """
  stdout = """
    Ana
    ===
    Week 1, day 1
    Lift              Load  Reps  Bar  Each end  Change              Notes
    Squat (top)         70   3x5   20  20 + 5    on 20 + 5
    Press               60   3x5   20  20        off all; on 20
    Squat (back-off)    50   3x5   20  10 + 5    off all; on 10 + 5

    Week 1, day 2
    Lift            Load  Reps  Bar  Each end  Change             Notes
    Curl              20  3x10   20  empty
    Squat (light)     60   3x5   20  20        on 20
    Row             none   3x8                                    no best is listed
    Squat (paused)    50   2x3   20  10 + 5    off 20; on 10 + 5
    Press (light)     20  2x10   20  empty     off all
    Bench warm-up     20  1x10   20  empty     off all
    Bench             40   3x5   20  10        on 10

    """
  stderr = no_load_warning("Ana")
  files = Files {
    plan: plan_sheet,
    clients: bests("Ana,Squat,100\nAna,Press,100\nAna,Curl,40\nAna,Bench,80"),
    gyms: two_kinds,
  }

  expect files.run("sessions") == CommandResult { exit_code: 1, stdout, stderr }
}

test "Bar names any kind but a barbell, on cards and sheets, if the row has a load" with scenarios {
  plan_sheet = """
    lift,series,bar,week,percent,sets,reps,warmups
    Deadlift,top,,1,80,1,5,
    Deadlift,back-off,trap,1,60,3,5,5@bar 3@70
    Deadlift,top,,2,85,1,5,
    Deadlift,back-off,trap,2,15,3,5,
    """
  stdout = """
    Ana
    ===
    Week 1, day 1
    Lift                 Load  Reps      Bar  Each end  Change         Notes
    Deadlift (top)         80   1x5       20  20 + 10   on 20 + 10
    Deadlift warm-up       20   1x5  20 trap  empty     off all
    Deadlift warm-up       40   1x3  20 trap  10        on 10
    Deadlift (back-off)    60   3x5  20 trap  20        off 10; on 20

    """
  card = """
    Ana
    ===
    Deadlift (top), best 100
    Week  Plan  Target  Load  Reps  Bar  Each end       Off by  Notes
       1   80%      80    80   1x5   20  20 + 10        0
       2   85%      85    85   1x5   20  20 + 10 + 2.5  0

    Deadlift (back-off), best 100
    Week  Plan  Target  Load  Reps      Bar  Each end  Off by  Notes
       1   60%      60    60   3x5  20 trap  20        0
       2   15%      15  none   3x5                             the empty bar is too heavy

    """
  stderr = no_load_warning("Ana")
  files = Files { plan: plan_sheet, clients: bests("Ana,Deadlift,100"), gyms: two_kinds }
  expect files.run("sessions", "--week 1") == CommandResult { stdout }
  expect files.run("cards") == CommandResult { exit_code: 1, stdout: card, stderr }
}
