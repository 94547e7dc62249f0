// These tests run the real main on a simulated machine.
import server/scenarios { CommandResult, run_command, start_command, write_file }

const gyms_sheet = """
  gym,item,kind,weight,count
  Home,bar,,20,1
  Home,bar,trap,25,1
  Home,plate,,10,5
  Home,plate,,2.5,2
  Shed,plate,,10,2
  """

fn with_tool(scene: fn()) {
  scenarios.run(main, autostart: false, files: [("gyms.csv", gyms_sheet)], scene)
}

fn refusal(message: Str) -> CommandResult {
  CommandResult { exit_code: 2, stderr: "loadable: {message}\n" }
}

test "lists each gym's loads for each kind of bar" with scenarios {
  stdout = """
    Home: barbell
    =============
    Load  Bar  Each end
      20   20  empty
      25   20  2.5
      40   20  10
      45   20  10 + 2.5
      60   20  2x10
      65   20  2x10 + 2.5

    Home: trap
    ==========
    Load  Bar  Each end
      25   25  empty
      30   25  2.5
      45   25  10
      50   25  10 + 2.5
      65   25  2x10
      70   25  2x10 + 2.5

    Shed: no bars
    =============

    """
  with_tool(() => {
    expect run_command("loads gyms.csv") == CommandResult { stdout }
  })
}

test "a bad file is refused with its name and line" with scenarios {
  with_tool(() => {
    expect run_command("loads x.csv") == refusal("x.csv: no such file or folder")
    write_file("x.csv", "item,weight,count\nbar,20,1\nplate,5,two\n")
    expect run_command("loads x.csv")
      == refusal("x.csv:3: count must be a whole number from 0 up, not \"two\"")
  })
}

test "a reader that goes away ends the tool with 141" with scenarios {
  with_tool(() => {
    process = start_command("loads gyms.csv")
    process.close_output()
    expect process.wait_for_exit(1m) == 141
  })
}

const plan_headings = "lift,series,bar,week,percent,sets,reps,min_reps,max_reps,overshoot_percent\n"

fn run_cards(plan_rows: Str, client_rows: Str, options: Str = "") -> CommandResult {
  write_file("plan.csv", plan_headings + plan_rows)
  write_file("clients.csv", "client,gym,lift,best\n" + client_rows)
  run_command("cards plan.csv clients.csv gyms.csv {options}".trim())
}

test "a card has weights, plates and deviations, in the order of the weeks" with scenarios {
  plan_rows = """
    Squat,,,2,60,3,5,4,5,2
    Squat,,,1,59,3,5,4,5,2
    Squat,,,3,65.25,3,5,,,
    Squat,,,4,70,3,5,,,
    Deadlift,light,trap,1,33.33,2,8,,,
    """
  stdout = """
    Ana at Home
    ===========
    Squat, best 100
    Week    Plan  Target  Load  Reps  Bar  Each end    Off by         Notes
       1     59%      59    60   3x4   20  2x10        +1 (+1.6%)     -1 rep
       2     60%      60    60   3x5   20  2x10        0              same load as week 1
       3  65.25%   65.25    65   3x5   20  2x10 + 2.5  -0.25 (-0.3%)  identical to week 4
       4     70%      70    65   3x5   20  2x10 + 2.5  -5 (-7.1%)     identical to week 3; far from target

    Deadlift (light), best 77.5
    Week    Plan  Target  Load  Reps  Bar  Each end  Off by         Notes
       1  33.33%   25.83    25   2x8   25  empty     -0.83 (-3.2%)

    """
  with_tool(() => {
    expect run_cards(plan_rows, "Ana,Home,Squat,100\nAna,Home,Deadlift,77.5")
      == CommandResult { stdout }
  })
}

test "a week with no load says why, and the other cards are still printed" with scenarios {
  stdout = """
    Ana at Home
    ===========
    Press, best 30
    Week  Plan  Target  Load  Reps  Bar  Each end  Off by      Notes
       1   60%      18  none   3x5                             the empty bar is too heavy
       2   70%      21    20   3x5   20  empty     -1 (-4.7%)

    Bo at Shed
    ==========
    Press: no loads, since the gym has no bar of the kind "barbell"

    Cy at Home
    ==========
    Press: no loads, since no best is listed

    """
  stderr = ["Ana", "Bo", "Cy"]
    .map(name => "loadable: some weeks have no load on the card for {name}\n")
    .join("")
  with_tool(() => {
    expect run_cards(
      "Press,,,1,60,3,5,,,10\nPress,,,2,70,3,5,,,10",
      "Ana,Home,Press,30\nBo,Shed,Press,50\nCy,Home,Squat,90",
    ) == CommandResult { exit_code: 1, stdout, stderr }
  })
}

test "--client prints one card" with scenarios {
  plan_rows = "Press,,,1,50,3,5,,,"
  both = "Ana,Home,Press,80\nBo,Shed,Press,50"
  with_tool(() => {
    expect run_cards(plan_rows, both, "--client ana") == run_cards(plan_rows, "Ana,Home,Press,80")
    expect run_cards(plan_rows, both, "--client Cy")
      == refusal("clients.csv has no client called \"Cy\"")
  })
}

test "no card is printed if any row is wrong" with scenarios {
  with_tool(() => {
    expect run_cards("Press,,,1,50,3,5,,,", "Ana,Home,Press,80\nBo,Home,Press,")
      == refusal("clients.csv:3: best is blank")
  })
}

test "a name can't send codes to the terminal" with scenarios {
  with_tool(() => {
    result = run_cards("P\u{1b}[2J,,,1,50,3,5,,,", "A\u{1b}[2J,Home,Press,80")
    expect result.exit_code == 1
    expect not (result.stdout + result.stderr).contains("\u{1b}")
  })
}

test "the extremes of every number fit" with scenarios {
  most = Int.max_value()
  plan_rows = "A,,,1,0.01,1,1,,,1000\nA,,,{most},1000,{most},{most},1,{most},1000"
  with_tool(() => {
    expect run_cards(plan_rows, "Ana,Home,A,10000\nBo,Home,A,0.001").exit_code == 1
  })
}
