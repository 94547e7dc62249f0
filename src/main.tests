// These tests run the real main on a simulated machine.
import server/scenarios { CommandResult, run_command, start_command, write_file }

const gyms_sheet = """
  gym,item,kind,weight,count
  Home,bar,,20,1
  Home,bar,trap,25,1
  Home,plate,,10,5
  Home,plate,,2.5,2
  Shed,plate,,10,2
  """

fn with_tool(scene: fn()) {
  scenarios.run(main, autostart: false, files: [("gyms.csv", gyms_sheet)], scene)
}

fn refusal(message: Str) -> CommandResult {
  CommandResult { exit_code: 2, stderr: "loadable: {message}\n" }
}

test "lists each gym's loads for each kind of bar" with scenarios {
  stdout = """
    Home: barbell
    =============
    Load  Bar  Each end
      20   20  empty
      25   20  2.5
      40   20  10
      45   20  10 + 2.5
      60   20  2x10
      65   20  2x10 + 2.5

    Home: trap
    ==========
    Load  Bar  Each end
      25   25  empty
      30   25  2.5
      45   25  10
      50   25  10 + 2.5
      65   25  2x10
      70   25  2x10 + 2.5

    Shed: no bars
    =============

    """
  with_tool(() => {
    expect run_command("loads gyms.csv") == CommandResult { stdout }
  })
}

test "a bad file is refused with its name and line" with scenarios {
  with_tool(() => {
    expect run_command("loads x.csv") == refusal("x.csv: no such file or folder")
    write_file("x.csv", "item,weight,count\nbar,20,1\nplate,5,two\n")
    expect run_command("loads x.csv")
      == refusal("x.csv:3: count must be a whole number from 0 up, not \"two\"")
  })
}

test "a reader that goes away ends the tool with 141" with scenarios {
  with_tool(() => {
    process = start_command("loads gyms.csv")
    process.close_output()
    expect process.wait_for_exit(1m) == 141
  })
}
