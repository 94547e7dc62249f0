// Tests the lists that `loads` prints.
import server/scenarios { CommandResult, start_command }
import ./harness { Files, home_and_shed }

test "lists each gym's loads for each kind of bar" with scenarios {
  stdout = """
    Home: barbell
    =============
    Load  Bar  Each end
      20   20  empty
      25   20  2.5
      40   20  10
      45   20  10 + 2.5
      60   20  2x10
      65   20  2x10 + 2.5

    Home: trap
    ==========
    Load  Bar  Each end
      25   25  empty
      30   25  2.5
      45   25  10
      50   25  10 + 2.5
      65   25  2x10
      70   25  2x10 + 2.5

    Shed: no bars
    =============

    """
  expect Files { gyms: home_and_shed }.run("loads") == CommandResult { stdout }
}

test "a reader that goes away ends the tool with 141" with scenarios {
  Files { gyms: home_and_shed }.on_machine(() => {
    process = start_command("loads gyms.csv")
    process.close_output()
    expect process.wait_for_exit(1m) == 141
  })
}

test "a load is listed once for its kind, on the heaviest bar that's there" with scenarios {
  inventory = """
    gym,item,kind,weight,count
    Home,bar,,15,1
    Home,bar,,20,
    Home,bar,Trap,25,1
    Home,bar,,7,0
    Home,plate,,2.5,3
    Home,plate,,10,2
    Home,plate,,20,1
    Shed,plate,,10,2
    """
  stdout = """
    Home: barbell
    =============
    Load  Bar  Each end
      15   15  empty
      20   20  empty
      25   20  2.5
      35   15  10
      40   20  10
      45   20  10 + 2.5

    Home: trap
    ==========
    Load  Bar  Each end
      25   25  empty
      30   25  2.5
      45   25  10
      50   25  10 + 2.5

    Shed: no bars
    =============

    """
  files = Files { gyms: inventory }
  expect files.run("loads") == CommandResult { stdout }
}
