// Runs the real main on a simulated machine, for the tests in this folder.
import server/scenarios { CommandResult, run_command }
import ../main

// Its plates make every 5 from 20 to 95, and one of them is left over.
pub const garage = """
  item,weight,count
  bar,20,1
  plate,20,2
  plate,10,2
  plate,5,3
  plate,2.5,2
  """

pub const club = """
  item,weight,count
  bar,20,1
  plate,25,8
  plate,20,4
  plate,15,2
  plate,10,4
  plate,5,4
  plate,2.5,4
  plate,1.25,2
  """

pub const home_and_shed = """
  gym,item,kind,weight,count
  Home,bar,,20,1
  Home,bar,trap,25,1
  Home,plate,,10,5
  Home,plate,,2.5,2
  Shed,bar,,20,0
  Shed,plate,,10,2
  """

// These five put the usual headings above some rows.
pub fn plan_with_limits(rows: Str) -> Text {
  "lift,series,bar,week,percent,sets,reps,min_reps,max_reps,overshoot_percent\n{rows}"
}

pub fn one_gym(rows: Str) -> Text { "item,weight,count\n{rows}" }
pub fn named_gyms(rows: Str) -> Text { "gym,item,kind,weight,count\n{rows}" }
pub fn bests(rows: Str) -> Text { "client,lift,best\n{rows}" }
pub fn bests_at_gyms(rows: Str) -> Text { "client,gym,lift,best\n{rows}" }

// The text of plan.csv, clients.csv and gyms.csv. A test may leave out those that it isn't about.
pub data Files {
  plan: Text = "lift,week,percent,sets,reps\nSquat,1,70,3,5",
  clients: Text = bests("Ana,Squat,100"),
  gyms: Text = garage,
}

// Plays `scene` on a new machine that has these files.
pub fn Files.on_machine(self, scene: fn()) {
  scenarios.run(
    main.main,
    autostart: false,
    files: [("plan.csv", @plan), ("clients.csv", @clients), ("gyms.csv", @gyms)],
    scene,
  )
}

// Runs a command on the files that it takes.
pub fn Files.run(self, command: Str, options: Str = "") -> CommandResult {
  operands = if command == "loads" { "gyms.csv" } else { "plan.csv clients.csv gyms.csv" }
  var result = CommandResult {}
  @on_machine(() => {
    result = run_command("{command} {operands} {options}".trim())
  })

  result
}

pub fn refusal(message: Str) -> CommandResult {
  CommandResult { exit_code: 2, stderr: "loadable: {message}\n" }
}

pub fn no_load_warning(client: Str) -> Text {
  "loadable: some weeks have no load on the card for {client}\n"
}
