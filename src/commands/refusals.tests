// Tests that a wrong file or option is refused, before anything is printed.
import random
import server/scenarios { CommandResult, run_command }
import ./harness {
  Files, bests, bests_at_gyms, club, garage, home_and_shed, named_gyms, one_gym, plan_with_limits,
  refusal,
}

test "a bad file is refused with its name and line" with scenarios {
  files = Files { gyms: one_gym("bar,20,1\nplate,5,two\n") }
  expect files.run("loads")
    == refusal("gyms.csv:3: count must be a whole number from 0 up, not \"two\"")
  files.on_machine(() => {
    expect run_command("loads x.csv") == refusal("x.csv: no such file or folder")
  })
}

test "no card is printed if any row is wrong" with scenarios {
  files = Files {
    plan: plan_with_limits("Press,,,1,50,3,5,,,"),
    clients: bests_at_gyms("Ana,Home,Press,80\nBo,Home,Press,"),
    gyms: home_and_shed,
  }

  expect files.run("cards") == refusal("clients.csv:3: best is blank")
}

test "both commands refuse bad warm-ups, with the file and line" with scenarios {
  plan_sheet = """
    lift,week,percent,sets,reps,warmups
    Squat,1,70,3,5,5@40 3@60
    Squat,2,75,3,5,3@60 5@40
    """
  message = "plan.csv:3: the warm-ups' percentages must rise, and \"5@40\" doesn't"
  files = Files { plan: plan_sheet, clients: bests("Ana,Squat,80"), gyms: garage }
  expect files.run(each("cards", "sessions")) == refusal(message)
}

test "both commands refuse bad fixed weights, with the file and line" with scenarios {
  (good, bad) = each(("5@=60 3@70 2@=120", "5@=60 3@70 2@=60"), ("5@=60", "5@=60%"))
  plan_sheet = "lift,week,percent,sets,reps,warmups\nSquat,1,75,3,5,{good}\nSquat,2,80,3,5,{bad}"
  files = Files { plan: plan_sheet, clients: bests("Ben,Squat,200"), gyms: club }
  result = files.run(each("cards", "sessions"))
  expect result.exit_code == 2 and result.stdout == ""
  expect result.stderr.starts_with("loadable: plan.csv:3: ")
}

test "a gym with no bar and no client is refused, whichever client is printed" with scenarios {
  slipped = """
    gym,item,weight,count
    Garage,bar,20,1
    Garag,plate,25,2
    Club,bar,20,1
    Club,plate,25,2
    Garag,plate,5,2
    """
  files = Files { clients: bests_at_gyms("Ana,Garage,Squat,100\nBo,Club,Squat,100"), gyms: slipped }
  expect files.run(each("cards", "sessions"), each("", "--client Ana", "--client Bo"))
    == refusal("gyms.csv:3: the gym \"Garag\" has no bar and no client, so check its name")
  listed = files.run("loads")
  expect listed.exit_code == 0 and listed.stdout.contains("Garag: no bars")
}

test "a bar with a count of 0, or a client who isn't printed, makes a gym real" with scenarios {
  inventory = """
    gym,item,weight,count
    Garage,bar,20,1
    Garage,plate,25,2
    Shed,plate,10,2
    Club,bar,20,0
    Club,plate,20,2
    """
  stdout = """
    Ana at Garage
    =============
    Squat, best 100
    Week  Plan  Target  Load  Reps  Bar  Each end  Off by  Notes
       1   70%      70    70   3x5   20  25        0

    """
  files = Files {
    clients: bests_at_gyms("Ana,Garage,Squat,100\nBo,Shed,Squat,100"),
    gyms: inventory,
  }

  expect files.run("cards", "--client Ana") == CommandResult { stdout }
}

test "cards and sheets are printed just when every gym has a bar row or a client" (seed: u64)
    with scenarios {
  var rng = random.new(seed), rows = List<(Text, Text)>()
  names: List<Text> = ["Home", "HOME", "Hom", "Club", "Club\u{200b}"]
  for at in 0..=rng.below(7) {
    items: List<Text> = ["bar,,20,1", "BAR,trap,20,0", "plate,,{at + 1},2", "plate,,{at + 1},0"]
    rows.push((names[rng.below(names.size)], items[rng.below(items.size)]))
  }

  client_gyms = List.filled_by(1 + rng.below(3), _ => rows[rng.below(rows.size)].0)
  real = client_gyms + rows.filter(row => not row.1.starts_with("plate")).map(row => row.0)
  stray = rows.find_where(row => not real.any(name => name.equals_no_case_ascii(row.0)))

  client_rows = List.filled_by(client_gyms.size, at => "C{at},{client_gyms[at]},Squat,100\n")
  gym_rows = rows.map(((name, item)) => "{name},{item}\n")
  command = if rng.below(2) == 0 { "cards" } else { "sessions" }
  option = if rng.below(2) == 0 { "" } else { "--client C0" }
  files = Files {
    clients: bests_at_gyms(client_rows.join("")),
    gyms: named_gyms(gym_rows.join("")),
  }

  result = files.run(command, option)
  if stray is some(at) {
    reason = "the gym \"{rows[at].0}\" has no bar and no client, so check its name"
    expect result == refusal("gyms.csv:{at + 2}: {reason}")
  } else {
    expect result.stdout.starts_with("C0 at ")
    expect result.exit_code == if result.stderr.is_empty() { 0 } else { 1 }
  }
}

test "a week that the plan skips is refused" with scenarios {
  plan_sheet = """
    lift,week,percent,sets,reps
    Squat,1,70,3,5
    Squat,3,75,3,5
    """
  files = Files {
    plan: plan_sheet,
    clients: bests("Ana,Squat,100"),
    gyms: one_gym("bar,20,1\nplate,20,2\nplate,10,2\nplate,5,2\nplate,2.5,2"),
  }

  expect files.run("sessions", "--week 2") == refusal("the plan has no week 2")
}

test "an unknown column is refused on the line of the headings" with scenarios {
  plan_sheet = "\nlift,week,percent,sets,reps,max_rep\nSquat,1,70,3,5,7\n"
  files = Files {
    plan: plan_sheet,
    clients: bests("Ana,Squat,100"),
    gyms: one_gym("bar,20,1\nplate,20,2\nplate,10,2\nplate,5,2\nplate,2.5,2"),
  }

  result = files.run("cards")
  expect result.exit_code == 2 and result.stdout == ""
  expect result.stderr.starts_with("loadable: plan.csv:2: the column \"max_rep\" isn't one of ")
}
