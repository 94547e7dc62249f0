// Tests how names and kinds of bar are matched and printed.
import random { Rng }
import server/scenarios { CommandResult }
import ./harness {
  Files, bests, bests_at_gyms, home_and_shed, no_load_warning, one_gym, plan_with_limits, refusal,
}

test "a single gym needs no name" with scenarios {
  files = Files {
    plan: plan_with_limits("Press,,,1,50,3,5,,,"),
    clients: bests_at_gyms("Ana,,Press,40"),
    gyms: one_gym("bar,20,1\n"),
  }

  expect files.run("loads").stdout.starts_with("barbell\n=======\n")
  expect files.run("cards").stdout.starts_with("Ana\n===\n")
}

test "a name can't send codes to the terminal" with scenarios {
  files = Files {
    plan: plan_with_limits("P\u{1b}[2J,,,1,50,3,5,,,"),
    clients: bests_at_gyms("A\u{1b}[2J,Home,Press,80"),
    gyms: home_and_shed,
  }

  result = files.run("cards")
  expect result.exit_code == 1
  expect not (result.stdout + result.stderr).contains("\u{1b}")
}

test "Turkish names match in either case" with scenarios {
  inventory = "gym,item,weight,count\nKadıköy,bar,20,1\nKADIKÖY,plate,25,2\nİzmir,bar,20,1"
  stdout = """
    Işık at Kadıköy
    ===============
    Silkme, best 100
    Week  Plan  Target  Load  Reps  Bar  Each end  Off by  Notes
       1   70%      70    70   3x5   20  25        0

    """
  files = Files {
    plan: plan_with_limits("Silkme,,,1,70,3,5,,,"),
    clients: bests_at_gyms("Işık,Kadıköy,SİLKME,100\nAna,izmir,Silkme,100"),
    gyms: inventory,
  }

  expect files.run("cards", "--client IŞIK") == CommandResult { stdout }
}

test "a Turkish name in capitals can't have a second best for a lift" with scenarios {
  files = Files {
    clients: bests_at_gyms("Işık,Home,Squat,100\nIŞIK,Home,Squat,120"),
    gyms: home_and_shed,
  }

  expect files.run("cards") == refusal("clients.csv:3: IŞIK already has a best for Squat")
}

test "a kind of bar is spelled as its gym first has it, or else as the plan does" with scenarios {
  inventory = """
    gym,item,kind,weight,count
    Home,bar,Altıgen,20,1
    Home,bar,ALTIGEN,25,1
    Club,bar,ALTIGEN,25,1
    """
  files = Files {
    plan: plan_with_limits("Row,,ALTİGEN,1,50,3,5,,,\nCurl,,Kısa,1,50,3,5,,,"),
    clients: bests_at_gyms("Ana,Home,Row,50\nAna,Home,Curl,50\nBo,Club,Row,50\nBo,Club,Curl,50"),
    gyms: inventory,
  }

  titles = files.run("loads").stdout.lines().filter(line => line.has(':')).join(", ")
  expect titles == "Home: altıgen, Club: altigen"

  (name, bar) = each(("Ana", " 25 altıgen "), ("Bo", " 25 altigen "))
  printed = files.run(each("cards", "sessions"), "--client {name}").stdout
  expect printed.contains(bar) and printed.contains("no bar of the kind \"kısa\"")
}

// The last two are İ and its usual lower case, each typed as two characters.
const forms_of_i: List<Text> = ["i", "I", "ı", "İ", "I\u{307}", "i\u{307}"]

fn with_any_i(edit rng: Rng, text: Str) -> Text {
  parts = text.split('i').list()
  var typed: Text = parts[0]
  for part in parts[1..] { typed.add(forms_of_i[rng.below(forms_of_i.size)] + part) }
  typed
}

fn with_plain_i(text: Str) -> Text {
  var plain: Text = text
  for form in reverse forms_of_i { plain = plain.replace(form, "i") }
  plain
}

test "however each i in the files is typed, only the spelling of the output changes" (seed: u64)
    with scenarios {
  plan_sheet = """
    lift,series,bar,week,percent,sets,reps,min_reps,warmups
    Silkme,birinci,altigen,1,70,3,5,4,5@bar
    Silkme,ikinci,altigen,1,30,3,5,,
    Silkme,birinci,altigen,2,72,3,5,,
    Silkme,ikinci,altigen,2,31,3,5,,
    itme,,kisa,1,50,3,5,,
    """
  clients_sheet = """
    client,gym,lift,best
    işik,Kadiköy,Silkme,100
    ipek,izmir,Silkme,100
    işik,Kadiköy,itme,100
    """
  inventory = """
    gym,item,kind,weight,count
    Kadiköy,bar,altigen,20,1
    izmir,bar,altigen,25,1
    Kadiköy,bar,altigen,30,1
    Kadiköy,plate,,25,2
    """
  var rng = random.new(seed)
  command = ["loads", "cards", "sessions"][rng.below(3)]
  option = if command == "loads" or rng.below(2) == 0 { "" } else { "--client işik" }
  plain = Files { plan: plan_sheet, clients: clients_sheet, gyms: inventory }.run(command, option)
  expect plain.exit_code == if command == "loads" { 0 } else { 1 }

  retyped = Files {
    plan: with_any_i(edit rng, plan_sheet),
    clients: with_any_i(edit rng, clients_sheet),
    gyms: with_any_i(edit rng, inventory),
  }

  result = retyped.run(command, option.replace("işik", with_any_i(edit rng, "işik")))
  expect result.exit_code == plain.exit_code
  expect with_plain_i(result.stdout) == plain.stdout
}

test "two spellings are one kind, and a missing best comes before a missing bar" with scenarios {
  plan_sheet = """
    lift,bar,week,percent,sets,reps
    Row,ALTİGEN,1,50,3,8
    Curl,Kısa,1,50,3,10
    Press,,1,60,3,5
    """
  inventory = """
    item,kind,weight,count
    bar,Altıgen,20,1
    bar,ALTIGEN,25,1
    plate,,10,2
    """
  stdout = """
    Ana
    ===
    Row, best 90
    Week  Plan  Target  Load  Reps         Bar  Each end  Off by  Notes
       1   50%      45    45   3x8  25 altıgen  10        0

    Curl: no loads, since the gym has no bar of the kind "kısa"

    Press: no loads, since no best is listed

    """
  files = Files {
    plan: plan_sheet,
    clients: bests("Ana,Row,90\nAna,Curl,40\nAna,Snatch,60"),
    gyms: inventory,
  }

  stderr = no_load_warning("Ana")
  expect files.run("cards") == CommandResult { exit_code: 1, stdout, stderr }
}
