// Draws all three files, and compares the printed sessions with a slow model's.
import random
import server/scenarios
import ../drawn { DrawnEntry, DrawnSeries }
import ../session_model { CardRow }
import ./harness { Files, bests_at_gyms, named_gyms, plan_with_limits }

// `card` is as it was printed, without its title.
fn card_row(entry: DrawnEntry, card: Str, all_series: [DrawnSeries]) -> CardRow {
  one = all_series[entry.series]
  step = one.steps[entry.step]
  name = if one.series.is_empty() { one.lift } else { "{one.lift} ({one.series})" }
  section = card.split_text("\n\n")
      .first_where(text => { text.starts_with("{name},") or text.starts_with("{name}:") })
    else panic("the card has each series")

  lines = section.lines()
  CardRow {
    lift: one.lift,
    kind: one.bar,
    planned_reps: "{step.sets}x{step.reps}{drawn.sign(step)}",
    warmups: entry.warmups,
    title: lines[0],
    printed: lines.get(2 + entry.step),
  }
}

test "each client's sessions are their card, as a slow model arranges it" (seed: u64)
    with scenarios {
  var rng = random.new(seed)
  all_gyms = ["Home", "Club"].map(name => drawn.gym(edit rng, name))
  all_clients = ["Cy", "Ana"].map(name => drawn.client(edit rng, name, all_gyms))
  all_series = drawn.three_series(edit rng)
  entries = drawn.entries(edit rng, all_series)
  week = if rng.below(4) == 0 { rng.choice(entries)?.week } else { none }
  shown = entries.filter(entry => week is none or week == entry.week)
  dates = Set.of(shown.map(entry => (entry.week, entry.day))).keys().sorted()

  gym_rows = all_gyms.flat_map(gym => gym.rows()).join("\n")
  client_rows = all_clients.flat_map(client => client.rows()).join("\n")
  plan_rows = entries.map(entry => entry.row(all_series)).join("\n")
  plain_rows = entries.map(entry => all_series[entry.series].rows()[entry.step]).join("\n")
  files = Files {
    plan: "day,warmups," + plan_with_limits(plan_rows),
    clients: bests_at_gyms(client_rows),
    gyms: named_gyms(gym_rows),
  }

  // Days and warm-ups don't change the cards, from which the model takes the work sets.
  expect files.run("cards") == Files { ..files, plan: plan_with_limits(plain_rows) }.run("cards")

  sheets = all_clients.map(client => {
    printed = files.run("cards", "--client {client.name}").stdout
    (title, some(card)) = printed.cut_text("=\n") else panic("a card has a title")
    tables = dates.map(date => {
      rows = shown
        .filter(entry => (entry.week, entry.day) == date)
        .map(entry => card_row(entry, card, all_series))
      "Week {date.0}, day {date.1}\n" + session_model.session_table(rows, client.gym.stock)
    })

    "{title}=\n{tables.join("\n")}"
  })

  option = week.map(number => "--week {number}") else ""
  result = files.run("sessions", option)
  expect result.stdout == sheets.join("\n")
  expect result.exit_code == if result.stdout.contains(" none ") { 1 } else { 0 }
}
