// Draws all three files, and checks every cell of the printed cards.
import random
import server/scenarios
import ../drawn { DrawnClient, DrawnSeries }
import ../read_back { Source }
import ./harness { Files, bests_at_gyms, named_gyms, no_load_warning, plan_with_limits }

// Returns whether every week has a load.
fn expect_section(lines: [Str], series: DrawnSeries, client: DrawnClient) -> Bool {
  name = if series.series.is_empty() { series.lift } else { "{series.lift} ({series.series})" }
  best = client.bests.get(series.lift) else {
    expect lines == ["{name}: no loads, since no best is listed"]
    return false
  }

  bars = client.gym.bars.filter(bar => bar.0 == series.bar).map(bar => bar.1)
  if bars.is_empty() {
    expect lines == ["{name}: no loads, since the gym has no bar of the kind \"{series.bar}\""]
    return false
  }

  expect lines[0] == "{name}, best {best.text().without_trailing_zeros()}"
  source = Source { steps: series.steps, best, kind: series.bar, bars, stock: client.gym.stock }
  source.expect_table(lines[1..])
}

test "each client's card has the whole plan, for their bests and their gym" (seed: u64)
    with scenarios {
  var rng = random.new(seed)
  all_gyms = ["Home", "Club", "Shed"].map(name => drawn.gym(edit rng, name))
  all_clients = ["Cy", "Ana", "Bo"].map(name => drawn.client(edit rng, name, all_gyms))
  all_series = drawn.three_series(edit rng)

  files = Files {
    gyms: named_gyms(drawn.mixed(edit rng, all_gyms.map(gym => gym.rows()))),
    clients: bests_at_gyms(drawn.mixed(edit rng, all_clients.map(client => client.rows()))),
    plan: plan_with_limits(drawn.mixed(edit rng, all_series.map(series => series.rows()))),
  }

  result = files.run("cards")
  sections = result.stdout.split_text("\n\n").list()
  expect sections.size == all_clients.size * all_series.size

  var stderr = ""
  for at, client in all_clients {
    var is_complete = true
    for place, series in all_series {
      lines = sections[at * all_series.size + place].lines()
      if place == 0 { expect lines[0] == "{client.name} at {client.gym.name}" }
      below_title = if place == 0 { lines[2..] } else { lines[..] }
      if not expect_section(below_title, series, client) { is_complete = false }
    }

    if not is_complete { stderr.add(no_load_warning(client.name)) }
  }

  expect result.stderr == stderr
  expect result.exit_code == if stderr.is_empty() { 0 } else { 1 }
}
