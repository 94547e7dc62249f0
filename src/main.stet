// The command: reads the coach's files, and prints what was asked for.
import cli
import io
import system
import ./cards
import ./clients { Client }
import ./gyms { Gym }
import ./names { is_same_name }
import ./plan { Count, Plan }
import ./racks
import ./report
import ./sessions
import ./sheet { Mistake }

// Rounds a training plan's percentages to weights that a gym's plates can make.
data Options { command: Command }

type Command =
  // print each client's card
  | cards(plan: cli.File, clients: cli.File, gyms: cli.File, CardOptions)
  // print each client's sessions, as they're lifted
  | sessions(plan: cli.File, clients: cli.File, gyms: cli.File, SessionOptions)
  | loads(gyms: cli.File)  // list every load that each gym can build

data CardOptions {
  client: Text?,  // print only this client's card
}

data SessionOptions {
  client: Text?,  // print only this client's sessions
  week: Count?,   // print only this week
}

Options is cli.Cli { command as "COMMAND" }
CardOptions is cli.Cli { client as "--client NAME" }
SessionOptions is cli.Cli { client as "--client NAME", week as "--week N" }

// Whatever is laid out as a card is right for the plan, for one of the clients and for their own
// gym.
claim before report.card(shown) {
  any plan.read(_) returned whole {
    any clients.read(_, inventory) returned listed {
      gyms.read returned inventory and any client in listed {
        client.gym < inventory.size
          and cards.is_card_for(shown, whole.progressions, client, inventory[client.gym])
      }
    }
  }
}

// So is the card behind a sheet of sessions, which has just the plan's rows for the week that was
// asked for, or else all of them.
claim before report.session_sheet(shown, arranged) {
  any cli.read<Options>(_, _, _, _, _) returned options {
    any plan.read(_) returned whole {
      any clients.read(_, inventory) returned listed {
        gyms.read returned inventory and any client in listed {
          client.gym < inventory.size
            and cards.is_card_for(shown, whole.progressions, client, inventory[client.gym])
            and options.command is :sessions(_, _, _, asked)
            and sessions.is_arrangement(
              arranged,
              whole.entries.filter(entry => asked.week is none or asked.week == entry.step.week),
              whole.progressions,
              shown,
              inventory[client.gym].plates,
            )
        }
      }
    }
  }
}

// Neither is printed if the inventory has a gym with no bar and no client.
claim before print_pages(_, _) {
  any clients.read(_, inventory) returned listed {
    gyms.read returned inventory and clients.has_no_stray_gym(inventory, listed)
  }
}

type BadInput { message: Text }

fn bad_line(file: cli.File, mistake: Mistake) -> BadInput {
  BadInput { message: "{file.text()}:{mistake.line}: {mistake.message}" }
}

fn read_sheet<T: Owned>(file: cli.File, parse: fn(Str) -> T fails Mistake) -> T {
  text = io.read_text(file.path()) catch e { fail BadInput { message: "{e.unquoted()}" } }
  parse(text) catch mistake { fail bad_line(file, mistake) }
}

fn print_loads(gyms_file: cli.File) -> u8 {
  inventory = read_sheet(gyms_file, text => gyms.read(text))
  io.with_stdout(add => {
    for at, gym in inventory {
      if at > 0 { add("\n") }
      add(report.loads(gym))
    }
  })

  0
}

type Inputs { plan: Plan, inventory: List<Gym>, chosen: List<Client> }
  claim every client in @chosen { client.gym < @inventory.size }

fn read_inputs(
  plan_file: cli.File,
  clients_file: cli.File,
  gyms_file: cli.File,
  only: Text?,
) -> Inputs {
  whole = read_sheet(plan_file, text => plan.read(text))
  inventory = read_sheet(gyms_file, text => gyms.read(text))
  var chosen = read_sheet(clients_file, text => clients.read(text, inventory))
  clients.refuse_stray_gyms(inventory, chosen) catch mistake { fail bad_line(gyms_file, mistake) }
  if only is some(name) {
    chosen.retain(client => is_same_name(client.name, name))
    if chosen.is_empty() {
      fail BadInput { message: "{clients_file.text()} has no client called \"{name}\"" }
    }
  }

  Inputs { plan: whole, inventory, chosen }
}

// What's printed for one client. It's complete if all that it shows has a load.
data Page { text: Text, is_complete: Bool }

// Returns the exit code.
fn print_pages(chosen: [Client], page_for: fn(Client) -> Page) -> u8 {
  var incomplete = List<Text>()
  io.with_stdout(add => {
    for at, client in chosen {
      page = page_for(client)
      if not page.is_complete { incomplete.push(client.name) }
      if at > 0 { add("\n") }
      add(page.text)
    }
  })

  for name in incomplete {
    Log.line("loadable: some weeks have no load on the card for {name}")
  }

  if incomplete.is_empty() { 0 } else { 1 }
}

fn print_cards(inputs: Inputs) -> u8 {
  by_gym = racks.for_clients(inputs.plan.progressions, inputs.chosen, inputs.inventory, :cards)
  print_pages(inputs.chosen, client => {
    card = cards.card(inputs.plan.progressions, client, by_gym[client.gym])
    Page { text: report.card(card), is_complete: card.is_complete() }
  })
}

fn print_sessions(inputs: Inputs, week: Count?) -> u8 {
  entries = inputs.plan.entries.filter(entry => week is none or week == entry.step.week)
  if week is some(number) and entries.is_empty() {
    fail BadInput { message: "the plan has no week {number}" }
  }

  by_gym = racks.for_clients(inputs.plan.progressions, inputs.chosen, inputs.inventory, :sessions)
  print_pages(inputs.chosen, client => {
    rack = by_gym[client.gym]
    card = cards.card(inputs.plan.progressions, client, rack)
    arranged = sessions.arrange(entries, inputs.plan.progressions, card, rack)
    Page {
      text: report.session_sheet(card, arranged),
      is_complete: arranged.all(session => session.is_complete()),
    }
  })
}

fn main() -> u8 {
  options = cli.read<Options>("loadable") catch e { return cli.report(e) }
  match options.command {
    :cards(plan_file, clients_file, gyms_file, card_options) => {
      print_cards(read_inputs(plan_file, clients_file, gyms_file, card_options.client))
    }
    :sessions(plan_file, clients_file, gyms_file, session_options) => {
      inputs = read_inputs(plan_file, clients_file, gyms_file, session_options.client)
      print_sessions(inputs, session_options.week)
    }
    :loads(gyms_file) => print_loads(gyms_file)
  } catch e {
    match e {
      BadInput(bad) => io.report(2, "loadable: {system.unquoted_line(bad.message)}")
      io.Error(reason) => io.report(101, "loadable: the output is incomplete: {reason}")
    }
  }
}
