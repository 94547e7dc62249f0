// The command: reads the coach's files, and prints what was asked for.
import cli
import io
import system
import ./cards { Rack }
import ./clients
import ./gyms
import ./plan
import ./report
import ./sheet { Mistake, is_same_name }

// Rounds a training plan's percentages to weights that a gym's plates can make.
data Options { command: Command }

type Command =
  // print each client's card
  | cards(plan: cli.File, clients: cli.File, gyms: cli.File, CardOptions)
  | loads(gyms: cli.File)  // list every load that each gym can build

data CardOptions {
  client: Text?,  // print only this client's card
}

Options is cli.Cli { command as "COMMAND" }
CardOptions is cli.Cli { client as "--client NAME" }

// Whatever is laid out as a card is right for the plan, for one of the clients and for their own
// gym.
claim before report.card(shown) {
  any plan.read(_) returned progressions {
    any clients.read(_, inventory) returned listed {
      gyms.read returned inventory and any client in listed {
        client.gym < inventory.size
          and cards.is_card_for(shown, progressions, client, inventory[client.gym])
      }
    }
  }
}

type BadInput { message: Text }

fn read_sheet<T: Owned>(file: cli.File, parse: fn(Str) -> T fails Mistake) -> T {
  text = io.read_text(file.path()) catch e { fail BadInput { message: "{e.unquoted()}" } }
  parse(text) catch mistake {
    fail BadInput { message: "{file.text()}:{mistake.line}: {mistake.message}" }
  }
}

fn print_loads(gyms_file: cli.File) -> u8 {
  inventory = read_sheet(gyms_file, text => gyms.read(text))
  io.with_stdout(add => {
    for at, gym in inventory {
      if at > 0 { add("\n") }
      add(report.loads(gym))
    }
  })

  0
}

fn print_cards(
  plan_file: cli.File,
  clients_file: cli.File,
  gyms_file: cli.File,
  only: Text?,
) -> u8 {
  progressions = read_sheet(plan_file, text => plan.read(text))
  inventory = read_sheet(gyms_file, text => gyms.read(text))
  var chosen = read_sheet(clients_file, text => clients.read(text, inventory))
  if only is some(name) {
    chosen.retain(client => is_same_name(client.name, name))
    if chosen.is_empty() {
      fail BadInput { message: "{clients_file.text()} has no client called \"{name}\"" }
    }
  }

  racks = inventory.map(gym => Rack(gym))
  var incomplete = List<Text>()
  io.with_stdout(add => {
    for at, client in chosen {
      card = cards.card(progressions, client, racks)
      if not card.is_complete() { incomplete.push(client.name) }
      if at > 0 { add("\n") }
      add(report.card(card))
    }
  })

  for name in incomplete {
    Log.line("loadable: some weeks have no load on the card for {name}")
  }

  if incomplete.is_empty() { 0 } else { 1 }
}

fn main() -> u8 {
  options = cli.read<Options>("loadable") catch e { return cli.report(e) }
  match options.command {
    :cards(plan_file, clients_file, gyms_file, card_options) => {
      print_cards(plan_file, clients_file, gyms_file, card_options.client)
    }
    :loads(gyms_file) => print_loads(gyms_file)
  } catch e {
    match e {
      BadInput(bad) => io.report(2, "loadable: {system.unquoted_line(bad.message)}")
      io.Error(reason) => io.report(101, "loadable: the output is incomplete: {reason}")
    }
  }
}
