// The clients: where each trains, and their best for each lift.
import ./gyms { Gym }
import ./names { is_same_name, match_key }
import ./sheet { Mistake, Row }
import ./weights { Weight }

pub type Client {
  pub readonly name: Text,
  pub readonly gym: Size,  // its position in the inventory
  bests: Map<Text, Weight> = Map(),
}

// `lift_key` is the `match_key` of the lift's name.
pub fn Client.best(self, lift_key: Str) -> Weight? { @bests.get(lift_key) }

// The gym at this position is the one that the row names, or else the only one.
spec fn is_gym_of(row: Row, gym: Size, inventory: [Gym]) -> Bool {
  opaque
  gym < inventory.size
    and if row.has("gym") {
      is_same_name(inventory[gym].name, row.text_or("gym", ""))
    } else {
      inventory.size == 1
    }
}

// `positions` has each gym's position, by the key of its name.
fn find_gym(row: Row, inventory: [Gym], positions: Map<Text, Size>) -> Size {
  proved require every key, at in positions {
    at < inventory.size and key == match_key(inventory[at].name)
  }

  claim if succeeds { is_gym_of(row, result, inventory) }

  if inventory.size == 1 and not row.has("gym") { return 0 }
  if not row.has("gym") {
    fail row.mistake("the inventory has several gyms, so name one for gym")
  }

  name = row.text("gym")
  positions.get(match_key(name)) else fail row.mistake("the inventory has no gym called \"{name}\"")
}

pub fn read(text: Str, inventory: [Gym]) -> List<Client> {
  claim if succeeds {
    every client in result { client.gym < inventory.size }
  }

  claim if succeeds {
    every sheet.rows(_, _, _) returned found {
      every row in found {
        any client in result {
          match_key(client.name) == match_key(row.text_or("client", ""))
            and is_gym_of(row, client.gym, inventory)
        }
      }
    }
  }

  // With the claim above, this leaves no second card for a client, at some other gym.
  claim if succeeds { result.all_distinct(client => match_key(client.name)) }

  var positions = Map<Text, Size>()
  for at, gym in inventory { positions[match_key(gym.name)] = at }

  var clients = Map<Text, Client>()
  rows = sheet.rows(text, ["client", "lift", "best"], ["gym"])
  for at, row in rows {
    invariant every key, client in clients { key == match_key(client.name) }
    invariant every _, client in clients { client.gym < inventory.size }
    invariant every done in rows[..at] {
      clients.get(match_key(done.text_or("client", ""))) is some(client)
        and is_gym_of(done, client.gym, inventory)
    }

    name = row.text("client")
    gym = find_gym(row, inventory, positions)
    edit client = clients.get_or_insert(match_key(name), Client { name, gym })
    if client.gym != gym { fail row.mistake("{name} is already listed at another gym") }

    lift = row.text("lift")
    lift_key = match_key(lift)
    if client.bests.has(lift_key) { fail row.mistake("{name} already has a best for {lift}") }
    client.bests[lift_key] = row.weight("best")
  }

  clients.values()
}

// No plates are listed for a gym that has neither a bar nor a client.
pub spec fn has_no_stray_gym(inventory: [Gym], listed: [Client]) -> Bool {
  every at, gym in inventory {
    gym.has_bar_row or any client in listed { client.gym == at }
  }
}

// A gym with only plates is likely a slip in another's name. The mistake is in the inventory.
pub fn refuse_stray_gyms(inventory: [Gym], listed: [Client]) {
  claim succeeds == has_no_stray_gym(inventory, listed)

  attended = Set.of(listed.map(client => client.gym))
  for at, gym in inventory {
    if not gym.has_bar_row and not attended.has(at) {
      message = "the gym \"{gym.name}\" has no bar and no client, so check its name"
      fail Mistake { line: gym.line, message }
    }
  }
}
