// The clients: where each trains, and their best for each lift.
import unicode
import ./gyms { Gym }
import ./sheet { Row, is_same_name }
import ./weights { Weight }

pub type Client {
  pub readonly name: Text,
  pub readonly gym: Size,  // its position in the inventory
  bests: Map<Text, Weight> = Map(),
}

pub fn Client.best(self, lift: Str) -> Weight? { @bests.get(unicode.name_key(lift)) }

fn find_gym(row: Row, inventory: [Gym]) -> Size {
  if inventory.size == 1 and not row.has("gym") { return 0 }
  if not row.has("gym") {
    fail row.mistake("the inventory has several gyms, so name one for gym")
  }

  name = row.text("gym")
  inventory.find_where(gym => is_same_name(gym.name, name))
    else fail row.mistake("the inventory has no gym called \"{name}\"")
}

pub fn read(text: Str, inventory: [Gym]) -> List<Client> {
  var clients = Map<Text, Client>()
  for row in sheet.rows(text, ["client", "lift", "best"], ["gym"]) {
    name = row.text("client")
    gym = find_gym(row, inventory)
    edit client = clients.get_or_insert(unicode.name_key(name), Client { name, gym })
    if client.gym != gym { fail row.mistake("{name} is already listed at another gym") }

    lift = row.text("lift")
    if client.best(lift) is not none { fail row.mistake("{name} already has a best for {lift}") }
    client.bests[unicode.name_key(lift)] = row.weight("best")
  }

  clients.values()
}
