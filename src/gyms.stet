// The inventory: each gym's bars and plates.
import ./loading { Loading, Plates, can_build, has_every_load }
import ./names { lower_case, match_key }
import ./sheet { Row }
import ./weights { Amount, Weight, max_weight }

pub const default_kind = "barbell"

// A kind of bar is matched by its key, and printed by its name.
pub type Kind { pub readonly key: Text, pub readonly name: Text }

pub fn Kind.new(typed: Str) -> Kind { Kind { key: match_key(typed), name: lower_case(typed) } }

pub fn read_kind(row: Row, column: Str) -> Kind { Kind(row.text_or(column, default_kind)) }

pub data Bar { kind: Kind, weight: Weight }

// An inventory of one gym may leave its name empty.
pub type Gym {
  pub readonly name: Text,
  pub readonly line: Int,                  // of its first row
  pub readonly has_bar_row: Bool = false,  // even one with a count of 0
  pub readonly bars: List<Bar> = [],
  pub readonly plates: List<Plates> = [],
}
  claim @plates.all_distinct(plates => plates.weight)

pub spec fn Gym.has_bar(self, kind_key: Text) -> Bool {
  any bar in @bars { bar.kind.key == kind_key }
}

pub fn Gym.bar_weights(self, kind_key: Str) -> List<Weight> {
  claim every weight in result {
    any bar in @bars { bar.kind.key == kind_key and bar.weight == weight }
  }

  claim every bar in @bars {
    if bar.kind.key == kind_key { result.has(bar.weight) }
  }

  @bars.filter(bar => bar.kind.key == kind_key).map(bar => bar.weight)
}

pub fn Gym.kind_keys(self) -> List<Text> {
  claim every bar in @bars { result.has(bar.kind.key) }
  claim every key in result { @has_bar(key) }

  Set.of(@bars.map(bar => bar.kind.key)).keys()
}

// A kind is spelled as the first of its bars has it.
pub fn Gym.kind(self, kind_key: Str) -> Kind? {
  @bars.first_where(bar => bar.kind.key == kind_key)?.kind
}

// Returns all that this gym can load on one kind of bar, up to `ceiling`, lightest first.
pub fn Gym.loadings(self, kind_key: Str, ceiling: Amount = max_weight) -> List<Loading> {
  claim every built in result { can_build(built, @bar_weights(kind_key), @plates) }
  claim has_every_load(result, @bar_weights(kind_key), @plates, ceiling)
  claim result.is_sorted_by(built => built.total)
  claim result.all_distinct(built => built.total)

  loading.buildable(@bar_weights(kind_key), @plates, ceiling)
}

fn Gym.add(edit self, row: Row) {
  weight = row.weight("weight")
  match row.text("item").lower_ascii() {
    "bar" => {
      @has_bar_row = true
      is_there = not row.has("count") or row.whole_number("count", 0) > 0
      if is_there { @bars.push(Bar { kind: read_kind(row, "kind"), weight }) }
    }
    "plate" => {
      if row.has("kind") {
        fail row.mistake("only a bar has a kind, since a plate fits every bar")
      }

      // Adding the counts up would turn a row that was pasted twice into plates that aren't there.
      if @plates.any(plates => plates.weight == weight) {
        fail row.mistake("plates of {weights.show(weight)} are already listed for this gym")
      }

      @plates.push(Plates { weight, count: row.whole_number("count", 0) })
    }
    else => fail row.unexpected("item", "bar or plate")
  }
}

pub fn read(text: Str) -> List<Gym> {
  rows = sheet.rows(text, ["item", "weight", "count"], ["gym", "kind"])
  has_names = rows.any(row => row.has("gym"))
  var gyms = Map<Text, Gym>()
  for row in rows {
    name = if has_names { row.text("gym") } else { "" }
    gyms.get_or_insert(match_key(name), Gym { name, line: row.line }).add(row)
  }

  gyms.values()
}
