// The inventory: each gym's bars and plates.
import unicode
import ./loading { Loading, Plates, can_build, has_every_load }
import ./sheet { Row }
import ./weights { Amount, Weight, max_weight }

pub const default_kind = "barbell"

// Reads a kind of bar, in a form that can be compared with ==.
pub fn read_bar_kind(row: Row, column: Str) -> Text {
  unicode.name_key(row.text_or(column, default_kind))
}

pub data Bar { kind: Text, weight: Weight }

// An inventory of one gym may leave its name empty.
pub type Gym {
  pub readonly name: Text,
  pub readonly line: Int,                  // of its first row
  pub readonly has_bar_row: Bool = false,  // even one with a count of 0
  pub readonly bars: List<Bar> = [],
  pub readonly plates: List<Plates> = [],
}
  claim @plates.all_distinct(plates => plates.weight)

pub spec fn Gym.has_bar(self, kind: Text) -> Bool {
  any bar in @bars { bar.kind == kind }
}

pub fn Gym.bar_weights(self, kind: Str) -> List<Weight> {
  claim every weight in result {
    any bar in @bars { bar.kind == kind and bar.weight == weight }
  }

  claim every bar in @bars {
    if bar.kind == kind { result.has(bar.weight) }
  }

  @bars.filter(bar => bar.kind == kind).map(bar => bar.weight)
}

pub fn Gym.bar_kinds(self) -> List<Text> {
  claim every bar in @bars { result.has(bar.kind) }
  claim every kind in result { @has_bar(kind) }

  Set.of(@bars.map(bar => bar.kind)).keys()
}

// Returns all that this gym can load on one kind of bar, up to `ceiling`, lightest first.
pub fn Gym.loadings(self, kind: Str, ceiling: Amount = max_weight) -> List<Loading> {
  claim every built in result { can_build(built, @bar_weights(kind), @plates) }
  claim has_every_load(result, @bar_weights(kind), @plates, ceiling)
  claim result.is_sorted_by(built => built.total)
  claim result.all_distinct(built => built.total)

  loading.buildable(@bar_weights(kind), @plates, ceiling)
}

fn Gym.add(edit self, row: Row) {
  weight = row.weight("weight")
  match row.text("item").lower_ascii() {
    "bar" => {
      @has_bar_row = true
      is_there = not row.has("count") or row.whole_number("count", 0) > 0
      if is_there { @bars.push(Bar { kind: read_bar_kind(row, "kind"), weight }) }
    }
    "plate" => {
      if row.has("kind") {
        fail row.mistake("only a bar has a kind, since a plate fits every bar")
      }

      // Adding the counts up would turn a row that was pasted twice into plates that aren't there.
      if @plates.any(plates => plates.weight == weight) {
        fail row.mistake("plates of {weights.show(weight)} are already listed for this gym")
      }

      @plates.push(Plates { weight, count: row.whole_number("count", 0) })
    }
    else => fail row.unexpected("item", "bar or plate")
  }
}

pub fn read(text: Str) -> List<Gym> {
  rows = sheet.rows(text, ["item", "weight", "count"], ["gym", "kind"])
  has_names = rows.any(row => row.has("gym"))
  var gyms = Map<Text, Gym>()
  for row in rows {
    name = if has_names { row.text("gym") } else { "" }
    gyms.get_or_insert(unicode.name_key(name), Gym { name, line: row.line }).add(row)
  }

  gyms.values()
}
