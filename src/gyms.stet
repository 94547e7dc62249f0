// The inventory: each gym's bars and plates.
import ./loading { Loading, Plates, can_build, has_every_load }
import ./names { lower_case, match_key }
import ./sheet { Row }
import ./weights { Weight, max_weight }

const barbell = "barbell"

// A kind of bar, such as a trap bar. It's printed by its name. Two spellings of one kind have the
// same key, so compare kinds by `matches`, and not by `==`.
pub type Kind { pub readonly key: Text, pub readonly name: Text }

pub fn Kind.new(typed: Str) -> Kind { Kind { key: match_key(typed), name: lower_case(typed) } }

pub fn Kind.matches(self, other: Kind) -> Bool { @key == other.key }

pub fn Kind.is_barbell(self) -> Bool { @key == barbell }

pub fn read_kind(row: Row, column: Str) -> Kind { Kind(row.text_or(column, barbell)) }

pub data Bar { kind: Kind, weight: Weight }

// An inventory of one gym may leave its name empty.
pub type Gym {
  pub readonly name: Text,
  pub readonly line: Int,                  // of its first row
  pub readonly has_bar_row: Bool = false,  // even one with a count of 0
  pub readonly bars: List<Bar> = [],
  pub readonly plates: List<Plates> = [],
}
  claim @plates.all_distinct(plates => plates.weight)

pub spec fn Gym.has_bar(self, kind: Kind) -> Bool {
  any bar in @bars { bar.kind.key == kind.key }
}

pub fn Gym.bar_weights(self, kind: Kind) -> List<Weight> {
  claim every weight in result {
    any bar in @bars { bar.kind.key == kind.key and bar.weight == weight }
  }

  claim every bar in @bars {
    if bar.kind.key == kind.key { result.has(bar.weight) }
  }

  @bars.filter(bar => bar.kind.matches(kind)).map(bar => bar.weight)
}

// Returns each kind once, spelled as the first of its bars has it.
pub fn Gym.kinds(self) -> List<Kind> {
  claim every bar in @bars {
    any kind in result { kind.key == bar.kind.key }
  }

  claim every kind in result { @has_bar(kind) }

  var by_key = Map<Text, Kind>()
  for bar in @bars {
    invariant every key, kind in by_key { kind.key == key }

    if not by_key.has(bar.kind.key) { by_key[bar.kind.key] = bar.kind }
  }

  by_key.values()
}

// Returns `kind` as `kinds` spells it, or as it is if the gym has no such bar.
pub fn Gym.spelling_of(self, kind: Kind) -> Kind {
  @bars.first_where(bar => bar.kind.matches(kind))?.kind else kind
}

// Returns all that this gym can load on one kind of bar, lightest first.
pub fn Gym.loadings(self, kind: Kind) -> List<Loading> {
  claim every built in result { can_build(built, @bar_weights(kind), @plates) }
  claim has_every_load(result, @bar_weights(kind), @plates, max_weight)
  claim result.is_sorted_by(built => built.total)
  claim result.all_distinct(built => built.total)

  loading.buildable(@bar_weights(kind), @plates)
}

fn Gym.add(edit self, row: Row) {
  weight = row.weight("weight")
  match row.text("item").lower_ascii() {
    "bar" => {
      @has_bar_row = true
      is_there = not row.has("count") or row.whole_number("count", 0) > 0
      if is_there { @bars.push(Bar { kind: read_kind(row, "kind"), weight }) }
    }
    "plate" => {
      if row.has("kind") {
        fail row.mistake("only a bar has a kind, since a plate fits every bar")
      }

      // Adding the counts up would turn a row that was pasted twice into plates that aren't there.
      if @plates.any(plates => plates.weight == weight) {
        fail row.mistake("plates of {weights.show(weight)} are already listed for this gym")
      }

      @plates.push(Plates { weight, count: row.whole_number("count", 0) })
    }
    else => fail row.unexpected("item", "bar or plate")
  }
}

pub fn read(text: Str) -> List<Gym> {
  rows = sheet.rows(text, ["item", "weight", "count"], ["gym", "kind"])
  has_names = rows.any(row => row.has("gym"))
  var gyms = Map<Text, Gym>()
  for row in rows {
    name = if has_names { row.text("gym") } else { "" }
    gyms.get_or_insert(match_key(name), Gym { name, line: row.line }).add(row)
  }

  gyms.values()
}
