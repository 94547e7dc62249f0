// Reads the CSV files that a coach keeps in a spreadsheet, and says where one is wrong.
import csv
import unicode
import ./names { is_same_name, lower_case }
import ./weights { Amount, Hundredths, Percent, Weight, max_percent, max_weight }

pub data Mistake { line: Int, message: Text }

// `cells` has only the cells that aren't blank, by column.
pub type Row { pub readonly line: Int, cells: Map<Text, Text> }

// Returns the rows that aren't blank, of which there has to be one. An unknown column is refused,
// since it may be a misspelled limit.
pub fn rows(text: Str, required: [Str], optional: [Str]) -> List<Row> {
  read_rows(text, required, optional) catch csv.ParseError(e) {
    fail Mistake { line: e.line, message: "{e.kind.message()}" }
  }
}

fn read_rows(text: Str, required: [Str], optional: [Str]) -> List<Row> {
  var reader = csv.named_reader(text, ','), found = List<Row>()
  known = required + optional + [notes_column]
  reader.rename_columns(heading => column_name(heading, known))
  headings_line = reader.line  // Blank lines may come before it.
  check_columns(reader.names, headings_line, required, known)
  while reader.next() {
    var row = Row { line: reader.line, cells: Map() }
    for at, name in reader.names {
      cell = unicode.trim(reader.row[at])
      if cell.is_empty() or name == notes_column { continue }
      if name.is_empty() {
        fail row.mistake("\"{cell}\" is in a column that has no heading")
      }

      row.cells[name] = cell
    }

    if not row.cells.is_empty() { found.push(row) }
  }

  if found.is_empty() {
    fail Mistake { line: headings_line, message: "there are no rows below the headings" }
  }

  found
}

// Any sheet may have this column, for the coach's own use.
const notes_column = "notes"

// A heading that isn't known keeps its letters, for the refusal.
fn column_name(heading: Str, known: [Str]) -> Text {
  name = lower_case(heading).replace(" ", "_")
  known.first_where(column => is_same_name(column, name)) else name
}

fn check_columns(names: [Text], line: Int, required: [Str], known: [Str]) {
  for name in required {
    if not names.has(name) {
      fail Mistake { line, message: "there's no \"{name}\" column" }
    }
  }

  for name in names {
    if not name.is_empty() and not known.has(name) {
      fail Mistake { line, message: "the column \"{name}\" isn't one of {known.join(", ")}" }
    }
  }
}

pub fn Row.mistake(self, message: Str) -> Mistake { Mistake { line: @line, message } }

pub fn Row.has(self, column: Str) -> Bool { @cells.has(column) }

pub fn Row.text_or(self, column: Str, default: Str) -> Text { @cells.get(column) else default }

pub fn Row.text(self, column: Str) -> Text {
  @cells.get(column) else fail @mistake("{column} is blank")
}

pub fn Row.unexpected(self, column: Str, expected: Str) -> Mistake {
  @mistake("{column} must be {expected}, not \"{@text_or(column, "")}\"")
}

pub fn Row.whole_number(self, column: Str, least: Int) -> Int {
  claim if succeeds { result >= least }

  if @text(column).to_int() is some(number) and number >= least { return number }
  fail @unexpected(column, "a whole number from {least} up")
}

pub fn parse_weight(text: Str) -> Weight? { Weight.of(try Amount.read(text)) }

pub const expected_weight: Text =
  "a number above 0 and up to {weights.show(max_weight)}, with at most 3 decimals"

pub fn Row.weight(self, column: Str) -> Weight {
  parse_weight(@text(column)) else fail @unexpected(column, expected_weight)
}

pub fn parse_percent(text: Str) -> Hundredths? { Hundredths.read(text.trim_suffix("%").trim()) }

pub fn Row.percent(self, column: Str) -> Percent {
  number = parse_percent(@text(column))
  if number is some(hundredths) and Percent.of(hundredths) is some(percent) { return percent }
  fail @unexpected(
    column,
    "a percentage from 0 to {max_percent.to_int(:down)}, with at most 2 decimals",
  )
}
