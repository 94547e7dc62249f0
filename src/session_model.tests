// A slow model of a session, as README.md and NOTES.md describe one. It starts from the cells of a
// printed card, tries every combination of plates for a warm-up, and moves one plate at a time.
import unicode
import ./loading { Plates }
import ./plan { Warmup }
import ./read_back { amount, cells_of, read_bar, whole }
import ./weights { Amount }

// A row of the plan. `title` and `printed` are its section's first line and its own line on the
// card, which has no such line if the whole section has no loads.
pub data CardRow {
  lift: Text,
  kind: Text,
  planned_reps: Text,
  warmups: List<Warmup>,
  title: Text,
  printed: Text?,
}

// The single plates on one end, from the inside out.
type Stack = List<Amount>

data Line { name: Text, reps: Text, bar: Amount, stack: Stack, notes: Text = "" }

fn total(bar: Amount, stack: Stack) -> Int { bar.units + 2 * stack.sum(plate => plate.units) }

fn number_text(number: Amount) -> Text { number.text().without_trailing_zeros() }

fn stack_text(stack: [Amount]) -> Text {
  stack
    .chunks_by(plate => plate)
    .map(run => (if run.size > 1 { "{run.size}x" } else { "" }) + number_text(run[0]))
    .join(" + ")
}

fn read_stack(cell: Str) -> Stack {
  if cell == "empty" { return [] }
  cell.split_text(" + ").list().flat_map(part => match part.cut('x') {
    (count, some(size)) => List.filled(whole(count), amount(size))
    (size, none) => [amount(size)]
  })
}

fn all_stacks(stock: [Plates]) -> List<Stack> {
  var found: List<Stack> = [[]]
  for these in stock.sorted_by(one => -one.weight.units) {
    found = found.flat_map(inner => {
      List.filled_by(these.count / 2 + 1, pairs => inner + List<Amount>.filled(pairs, these.weight))
    })
  }

  found
}

fn warmup_lines(row: CardRow, own: Line, stacks: [Stack]) -> List<Line> {
  load = total(own.bar, own.stack)
  var kept = List<Line>()
  for warmup in row.warmups {
    line = Line { name: "{row.lift} warm-up", reps: "1x{warmup.reps}", bar: own.bar, stack: [] }
    if warmup.aim is :fixed(weight) {
      heaviest = stacks
          .filter(stack => total(own.bar, stack) <= weight.units)
          .max_by(stack => (total(own.bar, stack), -stack.size, stack))
        else continue

      // Even a fixed weight has to be lighter than its row, and heavier than the earlier warm-ups.
      made = total(own.bar, heaviest)
      if made < load and kept.all(earlier => total(own.bar, earlier.stack) < made) {
        kept.push(Line { ..line, stack: heaviest })
      }

      continue
    }

    :share(share) = warmup.aim else {
      if not own.stack.is_empty() { kept.push(line) }
      continue
    }

    candidates = stacks.filter(stack => {
      total(own.bar, stack) * 10_000 <= load * share.units
        and kept.all(earlier => total(own.bar, earlier.stack) < total(own.bar, stack))
    })

    near = candidates.filter(stack => total(own.bar, stack) * 10_000 >= load * (share.units - 1000))
    best = near.max_by(stack => (-stack.size, total(own.bar, stack), stack))
      else candidates.max_by(stack => (total(own.bar, stack), -stack.size, stack))
    if best is some(stack) { kept.push(Line { ..line, stack }) }
  }

  kept
}

// Leaves `wanted` on the bar, and returns what was done.
fn change_to(wanted: Stack, strips: Bool, edit on_bar: Stack) -> Text {
  var off = Stack(), on = Stack(), parts = List<Text>()
  if strips {
    parts.push("off all")
    on_bar.clear()
  }

  while wanted.first_items(on_bar.size) != on_bar { off.push(on_bar.remove(on_bar.size - 1)) }
  on.extend(wanted[on_bar.size..])
  on_bar.extend(on)
  if off.size > 0 { parts.push("off {stack_text(off)}") }
  if on.size > 0 { parts.push("on {stack_text(on)}") }
  parts.join("; ")
}

// Returns the table for a session of these rows.
pub fn session_table(rows: [CardRow], stock: [Plates]) -> Text {
  stacks = all_stacks(stock)
  var table: List<List<Text>> = [["Lift", "Load", "Reps", "Bar", "Each end", "Change", "Notes"]]
  var on_bar = Stack(), in_use = "", had_plates = false
  for row in rows {
    printed = row.printed else {
      (name, some(reason)) = row.title.cut_text(": no loads, since ") else panic("it has no table")
      table.push([name, "none", row.planned_reps, "", "", "", reason])
      continue
    }

    name = row.title.cut(',').0
    cells = cells_of(printed)
    if cells[3] == "none" {
      table.push([name, "none", cells[4], "", "", "", cells[5]])
      continue
    }

    notes = cells[8..].join("")
    own = Line {
      name,
      reps: cells[4],
      bar: read_bar(cells[5]).0,
      stack: read_stack(cells[6]),
      notes,
    }

    for line in warmup_lines(row, own, stacks) + [own] {
      needed = "{row.lift}, {row.kind}, {line.bar}"
      change = change_to(line.stack, needed != in_use and had_plates, edit on_bar)
      in_use = needed
      if not line.stack.is_empty() { had_plates = true }
      table.push([
        line.name,
        number_text(Amount.units(total(line.bar, line.stack))),
        line.reps,
        number_text(line.bar) + if row.kind == "barbell" { "" } else { " {row.kind}" },
        if line.stack.is_empty() { "empty" } else { stack_text(line.stack) },
        change,
        line.notes,
      ])
    }
  }

  unicode.format_table(table, [:left, :right, :right, :right])
}
