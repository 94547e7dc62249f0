// Reads a printed table of weeks back, and checks every cell against the plan and the gym. It
// shares only types with the program.
import ./drawn { sign }
import ./loading { Plates }
import ./plan { Step }
import ./weights { Amount, Precise, Weight }

// What a table was printed from. The steps are in the order of their weeks.
pub data Source {
  steps: List<Step>,
  best: Weight,
  kind: Text,
  bars: List<Weight>,  // those of that kind
  stock: List<Plates>,
}

data Line { step: Step, load: Amount, reps: Int, cells: List<Text> }

pub fn cells_of(line: Str) -> List<Text> {
  line.split_text("  ").filter(cell => not cell.is_empty()).map(cell => "{cell.trim()}")
}

pub fn amount(cell: Str) -> Amount { Amount.read(cell) else panic("{cell} isn't a weight") }

pub fn whole(text: Str) -> Int { text.to_int() else panic("{text} isn't a whole number") }

// Returns the weight and the kind of the bar that a lifter would pick up.
pub fn read_bar(cell: Str) -> (Amount, Text) {
  (weight, kind) = cell.cut(' ')
  expect kind != "barbell"
  (amount(weight), kind else "barbell")
}

// The exact target, in ten-millionths.
fn Source.target(self, step: Step) -> Int { @best.units * step.percent.units }

fn Source.allows(self, step: Step, load: Amount) -> Bool {
  load.units * 100_000_000 <= @target(step) * (10_000 + step.overshoot.units)
}

fn Source.expect_plates(self, line: Line) {
  (bar, kind) = read_bar(line.cells[5])
  expect kind == @kind and @bars.any(listed => listed == bar)

  var total = bar, used = Map<Amount, Int>()
  if line.cells[6] != "empty" {
    for part in line.cells[6].split_text(" + ") {
      (first, second) = part.cut('x')
      (count, size) = if second is some(size) { (whole(first), size) } else { (1, first) }
      used.get_or_insert(amount(size), 0) += 2 * count
      total += amount(size) * (2 * count)
    }
  }

  expect total == line.load
  expect used.all(
    (size, count) => @stock.any(these => these.weight == size and these.count >= count)
  )
}

fn Source.expect_off_by(self, line: Line) {
  target = @target(line.step)
  off = line.load.units * 10_000 - target
  cell = line.cells[7]
  if off == 0 {
    expect cell == "0"
    return
  }

  sign = if off > 0 { "+" } else { "-" }
  [size, percent] = cell.words().list() else panic("{cell} isn't a weight and a percentage")
  expect size.starts_with(sign) and percent.starts_with("({sign}") and percent.ends_with("%)")
  expect Precise.read(size) == Precise.units(off)

  (units, some(tenth)) = percent[2..percent.size - 2].cut('.') else panic("{cell} has no decimal")
  tenths = whole(units) * 10 + whole(tenth)
  expect tenth.size == 1 and tenths * target <= off.abs() * 1000 < (tenths + 1) * target
}

fn were_meant_to_differ(a: Step, b: Step) -> Bool {
  a.percent != b.percent or a.sets != b.sets or a.reps != b.reps
}

fn is_meant_easier(a: Step, b: Step) -> Bool {
  a.percent < b.percent or (a.percent == b.percent and a.reps < b.reps)
}

// Gives each week the fewest repetitions that leave it above the easier ones.
fn can_be_in_order(steps: [Step]) -> Bool {
  var given = List<(Step, Int)>()
  for step in steps.sorted_by(step => (step.percent, step.reps)) {
    alike = steps.filter(other => not were_meant_to_differ(other, step))
    floors = alike.map(other => Int(other.min_reps))
      + given.filter(one => is_meant_easier(one.0, step)).map(one => one.1 + 1)
    fewest = floors.max() else panic("a week is like itself")
    if fewest > step.max_reps { return false }
    given.push((step, fewest))
  }

  true
}

// Whether `line` would be in order with each of `group` if it had `reps`.
fn Line.is_in_order(self, reps: Int, group: [Line]) -> Bool {
  group.all(other => {
    (reps < other.reps or not is_meant_easier(@step, other.step))
      and (reps > other.reps or not is_meant_easier(other.step, @step))
  })
}

fn Line.expect_reps(self, lines: [Line]) {
  group = lines.filter(other => other.load == @load and other.step.sets == @step.sets)
  if can_be_in_order(group.map(other => other.step)) {
    expect @is_in_order(@reps, group)
    expect @reps == @step.reps or not @is_in_order(@step.reps, group)
  } else if @reps != @step.reps {
    expect group.any(other => were_meant_to_differ(other.step, @step) and other.reps == @step.reps)
  }
}

fn Source.expect_notes(self, line: Line, lines: [Line]) {
  step = line.step
  same_load = lines.filter(other => other.load == line.load)
  rivals = same_load.filter(other => {
    other.step.sets == step.sets and were_meant_to_differ(other.step, step)
  })

  var notes = List<Text>()
  change = line.reps - step.reps
  if change != 0 {
    unit = if change.abs() == 1 { "rep" } else { "reps" }
    notes.push(if change > 0 { "+{change} {unit}" } else { "{change} {unit}" })
  }

  twins = rivals.filter(other => other.reps == line.reps)
  harder = rivals.filter(other => other.step.percent < step.percent and other.reps > line.reps)
  lighter = same_load.filter(other => other.step.percent < step.percent)
  if twins.size > 0 { notes.push("identical to week {twins[0].step.week}") }
  if harder.size > 0 { notes.push("easier than week {harder[0].step.week}") }
  if twins.size == 0 and harder.size == 0 and lighter.size > 0 {
    notes.push("same load as week {lighter[0].step.week}")
  }

  target = @target(step)
  if not 95 * target <= line.load.units * 1_000_000 <= 105 * target {
    notes.push("far from target")
  }

  expect line.cells[8..].join("  ") == notes.join("; ")
}

// Returns whether every week has a load.
pub fn Source.expect_table(self, table: [Str]) -> Bool {
  expect cells_of(table[0]).join("|") == "Week|Plan|Target|Load|Reps|Bar|Each end|Off by|Notes"
  expect table.size == @steps.size + 1

  var lines = List<Line>()
  for at, step in @steps {
    cells = cells_of(table[at + 1])
    expect cells[0] == "{step.week}"
    expect cells[1].ends_with("%")
      and amount(cells[1].trim_suffix("%")).units == step.percent.units * 10
    expect Precise.read(cells[2]) == Precise.units(@target(step))

    if @bars.any(bar => @allows(step, bar)) {
      reps = cells[4].strip_prefix("{step.sets}x")?.strip_suffix(sign(step))
        else panic("{cells[4]} has the wrong sets or sign")
      lines.push(Line { step, load: amount(cells[3]), reps: whole(reps), cells })
    } else {
      expect cells[3..].join("|")
        == "none|{step.sets}x{step.reps}{sign(step)}|the empty bar is too heavy"
    }
  }

  for line in lines {
    expect @allows(line.step, line.load)
    expect line.step.min_reps <= line.reps <= line.step.max_reps
    expect lines.all(other => other.step.percent < line.step.percent or other.load >= line.load)
    line.expect_reps(lines)
    @expect_plates(line)
    @expect_off_by(line)
    @expect_notes(line, lines)
  }

  lines.size == @steps.size
}
