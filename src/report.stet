// Lays out what the commands print.
import printf
import unicode
import ./cards { Card, Section }
import ./changes { Change }
import ./gyms { Gym, Kind }
import ./loading { Loading, Plates }
import ./notes { Note }
import ./plan { Count, Step }
import ./sessions { Row, Session, WarmupSet }
import ./weeks { Week }
import ./weights { Precise, Weight, show, show_precise }

fn line(text: Str) -> Text { "{printf.replace_control_chars(text)}\n" }

fn heading(text: Str) -> Text {
  safe = printf.replace_control_chars(text)
  "{safe}\n{"=".repeat(unicode.display_width(safe))}\n"
}

fn plates_text(plates: Plates) -> Text {
  if plates.count == 1 { show(plates.weight) } else { "{plates.count}x{show(plates.weight)}" }
}

fn sum_text(all: [Plates]) -> Text { all.map(plates => plates_text(plates)).join(" + ") }

fn each_end_text(built: Loading) -> Text {
  if built.each_end.is_empty() { "empty" } else { sum_text(built.each_end) }
}

fn loads_table(gym: Gym, kind: Kind) -> Text {
  var rows: List<List<Text>> = [["Load", "Bar", "Each end"]]
  for built in gym.loadings(kind) {
    rows.push([show(built.total), show(built.bar_weight), each_end_text(built)])
  }

  unicode.format_table(rows, [:right, :right])
}

// Lists every load that each of the gym's kinds of bar can make.
pub fn loads(gym: Gym) -> Text {
  prefix = if gym.name.is_empty() { "" } else { "{gym.name}: " }
  if gym.bars.is_empty() { return heading("{prefix}no bars") }

  gym.kinds().map(kind => heading("{prefix}{kind.name}") + loads_table(gym, kind)).join("\n")
}

// The percentage is cut short and not rounded, so that it never seems to pass the coach's limit.
fn deviation_text(load: Weight, target: Precise) -> Text {
  difference = weights.precise(load) - target
  if difference == 0 { return "0" }
  sign = if difference > 0 { "+" } else { "-" }
  tenths = difference.abs().units * 1_000 / target.units
  "{sign}{show_precise(difference.abs())} ({sign}{tenths / 10}.{tenths % 10}%)"
}

fn note_text(note: Note) -> Text {
  match note {
    :reps_changed(change) =>
      (if change > 0 { "+" } else { "-" }) + change.abs().with_noun("rep", "reps")
    :far => "far from target"
    :identical_to(week) => "identical to week {week}"
    :easier_than(week) => "easier than week {week}"
    :same_load_as(week) => "same load as week {week}"
  }
}

fn notes_text(all: [Note]) -> Text { all.map(note => note_text(note)).join("; ") }

fn reps_text(step: Step, reps: Count) -> Text {
  "{step.sets}x{reps}{if step.or_more { "+" } else { "" }}"
}

const too_heavy = "the empty bar is too heavy"

// Why a week of this section has no load.
fn reason_text(section: Section) -> Text {
  match section.outcome {
    :rounded(_, _) => too_heavy
    :no_best => "no best is listed"
    :no_bar => "the gym has no bar of the kind \"{section.kind.name}\""
  }
}

fn bar_text(weight: Weight, kind: Kind) -> Text {
  if kind.is_barbell() { return show(weight) }
  "{show(weight)} {printf.replace_control_chars(kind.name)}"
}

fn week_row(week: Week, kind: Kind, best: Weight, weeks: [Week]) -> List<Text> {
  step = week.step
  target = step.target(best)
  planned: List<Text> = [
    "{step.week}",
    "{step.percent.text().without_trailing_zeros()}%",
    show_precise(target),  // If it were rounded, it could seem to reach a load that it doesn't.
  ]

  work = week.work else return planned + ["none", reps_text(step, step.reps), "", "", "", too_heavy]

  planned + [
    show(work.loading.total),
    reps_text(step, work.reps),
    bar_text(work.loading.bar_weight, kind),
    each_end_text(work.loading),
    deviation_text(work.loading.total, target),
    notes_text(notes.for_week(step, work, best, weeks)),
  ]
}

fn section_name(section: Section) -> Text {
  if section.series.is_empty() { section.lift } else { "{section.lift} ({section.series})" }
}

fn section_text(section: Section) -> Text {
  name = section_name(section)
  match section.outcome {
    :no_best | :no_bar => line("{name}: no loads, since {reason_text(section)}")
    :rounded(best, weeks) => {
      var rows: List<List<Text>> = [
        ["Week", "Plan", "Target", "Load", "Reps", "Bar", "Each end", "Off by", "Notes"],
      ]
      for week in weeks { rows.push(week_row(week, section.kind, best, weeks)) }
      line("{name}, best {show(best)}")
        + unicode.format_table(rows, [:right, :right, :right, :right, :right, :right])
    }
  }
}

fn title(shown: Card) -> Text {
  heading(if shown.gym.is_empty() { shown.client } else { "{shown.client} at {shown.gym}" })
}

pub fn card(shown: Card) -> Text {
  title(shown) + shown.sections.map(section => section_text(section)).join("\n")
}

fn change_text(change: Change) -> Text {
  var parts = List<Text>()
  if change.strips_bar { parts.push("off all") }
  if not change.off.is_empty() { parts.push("off {sum_text(change.off)}") }
  if not change.on.is_empty() { parts.push("on {sum_text(change.on)}") }
  parts.join("; ")
}

fn lifted_cells(name: Str, reps: Str, kind: Kind, built: Loading, change: Change) -> List<Text> {
  bar = bar_text(built.bar_weight, kind)
  [name, show(built.total), reps, bar, each_end_text(built), change_text(change)]
}

fn warmup_cells(set: WarmupSet, section: Section) -> List<Text> {
  reps = "1x{set.loaded.warmup.reps}"
  lifted_cells("{section.lift} warm-up", reps, section.kind, set.loaded.loading, set.change)
}

// Returns the cells of each warm-up's line, and then those of the row's own.
fn row_lines(row: Row, section: Section) -> List<List<Text>> {
  step = row.entry.step
  name = section_name(section)
  lifting = row.lifting
    else return [[name, "none", reps_text(step, step.reps), "", "", "", reason_text(section)]]

  :rounded(best, weeks) = section.outcome else panic("only a section that was rounded has loads")
  work = lifting.work
  cells = lifted_cells(name, reps_text(step, work.reps), section.kind, work.loading, lifting.change)
  lifting.warmups.map(set => warmup_cells(set, section))
    + [cells + [notes_text(notes.for_week(step, work, best, weeks))]]
}

fn session_text(session: Session, shown: Card) -> Text {
  var rows: List<List<Text>> = [["Lift", "Load", "Reps", "Bar", "Each end", "Change", "Notes"]]
  for row in session.rows {
    rows.append(row_lines(row, shown.sections[row.entry.progression]))
  }

  line("Week {session.week}, day {session.day}")
    + unicode.format_table(rows, [:left, :right, :right, :right])
}

// The sessions were arranged from this card.
pub fn session_sheet(shown: Card, arranged: [Session]) -> Text {
  title(shown) + arranged.map(session => session_text(session, shown)).join("\n")
}
