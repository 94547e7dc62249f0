// The coach's plan: for each lift, a percentage of the client's best in each week.
import unicode
import ./gyms { Kind, read_kind }
import ./names { match_key }
import ./sheet { Row }
import ./weights { Amount, Hundredths, Percent, Precise, Weight, percent_of }

pub type Count = Int where it >= 1

pub data Step {
  week: Count,
  percent: Percent,
  overshoot: Percent = 0,  // of the target, and not of the best
  sets: Count,
  reps: Count,
  or_more: Bool = false,  // The repetitions are printed with a +, which changes nothing else.
  min_reps: Count,
  max_reps: Count,
} where min_reps <= reps <= max_reps

// The weeks that are meant to follow each other. A lift may have several series, such as a top set
// and its back-off sets.
pub data Progression { lift: Text, series: Text, kind: Kind, steps: List<Step> = [] }

// A warm-up's percentage is of its row's rounded load, and not of the best.
pub type Share = Hundredths where 0 < it < 100

// How heavy the coach wants a warm-up to be. A fixed weight includes the bar.
pub type Aim = bar | share(Share) | fixed(Weight)

pub data Warmup { reps: Count, aim: Aim }

// A row of the plan's file. Cards are worked out from the progressions alone, so what only a
// session needs is kept here.
pub data Entry {
  progression: Size,  // its position in the plan
  step: Step,
  day: Count,
  warmups: List<Warmup>,
}

// The entries are in the file's order.
pub data Plan { progressions: List<Progression>, entries: List<Entry> }

// A lift on one kind of bar, however they're spelled. All of its series are rounded together.
pub type Exercise { pub readonly lift_key: Text, kind_key: Text }

pub fn Progression.exercise(self) -> Exercise {
  claim result.lift_key == match_key(@lift) and result.kind_key == @kind.key

  Exercise { lift_key: match_key(@lift), kind_key: @kind.key }
}

// The weight that the plan asks for.
pub fn Step.target(self, best: Weight) -> Precise { percent_of(@percent, best) }

// Whether `load` is within the coach's allowed overshoot.
pub fn Step.allows(self, load: Weight, best: Weight) -> Bool {
  weights.precise(load).units * 10_000 <= @target(best).units * (10_000 + @overshoot.units)
}

// The heaviest load that the coach allows.
pub fn Step.ceiling(self, best: Weight) -> Amount {
  claim every load: Weight { @allows(load, best) == (load <= result) }

  Amount.units(@target(best).units * (10_000 + @overshoot.units) / (10_000 * 10_000))
}

fn parse_count(text: Str) -> Count? { Count.of(try text.to_int()) }

fn read_step(row: Row) -> Step {
  week = row.whole_number("week", 1)
  percent = row.percent("percent")
  if percent == 0 { fail row.unexpected("percent", "above 0") }
  overshoot = if row.has("overshoot_percent") { row.percent("overshoot_percent") } else { 0 }

  sets = row.whole_number("sets", 1)
  reps_cell = row.text("reps")
  or_more = reps_cell.ends_with("+")
  reps = parse_count(reps_cell.trim_suffix("+"))
    else fail row.unexpected("reps", "a whole number from 1 up")
  min_reps = if row.has("min_reps") { row.whole_number("min_reps", 1) } else { reps }
  max_reps = if row.has("max_reps") { row.whole_number("max_reps", 1) } else { reps }
  if min_reps > reps { fail row.mistake("min_reps is more than reps") }
  if max_reps < reps { fail row.mistake("max_reps is less than reps") }

  Step { week, percent, overshoot, sets, reps, or_more, min_reps, max_reps }
}

// Reads a word such as 10@bar, 5@60 or 5@=60.
fn parse_warmup(word: Str) -> Warmup? {
  (digits, rest) = word.cut('@')
  reps = try parse_count(digits)
  load = try rest
  if load.equals_no_case_ascii("bar") { return Warmup { reps, aim: :bar } }
  if load.strip_prefix("=") is some(weight) {
    return Warmup { reps, aim: :fixed(try sheet.parse_weight(weight)) }
  }

  Warmup { reps, aim: :share(try Share.of(try sheet.parse_percent(load))) }
}

// Describes the form of warm-up that `word` seems meant to have.
fn expected_warmup(word: Str) -> Text {
  if word.contains("@=") {
    return "repetitions from 1, @=, and then {sheet.expected_weight}"
  }

  "repetitions from 1, @, and then bar or a percentage above 0 and under 100,"
    + " with at most 2 decimals"
}

fn read_warmups(row: Row) -> List<Warmup> {
  var found = List<Warmup>(), last_share: Share? = none, last_weight: Weight? = none
  for word in unicode.words(row.text_or("warmups", "")) {
    warmup = parse_warmup(word)
      else fail row.mistake("a warm-up must be {expected_warmup(word)}, not \"{word}\"")
    match warmup.aim {
      :bar => if not found.is_empty() { fail row.mistake("only the first warm-up can be the bar") }
      :share(share) => {
        if last_share is some(earlier) and share <= earlier {
          fail row.mistake("the warm-ups' percentages must rise, and \"{word}\" doesn't")
        }

        last_share = share
      }
      :fixed(weight) => {
        if last_weight is some(earlier) and weight <= earlier {
          fail row.mistake("the warm-ups' fixed weights must rise, and \"{word}\" doesn't")
        }

        last_weight = weight
      }
    }

    found.push(warmup)
  }

  found
}

pub fn read(text: Str) -> Plan {
  required = ["lift", "week", "percent", "sets", "reps"]
  optional = ["min_reps", "max_reps", "overshoot_percent", "series", "bar", "day", "warmups"]
  var progressions = Map<(Text, Text), Progression>(), entries = List<Entry>()
  for row in sheet.rows(text, required, optional) {
    lift = row.text("lift")
    series = row.text_or("series", "")
    kind = read_kind(row, "bar")
    step = read_step(row)
    day = if row.has("day") { row.whole_number("day", 1) } else { 1 }
    warmups = read_warmups(row)

    key = (match_key(lift), match_key(series))
    at = progressions.position_or_insert(key, Progression { lift, series, kind })
    edit progression = progressions.value_at(at)
    if not kind.matches(progression.kind) {
      fail row.mistake("{lift} changes its bar from \"{progression.kind.name}\" to \"{kind.name}\"")
    }

    if progression.steps.any(earlier => earlier.week == step.week) {
      fail row.mistake("{lift} already has a week {step.week}, so name a series for this row")
    }

    progression.steps.push(step)
    entries.push(Entry { progression: at, step, day, warmups })
  }

  Plan { progressions: progressions.values(), entries }
}
