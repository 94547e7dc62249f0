// Arranges a client's card as it's lifted: a session for each day of each week.
import ./cards { Card, Outcome }
import ./changes { Change, Start, leads_to }
import ./loading { Loading, Plates }
import ./plan { Count, Entry, Progression, Step, Warmup }
import ./racks { Rack }
import ./warmups { Loaded }
import ./weeks { Work }
import ./weights { Weight }

// A warm-up, and the change of plates that comes before it.
pub data WarmupSet { loaded: Loaded, change: Change }

// `change` comes after the warm-ups, and before the work.
pub data Lifting { warmups: List<WarmupSet>, change: Change, work: Work }

// `lifting` is none if the card has no load for this row of the plan.
pub data Row { entry: Entry, lifting: Lifting? }

pub data Session { week: Count, day: Count, rows: List<Row> }

// The card gives this step this work, or else neither has a load.
spec fn is_on_card(step: Step, work: Work?, outcome: Outcome) -> Bool {
  :rounded(_, weeks) = outcome else return work is none
  any week in weeks { week.step == step and week.work == work }
}

// Whether a lifter could find `plates` on the bar after `earlier`, for a row of `progression` on a
// bar of this weight. Unless they stay at the bar that they just used, they may pick up any: a bare
// one, or one that an earlier row left loaded.
spec fn could_find(
  plates: [Plates],
  earlier: [Row],
  progression: Progression,
  bar: Weight,
  progressions: [Progression],
) -> Bool {
  if earlier.filter(row => row.lifting is not none).last() is some(previous)
      and previous.lifting is some(lifting)
      and lifting.work.loading.bar_weight == bar
      and progressions.get(previous.entry.progression) is some(other)
      and cards.are_same_lift_and_bar(other, progression) {
    return plates == lifting.work.loading.each_end
  }

  plates.is_empty() or any row in earlier {
    row.lifting is some(done) and plates == done.work.loading.each_end
  }
}

// What's on a bar that began with `start`, once these warm-ups are `done`.
spec fn plates_after(start: [Plates], done: [WarmupSet]) -> [Plates] {
  last = done.last() else return start
  last.loaded.loading.each_end
}

spec fn warmup_changes_work_from(start: [Plates], sets: [WarmupSet]) -> Bool {
  every at, set in sets {
    leads_to(plates_after(start, sets[..at]), set.change, set.loaded.loading.each_end)
  }
}

// Each change leads from the load before it, or from `start`, to its own.
spec fn changes_work_from(start: [Plates], lifting: Lifting) -> Bool {
  warmup_changes_work_from(start, lifting.warmups)
    and leads_to(
      plates_after(start, lifting.warmups),
      lifting.change,
      lifting.work.loading.each_end,
    )
}

spec fn has_right_warmups(lifting: Lifting, planned: [Warmup], stock: [Plates]) -> Bool {
  warmups.are_right(lifting.warmups.map(set => set.loaded), planned, lifting.work.loading, stock)
}

// The row is as the card has it, with its warm-ups, and its changes work on whatever `earlier` rows
// could have left on the bar.
spec fn is_right_after(
  row: Row,
  earlier: [Row],
  progressions: [Progression],
  card: Card,
  stock: [Plates],
) -> Bool {
  opaque
  section = card.sections.get(row.entry.progression) else return false
  lifting = row.lifting else return is_on_card(row.entry.step, none, section.outcome)
  progression = progressions.get(row.entry.progression) else return false
  is_on_card(row.entry.step, lifting.work, section.outcome)
    and has_right_warmups(lifting, row.entry.warmups, stock)
    and every start: List<Plates> {
      if could_find(start, earlier, progression, lifting.work.loading.bar_weight, progressions) {
        changes_work_from(start, lifting)
      }
    }
}

// Each entry is once in the session of its week and day, in the file's order, and no other row is.
pub spec fn is_arrangement(
  arranged: [Session],
  entries: [Entry],
  progressions: [Progression],
  card: Card,
  stock: [Plates],
) -> Bool {
  opaque
  arranged.is_sorted_by(session => (session.week, session.day))
    and arranged.all_distinct(session => (session.week, session.day))
    and (every entry in entries {
      any session in arranged { session.week == entry.step.week and session.day == entry.day }
    })
    and every session in arranged {
      session.rows.map(row => row.entry)
          == entries.filter(entry => (entry.step.week, entry.day) == (session.week, session.day))
        and every at, row in session.rows {
          is_right_after(row, session.rows[..at], progressions, card, stock)
        }
    }
}

fn work_for(step: Step, outcome: Outcome) -> Work? {
  claim is_on_card(step, result, outcome)

  :rounded(_, weeks) = outcome else return none
  week = weeks.first_where(one => one.step == step) else panic("a card has every week")
  week.work
}

// What `earlier` rows of a session leave on the bar for `entry`, which is lifted on `bar`.
fn start_after(earlier: [Row], entry: Entry, bar: Weight, progressions: [Progression]) -> Start {
  require entry.progression < progressions.size
  claim every plates: List<Plates> {
    if could_find(plates, earlier, progressions[entry.progression], bar, progressions) {
      result.could_be(plates)
    }
  }

  previous = earlier.last_where(row => row.lifting is not none) else return :known([])
  left = previous.lifting?.work.loading else panic("it has a load")
  exercise = progressions[entry.progression].exercise()
  goes_on =
    left.bar_weight == bar and progressions[previous.entry.progression].exercise() == exercise
  if goes_on { return :known(left.each_end) }

  // A warm-up is lighter than its row, so it has plates only if the row does.
  had_plates = earlier.any(row => {
    row.lifting is some(lifting) and not lifting.work.loading.each_end.is_empty()
  })

  if had_plates { :unknown } else { :known([]) }
}

// The change that loads `next`, for a row that began at `start` and has `done` these warm-ups.
fn change_to(next: Loading, start: Start, done: [WarmupSet]) -> Change {
  claim every plates: List<Plates> {
    if start.could_be(plates) { leads_to(plates_after(plates, done), result, next.each_end) }
  }

  previous = done.last() else return changes.from_start(start, next.each_end)
  changes.between(previous.loaded.loading.each_end, next.each_end)
}

fn lift(work: Work, planned: [Warmup], start: Start, rack: Rack) -> Lifting {
  claim result.work == work
  claim has_right_warmups(result, planned, rack.gym.plates)
  claim every plates: List<Plates> {
    if start.could_be(plates) { changes_work_from(plates, result) }
  }

  kept = warmups.load(planned, work.loading, rack)
  spec all_kept = kept
  var sets = List<WarmupSet>()
  for at, loaded in take kept {
    invariant sets.map(set => set.loaded) == all_kept[..at]
    invariant every plates: List<Plates> {
      if start.could_be(plates) { warmup_changes_work_from(plates, sets) }
    }

    change = change_to(loaded.loading, start, sets)
    sets.push(WarmupSet { loaded, change })
  }

  change = change_to(work.loading, start, sets)
  Lifting { warmups: sets, change, work }
}

// `entries` are those of one session.
fn rows_for(entries: [Entry], progressions: [Progression], card: Card, rack: Rack) -> List<Row> {
  claim result.map(row => row.entry) == entries
  claim every at, row in result {
    is_right_after(row, result[..at], progressions, card, rack.gym.plates)
  }

  var rows = List<Row>()
  for entry in entries {
    lifting = work_for(entry.step, card.sections[entry.progression].outcome).map(work => {
      start = start_after(rows, entry, work.loading.bar_weight, progressions)
      lift(work, entry.warmups, start, rack)
    })

    rows.push(Row { entry, lifting })
  }

  rows
}

// `entries` are some of the plan that `card` was worked out for, and `rack` is where its loads came
// from.
pub fn arrange(
  entries: [Entry],
  progressions: [Progression],
  card: Card,
  rack: Rack,
) -> List<Session> {
  claim is_arrangement(result, entries, progressions, card, rack.gym.plates)

  by_date = entries.group_by(entry => (entry.step.week, entry.day))
  by_date
    .map((date, group) => {
      Session { week: date.0, day: date.1, rows: rows_for(group, progressions, card, rack) }
    })
    .sorted_by(session => (session.week, session.day))
}

// Whether every row has a load.
pub fn Session.is_complete(self) -> Bool { @rows.all(row => row.lifting is not none) }
