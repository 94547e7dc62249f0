// Arranges a client's card as it's lifted: a session for each day of each week.
import ./cards { Card, Outcome }
import ./changes { Change }
import ./loading { Plates }
import ./plan { Count, Entry, Progression, Step, Warmup }
import ./rounding { Work }
import ./warmups { Bars, Loaded }
import ./weights { Weight }

// `changes` has the change of plates before each warm-up, and then the one before the work.
pub data Lifting { warmups: List<Loaded>, work: Work, changes: List<Change> }

// `lifting` is none if the card has no load for this row of the plan.
pub data Row { entry: Entry, lifting: Lifting? }

pub data Session { week: Count, day: Count, rows: List<Row> }

fn work_for(step: Step, outcome: Outcome) -> Work? {
  :rounded(_, weeks) = outcome else return none
  week = weeks.first_where(one => one.step == step) else panic("a card has every week")
  week.work
}

// The plates that `earlier` rows of a session leave for `entry`, which is lifted on `bar`.
fn plates_left(
  earlier: [Row],
  entry: Entry,
  bar: Weight,
  progressions: [Progression],
) -> List<Plates> {
  previous = earlier.last_where(row => row.lifting is not none) else return []
  left = previous.lifting?.work.loading else panic("it has a load")
  exercise = progressions[entry.progression].exercise()
  goes_on = left.bar == bar and progressions[previous.entry.progression].exercise() == exercise
  if goes_on { left.each_end } else { [] }
}

fn lift(work: Work, planned: [Warmup], on_bar: [Plates], bars: Bars) -> Lifting {
  kept = warmups.load(planned, work.loading, bars)
  loadings = kept.map(loaded => loaded.loading) + [work.loading]
  Lifting { warmups: kept, work, changes: changes.along(on_bar, loadings) }
}

// `entries` are those of one session.
fn rows_for(entries: [Entry], progressions: [Progression], card: Card, bars: Bars) -> List<Row> {
  var rows = List<Row>()
  for entry in entries {
    lifting = work_for(entry.step, card.sections[entry.progression].outcome).map(work => {
      on_bar = plates_left(rows, entry, work.loading.bar, progressions)
      lift(work, entry.warmups, on_bar, bars)
    })

    rows.push(Row { entry, lifting })
  }

  rows
}

// `entries` are some of the plan that `card` was worked out for, and `bars` are its gym's.
pub fn arrange(
  entries: [Entry],
  progressions: [Progression],
  card: Card,
  bars: Bars,
) -> List<Session> {
  by_date = entries.group_by(entry => (entry.step.week, entry.day))
  by_date
    .map((date, group) => {
      Session { week: date.0, day: date.1, rows: rows_for(group, progressions, card, bars) }
    })
    .sorted_by(session => (session.week, session.day))
}

// Whether every row has a load.
pub fn Session.is_complete(self) -> Bool { @rows.all(row => row.lifting is not none) }
