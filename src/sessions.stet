// Arranges a client's card as it's lifted: a session for each day of each week.
import ./cards { Card, Outcome }
import ./changes { Change }
import ./loading { Plates }
import ./plan { Count, Entry, Progression, Step }
import ./rounding { Work }
import ./weights { Weight }

// A row's work, and the change of plates that leads to it.
pub data Lifting { work: Work, change: Change }

// `lifting` is none if the card has no load for this row of the plan.
pub data Row { entry: Entry, lifting: Lifting? }

pub data Session { week: Count, day: Count, rows: List<Row> }

fn work_for(step: Step, outcome: Outcome) -> Work? {
  :rounded(_, weeks) = outcome else return none
  week = weeks.first_where(one => one.step == step) else panic("a card has every week")
  week.work
}

// The plates that `earlier` rows of a session leave for `entry`, which is lifted on `bar`.
fn plates_left(
  earlier: [Row],
  entry: Entry,
  bar: Weight,
  progressions: [Progression],
) -> List<Plates> {
  previous = earlier.last_where(row => row.lifting is not none) else return []
  left = previous.lifting?.work.loading else panic("it has a load")
  exercise = progressions[entry.progression].exercise()
  goes_on = left.bar == bar and progressions[previous.entry.progression].exercise() == exercise
  if goes_on { left.each_end } else { [] }
}

// `entries` are those of one session.
fn rows_for(entries: [Entry], progressions: [Progression], card: Card) -> List<Row> {
  var rows = List<Row>()
  for entry in entries {
    lifting = work_for(entry.step, card.sections[entry.progression].outcome).map(work => {
      on_bar = plates_left(rows, entry, work.loading.bar, progressions)
      Lifting { work, change: changes.between(on_bar, work.loading.each_end) }
    })

    rows.push(Row { entry, lifting })
  }

  rows
}

// `entries` are some of the plan that `card` was worked out for.
pub fn arrange(entries: [Entry], progressions: [Progression], card: Card) -> List<Session> {
  by_date = entries.group_by(entry => (entry.step.week, entry.day))
  by_date
    .map((date, group) => {
      Session { week: date.0, day: date.1, rows: rows_for(group, progressions, card) }
    })
    .sorted_by(session => (session.week, session.day))
}

// Whether every row has a load.
pub fn Session.is_complete(self) -> Bool { @rows.all(row => row.lifting is not none) }
