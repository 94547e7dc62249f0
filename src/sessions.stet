// Arranges a client's card as it's lifted: a session for each day of each week.
import ./cards { Card, Outcome }
import ./plan { Count, Entry, Step }
import ./rounding { Work }

// `work` is none if the card has no load for this row of the plan.
pub data Row { entry: Entry, work: Work? }

pub data Session { week: Count, day: Count, rows: List<Row> }

fn work_for(step: Step, outcome: Outcome) -> Work? {
  :rounded(_, weeks) = outcome else return none
  week = weeks.first_where(one => one.step == step) else panic("a card has every week")
  week.work
}

// `entries` are those of one session.
fn rows_for(entries: [Entry], card: Card) -> List<Row> {
  entries.map(entry => {
    Row { entry, work: work_for(entry.step, card.sections[entry.progression].outcome) }
  })
}

// `entries` are some of the plan that `card` was worked out for.
pub fn arrange(entries: [Entry], card: Card) -> List<Session> {
  by_date = entries.group_by(entry => (entry.step.week, entry.day))
  by_date
    .map((date, group) => Session { week: date.0, day: date.1, rows: rows_for(group, card) })
    .sorted_by(session => (session.week, session.day))
}

// Whether every row has a load.
pub fn Session.is_complete(self) -> Bool { @rows.all(row => row.work is not none) }
