// Decides what a client is told about a week that didn't come out as it was planned.
import ./plan { Step }
import ./repetitions { workout_of }
import ./rounding
import ./weeks { Week, Work }
import ./weights { Weight }

// The last three name another week that was meant to differ from this one.
pub type Note =
  | reps_changed(Int)
  | far
  | identical_to(week: Int)
  | easier_than(week: Int)
  | same_load_as(week: Int)

// Compares a week with the others of its load. Each note names the first week that it's true of.
fn sameness_notes(step: Step, work: Work, weeks: [Week]) -> List<Note> {
  load = work.loading.total
  twin = weeks.first_where(other => {
    other.reps_at(load, step.sets) == work.reps and workout_of(other.step) != workout_of(step)
  })

  harder = weeks.first_where(other => {
    other.step.percent < step.percent
      and other.reps_at(load, step.sets) is some(reps)
      and reps > work.reps
  })

  lighter = weeks.first_where(other => {
    other.step.percent < step.percent and other.work?.loading.total == load
  })

  var found = List<Note>()
  if twin is some(other) { found.push(:identical_to(other.step.week)) }
  if harder is some(other) { found.push(:easier_than(other.step.week)) }
  if found.is_empty() and lighter is some(other) { found.push(:same_load_as(other.step.week)) }
  found
}

// Returns the notes for one of `weeks`, which are a whole series, in the order that they're shown.
pub fn for_week(step: Step, work: Work, best: Weight, weeks: [Week]) -> List<Note> {
  // A week is marked if it's identical to one that was meant to differ, and the mark is true.
  claim if any other in weeks { other.is_twin_of(step, work.loading.total, work.reps) } {
    any note in result { note is :identical_to(_) }
  }

  claim every note in result {
    if note is :identical_to(number) {
      any other in weeks {
        other.step.week == number and other.is_twin_of(step, work.loading.total, work.reps)
      }
    }
  }

  // The same goes for a week that has fewer repetitions than one that was meant to be lighter.
  claim if any other in weeks { other.outdoes(step, work.loading.total, work.reps) } {
    any note in result { note is :easier_than(_) }
  }

  claim every note in result {
    if note is :easier_than(number) {
      any other in weeks {
        other.step.week == number and other.outdoes(step, work.loading.total, work.reps)
      }
    }
  }

  var found = List<Note>()
  if work.reps != step.reps { found.push(:reps_changed(work.reps - step.reps)) }
  found.append(sameness_notes(step, work, weeks))
  if rounding.is_far(work.loading.total, step.target(best)) { found.push(:far) }
  found
}
