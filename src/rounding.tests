import random
import ./plan { Count }
import ./repetitions { workout_of }
import ./weights { Amount, Hundredths, show }

// The rounding looks only at totals, so each of these is a bare bar.
fn bars(totals: [Weight]) -> List<Loading> {
  totals.map(total => Loading { total, bar_weight: total, each_end: [] })
}

fn planned(percents: [Percent], overshoot: Percent, max_reps: Count = 5) -> List<Step> {
  List.filled_by(percents.size, at => {
    Step { week: at + 1, percent: percents[at], overshoot, sets: 3, reps: 5, min_reps: 5, max_reps }
  })
}

// The best is 100, so each percentage is also its target.
fn rounded(steps: [Step], totals: [Weight]) -> Text {
  round([copy steps], 100, bars(totals))[0]
    .map(week => {
      if week.work is some(work) { "{show(work.loading.total)}x{work.reps}" } else { "-" }
    })
    .join(" ")
}

test "a week gets the nearest load that's allowed, and the lighter in a draw" {
  expect rounded(planned([64], 2), [60, 65]) == "65x5"
  expect rounded(planned([64], 1.5), [60, 65]) == "60x5"
  expect rounded(planned([62.5], 10), [60, 65]) == "60x5"
}

test "weeks that would round to one load are moved apart" {
  expect rounded(planned([61.5, 63], 5, 8), [60, 62.5, 65]) == "60x5 62.5x5"
}

test "a repetition is added rather than going far from the target" {
  expect rounded(planned([59, 61], 2, 8), [50, 60, 70]) == "60x5 60x6"
  expect rounded(planned([59, 61], 2, 8), [55, 60, 70]) == "60x5 60x6"
  expect rounded(planned([59, 61], 2), [55, 60, 70]) == "55x5 60x5"
}

test "weeks are identical rather than more than 10% under the target" {
  expect rounded(planned([59, 61], 2), [50, 60, 70]) == "60x5 60x5"
  expect rounded(planned([59, 61], 2), [53.099, 60]) == "60x5 60x5"
  expect rounded(planned([59, 61], 2), [53.1, 60]) == "53.1x5 60x5"
}

test "a week may be far under its target if the load above is no nearer" {
  expect rounded(planned([40, 61], 60), [20, 60]) == "20x5 60x5"
  expect rounded(planned([40.01, 61], 60), [20, 60]) == "60x5 60x5"
}

test "a week's overshoot holds the equal and lighter weeks far under, but not the heavier" {
  [light, middle, heavy] = planned([57, 58, 59], 10) else panic("there are three")
  expect rounded([light, Step { ..middle, overshoot: 0 }, heavy], [20, 60]) == "20x5 20x5 60x5"
  expect rounded([light, Step { ..light, week: 2, overshoot: 0 }], [20, 60]) == "20x5 20x5"
}

test "loads are shared out so that the repetitions can tell every week apart" {
  expect rounded(planned([60, 61, 62, 64], 5, 6), [60, 65]) == "60x5 60x6 65x5 65x6"
}

test "identical weeks are counted after weeks are put in order, and easier ones aren't" {
  fixed = Step { week: 1, percent: 60, overshoot: 10, sets: 3, reps: 5, min_reps: 5, max_reps: 5 }
  shorter = Step { ..fixed, week: 2, percent: 61, reps: 4, min_reps: 4 }
  expect rounded([fixed, shorter], [60, 65]) == "60x5 60x4"

  // In the plan's order, the first and the last could differ only if the last went up to 66.
  steps = [Step { ..fixed, min_reps: 3 }, shorter, Step { ..fixed, week: 3, percent: 62 }]
  expect rounded(steps, [60, 66]) == "60x3 60x4 60x5"
}

test "a week isn't rounded up past a heavier one that may not overshoot" {
  [first, second] = planned([63, 64], 5, 8) else panic("there are two")
  expect rounded([first, Step { ..second, overshoot: 0 }], [60, 65]) == "60x5 60x6"
}

test "a wave keeps its shape, and a repeated percentage its load" {
  expect rounded(planned([61, 70, 62, 50, 61], 5), [50, 60, 62.5, 70])
    == "60x5 70x5 62.5x5 50x5 60x5"
}

test "a week that's lighter than the bar gets it only if the coach allows that" {
  expect rounded(planned([15, 19.5, 30], 5), [20, 30]) == "- 20x5 30x5"
  expect rounded(planned([15, 30], 5), []) == "- -"
}

test "a week whose limit rules out the bar has no load, though a lighter week's allows it" {
  [light, heavy] = planned([19, 19.5], 10) else panic("there are two")
  expect rounded([light, Step { ..heavy, overshoot: 0 }], [20]) == "20x5 -"
  expect rounded([light, Step { ..light, week: 2, overshoot: 0 }], [20]) == "20x5 -"
}

test "a client who has outgrown the gym progresses by repetitions" {
  expect rounded(planned([80, 85, 90, 95], 0, 7), [20, 60]) == "60x5 60x5 60x6 60x7"
}

test "a load is far from its target only beyond 5%" {
  expect not is_far(95, 100) and is_far(94.999, 100)
  expect not is_far(105, 100) and is_far(105.001, 100)
}

// The rest is a slow model, which tries every card. It counts weights in ten-millionths and
// percentages in hundredths, so that all are whole numbers.

data Given {
  series: Int,
  target: Int,
  overshoot: Int,
  sets: Int,
  reps: Int,
  min_reps: Int,
  max_reps: Int,
}

data Done { given: Given, load: Int, reps: Int }

fn given_of(step: Step, best: Weight, series: Int = 0) -> Given {
  Given {
    series,
    target: best.units * step.percent.units,
    overshoot: step.overshoot.units,
    sets: step.sets,
    reps: step.reps,
    min_reps: step.min_reps,
    max_reps: step.max_reps,
  }
}

fn Given.allows(self, load: Int) -> Bool { load * 10_000 <= @target * (10_000 + @overshoot) }

fn Done.off(self) -> Int { (@load - @given.target).abs() }

fn Done.is_with(self, other: Done) -> Bool {
  @given.series == other.given.series and @load == other.load and @given.sets == other.given.sets
}

// Returns the weeks of each series, load and number of sets.
fn groups_of(card: [Done]) -> List<List<Done>> {
  card.group_by(done => (done.given.series, done.load, done.given.sets)).values()
}

// No load is lighter than that of a lower percentage, and weeks that were planned alike stay alike.
fn may_go_with(a: Done, b: Done) -> Bool {
  if a.given.target <= b.given.target and a.load > b.load { return false }
  are_alike = a.is_with(b) and a.given.target == b.given.target and a.given.reps == b.given.reps
  not are_alike or a.reps == b.reps
}

fn is_in_order(group: [Done]) -> Bool {
  group.all(a => group.all(b => {
    if a.given.target < b.given.target { return a.reps < b.reps }
    a.given.target > b.given.target or a.given.reps >= b.given.reps or a.reps < b.reps
  }))
}

fn keeps_plans_order(group: [Done]) -> Bool {
  group.all(a => group.all(b => {
    if a.given.reps < b.given.reps { return a.reps < b.reps }
    a.given.reps > b.given.reps or a.given.target > b.given.target or a.reps <= b.reps
  }))
}

// A group is in order if it is on any card. If not, it keeps the plan's order.
fn with_right_order(cards: [List<Done>]) -> List<List<Done>> {
  var can_be_in_order = Set<List<Given>>()
  for card in cards {
    for group in groups_of(card) {
      if is_in_order(group) { can_be_in_order.add(group.map(done => done.given)) }
    }
  }

  cards.filter(card => groups_of(card).all(group => {
    if can_be_in_order.has(group.map(done => done.given)) {
      is_in_order(group)
    } else {
      keeps_plans_order(group)
    }
  }))
}

// `givens` are all the weeks that have a load.
fn Given.rules_out(self, load: Int, above: Int, givens: [Given]) -> Bool {
  load * 10 < @target * 9
    and above - @target < @target - load
    and givens.all(other => other.target < @target or other.allows(above))
}

fn all_cards(givens: [Given], loads: [Int]) -> List<List<Done>> {
  var cards: List<List<Done>> = [[]]
  for given in givens {
    below = loads.filter(load => load <= given.target).max()
    above = loads.filter(load => load >= given.target).min()
    var longer = List<List<Done>>()
    for load in loads.filter(load => given.allows(load) and (load == below or load == above)) {
      if above is some(heavier) and given.rules_out(load, heavier, givens) { continue }
      for reps in given.min_reps..=given.max_reps {
        done = Done { given, load, reps }
        for card in cards {
          if card.all(other => may_go_with(other, done) and may_go_with(done, other)) {
            longer.push(card + [done])
          }
        }
      }
    }

    cards = longer
  }

  with_right_order(cards)
}

fn different_workouts(card: [Done]) -> Int {
  Set.of(card.map(done => (done.given.series, done.load, done.given.sets, done.reps))).size
}

fn load_score(card: [Done], loads: [Int]) -> List<Int> {
  strays = card.count(done => {
    done.off() * 20 > done.given.target and loads.any(load => {
      (load - done.given.target).abs() < done.off()
        and card.all(other => other.given.target != done.given.target or other.given.allows(load))
    })
  })

  [
    -different_workouts(card),
    strays,
    -Set.of(card.map(done => (done.given.series, done.load))).size,
    card.sum(done => done.off()),
    card.sum(done => done.load),
  ]
}

fn reps_score(card: [Done]) -> List<Int> {
  // A workout that the plan repeats counts once.
  changes = Set.of(card.map(done => {
    (
      done.reps - done.given.reps,
      done.given.target - done.load,
      done.given.sets,
      done.reps,
      done.load,
      done.given.series,
    )
  })).keys()

  [
    -different_workouts(card),
    changes.sum(change => if change.0 * change.1 > 0 { 0 } else { change.0.abs() }),
    changes.sum(change => change.0.abs()),
    changes.sum(change => max(-change.0, 0)),
  ]
}

fn expect_best_card(series: [List<Step>], best: Weight, totals: [Weight]) {
  found = round(series, best, bars(totals))
  expect found.map(its_weeks => its_weeks.map(week => week.step)) == series

  loads = totals.map(total => total.units * 10_000)
  var card = List<Done>()
  for at, its_weeks in found {
    for week in its_weeks {
      given = given_of(week.step, best, at)
      expect (week.work is not none) == loads.any(load => given.allows(load))
      if week.work is some(work) {
        card.push(Done { given, load: work.loading.total.units * 10_000, reps: work.reps })
      }
    }
  }

  cards = all_cards(card.map(done => done.given), loads)
  expect cards.has(card)
  expect cards.map(other => load_score(other, loads)).min() == load_score(card, loads)

  same_loads = cards.filter(other => other.map(done => done.load) == card.map(done => done.load))
  expect same_loads.map(other => reps_score(other)).min() == reps_score(card)
}

type Notch = Int where 0 <= it <= 12
type Slack = Int where 0 <= it <= 2

data Drawn {
  notch: Notch,
  overshoot: Slack,
  is_long: Bool,
  is_wide: Bool,
  fewer: Slack,
  more: Slack,
}

type Draws = List<Drawn> where it.size <= 5

// Each week's percentage is some notches above `lowest`, and all three are in hundredths.
fn steps_of(draws: Draws, lowest: Int, notch: Int, overshoot: Int) -> List<Step> {
  List.filled_by(draws.size, at => {
    drawn = draws[at]
    reps = if drawn.is_long { 6 } else { 5 }
    Step {
      week: at + 1,
      percent: Hundredths.units(lowest + drawn.notch * notch),
      overshoot: Hundredths.units(drawn.overshoot * overshoot),
      sets: if drawn.is_wide { 4 } else { 3 },
      reps,
      min_reps: reps - drawn.fewer,
      max_reps: reps + drawn.more,
    }
  })
}

// Returns the steps as one series, and as several.
fn groupings(steps: List<Step>) -> List<List<List<Step>>> {
  [[steps], steps.group_by(step => step.week % 2).values(), steps.chunks(2).map(pair => copy pair)]
}

// Whole numbers often draw, and often land right on a load or a limit.
test "no card that keeps the rules is better" (draws: Draws, has_load: [Bool; 5]) {
  var totals = List<Weight>()
  for at, total in [50, 58, 60, 65, 70] {
    if has_load[at] { totals.push(Amount.units(total * 1000)) }
  }

  for series in groupings(steps_of(draws, 5600, 100, 500)) { expect_best_card(series, 100, totals) }
}

// Here a week is often more than 10% under, and sometimes just 10% or halfway between two loads.
test "none is better in a gym with few loads" (draws: Draws, has_load: [Bool; 5]) {
  var totals = List<Weight>()
  for at, total in [36, 45, 54, 63, 72] {
    if has_load[at] { totals.push(Amount.units(total * 1000)) }
  }

  for series in groupings(steps_of(draws, 4800, 200, 1250)) {
    expect_best_card(series, 100, totals)
  }
}

// The weights come from a seed, since generated numbers lean toward the small and the round.
test "none is better for any best, percentages and loads" (draws: Draws, seed: u64) {
  var rng = random.new(seed)
  best: Weight = Amount.units(1 + rng.below([100, 300_000, 10_000_000][rng.below(3)]))
  lowest = 1 + rng.below([12_000, 80_000][rng.below(2)])
  notch = 1 + rng.below(lowest / 50 + 1)

  // The loads lie around the targets, where there's a choice to make.
  var totals = Set<Weight>()
  for _ in 0..rng.below(7) {
    percent = lowest + rng.below(20 * notch) - 4 * notch
    if Weight.of(Amount.units(best.units * percent / 10_000)) is some(total) { totals.add(total) }
  }

  for series in groupings(steps_of(draws, lowest, notch, rng.below(800))) {
    expect_best_card(series, best, totals.keys().sorted())
  }
}

// At a single load, repetitions may have to move a long way, up or down, to be in order.
test "none is better for repetitions that are far apart" (seed: u64) {
  var rng = random.new(seed)
  steps = List.filled_by(2 + rng.below(3), at => {
    reps = 1 + rng.below(8)
    Step {
      week: at + 1,
      percent: Hundredths.units(5800 + 100 * rng.below(5)),
      overshoot: 5,
      sets: 3,
      reps,
      min_reps: 1 + rng.below(reps),
      max_reps: reps + rng.below(6),
    }
  })

  expect_best_card([steps], 100, [60])
}

// Longer progressions have too many cards to try. So this tries every choice of loads, and takes
// the repetitions for each from `spread`, which is proved and tested by itself.
test "no other loads are better for a long progression" (seed: u64) {
  var rng = random.new(seed)
  steps = List.filled_by(6 + rng.below(9), at => Step {
    week: at + 1,
    percent: Hundredths.units(6000 + 50 * rng.below(24)),
    overshoot: if rng.below(6) == 0 { 1 } else { 10 },
    sets: 3,
    reps: 5,
    min_reps: 5 - rng.below(2),
    max_reps: 5 + rng.below(3),
  })

  var totals: List<Weight> = [Amount.units(55_000 + 500 * rng.below(10))]
  for at in 0..5 {
    totals.push(totals[at] + Amount.units(500 + 500 * rng.below(10)))
  }

  loads = totals.map(total => total.units * 10_000)

  as_planned = steps.map(step => Given { ..given_of(step, 100), min_reps: 5, max_reps: 5 })
  scores = all_cards(as_planned, loads).map(card => {
    load_score(
      List.filled_by(card.size, at => {
        load = card[at].load
        run = steps.filter(step => card[step.week - 1].load == load)
        spread = repetitions.spread(run, Amount.units(load / 10_000), 100)
        Done { ..card[at], reps: spread.get(workout_of(steps[at])) else panic("it has reps") }
      }),
      loads,
    )
  })

  found = round([steps], 100, bars(totals))[0].map(week => {
    work = week.work else panic("the lightest load is under every target")
    Done {
      given: given_of(week.step, 100),
      load: work.loading.total.units * 10_000,
      reps: work.reps,
    }
  })

  expect scores.min() == load_score(found, loads)
}
