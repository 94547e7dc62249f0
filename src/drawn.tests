// Draws gyms, clients and plans for the tests, and writes them as rows of the files. Each weight is
// round half of the time, so that loads often land right on a target or a limit.
import random { Rng }
import ./loading { Plates }
import ./plan { Step, Warmup }
import ./weights { Amount, Hundredths, Weight }

// Returns a number from 1 to `most`, which may be a multiple of `grain`.
fn number(edit rng: Rng, most: Int, grain: Int) -> Int {
  if rng.below(2) == 0 { 1 + rng.below(most) } else { grain * (1 + rng.below(most / grain)) }
}

pub fn best(edit rng: Rng) -> Weight { Amount.units(number(edit rng, 200_000, 20_000)) }

pub fn bar(edit rng: Rng) -> Weight { Amount.units(number(edit rng, 25_000, 5_000)) }

pub fn stock(edit rng: Rng) -> List<Plates> {
  var counts = Map<Weight, Int>()
  for _ in 0..rng.below(6) {
    weight: Weight = Amount.units(number(edit rng, 25_000, 1_250))
    counts[weight] = rng.below(7)
  }

  counts.map((weight, count) => Plates { weight, count })
}

// The percentages are close together, and some repeat. The weeks rise, and may skip a number.
pub fn steps(edit rng: Rng) -> List<Step> {
  lowest = number(edit rng, 9_000, 500)
  notch = number(edit rng, 500, 250)
  var found = List<Step>(), week = 0
  for _ in 0..=rng.below(12) {
    week += 1 + rng.below(2)
    reps = 4 + rng.below(4) / 3
    found.push(Step {
      week,
      percent: Hundredths.units(lowest + notch * rng.below(7)),
      overshoot: Hundredths.units(rng.below(2) * number(edit rng, 1_000, 250)),
      sets: 3 + rng.below(4) / 3,
      reps,
      or_more: rng.below(4) == 0,
      min_reps: reps - rng.below(3),
      max_reps: reps + rng.below(4),
    })
  }

  found
}

// Half of the rows may have fixed weights, before, between and after their percentages.
pub fn warmups(edit rng: Rng) -> List<Warmup> {
  var found = List<Warmup>(), share = 0, weight = 0
  has_fixed = rng.below(2) == 0
  if rng.below(2) == 0 { found.push(Warmup { reps: 10, aim: :bar }) }
  for _ in 0..rng.below(if has_fixed { 9 } else { 6 }) {
    if has_fixed and rng.below(2) == 0 {
      weight += number(edit rng, 30_000, 5_000)
      found.push(Warmup { reps: 1 + rng.below(5), aim: :fixed(Amount.units(weight)) })
      continue
    }

    share += number(edit rng, 4_000, 500)
    if share < 10_000 {
      found.push(Warmup { reps: 1 + rng.below(5), aim: :share(Hundredths.units(share)) })
    }
  }

  found
}

// What follows the step's repetitions, in the plan and in print.
pub fn sign(step: Step) -> Str {
  if step.or_more { "+" } else { "" }
}

pub data DrawnGym { name: Text, bars: List<(Text, Weight)>, stock: List<Plates> }
pub data DrawnClient { name: Text, gym: DrawnGym, bests: Map<Text, Weight> }
pub data DrawnSeries { lift: Text, series: Text, bar: Text, steps: List<Step> }

const lifts: List<Text> = ["Squat", "Press"]

fn bar_kind(edit rng: Rng) -> Text {
  if rng.below(4) == 0 { "trap" } else { "barbell" }
}

pub fn gym(edit rng: Rng, name: Str) -> DrawnGym {
  var bars = List<(Text, Weight)>()
  for _ in 0..=rng.below(3) { bars.push((bar_kind(edit rng), bar(edit rng))) }
  DrawnGym { name, bars, stock: stock(edit rng) }
}

pub fn client(edit rng: Rng, name: Str, all_gyms: [DrawnGym]) -> DrawnClient {
  var bests = Map<Text, Weight>()
  for lift in lifts {
    bests[if rng.below(10) == 0 { "Not {lift}" } else { lift }] = best(edit rng)
  }

  DrawnClient { name, gym: all_gyms[rng.below(all_gyms.size)], bests }
}

pub fn three_series(edit rng: Rng) -> List<DrawnSeries> {
  [("Squat", ""), ("Press", ""), ("Squat", "light")].map(((lift, series)) => {
    DrawnSeries { lift, series, bar: bar_kind(edit rng), steps: steps(edit rng) }
  })
}

pub fn DrawnGym.rows(self) -> List<Text> {
  @bars.map(((kind, weight)) => "{@name},bar,{kind},{weight},1")
    + @stock.map(these => "{@name},plate,,{these.weight},{these.count}")
}

pub fn DrawnClient.rows(self) -> List<Text> {
  @bests.map((lift, best) => "{@name},{@gym.name},{lift},{best}")
}

pub fn DrawnSeries.rows(self) -> List<Text> {
  @steps.map(step => {
    limits = "{step.min_reps},{step.max_reps},{step.overshoot}"
    reps = "{step.reps}{sign(step)}"
    "{@lift},{@series},{@bar},{step.week},{step.percent},{step.sets},{reps},{limits}"
  })
}

// Shuffles all the rows, except that the groups still start in order.
pub fn mixed(edit rng: Rng, groups: [List<Text>]) -> Text {
  var firsts = List<Text>(), rest = List<Text>()
  for group in groups {
    var rows = copy group
    firsts.push(rows.remove(rng.below(group.size)))
    rest.append(rows)
  }

  rng.shuffle(edit rest)
  (firsts + rest).join("\n")
}

// A row of the plan, with its series and its step given by their positions.
pub data DrawnEntry { series: Size, step: Size, week: Int, day: Int, warmups: List<Warmup> }

pub fn entries(edit rng: Rng, all_series: [DrawnSeries]) -> List<DrawnEntry> {
  var found = List<DrawnEntry>()
  for series, one in all_series {
    for step, planned in one.steps {
      day = if rng.below(4) == 0 { 1 + rng.below(11) } else { 1 }
      found.push(DrawnEntry { series, step, week: planned.week, day, warmups: warmups(edit rng) })
    }
  }

  rng.shuffle(edit found)
  found
}

pub fn DrawnEntry.row(self, all_series: [DrawnSeries]) -> Text {
  words = @warmups.map(warmup => match warmup.aim {
    :bar => "{warmup.reps}@bar"
    :share(share) => "{warmup.reps}@{share}"
    :fixed(weight) => "{warmup.reps}@={weight}"
  })

  "{@day},{words.join(" ")},{all_series[@series].rows()[@step]}"
}
