// Draws gyms and progressions for the tests of the printed cards. Each weight is round half of the
// time, so that loads often land right on a target or a limit.
import random { Rng }
import ./loading { Plates }
import ./plan { Step, Warmup }
import ./weights { Amount, Hundredths, Weight }

// Returns a number from 1 to `most`, which may be a multiple of `grain`.
fn number(edit rng: Rng, most: Int, grain: Int) -> Int {
  if rng.below(2) == 0 { 1 + rng.below(most) } else { grain * (1 + rng.below(most / grain)) }
}

pub fn best(edit rng: Rng) -> Weight { Amount.units(number(edit rng, 200_000, 20_000)) }

pub fn bar(edit rng: Rng) -> Weight { Amount.units(number(edit rng, 25_000, 5_000)) }

pub fn stock(edit rng: Rng) -> List<Plates> {
  var counts = Map<Weight, Int>()
  for _ in 0..rng.below(6) {
    weight: Weight = Amount.units(number(edit rng, 25_000, 1_250))
    counts[weight] = rng.below(7)
  }

  counts.map((weight, count) => Plates { weight, count })
}

// The percentages are close together, and some repeat. The weeks rise, and may skip a number.
pub fn steps(edit rng: Rng) -> List<Step> {
  lowest = number(edit rng, 9_000, 500)
  notch = number(edit rng, 500, 250)
  var found = List<Step>(), week = 0
  for _ in 0..=rng.below(12) {
    week += 1 + rng.below(2)
    reps = 4 + rng.below(4) / 3
    found.push(Step {
      week,
      percent: Hundredths.units(lowest + notch * rng.below(7)),
      overshoot: Hundredths.units(rng.below(2) * number(edit rng, 1_000, 250)),
      sets: 3 + rng.below(4) / 3,
      reps,
      or_more: rng.below(4) == 0,
      min_reps: reps - rng.below(3),
      max_reps: reps + rng.below(4),
    })
  }

  found
}

// Half of the rows may have fixed weights, before, between and after their percentages.
pub fn warmups(edit rng: Rng) -> List<Warmup> {
  var found = List<Warmup>(), share = 0, weight = 0
  has_fixed = rng.below(2) == 0
  if rng.below(2) == 0 { found.push(Warmup { reps: 10, aim: :bar }) }
  for _ in 0..rng.below(if has_fixed { 9 } else { 6 }) {
    if has_fixed and rng.below(2) == 0 {
      weight += number(edit rng, 30_000, 5_000)
      found.push(Warmup { reps: 1 + rng.below(5), aim: :fixed(Amount.units(weight)) })
      continue
    }

    share += number(edit rng, 4_000, 500)
    if share < 10_000 {
      found.push(Warmup { reps: 1 + rng.below(5), aim: :share(Hundredths.units(share)) })
    }
  }

  found
}

// What follows the step's repetitions, in the plan and in print.
pub fn sign(step: Step) -> Str {
  if step.or_more { "+" } else { "" }
}
