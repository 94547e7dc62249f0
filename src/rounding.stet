// Rounds a whole progression to loads that can be built.
//
// The weeks are ordered by percentage, and not by date, so a wave or a deload keeps its shape too.
// Each percentage gets the load just below or just above its target. The search cuts that order
// into runs that share a load, each run heavier than the one before, and keeps the cheapest cut.
import ./loading { Loading }
import ./plan { Count, Step }
import ./repetitions { Spread, workout_of }
import ./weights { Percent, Precise, Weight, precise }

pub data Work { loading: Loading, reps: Count }

// `work` is none if every load is over the coach's limit.
pub data Week { step: Step, work: Work? }

// A load that's further than this from its target is a different workout to the lifter.
pub const far_percent = 5

pub fn is_far(load: Weight, target: Precise) -> Bool {
  distance(load, target) * 100 > target.units * far_percent
}

fn distance(load: Weight, target: Precise) -> Int { (precise(load) - target).abs().units }

// An earlier field matters more than all the later ones.
data Cost {
  identical: Int = 0,  // workouts that repeat another, even with their repetitions changed
  strays: Int = 0,     // weeks that are far from their target, though a nearer load is allowed
  shared: Int = 0,     // percentages that have the same load as the one below
  distance: Int = 0,
  weight: Int = 0,  // so that a draw goes to the lighter load
}

Cost is Ordered

fn Cost.plus(self, other: Cost) -> Cost {
  Cost {
    identical: @identical + other.identical,
    strays: @strays + other.strays,
    shared: @shared + other.shared,
    distance: @distance + other.distance,
    weight: @weight + other.weight,
  }
}

// The weeks of one percentage, which all get one load. A pick is a position among the loadings.
data Level { steps: List<Step>, target: Precise, picks: List<Size> }

fn level_of(take steps: List<Step>, best: Weight, loadings: [Loading]) -> Level {
  target = steps[0].target(best)
  above = loadings.partition_point(built => precise(built.total) <= target)
  var neighbors = List<Size>()
  if above > 0 { neighbors.push(above - 1) }
  is_exact = above > 0 and precise(loadings[above - 1].total) == target
  if above < loadings.size and not is_exact { neighbors.push(above) }

  picks = neighbors.filter(pick => steps.all(step => step.allows(loadings[pick].total, best)))
  Level { steps, target, picks }
}

fn Level.cost(self, pick: Size, loadings: [Loading]) -> Cost {
  load = loadings[pick].total
  off = distance(load, @target)
  has_nearer = @picks.any(other => distance(loadings[other].total, @target) < off)
  weeks = @steps.size
  Cost {
    strays: if has_nearer and is_far(load, @target) { weeks } else { 0 },
    distance: off * weeks,
    weight: load.units * weeks,
  }
}

// The cost of giving all of `run` one load.
fn run_cost(run: [Level], pick: Size, best: Weight, loadings: [Loading]) -> Cost {
  spread = repetitions.spread(run.flat_map(level => level.steps), loadings[pick].total, best)
  var cost = Cost { identical: spread.identical, shared: run.size - 1 }
  for level in run { cost = cost.plus(level.cost(pick, loadings)) }
  cost
}

// A pick for each of the first few levels.
data Way { picks: List<Size>, cost: Cost }

fn Way.is_below(self, pick: Size) -> Bool { @picks.last() is not some(last) or last < pick }

// Keeps only the cheapest way to end on each pick.
fn keep_cheaper(edit ways: List<Way>, take way: Way) {
  match ways.find_where(other => other.picks.last() == way.picks.last()) {
    some(at) => if way.cost < ways[at].cost { ways[at] = way }
    none => ways.push(way)
  }
}

// Returns a pick for each level.
fn choose(levels: [Level], best: Weight, loadings: [Loading]) -> List<Size> {
  // `ways[n]` has the ways to round the first n levels in which a run ends there.
  var ways = List.filled(levels.size + 1, List<Way>())
  ways[0].push(Way { picks: [], cost: Cost {} })
  for start, level in levels {
    for pick in level.picks {
      before = ways[start].filter(way => way.is_below(pick)).min_by(way => way.cost) else continue
      for last in start..levels.size {
        if not levels[last].picks.has(pick) { break }
        if levels.get(last + 1) is some(next) and next.picks.all(other => other <= pick) {
          continue
        }

        run = levels[start..last + 1]
        keep_cheaper(edit ways[last + 1], Way {
          picks: before.picks + List.filled(run.size, pick),
          cost: before.cost.plus(run_cost(run, pick, best, loadings)),
        })
      }
    }
  }

  cheapest =
    ways[levels.size].min_by(way => way.cost) else panic("every level can take its lightest pick")
  cheapest.picks
}

// Returns a week for each step, in the same order. `loadings` go from the lightest up.
pub fn round(steps: [Step], best: Weight, loadings: [Loading]) -> List<Week> {
  loadable = steps.filter(step => can_load(step, best, loadings)).sorted_by(step => step.percent)
  levels = loadable.chunks_by(step => step.percent).map(same => level_of(copy same, best, loadings))
  picks = choose(levels, best, loadings)

  var pick_of = Map<Percent, Size>(), runs = Map<Size, List<Step>>()
  for at, level in levels {
    pick_of[level.steps[0].percent] = picks[at]
    runs.get_or_insert(picks[at], []).extend(level.steps)
  }

  var spreads = Map<Size, Spread>()
  for pick, run in runs {
    spreads[pick] = repetitions.spread(run, loadings[pick].total, best)
  }

  steps.map(step => {
    if not can_load(step, best, loadings) { return Week { step, work: none } }
    pick = pick_of.get(step.percent) else panic("it has a level")
    spread = spreads.get(pick) else panic("it's in a run")
    reps = spread.reps.get(workout_of(step)) else panic("its run has it")
    Week { step, work: Work { loading: loadings[pick], reps } }
  })
}

fn can_load(step: Step, best: Weight, loadings: [Loading]) -> Bool {
  loadings.first() is some(lightest) and step.allows(lightest.total, best)
}
