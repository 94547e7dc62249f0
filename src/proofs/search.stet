// Why the search finds the cheapest repetitions that its stages allow.
part of repetitions

spec fn may_follow(before: Int, reps: Int, may_tie: Bool) -> Bool {
  before < reps or (may_tie and before == reps)
}

// The last of the first `count`, or what the search's first layer has.
spec fn last_of(reps: [Int], count: Int) -> Int { reps.get(count - 1) else 0 }

spec fn have_rising_options(stages: [Stage]) -> Bool {
  every stage in stages { stage.options.strictly_sorted((a, b) => a < b) }
}

spec fn Stage.offers(self, reps: Int) -> Bool {
  any option in @options { option == reps }
}

// These are the lists that the search looks at.
spec fn is_way(reps: [Int], stages: [Stage]) -> Bool {
  reps.size == stages.size
    and (every at, stage in stages { stage.offers(reps[at]) })
    and every at in 1..stages.size { may_follow(reps[at - 1], reps[at], stages[at].may_tie) }
}

// Any list of repetitions, however long.
spec data Rival { reps: [Int] }

spec fn has_no_way(stages: [Stage]) -> Bool {
  every rival: Rival { not is_way(rival.reps, stages) }
}

spec fn is_cheapest(reps: [Int], stages: [Stage]) -> Bool {
  is_way(reps, stages) and every rival: Rival {
    if is_way(rival.reps, stages) {
      price(reps, stages, stages.size).is_at_most(price(rival.reps, stages, stages.size))
    }
  }
}

proof fn has_way(reps: [Int], stages: [Stage]) {
  require is_way(reps, stages)
  claim not has_no_way(stages)
}

proof fn is_no_cheaper(other: [Int], reps: [Int], stages: [Stage]) {
  require is_way(other, stages), is_cheapest(reps, stages)
  claim price(reps, stages, stages.size).is_at_most(price(other, stages, stages.size))
}

// A Cost whose numbers have no limit.
spec data Price { identical: Int, against_rounding: Int, changed: Int, removed: Int }

spec fn Cost.price(self) -> Price {
  Price {
    identical: @identical,
    against_rounding: @against_rounding,
    changed: @changed,
    removed: @removed,
  }
}

spec fn Price.is_at_most(self, other: Price) -> Bool {
  if @identical != other.identical { return @identical < other.identical }
  if @against_rounding != other.against_rounding {
    return @against_rounding < other.against_rounding
  }

  if @changed != other.changed { return @changed < other.changed }
  @removed <= other.removed
}

spec fn Price.with_tie(self, is_tie: Bool) -> Price {
  Price { ..self, identical: @identical + (if is_tie { 1 } else { 0 }) }
}

spec fn Price.with_reps(self, reps: Int, slot: Slot) -> Price {
  added = max(reps - slot.workout.reps, 0)
  removed = max(slot.workout.reps - reps, 0)
  against =
    (if slot.is_load_under { 0 } else { added }) + (if slot.is_load_over { 0 } else { removed })
  Price {
    identical: @identical,
    against_rounding: @against_rounding + against,
    changed: @changed + added + removed,
    removed: @removed + removed,
  }
}

// What the first `count` of `reps` cost.
spec fn price(reps: [Int], stages: [Stage], count: Int) -> Price {
  if count <= 0 or count > stages.size { return Cost {}.price() }
  last = last_of(reps, count)
  price(reps, stages, count - 1)
    .with_tie(last_of(reps, count - 1) == last)
    .with_reps(last, stages[count - 1].slot)
}

spec fn are_rising(choices: [Choice]) -> Bool {
  every j in 0..choices.size {
    every i in 0..j { choices[i].reps < choices[j].reps }
  }
}

spec fn is_cheapest_of(cheapest: Size?, choices: [Choice], count: Int) -> Bool {
  at = cheapest else return count == 0
  at < count <= choices.size
    and every i in 0..count { choices[at].cost.price().is_at_most(choices[i].cost.price()) }
}

// What it costs to go on from this choice to `reps`, before the change itself is counted.
spec fn Choice.price_to(self, reps: Int) -> Price { @cost.price().with_tie(@reps == reps) }

spec fn follows(choice: Choice, before: [Choice], may_tie: Bool) -> Bool {
  choice.previous < before.size and may_follow(before[choice.previous].reps, choice.reps, may_tie)
}

// Each of `reached` costs what it says, and no way to one of `options` costs less.
spec fn are_cheapest(reached: [Choice], before: [Choice], options: [Count], may_tie: Bool) -> Bool {
  (every choice in reached {
    (any reps in options { reps == choice.reps })
      and follows(choice, before, may_tie)
      and choice.cost.price() == before[choice.previous].price_to(choice.reps)
  })
    and every reps in options {
      every from in before {
        if may_follow(from.reps, reps, may_tie) {
          any choice in reached {
            choice.reps == reps and choice.cost.price().is_at_most(from.price_to(reps))
          }
        }
      }
    }
}

spec fn is_charged(choice: Choice, reached: Choice, slot: Slot) -> Bool {
  choice.reps == reached.reps
    and choice.previous == reached.previous
    and choice.cost.price() == reached.cost.price().with_reps(choice.reps, slot)
}

// This is `are_cheapest`, once the changes are counted.
spec fn is_layer(layer: [Choice], before: [Choice], stage: Stage) -> Bool {
  opaque
  (every choice in layer {
    (any reps in stage.options { reps == choice.reps })
      and follows(choice, before, stage.may_tie)
      and choice.cost.price()
        == before[choice.previous].price_to(choice.reps).with_reps(choice.reps, stage.slot)
  })
    and every reps in stage.options {
      every from in before {
        if may_follow(from.reps, reps, stage.may_tie) {
          any choice in layer {
            choice.reps == reps
              and choice.cost.price().is_at_most(from.price_to(reps).with_reps(reps, stage.slot))
          }
        }
      }
    }
}

proof fn charged_layer(layer: [Choice], reached: [Choice], before: [Choice], stage: Stage) {
  require layer.size == reached.size
  require are_rising(reached), are_cheapest(reached, before, stage.options, stage.may_tie)
  require every i, choice in reached { is_charged(layer[i], choice, stage.slot) }
  claim are_rising(layer) and is_layer(layer, before, stage)
}

spec fn are_layers(layers: [List<Choice>], stages: [Stage]) -> Bool {
  1 <= layers.size <= stages.size + 1
    and layers[0] == [Choice { reps: 0, cost: Cost {}, previous: 0 }]
    and are_rising(layers[layers.size - 1])
    and every at in 0..layers.size - 1 { is_layer(layers[at + 1], layers[at], stages[at]) }
}

// From layer `start` on, each choice on the path is the one that the next came from.
spec fn is_path(path: [Size], layers: [List<Choice>], start: Size) -> Bool {
  path.size == layers.size
    and (every at in start..layers.size { path[at] < layers[at].size })
    and every at in start..layers.size - 1 { path[at] == layers[at + 1][path[at + 1]].previous }
}

proof fn price_of_path(
  reps: [Int],
  path: [Size],
  layers: [List<Choice>],
  stages: [Stage],
  count: Size,
) {
  require layers.size == stages.size + 1, are_layers(layers, stages), is_path(path, layers, 0)
  require reps.size == stages.size, count <= stages.size
  require every at in 0..stages.size { reps[at] == layers[at + 1][path[at + 1]].reps }
  claim is_way(reps, stages)
  claim price(reps, stages, count) == layers[count][path[count]].cost.price()

  if count > 0 { price_of_path(reps, path, layers, stages, count - 1) }
}

// Whatever list the search might have taken, it has a choice that ends alike and costs no more.
proof fn is_matched(reps: [Int], layers: [List<Choice>], stages: [Stage], count: Size) {
  require layers.size == stages.size + 1, are_layers(layers, stages)
  require is_way(reps, stages), count <= stages.size
  claim any choice in layers[count] {
    choice.reps == last_of(reps, count)
      and choice.cost.price().is_at_most(price(reps, stages, count))
  }

  if count > 0 {
    is_matched(reps, layers, stages, count - 1)
    prove is_layer(layers[count], layers[count - 1], stages[count - 1])
  }
}

proof fn every_way_is_matched(layers: [List<Choice>], stages: [Stage]) {
  require layers.size == stages.size + 1, are_layers(layers, stages)
  claim every rival: Rival {
    if is_way(rival.reps, stages) {
      any choice in layers[stages.size] {
        choice.cost.price().is_at_most(price(rival.reps, stages, stages.size))
      }
    }
  } by {
    is_matched(rival.reps, layers, stages, stages.size)
  }
}

// Moving one slot toward its plan is cheaper, unless that runs into a neighbor.
proof fn nearer_is_cheaper(reps: [Int], stages: [Stage], at: Size, nearer: Int, count: Size) {
  require reps.size == stages.size, at < stages.size, count <= stages.size
  require stages[at].slot.workout.reps <= nearer < reps[at]
    or reps[at] < nearer <= stages[at].slot.workout.reps
  require last_of(reps, at) != nearer, reps.get(at + 1) != nearer

  spec moved = price(reps.with_item_at(at, nearer), stages, count)
  spec kept = price(reps, stages, count)
  claim moved.identical <= kept.identical and moved.against_rounding <= kept.against_rounding
  claim if count > at { moved.changed < kept.changed } else { moved.changed == kept.changed }

  if count > 0 { nearer_is_cheaper(reps, stages, at, nearer, count - 1) }
}
