// Why the search finds the cheapest repetitions for slots with the same sets, and what follows.
part of repetitions

spec fn may_follow(before: Int, reps: Int, may_tie: Bool) -> Bool {
  before < reps or (may_tie and before == reps)
}

// The last of the first `count`, or what the search's first layer has.
spec fn last_of(reps: [Int], count: Int) -> Int { reps.get(count - 1) else 0 }

// `reps` has a number for each slot, within its limits and in order with the one before.
spec fn fits(reps: [Int], slots: [Slot]) -> Bool {
  reps.size == slots.size
    and (every at in 0..slots.size { slots[at].min_reps <= reps[at] <= slots[at].max_reps })
    and every at in 1..slots.size { may_follow(reps[at - 1], reps[at], can_tie(slots, at)) }
}

// An order between neighbors is an order between any two.
proof fn rises(reps: [Int], slots: [Slot]) {
  require fits(reps, slots)
  claim every j in 0..slots.size {
    every i in 0..j {
      may_follow(reps[i], reps[j], slots[i].workout.reps == slots[j].workout.reps)
    }
  }
}

spec fn Slot.is_near(self, reps: Int, reach: Int) -> Bool {
  @min_reps <= reps <= @max_reps and @workout.reps - reach <= reps <= @workout.reps + reach
}

// These are the lists that the search looks at.
spec fn is_searched(reps: [Int], slots: [Slot]) -> Bool {
  fits(reps, slots) and every at, slot in slots { slot.is_near(reps[at], slots.size - 1) }
}

// A Cost whose numbers have no limit.
spec data Price { identical: Int, against_rounding: Int, changed: Int, removed: Int }

spec fn Cost.price(self) -> Price {
  Price {
    identical: @identical,
    against_rounding: @against_rounding,
    changed: @changed,
    removed: @removed,
  }
}

spec fn Price.is_at_most(self, other: Price) -> Bool {
  if @identical != other.identical { return @identical < other.identical }
  if @against_rounding != other.against_rounding {
    return @against_rounding < other.against_rounding
  }

  if @changed != other.changed { return @changed < other.changed }
  @removed <= other.removed
}

spec fn Price.with_tie(self, is_tie: Bool) -> Price {
  Price { ..self, identical: @identical + (if is_tie { 1 } else { 0 }) }
}

spec fn Price.with_reps(self, reps: Int, slot: Slot) -> Price {
  added = max(reps - slot.workout.reps, 0)
  removed = max(slot.workout.reps - reps, 0)
  against =
    (if slot.is_load_under { 0 } else { added }) + (if slot.is_load_over { 0 } else { removed })
  Price {
    identical: @identical,
    against_rounding: @against_rounding + against,
    changed: @changed + added + removed,
    removed: @removed + removed,
  }
}

// What the first `count` of `reps` cost.
spec fn price(reps: [Int], slots: [Slot], count: Int) -> Price {
  if count <= 0 or count > slots.size { return Cost {}.price() }
  last = last_of(reps, count)
  price(reps, slots, count - 1)
    .with_tie(last_of(reps, count - 1) == last)
    .with_reps(last, slots[count - 1])
}

spec fn are_rising(choices: [Choice]) -> Bool {
  every j in 0..choices.size {
    every i in 0..j { choices[i].reps < choices[j].reps }
  }
}

spec fn is_cheapest_of(cheapest: Size?, choices: [Choice], count: Int) -> Bool {
  at = cheapest else return count == 0
  at < count <= choices.size
    and every i in 0..count { choices[at].cost.price().is_at_most(choices[i].cost.price()) }
}

// What it costs to go on from this choice to `reps`, before the change itself is counted.
spec fn Choice.price_to(self, reps: Int) -> Price { @cost.price().with_tie(@reps == reps) }

spec fn follows(choice: Choice, before: [Choice], may_tie: Bool) -> Bool {
  choice.previous < before.size and may_follow(before[choice.previous].reps, choice.reps, may_tie)
}

// Each of `reached` costs what it says, and no way to one of `options` costs less.
spec fn are_cheapest(reached: [Choice], before: [Choice], options: [Count], may_tie: Bool) -> Bool {
  (every choice in reached {
    (any reps in options { reps == choice.reps })
      and follows(choice, before, may_tie)
      and choice.cost.price() == before[choice.previous].price_to(choice.reps)
  })
    and every reps in options {
      every from in before {
        if may_follow(from.reps, reps, may_tie) {
          any choice in reached {
            choice.reps == reps and choice.cost.price().is_at_most(from.price_to(reps))
          }
        }
      }
    }
}

spec fn is_charged(choice: Choice, reached: Choice, slot: Slot) -> Bool {
  choice.reps == reached.reps
    and choice.previous == reached.previous
    and choice.cost.price() == reached.cost.price().with_reps(choice.reps, slot)
}

// This is `are_cheapest`, once the changes are counted.
spec fn is_layer(layer: [Choice], before: [Choice], slots: [Slot], at: Size) -> Bool {
  opaque
  slot = slots.get(at) else return false
  (every choice in layer {
    slot.is_near(choice.reps, slots.size - 1)
      and follows(choice, before, can_tie(slots, at))
      and choice.cost.price()
        == before[choice.previous].price_to(choice.reps).with_reps(choice.reps, slot)
  })
    and every reps: Count {
      every from in before {
        if slot.is_near(reps, slots.size - 1) and may_follow(from.reps, reps, can_tie(slots, at)) {
          any choice in layer {
            choice.reps == reps
              and choice.cost.price().is_at_most(from.price_to(reps).with_reps(reps, slot))
          }
        }
      }
    }
}

proof fn charged_layer(
  layer: [Choice],
  reached: [Choice],
  before: [Choice],
  options: [Count],
  slots: [Slot],
  at: Size,
) {
  require at < slots.size, layer.size == reached.size
  require every reps: Count { options.has(reps) == slots[at].is_near(reps, slots.size - 1) }
  require are_rising(reached), are_cheapest(reached, before, options, can_tie(slots, at))
  require every i, choice in reached { is_charged(layer[i], choice, slots[at]) }
  claim are_rising(layer) and is_layer(layer, before, slots, at)
}

spec fn are_layers(layers: [List<Choice>], slots: [Slot]) -> Bool {
  1 <= layers.size <= slots.size + 1
    and layers[0] == [Choice { reps: 0, cost: Cost {}, previous: 0 }]
    and are_rising(layers[layers.size - 1])
    and every at in 0..layers.size - 1 { is_layer(layers[at + 1], layers[at], slots, at) }
}

// From layer `start` on, each choice on the path is the one that the next came from.
spec fn is_path(path: [Size], layers: [List<Choice>], start: Size) -> Bool {
  path.size == layers.size
    and (every at in start..layers.size { path[at] < layers[at].size })
    and every at in start..layers.size - 1 { path[at] == layers[at + 1][path[at + 1]].previous }
}

proof fn price_of_path(
  reps: [Int],
  path: [Size],
  layers: [List<Choice>],
  slots: [Slot],
  count: Size,
) {
  require layers.size == slots.size + 1, are_layers(layers, slots), is_path(path, layers, 0)
  require reps.size == slots.size, count <= slots.size
  require every at in 0..slots.size { reps[at] == layers[at + 1][path[at + 1]].reps }
  claim is_searched(reps, slots)
  claim price(reps, slots, count) == layers[count][path[count]].cost.price()

  if count > 0 { price_of_path(reps, path, layers, slots, count - 1) }
}

// Whatever list the search might have taken, it has a choice that ends alike and costs no more.
proof fn is_matched(reps: [Int], layers: [List<Choice>], slots: [Slot], count: Size) {
  require layers.size == slots.size + 1, are_layers(layers, slots)
  require is_searched(reps, slots), count <= slots.size
  claim any choice in layers[count] {
    choice.reps == last_of(reps, count)
      and choice.cost.price().is_at_most(price(reps, slots, count))
  }

  if count > 0 {
    is_matched(reps, layers, slots, count - 1)
    prove is_layer(layers[count], layers[count - 1], slots, count - 1)
    prove slots[count - 1].is_near(reps[count - 1], slots.size - 1)
    prove may_follow(last_of(reps, count - 1), reps[count - 1], can_tie(slots, count - 1))
  }
}

spec fn is_best(reps: [Int], layers: [List<Choice>], slots: [Slot]) -> Bool {
  are_in_order(slots)
    and have_same_sets(slots)
    and layers.size == slots.size + 1
    and are_layers(layers, slots)
    and is_searched(reps, slots)
    and every choice in layers[slots.size] {
      price(reps, slots, slots.size).is_at_most(choice.cost.price())
    }
}

// Moving one slot toward its plan is cheaper, unless that runs into a neighbor.
proof fn nearer_is_cheaper(reps: [Int], slots: [Slot], at: Size, nearer: Int, count: Size) {
  require reps.size == slots.size, at < slots.size, count <= slots.size
  require slots[at].workout.reps <= nearer < reps[at] or reps[at] < nearer <= slots[at].workout.reps
  require last_of(reps, at) != nearer, reps.get(at + 1) != nearer

  spec moved = price(reps.with_item_at(at, nearer), slots, count)
  spec kept = price(reps, slots, count)
  claim moved.identical <= kept.identical and moved.against_rounding <= kept.against_rounding
  claim if count > at { moved.changed < kept.changed } else { moved.changed == kept.changed }

  if count > 0 { nearer_is_cheaper(reps, slots, at, nearer, count - 1) }
}

// So a slot that has moved is up against a neighbor, and so on back to its planned repetitions.
proof fn is_taken(reps: [Int], layers: [List<Choice>], slots: [Slot], at: Size, wanted: Int) {
  require is_best(reps, layers, slots), at < slots.size
  require slots[at].workout.reps <= wanted <= reps[at]
    or reps[at] <= wanted <= slots[at].workout.reps
  decreases if wanted < reps[at] { at + 1 } else if wanted > reps[at] { slots.size - at } else { 0 }
  claim reps.has(wanted)

  if wanted == reps[at] { return }
  if wanted < reps[at] and last_of(reps, at) >= reps[at] - 1 {
    is_taken(reps, layers, slots, at - 1, wanted)
  } else if wanted > reps[at] and at + 1 < slots.size and reps[at + 1] <= reps[at] + 1 {
    is_taken(reps, layers, slots, at + 1, wanted)
  } else {
    nearer = if wanted < reps[at] { reps[at] - 1 } else { reps[at] + 1 }
    nearer_is_cheaper(reps, slots, at, nearer, slots.size)
    is_matched(reps.with_item_at(at, nearer), layers, slots, slots.size)
  }
}

proof fn planned_reps_are_taken(reps: [Int], layers: [List<Choice>], slots: [Slot]) {
  require is_best(reps, layers, slots)
  claim every slot in slots { reps.has(slot.workout.reps) }

  prove every at, slot in slots { reps.has(slot.workout.reps) } by {
    is_taken(reps, layers, slots, at, slot.workout.reps)
  }
}

proof fn plan_fits(layers: [List<Choice>], slots: [Slot]) {
  require are_in_order(slots), have_same_sets(slots)
  require layers.size == slots.size + 1, are_layers(layers, slots)
  claim layers[slots.size].size > 0

  is_matched(slots.map(slot => slot.workout.reps), layers, slots, slots.size)
}

// Whether `rival` is allowed, and has no tie that `reps` doesn't have.
spec fn is_no_worse(rival: Map<Workout, Count>, reps: [Int], slots: [Slot]) -> Bool {
  reps.size == slots.size and suits(rival, slots) and every at in 1..slots.size {
    if slots[at - 1].reps_in(rival) == slots[at].reps_in(rival) { reps[at - 1] == reps[at] }
  }
}

spec fn has_all_ties(rival: Map<Workout, Count>, reps: [Int], slots: [Slot]) -> Bool {
  reps.size == slots.size and every at in 1..slots.size {
    if reps[at - 1] == reps[at] { slots[at - 1].reps_in(rival) == slots[at].reps_in(rival) }
  }
}

// No repetitions that are allowed, however far from the plan, break a tie without making another.
spec fn has_no_needless_tie(reps: [Int], slots: [Slot]) -> Bool {
  every rival: Map<Workout, Count> {
    if is_no_worse(rival, reps, slots) { has_all_ties(rival, reps, slots) }
  }
}

// Brings `rival` into the search's reach. Both bounds rise from slot to slot, so this makes no tie.
spec fn drawn_in(rival: Map<Workout, Count>, slots: [Slot]) -> [Int] {
  range_list(0, slots.size).map(at => {
    planned = slots[at].workout.reps
    max(min(slots[at].reps_in(rival), planned + at), planned - (slots.size - 1 - at))
  })
}

proof fn fewer_ties_are_cheaper(fewer: [Int], reps: [Int], slots: [Slot], count: Size) {
  require fits(fewer, slots), fits(reps, slots), count <= slots.size
  require every at in 1..slots.size {
    if fewer[at - 1] == fewer[at] { reps[at - 1] == reps[at] }
  }

  claim price(fewer, slots, count).identical <= price(reps, slots, count).identical
  claim if price(fewer, slots, count).identical == price(reps, slots, count).identical {
    every at in 1..count {
      if reps[at - 1] == reps[at] { fewer[at - 1] == fewer[at] }
    }
  }

  if count > 0 { fewer_ties_are_cheaper(fewer, reps, slots, count - 1) }
}

proof fn rival_is_no_better(
  rival: Map<Workout, Count>,
  reps: [Int],
  layers: [List<Choice>],
  slots: [Slot],
) {
  require is_best(reps, layers, slots), is_no_worse(rival, reps, slots)
  claim has_all_ties(rival, reps, slots)

  near = drawn_in(rival, slots)
  prove every at in 1..slots.size {
    may_follow(slots[at - 1].reps_in(rival), slots[at].reps_in(rival), can_tie(slots, at))
  }

  prove is_searched(near, slots)
  prove every at in 1..slots.size {
    if near[at - 1] == near[at] { slots[at - 1].reps_in(rival) == slots[at].reps_in(rival) }
  }

  is_matched(near, layers, slots, slots.size)
  fewer_ties_are_cheaper(near, reps, slots, slots.size)
}

proof fn ties_are_needed(reps: [Int], layers: [List<Choice>], slots: [Slot]) {
  require is_best(reps, layers, slots)
  claim has_no_needless_tie(reps, slots)

  prove every rival: Map<Workout, Count> {
    if is_no_worse(rival, reps, slots) { has_all_ties(rival, reps, slots) }
  } by {
    rival_is_no_better(rival, reps, layers, slots)
  }
}
