// Works out each gym's loads once, for all of its clients.
//
// The loads stop at a ceiling, since kilogram and pound plates together make far more of them than
// anyone could lift. It's the heaviest that the plan allows any of those clients. No row of a card
// is over its overshoot, and no warm-up is as heavy as its row, so neither needs a load above it.
import ./clients { Client }
import ./gyms { Gym, Kind }
import ./loading { Loading, Plates, can_build, has_every_load }
import ./names { match_key }
import ./plan { Progression }
import ./weights { Amount, Weight }

// The bars that a set may be lifted on. A card chooses among all those of a kind, and gets each
// load on the heaviest that can make it. A warm-up has to stay on its row's own bar.
type Bars = of_kind(Kind) | of_weight(Weight)

fn Bars.weights_at(self, gym: Gym) -> List<Weight> {
  match self {
    :of_kind(kind) => gym.bar_weights(kind)
    :of_weight(weight) => [weight]
  }
}

data Loads { bars: Bars, loadings: List<Loading> }

pub type Rack { pub readonly gym: Gym, pub readonly ceiling: Amount, loads: List<Loads> }
  claim every one in @loads {
    are_loads_of(one.loadings, one.bars.weights_at(@gym), @gym.plates, @ceiling)
  }

  claim every one in @loads { one.bars is not :of_kind(kind) or @gym.has_bar(kind) }
  claim every bar in @gym.bars {
    any one in @loads { one.bars is :of_kind(kind) and kind.key == bar.kind.key }
  }

pub spec fn are_loads_of(
  loadings: [Loading],
  bars: [Weight],
  stock: [Plates],
  ceiling: Amount,
) -> Bool {
  loadings.is_sorted_by(built => built.total)
    and has_every_load(loadings, bars, stock, ceiling)
    and every built in loadings { can_build(built, bars, stock) }
}

// Only sessions have warm-ups, so a rack for cards leaves out the loads of each bar by itself.
pub type Purpose = cards | sessions

pub fn Rack.new(take gym: Gym, ceiling: Amount, purpose: Purpose) -> Rack {
  claim result.gym == old gym and result.ceiling == ceiling

  var wanted = gym.kinds().map(kind => Bars.of_kind(kind))
  if purpose is :sessions {
    wanted += Set.of(gym.bars.map(bar => bar.weight)).keys().map(weight => Bars.of_weight(weight))
  }

  loads = wanted.map(bars => {
    Loads { bars, loadings: loading.buildable(bars.weights_at(gym), gym.plates, ceiling) }
  })

  Rack { gym, ceiling, loads }
}

// Returns none if the gym has no bar of this kind.
pub fn Rack.loads_of_kind(self, kind: Kind) -> read List<Loading>? {
  claim (result is not none) == @gym.has_bar(kind)
  claim if result is some(loadings) {
    are_loads_of(loadings, @gym.bar_weights(kind), @gym.plates, @ceiling)
  }

  @loads.first_where(one => one.bars is :of_kind(own) and own.matches(kind))?.loadings
}

pub fn Rack.loads_of_bar(self, weight: Weight) -> [Loading] {
  claim are_loads_of(result, [weight], @gym.plates, @ceiling)

  @loads.first_where(one => one.bars is :of_weight(own) and own == weight)?.loadings
    else panic("a rack for sessions has each of its gym's bars")
}

// No week of the progression allows a load above `ceiling`.
pub spec fn stays_under(progression: Progression, listed: Weight?, ceiling: Amount) -> Bool {
  best = listed else return true
  every step in progression.steps { step.ceiling(best) <= ceiling }
}

pub spec fn is_enough_for(ceiling: Amount, progressions: [Progression], client: Client) -> Bool {
  every one in progressions { stays_under(one, client.best(match_key(one.lift)), ceiling) }
}

// The heaviest load that the plan allows this client.
fn ceiling_for(progressions: [Progression], client: Client) -> Amount {
  claim is_enough_for(result, progressions, client)

  var ceiling: Amount = 0
  for progression in progressions {
    best = client.best(match_key(progression.lift)) else continue
    for step in progression.steps { ceiling = max(ceiling, step.ceiling(best)) }
  }

  ceiling
}

// Returns a rack for each gym, with just the loads that its clients among `chosen` are allowed.
pub fn for_clients(
  progressions: [Progression],
  chosen: [Client],
  inventory: [Gym],
  purpose: Purpose,
) -> List<Rack> {
  proved require every client in chosen { client.gym < inventory.size }
  claim result.map(rack => rack.gym) == inventory
  claim every client in chosen {
    is_enough_for(result[client.gym].ceiling, progressions, client)
  }

  var ceilings = List<Amount>.filled(inventory.size, 0)
  for at, client in chosen {
    invariant every done in chosen[..at] { is_enough_for(ceilings[done.gym], progressions, done) }

    ceilings[client.gym] = max(ceilings[client.gym], ceiling_for(progressions, client))
  }

  List.filled_by(inventory.size, at => Rack(inventory[at], ceilings[at], purpose))
}
