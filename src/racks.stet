// Works out each gym's loads once, for all of its clients.
//
// The loads stop at a ceiling, since kilogram and pound plates together make far more of them than
// anyone could lift. It's the heaviest that the plan allows any of those clients. No row of a card
// is over its overshoot, and no warm-up is as heavy as its row, so neither needs a load above it.
import ./clients { Client }
import ./gyms { Gym, Kind }
import ./loading { Loading, Plates, can_build, has_every_load }
import ./names { match_key }
import ./plan { Progression }
import ./weights { Amount, Weight }

// `loads` has what some bars can make, by their weights. A card chooses among all the bars of a
// kind, and gets each load on the heaviest that can make it. A warm-up has to stay on its row's
// bar, so sessions also need the loads of each bar by itself.
pub type Rack {
  pub readonly gym: Gym,
  pub readonly ceiling: Amount,
  loads: Map<List<Weight>, List<Loading>>,
}
  claim every bars, loadings in @loads { are_loads_of(loadings, bars, @gym.plates, @ceiling) }
  claim every bars, _ in @loads { not bars.is_empty() }
  claim every bar in @gym.bars { @loads.has(@gym.bar_weights(bar.kind)) }

pub spec fn are_loads_of(
  loadings: [Loading],
  bars: [Weight],
  stock: [Plates],
  ceiling: Amount,
) -> Bool {
  loadings.is_sorted_by(built => built.total)
    and has_every_load(loadings, bars, stock, ceiling)
    and every built in loadings { can_build(built, bars, stock) }
}

pub type Purpose = cards | sessions

pub fn Rack.new(take gym: Gym, ceiling: Amount, purpose: Purpose) -> Rack {
  claim result.gym == old gym and result.ceiling == ceiling

  var wanted = gym.kinds().map(kind => gym.bar_weights(kind))
  if purpose is :sessions {
    for bar in gym.bars { wanted.push([bar.weight]) }
  }

  var loads = Map<List<Weight>, List<Loading>>()
  for bars in wanted {
    if not loads.has(bars) { loads[bars] = loading.buildable(bars, gym.plates, ceiling) }
  }

  Rack { gym, ceiling, loads }
}

// Returns none if the gym has no bar of this kind.
pub fn Rack.loads_of_kind(self, kind: Kind) -> read List<Loading>? {
  claim (result is not none) == @gym.has_bar(kind)
  claim if result is some(loadings) {
    are_loads_of(loadings, @gym.bar_weights(kind), @gym.plates, @ceiling)
  }

  @loads.get(@gym.bar_weights(kind))
}

pub fn Rack.loads_of_bar(self, weight: Weight) -> [Loading] {
  claim are_loads_of(result, [weight], @gym.plates, @ceiling)

  @loads.get([weight]) else panic("a rack for sessions has each of its gym's bars")
}

// No week of the progression allows a load above `ceiling`.
pub spec fn stays_under(progression: Progression, listed: Weight?, ceiling: Amount) -> Bool {
  best = listed else return true
  every step in progression.steps { step.ceiling(best) <= ceiling }
}

pub spec fn is_enough_for(ceiling: Amount, progressions: [Progression], client: Client) -> Bool {
  every one in progressions { stays_under(one, client.best(match_key(one.lift)), ceiling) }
}

// The heaviest load that the plan allows this client.
fn ceiling_for(progressions: [Progression], client: Client) -> Amount {
  claim is_enough_for(result, progressions, client)

  var ceiling: Amount = 0
  for progression in progressions {
    best = client.best(match_key(progression.lift)) else continue
    for step in progression.steps { ceiling = max(ceiling, step.ceiling(best)) }
  }

  ceiling
}

// Returns a rack for each gym, with just the loads that its clients among `chosen` are allowed.
pub fn for_clients(
  progressions: [Progression],
  chosen: [Client],
  inventory: [Gym],
  purpose: Purpose,
) -> List<Rack> {
  proved require every client in chosen { client.gym < inventory.size }
  claim result.map(rack => rack.gym) == inventory
  claim every client in chosen {
    is_enough_for(result[client.gym].ceiling, progressions, client)
  }

  var ceilings = List<Amount>.filled(inventory.size, 0)
  for at, client in chosen {
    invariant every done in chosen[..at] { is_enough_for(ceilings[done.gym], progressions, done) }

    ceilings[client.gym] = max(ceilings[client.gym], ceiling_for(progressions, client))
  }

  List.filled_by(inventory.size, at => Rack(inventory[at], ceilings[at], purpose))
}
