// Chooses the loads for a row's warm-ups. A percentage needn't be exact, so it gets a simple load.
// A fixed weight is met as nearly as the bar allows.
import ./loading { Loading, Plates, can_build }
import ./plan { Aim, Share, Warmup }
import ./racks { Rack }
import ./weights { Hundredths, Weight, percent_of, precise }

// A warm-up that's kept, and its load.
pub data Loaded { warmup: Warmup, loading: Loading }

// A percentage's units are ten-thousandths.
spec fn is_within_share(weight: Weight, share: Share, load: Weight) -> Bool {
  weight.units * 10_000 <= load.units * share.units
}

// It's on the row's own bar, lighter than the row, and the empty bar or within its percentage or
// fixed weight.
spec fn is_safe(loaded: Loaded, row: Loading, stock: [Plates]) -> Bool {
  can_build(loaded.loading, [row.bar_weight], stock)
    and loaded.loading.total < row.total
    and match loaded.warmup.aim {
      :bar => loaded.loading.total == row.bar_weight
      :share(share) => is_within_share(loaded.loading.total, share, row.total)
      :fixed(weight) => loaded.loading.total <= weight
    }
}

// At a fixed weight, no load of the row's bar comes nearer without passing it.
spec fn is_nearest(loaded: Loaded, row: Loading, stock: [Plates]) -> Bool {
  every possible: Loading {
    if loaded.warmup.aim is :fixed(weight)
        and can_build(possible, [row.bar_weight], stock)
        and possible.total <= weight {
      possible.total <= loaded.loading.total
    }
  }
}

// Whether a load of this weight would do for a warm-up at a percentage or a fixed weight.
spec fn would_do(weight: Weight, aim: Aim, load: Weight) -> Bool {
  match aim {
    :bar => false
    :share(share) => is_within_share(weight, share, load)
    :fixed(written) => weight <= written < load
  }
}

// A warm-up is left out only if each load that would do is no heavier than one that's kept.
spec fn is_not_missed(warmup: Warmup, kept: [Loaded], row: Loading, stock: [Plates]) -> Bool {
  every possible: Loading {
    if can_build(possible, [row.bar_weight], stock)
        and would_do(possible.total, warmup.aim, row.total) {
      any loaded in kept {
        loaded.warmup == warmup or loaded.loading.total >= possible.total
      }
    }
  }
}

// What a client can count on for the warm-ups of a row.
pub spec fn are_right(kept: [Loaded], planned: [Warmup], row: Loading, stock: [Plates]) -> Bool {
  opaque
  (every warmup in planned { is_not_missed(warmup, kept, row, stock) })
    and every at, loaded in kept {
      planned.has(loaded.warmup)
        and is_safe(loaded, row, stock)
        and is_nearest(loaded, row, stock)
        and every earlier in kept[..at] { earlier.loading.total < loaded.loading.total }
    }
}

// How far under its percentage a warm-up may go for the sake of fewer plates, in points.
const slack: Hundredths = 10

// Chooses among `heavier` for a warm-up at this share of `load`.
fn simplest(share: Share, load: Weight, heavier: [Loading]) -> Loading? {
  proved require heavier.is_sorted_by(built => built.total)
  claim match result {
    some(chosen) => heavier.has(chosen) and is_within_share(chosen.total, share, load)
    none => every built in heavier { not is_within_share(built.total, share, load) }
  }

  most = percent_of(share, load)
  least = most - percent_of(slack, load)
  candidates = heavier[..heavier.partition_point(built => precise(built.total) <= most)]
  near = candidates[candidates.partition_point(built => precise(built.total) < least)..]
  near.min_by(built => (built.plates_per_end(), -built.total.units)) else candidates.last()
}

// Chooses among `heavier` for a warm-up at a fixed weight. From the row's own `load` up, the
// heaviest load at or under that weight would be no lighter than the row, so there's no warm-up.
fn heaviest_within(weight: Weight, load: Weight, heavier: [Loading]) -> Loading? {
  proved require heavier.is_sorted_by(built => built.total)
  claim match result {
    some(chosen) => heavier.has(chosen)
      and chosen.total <= weight < load
      and every built in heavier { built.total <= chosen.total or built.total > weight }
    none => weight >= load or every built in heavier { built.total > weight }
  }

  if weight >= load { return none }
  heavier[..heavier.partition_point(built => built.total <= weight)].last()
}

// Returns none if that would repeat an earlier warm-up, or the row itself.
fn empty_bar(row: Loading, heavier: [Loading]) -> Loading? {
  lightest = try heavier.first()
  if lightest.total == row.bar_weight and row.bar_weight < row.total { lightest } else { none }
}

// Returns the warm-ups that are kept for a row, whose own loading is `row`.
pub fn load(planned: [Warmup], row: Loading, rack: Rack) -> List<Loaded> {
  require row.total <= rack.ceiling  // The ceiling is at least what the row's overshoot allows.
  claim are_right(result, planned, row, rack.gym.plates)

  loadings = rack.loads_of_bar(row.bar_weight)
  var kept = List<Loaded>(), first_heavier = 0
  for at, warmup in planned {
    invariant every loaded in kept {
      planned.has(loaded.warmup) and is_safe(loaded, row, rack.gym.plates)
    }

    invariant every loaded in kept { is_nearest(loaded, row, rack.gym.plates) }

    // The warm-ups rise, since each comes from the loads that are heavier than all the kept ones.
    invariant every i, loaded in kept {
      every earlier in kept[..i] { earlier.loading.total < loaded.loading.total }
    }

    invariant every built in loadings[first_heavier..] {
      every loaded in kept { loaded.loading.total < built.total }
    }

    invariant every built in loadings[..first_heavier] {
      kept.last() is some(last) and last.loading.total >= built.total
    }

    invariant every done in planned[..at] { is_not_missed(done, kept, row, rack.gym.plates) }

    heavier = loadings[first_heavier..]
    chosen = match warmup.aim {
      :bar => empty_bar(row, heavier)
      :share(share) => simplest(share, row.total, heavier)
      :fixed(weight) => heaviest_within(weight, row.total, heavier)
    }

    loading = chosen else continue
    first_heavier = loadings.partition_point(built => built.total <= loading.total)
    kept.push(Loaded { warmup, loading })
  }

  kept
}
