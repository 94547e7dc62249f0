// Chooses the loads for a row's warm-ups. They needn't be exact, so simple loads are preferred.
import ./gyms { Gym }
import ./loading { Loading }
import ./plan { Share, Warmup }
import ./weights { Hundredths, Weight, percent_of, precise }

// What each of a gym's bars can make. A Rack has only the heaviest bar's way to make each load.
pub type Bars { loadings: Map<Weight, List<Loading>> }

pub fn Bars.new(gym: Gym) -> Bars {
  var loadings = Map<Weight, List<Loading>>()
  for bar in gym.bars {
    if not loadings.has(bar.weight) {
      loadings[bar.weight] = loading.buildable([bar.weight], gym.plates)
    }
  }

  Bars { loadings }
}

// A warm-up that's kept, and its load.
pub data Loaded { warmup: Warmup, loading: Loading }

// How far under its percentage a warm-up may go for the sake of fewer plates, in points.
const slack: Hundredths = 10

// Chooses among `heavier` for a warm-up at this share of `load`.
fn simplest(share: Share, load: Weight, heavier: [Loading]) -> Loading? {
  most = percent_of(share, load)
  least = most - percent_of(slack, load)
  candidates = heavier[..heavier.partition_point(built => precise(built.total) <= most)]
  near = candidates[candidates.partition_point(built => precise(built.total) < least)..]
  near.min_by(built => (built.plates_per_end(), -built.total.units)) else candidates.last()
}

// Returns none if that would repeat an earlier warm-up, or the row itself.
fn empty_bar(row: Loading, heavier: [Loading]) -> Loading? {
  lightest = try heavier.first()
  if lightest.total == row.bar and row.bar < row.total { lightest } else { none }
}

// Returns the warm-ups that are kept for a row, whose own loading is `row`.
pub fn load(planned: [Warmup], row: Loading, bars: Bars) -> List<Loaded> {
  loadings = bars.loadings.get(row.bar) else panic("a row is on one of its gym's bars")
  var kept = List<Loaded>(), first_heavier = 0
  for warmup in planned {
    heavier = loadings[first_heavier..]
    chosen = match warmup.share {
      some(share) => simplest(share, row.total, heavier)
      none => empty_bar(row, heavier)
    }

    loading = chosen else continue
    first_heavier = loadings.partition_point(built => built.total <= loading.total)
    kept.push(Loaded { warmup, loading })
  }

  kept
}
