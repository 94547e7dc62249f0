// Finds the loads that some bars and plates can really make.
part proofs/loading

import ./weights { Amount, Weight, max_weight }

pub type PlateCount = Int where it >= 0

// Some plates of one weight.
pub data Plates { weight: Weight, count: PlateCount }

// One list of plates serves for both ends of the bar, so the ends can't differ.
pub data Loading { total: Weight, bar_weight: Weight, each_end: List<Plates> }

spec fn count_of(plates: [Plates], weight: Weight) -> Int {
  plates.sum(these => if these.weight == weight { these.count } else { 0 })
}

// The bar is one of `bars`, `stock` has the plates for both ends, and they add up to the total.
pub spec fn can_build(loading: Loading, bars: [Weight], stock: [Plates]) -> Bool {
  bars.has(loading.bar_weight)
    and loading.total.units
      == loading.bar_weight.units
        + 2 * loading.each_end.sum(these => these.weight.units * these.count)
    and every weight: Weight {
      2 * count_of(loading.each_end, weight) <= count_of(stock, weight)
    }
}

// Whatever the gym's bars and plates can make, up to `ceiling`, one of `loadings` weighs the same.
pub spec fn has_every_load(
  loadings: [Loading],
  bars: [Weight],
  stock: [Plates],
  ceiling: Amount,
) -> Bool {
  every possible: Loading {
    if can_build(possible, bars, stock) and possible.total <= ceiling {
      any built in loadings { built.total == possible.total }
    }
  }
}

pub fn Loading.plates_per_end(self) -> Int { @each_end.sum(these => these.count) }

// A lifter would rather stay on the full-size bar, and then handle few plates.
fn Loading.effort(self) -> (Int, Int) { (-@bar_weight.units, @plates_per_end()) }

// Between loadings of equal effort, the customary one has the biggest plates.
fn Loading.is_better_than(self, other: Loading) -> Bool {
  if @effort() != other.effort() { return @effort() < other.effort() }
  @each_end.map(these => (these.weight.units, these.count))
    > other.each_end.map(these => (these.weight.units, these.count))
}

// Returns none if that would be more than `max_weight`.
fn Loading.with_pairs(self, weight: Weight, pairs: PlateCount) -> Loading? {
  total = try Weight.of(@total + weight * pairs * 2)
  Loading {
    total,
    bar_weight: @bar_weight,
    each_end: @each_end + [Plates { weight, count: pairs }],
  }
}

// Returns one loading for every total that can be built, lightest first. Above `ceiling`, it has
// only the empty bars.
pub fn buildable(bars: [Weight], stock: [Plates], ceiling: Amount = max_weight) -> List<Loading> {
  // Two single plates of one weight, listed apart, wouldn't be seen as a pair.
  proved require stock.all_distinct(plates => plates.weight)
  claim every loading in result { can_build(loading, bars, stock) }
  claim has_every_load(result, bars, stock, ceiling)
  claim result.is_sorted_by(loading => loading.total)
  claim result.all_distinct(loading => loading.total)

  var best = Map<Amount, Loading>()
  for bar in bars {
    invariant every total, loading in best {
      loading.total == total and can_build(loading, bars, [])
    }

    best[bar] = Loading { total: bar, bar_weight: bar, each_end: [] }
  }

  heaviest_first = stock.sorted_by(plates => -plates.weight.units)
  proof bare_bars(best, bars, ceiling)
  for at, plates in heaviest_first {
    invariant every _, loading in best { can_build(loading, bars, heaviest_first[..at]) }
    invariant has_every_total(best, bars, heaviest_first[..at], ceiling)

    best = add_plates(best, plates, ceiling, proof_only(bars), proof_only(heaviest_first[..at]))
  }

  best.values().sorted_by(loading => loading.total)
}

// Returns the best loading of each total that `loadings` can reach with some pairs of `plates`,
// without passing `ceiling`.
fn add_plates(
  loadings: Map<Amount, Loading>,
  plates: Plates,
  ceiling: Amount,
  bars: ProofOnly<[Weight]>,
  stock: ProofOnly<[Plates]>,
) -> Map<Amount, Loading> {
  proved require every _, loading in loadings { can_build(loading, bars, stock) }
  proved require every total, loading in loadings { loading.total == total }
  proved require has_every_total(loadings, bars, stock, ceiling)
  proved require every earlier in stock { earlier.weight != plates.weight }
  claim every _, loading in result { can_build(loading, bars, stock + [plates]) }
  claim every total, loading in result { loading.total == total }
  claim has_every_total(result, bars, stock + [plates], ceiling)

  var best = copy loadings
  for _, base in loadings {
    invariant every total, _ in loadings {
      _rest.has(total)
        or is_extended(total, plates.count / 2, plates.weight, ceiling, loadings, best)
    }

    spec before = best
    for pairs in 1..plates.count / 2 + 1 {
      invariant every total, _ in before { best.has(total) }
      invariant is_extended(base.total, pairs - 1, plates.weight, ceiling, loadings, best)

      loading = base.with_pairs(plates.weight, pairs) else break
      if loading.total > ceiling { break }

      // A loading that gets here more easily without these plates also beats this one with any
      // more of them. Stopping here keeps a huge stock of small plates cheap.
      if loadings.get(loading.total) is some(rival) and rival.effort() < loading.effort() { break }
      if best.get(loading.total) is some(rival) and not loading.is_better_than(rival) { continue }
      best[loading.total] = loading
    }
  }

  proof one_more_size(loadings, best, plates, bars, stock, ceiling)
  best
}
