fn plates(weight: Weight, count: PlateCount) -> Plates { Plates { weight, count } }

fn totals(bars: [Weight], stock: [Plates]) -> Text {
  buildable(bars, stock).map(loading => weights.show(loading.total)).join(" ")
}

fn loading_of(total: Weight, bars: [Weight], stock: [Plates]) -> Loading {
  buildable(bars, stock).first_where(loading => loading.total == total) else panic("it's buildable")
}

test "plates go on in pairs, so an odd one is left over" {
  expect totals([20], [plates(5, 3), plates(10, 1), plates(1.25, 2)]) == "20 22.5 30 32.5"
}

test "a bar alone is a load, and plates alone aren't" {
  expect totals([20, 15], []) == "15 20"
  expect totals([], [plates(5, 2)]) == ""
}

test "finds a load that taking the biggest plate first would miss" {
  expect loading_of(80, [20], [plates(20, 2), plates(15, 4)]).each_end == [plates(15, 2)]
}

test "prefers the heaviest bar, then the fewest plates, then the biggest" {
  stock = [plates(2.5, 2), plates(5, 2), plates(10, 2), plates(15, 4), plates(20, 2), plates(25, 2)]
  expect loading_of(45, [15, 20], stock)
    == Loading { total: 45, bar_weight: 20, each_end: [plates(10, 1), plates(2.5, 1)] }
  expect loading_of(80, [20], stock).each_end == [plates(25, 1), plates(5, 1)]
}

test "an endless stock stops at the greatest weight" {
  expect totals([20], [plates(2_000, Int.max_value())]) == "20 4020 8020"
}

test "the greatest weight is itself a load" {
  expect totals([20], [plates(4_990, 2), plates(0.001, 2)]) == "20 20.002 10000"
}

type Few = Int where 0 <= it <= 7

// Tries every number of pairs of every plate.
fn all_loadings(bars: [Weight], stock: [Plates]) -> List<Loading> {
  var found = bars.map(bar => Loading { total: bar, bar_weight: bar, each_end: [] })
  for these in stock {
    for base in copy found {
      for pairs in 1..=these.count / 2 {
        total = base.total + these.weight * (2 * pairs)
        if total > 10_000 { continue }
        found.push(Loading {
          total,
          bar_weight: base.bar_weight,
          each_end: base.each_end + [plates(these.weight, pairs)],
        })
      }
    }
  }

  found
}

fn best_loadings(bars: [Weight], stock: [Plates]) -> List<Loading> {
  var found = all_loadings(bars, stock.sorted_by(these => -these.weight.units)).sorted_by(
    loading => (
      loading.total,
      -loading.bar_weight.units,
      loading.each_end.sum(these => these.count),
      loading.each_end.map(these => (-these.weight.units, -these.count)),
    )
  )
  found.dedup_by(loading => loading.total)
  found
}

test "agrees with trying every combination" (counts: [Few; 5], has_light_bar: Bool) {
  sizes: List<Weight> = [2.5, 10, 15, 20, 25]
  bars: List<Weight> = if has_light_bar { [15, 20] } else { [20] }
  stock = List.filled_by(5, i => plates(sizes[i], counts[i]))
  expect buildable(bars, stock) == best_loadings(bars, stock)
}

type Quarters = Int where 80 <= it <= 800

test "a ceiling changes no loading up to it" (counts: [Few; 5], quarters: Quarters) {
  sizes: List<Weight> = [1.134, 2.5, 10, 11.34, 20]
  stock = List.filled_by(5, i => plates(sizes[i], counts[i]))
  ceiling = Amount.units(250 * quarters)
  expect buildable([15, 20], stock, ceiling)
    == best_loadings([15, 20], stock).filter(loading => loading.total <= ceiling)
}

// Most weights are small multiples of one grain, so that a total can be made in several ways.
type Grain = Int where 1 <= it <= 800_000
type Multiple = Int where 1 <= it <= 12
type DrawnWeight = grains(Multiple) | odd(Weight)
type DrawnBars = List<DrawnWeight> where it.size <= 3
type DrawnStock = List<(DrawnWeight, Few)> where it.size <= 5

fn DrawnWeight.weight(self, grain: Grain) -> Weight {
  match self {
    :grains(count) => Amount.units(count * grain)
    :odd(weight) => weight
  }
}

test "agrees for any sizes, in any order" (grain: Grain, drawn_bars: DrawnBars, drawn: DrawnStock) {
  bars = drawn_bars.map(bar => bar.weight(grain))

  // An inventory that lists a weight twice is refused.
  counts = Map.of(drawn, ((size, count)) => (size.weight(grain), count))
  stock = counts.map((weight, count) => plates(weight, count))
  expect buildable(bars, stock) == best_loadings(bars, stock)
}
