fn plates(weight: Weight, count: PlateCount) -> Plates { Plates { weight, count } }

fn totals(bars: [Weight], stock: [Plates]) -> Text {
  buildable(bars, stock).map(loading => weights.show(loading.total)).join(" ")
}

fn loading_of(total: Weight, bars: [Weight], stock: [Plates]) -> Loading {
  buildable(bars, stock).first_where(loading => loading.total == total) else panic("it's buildable")
}

test "plates go on in pairs, so an odd one is left over" {
  expect totals([20], [plates(5, 3), plates(10, 1), plates(1.25, 2)]) == "20 22.5 30 32.5"
}

test "a bar alone is a load, and plates alone aren't" {
  expect totals([20, 15], []) == "15 20"
  expect totals([], [plates(5, 2)]) == ""
}

test "finds a load that taking the biggest plate first would miss" {
  expect loading_of(80, [20], [plates(20, 2), plates(15, 4)]).each_end == [plates(15, 2)]
}

test "prefers the heaviest bar, then the fewest plates, then the biggest" {
  stock = [plates(2.5, 2), plates(5, 2), plates(10, 2), plates(15, 4), plates(20, 2), plates(25, 2)]
  expect loading_of(45, [15, 20], stock)
    == Loading { total: 45, bar: 20, each_end: [plates(10, 1), plates(2.5, 1)] }
  expect loading_of(80, [20], stock).each_end == [plates(25, 1), plates(5, 1)]
}

test "an endless stock stops at the greatest weight" {
  expect totals([20], [plates(2_000, Int.max_value())]) == "20 4020 8020"
}

type Few = Int where 0 <= it <= 7

// Tries every number of pairs of every plate.
fn all_loadings(bars: [Weight], stock: [Plates]) -> List<Loading> {
  var found = bars.map(bar => Loading { total: bar, bar, each_end: [] })
  for these in stock {
    for base in copy found {
      for pairs in 1..=these.count / 2 {
        found.push(Loading {
          total: base.total + these.weight * (2 * pairs),
          bar: base.bar,
          each_end: base.each_end + [plates(these.weight, pairs)],
        })
      }
    }
  }

  found
}

test "agrees with trying every combination" (counts: [Few; 5], has_light_bar: Bool) {
  sizes: List<Weight> = [25, 20, 15, 10, 2.5]
  bars: List<Weight> = if has_light_bar { [15, 20] } else { [20] }
  stock = List.filled_by(5, i => plates(sizes[i], counts[i]))
  var expected = all_loadings(bars, stock).sorted_by(
    loading => (
      loading.total,
      -loading.bar.units,
      loading.each_end.sum(these => these.count),
      loading.each_end.map(these => (-these.weight.units, -these.count)),
    )
  )
  expected.dedup_by(loading => loading.total)
  expect buildable(bars, stock.reversed()) == expected
}
