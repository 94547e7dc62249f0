// Why `buildable` misses no load.
part of loading

// An empty bar is a load, so a list that has every load has those.
pub proof fn has_empty_bars(loadings: [Loading], bars: [Weight], stock: [Plates], ceiling: Amount) {
  require has_every_load(loadings, bars, stock, ceiling)
  claim every bar in bars {
    bar > ceiling or any built in loadings { built.total == bar }
  }

  prove every bar in bars {
    bar > ceiling or any built in loadings { built.total == bar }
  } by {
    prove can_build(Loading { total: bar, bar_weight: bar, each_end: [] }, bars, stock)
  }
}

spec fn has_every_total(
  found: Map<Amount, Loading>,
  bars: [Weight],
  stock: [Plates],
  ceiling: Amount,
) -> Bool {
  every possible: Loading {
    if can_build(possible, bars, stock) and possible.total <= ceiling { found.has(possible.total) }
  }
}

// Adding up to `most` pairs to `base` gives totals that are `found`, until it meets another base
// or passes `ceiling`.
spec fn is_extended(
  base: Amount,
  most: Int,
  weight: Weight,
  ceiling: Amount,
  bases: Map<Amount, Loading>,
  found: Map<Amount, Loading>,
) -> Bool {
  every total: Weight {
    every pairs in 1..most + 1 {
      if total.units == base.units + 2 * weight.units * pairs and total <= ceiling {
        found.has(total) or any fewer in 1..pairs + 1 {
          any other, _ in bases { other.units == base.units + 2 * weight.units * fewer }
        }
      }
    }
  }
}

spec fn weight_of(plates: [Plates]) -> Int { plates.sum(these => these.weight.units * these.count) }

proof fn bare_bars(found: Map<Amount, Loading>, bars: [Weight], ceiling: Amount) {
  require every bar in bars { found.has(bar) }
  claim has_every_total(found, bars, [], ceiling)

  prove every possible: Loading {
    if can_build(possible, bars, []) and possible.total <= ceiling { found.has(possible.total) }
  } by {
    prove every these in possible.each_end { these.count == 0 } by {
      prove count_of(possible.each_end, these.weight) <= 0
    }
  }
}

// Where the search stopped at another base, that one goes the rest of the way with fewer pairs.
proof fn reaches(
  total: Weight,
  base: Amount,
  pairs: Int,
  plates: Plates,
  ceiling: Amount,
  bases: Map<Amount, Loading>,
  found: Map<Amount, Loading>,
) {
  require every start, _ in bases {
    found.has(start) and is_extended(start, plates.count / 2, plates.weight, ceiling, bases, found)
  }

  require bases.has(base), 0 <= pairs <= plates.count / 2
  require total.units == base.units + 2 * plates.weight.units * pairs, total <= ceiling
  decreases pairs
  claim found.has(total)

  prove every fewer in 1..pairs + 1 {
    every other, _ in bases {
      if other.units == base.units + 2 * plates.weight.units * fewer { found.has(total) }
    }
  } by {
    reaches(total, other, pairs - fewer, plates, ceiling, bases, found)
  }
}

proof fn split_off(plates: [Plates], size: Weight) {
  claim weight_of(plates)
    == weight_of(plates.filter(these => these.weight != size)) + size.units * count_of(plates, size)
  claim every weight: Weight {
    count_of(plates.filter(these => these.weight != size), weight)
      == if weight == size { 0 } else { count_of(plates, weight) }
  }
}

// Any loading is one without the new plates, which was found before, and some pairs of them.
proof fn one_more_size(
  bases: Map<Amount, Loading>,
  found: Map<Amount, Loading>,
  plates: Plates,
  bars: [Weight],
  stock: [Plates],
  ceiling: Amount,
) {
  require has_every_total(bases, bars, stock, ceiling)
  require every earlier in stock { earlier.weight != plates.weight }
  require every start, _ in bases {
    found.has(start) and is_extended(start, plates.count / 2, plates.weight, ceiling, bases, found)
  }

  claim has_every_total(found, bars, stock + [plates], ceiling)

  prove count_of(stock, plates.weight) == 0
  prove every possible: Loading {
    if can_build(possible, bars, stock + [plates]) and possible.total <= ceiling {
      found.has(possible.total)
    }
  } by {
    split_off(possible.each_end, plates.weight)
    pairs = count_of(possible.each_end, plates.weight)
    rest = possible.each_end.filter(these => these.weight != plates.weight)
    prove 0 <= pairs <= plates.count / 2
    base = Loading {
      total: Amount.units(possible.bar_weight.units + 2 * weight_of(rest)),
      bar_weight: possible.bar_weight,
      each_end: rest,
    }

    prove can_build(base, bars, stock)
    reaches(possible.total, base.total, pairs, plates, ceiling, bases, found)
  }
}
