import random
import ./drawn
import ./read_back { Source }
import ./rounding

fn table_for(source: Source) -> Text {
  loadings = loading.buildable(source.bars, source.stock)
  weeks = rounding.round([source.steps], source.best, loadings)[0]
  outcome: cards.Outcome = :rounded(source.best, weeks)
  section_text(Section { lift: "Squat", series: "", kind: Kind(source.kind), outcome })
}

test "every cell of a table is right, and identical or easier weeks are always marked" (seed: u64) {
  var rng = random.new(seed)
  source = Source {
    steps: drawn.steps(edit rng),
    best: drawn.best(edit rng),
    kind: if rng.below(2) == 0 { "barbell" } else { "safety squat" },
    bars: [drawn.bar(edit rng)],
    stock: drawn.stock(edit rng),
  }

  table = table_for(source)
  _ = source.expect_table(table.lines()[1..])
}

test deviation_text {
  60, 60          => "0"
  82, 80          => "+2 (+2.5%)"
  81.999, 80      => "+1.999 (+2.4%)"
  20, 24.375      => "-4.375 (-17.9%)"
  25.83, 25.8329  => "-0.0029 (-0.0%)"
  25.832, 25.8329 => "-0.0009 (-0.0%)"
}
