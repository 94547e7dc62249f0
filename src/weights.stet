// Precise weights. They have no unit: a gym and its clients only have to use the same one.

pub type Amount = Decimal(3)

// Far above any lift in kilograms or pounds. The bound keeps the products of weights and
// percentages exact.
pub const max_weight: Amount = 10_000

pub type Weight = Amount where 0 < it <= max_weight

pub fn show(amount: Amount) -> Text { amount.text().without_trailing_zeros() }

expect [show(20), show(2.5), show(0.125), show(0)] == ["20", "2.5", "0.125", "0"]

pub const max_percent: Hundredths = 1_000

pub type Hundredths = Decimal(2)
pub type Percent = Hundredths where 0 <= it <= max_percent

// A percentage of a weight, with nothing rounded off.
pub type Precise = Decimal(7)

pub fn show_precise(amount: Precise) -> Text { amount.text().without_trailing_zeros() }

pub fn precise(weight: Weight) -> Precise { Precise.units(weight.units * 10_000) }

pub fn percent_of(percent: Percent, weight: Weight) -> Precise {
  Precise.units(weight.units * percent.units)
}

expect percent_of(72.5, 82.5) == 59.8125
expect percent_of(100, 0.001) == precise(0.001)
