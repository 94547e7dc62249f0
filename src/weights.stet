// Exact weights. They have no unit: a gym and its clients only have to use the same one.

pub type Amount = Decimal(3)

// Far above any lift in kilograms or pounds. The bound keeps the products of weights and
// percentages exact.
pub const max_weight: Amount = 10_000

pub type Weight = Amount where 0 < it <= max_weight

pub fn show(amount: Amount) -> Text { amount.text().without_trailing_zeros() }

expect [show(20), show(2.5), show(0.125), show(0)] == ["20", "2.5", "0.125", "0"]
