// Exact New Zealand dollars and cents.

// A sum of money, or a difference between two, which may be negative.
pub type Dollars = Decimal(2)

pub type Amount = Dollars where it >= 0, "can't be negative"
