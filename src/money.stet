// Exact New Zealand dollars and cents.

// A sum of money, or a difference between two, which may be negative.
pub type Dollars = Decimal(2)

pub type Amount = Dollars where it >= 0, "can't be negative"

// Formats money as in "$1,234.50" or "-$0.05".
pub fn show(dollars: Dollars) -> Text {
  digits = dollars.text().with_commas()
  if digits.strip_prefix("-") is some(rest) { "-${rest}" } else { "${digits}" }
}

expect show(0) == "$0.00" and show(1234.5) == "$1,234.50" and show(-0.05) == "-$0.05"
