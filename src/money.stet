// Amounts of dollars, exact to the cent.

pub type Money = Decimal(2)

// The price of one room for one night. The limit keeps every total within 64 bits.
pub type Rate = Money where 0 <= it <= 1_000_000

pub fn parse_rate(text: Str) -> Rate? { Rate.of(try Money.read(text.trim_prefix("$"))) }

pub fn dollars(amount: Money) -> Text {
  sign = if amount < 0 { "-" } else { "" }
  "{sign}${amount.abs().text().with_commas()}"
}

expect dollars(1234.5) == "$1,234.50" and dollars(-0.05) == "-$0.05"
expect parse_rate("$99.5") == 99.50 and parse_rate("120") == 120
expect ["", "-1", "1.005", "1000000.01", "ten"].all(text => parse_rate(text) is none)
