// Amounts of money. Each currency here has two decimal places.
pub type Money = Decimal(2)
pub type Price = Money where 0 <= it <= 1_000_000, "Enter an amount from 0 to 1,000,000."

pub table Currency | code: Str | label: Str {
  usd              | "USD"     | "US dollar"
  eur              | "EUR"     | "Euro"
  gbp              | "GBP"     | "Pound sterling"
  cad              | "CAD"     | "Canadian dollar"
  aud              | "AUD"     | "Australian dollar"
  nzd              | "NZD"     | "New Zealand dollar"
  chf              | "CHF"     | "Swiss franc"
  inr              | "INR"     | "Indian rupee"
  zar              | "ZAR"     | "South African rand"
}
