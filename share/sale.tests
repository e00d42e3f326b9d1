// Samples for other tests.
pub fn day(text: Str) -> Date { Date.parse(text) else panic("that isn't a date") }

// Scenes begin on 2027-03-01, when this washer's parts are still covered and its labor isn't.
pub fn washer_for(name: Str, sold_on: Str = "2025-06-15") -> Sale {
  Sale {
    owner_name: name,
    owner_email: Email.read("{name}@example.com") else panic("that isn't an address"),
    model: "Norda W8",
    serial: "W-{name}",
    sold_on: day(sold_on),
    parts_months: 24,
    labor_months: 12,
  }
}
