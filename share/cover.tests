import ./sale { day, washer_for }

pub fn fitted(part_id: Str, on: Str, warranty_days: Days) -> Fitting {
  Fitting { part_id, name: "A part", fitted_on: day(on), warranty_days }
}

// The washer's parts are covered through 2027-06-15.
fn pump_cover(fittings: [Fitting]) -> Text {
  warranty = for_part(washer_for("ann"), fittings, "pump") else return "none"
  "{called(warranty.source)} through {warranty.last_day}"
}

pub fn called(source: Source) -> Text {
  match source {
    :sale_parts => "sale_parts"
    :sale_labor => "sale_labor"
    :fitting => "fitting"
    :maker(name) | :plan(name) => name
  }
}

test "a warranty includes its anniversary, and no more" {
  labor = for_labor(washer_for("ann", "2025-06-15"))
  expect covers(labor, day("2026-06-15")) and not covers(labor, day("2026-06-16"))
}

test "a warranty that ends in a shorter month runs through its last day" {
  expect for_labor(washer_for("ann", "2024-02-29"))?.last_day == day("2025-02-28")
  expect for_labor(Sale { ..washer_for("ann", "2027-08-31"), labor_months: 6 })?.last_day
    == day("2028-02-29")
}

test "no months is no warranty, but a fitted part still gets its own" {
  as_seen = Sale { ..washer_for("ann"), parts_months: 0, labor_months: 0 }
  expect for_labor(as_seen) is none and for_part(as_seen, [], "pump") is none
  expect for_part(as_seen, [fitted("pump", "2026-01-01", 30)], "pump")?.last_day
    == day("2026-01-31")
}

test "a part that's fitted early keeps the sale's longer warranty" {
  expect pump_cover([fitted("pump", "2025-07-01", 90)]) == "sale_parts through 2027-06-15"
}

test "a part that's fitted late outlasts the sale's warranty, and helps no other part" {
  expect pump_cover([fitted("pump", "2027-06-01", 90)]) == "fitting through 2027-08-30"
  expect pump_cover([fitted("belt", "2027-06-01", 90)]) == "sale_parts through 2027-06-15"
}

test "a second fitting with a shorter warranty doesn't cut the first one's" {
  (long, short) = (fitted("pump", "2027-06-01", 365), fitted("pump", "2027-07-01", 30))
  expect pump_cover([long, short]) == "fitting through 2028-05-31"
  expect pump_cover([short, long]) == "fitting through 2028-05-31"
}

test "of two warranties that end on the same day, the one that was recorded first is named" {
  expect pump_cover([fitted("pump", "2027-06-05", 10)]) == "sale_parts through 2027-06-15"
  fittings = [fitted("pump", "2027-07-01", 30), fitted("pump", "2027-07-21", 10)]
  expect for_part(washer_for("ann"), fittings, "pump")?.first_day == day("2027-07-01")
}

test "a warranty that would outrun the calendar covers all that's left of it" {
  expect pump_cover([fitted("pump", "9999-12-01", 90)]) == "fitting through 9999-12-31"
}
