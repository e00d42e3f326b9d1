import ./cover { fitted }
import ./sale { day, washer_for }

pub const pump = Replacement { part_id: "pump", name: "Drain pump", price: 64, warranty_days: 90 }

pub const belt = Replacement {
  part_id: "belt",
  name: "Drive belt",
  price: 22.50,
  warranty_days: 30,
}

pub const fitting_work = Labor { id: 1, description: "Fit and test", hours: 1.5, rate: 80 }

// The sale covers labor through 2026-06-15 and parts through 2027-06-15. The pump is covered
// through 2027-08-30.
pub fn basis_on(reported_on: Str) -> Basis {
  Basis {
    sale: washer_for("ann"),
    day: day(reported_on),
    fittings: [fitted("pump", "2027-06-01", 90)],
  }
}

pub fn quote_on(reported_on: Str) -> Quote {
  basis_on(reported_on).quote(Work { parts: [pump, belt], labor: [fitting_work] })
}

test "the same work costs more as each warranty ends" {
  (reported_on, expected) = each(
    ("2026-06-15", "206.50 covered, 0.00 to pay"),
    ("2026-06-16", "86.50 covered, 120.00 to pay"),
    ("2027-06-15", "86.50 covered, 120.00 to pay"),
    ("2027-06-16", "64.00 covered, 142.50 to pay"),
    ("2027-08-30", "64.00 covered, 142.50 to pay"),
    ("2027-08-31", "0.00 covered, 206.50 to pay"),
  )
  quote = quote_on(reported_on)
  expect "{quote.covered()} covered, {quote.to_pay()} to pay" == expected
}

test "half a cent of labor is rounded up" {
  expect Labor { ..fitting_work, hours: 0.5, rate: 79.99 }.price() == 40
}

test "a quote has just the work that was listed" (work: Work) {
  expect basis_on("2027-07-01").quote(work).work() == work
}
