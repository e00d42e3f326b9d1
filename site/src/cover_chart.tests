import messages
import ../../share/cover { fitted }
import ../../share/sale { day, washer_for }

test "each replaced part has one track, with a bar for each of its warranties" {
  fittings = [
    fitted("pump", "2027-06-01", 365),
    fitted("belt", "2026-01-01", 30),
    fitted("pump", "2027-07-01", 30),
  ]

  washer = ShownAppliance {
    id: "washer",
    sale: washer_for("ann"),
    fittings,
    extras: [],
    corrections: [],
    extra_changes: [],
    today: day("2027-07-01"),
  }

  with Intl = messages.English {} {
    rows = tracks(washer)
    expect rows.map(row => row.bars.map(bar => "{bar.last_day}").join(" "))
      == ["2026-06-15", "2027-06-15", "2027-06-15 2028-05-31 2027-07-31", "2027-06-15 2026-01-31"]
    expect rows[2].note == "Replaced 2 times, last on Jul 1, 2027"
    expect rows[2].outlook == :through(day("2028-05-31"))
    expect rows[3].outlook == :ended(day("2027-06-15"))
  }
}

test "a long chart marks only some of its years" {
  span = Span { first: day("2025-06-15"), last: day("2035-06-15") }
  expect span.new_years().map(it => it.year) == [2026, 2028, 2030, 2032, 2034]
}
