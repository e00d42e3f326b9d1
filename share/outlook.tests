import ./extra { plan }
import ./quote { Basis, pump }
import ./sale { day, washer_for }

// The sale covers parts through 2027-06-15.
fn for_parts(today: Str, extras: [Extra]) -> Outlook {
  of(:any_part, washer_for("ann"), [], extras, day(today))
}

test "cover runs on into a plan that starts the next day, but not over a day's gap" {
  expect for_parts("2027-03-01", [plan("A", "2027-06-16", 36)]) == :through(day("2030-06-16"))
  expect for_parts("2027-03-01", [plan("A", "2027-06-17", 36)]) == :through(day("2027-06-15"))
  expect for_parts("2027-06-16", [plan("A", "2027-06-17", 36)]) == :starts(day("2027-06-17"))
  expect for_parts("2030-06-18", [plan("A", "2027-06-17", 36)]) == :ended(day("2030-06-17"))
}

test "plans join up in whatever order they were added, and a short one inside cuts nothing" {
  plans = [plan("C", "2028-06-17", 12), plan("B", "2027-07-01", 1), plan("A", "2027-06-16", 12)]
  expect for_parts("2027-03-01", plans) == :through(day("2029-06-17"))
}

// Days are counted from the sale's last, and are close together so that plans often meet.
type Offset = Int where -5 <= it <= 70
type Plans = List<(Offset, Bool)> where it.size <= 5

fn day_at(offset: Int) -> Date { day("2027-06-15").plus_days(offset) else never }

test "the outlook is what a fault on each day would be told" (plans: Plans, today: Offset) {
  extras =
    plans.map(((start, is_long)) => plan("A", "{day_at(start)}", if is_long { 2 } else { 1 }))
  basis = Basis { sale: washer_for("ann"), day: day_at(0), fittings: [], extras }
  free = List
    .filled_by(145, i => Int(i) - 5)
    .filter(it => Basis { ..basis, day: day_at(it) }.judge(:part(pump)).is_covered)
  var end: Int = today
  while free.has(end + 1) { end += 1 }
  expected: Outlook = if free.has(today) {
    :through(day_at(end))
  } else if free.first_where(it => it > today) is some(start) {
    :starts(day_at(start))
  } else {
    :ended(day_at(free.max() else never))
  }

  expect for_parts("{day_at(today)}", extras) == expected
}
