import ./cover { called }
import ./quote { Basis, Item, basis_on, belt, fitting_work, pump }
import ./sale { day, washer_for }

pub fn maker(name: Name, months: ExtraMonths, take scope: Scope = :all_parts) -> Extra {
  Extra { name, origin: :maker, months, scope }
}

pub fn plan(
  name: Name,
  first_day: Str,
  months: ExtraMonths,
  take scope: Scope = :all_parts,
) -> Extra {
  Extra { name, origin: :plan(day(first_day)), months, scope }
}

pub fn only(part_id: Str) -> Scope { :chosen_parts([ChosenPart { part_id, name: "A part" }]) }

// The sale of 2025-06-15 covers parts through 2027-06-15, and the pump's own warranty runs through
// 2027-08-30.
fn verdict(item: Item, reported_on: Str, extras: [Extra]) -> Text {
  line = Basis { ..basis_on(reported_on), extras }.judge(item)
  warranty = line.warranty else return "none"
  "{if line.is_covered { "free" } else { "payable" }}: {called(warranty.source)}"
}

test "an extra covers just what it's for" {
  (scope, expected) = each(
    (only("pump"), [true, false, false]),
    (Scope.all_parts, [true, true, false]),
    (Scope.labor, [false, false, true]),
    (Scope.parts_and_labor, [true, true, true]),
  )
  items: List<Item> = [:part(pump), :part(belt), :labor(fitting_work)]
  expect items.map(
    item => verdict(item, "2030-01-01", [maker("A", 120, scope: scope)]) == "free: A"
  ) == expected
}

test "a maker's warranty runs from the sale, and a plan from its own day, to the anniversary" {
  expect maker("A", 120).warranty(washer_for("ann", "2024-06-15")).last_day == day("2034-06-15")
  days = ["2028-01-30", "2028-01-31", "2028-02-29", "2028-03-01"]
  expect days.map(it => verdict(:part(belt), it, [plan("A", "2028-01-31", 1)]))
    == ["payable: A", "free: A", "free: A", "payable: A"]
}

test "a free line names the covering warranty that ends last, and not a plan that's to come" {
  extras = [maker("Short", 30), plan("Later", "2027-03-02", 120), maker("Long", 36)]
  expect verdict(:part(belt), "2027-03-01", extras) == "free: Long"
  expect verdict(:part(belt), "2027-03-01", extras[1..2]) == "free: sale_parts"
  expect verdict(:part(belt), "2027-03-02", extras) == "free: Later"
}

test "a payable line names the plan that starts soonest, or else the warranty that ended last" {
  plans = [
    plan("Late", "2031-01-01", 99), plan("Soon", "2030-06-01", 1), plan("Tie", "2030-06-01", 9),
  ]
  ended = [maker("Short", 12), maker("Long", 36)]
  expect verdict(:part(pump), "2030-01-01", ended[..] + plans) == "payable: Soon"
  expect verdict(:part(pump), "2030-01-01", plans[..] + ended) == "payable: Soon"
  expect verdict(:part(pump), "2030-01-01", ended) == "payable: Long"
  expect verdict(:part(pump), "2030-01-01", ended[..1]) == "payable: fitting"
}

test "a tie goes to the sale's, then a fitting's, then the extra that was added first" {
  (reported_on, outcome) = each(("2027-06-10", "free"), ("2030-01-01", "payable"))
  expect verdict(:part(belt), reported_on, [maker("A", 24)]) == "{outcome}: sale_parts"
  expect verdict(:part(pump), reported_on, [plan("A", "2027-05-30", 3)]) == "{outcome}: fitting"
  expect verdict(:part(pump), reported_on, [plan("B", "2026-06-15", 24), maker("A", 36)])
    == "{outcome}: B"
}
