import ../../share/sale { Sale, washer_for }
import ../appliance { Correction }
import ../repair { reported_repair, stamp_by }
import ../state { empty_state, state_with_people }

test "an appliance belongs to the address on its sale" {
  before = state_with(reported_repair())
  taken = Private("bo@example.com", appliance_in(before, "washer") else never)
  expect broken_rule(
    before,
    each("bo", "meg"),
    db => db.appliances.put("washer", taken),
    mailed: "ann@example.com",
  ) == "an appliance belongs to the address on its sale"
}

test "only a clerk or a manager records a sale" {
  user_id = each("ann", "tom", "cleo", "meg")
  washer = Appliance { sale: washer_for("ann") }
  broken = broken_rule(empty_state(), user_id, db => db.put_appliance("washer", washer))
  expect (broken is none) == (user_id is "cleo" | "meg")
}

// Cleo corrects the serial number of a sale that's saved with the date `was`, and dates it `now`.
fn rule_against_date(was: Str, now: Str) -> Text? {
  var before = state_with_people()
  before.add_appliance("washer", washer_for("ann", was))
  washer = Appliance {
    sale: Sale { ..washer_for("ann", now), serial: "W-2" },
    corrections: [Correction { was: washer_for("ann", was), made: stamp_by("cleo") }],
  }

  broken_rule(before, "cleo", db => db.put_appliance("washer", washer))
}

test "no sale is given a date before 1970, though it may keep one" {
  rule = "no sale is given a date before 1970"
  early = washer_for("bo", "1969-12-31")
  expect broken_rule(state_with_people(), "cleo", db => db.add_appliance("new", early)) == rule
  expect rule_against_date(each("2025-06-15", "0025-06-15"), "0026-06-15") == rule
  expect rule_against_date("0025-06-15", each("0025-06-15", "1970-01-01")) is none
}

test "each correction of a sale is recorded" {
  (honest, older) = (honest_correction(), washer_for("ann", "2020-01-01"))
  rule = "each correction of a sale is recorded"
  expect rule_against_correction(older, [honest]) is none
  expect rule_against_correction(older, []) == rule
  expect rule_against_correction(older, [Correction { ..honest, was: older }]) == rule
  expect rule_against_correction(older, [Correction { ..honest, made: stamp_by("meg") }]) == rule
  expect rule_against_correction(washer_for("ann"), [honest]) == rule
}

test "nobody moves an appliance to their own address" {
  expect rule_against_correction(washer_for("bo"), [honest_correction()]) is none
  expect rule_against_correction(washer_for("cleo"), [honest_correction()])
    == "nobody moves an appliance to their own address"
}

test "nobody loses an appliance by another's hand without being mailed" {
  mailed: Str? = each(none, some("bo@example.com"))
  expect rule_against_correction(washer_for("bo"), [honest_correction()], mailed: mailed)
    == "nobody loses an appliance by another's hand without being mailed"
}
