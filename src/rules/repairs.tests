import ../../share/sale { day }
import ../repair { Report, Version, quoted_repair, reported_repair, stamp_by }

test "a repair belongs to the appliance in its report" {
  misfiled = Private("dryer", reported_repair())
  expect broken_rule(state_with(reported_repair()), "meg", db => db.repairs.put("repair", misfiled))
    == "a repair belongs to the appliance in its report"
}

test "a fault is reported by its owner or the staff, as of today" {
  before = state_with(reported_repair())
  honest = Report { ..reported_repair().report, day: day("1970-01-01") }
  expect broken_rule(before, each("ann", "cleo"), db => db.add_repair("new", honest)) is none
  expect broken_rule(before, "bo", db => db.add_repair("new", honest))
    == "only its owner and the staff can touch a repair"

  report = each(
    Report { ..honest, day: day("1969-12-31") },
    Report { ..honest, fitting_count: 0 },
    Report { ..honest, extra_count: 1 },
  )
  expect broken_rule(before, "meg", db => db.add_repair("new", report))
    == "nobody chooses the day of a report"
}

test "a report is never changed or removed" {
  var moved = reported_repair()
  moved.report.day = day("1970-01-01")
  expect rule_against("meg", reported_repair(), moved) == "a report is never changed or removed"
  expect broken_rule(state_with(moved), "meg", db => db.repairs.remove("repair"))
    == "a report is never changed or removed"
}

test "a message names its writer, and is never changed or removed" {
  (from_ann, from_tom) = (stamp_by("ann"), stamp_by("tom"))
  was = Repair { ..quoted_repair(), messages: [from_ann] }
  expect rule_against("tom", was, Repair { ..was, messages: [from_ann, from_tom] }) is none

  reworded = Stamp { ..from_ann, note: "I dropped it." }
  forgeries: List<List<Stamp>> = [[], [reworded], [reworded, from_tom], [from_ann, from_ann]]
  for messages in forgeries {
    expect rule_against("tom", was, Repair { ..was, messages })
      == "a message names its writer, and is never changed or removed"
  }
}

test "what's written is stamped with the appliance's address" {
  rule = "what's written is stamped with the appliance's address"
  stamp = Stamp { ..stamp_by("ann"), address: each(none, some(Text("bo@example.com"))) }
  was = quoted_repair()
  latest = was.latest else never
  now = each(
    Repair { ..was, messages: [stamp] },
    Repair { ..was, latest: Version { ..latest, declined: stamp } },
    Repair { ..was, latest: Version { ..latest, accepted: stamp } },
    Repair { ..was, ending: :canceled(stamp) },
  )
  expect rule_against("ann", was, now) == rule

  report = Report { ..was.report, day: day("1970-01-01"), made: stamp }
  expect broken_rule(state_with(was), "ann", db => db.add_repair("new", report)) == rule
}

test "a repair that has ended never changes" {
  canceled = Repair { ..quoted_repair(), ending: :canceled(stamp_by("ann")) }
  expect rule_against("meg", canceled, quoted_repair()) == "a repair that has ended never changes"
}
