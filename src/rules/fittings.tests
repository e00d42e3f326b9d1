import ../../share/quote { basis_on }
import ../../share/sale { Sale, washer_for }
import ../repair { accepted_repair, declined_repair, quoted_repair, reported_repair, stamp_by }

test "only accepted work is completed, and by a technician" {
  (quoted, accepted) = (quoted_repair(), accepted_repair())
  rule = "only accepted work is completed, and by a technician"
  expect broken_rule(state_with(accepted), "tom", db => force_completion(edit db, accepted, 2))
    is none
  expect broken_rule(state_with(accepted), "ann", db => force_completion(edit db, accepted, 2))
    == rule
  expect broken_rule(state_with(quoted), "tom", db => force_completion(edit db, quoted, 2)) == rule
}

test "every fitted part starts a warranty" {
  accepted = accepted_repair()
  expect broken_rule(state_with(accepted), "tom", db => force_completion(edit db, accepted, 1))
    == "every fitted part starts a warranty"
}

test "a quote that's declined, accepted, canceled or left alone starts no warranty" {
  now = each(
    declined_repair(),
    accepted_repair(),
    Repair { ..quoted_repair(), ending: :canceled(stamp_by("ann")) },
    quoted_repair(),
  )
  broken = broken_rule(state_with(quoted_repair()), "ann", db => {
    force_fittings(edit db, 2)
    db.put_repair("repair", now)
  })

  expect broken == "only a completed repair starts a part's warranty"
}

test "completing a repair starts no warranty on another appliance, even a new one" {
  var before = state_with(accepted_repair())
  if each(true, false) { before.add_appliance("other", washer_for("bo")) }
  other = Appliance { sale: washer_for("bo"), fittings: basis_on("2027-07-01").fittings }
  broken = broken_rule(before, "meg", db => {
    force_completion(edit db, accepted_repair(), 2)
    db.put_appliance("other", other)
  })

  expect broken == "only a completed repair starts a part's warranty"
}

test "a fitted part's warranty is never changed or removed" {
  before = state_with(reported_repair())
  var washer = appliance_in(before, "washer") else never
  if each(true, false) { washer.fittings.clear() } else { washer.fittings[0].warranty_days = 30 }
  expect broken_rule(before, "meg", db => db.put_appliance("washer", washer))
    == "a fitted part's warranty is never changed or removed"
}

test "an appliance keeps its kind once a part is fitted" {
  expect rule_against_correction(Sale { ..washer_for("ann"), kind: :oven }, [honest_correction()])
    == "an appliance keeps its kind once a part is fitted"
}
