import ../../share/part { Part }
import ../repair { accepted_repair, quoted_repair, stamp_by }
import ../state { empty_state }

test "only a manager changes the settings" {
  user_id = each("ann", "tom", "cleo", "meg")
  broken = broken_rule(empty_state(), user_id, db => { db.dealer.time_zone = "Asia/Tokyo" })
  expect (broken is none) == (user_id == "meg")
}

test "only a technician or a manager keeps the parts list" {
  user_id = each("ann", "tom", "cleo", "meg")
  pump = Part { kind: :washer, name: "Pump", price: 64 }
  broken = broken_rule(empty_state(), user_id, db => db.parts.put("pump", pump))
  expect (broken is none) == (user_id is "tom" | "meg")
}

test "a part keeps its kind, and stays listed while it's on a quote" {
  var before = state_with(each(quoted_repair(), Repair {
    ..accepted_repair(),
    ending: :completed(stamp_by("tom")),
  }))

  pump = Part { kind: :washer, name: "Pump", price: 64 }
  before.parts.put("pump", pump)
  before.parts.put("motor", Part { ..pump, name: "Motor" })

  rule = "a part keeps its kind, and stays listed while it's on a quote"
  renamed = Part { ..pump, name: "Outlet pump" }
  expect broken_rule(before, "tom", db => db.parts.put("pump", renamed)) is none
  expect broken_rule(before, "tom", db => db.parts.remove("motor")) is none
  expect broken_rule(before, "tom", db => db.parts.put("pump", Part { ..pump, kind: :oven }))
    == rule

  relisting = broken_rule(before, "tom", db => {
    db.parts.remove("pump")
    db.parts.put("new", renamed)
  })

  expect relisting == rule
}
