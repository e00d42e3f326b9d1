import calls { Edit, Seen }
import server/access_test { Customer }
import server/request_search
import server/scenarios { anonymous }
import server/two_worlds
import ../share/extra { Extra, maker }
import ../share/sale { Sale, washer_for }
import ../share/stage { Stage }
import ./account { joined, signed_in }
import ./answers
import ./cast { Cast }
import ./corrections
import ./main { play }
import ./parts
import ./people { invited }
import ./repairs
import ./sales

// This fails if a user can see or change what's another's, or use what's only for staff. It finds
// each export by itself.
test "each route keeps users apart" with scenarios {
  set_time_limit(5m)
  access_test.run(play, set_up_users, [
    :shared("/_calls/account/join"),
    :shared("/_calls/reset/*"),
  ])
}

// The test above lets a `:shared` route send anything. This one plays a scene twice, changing only
// a secret, and fails if any route then sends an outsider something different.
test "an owner can't tell what another's email address is" with scenarios {
  set_time_limit(5m)
  two_worlds.run(play, worlds => {
    (admin, (bo, _)) = (signed_in("admin"), invited("bo"))
    _ = worlds.secretly_either(
      owner: admin,
      outsiders: [bo, anonymous()],
      () => admin.post_call(Server.people.invite("Ann", "ann@example.com", :owner)),
      () => admin.post_call(Server.people.invite("Ann", "amy@example.com", :owner)),
    )
  })
}

test "an owner can't tell that another has an appliance or a repair" with scenarios {
  set_time_limit(5m)
  two_worlds.run(play, worlds => {
    (cast, bo) = (Cast(), joined("bo"))
    washer = cast.cleo.send(Server.sales.record(washer_for("bo")))
    take_each_step(Cast { ..cast, ann: bo, washer }, "bo")
    _ = worlds.secretly(owner: cast.ann, outsiders: [bo, anonymous()], () => {
      _ = cast.completed(["Motor"])
      cast.cleo.post_call(Server.sales.record(Sale { ..washer_for("ann"), serial: "Second" }))
    })
  })
}

test "no request breaks a rule or gets a 500" (seed: request_search.Seed) with scenarios {
  set_time_limit(10m)
  request_search.run(play, seed, set_up_users)
}

const only_for_staff: List<Text> = [
  "/_calls/people/*", "/_calls/sales/*", "/_calls/setup/*", "/_calls/parts/*",
  "/_calls/corrections/*", "/_calls/search/*", "/_calls/desk/*", "/_calls/workshop/*",
  "/_calls/extras/*",
]

// This is called for each of two owners, on one server.
fn set_up_users(name: Str) -> Customer {
  (owner, signed_out, manager) = (joined(name), joined("old-{name}"), signed_in("admin"))
  expect signed_out.post("/_calls/sign_out", "").status() == 204
  (clerk, _) = invited("clerk-{name}", :clerk)
  (technician, _) = invited("technician-{name}", :technician)
  (leaver, leaver_id) = invited("left-{name}", :clerk)
  washer = clerk.send(Server.sales.record(washer_for(name)))
  technician.send(Server.parts.add_common())
  take_each_step(Cast { ann: owner, tom: technician, cleo: clerk, washer }, name)
  Customer {
    people: [owner],
    staff: [copy manager, copy clerk, copy technician],
    staff_only: only_for_staff,
    refused: [
      (signed_out, "/_calls/account/me"),
      (clerk, "/_calls/people/* /_calls/workshop/* /_calls/parts/* /_calls/setup/*"),
      (technician, "/_calls/people/* /_calls/setup/* /_calls/sales/* /_calls/corrections/*"),
      (technician, "/_calls/extras/*"),
    ],
    leavers: [(leaver, manager.new_call(Server.people.set_disabled(leaver_id, true)))],
  }
}

// This leaves a repair at each stage, for the other owner to try.
fn take_each_step(cast: Cast, name: Str) {
  _ = cast.ann.send(Server.repairs.report(cast.washer, "{name} says that it leaks."))
  _ = cast.quoted(["Motor"])
  cast.add(Extra { ..cast.motor_guarantee(), name: "{name}'s guarantee" })
  cast.add(maker("{name}'s mistake", 60))
  cast.withdraw(1)
  longer = Edit.of(washer_for(name), Sale { ..washer_for(name), labor_months: 24 })
  _ = cast.cleo.send(Server.corrections.correct_sale(cast.washer, longer))
  _ = cast.accepted(["Motor"])
  cast.ann.send(Server.answers.decline(cast.quoted(["Motor"]), Seen.of(1), "{name} says no."))
  cast.ann.send(
    Server.repairs.cancel(cast.report(), Seen.of(Stage.reported), Seen.of(0), "{name} fixed it.")
  )
}
