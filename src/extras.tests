// Adding and withdrawing extras, and what that does to quotes.
import calls { Seen }
import test_tabs { css }
import server/scenarios { checkpoint, last_as_reply, wait }
import ../share/extra { maker, only, plan }
import ../share/sale { Sale, day, washer_for }
import ../share/stage { Stage }
import ./answers
import ./cast { Cast, care_plus, out_of_warranty, subjects }
import ./main { play }
import ./parts
import ./repairs
import ./sales
import ./workshop

with scenarios

test "a maker's warranty reaches an open quote that has its part, and no other" with test_tabs {
  play(() => {
    cast = out_of_warranty()
    done = cast.completed(["Door seal"])
    (both, pump) = (cast.accepted(["Motor", "Drain pump"]), cast.accepted(["Drain pump"]))
    expect cast.quote_status(both) == "quote 1 accepted at 394.00"
    wait(20s)
    since = checkpoint()
    cast.add(cast.motor_guarantee())
    expect cast.quote_status(both) == "quote 2 quoted at 184.00"
    expect cast.reasons(both)[0] == "Motor guarantee covers faults reported through Jun 15, 2034."
    expect cast.ann.send(Server.repairs.one(both)).events.last()?.note
      == "The appliance's warranties were changed."
    expect cast.tom.send(Server.workshop.complete(both, Seen.of(each(1, 2)), "")) fails _
    expect cast.ann.send(Server.answers.accept(both, Seen.of(1))) fails e
      and e.message.contains("has changed")
    expect cast.quote_status(pump) == "quote 1 accepted at 184.00"
    expect subjects(since, "ann")
      == ["A repair quote is waiting for your answer", "Your appliance's warranties have changed"]

    cast.add(maker("Everything", 120, scope: :parts_and_labor))
    expect cast.quote_status(done) == "quote 1 completed at 178.00"
  })
}

test "a plan has no bearing on a fault that was reported before it, even that day" with test_tabs {
  play(() => {
    cast = out_of_warranty()
    first = cast.accepted(["Drain pump"])
    cast.add(care_plus())
    second = cast.quoted(["Drain pump"])
    covered = "Care Plus covers faults reported through Mar 1, 2028."
    expect cast.to_pay(second) == 0 and cast.reasons(second) == [covered, covered]

    cast.correct(Sale { ..cast.sale(), serial: "W-2" })
    expect cast.quote_status(first) == "quote 1 accepted at 184.00"
    cast.quote(first, ["Drain pump", "Motor"])
    expect cast.quote_status(first) == "quote 2 quoted at 394.00"
    expect cast.reasons(first).map(it => it.contains("Care Plus")) == [false, false, false]

    // A fault that's canceled and reported again counts as new.
    cast.ann.send(Server.repairs.cancel(first, Seen.of(Stage.quoted), Seen.of(2), ""))
    expect cast.to_pay(cast.quoted(["Drain pump", "Motor"])) == 0
  })
}

test "withdrawing an older extra doesn't bring a plan to bear on an earlier report" {
  play(() => {
    cast = out_of_warranty()
    cast.add(cast.motor_guarantee())
    id = cast.accepted(["Drain pump"])
    cast.add(plan("Care Plus", "2027-03-01", 12))
    cast.withdraw(0)
    expect cast.quote_status(id) == "quote 1 accepted at 184.00"
    later = cast.accepted(["Drain pump"])
    expect cast.quote_status(later) == "quote 1 accepted at 120.00"
    cast.withdraw(1)
    expect cast.quote_status(later) == "quote 2 quoted at 184.00"
  })
}

test "a plan covers only the faults that are dated within its days" with test_tabs {
  play(() => {
    var cast = out_of_warranty()
    cast.add(plan("Care Plus", "2027-03-31", 12))
    cast.let_days_pass(29)
    early = cast.report()
    cast.let_days_pass(1)
    expect cast.to_pay(cast.quoted(["Drain pump"])) == 120

    cast.let_days_pass(1)
    cast.quote(early, ["Drain pump"])
    expect cast.to_pay(early) == 184
    expect cast.reasons(early)[0]
      == "Care Plus starts on Mar 31, 2027, after this fault was reported."

    cast.let_days_pass(365)
    expect cast.to_pay(cast.quoted(["Drain pump"])) == 120
    cast.let_days_pass(1)
    late = cast.quoted(["Drain pump"])
    expect cast.to_pay(late) == 184
    expect cast.reasons(late)[0]
      == "Care Plus ended on Mar 31, 2028, 1 day before this fault was reported."
  })
}

test "a free line needs accepting again only if it names another warranty" with test_tabs {
  play(() => {
    cast = Cast()
    cast.add(plan("Care Plus", each("2027-06-16", "2027-06-17"), 36))
    id = cast.accepted(["Drain pump"])
    expect cast.reasons(id)[0]
      == "The sale's parts warranty covers faults reported through Jun 15, 2027."
    cast.add(maker("Two years", 24, scope: cast.chosen(["Drain pump"])))
    expect cast.quote_status(id) == "quote 1 accepted at 120.00"
    cast.add(maker("Three years", 36, scope: cast.chosen(["Drain pump"])))
    expect cast.quote_status(id) == "quote 2 quoted at 120.00"
    expect cast.reasons(id)[0] == "Three years covers faults reported through Jun 15, 2028."
  })
}

test "a maker's warranty follows a corrected sale, and covers nothing once it's withdrawn"
    with test_tabs {
  play(() => {
    cast = out_of_warranty()
    cast.add(cast.motor_guarantee(months: 36))
    id = cast.accepted(["Motor"])
    expect cast.quote_status(id) == "quote 1 accepted at 120.00"
    cast.correct(washer_for("ann", "2024-02-28"))
    expect cast.quote_status(id) == "quote 2 quoted at 330.00"
    expect cast.reasons(id)[0]
      == "Motor guarantee ended on Feb 28, 2027, 1 day before this fault was reported."
    cast.correct(washer_for("ann", "2024-06-15"))
    cast.ann.send(Server.answers.accept(id, Seen.of(3)))
    expect cast.quote_status(id) == "quote 3 accepted at 120.00"

    cast.withdraw(0)
    expect cast.quote_status(id) == "quote 4 quoted at 330.00"
    tab = cast.ann.open_tab("/repairs/{id}")
    expect tab.texts(css(".reason"))[0]
      .starts_with("The sale's parts warranty ended on Jun 15, 2026")
    for version in 1..=3 {
      tab.click("Quote {version}")
      expect tab.texts(css(".reason"))[0].starts_with("Motor guarantee")
    }
  })
}

test "the owner is mailed a link to the appliance, unless they made the change" {
  play(() => {
    cast = Cast()
    own = cast.cleo.send(Server.sales.record(washer_for("cleo")))
    cast.add(maker("Five years", 60))
    wait(20s)
    since = checkpoint()
    cast.withdraw(0)
    Cast { ..cast, washer: own }.add(maker("Five years", 60))
    expect subjects(since, "ann") == ["Your appliance's warranties have changed"]
    mail = last_as_reply(since.outgoing_calls("MAIL ann@example.com")).body
    expect mail.contains("https://app.example/appliances/{cast.washer}")
    expect not mail.contains("Five years") and subjects(since, "cleo").is_empty()
  })
}

test "an owner or a technician can neither add nor withdraw an extra" {
  play(() => {
    cast = Cast()
    cast.add(cast.motor_guarantee())
    for user in [copy cast.ann, copy cast.tom] {
      expect user.send(Server.extras.add(cast.washer, maker("A", 120))) fails e
        and e.kind is :forbidden
      expect user.send(Server.extras.withdraw(cast.washer, 0)) fails e and e.kind is :forbidden
    }
  })
}

test "chosen parts have to be listed for the kind, and a plan has to start within ten years" {
  play(() => {
    cast = Cast()
    compressor = cast.listing("Compressor")
    refusals: List<(Extra, Text)> = [
      (maker("A", 12, scope: cast.chosen([])), "at least one part"),
      (maker("A", 12, scope: cast.chosen(["Motor", "Motor"])), "chosen twice"),
      (maker("A", 12, scope: only(compressor.id)), "isn't listed"),
      (maker("A", 12, scope: only("no such part")), "isn't listed"),
      (plan("A", "2027-02-28", 12), "ten years ahead"),
      (plan("A", "2037-03-02", 12), "ten years ahead"),
    ]

    for (extra, words) in refusals { expect cast.add(extra) fails e and e.message.contains(words) }
    cast.add(plan("é".repeat(100), "2037-03-01", 360))
  })
}

test "an appliance has up to 20 extras standing, and each is withdrawn once" {
  play(() => {
    cast = Cast()
    for _ in 0..20 { cast.add(maker("A", 120)) }
    expect cast.add(maker("B", 120)) fails e and e.message.contains("up to 20")
    cast.withdraw(7)
    expect cast.withdraw(7) fails e and e.message.contains("already been withdrawn")
    expect cast.withdraw(20) fails e and e.kind is :not_found
    cast.add(maker("B", 120))
    expect cast.add(maker("C", 120)) fails e and e.message.contains("up to 20")
  })
}

test "a part stays listed and the kind stays put, for as long as a standing extra names it" {
  play(() => {
    cast = Cast()
    cast.add(maker("All parts", 60))
    cast.add(cast.motor_guarantee())
    removing = Server.parts.remove(Seen.of(cast.listing("Motor")))
    dryer = Sale { ..cast.sale(), kind: :dryer }
    expect cast.tom.send(removing) fails e and e.message.contains("has to stay in the list")
    expect cast.correct(dryer) fails e and e.message.contains("kind can't change")
    cast.tom.send(Server.parts.remove(Seen.of(cast.listing("Door seal"))))

    cast.withdraw(1)
    cast.tom.send(removing)
    cast.correct(dryer)
  })
}

test "a chosen part that's renamed is still free" {
  play(() => {
    cast = out_of_warranty()
    cast.add(cast.motor_guarantee())
    cast.rename("Motor", "Inverter motor")
    expect cast.to_pay(cast.quoted(["Inverter motor"])) == 120
  })
}
