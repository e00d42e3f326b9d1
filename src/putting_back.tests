// Putting back an extra that was withdrawn.
import calls { Seen }
import test_tabs { BrowserTab, css }
import server/scenarios { checkpoint, move_clock, wait }
import ../share/extra { Extra, maker, plan }
import ../share/sale { Sale, washer_for }
import ./account { joined }
import ./appliances
import ./cast { Cast, care_plus, out_of_warranty, subjects }
import ./main { play }
import ./parts
import ./people { invited }
import ./repairs
import ./workshop
import ./extras

with scenarios

// The refusal has these words, and neither changes the washer nor mails Ann.
fn expect_refusal(cast: Cast, index: Size, words: Str) {
  wait(20s)
  (was, since) = (cast.cleo.send(Server.appliances.one(cast.washer)), checkpoint())
  expect cast.put_back(index) fails e and e.message.contains(words)
  expect cast.cleo.send(Server.appliances.one(cast.washer)) == was
  expect subjects(since, "ann").is_empty()
}

test "a plan that's put back keeps its first day, and covers its fault again" with test_tabs {
  play(() => {
    var cast = out_of_warranty()
    cast.add(care_plus())
    id = cast.quoted(["Drain pump"])
    expect cast.quote_status(id) == "quote 1 quoted at 0.00"
    cast.withdraw(0)
    expect cast.quote_status(id) == "quote 2 quoted at 184.00"
    wait(20s)
    cast.let_days_pass(10)
    since = checkpoint()
    cast.put_back(0)
    expect subjects(since, "ann")
      == ["A repair quote is waiting for your answer", "Your appliance's warranties have changed"]
    expect cast.quote_status(id) == "quote 3 quoted at 0.00"
    expect cast.ann.send(Server.repairs.one(id)).events.last()?.note
      == "The appliance's warranties were changed."
    covered = "Care Plus covers faults reported through Mar 1, 2028."
    expect cast.reasons(id) == [covered, covered]

    tab = cast.ann.open_tab("/appliances/{cast.washer}")
    expect tab.texts(css(".extras span")) == ["Mar 1, 2027 through Mar 1, 2028"]
    expect tab.texts(css(".appliance-history li:last-child > div > *")) == [
      "cleo put back Care Plus.",
      "Plan of 12 months, for all parts and labor",
      "Mar 11, 2027, 9:00 AM",
    ]
  })
}

test "it covers a fault that was reported while it was withdrawn, unless that repair has ended" {
  play(() => {
    var cast = out_of_warranty()
    cast.add(care_plus())
    cast.withdraw(0)
    cast.let_days_pass(4)
    (pump, motor) = (cast.completed(["Drain pump"]), cast.accepted(["Motor"]))
    expect cast.quote_status(motor) == "quote 1 accepted at 330.00"
    cast.put_back(0)
    expect cast.quote_status(pump) == "quote 1 completed at 184.00"
    expect cast.quote_status(motor) == "quote 2 quoted at 0.00"
    expect cast.tom.send(Server.workshop.complete(motor, Seen.of(2), "")) fails e
      and e.message.contains("hasn't accepted")
  })
}

test "a plan that's put back still has no bearing on a fault from before it was added" {
  play(() => {
    cast = out_of_warranty()
    id = cast.accepted(["Drain pump"])
    cast.add(care_plus())
    cast.withdraw(0)
    cast.put_back(0)
    expect cast.quote_status(id) == "quote 1 accepted at 184.00"
  })
}

test "it has its old place in the list and in ties" with test_tabs {
  play(() => {
    cast = out_of_warranty()
    pump = cast.accepted(["Drain pump"])
    cast.add(cast.motor_guarantee())
    cast.add(Extra { ..cast.motor_guarantee(), name: "Motor promise" })
    motor = cast.quoted(["Motor"])
    expect cast.reasons(motor)[0].starts_with("Motor guarantee covers")
    cast.withdraw(0)
    expect cast.quote_status(motor) == "quote 2 quoted at 120.00"
    expect cast.reasons(motor)[0].starts_with("Motor promise covers")
    cast.put_back(0)
    expect cast.standing_names() == ["Motor guarantee", "Motor promise"]
    expect cast.quote_status(motor) == "quote 3 quoted at 120.00"
    expect cast.reasons(motor)[0].starts_with("Motor guarantee covers")
    expect cast.quote_status(pump) == "quote 1 accepted at 184.00"
  })
}

test "a maker's warranty comes back to the sale and the owner as they now are" with test_tabs {
  play(() => {
    (cast, bo) = (out_of_warranty(), joined("bo"))
    cast.add(cast.motor_guarantee())
    cast.withdraw(0)
    cast.correct(washer_for("ann", "2024-02-28"))
    cast.move_to("bo")
    wait(20s)
    since = checkpoint()
    cast.put_back(0)
    expect subjects(since, "bo") == ["Your appliance's warranties have changed"]
    expect subjects(since, "ann").is_empty()
    expect bo.open_tab("/").texts(css(".appliance-card :is(dt, dd)"))[4..]
      == ["Motor", "Covered through Feb 28, 2034"]
  })
}

test "it's refused if it stands, or if 20 do" {
  play(() => {
    cast = out_of_warranty()
    cast.add(care_plus())
    expect_refusal(cast, 0, "already stands")
    expect_refusal(cast, 1, "can't find")
    cast.withdraw(0)
    for _ in 0..20 { cast.add(maker("A", 120)) }
    expect_refusal(cast, 0, "up to 20")
    cast.withdraw(7)
    cast.put_back(0)
    expect cast.standing_names()[0] == "Care Plus" and cast.standing_names().size == 20
    expect_refusal(cast, 0, "already stands")
  })
}

test "it's refused once one of its parts is removed, even if that name is listed again" {
  play(() => {
    cast = out_of_warranty()
    cast.add(maker("Both", 120, scope: cast.chosen(["Motor", "Door seal"])))
    cast.withdraw(0)
    seal = cast.listing("Door seal")
    cast.tom.send(Server.parts.remove(Seen.of(seal)))
    expect_refusal(cast, 0, "Door seal was removed from the parts list")
    _ = cast.tom.send(Server.parts.add(seal.part))
    expect_refusal(cast, 0, "Door seal was removed from the parts list")
  })
}

test "a removed part is the reason that's given, even if 20 stand too" {
  play(() => {
    cast = out_of_warranty()
    cast.add(cast.motor_guarantee())
    cast.withdraw(0)
    for _ in 0..20 { cast.add(maker("A", 120)) }
    expect cast.put_back(0) fails e
      and e.message == "An appliance can have up to 20 extra warranties at once."
    cast.tom.send(Server.parts.remove(Seen.of(cast.listing("Motor"))))
    expect cast.put_back(0) fails e
      and e.message
        == "This warranty can't be put back, since Motor was removed from the parts list."
  })
}

test "one with chosen parts waits until the kind is as it was, and then holds them again" {
  play(() => {
    cast = out_of_warranty()
    cast.add(cast.motor_guarantee())
    cast.add(care_plus())
    for index in 0..2 { cast.withdraw(index) }
    cast.rename("Motor", "Inverter motor")
    (washer, dryer) = (cast.sale(), Sale { ..cast.sale(), kind: :dryer })
    cast.correct(dryer)
    expect_refusal(cast, 0, "Inverter motor is for another kind of appliance")
    cast.put_back(1)
    cast.correct(washer)
    cast.put_back(0)
    expect cast.standing_names() == ["Motor guarantee", "Care Plus"]

    expect cast.correct(dryer) fails e and e.message.contains("kind can't change")
    expect cast.tom.send(Server.parts.remove(Seen.of(cast.listing("Inverter motor")))) fails e
      and e.message.contains("has to stay in the list")
  })
}

// ## The history and its button

// Each entry's sentence, and then its button if it has one.
fn history(tab: BrowserTab) -> List<Text> { tab.texts(css(".appliance-history :is(span, button)")) }

test "only the latest withdrawal has the button, and only for a clerk or a manager" with test_tabs {
  play(() => {
    (cast, (meg, _)) = (out_of_warranty(), invited("meg", :manager))
    cast.add(care_plus())
    tab = cast.cleo.open_tab("/appliances/{cast.washer}")
    tab.click("Withdraw Care Plus")
    expect not tab.screen().contains("can't be undone")
    tab.click("Yes, withdraw it")
    tab.click("Put back Care Plus")
    tab.press("escape")
    expect cast.standing_names().is_empty()
    tab.click("Put back Care Plus")
    tab.click("Yes, put it back")
    expect tab.texts(css(".extras strong")) == ["Care Plus"]
    tab.click("Withdraw Care Plus")
    tab.click("Yes, withdraw it")
    four: List<Text> = [
      "cleo added Care Plus.",
      "cleo withdrew Care Plus.",
      "cleo put back Care Plus.",
      "cleo withdrew Care Plus.",
    ]
    expect history(tab) == four + ["Put back"]

    for user in [copy cast.ann, copy cast.tom] {
      expect history(user.open_tab("/appliances/{cast.washer}")) == four
      expect user.send(Server.extras.put_back(cast.washer, 0)) fails e and e.kind is :forbidden
    }

    // Cleo is still being asked when the manager puts it back, so her question goes away.
    tab.click("Put back Care Plus")
    megs = meg.open_tab("/appliances/{cast.washer}")
    megs.click("Put back Care Plus")
    megs.click("Yes, put it back")
    wait(5s)
    expect not tab.is_visible("Yes, put it back")
    expect_refusal(cast, 0, "already stands")
    expect tab.texts(css(".extras strong")) == ["Care Plus"]
    expect history(tab) == four + ["meg put back Care Plus."]
  })
}

test "the page says why an extra can't be put back" with test_tabs {
  play(() => {
    cast = out_of_warranty()
    cast.add(cast.motor_guarantee())
    cast.withdraw(0)
    cast.tom.send(Server.parts.remove(Seen.of(cast.listing("Motor"))))
    tab = cast.cleo.open_tab("/appliances/{cast.washer}")
    tab.click("Put back Motor guarantee")
    tab.click("Yes, put it back")
    expect tab.screen().contains("since Motor was removed from the parts list.")
    expect history(tab)[1..] == ["cleo withdrew Motor guarantee.", "Put back"]
  })
}

test "a button puts back its own extra, even if the history shifts while the clerk is asked"
    with test_tabs {
  play(() => {
    cast = out_of_warranty()
    for months in [12, 24] { cast.add(maker("Same name", months)) }
    wait(10m)
    for index in [1, 0] { cast.withdraw(index) }
    tab = cast.cleo.open_tab("/appliances/{cast.washer}")
    tab.click(css(".appliance-history li:nth-child(4) button"))
    move_clock(-5m)
    cast.correct(Sale { ..cast.sale(), serial: "W-2" })
    wait(5s)
    expect history(tab)[2].starts_with("cleo changed")
    tab.click("Yes, put it back")
    expect tab.texts(css(".extras small")) == ["Maker's warranty of 12 months, for all parts"]
    expect tab.count(css(".appliance-history button")) == 1
  })
}

test "a clerk who put one back while they were the owner is another owner to the next" {
  play(() => {
    (cast, bo, (dee, _)) = (Cast(), joined("bo"), invited("dee", :clerk))
    as_dee = Cast { ..cast, cleo: dee }
    cast.add(care_plus())
    as_dee.withdraw(0)
    cast.move_to("dee")
    as_dee.put_back(0)
    as_dee.withdraw(0)
    cast.move_to("bo")
    as_dee.put_back(0)
    expect bo.send(Server.appliances.one(cast.washer)).extra_changes.map(it => it.who)
      == ["cleo", "dee", "Another owner", "Another owner", "dee"]
    expect not bo.post_call(Server.appliances.one(cast.washer)).contains("dee@example.com")
  })
}
