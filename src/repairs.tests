import calls { Edit }
import test_tabs { css }
import server/scenarios { anonymous, wait }
import ../share/sale { Sale, day, washer_for }
import ./account { joined, signed_in }
import ./answers
import ./appliances
import ./cast { Cast }
import ./corrections
import ./dealer { Dealer }
import ./main { play }
import ./setup

with scenarios

test "an owner reports a fault" with test_tabs {
  play(() => {
    tab = Cast().ann.open_tab("/")
    if each(true, false) {
      tab.click("Report a fault in Norda W8")
    } else {
      tab.click("Norda W8")
      tab.click("Report a fault")
    }

    tab.type("What's wrong?", " ")
    tab.click("Send the report")
    expect tab.is_visible("Write something, in up to 2,000 characters.")
    tab.type("What's wrong?", "It leaks.")
    tab.click("Send the report")
    expect tab.is_visible("It leaks.") and tab.has_text(css("main"), "Reported on Mar 1, 2027.")
    expect tab.texts(css(".history span")) == ["ann reported the fault"]
  })
}

test "the report form says that a correction can change the cover, as it does" with test_tabs {
  play(() => {
    cast = Cast()
    tab = cast.ann.open_tab("/")
    tab.click("Report a fault in Norda W8")
    expect tab.texts(css("dialog .muted")) == [
      "Cover is judged on today's date, however long the repair takes. It can change only if the dealer corrects the sale or its warranties. No work is done until the owner accepts a quote.",
    ]

    id = cast.accepted(["Drain pump"])
    expect cast.to_pay(id) == 120
    cast.correct(Sale { ..cast.sale(), parts_months: 12 })
    expect cast.stage(id) is :quoted and cast.to_pay(id) == 184
    expect cast.ann.send(Server.repairs.one(id)).quotes.size == 2
  })
}

test "a fault is dated by the dealer's calendar" {
  play(() => {
    cast = Cast()
    _ = signed_in("admin")
      .send(Server.setup.change(Edit.of(Dealer {}, Dealer { time_zone: "America/Los_Angeles" })))
    wait(22h)  // It's now 23:00 on March 1 there, though it's March 2 in UTC.
    expect cast.ann.send(Server.repairs.one(cast.report())).basis.day == day("2027-03-01")
    wait(1h)
    expect cast.ann.send(Server.repairs.one(cast.report())).basis.day == day("2027-03-02")
  })
}

test "a clerk can report a fault for an owner, but a stranger can neither report nor see one" {
  play(() => {
    (cast, bo) = (Cast(), joined("bo"))
    reporting = Server.repairs.report(cast.washer, "She phoned.")
    reading = Server.repairs.one(cast.cleo.send(reporting))
    expect cast.ann.send(reading).events[0].who == "cleo"
    expect bo.send(reporting) fails e and e.kind is :not_found
    expect bo.send(reading) fails e and e.kind is :not_found
    expect anonymous().send(reading) fails e and e.kind is :signed_out
  })
}

test "an owner cancels a repair, and nothing is fitted" with test_tabs {
  play(() => {
    cast = Cast()
    id = cast.quoted(["Drain pump"])
    tab = cast.ann.open_tab("/repairs/{id}")
    tab.click("Cancel the repair")
    tab.type("The reason (optional)", "It was a sock.")
    tab.click("Yes, cancel it")
    expect tab.is_visible("Canceled") and tab.is_visible("It was a sock.")
    expect not tab.is_visible("Accept the quote")
    expect cast.ann.send(Server.answers.accept(id, Seen.of(1))) fails e
      and e.message == "This repair has been canceled."
    expect cast.ann.send(Server.appliances.one(cast.washer)).fittings.is_empty()
  })
}

test "an accepted repair is only canceled by staff who know that it's accepted" {
  play(() => {
    cast = Cast()
    id = cast.accepted(["Drain pump"])
    canceling = Server.repairs.cancel(id, Seen.of(Stage.accepted), Seen.of(1), "")
    expect cast.ann.send(Server.repairs.one(id)).steps.is_empty()
    expect cast.ann.send(canceling) fails e and e.kind is :forbidden
    expect joined("bo").send(canceling) fails e and e.kind is :not_found
    expect cast.cleo.send(Server.repairs.cancel(id, Seen.of(Stage.quoted), Seen.of(1), "")) fails e
      and e.message.contains("moved on")
    cast.cleo.send(canceling)
    expect cast.stage(id) is :canceled
  })
}

test "a repair that's accepted behind the dialog isn't canceled unseen" with test_tabs {
  play(() => {
    cast = Cast()
    id = cast.quoted(["Drain pump"])
    tab = cast.cleo.open_tab("/repairs/{id}")
    tab.click("Cancel the repair")
    cast.ann.send(Server.answers.accept(id, Seen.of(1)))
    expect scenarios.becomes_true(15s, () => tab.has_text(css("body"), "Ready to repair"))
    tab.click("Yes, cancel it")
    expect cast.stage(id) is :accepted and tab.has_text(css("dialog"), "has changed since")
  })
}

test "a repair whose quote has become free behind the dialog isn't canceled unseen" with test_tabs {
  play(() => {
    cast = Cast()
    id = cast.quoted(["Drain pump"])
    tab = cast.ann.open_tab("/repairs/{id}")
    tab.click("Cancel the repair")
    longer = Edit.of(washer_for("ann"), Sale { ..washer_for("ann"), labor_months: 24 })
    _ = cast.cleo.send(Server.corrections.correct_sale(cast.washer, longer))
    expect scenarios.becomes_true(15s, () => tab.has_text(css("body"), "leaves $0.00 to pay"))
    tab.click("Yes, cancel it")
    expect cast.stage(id) is :quoted and tab.has_text(css("dialog"), "has changed since")
  })
}

test "messages take their place in the history, until the repair ends" with test_tabs {
  play(() => {
    cast = Cast()
    id = cast.report()
    cast.tom.send(Server.repairs.send_message(id, "Is Tuesday good?"))
    tab = cast.ann.open_tab("/repairs/{id}")
    tab.type("Message", "After ten.")
    tab.click("Send")
    wait(1m)
    cast.quote(id, ["Motor"])
    cast.cleo.send(Server.repairs.cancel(id, Seen.of(Stage.quoted), Seen.of(1), ""))
    wait(15s)
    expect tab.texts(css(".history span"))[1..]
      == ["tom wrote", "ann wrote", "tom sent quote 1", "cleo canceled the repair"]
    expect tab.texts(css(".history p")) == ["Is Tuesday good?", "After ten."]

    writing = Server.repairs.send_message(id, "Hello?")
    expect not tab.is_visible("Send")
    expect cast.ann.send(writing) fails e and e.message == "This repair has been canceled."
    expect joined("bo").send(writing) fails e and e.kind is :not_found
  })
}
