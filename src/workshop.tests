import tasks
import test_tabs { BrowserTab, css }
import server/scenarios { wait }
import ../share/quote { Labor, fitting_work }
import ../share/sale { washer_for }
import ./answers
import ./appliances
import ./cast { Cast }
import ./main { play }
import ./repairs
import ./sales

with scenarios

test "a fault that's reported on the last day is covered, though it's quoted weeks later" {
  play(() => {
    cast = Cast(sold_on: "2025-03-01")
    in_time = cast.report()
    wait(24h)
    too_late = cast.report()
    wait(24h * 20)
    for id in [copy in_time, copy too_late] { cast.quote(id, ["Drain pump"]) }
    expect cast.to_pay(in_time) == 120 and cast.to_pay(too_late) == 184
  })
}

test "an owner or a clerk can't write a quote" {
  play(() => {
    cast = Cast()
    (id, work) = (cast.report(), cast.work(["Motor"]))
    for user in [copy cast.ann, copy cast.cleo] {
      expect user.send(Server.workshop.worksheet(id)) fails e and e.kind is :forbidden
      expect user.send(Server.workshop.send_quote(id, Edit.of(Work {}, work))) fails e
        and e.kind is :forbidden
    }
  })
}

test "a quote that makes no sense is refused, with the reason" {
  play(() => {
    cast = Cast()
    (id, motor) = (cast.report(), cast.work(["Motor"]).parts[0])
    dishwasher_part = cast.tom.send(Server.parts.list())[0].id
    mistakes: List<(Work, Text)> = [
      (Work {}, "Add a part or some labor first."),
      (Work { parts: [motor], currency: :gbp }, "doesn't quote in GBP"),
      (Work { parts: [motor, motor] }, "The same line is on this quote twice."),
      (Work { labor: List.filled_by(51, i => Labor { ..fitting_work, id: i }) }, "up to 50 lines"),
      (Work { parts: [Replacement { ..motor, part_id: "unknown" }] }, "Motor isn't listed"),
      (Work { parts: [Replacement { ..motor, part_id: dishwasher_part }] }, "Motor isn't listed"),
    ]

    for (work, reason) in mistakes {
      expect cast.tom.send(Server.workshop.send_quote(id, Edit.of(Work {}, work))) fails e
        and e.message.contains(reason)
    }

    longest = Work {
      labor: List.filled_by(50, i => Labor { ..fitting_work, id: i, hours: 100, rate: 1_000_000 }),
    }

    _ = cast.tom.send(Server.workshop.send_quote(id, Edit.of(Work {}, longest)))
    expect cast.to_pay(id) == 5_000_000_000
  })
}

test "a part can't be passed off as another" {
  play(() => {
    cast = Cast()
    var work = cast.work(["Motor"])
    work.parts[0].name = "Drain pump"
    saved = cast.tom.send(Server.workshop.send_quote(cast.report(), Edit.of(Work {}, work)))
    expect saved.parts[0].name == "Motor"
  })
}

test "of three quotes that are sent at once, one is saved" {
  play(() => {
    cast = Cast()
    id = cast.report()
    drafts = ["Motor", "Drain pump", "Door seal"].map(name => Edit.of(Work {}, cast.work([name])))
    simulate(only: [], () => {
      replies =
        tasks.map_index(3, i => cast.tom.post_call(Server.workshop.send_quote(id, drafts[i])))
      expect replies.count(reply => reply.status() == 200) == 1
    })

    expect cast.ann.send(Server.repairs.one(id)).quotes.size == 1
  })
}

test "a repair is only completed by a technician, from the quote that the owner accepted" {
  play(() => {
    cast = Cast()
    id = cast.accepted(["Drain pump"])
    (first, second) =
      (Server.workshop.complete(id, Seen.of(1), ""), Server.workshop.complete(id, Seen.of(2), ""))
    expect cast.ann.send(first) fails e and e.kind is :forbidden
    expect cast.cleo.send(first) fails e and e.kind is :forbidden

    cast.quote(id, ["Motor"])
    expect cast.tom.send(second) fails e and e.message == "The owner hasn't accepted this quote."
    cast.ann.send(Server.answers.accept(id, Seen.of(2)))
    expect cast.tom.send(first) fails e and e.message.contains("The quote has changed")
    cast.tom.send(second)
    expect cast.ann.send(Server.appliances.one(cast.washer)).fittings.map(it => it.name)
      == ["Motor"]
    expect cast.quote(id, ["Door seal"]) fails e and e.message.contains("already been completed")
  })
}

test "a technician can accept and complete a repair of their own appliance" {
  play(() => {
    cast = Cast()
    washer = cast.cleo.send(Server.sales.record(washer_for("tom")))
    id = Cast { ..cast, ann: cast.tom, washer }.completed(["Motor"])
    expect cast.stage(id) is :completed
  })
}

// ## Through the page

test "the owner sees the quote split and explained, and can look back at the last one"
    with test_tabs {
  play(() => {
    cast = Cast()
    id = cast.report()
    cast.quote(id, ["Drain pump"])
    cast.quote(id, ["Drain pump", "Door seal"])
    tab = cast.ann.open_tab("/repairs/{id}")
    expect tab.texts(css(".covered strong")) == ["Drain pump", "Door seal"]
    expect tab.texts(css(".payable strong")) == ["Fit and test"]
    expect tab.texts(css(".charge")) == ["$64.00 Free", "$58.00 Free", "$120.00"]
    expect tab.texts(css(".totals dd")) == ["$242.00", "$122.00", "$120.00"]
    expect tab.texts(css(".reason"))[1..] == [
      "The sale's parts warranty covers faults reported through Jun 15, 2027.",
      "The sale's labor warranty ended on Jun 15, 2026, 259 days before this fault was reported.",
    ]
    expect tab.texts(css(".changes li"))
      == ["Added Door seal: $58.00 covered (new part, covered for at least 90 days)."]

    tab.click("Quote 1")
    expect tab.texts(css(".totals dd")) == ["$184.00", "$64.00", "$120.00"]
  })
}

test "a technician writes a quote, and sees its split as they type" with test_tabs {
  play(() => {
    cast = Cast()
    id = cast.report()
    tab = cast.tom.open_tab("/repairs/{id}")
    tab.click("Write a quote")
    for search in ["motor", "pump"] {
      tab.type("Add a part", search)
      tab.press("enter")
    }

    tab.click("Remove Motor")
    tab.type("Price of Drain pump", "70")
    tab.click("Add labor")
    tab.type("Task 1", "Swap the pump")
    tab.type("Hours for task 1", "0")
    tab.click("Send the quote")
    expect tab.is_visible("Enter up to 100 hours, such as 1.5.")
    tab.type("Hours for task 1", "0.75")
    expect tab.texts(css(".totals dd")) == ["$130.00", "$70.00", "$60.00"]

    tab.click("Send the quote")
    expect tab.is_visible("Waiting for an answer") and cast.to_pay(id) == 60
    expect not cast.cleo.open_tab("/repairs/{id}").is_visible("Revise the quote")
  })
}

test "a technician lists a missing part without leaving the quote" with test_tabs {
  play(() => {
    cast = Cast()
    tab = cast.tom.open_tab("/repairs/{cast.report()}/quote")
    tab.click("Not listed?")
    tab.type("Part name", "Soap drawer")
    tab.type("Usual price", "15")
    tab.click("Add to the list")
    tab.click("Send the quote")
    expect tab.is_visible("Quote 1") and tab.texts(css(".covered strong")) == ["Soap drawer"]
  })
}

test "a technician can complete a repair as soon as its owner accepts" with test_tabs {
  play(() => {
    cast = Cast()
    id = cast.quoted(["Drain pump"])
    tab = cast.tom.open_tab("/repairs/{id}")
    expect tab.is_visible("Quote 1 leaves $120.00 to pay. No work starts until ann accepts it.")
    expect not tab.is_visible("Complete the repair")
    cast.ann.send(Server.answers.accept(id, Seen.of(1)))
    expect scenarios.becomes_true(15s, () => tab.is_visible("Complete the repair"))
    tab.click("Complete the repair")
    expect tab.is_visible("Drain pump starts its 90-day warranty today.")
    tab.click("Yes, it's done")
    expect tab.is_visible("Completed") and not tab.is_visible("Revise the quote")
  })
}

test "a quote that's revised and accepted behind the dialog isn't completed unseen" with test_tabs {
  play(() => {
    cast = Cast()
    id = cast.accepted(["Drain pump"])
    tab = cast.tom.open_tab("/repairs/{id}")
    tab.click("Complete the repair")

    // The page hears of both steps at once. The revision alone would close the dialog.
    tab.set_network(:offline)
    cast.quote(id, ["Motor"])
    cast.ann.send(Server.answers.accept(id, Seen.of(2)))
    tab.set_network(:ok)
    expect scenarios.becomes_true(1m, () => tab.is_visible("Is all the work in quote 2 done?"))

    tab.click("Yes, it's done")
    expect cast.stage(id) is :accepted and tab.has_text(css("dialog"), "has changed since")
    tab.click("Yes, it's done")
    expect cast.ann.send(Server.appliances.one(cast.washer)).fittings.map(it => it.name)
      == ["Motor"]
  })
}

test "a revision closes the dialog that would complete the repair" with test_tabs {
  play(() => {
    cast = Cast()
    id = cast.accepted(["Drain pump"])
    tab = cast.tom.open_tab("/repairs/{id}")
    tab.click("Complete the repair")
    cast.quote(id, ["Motor"])
    expect scenarios.becomes_true(15s, () => tab.is_visible("Waiting for an answer"))
    expect not tab.is_visible("Yes, it's done")
  })
}

test "the editor marks the parts that are covered, and explains those that aren't" with test_tabs {
  play(() => {
    cast = Cast(sold_on: "2025-02-20")
    _ = cast.completed(["Door seal"])
    tab = cast.tom.open_tab("/repairs/{cast.report()}/quote")
    tab.type("Add a part", "door")
    expect tab.texts(css("[role=option] span")) == ["Door lock", "Door seal", "Covered"]
    tab.press("enter")
    expect tab.texts(css(".reason"))
      == ["The sale's parts warranty ended on Feb 20, 2027, 9 days before this fault was reported."]
  })
}

// Tom has begun a quote for a motor at $199 and an hour's labor.
fn half_written(cast: Cast, id: Str) -> BrowserTab {
  tab = cast.tom.open_tab("/repairs/{id}/quote")
  tab.type("What you found", "It's burnt out.")
  tab.type("Add a part", "motor")
  tab.press("enter")
  tab.type("Price of Motor", "199")
  tab.click("Add labor")
  tab.type("Task 1", "Swap it")
  tab
}

test "a half-written quote survives a look at the parts list, and a reload" with test_tabs {
  play(() => {
    cast = Cast()
    id = cast.report()
    tab = half_written(cast, id)
    if each(true, false) {
      tab.click(css("nav a", text: "Parts"))
      tab.back()
    } else {
      tab.reload()
    }

    expect tab.texts(css(".totals dd")) == ["$279.00", "$199.00", "$80.00"]
    tab.click("Send the quote")
    expect tab.is_visible("It's burnt out.") and cast.to_pay(id) == 80
  })
}

test "a quote that's sent or canceled leaves no draft behind" with test_tabs {
  play(() => {
    cast = Cast()
    id = cast.report()
    tab = half_written(cast, id)
    tab.click(each("Send the quote", "Cancel"))
    cast.quote(id, ["Door seal"])
    tab.visit("/repairs/{id}/quote")
    expect tab.texts(css(".totals dd")) == ["$178.00", "$58.00", "$120.00"]
    expect not tab.screen().contains("burnt out")
  })
}

test "an old draft doesn't silently replace a colleague's quote" with test_tabs {
  play(() => {
    cast = Cast()
    id = cast.report()
    tab = half_written(cast, id)
    tab.click(css("nav a", text: "Parts"))
    cast.quote(id, ["Door seal"])
    tab.back()
    tab.click("Send the quote")
    expect cast.ann.send(Server.repairs.one(id)).quotes.size == 1
  })
}
