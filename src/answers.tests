import calls { Edit }
import tasks
import test_tabs { css }
import server/scenarios { becomes_true, wait }
import ./account { joined, signed_in }
import ./appliances
import ./cast { Cast }
import ./main { play }
import ./repairs
import ./workshop

with scenarios

test "only the owner can answer, and not even a manager can for them" {
  play(() => {
    (cast, stranger) = (Cast(), joined("bo"))
    id = cast.quoted(["Drain pump"])
    for answer in [
      Server.answers.accept(id, Seen.of(1)),
      Server.answers.decline(id, Seen.of(1), ""),
    ] {
      expect stranger.send(answer) fails e and e.kind is :not_found
      for staff in [copy cast.tom, copy cast.cleo, signed_in("admin")] {
        expect staff.send(answer) fails e and e.message == "Only the owner can answer a quote."
        expect not staff.send(Server.repairs.one(id)).steps.any(step => step is :accept | :decline)
      }
    }
  })
}

test "an acceptance survives the same quote being sent again, but not a free line being added" {
  play(() => {
    cast = Cast()
    id = cast.accepted(["Drain pump"])
    cast.quote(id, ["Drain pump"])
    expect cast.stage(id) is :accepted
    cast.quote(id, ["Drain pump", "Motor"])
    expect cast.stage(id) is :quoted and cast.to_pay(id) == 120
  })
}

test "any one change needs a fresh acceptance, even if it leaves the same to pay" {
  play(() => {
    cast = Cast()
    (id, was) = (cast.accepted(["Drain pump"]), cast.work(["Drain pump"]))
    var now = copy was
    match each("findings", "price", "warranty", "task") {
      "findings" => now.findings = "A coin jammed it."
      "price" => now.parts[0].price = 65
      "warranty" => now.parts[0].warranty_days = 30
      else => now.labor[0].description = "Fit only"
    }

    _ = cast.tom.send(Server.workshop.send_quote(id, Edit.of(was, now)))
    expect cast.stage(id) is :quoted and cast.to_pay(id) == 120
  })
}

test "an acceptance that races a revision never counts for the new quote" {
  play(() => {
    cast = Cast()
    id = cast.quoted(["Drain pump"])
    simulate(only: [], () => {
      _ = tasks.map_index(2, i => {
        if i == 0 {
          cast.quote(id, ["Motor"])
        } else {
          _ = cast.ann.post_call(Server.answers.accept(id, Seen.of(1)))
        }
      })
    })

    expect cast.stage(id) is :quoted
  })
}

// ## Through the page

test "an owner declines with a reason, and then changes their mind" with test_tabs {
  play(() => {
    cast = Cast()
    tab = cast.ann.open_tab("/repairs/{cast.quoted(["Drain pump"])}")
    tab.click("Decline")
    tab.type("Your reason (optional)", "Too dear.")
    tab.click("Decline the quote")
    expect tab.is_visible("Declined") and tab.is_visible("Too dear.")
    expect cast.ann.send(Server.appliances.one(cast.washer)).fittings.is_empty()
    tab.click("Accept the quote")
    expect tab.is_visible("Ready to repair") and not tab.is_visible("Decline")
    expect tab.texts(css(".history span")) == [
      "ann reported the fault",
      "tom sent quote 1",
      "ann declined quote 1",
      "ann accepted quote 1",
    ]
  })
}

test "an acceptance that arrives after a revision is refused, and the owner is told"
    with test_tabs {
  play(() => {
    cast = Cast()
    id = cast.quoted(["Drain pump"])
    tab = cast.ann.open_tab("/repairs/{id}")
    tab.set_network(:late_request(5s))
    tab.click("Accept the quote")
    cast.quote(id, ["Motor"])
    wait(10s)
    expect tab.has_text(css("body"), "The quote has changed since you saw it.")
    expect cast.stage(id) is :quoted
  })
}

test "if the quote changes under the owner's eyes, their next press is stopped" with test_tabs {
  play(() => {
    cast = Cast()
    id = cast.quoted(["Drain pump"])
    tab = cast.ann.open_tab("/repairs/{id}")
    cast.quote(id, ["Motor"])
    expect becomes_true(15s, () => tab.is_visible("Removed Drain pump."))
    tab.click("Accept the quote")
    expect cast.stage(id) is :quoted and tab.has_text(css("body"), "has changed since")
    tab.click("Accept the quote")
    expect cast.stage(id) is :accepted
  })
}

test "a quote that changes behind the dialog isn't declined unseen" with test_tabs {
  play(() => {
    cast = Cast()
    id = cast.quoted(["Drain pump"])
    tab = cast.ann.open_tab("/repairs/{id}")
    tab.click("Decline")
    cast.quote(id, ["Motor"])
    expect becomes_true(15s, () => tab.has_text(css("body"), "Removed Drain pump."))
    tab.click("Decline the quote")
    expect cast.stage(id) is :quoted and tab.has_text(css("dialog"), "has changed since")
    tab.click("Decline the quote")
    expect cast.ann.send(Server.repairs.one(id)).events.last()?.what == :declined(2)
  })
}

test "a refusal that arrives after a revision doesn't count for the new quote" with test_tabs {
  play(() => {
    cast = Cast()
    id = cast.quoted(["Drain pump"])
    tab = cast.ann.open_tab("/repairs/{id}")
    tab.click("Decline")
    tab.set_network(:late_request(5s))
    tab.click("Decline the quote")
    cast.quote(id, ["Motor"])
    wait(10s)
    expect tab.has_text(css("dialog"), "The quote has changed since you saw it.")
    expect cast.stage(id) is :quoted
  })
}

test "changes are listed since the last answer, and an old quote can't be answered" with test_tabs {
  play(() => {
    cast = Cast()
    id = cast.accepted(["Door lock"])
    cast.quote(id, ["Drain pump", "Motor", "Door seal"])
    cast.ann.send(Server.answers.accept(id, Seen.of(2)))
    cast.quote(id, ["Drain pump", "Motor"])
    cast.quote(id, ["Drain pump"])
    tab = cast.ann.open_tab("/repairs/{id}")
    expect tab.texts(css(".changes li")) == ["Removed Motor.", "Removed Door seal."]
    tab.click("Quote 1")
    expect tab.is_disabled("Accept the quote") and tab.is_disabled("Decline")
  })
}

test "an acceptance is saved once, whatever the network does" with test_tabs {
  play(() => {
    cast = Cast()
    tab = cast.ann.open_tab("/repairs/{cast.quoted(["Drain pump"])}")
    tab.set_network(each(:lost_request(1), :lost_reply(1), :repeat(5s)))
    tab.click("Accept the quote")
    wait(45s)
    expect tab.is_visible("Ready to repair") and not tab.has_text(css("body"), "already")
  })
}

test "pressing Accept again after a lost reply doesn't accept a newer quote" with test_tabs {
  play(() => {
    cast = Cast()
    id = cast.quoted(["Drain pump"])
    tab = cast.ann.open_tab("/repairs/{id}")
    tab.set_network(:lost_reply(1))
    tab.click("Accept the quote")
    cast.quote(id, ["Motor"])
    wait(45s)
    tab.click("Accept the quote")
    expect cast.stage(id) is :quoted and tab.has_text(css("body"), "has changed since")
  })
}

test "a quote that arrives while the owner's message is being sent isn't accepted unseen"
    with test_tabs {
  play(() => {
    cast = Cast()
    id = cast.quoted(["Drain pump"])
    tab = cast.ann.open_tab("/repairs/{id}")
    tab.type("Message", "That's fine.")
    tab.set_network(:late_request(5s))
    tab.click("Send")
    cast.quote(id, ["Motor"])
    tab.set_network(:ok)
    wait(10s)
    tab.click("Accept the quote")
    expect cast.stage(id) is :quoted and tab.has_text(css("body"), "has changed since")
  })
}
