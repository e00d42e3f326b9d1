// What the pages show of an appliance's extras.
import calls { Seen }
import test_tabs { css }
import server/scenarios
import ../share/extra { maker, plan }
import ../share/sale { Sale }
import ./account { joined }
import ./answers
import ./appliances
import ./cast { Cast, out_of_warranty }
import ./main { play }
import ./people { invited }
import ./workshop
import ./repairs

with scenarios

// Each row's name and its cover, which Ann's home page and her washer's page have to agree on.
fn rows(cast: Cast) -> List<Text> {
  tab = cast.ann.open_tab("/")
  (names, statuses) = (tab.texts(css(".appliance-card dt")), tab.texts(css(".appliance-card dd")))
  tab.visit("/appliances/{cast.washer}")
  expect tab.texts(css(".track strong")) == names and tab.texts(css(".track .status")) == statuses
  tab.close()
  List.filled_by(names.size, i => "{names[i]}: {statuses[i]}")
}

test "a chosen part has one row, and replacing it doesn't shorten its extra" with test_tabs {
  play(() => {
    var cast = out_of_warranty()
    id = cast.accepted(["Motor", "Drain pump"])
    cast.add(cast.motor_guarantee())
    expect rows(cast)[2..] == ["Motor: Covered through Jun 15, 2034"]
    cast.ann.send(Server.answers.accept(id, Seen.of(2)))
    cast.tom.send(Server.workshop.complete(id, Seen.of(2), ""))
    expect rows(cast) == [
      "Labor: Ended Jun 15, 2025",
      "Original parts: Ended Jun 15, 2026",
      "Motor: Covered through Jun 15, 2034",
      "Drain pump: Covered through May 30, 2027",
    ]
    tab = cast.ann.open_tab("/appliances/{cast.washer}")
    expect tab.texts(css(".track-name small")).filter(it => it.starts_with("Own"))
      == ["Own warranty through May 30, 2027"]
    tab.close()

    cast.let_days_pass(92)
    later = cast.quoted(["Motor", "Drain pump"])
    expect cast.to_pay(later) == 184
      and cast.reasons(later)[..2] == [
        "Motor guarantee covers faults reported through Jun 15, 2034.",
        "This part was replaced on Mar 1, 2027. Its own warranty ended on May 30, 2027, 2 days before this fault was reported.",
      ]
  })
}

test "a chosen part's row follows its name in the list, and goes with its extra" with test_tabs {
  play(() => {
    cast = out_of_warranty()
    cast.add(cast.motor_guarantee())
    cast.rename("Motor", "Inverter motor")
    expect rows(cast)[2..] == ["Inverter motor: Covered through Jun 15, 2034"]
    cast.withdraw(0)
    expect rows(cast).size == 2
  })
}

test "a row whose cover is all still to come says when it starts" with test_tabs {
  play(() => {
    cast = out_of_warranty()
    cast.add(plan("Care Plus", "2027-03-31", 12))
    expect rows(cast) == ["Labor: Ended Jun 15, 2025", "Original parts: Starts Mar 31, 2027"]
  })
}

test "a row gives the end of unbroken cover, and so does the staff's table" with test_tabs {
  play(() => {
    (first_day, end) = each(("2027-06-16", "Jun 16, 2030"), ("2027-06-17", "Jun 15, 2027"))
    cast = Cast()
    cast.add(plan("Care Plus", first_day, 36))
    expect rows(cast)[1] == "Original parts: Covered through {end}"
    expect cast.cleo.open_tab("/appliances").texts(css("td .status"))
      == ["Through {end}", "Not covered"]
  })
}

test "the staff's table counts a replaced part that only an extra still covers" with test_tabs {
  play(() => {
    var cast = out_of_warranty()
    _ = cast.completed(["Motor", "Drain pump"])
    cast.add(cast.motor_guarantee())
    cast.let_days_pass(91)
    expect cast.cleo.open_tab("/appliances").texts(css("tbody td:nth-child(6)")) == ["1"]
  })
}

test "the chart draws an extra on every row that it covers" with test_tabs {
  play(() => {
    cast = out_of_warranty()
    _ = cast.completed(["Drain pump"])
    cast.add(cast.motor_guarantee())
    cast.add(plan("Care Plus", "2029-06-15", 12))
    cast.add(maker("Free fitting", 24, scope: :labor))
    tab = cast.ann.open_tab("/appliances/{cast.washer}")
    expect tab.texts(css(".track strong")) == ["Labor", "Original parts", "Drain pump", "Motor"]
    expect [2, 3, 4, 5].map(n => tab.texts(css(".track:nth-child({n}) .extra-strip")).join(", "))
      == ["Free fitting", "Care Plus", "Care Plus", "Motor guarantee, Care Plus"]
    expect tab.count(css(".bar.extra")) == 5 and tab.count(css(".bar.extra.ended")) == 1

    // The chart spans 3,653 days. Care Plus has 366 of them, and 1,826 come before it.
    bar = tab.attribute(css(".track:nth-child(3) .bar.extra"), "style") else ""
    expect bar.contains("left: 49.98") and bar.contains("width: 10.01")
  })
}

test "the Today line crosses every bar that's running, and no extra's name" with test_tabs {
  play(() => {
    cast = Cast(sold_on: "2025-03-20")
    cast.add(cast.motor_guarantee())
    if each(false, true) {
      cast.add(maker("A name so long that it's cut off ".repeat(3), 60))
    }

    tab = cast.ann.open_tab("/appliances/{cast.washer}")
    for width in [390, 1200] {
      tab.resize(width, 800)
      pieces = tab.bounding_boxes(css(".today"))
      for name in tab.bounding_boxes(css(".extra-strip small")) {
        expect not pieces.any(piece => piece.overlaps(name))
      }

      for bar in tab.bounding_boxes(css(".bar:not(.ended)")) {
        expect pieces.any(piece => piece.overlaps(bar))
      }
    }
  })
}

test "the editor's badges and its preview agree with the quote" with test_tabs {
  play(() => {
    cast = out_of_warranty()
    id = cast.report()
    cast.add(cast.motor_guarantee())
    cast.add(plan("Care Plus", "2027-03-01", 12))
    tab = cast.tom.open_tab("/repairs/{id}/quote")
    for (name, badges) in [("Drain pump", 0), ("Motor", 1)] {
      tab.type("Add a part", name)
      expect tab.count(css("[role=option] .badge")) == badges
      tab.press("enter")
    }

    preview = tab.texts(css(".reason"))
    expect tab.texts(css(".totals dd")) == ["$274.00", "$210.00", "$64.00"]
    tab.click("Send the quote")
    expect cast.to_pay(id) == 64 and cast.reasons(id) == preview
  })
}

test "a clerk withdraws an extra after confirming, and the history shows who did what"
    with test_tabs {
  play(() => {
    cast = out_of_warranty()
    cast.add(cast.motor_guarantee())
    scenarios.wait(1m)
    cast.correct(Sale { ..cast.sale(), serial: "W-2" })
    scenarios.wait(1m)
    for user in [copy cast.ann, copy cast.tom] {
      theirs = user.open_tab("/appliances/{cast.washer}")
      expect theirs.count(css(".extras li")) == 1 and theirs.count(css(".extras button")) == 0
    }

    tab = cast.cleo.open_tab("/appliances/{cast.washer}")
    tab.click("Withdraw Motor guarantee")
    tab.press("escape")
    expect tab.count(css(".extras li")) == 1
    tab.click("Withdraw Motor guarantee")
    tab.click("Yes, withdraw it")
    expect tab.count(css(".extras li")) == 0
    expect tab.texts(css(".track strong")) == ["Labor", "Original parts"]
    expect tab.texts(css(".appliance-history span")) == [
      "cleo added Motor guarantee.",
      "cleo changed the serial number from W-ann to W-2.",
      "cleo withdrew Motor guarantee.",
    ]
    expect tab.texts(css(".appliance-history li:last-child small"))
      == ["Maker's warranty of 120 months, for Motor", "Mar 1, 2027, 9:02 AM"]
  })
}

test "extras move with the appliance" with test_tabs {
  play(() => {
    (cast, bo) = (out_of_warranty(), joined("bo"))
    cast.add(cast.motor_guarantee())
    cast.add(plan("Care Plus", "2027-03-31", 12, scope: :parts_and_labor))
    cast.move_to("bo")
    expect bo.open_tab("/appliances/{cast.washer}").texts(css(".extras li > div > *")) == [
      "Motor guarantee",
      "Jun 15, 2024 through Jun 15, 2034",
      "Maker's warranty of 120 months, for Motor",
      "Care Plus",
      "Mar 31, 2027 through Mar 31, 2028",
      "Plan of 12 months, for all parts and labor",
    ]
    expect cast.ann.send(Server.appliances.one(cast.washer)) fails e and e.kind is :not_found
  })
}

test "a clerk who changed the warranties while they were the owner is another owner to the next" {
  play(() => {
    (cast, bo, (dee, _)) = (Cast(), joined("bo"), invited("dee", :clerk))
    as_dee = Cast { ..cast, cleo: dee }
    id = cast.quoted(["Motor"])
    as_dee.add(maker("Before", 60))
    cast.move_to("dee")
    as_dee.withdraw(0)
    as_dee.add(maker("During", 60))
    cast.move_to("bo")
    as_dee.withdraw(1)
    expect bo.send(Server.appliances.one(cast.washer)).extra_changes.map(it => it.who)
      == ["dee", "Another owner", "Another owner", "dee"]
    expect cast.tom.send(Server.appliances.one(cast.washer)).extra_changes
      .all(it => it.who == "dee")
    expect bo.send(Server.repairs.one(id)).events.map(it => it.who)[2..]
      == ["dee", "cleo", "Another owner", "Another owner", "cleo", "dee"]
    for call in [
      bo.post_call(Server.appliances.one(cast.washer)),
      bo.post_call(Server.repairs.one(id)),
    ] {
      expect not call.contains("ann@example.com") and not call.contains("dee@example.com")
    }
  })
}
