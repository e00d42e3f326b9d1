// Scenes that follow a part for months, through several repairs.
import calls { Edit, Seen }
import test_tabs { css }
import extra/data_table { Query }
import server/scenarios
import ./account { signed_in }
import ./appliances
import ./cast { Cast }
import ./dealer { Dealer }
import ./main { play }
import ./repairs
import ./search
import ./setup
import ./workshop

with scenarios

fn covered_replacements(cast: Cast) -> Int {
  cast.cleo.send(Server.search.appliances(Query {})).rows[0].covered_replacements
}

test "a fitted part is covered from the day of the repair, after the machine isn't" with test_tabs {
  play(() => {
    // The sale covers parts through March 20. The pump goes in on March 11, for 90 days.
    var cast = Cast(sold_on: "2025-03-20")
    first = cast.accepted(["Drain pump"])
    cast.let_days_pass(10)
    cast.tom.send(Server.workshop.complete(first, Seen.of(1), ""))

    cast.let_days_pass(90)
    tab = cast.ann.open_tab("/repairs/{cast.quoted(["Drain pump", "Door seal"])}")
    expect tab.texts(css(".totals dd")) == ["$242.00", "$64.00", "$178.00"]
    expect tab.texts(css(".covered .reason")) == [
      "This part was replaced on Mar 11, 2027. Its own warranty covers faults reported through Jun 9, 2027.",
    ]
    tab.click("Norda W8")
    expect tab.texts(css(".track strong")) == ["Labor", "Original parts", "Drain pump"]
    expect tab.texts(css(".track .status"))
      == ["Ended Mar 20, 2026", "Ended Mar 20, 2027", "Covered through Jun 9, 2027"]

    // The chart spans 812 days, and the pump's own warranty is the last 91 of them.
    bar = tab.attribute(css(".bar.own"), "style") else ""
    expect bar.contains("left: 88.79") and bar.contains("width: 11.20")
    expect covered_replacements(cast) == 1
    tab.close()

    cast.let_days_pass(1)
    expect cast.to_pay(cast.quoted(["Drain pump"])) == 184
    expect covered_replacements(cast) == 0
  })
}

test "a part that's replaced early is still covered once its own warranty has ended" {
  play(() => {
    var cast = Cast(sold_on: "2027-02-01")
    _ = cast.completed(["Drain pump"])
    cast.let_days_pass(400)
    expect cast.to_pay(cast.quoted(["Drain pump"])) == 120
  })
}

test "a part that's fitted after a fault was reported doesn't cover that fault" {
  play(() => {
    cast = Cast(sold_on: "2020-01-01")
    earlier = cast.report()
    _ = cast.completed(["Drain pump"])
    cast.quote(earlier, ["Drain pump"])
    expect cast.to_pay(earlier) == 184 and cast.to_pay(cast.quoted(["Drain pump"])) == 120
  })
}

test "a fitted part stays covered if a new time zone sets the dealer's date back" {
  play(() => {
    cast = Cast(sold_on: "2020-01-01")
    _ = cast.completed(["Drain pump"])
    westward = Edit.of(Dealer {}, Dealer { time_zone: "Pacific/Pago_Pago" })
    _ = signed_in("admin").send(Server.setup.change(westward))
    id = cast.quoted(["Drain pump"])
    expect "{cast.ann.send(Server.repairs.one(id)).basis.day}" == "2027-02-28"
    expect cast.to_pay(id) == 120
  })
}

test "a part is fitted once, even if the server crashes or its disk fails" {
  play(() => {
    cast = Cast()
    completing = Server.workshop.complete(cast.accepted(["Drain pump"]), Seen.of(1), "")
    same_call = cast.tom.with_header("idempotency-key", "first-try")
    _ = simulate(() => same_call.post_call(completing))
    same_call.send(completing)
    expect cast.tom.send(completing) fails e
      and e.message == "This repair has already been completed."
    expect cast.ann.send(Server.appliances.one(cast.washer)).fittings.size == 1
  })
}
