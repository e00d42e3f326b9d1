import test_tabs { css }
import server/scenarios
import ../share/sale { day, washer_for }
import ./account { joined }
import ./appliances
import ./cast { Cast }
import ./main { play }
import ./people { invited }
import ./state { state_with_people }

with scenarios

test "a clerk records a sale, which its owner finds when they join later" with test_tabs {
  play(() => {
    tab = invited("cleo", :clerk).0.open_tab("/")
    tab.click("Record a sale")
    tab.type("Owner's name", "ann")
    tab.type("Owner's email", "ANN@example.com")
    tab.type("Make and model", "Norda W8")
    tab.type("Serial number", "W-ann")
    tab.type("Sold on", "2027-03-02")
    tab.click("Record the sale")
    expect tab.is_visible("A sale can't be dated in the future.")
    tab.type("Sold on", "0025-03-01")
    tab.click("Record the sale")
    expect tab.is_visible("Check the year of the sale.")
    tab.type("Sold on", "2027-03-01")
    tab.click("Record the sale")

    expect joined("Ann").send(Server.appliances.mine()).map(it => it.sale)
      == [washer_for("ann", "2027-03-01")]
    expect joined("bo").send(Server.appliances.mine()).is_empty()
  })
}

test "a sale from before 1970 is refused beside its date, whether it's new or corrected"
    with test_tabs {
  play(() => {
    cast = Cast()
    for sold_on in ["0025-03-01", "1969-12-31"] {
      expect cast.cleo.send(Server.sales.record(washer_for("bo", sold_on))) fails e
        and e.message == "Check the year of the sale."
        and e.field == "sold_on"
    }

    _ = cast.cleo.send(Server.sales.record(washer_for("bo", "1970-01-01")))

    tab = cast.cleo.open_tab("/appliances/{cast.washer}/correct")
    tab.type("Sold on", "0025-06-15")
    tab.click("Save the correction")
    expect tab.has_text(css("div:has(> label > input[type=date])"), "Check the year of the sale.")
    expect cast.sale() == washer_for("ann")
  })
}

test "a sale that's already saved with such a date can keep it, or be put right" {
  (today, saved_date) = (day("2027-03-01"), day("0025-06-15"))
  for sold_on in ["0025-06-15", "2025-06-15"] {
    check_sale(
      state_with_people(),
      "washer",
      washer_for("ann", sold_on),
      today,
      saved_date: saved_date,
    )
  }

  slip = washer_for("ann", "0026-06-15")
  expect check_sale(state_with_people(), "washer", slip, today, saved_date: saved_date) fails e
    and e.message == "Check the year of the sale."
}

test "the same machine isn't recorded twice, however it's typed" {
  play(() => {
    (clerk, _) = invited("cleo", :clerk)
    _ = clerk.send(Server.sales.record(washer_for("ann")))
    again = Sale { ..washer_for("bo"), serial: " w-ANN " }
    expect clerk.send(Server.sales.record(again)) fails e and e.message.contains("already recorded")
    _ = clerk.send(Server.sales.record(Sale { ..again, model: "Halden 7" }))
  })
}

test "nor is it if its model or serial number is pasted from a document" {
  play(() => {
    (clerk, _) = invited("cleo", :clerk)
    sale = washer_for("ann")
    _ = clerk.send(Server.sales.record(sale))
    pasted = each(Sale { ..sale, serial: "W\u{2011}ann" }, Sale { ..sale, model: "Norda\u{a0}W8" })
    expect clerk.send(Server.sales.record(pasted)) fails e
      and e.message.contains("already recorded")
  })
}

test "an owner or a technician can't record a sale" {
  play(() => {
    (user, _) = invited("ann", each(:owner, :technician))
    expect user.send(Server.sales.record(washer_for("ann"))) fails e
      and e.message == "Only a clerk or a manager can do that."
  })
}
