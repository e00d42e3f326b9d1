import test_tabs { css }
import server/scenarios
import ./account { signed_in }
import ./cast { Cast }
import ./main { play }
import ./people { invited }

with scenarios

test "a manager's settings fill in a new sale, and decide what day it is" with test_tabs {
  play(() => {
    tab = signed_in("admin").open_tab("/")
    tab.click("the settings")
    tab.type("Usual months for parts", "36")
    tab.type("Time zone", "pago pago")
    tab.click("Save")
    expect tab.is_visible("Choose a time zone from the list.")
    tab.type("Time zone", "pago p")
    tab.click("Pacific/Pago_Pago")
    tab.click("Save")

    // It's 09:00 on March 1 in UTC, and eleven hours earlier there.
    tab.visit("/appliances/new")
    expect tab.value("Sold on") == "2027-02-28"
    expect tab.value("Months for parts") == "36" and tab.value("Months for labor") == "12"
  })
}

test "nobody else can read or change the settings" {
  play(() => {
    (user, _) = invited("ann", each(:owner, :technician, :clerk))
    change = Edit.of(Dealer {}, Dealer { time_zone: "Asia/Tokyo" })
    expect user.send(Server.setup.current()) fails e and e.kind is :forbidden
    expect user.send(Server.setup.change(change)) fails e and e.kind is :forbidden
  })
}

test "a quote keeps the currency that it was sent in" with test_tabs {
  play(() => {
    cast = Cast()
    in_dollars = cast.accepted(["Motor"])
    _ = signed_in("admin").send(Server.setup.change(Edit.of(Dealer {}, Dealer { currency: :eur })))
    _ = cast.quoted(["Motor"])
    tab = cast.ann.open_tab("/")
    expect tab.texts(css(".repairs .number")) == ["€120.00", "$120.00"]
    tab.visit("/repairs/{in_dollars}")
    expect tab.texts(css(".total dd")) == ["$120.00"]
  })
}
