import test_tabs
import server/scenarios
import ./account { signed_in }
import ./main { play }
import ./people { invited }

with scenarios

test "a manager's settings fill in a new sale, and decide what day it is" with test_tabs {
  play(() => {
    tab = signed_in("admin").open_tab("/")
    tab.click("the settings")
    tab.type("Usual months for parts", "36")
    tab.type("Time zone", "pago pago")
    tab.click("Save")
    expect tab.is_visible("Choose a time zone from the list.")
    tab.type("Time zone", "pago p")
    tab.click("Pacific/Pago_Pago")
    tab.click("Save")

    // It's 09:00 on March 1 in UTC, and eleven hours earlier there.
    tab.visit("/appliances/new")
    expect tab.value("Sold on") == "2027-02-28"
    expect tab.value("Months for parts") == "36" and tab.value("Months for labor") == "12"
  })
}

test "nobody else can read or change the settings" {
  play(() => {
    (user, _) = invited("ann", each(:owner, :technician, :clerk))
    change = Edit.of(Dealer {}, Dealer { time_zone: "Asia/Tokyo" })
    expect user.send(Server.setup.current()) fails e and e.kind is :forbidden
    expect user.send(Server.setup.change(change)) fails e and e.kind is :forbidden
  })
}
