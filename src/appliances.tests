import test_tabs { css }
import server/scenarios
import ../share/sale { washer_for }
import ./account { joined, signed_in }
import ./main { play }
import ./sales

with scenarios

test "an owner sees what's still covered, in words and as bars" with test_tabs {
  play(() => {
    // The parts warranty spans the 731 days from 2025-06-15 through 2027-06-15. Labor has 366 of
    // them, and 624 come before today.
    _ = signed_in("admin").send(Server.sales.record(washer_for("ann")))
    tab = joined("ann").open_tab("/")
    expect tab.texts(css(".status")) == ["Ended Jun 15, 2026", "Covered through Jun 15, 2027"]
    tab.click("Norda W8")
    expect tab.texts(css(".track strong")) == ["Labor", "Original parts"]
    expect tab.texts(css(".status")) == ["Ended Jun 15, 2026", "Covered through Jun 15, 2027"]
    expect (tab.attribute(css(".bar.ended"), "style") else "").contains("width: 50.06")
    expect (tab.attribute(css(".today-label"), "style") else "").contains("left: 85.36")
  })
}

test "someone with no appliances is told why, and can't open another's" with test_tabs {
  play(() => {
    id = signed_in("admin").send(Server.sales.record(washer_for("ann")))
    tab = joined("bo").open_tab("/")
    expect tab.has_text(css(".empty"), "bo@example.com")
    tab.visit("/appliances/{id}")
    expect tab.is_visible("We can't find that appliance.")
  })
}
