// Sending a quote again changes only what the technician has changed.
import calls { Edit }
import test_tabs { css }
import server/scenarios
import ./account { signed_in }
import ./cast { Cast }
import ./dealer { Dealer }
import ./main { play }
import ./setup

with scenarios

test "an untouched quote keeps its acceptance, though its part has been renamed" with test_tabs {
  play(() => {
    cast = Cast()
    id = cast.accepted(["Drain pump"])
    tab = cast.tom.open_tab("/parts")
    tab.click("Edit Drain pump (Washing machine)")
    tab.type("Part name", "Outlet pump")
    tab.click("Save")
    tab.visit("/repairs/{id}/quote")
    expect tab.texts(css(".covered strong")) == ["Drain pump"]
    tab.click("Send the quote")
    expect cast.stage(id) is :accepted and tab.texts(css(".covered strong")) == ["Drain pump"]
  })
}

test "a quote for $120 isn't sent again as one for £120" with test_tabs {
  play(() => {
    cast = Cast()
    id = cast.accepted(["Drain pump"])
    _ = signed_in("admin").send(Server.setup.change(Edit.of(Dealer {}, Dealer { currency: :gbp })))
    tab = cast.tom.open_tab("/repairs/{id}/quote")
    tab.click("Send the quote")
    expect tab.texts(css(".total dd")) == ["$120.00"] and cast.stage(id) is :accepted
  })
}
