// A quote is its lines, however they came to be typed.
import calls { Seen }
import test_tabs { BrowserTab, css }
import server/scenarios { checkpoint, wait }
import ./answers
import ./cast { Cast }
import ./extras { out_of_warranty, standing_of }
import ./main { play }

with scenarios

fn add_task(tab: BrowserTab, number: Int) {
  tab.click("Add labor")
  tab.type("Task {number}", "Fit and test")
  tab.type("Hours for task {number}", "1.5")
  tab.type("Hourly rate for task {number}", "80")
}

fn retype_pump_and_task(tab: BrowserTab) {
  tab.click("Revise the quote")
  tab.click("Remove Drain pump")
  tab.click("Remove task 1")
  tab.type("Add a part", "pump")
  tab.press("enter")
  add_task(tab, 1)
}

test "a retyped line costs no acceptance, and isn't listed as a change" with test_tabs {
  play(() => {
    cast = out_of_warranty()
    id = cast.accepted(["Drain pump", "Motor"])
    wait(20s)
    (since, tab) = (checkpoint(), cast.tom.open_tab("/repairs/{id}"))
    retype_pump_and_task(tab)
    tab.click("Send the quote")
    wait(20s)
    expect standing_of(cast, id) == "quote 1 accepted at 394.00"
    expect tab.texts(css(".payable strong")) == ["Drain pump", "Motor", "Fit and test"]
    expect since.outgoing_calls("MAIL ann@example.com").is_empty()

    retype_pump_and_task(tab)
    tab.type("Price of Motor", "200")
    tab.click("Send the quote")
    expect standing_of(cast, id) == "quote 2 quoted at 384.00"
    terms = "to pay (new part, covered for at least 90 days)"
    expect tab.texts(css(".changes li"))
      == ["Motor was $210.00 {terms}, and is now $200.00 {terms}."]
  })
}

test "a task that's there twice counts twice" with test_tabs {
  removed = each(1, 2)
  play(() => {
    cast = out_of_warranty()
    id = cast.accepted(["Drain pump"])
    tab = cast.tom.open_tab("/repairs/{id}/quote")
    add_task(tab, 2)
    tab.click("Send the quote")
    expect standing_of(cast, id) == "quote 2 quoted at 304.00"
    expect tab.texts(css(".changes li"))
      == ["Added Fit and test: $120.00 to pay (1.5 h of labor at $80.00)."]

    cast.ann.send(Server.answers.accept(id, Seen.of(2)))
    wait(10s)
    tab.click("Revise the quote")
    tab.click("Remove task {removed}")
    tab.click("Send the quote")
    expect standing_of(cast, id) == "quote 3 quoted at 184.00"
    expect tab.texts(css(".changes li")) == ["Removed Fit and test."]
  })
}
