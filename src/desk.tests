import calls
import test_tabs { css }
import server/scenarios { wait }
import ./account { signed_in }
import ./cast { Cast, busy_desk }
import ./main { play }
import ./repairs

with scenarios

test "the board has each open repair under its stage, oldest first" with test_tabs {
  play(() => {
    tab = busy_desk().tom.open_tab("/")
    expect tab.texts(css(".count")) == ["2", "1", "1", "0"]
    expect tab.texts(css(".stage-reported .age")) == ["2 days ago", "Today"]
    expect tab.texts(css(".stage-quoted strong")) == ["$120.00 to pay"]
    expect tab.texts(css(".stage-accepted strong")) == ["Nothing to pay"]
    tab.click("Halden 7")
    expect tab.is_visible("Complete the repair")
  })
}

test "each link in the staff's bar leads to its screen, and is then marked" with test_tabs {
  play(() => {
    tab = signed_in("admin").open_tab("/account")
    links: List<(Text, Text)> = [
      ("Board", "/"), ("Repairs", "/repairs"), ("Appliances", "/appliances"),
      ("Parts", "/parts"), ("People", "/people"), ("Settings", "/settings"),
    ]

    for (label, address) in links {
      tab.click(label)
      expect tab.address() == address
        and tab.texts(css(".shell > header [aria-current=page]")) == [label]
    }
  })
}

test "an owner's first screen has their open repairs, and an appliance has all of its own"
    with test_tabs {
  play(() => {
    cast = busy_desk()
    tab = cast.ann.open_tab("/")
    expect tab.texts(css(".stage"))
      == ["Waiting for an answer", "Waiting for a quote", "Waiting for a quote"]
    tab.click("Norda W8")
    expect tab.texts(css(".stage"))[2..] == ["Canceled", "Waiting for a quote", "Completed"]
    expect tab.texts(css(".repairs .number")) == ["$120.00", "$120.00"]
    expect cast.ann.send(Server.desk.board()) fails e and e.kind is :forbidden
  })
}

test "the board flags an owner's message until the staff reply" with test_tabs {
  play(() => {
    cast = Cast()
    (id, tab) = (cast.report(), cast.tom.open_tab("/"))
    cast.ann.send(Server.repairs.send_message(id, "Any news?"))
    wait(15s)
    expect tab.is_visible("Message to answer")
    cast.cleo.send(Server.repairs.send_message(id, "Tomorrow."))
    wait(15s)
    expect not tab.is_visible("Message to answer")
  })
}
