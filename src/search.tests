import test_tabs { css }
import server/scenarios
import ./account { signed_in }
import ./desk { busy_desk }
import ./main { play }

with scenarios

test "a clerk finds an appliance, and sees its cover at a glance" with test_tabs {
  play(() => {
    tab = busy_desk().cleo.open_tab("/appliances")
    expect tab.texts(css(".row-link")) == ["Halden 7", "Norda W8"]
    expect tab.texts(css("td .status"))
      == ["Through Jan 5, 2029", "Through Jan 5, 2028", "Through Jun 15, 2027", "Not covered"]
    expect tab.texts(css("tbody td:nth-child(6)")) == ["0", "1"]
    tab.type(css("input[type=search]"), "ANN@ norda")
    scenarios.wait(2s)
    expect tab.texts(css(".row-link")) == ["Norda W8"]
  })
}

test "repairs are filtered by stage, and sorted by what the warranty paid" with test_tabs {
  play(() => {
    tab = busy_desk().tom
      .open_tab("/repairs?filter=stage:completed,stage:quoted,stage:canceled&sort=-covered")
    expect tab.texts(css("tbody td:nth-child(5)")) == ["$210.00", "$64.00", "–"]
    expect tab.texts(css("tbody td:nth-child(6)")) == ["$120.00", "$120.00", "–"]
  })
}

test "the tables come in pages, and only to staff" {
  play(() => {
    cast = busy_desk()
    last = cast.tom.send(Server.search.repairs(Query { page: 2, page_size: 5 }))
    expect last.total == 6 and last.rows.map(row => row.stage) == [:completed]
    expect cast.ann.send(Server.search.repairs(Query {})) fails e and e.kind is :forbidden
    expect cast.ann.send(Server.search.appliances(Query {})) fails e and e.kind is :forbidden
  })
}

test "a new desk says that its tables are empty" with test_tabs {
  play(() => {
    tab = signed_in("admin").open_tab("/repairs")
    expect tab.is_visible("No faults have been reported yet.")
    tab.visit("/appliances")
    expect tab.is_visible("No sales have been recorded yet.")
  })
}
