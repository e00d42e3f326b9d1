import test_tabs { css }
import server/scenarios
import ../share/sale { Sale, washer_for }
import ./account { signed_in }
import ./cast { Cast, busy_desk }
import ./main { play }
import ./repairs
import ./sales

with scenarios

test "a clerk finds an appliance, and sees its cover at a glance" with test_tabs {
  play(() => {
    tab = busy_desk().cleo.open_tab("/appliances")
    expect tab.texts(css(".row-link")) == ["Halden 7", "Norda W8"]
    expect tab.texts(css("td .status"))
      == ["Through Jan 5, 2029", "Through Jan 5, 2028", "Through Jun 15, 2027", "Not covered"]
    expect tab.texts(css("tbody td:nth-child(6)")) == ["0", "1"]
    tab.type(css("input[type=search]"), "ANN@ norda")
    scenarios.wait(2s)
    expect tab.texts(css(".row-link")) == ["Norda W8"]
  })
}

test "repairs are filtered by stage, and sorted by what the warranty paid" with test_tabs {
  play(() => {
    tab = busy_desk().tom
      .open_tab("/repairs?filter=stage:completed,stage:quoted,stage:canceled&sort=-covered")
    expect tab.texts(css("tbody td:nth-child(5)")) == ["$210.00", "$64.00", "–"]
    expect tab.texts(css("tbody td:nth-child(6)")) == ["$120.00", "$120.00", "–"]
  })
}

test "the tables come in pages, and only to staff" {
  play(() => {
    cast = busy_desk()
    last = cast.tom.send(Server.search.repairs(Query { page: 2, page_size: 5 }))
    expect last.total == 6 and last.rows.map(row => row.stage) == [:completed]
    expect cast.ann.send(Server.search.repairs(Query {})) fails e and e.kind is :forbidden
    expect cast.ann.send(Server.search.appliances(Query {})) fails e and e.kind is :forbidden
  })
}

test "a new desk says that its tables are empty" with test_tabs {
  play(() => {
    tab = signed_in("admin").open_tab("/repairs")
    expect tab.is_visible("No faults have been reported yet.")
    tab.visit("/appliances")
    expect tab.is_visible("No sales have been recorded yet.")
  })
}

// ## Models and serial numbers

fn sell_with_repair(cast: Cast, sale: Sale) {
  id = cast.cleo.send(Server.sales.record(sale))
  _ = cast.cleo.send(Server.repairs.report(id, "It leaks."))
}

// Returns the owners in each table.
fn found(cast: Cast, search: Str) -> (List<Text>, List<Text>) {
  (
    cast.cleo.send(Server.search.appliances(Query { search })).rows.map(it => it.owner).sorted(),
    cast.cleo.send(Server.search.repairs(Query { search })).rows.map(it => it.owner).sorted(),
  )
}

fn three_washers() -> Cast {
  cast = Cast()
  sell_with_repair(cast, Sale { ..washer_for("bo"), serial: "SN-4471-22" })
  sell_with_repair(cast, Sale { ..washer_for("cy"), serial: "SN558833" })
  cast
}

test "a model or a serial number is found without its spaces and dashes, or with more" {
  play(() => {
    cast = three_washers()
    for search in ["SN447122", "sn 4471 22", "447122"] {
      expect found(cast, search) == (["bo"], ["bo"])
    }

    expect found(cast, "SN-5588-33") == (["cy"], ["cy"])
    expect found(cast, "SN447123") == ([], [])
    for search in ["NordaW8", "norda-w8"] {
      expect found(cast, search) == (["ann", "bo", "cy"], ["bo", "cy"])
    }

    expect found(cast, "bo@ SN447122").0 == ["bo"]
  })
}

test "a lone dash is a gap between words, and by itself finds only what has one" {
  play(() => {
    cast = three_washers()
    expect found(cast, "SN - 5588 – 33") == (["cy"], ["cy"])
    expect found(cast, "-") == (["ann", "bo"], ["bo"])
  })
}

test "a word doesn't run on from the model into the serial number, or across other words" {
  play(() => {
    cast = three_washers()
    expect found(cast, "it leaks").1 == ["bo", "cy"]
    for search in ["W8SN", "itleaks"] { expect found(cast, search) == ([], []) }
  })
}

test "each table shows the row that's found that way" with test_tabs {
  play(() => {
    tab = three_washers().cleo.open_tab(each("/appliances", "/repairs"))
    tab.type(css("input[type=search]"), "SN447122")
    scenarios.wait(2s)
    expect tab.count(css(".row-link")) == 1 and tab.is_visible("bo")
  })
}

table Gap    | text: Str {
  no_gap     | ""
  space      | " "
  hyphen     | "-"
  wide_dash  | " – "
  hard_space | "\u{a0}"
  invisible  | "\u{200b}"
}

table Letter | small: Str | capital: Str {
  plain      | "q"        | "Q"
  accented   | "é"        | "E\u{301}"
  sharp      | "ß"        | "SS"
  barred     | "ɫ"        | "Ɫ"
  digit      | "5"        | "5"
  slash      | "/"        | "/"
}

data Spelling { is_capital: Bool, gap: Gap }
data Mark { letter: Letter, recorded: Spelling, typed: Spelling }
type Marks = List<Mark> where 1 <= it.size <= 6

fn Spelling.of(self, letter: Letter) -> Text {
  "{if @is_capital { letter.capital } else { letter.small }}{@gap.text}"
}

test "any stretch of a model or a serial number is found, however either is spelled" (
  marks: Marks,
  is_model: Bool,
) {
  set_time_limit(5m)
  play(() => {
    cast = Cast()
    recorded = marks.map(it => it.recorded.of(it.letter)).join("")
    var sale = washer_for("bo")
    if is_model { sale.model = recorded } else { sale.serial = recorded }
    sell_with_repair(cast, sale)

    pieces = marks.map(it => it.typed.of(it.letter))
    for start in 0..pieces.size {
      for end in start + 1..=pieces.size {
        (appliances, repairs) = found(cast, pieces[start..end].join(""))
        expect appliances.has("bo") and repairs == ["bo"]
      }
    }

    expect found(cast, "{pieces.join("")}7") == ([], [])
  })
}
