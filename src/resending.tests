// Sending a quote again changes only what the technician has changed.
import calls { Edit }
import test_tabs { css }
import server/scenarios
import ../share/money { Currency }
import ../share/part { Part }
import ../share/quote { Quote, Work }
import ../share/sale { Sale }
import ./account { signed_in }
import ./appliances
import ./cast { Cast }
import ./corrections
import ./dealer { Dealer }
import ./main { play }
import ./parts
import ./repairs
import ./setup
import ./workshop

with scenarios

test "an untouched quote keeps its acceptance, though its part has been renamed" with test_tabs {
  play(() => {
    cast = Cast()
    id = cast.accepted(["Drain pump"])
    tab = cast.tom.open_tab("/parts")
    tab.click("Edit Drain pump (Washing machine)")
    tab.type("Part name", "Outlet pump")
    tab.click("Save")
    tab.visit("/repairs/{id}/quote")
    expect tab.texts(css(".covered strong")) == ["Drain pump"]
    tab.click("Send the quote")
    expect cast.stage(id) is :accepted and tab.texts(css(".covered strong")) == ["Drain pump"]
  })
}

test "a quote for $120 isn't sent again as one for £120" with test_tabs {
  play(() => {
    cast = Cast()
    id = cast.accepted(["Drain pump"])
    _ = signed_in("admin").send(Server.setup.change(Edit.of(Dealer {}, Dealer { currency: :gbp })))
    tab = cast.tom.open_tab("/repairs/{id}/quote")
    tab.click("Send the quote")
    expect tab.texts(css(".total dd")) == ["$120.00"] and cast.stage(id) is :accepted
  })
}

test "a technician can still move a quote to the new currency, or a line to the new name"
    with test_tabs {
  play(() => {
    var cast = Cast()
    (id, pump_id) = (cast.accepted(["Drain pump"]), cast.work(["Drain pump"]).parts[0].part_id)
    happen(edit cast, pump_id, :settings_changed(:gbp))
    happen(edit cast, pump_id, :pump_edited)
    tab = cast.tom.open_tab("/repairs/{id}/quote")
    tab.type("Currency", "Pound sterling")
    tab.click("Remove Drain pump")
    tab.type("Add a part", "pump")
    tab.press("enter")
    expect tab.texts(css(".total dd")) == ["£120.00"]
    tab.click("Send the quote")
    expect tab.is_visible("Waiting for an answer") and tab.texts(css(".total dd")) == ["£120.00"]
    expect tab.texts(css(".covered strong")) == ["New Drain pump"]
  })
}

test "a revision can't give one of its parts another's name" {
  play(() => {
    cast = Cast()
    (id, was) = (cast.quoted(["Drain pump", "Motor"]), cast.work(["Drain pump", "Motor"]))
    var swapped = copy was
    (swapped.parts[0].name, swapped.parts[1].name) = ("Motor", "Drain pump")
    expect cast.tom.send(Server.workshop.send_quote(id, Edit.of(was, swapped))) == was
  })
}

type Elsewhere =
  | pump_edited
  | settings_changed(Currency)
  | serial_corrected
  | motor_fitted
  | year_passed

fn happen(edit cast: Cast, pump_id: Str, change: Elsewhere) {
  match change {
    :pump_edited => {
      was = (cast.tom.send(Server.parts.list()).first_where(it => it.id == pump_id) else never).part
      now = Part { ..was, name: "New {was.name}", price: 99, warranty_days: 7 }
      _ = cast.tom.send(Server.parts.change(pump_id, Edit.of(was, now)))
    }
    :settings_changed(currency) => {
      admin = signed_in("admin")
      was = admin.send(Server.setup.current()).dealer
      now = Dealer {
        currency,
        time_zone: "Asia/Tokyo",
        hourly_rate: 95,
        parts_months: 0,
        labor_months: 60,
      }

      _ = admin.send(Server.setup.change(Edit.of(was, now)))
    }
    :serial_corrected => {
      was = cast.cleo.send(Server.appliances.one(cast.washer)).sale
      now = Sale { ..was, serial: "{was.serial}0" }
      _ = cast.cleo.send(Server.corrections.correct_sale(cast.washer, Edit.of(was, now)))
    }
    :motor_fitted => _ = cast.completed(["Motor"])
    :year_passed => cast.let_days_pass(365)
  }
}

type Changes = List<Elsewhere> where 1 <= it.size <= 6

test "nothing that changes elsewhere finds its way into a quote" (changes: Changes) {
  set_time_limit(5m)
  play(() => {
    var cast = Cast()
    id = cast.accepted(["Drain pump"])
    first = cast.ann.send(Server.repairs.one(id)).quotes[0]
    work = cast.tom.send(Server.workshop.worksheet(id)).work
    for change in changes { happen(edit cast, work.parts[0].part_id, change) }
    expect cast.tom.send(Server.workshop.worksheet(id)).work == work

    _ = cast.tom.send(Server.workshop.send_quote(id, Edit.of(work, work)))
    expect cast.stage(id) is :accepted
    _ = cast.tom.send(Server.workshop.send_quote(id, Edit.of(work, Work {
      ..work,
      findings: "A coin.",
    })))

    expect cast.ann.send(Server.repairs.one(id)).quotes
      == [first, Quote { ..first, findings: "A coin." }]
  })
}
