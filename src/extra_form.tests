// The form that adds an extra.
import test_tabs { css }
import server/scenarios
import ../share/extra { maker, plan }
import ../share/sale { Sale, washer_for }
import ./account { joined, signed_in }
import ./appliances
import ./cast { Cast, out_of_warranty }
import ./main { play }
import ./sales
import ./extras

with scenarios

test "a clerk adds a maker's warranty on chosen parts" with test_tabs {
  play(() => {
    cast = out_of_warranty()
    id = cast.accepted(["Motor", "Drain pump", "Door seal"])
    tab = cast.cleo.open_tab("/appliances/{cast.washer}")
    tab.click("Add a warranty")
    expect tab.screen().contains("Later owners of this appliance will see the name")
    tab.type("Name", "Motor guarantee")
    tab.type("Months", "120")
    tab.type("Parts", "Compressor")
    expect tab.count(css("[role=option]")) == 0
    for name in ["Motor", "seal"] {
      tab.type("Parts", name)
      tab.press("enter")
    }

    tab.click("Add the warranty")
    expect tab.texts(css(".extras li > div > *")) == [
      "Motor guarantee",
      "Jun 15, 2024 through Jun 15, 2034",
      "Maker's warranty of 120 months, for Door seal and Motor",
    ]
    expect cast.to_pay(id) == 184 and not tab.is_visible("Add the warranty")
  })
}

test "a manager adds a plan, which starts today unless they say otherwise" with test_tabs {
  play(() => {
    tab = signed_in("admin").open_tab("/appliances/{Cast().washer}")
    tab.click("Add a warranty")
    tab.type("Name", "Care Plus")
    tab.type("Type", "A plan")
    expect tab.value("First day") == "2027-03-01"
    tab.type("Months", "12")
    tab.type("What it covers", "All parts and labor")
    tab.type("First day", each("2027-02-28", "2037-03-02"))
    tab.click("Add the warranty")
    expect tab.is_visible("A plan's first day has to be from today to ten years ahead.")
    tab.type("First day", "2027-03-31")
    tab.click("Add the warranty")
    expect tab.texts(css(".extras li > div > *")) == [
      "Care Plus",
      "Mar 31, 2027 through Mar 31, 2028",
      "Plan of 12 months, for all parts and labor",
    ]
  })
}

test "the form refuses a blank or long name, 0 or 361 months, and no chosen part" with test_tabs {
  play(() => {
    (name, months, refusal) = each(
      (Text(" "), "12", "Enter up to 100 characters."),
      ("a".repeat(101), "12", "Enter up to 100 characters."),
      (Text("A"), "0", "Enter a number of months, from 1 to 360."),
      (Text("A"), "361", "Enter a number of months, from 1 to 360."),
      (Text("A"), "12", "Choose at least one part."),
    )
    cast = Cast()
    tab = cast.cleo.open_tab("/appliances/{cast.washer}")
    tab.click("Add a warranty")
    tab.type("Name", name)
    tab.type("Months", months)
    tab.click("Add the warranty")
    expect tab.is_visible(refusal)
    expect cast.cleo.send(Server.appliances.one(cast.washer)).extras.is_empty()
  })
}

test "an owner or a technician isn't offered the form" with test_tabs {
  play(() => {
    cast = Cast()
    for user in [copy cast.ann, copy cast.tom] {
      tab = user.open_tab("/appliances/{cast.washer}")
      expect tab.is_visible("No maker's warranty or plan stands on this appliance.")
      expect not tab.is_visible("Add a warranty")
    }
  })
}

fn with_another(cast: Cast, sale: Sale) -> Cast {
  Cast { ..cast, washer: cast.cleo.send(Server.sales.record(sale)) }
}

test "a maker's warranty is copied to another washer, where it runs from that one's sale"
    with test_tabs {
  play(() => {
    (cast, bo) = (out_of_warranty(), joined("bo"))
    cast.add(cast.motor_guarantee())
    cast.add(plan("Care Plus", "2027-03-31", 12))
    cast.move_to("bo")
    his = bo.send(Server.appliances.one(cast.washer))

    new = with_another(cast, washer_for("dee", "2027-03-01"))
    tab = cast.cleo.open_tab("/appliances/{new.washer}")
    tab.click("Add a warranty")
    expect tab.texts(css(".copies span")) == ["Motor guarantee"]
    tab.type("Type", "A plan")
    tab.type("What it covers", "Labor")
    tab.click("Copy Motor guarantee")
    tab.click("Add the warranty")
    expect tab.texts(css(".extras li > div > *")) == [
      "Motor guarantee",
      "Mar 1, 2027 through Mar 1, 2037",
      "Maker's warranty of 120 months, for Motor",
    ]
    new.withdraw(0)
    expect bo.send(Server.appliances.one(cast.washer)) == his
  })
}

test "a copy can be altered before it's added" with test_tabs {
  play(() => {
    cast = Cast()
    with_another(cast, washer_for("bo")).add(maker("Five years", 60))
    tab = cast.cleo.open_tab("/appliances/{cast.washer}")
    tab.click("Add a warranty")
    tab.click("Copy Five years")
    tab.type("What it covers", "Chosen parts")
    tab.type("Parts", "Motor")
    tab.press("enter")
    tab.click("Add the warranty")
    expect tab.texts(css(".extras small")) == ["Maker's warranty of 60 months, for Motor"]
  })
}

test "just what stands on others of the same model and kind is offered, and each only once" {
  play(() => {
    cast = Cast()
    cast.add(maker("Its own", 12))
    with_another(cast, Sale { ..washer_for("bo"), model: "Norda W80" }).add(maker("Model", 12))
    with_another(cast, Sale { ..washer_for("cy"), kind: :dryer }).add(maker("Kind", 12))
    twin = with_another(cast, Sale { ..washer_for("dee"), model: "NORDA w-8" })
    twin.add(maker("Withdrawn", 12))
    twin.withdraw(0)
    twin.add(maker("Drive", 60, scope: cast.chosen(["Drive belt", "Motor"])))
    twin.add(maker("Drive", 24))
    cast.rename("Motor", "Inverter motor")
    with_another(cast, washer_for("eve"))
      .add(maker("Drive", 60, scope: cast.chosen(["Inverter motor", "Drive belt"])))
    expect cast.cleo.send(Server.extras.copies_for(cast.washer)) == [
      maker("Drive", 24),
      maker("Drive", 60, scope: cast.chosen(["Drive belt", "Inverter motor"])),
    ]
    expect cast.ann.send(Server.extras.copies_for(cast.washer)) fails e and e.kind is :forbidden
  })
}
