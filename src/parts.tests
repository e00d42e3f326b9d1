import test_tabs { css }
import server/scenarios
import ./cast { Cast }
import ./main { play }
import ./people { invited }

with scenarios

test "a technician lists a part, and changes it" with test_tabs {
  play(() => {
    tab = invited("tom", :technician).0.open_tab("/parts")
    tab.click("New part")
    tab.type("Kind of appliance", "Oven")
    tab.type("Part name", "Hinge")
    tab.type("Usual price", "-1")
    tab.click("Add to the list")
    expect tab.is_visible("Enter an amount from 0 to 1,000,000.")
    tab.type("Usual price", "18.5")
    tab.click("Add to the list")
    tab.click("Edit Hinge (Oven)")
    tab.type("Its own warranty, in days", "180")
    tab.click("Save")
    expect tab.texts(css("tbody td")) == ["Hinge", "Oven", "$18.50", "180 days", "Edit"]
  })
}

test "a part is listed only once for each kind of appliance" {
  play(() => {
    (tom, _) = invited("tom", :technician)
    pump = tom.send(Server.parts.add(Part { kind: :washer, name: "drain  PUMP", price: 1 }))
    tom.send(Server.parts.add_common())
    all = tom.send(Server.parts.list())
    expect all.size == common_parts.all().size and all.has(pump)

    motor = Part { ..pump.part, name: "motor" }
    expect tom.send(Server.parts.add(motor)) fails e and e.message.contains("already listed")
    expect tom.send(Server.parts.change(pump.id, Edit.of(pump.part, motor))) fails e
      and e.message.contains("already listed")
  })
}

test "a pasted name can't list a part again, which would split its cover" {
  play(() => {
    pasted = Part { kind: :washer, name: "Drain\u{a0}pump", price: 64 }
    expect Cast().tom.send(Server.parts.add(pasted)) fails e
      and e.message.contains("already listed")
  })
}

test "an owner or a clerk can't keep the parts list" {
  play(() => {
    pump = invited("tom", :technician).0
      .send(Server.parts.add(Part { kind: :washer, name: "Pump", price: 1 }))
    (user, _) = invited("ann", each(:owner, :clerk))
    expect user.send(Server.parts.add(pump.part)) fails e and e.kind is :forbidden
    expect user.send(Server.parts.remove(Seen.of(pump))) fails e and e.kind is :forbidden
    expect user.send(Server.parts.add_common()) fails e and e.kind is :forbidden
    expect user.send(Server.parts.change(pump.id, Edit.of(pump.part, pump.part))) fails e
      and e.kind is :forbidden
  })
}

test "a part can be removed, unless it's on a quote" with test_tabs {
  play(() => {
    cast = Cast()
    _ = cast.completed(["Motor"])
    tab = cast.tom.open_tab("/parts")
    tab.click("Edit Magnetron (Microwave)")
    tab.click("Remove")
    expect not tab.is_visible("Magnetron")
    tab.click("Edit Motor (Washing machine)")
    tab.click("Remove")
    expect tab.is_visible("This part is on a quote, so it has to stay in the list.")
  })
}

test "a renamed part keeps its cover, and a new part with its old name has none" with test_tabs {
  play(() => {
    cast = Cast(sold_on: "2020-01-01")
    _ = cast.completed(["Drain pump"])
    tab = cast.tom.open_tab("/parts")
    tab.click("Edit Drain pump (Washing machine)")
    tab.type("Part name", "Outlet pump")
    tab.click("Save")
    _ = cast.tom.send(Server.parts.add(Part { kind: :washer, name: "Drain pump", price: 64 }))

    expect cast.to_pay(cast.quoted(["Outlet pump"])) == 120
    expect cast.to_pay(cast.quoted(["Drain pump"])) == 184
  })
}

test "a part can be removed once it's only on a quote that has been replaced" {
  play(() => {
    cast = Cast()
    id = cast.quoted(["Drain pump", "Motor"])
    motor_id = cast.work(["Motor"]).parts[0].part_id
    motor = cast.tom.send(Server.parts.list()).first_where(it => it.id == motor_id) else never
    removing = Server.parts.remove(Seen.of(motor))
    expect cast.tom.send(removing) fails e and e.message.contains("is on a quote")
    cast.quote(id, ["Drain pump"])
    cast.tom.send(removing)
    expect not cast.tom.send(Server.parts.list()).has(motor)
  })
}
