import calls { Seen }
import test_tabs { css }
import server/scenarios
import ../share/sale { washer_for }
import ../share/stage { Stage }
import ./account { joined }
import ./answers
import ./appliances
import ./cast { Cast }
import ./main { play }
import ./repairs

with scenarios

test "a corrected warranty reopens an accepted quote, and leaves a completed one alone"
    with test_tabs {
  play(() => {
    cast = Cast()
    (done, open) = (cast.completed(["Motor"]), cast.accepted(["Drain pump"]))
    tab = cast.cleo.open_tab("/appliances/{cast.washer}")
    tab.click("Correct the sale")
    tab.type("Months for labor", "24")
    tab.click("Save the correction")
    expect tab.texts(css(".appliance-history span"))
      == ["cleo changed the labor warranty from 12 to 24 months."]
    expect cast.stage(open) is :quoted and cast.to_pay(open) == 0
    expect cast.stage(done) is :completed and cast.to_pay(done) == 120
  })
}

test "a shortened warranty reaches every open quote, and no repair that has ended" {
  play(() => {
    cast = Cast()
    (declined, canceled) = (cast.quoted(["Motor"]), cast.quoted(["Motor"]))
    cast.ann.send(Server.answers.decline(declined, Seen.of(1), ""))
    cast.ann.send(Server.repairs.cancel(canceled, Seen.of(Stage.quoted), Seen.of(1), ""))
    open = [cast.quoted(["Motor"]), cast.accepted(["Motor"]), declined]
    cast.correct(Sale { ..washer_for("ann"), parts_months: 12 })
    for id in open { expect cast.stage(id) is :quoted and cast.to_pay(id) == 330 }
    expect cast.to_pay(canceled) == 120
  })
}

test "a correction that changes no line keeps the acceptance" {
  play(() => {
    cast = Cast()
    id = cast.accepted(["Drain pump"])
    cast.correct(Sale { ..washer_for("ann"), serial: "W-2" })
    expect cast.stage(id) is :accepted
  })
}

test "a corrected address moves the appliance and its repairs, but not the acceptance" {
  play(() => {
    (cast, bo) = (Cast(), joined("bo"))
    id = cast.accepted(["Drain pump"])
    cast.correct(washer_for("bo"))
    expect cast.ann.send(Server.appliances.mine()).is_empty()
    expect cast.ann.send(Server.repairs.one(id)) fails e and e.kind is :not_found
    expect not bo.post_call(Server.appliances.one(cast.washer)).contains("ann@example.com")
    expect cast.stage(id) is :quoted
    bo.send(Server.answers.accept(id, Seen.of(2)))
  })
}

test "a correction can't contradict a repair, or give the appliance to its clerk" {
  play(() => {
    cast = Cast()
    _ = if each(true, false) { cast.quoted(["Drain pump"]) } else { cast.completed(["Drain pump"]) }
    scenarios.wait(24h)
    expect cast.correct(Sale { ..washer_for("ann"), kind: :oven }) fails e
      and e.message.contains("kind can't change")
    expect cast.correct(washer_for("ann", "2027-03-02")) fails e
      and e.message.contains("reported before")
    expect cast.correct(washer_for("ann", "2027-03-03")) fails e and e.message.contains("future")
    expect cast.correct(washer_for("cleo")) fails e and e.kind is :forbidden
    expect cast.sale() == washer_for("ann")
  })
}

test "a canceled repair doesn't stand in a correction's way" {
  play(() => {
    cast = Cast()
    cast.ann.send(
      Server.repairs.cancel(cast.quoted(["Motor"]), Seen.of(Stage.quoted), Seen.of(1), "")
    )
    scenarios.wait(24h)
    oven = Sale { ..washer_for("ann", "2027-03-02"), kind: :oven }
    cast.correct(oven)
    expect cast.ann.send(Server.appliances.one(cast.washer)).sale == oven
  })
}

test "an owner or a technician can't lengthen a warranty" {
  play(() => {
    cast = Cast()
    longer = Edit.of(washer_for("ann"), Sale { ..washer_for("ann"), labor_months: 120 })
    for user in [copy cast.ann, copy cast.tom] {
      expect user.send(Server.corrections.correct_sale(cast.washer, longer)) fails e
        and e.kind is :forbidden
    }
  })
}
