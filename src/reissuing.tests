// What a correction or a change of extras does to an appliance's repairs.
import calls { Seen }
import test_tabs { css }
import server/scenarios { checkpoint, wait }
import ../share/sale { Sale, washer_for }
import ./cast { Cast, out_of_warranty, subjects }
import ./main { play }
import ./repairs

with scenarios

const quote_waits = "A repair quote is waiting for your answer"

fn last_note(cast: Cast, id: Str) -> Text? {
  cast.cleo.send(Server.repairs.one(id)).events.last()?.note
}

test "a correction that moves a washer and lengthens its cover reissues each open quote once" {
  play(() => {
    cast = out_of_warranty()
    (seal, pump) = (cast.completed(["Door seal"]), cast.accepted(["Drain pump"]))
    (motor, unquoted) = (cast.declined(["Motor"]), cast.report())
    wait(20s)
    since = checkpoint()
    bos_address = washer_for("bo").owner_email
    cast.correct(Sale {
      ..cast.sale(),
      owner_name: "bo",
      owner_email: bos_address,
      parts_months: 36,
    })

    expect cast.quote_status(seal) == "quote 1 completed at 178.00"
    expect cast.stage(unquoted) is :reported and cast.to_pay(unquoted) is none
    for id in [pump, motor] {
      expect cast.quote_status(id) == "quote 2 quoted at 120.00"
      expect last_note(cast, id) == "The sale's record was corrected."
    }

    expect subjects(since, "ann") == ["An appliance is no longer recorded to your address"]
    expect subjects(since, "bo") == [quote_waits, quote_waits, "Your warranty is recorded"]
  })
}

test "each change to an extra reissues the declined quote that it bears on, and no other" {
  play(() => {
    cast = out_of_warranty()
    (pump, motor) = (cast.declined(["Drain pump"]), cast.declined(["Motor"]))
    expect cast.quote_status(motor) == "quote 1 declined at 330.00"
    wait(20s)
    since = checkpoint()
    for (version, total) in [(2, 120), (3, 330), (4, 120)] {
      match version {
        2 => cast.add(cast.motor_guarantee())
        3 => cast.withdraw(0)
        else => cast.put_back(0)
      }

      expect cast.quote_status(motor) == "quote {version} quoted at {total}.00"
      expect last_note(cast, motor) == "The appliance's warranties were changed."
      expect cast.quote_status(pump) == "quote 1 declined at 184.00"
      wait(1m)
    }

    mails = subjects(since, "ann")
    expect mails.size == 6 and mails.count(it => it == quote_waits) == 3
    expect mails.count(it => it == "Your appliance's warranties have changed") == 3
  })
}

test "a reissued quote keeps the order that was saved, and lists just what has changed"
    with test_tabs {
  play(() => {
    cast = out_of_warranty()
    id = cast.accepted(["Drain pump", "Motor"])
    cast.quote(id, ["Motor", "Drain pump"])
    expect cast.quote_status(id) == "quote 1 accepted at 394.00"

    cast.add(cast.motor_guarantee())
    expect cast.quote_status(id) == "quote 2 quoted at 184.00"
    expect cast.ann.send(Server.repairs.one(id)).quotes[1].lines.map(line => line.item.name())
      == ["Drain pump", "Motor", "Fit and test"]
    terms = "(new part, covered for at least 90 days)"
    expect cast.ann.open_tab("/repairs/{id}").texts(css(".changes li"))
      == ["Motor was $210.00 to pay {terms}, and is now $210.00 covered {terms}."]
  })
}
