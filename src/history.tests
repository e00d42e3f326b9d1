// What each owner is shown of an appliance that has changed hands.
import calls { Seen }
import test_tabs { css }
import server/scenarios { TestClient }
import ../share/sale { Sale, washer_for }
import ./account { joined }
import ./answers
import ./appliances
import ./cast { Cast }
import ./main { play }
import ./people { invited }
import ./repairs
import ./sales
import ./workshop

with scenarios

const anns_fault = "Leaks. Key under the mat."
const anns_notes: List<Text> = ["Door code 4711", "Got it, 4711", "Away until May"]
const reissued = "The sale's record was corrected."

// Ann and Tom talk about a fault, she declines his quote, and the washer is moved to Bo.
fn declined_and_moved(cast: Cast) -> Text {
  id = cast.ann.send(Server.repairs.report(cast.washer, anns_fault))
  cast.ann.send(Server.repairs.send_message(id, "Door code 4711"))
  cast.tom.send(Server.repairs.send_message(id, "Got it, 4711"))
  cast.quote(id, ["Drain pump"])
  cast.ann.send(Server.answers.decline(id, Seen.of(1), "Away until May"))
  cast.move_to("bo")
  id
}

fn notes(reader: TestClient, id: Str) -> List<Text> {
  reader.send(Server.repairs.one(id)).events.map(it => it.note).filter(it => not it.is_empty())
}

test "the next owner gets the quotes, but not the last owner's words or name" with test_tabs {
  play(() => {
    (cast, bo) = (Cast(), joined("bo"))
    id = declined_and_moved(cast)
    tab = bo.open_tab("/")
    expect tab.texts(css(".excerpt")) == ["Reported under another owner."]
    tab.click("Norda W8")
    expect tab.texts(css(".excerpt")) == ["Reported under another owner."]
    tab.click("Reported under another owner.")
    expect tab.texts(css(".typed")) == ["Reported under another owner.", reissued]
    expect tab.texts(css(".history span")) == [
      "Another owner reported the fault",
      "tom sent quote 1",
      "Another owner declined quote 1",
      "cleo sent quote 2",
    ]
    expect bo.send(Server.repairs.one(id)).quotes.map(it => "{it.to_pay()}") == ["120.00", "120.00"]
    tab.click("Accept the quote")
    expect cast.stage(id) is :accepted

    expect tab.received_text().contains("Norda W8")
    for secret in ["under the mat", "Door code", "Got it", "Away until", `"ann"`, "ann@"] {
      expect not tab.received_text().contains(secret)
    }

    staff_tab = cast.tom.open_tab("/repairs/{id}")
    expect staff_tab.texts(css(".typed")) == [anns_fault] + anns_notes + [reissued]
    expect staff_tab.texts(css(".history strong"))
      == ["ann", "ann", "tom", "tom", "ann", "cleo", "bo"]
  })
}

test "an owner who gets an appliance back has their own words again, and nobody else's" {
  play(() => {
    (cast, bo) = (Cast(), joined("bo"))
    id = declined_and_moved(cast)
    bo.send(Server.repairs.send_message(id, "Ring twice"))
    cast.tom.send(Server.repairs.send_message(id, "Will do"))
    expect notes(bo, id) == [reissued, "Ring twice", "Will do"]

    cast.move_to("ann")
    expect cast.ann.send(Server.repairs.one(id)).fault == anns_fault
    expect notes(cast.ann, id) == anns_notes + [reissued, reissued]
    expect bo.send(Server.repairs.one(id)) fails e and e.kind is :not_found
  })
}

test "a correction that keeps the address hides nothing" {
  play(() => {
    cast = Cast()
    id = cast.ann.send(Server.repairs.report(cast.washer, anns_fault))
    cast.ann.send(Server.repairs.send_message(id, "Door code 4711"))
    cast.correct(Sale { ..cast.sale(), owner_name: "Anne", serial: "W-2" })
    shown = cast.ann.send(Server.repairs.one(id))
    expect shown.fault == anns_fault and shown.events.map(it => it.who) == ["ann", "ann"]
    expect notes(cast.ann, id) == ["Door code 4711"]
  })
}

test "a repair that another owner accepted leaves its warranty, but not its note" with test_tabs {
  play(() => {
    (cast, bo) = (Cast(), joined("bo"))
    id = cast.quoted(["Drain pump"])
    cast.move_to("bo")
    bo.send(Server.answers.accept(id, Seen.of(2)))
    cast.tom.send(Server.workshop.complete(id, Seen.of(2), "Left with the neighbor"))
    cast.move_to("ann")

    tab = cast.ann.open_tab("/repairs/{id}")
    expect tab.texts(css(".history span"))[3..]
      == ["Another owner accepted quote 2", "tom completed the repair"]
    expect not tab.received_text().contains("Left with the neighbor")
    tab.click("Norda W8")
    expect tab.texts(css(".track strong")) == ["Labor", "Original parts", "Drain pump"]
    expect tab.texts(css(".track small"))[2..]
      == ["Replaced on Mar 1, 2027", "Own warranty through May 30, 2027"]
    expect tab.texts(css(".track .status"))[2] == "Covered through Jun 15, 2027"
  })
}

test "a clerk who passes on her own appliance is another owner too" {
  play(() => {
    (cast, (dee, _)) = (Cast(), invited("dee", :clerk))
    washer = dee.send(Server.sales.record(washer_for("dee")))
    hers = Cast { ..cast, ann: copy dee, cleo: dee, washer }
    id = hers.accepted(["Drain pump"])
    hers.move_to("bo")

    bo = joined("bo")
    expect bo.send(Server.repairs.one(id)).events.map(it => it.who)
      == ["Another owner", "tom", "Another owner", "Another owner"]
    expect bo.send(Server.appliances.one(washer)).corrections.map(it => it.who) == ["Another owner"]
    expect cast.tom.send(Server.appliances.one(washer)).corrections.map(it => it.who) == ["dee"]
  })
}

test "the correction form says what a new address will see" with test_tabs {
  play(() => {
    cast = Cast()
    tab = cast.cleo.open_tab("/appliances/{cast.washer}/correct")
    expect tab.has_text(css("form"), "another owner, even if it's the same buyer's new mailbox.")
    expect tab.has_text(css("form"), "Quotes stay visible, with their findings.")
  })
}
