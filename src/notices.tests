import calls { Edit, Seen }
import server/scenarios { Checkpoint, checkpoint, last_as_reply, set_peer, wait }
import ../share/sale { Sale, washer_for }
import ../share/stage { Stage }
import ./account { joined }
import ./answers
import ./cast { Cast, losses }
import ./corrections
import ./main { play }
import ./repairs
import ./sales
import ./workshop

with scenarios

fn mail_count(since: Checkpoint, name: Str) -> Int {
  wait(20s)
  since.outgoing_calls("MAIL {name}@example.com").size
}

fn last_mail(since: Checkpoint, name: Str) -> Text {
  last_as_reply(since.outgoing_calls("MAIL {name}@example.com")).body
}

test "a buyer who has no account is mailed a link to their appliance" {
  play(() => {
    (cast, since) = (Cast(), checkpoint())
    id = cast.cleo.send(Server.sales.record(washer_for("bo")))
    expect mail_count(since, "bo") == 1
    expect last_mail(since, "bo").contains("https://app.example/appliances/{id}")
  })
}

test "an owner is told of each new quote and of what the staff do, but not of their own steps" {
  play(() => {
    cast = Cast()
    wait(20s)
    since = checkpoint()
    id = cast.accepted(["Motor"])
    cast.quote(id, ["Motor"])
    cast.ann.send(Server.repairs.send_message(id, "Thanks."))
    expect mail_count(since, "ann") == 1
    expect last_mail(since, "ann").contains("https://app.example/repairs/{id}")

    cast.quote(id, ["Drain pump"])
    cast.tom.send(Server.repairs.send_message(id, "It's only the pump."))
    expect mail_count(since, "ann") == 3
    _ = cast.completed(["Door seal"])
    expect mail_count(since, "ann") == 5
  })
}

test "after a move, the old owner is only told of that, and the staff get no mail" {
  play(() => {
    cast = Cast()
    id = cast.accepted(["Motor"])
    wait(20s)
    since = checkpoint()
    move = Edit.of(washer_for("ann"), washer_for("bo"))
    _ = cast.cleo.send(Server.corrections.correct_sale(cast.washer, move))
    expect mail_count(since, "bo") == 2  // for the sale, and for the quote
    cast.tom.send(Server.repairs.cancel(id, Seen.of(Stage.quoted), Seen.of(2), ""))
    expect mail_count(since, "bo") == 3
    expect mail_count(since, "ann") == 1 and losses(since, "ann").size == 1
    for name in ["tom", "cleo", "admin"] { expect mail_count(since, name) == 0 }
  })
}

test "an appliance that's moved away and back while mail is down isn't taken in silence" {
  play(() => {
    (cast, bo) = (Cast(), joined("bo"))
    id = cast.quoted(["Drain pump"])
    wait(20s)
    since = checkpoint()
    set_peer("smtp", :down)
    cast.move_to("bo")
    bo.send(Server.answers.accept(id, Seen.of(2)))
    cast.tom.send(Server.workshop.complete(id, Seen.of(2), "Left with the neighbor"))
    cast.move_to("ann")
    wait(each(1m, 24h * 5))
    set_peer("smtp", :ok)
    wait(30m)

    for name in ["ann", "bo"] {
      expect losses(since, name).map(mail => mail.body.trim()) == [
        "An appliance is no longer recorded to your address. If that's unexpected, contact Still Covered.",
      ]
    }
  })
}

test "a correction that keeps the address mails nobody about a move" {
  play(() => {
    cast = Cast()
    cast.ann.send(Server.repairs.send_message(cast.report(), "Door code 4711"))
    wait(20s)
    since = checkpoint()
    cast.correct(Sale { ..cast.sale(), owner_name: "Anne", serial: "W-2" })
    expect mail_count(since, "ann") == 0
  })
}
