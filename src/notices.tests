import calls { Edit, Seen }
import server/scenarios { Checkpoint, checkpoint, last_as_reply, wait }
import ../share/sale { washer_for }
import ../share/stage { Stage }
import ./cast { Cast }
import ./corrections
import ./main { play }
import ./repairs
import ./sales

with scenarios

fn mail_count(since: Checkpoint, name: Str) -> Int {
  wait(20s)
  since.outgoing_calls("MAIL {name}@example.com").size
}

fn last_mail(since: Checkpoint, name: Str) -> Text {
  last_as_reply(since.outgoing_calls("MAIL {name}@example.com")).body
}

test "a buyer who has no account is mailed a link to their appliance" {
  play(() => {
    (cast, since) = (Cast(), checkpoint())
    id = cast.cleo.send(Server.sales.record(washer_for("bo")))
    expect mail_count(since, "bo") == 1
    expect last_mail(since, "bo").contains("https://app.example/appliances/{id}")
  })
}

test "an owner is told of each new quote and of what the staff do, but not of their own steps" {
  play(() => {
    cast = Cast()
    wait(20s)
    since = checkpoint()
    id = cast.accepted(["Motor"])
    cast.quote(id, ["Motor"])
    cast.ann.send(Server.repairs.send_message(id, "Thanks."))
    expect mail_count(since, "ann") == 1
    expect last_mail(since, "ann").contains("https://app.example/repairs/{id}")

    cast.quote(id, ["Drain pump"])
    cast.tom.send(Server.repairs.send_message(id, "It's only the pump."))
    expect mail_count(since, "ann") == 3
    _ = cast.completed(["Door seal"])
    expect mail_count(since, "ann") == 5
  })
}

test "after a move, the new owner gets the mail, and neither the old one nor the staff do" {
  play(() => {
    cast = Cast()
    id = cast.accepted(["Motor"])
    wait(20s)
    since = checkpoint()
    move = Edit.of(washer_for("ann"), washer_for("bo"))
    _ = cast.cleo.send(Server.corrections.correct_sale(cast.washer, move))
    expect mail_count(since, "bo") == 2  // for the sale, and for the quote
    cast.tom.send(Server.repairs.cancel(id, Seen.of(Stage.quoted), Seen.of(2), ""))
    expect mail_count(since, "bo") == 3
    for name in ["ann", "tom", "cleo", "admin"] { expect mail_count(since, name) == 0 }
  })
}
