import server/scenarios { Checkpoint, checkpoint, last_as_reply, wait }
import ../share/sale { washer_for }
import ./cast { Cast }
import ./main { play }
import ./repairs
import ./sales

with scenarios

fn mail_count(since: Checkpoint, name: Str) -> Int {
  wait(20s)
  since.outgoing_calls("MAIL {name}@example.com").size
}

fn last_mail(since: Checkpoint, name: Str) -> Text {
  last_as_reply(since.outgoing_calls("MAIL {name}@example.com")).body
}

test "a buyer who has no account is mailed a link to their appliance" {
  play(() => {
    (cast, since) = (Cast(), checkpoint())
    id = cast.cleo.send(Server.sales.record(washer_for("bo")))
    expect mail_count(since, "bo") == 1
    expect last_mail(since, "bo").contains("https://app.example/appliances/{id}")
  })
}

test "an owner is told of each new quote and of what the staff do, but not of their own steps" {
  play(() => {
    cast = Cast()
    wait(20s)
    since = checkpoint()
    id = cast.accepted(["Motor"])
    cast.quote(id, ["Motor"])
    cast.ann.send(Server.repairs.send_message(id, "Thanks."))
    expect mail_count(since, "ann") == 1
    expect last_mail(since, "ann").contains("https://app.example/repairs/{id}")

    cast.quote(id, ["Drain pump"])
    cast.tom.send(Server.repairs.send_message(id, "It's only the pump."))
    expect mail_count(since, "ann") == 3
    _ = cast.completed(["Door seal"])
    expect mail_count(since, "ann") == 5
  })
}
