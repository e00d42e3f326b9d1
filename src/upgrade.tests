// Data that the release before extras saved, in a scene. Ann's washer of 2024-06-15 has had a pump
// fitted. On a second repair, she has declined a motor, and then accepted it with another pump.
import server/scenarios { kill, start, wait, write_file }
import ../share/extra { Extra, plan }
import ./account { signed_in }
import ./appliances
import ./cast { Cast }
import ./extras { standing_of }
import ./main { play }
import ./repairs

with scenarios

const journal: [u8] = embed "../test/before_extras/state.0"
const spare_journal: [u8] = embed "../test/before_extras/state.1"
const repeats: [u8] = embed "../test/before_extras/state.repeats"

fn upgraded() -> Cast {
  kill()
  wait(1h)
  write_file("data/state.0", journal)
  write_file("data/state.1", spare_journal)
  write_file("data/state.repeats", repeats)
  start([])
  ann = signed_in("ann")
  washer = ann.send(Server.appliances.mine())[0].id
  Cast { ann, tom: signed_in("tom"), cleo: signed_in("cleo"), washer }
}

// Every scene numbers its calls alike, so the usual keys are already in the old data.
fn add(cast: Cast, extra: Extra) {
  cast.cleo.with_header("idempotency-key", "add-{extra.months}")
    .send(Server.extras.add(cast.washer, extra))
}

test "old data opens with no extras, and with every quote and answer as it was" {
  play(() => {
    cast = upgraded()
    washer = cast.ann.send(Server.appliances.one(cast.washer))
    expect washer.extras.is_empty() and washer.extra_changes.is_empty()
    [open, done] =
      cast.ann.send(Server.repairs.of_appliance(cast.washer)).map(it => it.id) else never
    expect standing_of(cast, done) == "quote 1 completed at 184.00"
    expect standing_of(cast, open) == "quote 2 accepted at 330.00"
    shown = cast.ann.send(Server.repairs.one(open))
    expect shown.events.map(it => it.what)
      == [:reported, :quoted(1), :declined(1), :quoted(2), :accepted(2)]
    expect shown.quotes.all(quote => shown.basis.judge_again(quote) == quote)

    // An old report came before every plan, but a maker's warranty reaches it.
    add(cast, plan("Care Plus", "2027-03-01", 12, scope: :parts_and_labor))
    expect standing_of(cast, open) == "quote 2 accepted at 330.00"
    add(cast, cast.motor_guarantee())
    expect standing_of(cast, open) == "quote 3 quoted at 120.00"
  })
}
