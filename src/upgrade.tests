// Data that earlier releases saved, in scenes.
import server/scenarios { kill, start, wait, write_file }
import ../share/extra { Extra, plan }
import ./account { signed_in }
import ./appliances
import ./cast { Cast, care_plus }
import ./main { play }
import ./people { id_of, use_link }
import ./repairs
import ./extras

with scenarios

// Ann's washer of 2024-06-15 has had a pump fitted. On a second repair, she has declined a motor,
// and then accepted it with another pump.
const before_extras = embed "../test/before_extras/"

// The same washer was given Care Plus and Motor guarantee, and Ann accepted a free pump. Cleo then
// withdrew the plan, and Ann declined the new quote.
const before_putting_back = embed "../test/before_putting_back/"

// Mia is a manager, and has invited Max and Di as clerks.
const before_inviters = embed "../test/before_inviters/"
const code_mailed_to_max = "f298811f907c5f6dcef0fd164d99e37n"

fn start_from(files: [(Str, [u8])]) {
  kill()
  wait(1h)
  for (name, contents) in files { write_file("data/{name}", contents) }
  start([])
}

fn upgraded(files: [(Str, [u8])]) -> Cast {
  start_from(files)
  ann = signed_in("ann")
  washer = ann.send(Server.appliances.mine())[0].id
  Cast { ann, tom: signed_in("tom"), cleo: signed_in("cleo"), washer }
}

// Every scene numbers its calls alike, so the usual keys are already in the old data.
fn add(cast: Cast, extra: Extra) {
  cast.cleo.with_header("idempotency-key", "add-{extra.months}")
    .send(Server.extras.add(cast.washer, extra))
}

test "old data opens with no extras, and with every quote and answer as it was" {
  play(() => {
    cast = upgraded(before_extras)
    washer = cast.ann.send(Server.appliances.one(cast.washer))
    expect washer.extras.is_empty() and washer.extra_changes.is_empty()
    [open, done] =
      cast.ann.send(Server.repairs.of_appliance(cast.washer)).map(it => it.id) else never
    expect cast.quote_status(done) == "quote 1 completed at 184.00"
    expect cast.quote_status(open) == "quote 2 accepted at 330.00"
    shown = cast.ann.send(Server.repairs.one(open))
    expect shown.events.map(it => it.what)
      == [:reported, :quoted(1), :declined(1), :quoted(2), :accepted(2)]
    expect shown.quotes.all(quote => shown.basis.judge_again(quote) == quote)

    // An old report came before every plan, but a maker's warranty reaches it.
    add(cast, care_plus())
    expect cast.quote_status(open) == "quote 2 accepted at 330.00"
    add(cast, cast.motor_guarantee())
    expect cast.quote_status(open) == "quote 3 quoted at 120.00"
  })
}

test "old extras open with their history, and a plan that was withdrawn then can be put back" {
  play(() => {
    cast = upgraded(before_putting_back)
    was = cast.ann.send(Server.appliances.one(cast.washer))
    expect was.extras.map(it => it.terms) == [cast.motor_guarantee()]
    expect was.extra_changes.map(it => "{it.who} {it.what.name} {it.terms.name}")
      == ["cleo added Care Plus", "cleo added Motor guarantee", "cleo withdrawn Care Plus"]
    expect was.extra_changes.map(it => it.to_put_back) == [none, none, some(0)]
    [id] = cast.ann.send(Server.repairs.of_appliance(cast.washer)).map(it => it.id) else never
    shown = cast.ann.send(Server.repairs.one(id))
    expect shown.events.map(it => it.what)
      == [:reported, :quoted(1), :accepted(1), :quoted(2), :declined(2)]
    expect shown.quotes.map(it => "{it.to_pay()}") == ["0.00", "184.00"]
    expect cast.quote_status(id) == "quote 2 declined at 184.00"

    cast.cleo.with_header("idempotency-key", "put-back")
      .send(Server.extras.put_back(cast.washer, 0))
    now = cast.ann.send(Server.appliances.one(cast.washer))
    expect now.extras.map(it => it.terms) == [care_plus(), cast.motor_guarantee()]
    expect now.extra_changes.map(it => it.at)[..3] == was.extra_changes.map(it => it.at)
    expect cast.quote_status(id) == "quote 3 quoted at 0.00"
  })
}

test "an old invitation outlasts its sender, unless it's sent again" {
  play(() => {
    start_from(before_inviters)
    signed_in("mia")
      .with_header("idempotency-key", "invite")
      .send(Server.people.invite("di", "di@example.com", :clerk))
    admin = signed_in("admin").with_header("idempotency-key", "disable")
    expect admin.send(Server.people.set_disabled(id_of(admin, "mia"), true)) == 1
    expect admin.send(Server.people.list()).filter(it => it.is_invited).map(it => it.name)
      == ["max"]
    expect use_link(code_mailed_to_max)
  })
}
