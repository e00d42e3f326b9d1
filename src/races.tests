// Two people act at once. Whichever goes first, the other's step has to allow for it.
import calls { Edit, Seen }
import tasks
import server/scenarios { Reply, anonymous }
import ../share/extra { maker, plan }
import ../share/quote { Work }
import ../share/sale { Sale, washer_for }
import ../share/stage { Stage }
import ./account { joined, signed_in }
import ./answers
import ./appliances
import ./cast { Cast, out_of_warranty }
import ./corrections
import ./main { play }
import ./parts
import ./people { invite_by, invited }
import ./repairs
import ./reset
import ./workshop
import ./extras

with scenarios

// Returns whether each was saved.
fn race(first: concurrent fn() -> Reply, second: concurrent fn() -> Reply) -> (Bool, Bool) {
  statuses = simulate(only: [], () => {
    tasks.map_index(2, i => if i == 0 { first().status() } else { second().status() })
  })

  expect statuses.all(status => status < 500)
  (statuses[0] == 200, statuses[1] == 200)
}

test "an owner's acceptance and their cancellation aren't both saved" {
  play(() => {
    cast = Cast()
    id = cast.quoted(["Motor"])
    (is_accepted, is_canceled) = race(
      () => cast.ann.post_call(Server.answers.accept(id, Seen.of(1))),
      () => cast.ann.post_call(Server.repairs.cancel(id, Seen.of(Stage.quoted), Seen.of(1), "")),
    )
    expect is_accepted != is_canceled
    expect cast.stage(id) == if is_accepted { Stage.accepted } else { Stage.canceled }
  })
}

test "an acceptance that races a correction never counts for the higher price" {
  play(() => {
    cast = Cast()
    id = cast.quoted(["Motor"])
    shorter = Edit.of(washer_for("ann"), Sale { ..washer_for("ann"), parts_months: 12 })
    _ = race(
      () => cast.ann.post_call(Server.answers.accept(id, Seen.of(1))),
      () => cast.cleo.post_call(Server.corrections.correct_sale(cast.washer, shorter)),
    )
    expect cast.stage(id) is :quoted and cast.to_pay(id) == 330
  })
}

test "a completion that races a revision fits the accepted part, or nothing" {
  play(() => {
    cast = Cast()
    id = cast.accepted(["Motor"])
    revision = Edit.of(cast.work(["Motor"]), cast.work(["Door seal"]))
    (is_completed, is_revised) = race(
      () => cast.tom.post_call(Server.workshop.complete(id, Seen.of(1), "")),
      () => cast.tom.post_call(Server.workshop.send_quote(id, revision)),
    )
    expect is_completed != is_revised
    expect if is_completed { cast.fitted() == ["Motor"] } else { cast.fitted().is_empty() }
  })
}

test "two repairs that are completed at once both start their warranties" {
  play(() => {
    cast = Cast()
    (motor, seal) = (cast.accepted(["Motor"]), cast.accepted(["Door seal"]))
    _ = race(
      () => cast.tom.post_call(Server.workshop.complete(motor, Seen.of(1), "")),
      () => cast.tom.post_call(Server.workshop.complete(seal, Seen.of(1), "")),
    )
    expect cast.fitted().sorted() == ["Door seal", "Motor"]
  })
}

test "a message that races a move is never shown to the next owner" {
  play(() => {
    (cast, bo) = (Cast(), joined("bo"))
    id = cast.report()
    move = Edit.of(washer_for("ann"), washer_for("bo"))
    (is_written, is_moved) = race(
      () => cast.ann.post_call(Server.repairs.send_message(id, "Door code 4711")),
      () => cast.cleo.post_call(Server.corrections.correct_sale(cast.washer, move)),
    )
    expect is_moved and bo.send(Server.repairs.one(id)).events.map(it => it.note) == [""]
    cast.move_to("ann")
    expect cast.ann.post_call(Server.repairs.one(id)).contains("Door code") == is_written
  })
}

test "a part isn't both quoted and removed from the list" {
  play(() => {
    cast = Cast()
    (id, work) = (cast.report(), cast.work(["Motor"]))
    motor = cast.tom.send(Server.parts.list()).first_where(it => it.id == work.parts[0].part_id)
      else never
    (is_quoted, is_removed) = race(
      () => cast.tom.post_call(Server.workshop.send_quote(id, Edit.of(Work {}, work))),
      () => cast.tom.post_call(Server.parts.remove(Seen.of(motor))),
    )
    expect is_quoted != is_removed
  })
}

test "an acceptance that races a withdrawal never counts for the higher price" {
  play(() => {
    cast = out_of_warranty()
    cast.add(cast.motor_guarantee())
    id = cast.quoted(["Motor"])
    _ = race(
      () => cast.ann.post_call(Server.answers.accept(id, Seen.of(1))),
      () => cast.cleo.post_call(Server.extras.withdraw(cast.washer, 0)),
    )
    expect cast.stage(id) is :quoted and cast.to_pay(id) == 330
  })
}

test "a completion that races a new warranty ends the accepted quote, or waits for the new one" {
  play(() => {
    cast = out_of_warranty()
    (id, guarantee) = (cast.accepted(["Motor"]), cast.motor_guarantee())
    (is_completed, is_added) = race(
      () => cast.tom.post_call(Server.workshop.complete(id, Seen.of(1), "")),
      () => cast.cleo.post_call(Server.extras.add(cast.washer, guarantee)),
    )
    expect is_added and cast.stage(id) == if is_completed { Stage.completed } else { Stage.quoted }
    expect if is_completed { cast.to_pay(id) == 330 } else { cast.to_pay(id) == 120 }
  })
}

test "a part isn't both chosen and removed from the list" {
  play(() => {
    cast = Cast()
    (guarantee, motor) = (cast.motor_guarantee(), cast.listing("Motor"))
    (is_added, is_removed) = race(
      () => cast.cleo.post_call(Server.extras.add(cast.washer, guarantee)),
      () => cast.tom.post_call(Server.parts.remove(Seen.of(motor))),
    )
    expect is_added != is_removed
  })
}

test "of two extras that are added at once, only one can be the 20th" {
  play(() => {
    cast = Cast()
    for _ in 0..19 { cast.add(maker("A", 12)) }
    (first, second) = race(
      () => cast.cleo.post_call(Server.extras.add(cast.washer, maker("B", 12))),
      () => cast.cleo.post_call(Server.extras.add(cast.washer, plan("C", "2027-03-01", 12))),
    )
    expect first != second
  })
}

test "of two people who put an extra back at once, only one is in the history" {
  play(() => {
    (cast, manager) = (Cast(), signed_in("admin"))
    cast.add(maker("A", 12))
    cast.withdraw(0)
    (first, second) = race(
      () => cast.cleo.post_call(Server.extras.put_back(cast.washer, 0)),
      () => manager.post_call(Server.extras.put_back(cast.washer, 0)),
    )
    changes = cast.ann.send(Server.appliances.one(cast.washer)).extra_changes
    expect first != second and changes.size == 3 and (changes[2].who == "cleo") == first
  })
}

test "an extra that's put back and one that's added can't both be the 20th" {
  play(() => {
    cast = Cast()
    for _ in 0..20 { cast.add(maker("A", 12)) }
    cast.withdraw(0)
    (is_back, is_added) = race(
      () => cast.cleo.post_call(Server.extras.put_back(cast.washer, 0)),
      () => cast.cleo.post_call(Server.extras.add(cast.washer, maker("B", 12))),
    )
    expect is_back != is_added
  })
}

test "an extra isn't put back while its part is removed from the list" {
  play(() => {
    cast = Cast()
    cast.add(cast.motor_guarantee())
    cast.withdraw(0)
    motor = cast.listing("Motor")
    (is_back, is_removed) = race(
      () => cast.cleo.post_call(Server.extras.put_back(cast.washer, 0)),
      () => cast.tom.post_call(Server.parts.remove(Seen.of(motor))),
    )
    expect is_back != is_removed
  })
}

test "a completion that races a putting back ends the accepted quote, or waits for the new one" {
  play(() => {
    cast = out_of_warranty()
    cast.add(cast.motor_guarantee())
    cast.withdraw(0)
    id = cast.accepted(["Motor"])
    (is_completed, is_back) = race(
      () => cast.tom.post_call(Server.workshop.complete(id, Seen.of(1), "")),
      () => cast.cleo.post_call(Server.extras.put_back(cast.washer, 0)),
    )
    expect is_back and cast.stage(id) == if is_completed { Stage.completed } else { Stage.quoted }
    expect if is_completed { cast.to_pay(id) == 330 } else { cast.to_pay(id) == 120 }
  })
}

test "an invitation that races its sender's removal doesn't outlast it" {
  is_demoted = each(false, true)
  play(() => {
    ((mia, id), admin) = (invited("mia", :manager), signed_in("admin"))
    removal = if is_demoted {
      Server.people.set_role(id, :clerk)
    } else {
      Server.people.set_disabled(id, true)
    }

    (_, is_removed) = race(
      () => mia.post_call(Server.people.invite("max", "max@example.com", :manager)),
      () => admin.post_call(removal),
    )
    expect is_removed and admin.send(Server.people.list()).size == 2
  })
}

test "an invitee who accepts as their sender is disabled either stays or never joins" {
  play(() => {
    ((mia, id), admin) = (invited("mia", :manager), signed_in("admin"))
    code = invite_by(mia, "max", :clerk)
    (has_joined, is_disabled) = race(
      () => anonymous().post_call(Server.reset.set_password(code, "a-password")),
      () => admin.post_call(Server.people.set_disabled(id, true)),
    )
    everyone = admin.send(Server.people.list())
    expect is_disabled and not everyone.any(it => it.is_invited)
    expect everyone.any(it => it.name == "max") == has_joined
  })
}
