// These tests break each rule in `State.rules` on purpose. The mutations never do, so nothing else
// would notice if a rule were weakened or removed.
import ../share/sale { washer_for }
import ./notices

table role_of(user_id: Str) -> Role {
  "tom"  => :technician
  "cleo" => :clerk
  "meg"  => :manager
  else   => :owner
}

pub fn state_with_people() -> State {
  var db = State {}
  for name in ["ann", "bo", "tom", "cleo", "meg"] {
    db.add_person(name, "Someone", "{name}@example.com")
  }

  db
}

// Returns the name of the rule that stops `user_id` from making this edit, if one does. `mailed`
// is an address that the same change tells of a move.
pub fn broken_rule(
  before: State,
  user_id: Str,
  make_edit: fn(edit State),
  mailed: Str? = none,
) -> Text? {
  var after = copy before
  var tx = saved_state.fake_tx(user_id, Moment.epoch(), role_of(user_id).rank())
  make_edit(edit after)
  if mailed is some(address) { notices.tell_former_owner(before, edit tx, address) }
  saved_state.run_rules(before, after, edit tx)
  tx.broken_rule.map(rule => "{rule.text()}")
}

test "only a manager can set up someone else's account" {
  user_id = each("ann", "bo", "cleo", "meg")
  broken = broken_rule(State {}, user_id, db => db.add_person("ann", "Ann", "ann@example.com"))
  expect (broken is none) == (user_id is "ann" | "meg")
}

test "nobody can swap their address for another" {
  var before = State {}
  before.add_person("bo", "Bo", "bo@example.com")
  expect broken_rule(before, "bo", db => db.add_person("bo", "Bo", "ann@example.com")) is not none
}

test "not even a manager can change an account's address" {
  id = each("meg", "bo")
  expect broken_rule(state_with_people(), "meg", db => db.add_person(id, "Ann", "ann@example.com"))
    == "an account's address never changes"
}

test "only a clerk or a manager records a sale" {
  user_id = each("ann", "tom", "cleo", "meg")
  washer = Appliance { sale: washer_for("ann") }
  broken = broken_rule(State {}, user_id, db => db.put_appliance("washer", washer))
  expect (broken is none) == (user_id is "cleo" | "meg")
}

test "only a manager changes the settings" {
  user_id = each("ann", "tom", "cleo", "meg")
  broken = broken_rule(State {}, user_id, db => { db.dealer.time_zone = "Asia/Tokyo" })
  expect (broken is none) == (user_id == "meg")
}

test "only a technician or a manager keeps the parts list" {
  user_id = each("ann", "tom", "cleo", "meg")
  pump = Part { kind: :washer, name: "Pump", price: 64 }
  broken = broken_rule(State {}, user_id, db => db.parts.put("pump", pump))
  expect (broken is none) == (user_id is "tom" | "meg")
}

// ## Invitations

fn add_member(edit tx: saved_state.Tx, name: Str, role: Role) -> Text {
  id = members.add_account(edit tx, "{name}@example.com", members.no_password(), database).id
  members.set_role(edit tx, id, role.rank(), members.allowed_by_app(), database)
  id
}

fn rule_broken_by(before: State, after: State, edit tx: saved_state.Tx) -> Text? {
  saved_state.run_rules(before, after, edit tx)
  tx.broken_rule.map(rule => "{rule.text()}")
}

test "no invitation outlasts its sender's time as a manager" {
  var tx = saved_state.fake_tx("meg", Moment.epoch(), Role.manager.rank())
  (role, is_disabled) = (each(Role.all), each(false, true))
  (mia, max) = (add_member(edit tx, "mia", role), add_member(edit tx, "max", :manager))
  if is_disabled {
    members.disable(edit tx, mia, members.allowed_by_app(), database)
  }

  var db = State {}
  db.inviters.put(max, mia)
  expect rule_broken_by(db, db, edit tx)
    == if role is :manager and not is_disabled {
      none
    } else {
      some("no invitation outlasts its sender's time as a manager")
    }
}

test "an invitation records its sender until it's accepted or withdrawn" {
  var tx = saved_state.fake_tx("meg", Moment.epoch(), Role.manager.rank())
  (mia, max) = (add_member(edit tx, "mia", :manager), add_member(edit tx, "max", :manager))
  var before = State {}, after = State {}
  match each("no sender", "another's name", "forgotten", "not invited") {
    "no sender" => after.add_person(max, "Max", "max@example.com")
    "another's name" => after.inviters.put(max, mia)
    "forgotten" => before.inviters.put(max, mia)
    else => after.inviters.put("bo", "meg")
  }

  expect rule_broken_by(before, after, edit tx)
    == "an invitation records its sender until it's accepted or withdrawn"
}
