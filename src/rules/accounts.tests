import server/members
import server/saved_state
import ../roles { Role }
import ../state { database, empty_state, state_with_people }

test "only a manager can set up someone else's account" {
  user_id = each("ann", "bo", "cleo", "meg")
  broken = broken_rule(empty_state(), user_id, db => db.add_person("ann", "Ann", "ann@example.com"))
  expect (broken is none) == (user_id is "ann" | "meg")
}

test "nobody can swap their address for another" {
  var before = empty_state()
  before.add_person("bo", "Bo", "bo@example.com")
  expect broken_rule(before, "bo", db => db.add_person("bo", "Bo", "ann@example.com")) is not none
}

test "not even a manager can change an account's address" {
  id = each("meg", "bo")
  expect broken_rule(state_with_people(), "meg", db => db.add_person(id, "Ann", "ann@example.com"))
    == "an account's address never changes"
}

fn add_member(edit tx: saved_state.Tx, name: Str, role: Role) -> Text {
  id = members.add_account(edit tx, "{name}@example.com", members.no_password(), database).id
  members.set_role(edit tx, id, role.rank(), members.allowed_by_app(), database)
  id
}

test "an invitation records its sender until it's accepted or withdrawn" {
  var tx = saved_state.fake_tx("meg", Moment.epoch(), Role.manager.rank())
  (mia, max) = (add_member(edit tx, "mia", :manager), add_member(edit tx, "max", :manager))
  var before = empty_state(), after = empty_state()
  match each("no sender", "another's name", "forgotten", "not invited") {
    "no sender" => after.add_person(max, "Max", "max@example.com")
    "another's name" => after.inviters.put(max, mia)
    "forgotten" => before.inviters.put(max, mia)
    else => after.inviters.put("bo", "meg")
  }

  expect first_broken_rule(before, after, edit tx)
    == "an invitation records its sender until it's accepted or withdrawn"
}

test "no invitation outlasts its sender's time as a manager" {
  var tx = saved_state.fake_tx("meg", Moment.epoch(), Role.manager.rank())
  (role, is_disabled) = (each(Role.all), each(false, true))
  (mia, max) = (add_member(edit tx, "mia", role), add_member(edit tx, "max", :manager))
  if is_disabled {
    members.disable(edit tx, mia, members.allowed_by_app(), database)
  }

  var db = empty_state()
  db.inviters.put(max, mia)
  expect first_broken_rule(db, db, edit tx)
    == if role is :manager and not is_disabled {
      none
    } else {
      some("no invitation outlasts its sender's time as a manager")
    }
}
